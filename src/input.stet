// What the readers of the presenter's files share.
import csv

pub type Name = Text where not it.is_empty(), "can't be blank"

// A mistake in what was read, in words for whoever has to mend it.
pub data Mistake { message: Text }

pub fn mistake_at(line: Int, message: Str) -> Mistake {
  Mistake { message: "line {line}: {message}" }
}

// Whether a row that begins with this line is still inside quotes at its first CR, or at the end of
// the line. Any other mistake in it is left for the reading of the whole file to report.
fn has_line_break(line: Str) -> Bool {
  if not line.has('"') { return false }
  _ = csv.rows(line.cut('\r').0, ',') catch e { return e.kind == :unclosed_quote }
  false
}

// Two stray quotes, such as ditto marks, are valid CSV, and make one cell of all the rows between
// them. So each row has to keep to one line.
fn check_one_line_each(text: Str) {
  if text.lines().find_where(has_line_break) is some(index) {
    fail mistake_at(
      index + 1,
      "a quote may be stray, since a cell isn't closed before the line break",
    )
  }
}

// Returns each row of a CSV file with the line that it's on. `optional` names the columns that the
// file may leave out. Columns that T doesn't have are ignored, unless `is_strict` refuses them.
pub fn rows<T: csv.Csv + Owned>(
  text: Str,
  optional: [Str] = [],
  is_strict: Bool = false,
) -> List<(Int, T)> {
  check_one_line_each(text)
  options = csv.RecordOptions { allow_missing: optional, trim_cells: true }
  var found = List<(Int, T)>()
  {
    var reader = csv.named_reader(text, ',')
    reader.rename_columns(name => name.trim().lower_ascii())
    known = csv.column_names<T>()
    if is_strict and reader.names.first_where(name => not known.has(name)) is some(name) {
      fail Mistake { message: "the column \"{name}\" isn't one of {known.join(", ")}" }
    }

    // Otherwise a file whose header was left out could lose its only row in silence.
    if not reader.names.is_empty()
        and known.first_where(name => not optional.has(name) and not reader.names.has(name))
          is some(name) {
      fail Mistake { message: "the first line doesn't name the column \"{name}\"" }
    }

    while reader.next() {
      // A spreadsheet saves a blank row as commas.
      if reader.row.all(cell => cell.is_blank()) { continue }
      found.push((reader.line, reader.decode<T>(options)))
    }
  } catch e {
    fail match e {
      Mistake(mistake) => mistake
      csv.ParseError(problem) => Mistake { message: "{problem}" }
      csv.RecordError(problem) => Mistake { message: "{problem}" }
    }
  }

  found
}

// What the readers of the presenter's files share.
import csv

pub type Name = Text where not it.is_empty(), "can't be blank"

// A mistake in what was read, in words for whoever has to mend it.
pub data Mistake { message: Text }

pub fn mistake_at(line: Int, message: Str) -> Mistake {
  Mistake { message: "line {line}: {message}" }
}

// Two stray quotes in one column, such as ditto marks, are valid CSV, and make one cell of all
// that's between them. That cell has a line break, and a whole row's commas.
fn check_not_run_on(row: [Text], line: Int) {
  if row.any(cell => cell.has('\n') and cell.count(",") >= row.size - 1) {
    fail mistake_at(line, "a quoted cell seems to have run on into the next row")
  }
}

// Returns each row of a CSV file with the line that it's on. `optional` names the columns that the
// file may leave out. Columns that T doesn't have are ignored, unless `is_strict` refuses them.
pub fn rows<T: csv.Csv + Owned>(
  text: Str,
  optional: [Str] = [],
  is_strict: Bool = false,
) -> List<(Int, T)> {
  options = csv.RecordOptions { allow_missing: optional, trim_cells: true }
  var found = List<(Int, T)>()
  {
    var reader = csv.named_reader(text, ',')
    reader.rename_columns(name => name.trim().lower_ascii())
    check_not_run_on(reader.names, 1)
    known = csv.column_names<T>()
    if is_strict and reader.names.first_where(name => not known.has(name)) is some(name) {
      fail Mistake { message: "the column \"{name}\" isn't one of {known.join(", ")}" }
    }

    // Otherwise a file whose header was left out could lose its only row in silence.
    if not reader.names.is_empty()
        and known.first_where(name => not optional.has(name) and not reader.names.has(name))
          is some(name) {
      fail Mistake { message: "the first line doesn't name the column \"{name}\"" }
    }

    while reader.next() {
      check_not_run_on(reader.row, reader.line)

      // A spreadsheet saves a blank row as commas.
      if reader.row.all(cell => cell.is_blank()) { continue }
      found.push((reader.line, reader.decode<T>(options)))
    }
  } catch e {
    fail match e {
      Mistake(mistake) => mistake
      csv.ParseError(problem) => Mistake { message: "{problem}" }
      csv.RecordError(problem) => Mistake { message: "{problem}" }
    }
  }

  found
}

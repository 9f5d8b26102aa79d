import ./helpers { stray_quote }

data Row is csv.Csv { id: Text, note: Text? }

fn ids_in(text: Str) -> Text {
  found = rows<Row>(text, ["note"]) catch e { return e.message }
  found.map(((_, row)) => row.id).join(" ")
}

test "two ditto marks don't swallow the rows from one to the other" {
  expect ids_in("id,note\na,bright\nb,\"\nc,\"\nd,faint\n") == "line 3: {stray_quote}"
  expect ids_in("id,note\n\"a,\nb\",\n") == "line 2: {stray_quote}"
  expect ids_in("id,\"remark\na,5\"\nb,\n") == "line 1: {stray_quote}"
}

test "a note can have commas, but not several lines" {
  expect ids_in("id,note\na,\"red, double, near\"\nb,\"red double\"\nc,\n") == "a b c"
  expect ids_in("id,note\na,\"red, double, near\"\nb,\"red\ndouble\"\nc,\n")
    == "line 3: {stray_quote}"
}

test "a column that's needed is asked for, even if there are no rows" {
  expect ids_in("Orion,a b c\n") == "the first line doesn't name the column \"id\""
  expect ids_in("name,note\na,\n") == "the first line doesn't name the column \"id\""
  expect ids_in("id\n") == "" and ids_in("") == ""
}

table Typed  | text: Str       | is_sound: Bool {
  nothing    | ""              | true
  word       | "red"           | true
  hash       | "# red"         | true
  quoted     | `"red, double"` | true
  two_lines  | "\"red\nnear\"" | false
  ditto      | `"`             | false
  opened     | `"red`          | false
  seconds    | `5"`            | false
  comma      | "red, double"   | false
  old_return | "red\rnear"     | false
}

test "whatever is typed in the notes, each row is read or the file is refused" {
  notes = List.filled_by(3, _ => each(Typed.all))
  ending = each("\n", "\r\n")
  var text = "id,x,note,y{ending}"
  for i, note in notes { text.add("{i},1,{note.text},2{ending}") }
  found = ids_in(text)
  expect found == "0 1 2" or (found.contains("line") and notes.any(note => not note.is_sound))
}

data Loose is csv.Csv { id: Text? }

test "whatever follows the header, each line is read as a row or the file is refused" {
  pieces = [`a`, `,`, `"`, "\n", "\r"]
  for code in 0..pieces.size.pow(7) {
    tail = List.filled_by(7, i => pieces[code / pieces.size.pow(i) % pieces.size])
    text = "id,note\n{tail.join("")}"
    found = rows<Loose>(text) catch _ { continue }
    for i, line in text.lines() {
      if i > 0 and line.has('a') { expect found.any(row => row.0 == i + 1) }
    }
  }
}

test "a line break in any cell is refused at the line where its row begins" {
  (row, column) = (each(0..3), each(0..3))
  var cells: List<List<Text>> = [["id", "note", "ignored"], ["a", "b", "c"], ["", "", ""]]
  line_break = each("\n", "\r\n", "\r")

  // The cell may be sound but for its line break, or may leave its row wrong in other ways too.
  cells[row][column] = each(
    `"x_y"`,
    "\"{cells[row][column]}_\"",
    `"x""_,,,"`,
    `"_",extra`,
    `"_x"y`,
    `"never_closed`,
  ).replace("_", line_break)

  // Each row has a blank line above it.
  text = cells.map(line => "\n{line.join(",")}\n").join("")
  expect ids_in(text) == "line {2 * row + 2}: {stray_quote}"
}

fn blank() -> Sheet { Sheet(12, 3, (_, _) => :sky) }

fn rows_of(sheet: Sheet) -> List<Text> {
  var frame = Frame.new((sheet.columns, sheet.rows))
  sheet.paint(edit frame)
  frame.text().lines().map(line => "{line}")
}

test "dots share a cell, and those off the sheet are left out" {
  var sheet = blank()
  for (x, y) in [(0, 0), (1, 3), (2, 1), (-1, 0), (0, -1), (24, 0), (0, 12)] {
    sheet.plot(Dot { x, y }, :figure)
  }

  expect rows_of(sheet).join("") == "⢁⠂"
}

test "the first mark in a cell stays" {
  var sheet = blank()
  expect sheet.mark(1, 0, "*", :star) and not sheet.mark(1, 0, ".", :star)
  expect not sheet.mark(12, 0, "*", :star)
  expect rows_of(sheet).join("") == " *"
}

test "a label goes on the right, unless a line or the edge is there" {
  var clear = blank(), lined = blank(), edge = blank()
  expect clear.label(5, 1, "Vega", :star_name, 0)
  lined.plot(Dot { x: 16, y: 5 }, :figure)
  expect lined.label(5, 1, "Vega", :star_name, 0)
  expect edge.label(10, 1, "Vega", :star_name, 0)
  expect rows_of(clear)[1] == "       Vega"
  expect rows_of(lined)[1] == "Vega    ⠂"
  expect rows_of(edge)[1] == "     Vega"
}

test "a label with no room is left out, and covers no mark" {
  var sheet = blank()
  for row in 0..3 { _ = sheet.mark(5, row, "*", :star) }
  expect not sheet.label(5, 1, "Betelgeuse", :star_name, 0)
  expect rows_of(sheet).join("").replace(" ", "") == "***"
}

test "a label covers no more of a line than it's allowed to" {
  var sheet = blank()
  for y in 0..12 {
    for x in [6, 16] { sheet.plot(Dot { x, y }, :figure) }
  }

  expect not sheet.label(5, 1, "Sirius", :star_name, 0)
  expect not rows_of(sheet).join("").contains("Sirius")
  expect sheet.label(5, 1, "Sirius", :star_name, 1)
  expect rows_of(sheet).join("").contains("Sirius")
}

test "a name that takes no room is left out" {
  var sheet = blank()
  expect not sheet.mark(-40, -40, "", :text) and not sheet.label(99, 99, "\u{200e}", :text, 0)
  expect rows_of(sheet).join("") == ""
}

import ../helpers { eight_stops, touring, uneven_stops }
import ../screen_helpers { dialog_after, dialog_lines, type_keys, up }
import ../view { Screen }

// The selected row, if the tour's list is the only dialog that's open.
pub fn tour_cursor(screen: Screen) -> Size? {
  if screen.stack is [:tour(list)] { list.selected } else { none }
}

test "the tour's list shows each stop's front, and all of a row fits when it scrolls" {
  var screen = Screen(touring("{uneven_stops}, {eight_stops}, {eight_stops}"))
  listed = dialog_lines(type_keys(edit screen, "o", (80, 24)))
  expect listed[0] == "object front time ahead overhead behind hidden comfortable"
  expect listed[1].starts_with("Orion SSE 150° 21:00") and listed[3].starts_with("Gemini ESE 105°")
  expect listed[4].starts_with("Orion S 180° 21:00 90 2 0 0 64")
}

test "stops that differ in just their time, place or front each have their own row" {
  change = each(">", "p20N 0E\r", "p51.48N 40E\r", "]")
  alone = ["", change].map(keys => dialog_after("/sirius\r{keys}mo")[1])
  expect alone[0] != alone[1] and dialog_after("/sirius\rm{change}mo")[1..3] == alone
}

test "the rows of the open list follow the stops as they're moved and removed" {
  moved = "/rigel\rm/sirius\rm/andromeda galaxy\rmo["
  rows: List<Text> = [
    "Rigel S 180° 21:00 87 0 0 5 87",
    "Andromeda Gal… S 180° 21:00 57 28 5 2 27",
    "Sirius S 180° 21:00 44 0 0 48 36",
  ]
  expect dialog_after(moved).filter(line => line.contains("21:00")) == rows
  expect dialog_after("{moved}{up}x").filter(line => line.contains("21:00")) == rows[1..]
}

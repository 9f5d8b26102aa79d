import ../helpers { app_with, supple_app }
import ../screen_helpers { dialog_lines, mark_for, screen_after, type_keys }
import ../view { Screen }

test "seats are chosen on the map, or by name" {
  expect screen_after("").contains("Seat A1")
  expect screen_after("ddsa").contains("Seat B4")
  expect screen_after("ge1\r").contains("Seat E1")
  expect screen_after("ddg\r").contains("Seat A3")
  expect screen_after("gz9\r").contains("No seat matches.")
}

test "the seat whose whole name is typed is selected, though another is listed first" {
  var screen = Screen(app_with(seats: "seat,x,y,z\nA10,-1,2,-1.5\nA1,1,2,-1.5\n"))
  expect dialog_lines(type_keys(edit screen, "ga1", (80, 24)))[..4] == ["a1", "A10", "A1", ""]
  _ = type_keys(edit screen, "\r")
  expect screen.app.theater.seats[screen.app.seat].name == "A1"
}

test "a typed name has to have its seat's accents and inner spaces, but not its capitals" {
  (typed, wanted) = each(("a 1", 0), ("ä 1", 1), ("a  1", 2))
  var screen = Screen(app_with(seats: "seat,x,y,z\nA 1,0,2,0\nÄ 1,1,2,0\nA  1,2,2,0\n"))
  _ = type_keys(edit screen, "g{typed}")
  expect screen.stack is [:seats(list)] and list.rows.value.map(row => row.seat) == [wanted]
}

test "the list of seats can be narrowed to a category" {
  screen = screen_after("/rigel\rghidden")
  expect screen.contains("blocked by star ball") and not screen.contains("too ")
}

test "a word narrows the list to just the seats that it's true of" {
  var screen = Screen(supple_app())
  word = each("comfortable", "ahead", "overhead", "behind", "hidden")
  _ = type_keys(edit screen, "/{each("rigel", "capella", "polaris")}\rg{word}")
  var wanted = List<Size>()
  for i, sight in screen.app.sights() {
    if sight.category.name == word or (word == "comfortable" and sight.trouble is none) {
      wanted.push(i)
    }
  }

  [:seats(list)] = screen.stack else panic("the list is open")
  expect list.rows.value.map(row => row.seat) == wanted
  for row in list.rows.value {
    sight = screen.app.sights()[row.seat]
    expect row.summary.starts_with("{mark_for(sight)} {sight.category.name}")
    expect row.summary.ends_with(" comfortable") == (sight.trouble is none)
  }
}

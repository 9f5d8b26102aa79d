// A Session runs the view with no terminal.
import unicode
import ./helpers {
  app_with, eight_stops, sample_app, sample_dome, six_stops, touring, uneven_stops,
}
import ./screen_helpers {
  centered_on, dialog_after, dialog_lines, down, escape, screen_after, status_after, total_on,
  type_keys, up,
}
import ./theater { Dome }

test "it opens on the whole dome, with the brightest stars named" {
  screen = screen_after("")
  expect screen.contains("Sirius") and screen.contains("Capella")
  expect not screen.contains("Mirfak") and not screen.contains("PERSEUS")
}

test "zooming in brings fainter names, and zooming out takes them away" {
  expect screen_after("++").contains("Mirfak") and screen_after("++").contains("PERSEUS")
  expect screen_after("++--") == screen_after("")
}

test "the arrows pan, and 0 goes back" {
  expect screen_after(down) != screen_after("")
  expect screen_after("++{down}{down}{up}0") == screen_after("")
}

test "keys step the time and turn the sky" {
  expect status_after("").starts_with("2027-01-07 21:00 UTC  51.48°N 0.00°E  front S 180°")
  expect status_after(">>>..,").starts_with("2027-01-08 00:10")
  expect status_after("]]]]]]]]]]]]]").contains("front NNE 15°")
  expect screen_after("<>[]") == screen_after("")
}

test "time stops at the end of the calendar" {
  expect status_after("t9998-12-31 23:30\r>").starts_with("9998-12-31 23:30")
}

// `follows` is whether the object is followed afterward, or none if that stays as it was.
table Step   | keys: Str       | follows: Bool? {
  find_up    | "/rigel\r"      | true
  find_down  | "/scorpius\r"   | true
  center     | "c"             | true
  visit_stop | "mo\x1b[A\r"    | true
  best_sky   | "f\r"           | true
  pan_up     | "\x1b[A"        | false
  pan_left   | "\x1b[D"        | false
  whole_dome | "0"             | false
  zoom_in    | "+"             | none
  zoom_out   | "-"             | none
  upright    | "u"             | none
  sit        | "v"             | none
  move_seat  | "sd"            | none
  pick_seat  | "gF8\r"         | none
  step_time  | ">"             | none
  type_time  | "t2027-06-01\r" | none
  travel     | "p90S 0E\r"     | none
  turn_sky   | "]"             | none
}

fn check_following(steps: [Step]) {
  var screen = Screen(sample_app()), is_following = true
  _ = type_keys(edit screen, "/orion\r", (80, 24))
  for step in steps {
    before = screen.app.camera.forward
    shown = type_keys(edit screen, step.keys, (80, 24))
    is_following = step.follows else is_following
    if is_following {
      expect centered_on(shown) == '◎' or (screen.app.is_seated and centered_on(shown) == '⊗')
    } else if step is :step_time | :type_time | :travel | :turn_sky {
      expect screen.app.camera.forward == before
    }
  }
}

test "whatever she does, the object stays in the middle until she pans away" (steps: List<Step>) {
  check_following(steps.first_items(16))
}

test "that goes for any two steps" { check_following([each(Step.all), each(Step.all)]) }

test "from a seat, an obstruction hides the stars behind it" {
  clear = screen_after("/orion\rgC8\rv")
  expect clear.contains("from C8") and clear.contains("Rigel")
  blocked = screen_after("/orion\rgF8\rv")
  expect blocked.contains("from F8") and blocked.contains("░") and not blocked.contains("Saiph")
  expect screen_after("/orion\rvv") == screen_after("/orion\r")
}

// The compass point that's highest on the chart, after these keys, from a level dome's one seat.
fn top_from_seat(facing: Int, recline: Int, keys: Str) -> Text? {
  dome = Dome { ..sample_dome(), radius: 3.0, tilt: 0.0, obstructions: [] }
  seats = "seat,x,y,z,facing,recline\nA1,0,0,0,{facing},{recline}\n"
  var screen = Screen(app_with(dome: dome, seats: seats))
  shown = type_keys(edit screen, "p40N,0E\r{keys}").lines()[1..].join(" ")
  letters = shown.chars.map(char => if unicode.is_letter(char) { "{char}" } else { " " }).join("")
  "{try letters.words().first_where(word => word is "N" | "E" | "S" | "W")}"
}

test "from a seat that lies flat, what's behind her head is at the top" {
  (facing, top) = each((0, "N"), (90, "E"), (180, "S"), (-90, "W"))
  expect top_from_seat(facing, 90, each("v-", "v-u")) == top
  expect top_from_seat(facing, 30, "v-{up.repeat(6)}u") == top
}

const every_key = "+-u0c/,.<>[]tpwasdgvmnboxf?\r\x1b\t1e"

test "no keys make it panic, on a screen of any size" (keys: List<u8>, columns: u8, rows: u8) {
  var screen = Screen(sample_app()), typed = "/a\r"
  for key in keys.first_items(12) {
    typed.add(
      if key % 5 == 0 {
        "\x1b[{Char('A' + key % 4)}"
      } else {
        "{Char(every_key[key % every_key.size])}"
      }
    )
  }

  _ = type_keys(edit screen, typed, (columns % 100, rows % 40))
}

test "the tour's list shows each stop's front, and all of a row fits when it scrolls" {
  var screen = Screen(touring("{uneven_stops}, {eight_stops}, {eight_stops}"))
  listed = dialog_lines(type_keys(edit screen, "o", (80, 24)))
  expect listed[0] == "object front time ahead overhead behind hidden comfortable"
  expect listed[1].starts_with("Orion SSE 150° 21:00") and listed[3].starts_with("Gemini ESE 105°")
  expect listed[4].starts_with("Orion S 180° 21:00 90 2 0 0 64")
}

test "stops that differ in just their time, place or front each have their own row" {
  change = each(">", "p20N 0E\r", "p51.48N 40E\r", "]")
  alone = ["", change].map(keys => dialog_after("/sirius\r{keys}mo")[1])
  expect alone[0] != alone[1] and dialog_after("/sirius\rm{change}mo")[1..3] == alone
}

test "the rows of the open list follow the stops as they're moved and removed" {
  moved = "/rigel\rm/sirius\rm/andromeda galaxy\rmo["
  rows: List<Text> = [
    "Rigel S 180° 21:00 87 0 0 5 87",
    "Andromeda Gal… S 180° 21:00 57 28 5 2 27",
    "Sirius S 180° 21:00 44 0 0 48 36",
  ]
  expect dialog_after(moved).filter(line => line.contains("21:00")) == rows
  expect dialog_after("{moved}{up}x").filter(line => line.contains("21:00")) == rows[1..]
}

test "f in the tour offers a plan, all within 80 by 24" {
  var screen = Screen(touring(eight_stops))
  expect dialog_lines(type_keys(edit screen, "of", (80, 24))) == [
    "Turns: 0 → 3",
    "object time front comfortable → front comfortable",
    "Orion 21:00 S 180° 64 → SE 135° 78",
    "Sirius 21:00 S 180° 36 → SE 135° 89",
    "Taurus 21:00 S 180° 65 → SE 135° 66",
    "Gemini 21:00 S 180° 33 → SE 135° 82",
    "Cassiopeia 21:00 S 180° 0 → NW 315° 64",
    "Ursa Major 21:00 S 180° 0 → NNE 15° 86",
    "Polaris 21:00 S 180° 0 → NNE 15° 86",
    "Andromeda 21:00 S 180° 20 → WSW 255° 65",
    "Enter accept the whole plan ↑ ↓ stop 1 of 8",
    "This is the usual plan. Press 1 for a one-front plan.",
  ]
}

test "Esc goes back to the tour's list, and no other key changes the tour under a plan" {
  var screen = Screen(touring(eight_stops))
  listed = type_keys(edit screen, "o{down}")
  expect type_keys(edit screen, "f{each("", "1")}{down}{down}x][mnf{escape}") == listed
  expect screen.app.tour == touring(eight_stops).tour
}

test "Enter accepts the plan, and each stop then has the count that was offered" {
  var screen = Screen(touring(uneven_stops))
  chart_before = type_keys(edit screen, "nn")
  listed = dialog_lines(type_keys(edit screen, "o{down}f\r", (80, 24)))
  expect listed[2].starts_with("Sirius SSE 150° 21:00") and listed[2].ends_with(" 89")
  expect screen.stack is [:tour(list)] and list.selected == 2
  again = dialog_lines(type_keys(edit screen, "f", (80, 24)))
  expect again[..2] == ["Turns: 1 → 1", "Nothing would change."]
  expect type_keys(edit screen, "\r{escape}") == chart_before
  expect ["b", "n", "n"].map(key => total_on(type_keys(edit screen, key))) == [81, 89, 84]
}

test "a stop that no front helps is marked" {
  var screen = Screen(touring("Orion, Canopus, Sirius"))
  listed = dialog_lines(type_keys(edit screen, "of", (80, 24)))
  expect listed.filter(line => line.contains("no front"))
    == ["Canopus 21:00 S 180° 0 → S 180° 0 no front helps"]
}

test "each stop is planned at its own place and time, and the chart stays as it is" {
  var screen = Screen(sample_app())
  chart_before = type_keys(edit screen, "/orion\rm>>>>/leo\rmp33.9S,151.2E\rt12:00\r")
  stops = screen.app.tour.stops
  expect dialog_lines(type_keys(edit screen, "of"))[2..4]
    == ["Orion 21:00 S 180° 64 → SSE 150° 81", "Leo 01:00 S 180° 41 → SSE 150° 75"]
  expect type_keys(edit screen, "\r{escape}") == chart_before
  expect screen.app.tour.stops == stops.map(stop => stop.with_front(150.0))
}

test "stops that a plan makes the same are both kept" {
  var screen = Screen(touring("Orion@165, Orion"))
  _ = type_keys(edit screen, "of\r")
  expect screen.app.tour == touring("Orion@150, Orion@150").tour
}

test "a long plan scrolls, under its turns" {
  var screen = Screen(touring("{"Sirius, ".repeat(29)}Canopus"))
  expect not type_keys(edit screen, "of", (80, 24)).contains("Canopus")
  shown = type_keys(edit screen, down.repeat(29), (80, 24))
  expect ["Turns: 0 → 1", "Canopus", "no front helps", "stop 30 of 30"].all(
    text => shown.contains(text)
  )
}

test "with no stops, f says so" {
  expect dialog_after("of\r")[0].starts_with("No stops to plan.")
  expect screen_after("of\r{escape}") == screen_after("o")
}

test "1 switches to a one-front plan and back, all within 80 by 24" {
  var screen = Screen(touring(six_stops))
  usual = type_keys(edit screen, "of", (80, 24))
  in_both: List<Text> = [
    "object time front comfortable → front comfortable",
    "Orion 21:00 S 180° 64 → SE 135° 78",
    "Sirius 21:00 S 180° 36 → SE 135° 89",
    "Taurus 21:00 S 180° 65 → SE 135° 66",
    "Gemini 21:00 S 180° 33 → SE 135° 82",
  ]
  expect dialog_lines(usual)[..8]
    == ["Turns: 0 → 1"]
      + in_both
      + ["Cassiopeia 21:00 S 180° 0 → NNW 330° 64", "Polaris 21:00 S 180° 0 → NNW 330° 85"]
  expect dialog_lines(type_keys(edit screen, "1", (80, 24)))
    == ["Turns: 0 → 0"] + in_both + [
      "Cassiopeia 21:00 S 180° 0 → SE 135° 0",
      "Polaris 21:00 S 180° 0 → SE 135° 0",
      "Enter accept the whole plan ↑ ↓ stop 1 of 6",
      "This is the one-front plan. Press 1 for the usual plan.",
    ]
  expect type_keys(edit screen, "1", (80, 24)) == usual
  expect type_keys(edit screen, "1{escape}f", (80, 24)) == usual
  expect screen.app.tour == touring(six_stops).tour
}

test "Enter accepts the plan that's on the screen, and the chart keeps its front" {
  var screen = Screen(touring(six_stops))
  chart_before = type_keys(edit screen, "n")
  (switches, last_front) = each(("1", 135.0), ("11", 330.0), ("111", 135.0))
  listed = dialog_lines(type_keys(edit screen, "o{down}f{switches}\r", (80, 24)))
  for i, front in [135.0, 135.0, 135.0, 135.0, last_front, last_front] {
    expect listed[i + 1].contains(" {front}° 21:00")
  }

  expect screen.stack is [:tour(list)] and list.selected == 1
  expect dialog_lines(type_keys(edit screen, "f{switches}"))[1] == "Nothing would change."
  expect type_keys(edit screen, "\r{escape}") == chart_before
}

test "a one-front plan marks a stop that no front helps, and turns it too" {
  var screen = Screen(touring("Orion, Canopus, Sirius"))
  expect dialog_lines(type_keys(edit screen, "of1", (80, 24)))[2..5] == [
    "Orion 21:00 S 180° 64 → SSE 150° 81",
    "Canopus 21:00 S 180° 0 → SSE 150° 0 no front helps",
    "Sirius 21:00 S 180° 36 → SSE 150° 89",
  ]
}

test "a one-front plan judges each stop at its own time, and leaves that alone" {
  var screen = Screen(sample_app())
  listed = dialog_lines(type_keys(edit screen, "/orion\r]]m>>>>/leo\r[[[[[[[[mof1"))
  expect listed[0] == "Turns: 1 → 0"
  expect listed[2..4]
    == ["Orion 21:00 SSW 210° 37 → SSE 150° 81", "Leo 01:00 E 90° 65 → SSE 150° 75"]
  stops = screen.app.tour.stops
  _ = type_keys(edit screen, "\r{escape}")
  expect screen.app.tour.stops == stops.map(stop => stop.with_front(150.0))
  expect ["b", "n"].map(key => total_on(type_keys(edit screen, key))) == [81, 75]
}

test "it says why no one front will do, and she can go back to the tour or the usual plan" {
  (stops, reason) = each(
    ("Canopus, Achernar@90", "None of the 24 fronts gives any stop a comfortable seat."),
    (uneven_stops, "Each of the 24 fronts would leave some stop with fewer comfortable seats."),
  )
  var screen = Screen(touring(stops))
  listed = type_keys(edit screen, "o{down}")
  expect dialog_lines(type_keys(edit screen, "f1", (80, 24))) == [
    "No one front will do.",
    reason,
    "Enter go back to the tour",
    "This is the one-front plan. Press 1 for the usual plan.",
  ]
  expect type_keys(edit screen, each("\r", escape)) == listed
  expect type_keys(edit screen, "f11{down}").contains("stop 2 of")
  expect screen.app.tour == touring(stops).tour
}

test "switching keeps the cursor on its stop in a long plan, within 80 by 24" {
  var screen = Screen(touring("{"Sirius@150, ".repeat(29)}Canopus@150"))
  shown = type_keys(edit screen, "of{down.repeat(29)}1", (80, 24))
  for text in [
    "Nothing would change.",
    "no front helps",
    "stop 30 of 30",
    "is the one-front plan",
  ] {
    expect shown.contains(text)
  }
}

test "with no stops, 1 still says so" { expect screen_after("of1") == screen_after("of") }

import ../helpers { eight_stops, sample_app, six_stops, touring, uneven_stops }
import ../screen_helpers {
  dialog_after, dialog_lines, down, escape, screen_after, total_on, type_keys,
}
import ../view { Screen }
import ./tour_list { tour_cursor }

test "f in the tour offers a plan, all within 80 by 24" {
  var screen = Screen(touring(eight_stops))
  expect dialog_lines(type_keys(edit screen, "of", (80, 24))) == [
    "Turns: 0 → 3",
    "object time front comfortable → front comfortable",
    "Orion 21:00 S 180° 64 → SE 135° 78",
    "Sirius 21:00 S 180° 36 → SE 135° 89",
    "Taurus 21:00 S 180° 65 → SE 135° 66",
    "Gemini 21:00 S 180° 33 → SE 135° 82",
    "Cassiopeia 21:00 S 180° 0 → NW 315° 64",
    "Ursa Major 21:00 S 180° 0 → NNE 15° 86",
    "Polaris 21:00 S 180° 0 → NNE 15° 86",
    "Andromeda 21:00 S 180° 20 → WSW 255° 65",
    "Enter accept the whole plan ↑ ↓ stop 1 of 8",
    "This is the usual plan. Press 1 for a one-front plan.",
  ]
}

test "Esc goes back to the tour's list, and no other key changes the tour under a plan" {
  var screen = Screen(touring(eight_stops))
  listed = type_keys(edit screen, "o{down}")
  expect type_keys(edit screen, "f{each("", "1")}{down}{down}x][mnf{escape}") == listed
  expect screen.app.tour == touring(eight_stops).tour
}

test "Enter accepts the plan, and each stop then has the count that was offered" {
  var screen = Screen(touring(uneven_stops))
  chart_before = type_keys(edit screen, "nn")
  listed = dialog_lines(type_keys(edit screen, "o{down}f\r", (80, 24)))
  expect listed[2].starts_with("Sirius SSE 150° 21:00") and listed[2].ends_with(" 89")
  expect tour_cursor(screen) == 2
  again = dialog_lines(type_keys(edit screen, "f", (80, 24)))
  expect again[..2] == ["Turns: 1 → 1", "Nothing would change."]
  expect type_keys(edit screen, "\r{escape}") == chart_before
  expect ["b", "n", "n"].map(key => total_on(type_keys(edit screen, key))) == [81, 89, 84]
}

test "a stop that no front helps is marked" {
  var screen = Screen(touring("Orion, Canopus, Sirius"))
  listed = dialog_lines(type_keys(edit screen, "of", (80, 24)))
  expect listed.filter(line => line.contains("no front"))
    == ["Canopus 21:00 S 180° 0 → S 180° 0 no front helps"]
}

test "each stop is planned at its own place and time, and the chart stays as it is" {
  var screen = Screen(sample_app())
  chart_before = type_keys(edit screen, "/orion\rm>>>>/leo\rmp33.9S,151.2E\rt12:00\r")
  stops = screen.app.tour.stops
  expect dialog_lines(type_keys(edit screen, "of"))[2..4]
    == ["Orion 21:00 S 180° 64 → SSE 150° 81", "Leo 01:00 S 180° 41 → SSE 150° 75"]
  expect type_keys(edit screen, "\r{escape}") == chart_before
  expect screen.app.tour.stops == stops.map(stop => stop.with_front(150.0))
}

test "stops that a plan makes the same are both kept" {
  var screen = Screen(touring("Orion@165, Orion"))
  _ = type_keys(edit screen, "of\r")
  expect screen.app.tour == touring("Orion@150, Orion@150").tour
}

test "a long plan scrolls, under its turns" {
  var screen = Screen(touring("{"Sirius, ".repeat(29)}Canopus"))
  expect not type_keys(edit screen, "of", (80, 24)).contains("Canopus")
  shown = type_keys(edit screen, down.repeat(29), (80, 24))
  expect ["Turns: 0 → 1", "Canopus", "no front helps", "stop 30 of 30"].all(
    text => shown.contains(text)
  )
}

test "with no stops, f says so" {
  expect dialog_after("of\r")[0].starts_with("No stops to plan.")
  expect screen_after("of\r{escape}") == screen_after("o")
}

test "1 switches to a one-front plan and back, all within 80 by 24" {
  var screen = Screen(touring(six_stops))
  usual = type_keys(edit screen, "of", (80, 24))
  in_both: List<Text> = [
    "object time front comfortable → front comfortable",
    "Orion 21:00 S 180° 64 → SE 135° 78",
    "Sirius 21:00 S 180° 36 → SE 135° 89",
    "Taurus 21:00 S 180° 65 → SE 135° 66",
    "Gemini 21:00 S 180° 33 → SE 135° 82",
  ]
  expect dialog_lines(usual)[..8]
    == ["Turns: 0 → 1"]
      + in_both
      + ["Cassiopeia 21:00 S 180° 0 → NNW 330° 64", "Polaris 21:00 S 180° 0 → NNW 330° 85"]
  expect dialog_lines(type_keys(edit screen, "1", (80, 24)))
    == ["Turns: 0 → 0"] + in_both + [
      "Cassiopeia 21:00 S 180° 0 → SE 135° 0",
      "Polaris 21:00 S 180° 0 → SE 135° 0",
      "Enter accept the whole plan ↑ ↓ stop 1 of 6",
      "This is the one-front plan. Press 1 for the usual plan.",
    ]
  expect type_keys(edit screen, "1", (80, 24)) == usual
  expect type_keys(edit screen, "1{escape}f", (80, 24)) == usual
  expect screen.app.tour == touring(six_stops).tour
}

test "Enter accepts the plan that's on the screen, and the chart keeps its front" {
  var screen = Screen(touring(six_stops))
  chart_before = type_keys(edit screen, "n")
  (switches, last_front) = each(("1", 135.0), ("11", 330.0), ("111", 135.0))
  listed = dialog_lines(type_keys(edit screen, "o{down}f{switches}\r", (80, 24)))
  for i, front in [135.0, 135.0, 135.0, 135.0, last_front, last_front] {
    expect listed[i + 1].contains(" {front}° 21:00")
  }

  expect tour_cursor(screen) == 1
  expect dialog_lines(type_keys(edit screen, "f{switches}"))[1] == "Nothing would change."
  expect type_keys(edit screen, "\r{escape}") == chart_before
}

test "a one-front plan marks a stop that no front helps, and turns it too" {
  var screen = Screen(touring("Orion, Canopus, Sirius"))
  expect dialog_lines(type_keys(edit screen, "of1", (80, 24)))[2..5] == [
    "Orion 21:00 S 180° 64 → SSE 150° 81",
    "Canopus 21:00 S 180° 0 → SSE 150° 0 no front helps",
    "Sirius 21:00 S 180° 36 → SSE 150° 89",
  ]
}

test "a one-front plan judges each stop at its own time, and leaves that alone" {
  var screen = Screen(sample_app())
  listed = dialog_lines(type_keys(edit screen, "/orion\r]]m>>>>/leo\r[[[[[[[[mof1"))
  expect listed[0] == "Turns: 1 → 0"
  expect listed[2..4]
    == ["Orion 21:00 SSW 210° 37 → SSE 150° 81", "Leo 01:00 E 90° 65 → SSE 150° 75"]
  stops = screen.app.tour.stops
  _ = type_keys(edit screen, "\r{escape}")
  expect screen.app.tour.stops == stops.map(stop => stop.with_front(150.0))
  expect ["b", "n"].map(key => total_on(type_keys(edit screen, key))) == [81, 75]
}

test "it says why no one front will do, and she can go back to the tour or the usual plan" {
  (stops, reason) = each(
    ("Canopus, Achernar@90", "None of the 24 fronts gives any stop a comfortable seat."),
    (uneven_stops, "Each of the 24 fronts would leave some stop with fewer comfortable seats."),
  )
  var screen = Screen(touring(stops))
  listed = type_keys(edit screen, "o{down}")
  expect dialog_lines(type_keys(edit screen, "f1", (80, 24))) == [
    "No one front will do.",
    reason,
    "Enter go back to the tour",
    "This is the one-front plan. Press 1 for the usual plan.",
  ]
  expect type_keys(edit screen, each("\r", escape)) == listed
  expect type_keys(edit screen, "f11{down}").contains("stop 2 of")
  expect screen.app.tour == touring(stops).tour
}

test "switching keeps the cursor on its stop in a long plan, within 80 by 24" {
  var screen = Screen(touring("{"Sirius@150, ".repeat(29)}Canopus@150"))
  shown = type_keys(edit screen, "of{down.repeat(29)}1", (80, 24))
  for text in [
    "Nothing would change.",
    "no front helps",
    "stop 30 of 30",
    "is the one-front plan",
  ] {
    expect shown.contains(text)
  }
}

test "with no stops, 1 still says so" { expect screen_after("of1") == screen_after("of") }

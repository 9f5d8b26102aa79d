import ../helpers { sample_app }
import ../screen_helpers {
  centered_on, dialog_after, dialog_lines, down, escape, screen_after, status_after, total_on,
  type_keys, up,
}
import ../search
import ../view { Screen }

test "f lists the best skies, all within 80 by 24" {
  expect dialog_after("/cassiopeia\rf") == [
    "Cassiopeia",
    "time front comfortable",
    "2027-01-07 15:00 UTC ENE 60° 59 not dark",
    "2027-01-07 16:00 UTC NE 45° 42 not dark",
    "2027-01-07 17:00 UTC NNE 15° 26 not dark",
    "2027-01-07 18:00 UTC NNW 345° 25",
    "2027-01-07 19:00 UTC NNW 330° 38",
    "2027-01-07 20:00 UTC NW 315° 51",
    "2027-01-07 21:00 UTC NW 315° 64",
    "2027-01-07 22:00 UTC NW 315° 77",
    "2027-01-07 23:00 UTC WNW 300° 84",
    "2027-01-08 00:00 UTC NW 315° 89",
    "2027-01-08 01:00 UTC NNW 330° 88",
    "2027-01-08 02:00 UTC NNW 330° 87",
    "2027-01-08 03:00 UTC NNW 345° 86",
    "Enter go there",
  ]
}

test "Enter goes to the best dark sky, and centers the object, from a seat too" {
  var screen = Screen(sample_app())
  _ = type_keys(edit screen, "/cassiopeia\rm{each("", "v", "0")}{each("", up)}")
  (tour, is_seated) = (screen.app.tour, screen.app.is_seated)
  shown = type_keys(edit screen, "f\r", (80, 24))
  expect shown.starts_with("2027-01-08 00:00 UTC  51.48°N 0.00°E  front NW 315°")
  expect centered_on(shown) == '◎' and total_on(shown) == 89
  expect screen.app.tour == tour and screen.app.is_seated == is_seated
  expect status_after("/sirius\rf\r") == status_after("/sirius\r<[[[")
}

test "Esc closes the best skies with nothing changed" {
  shown = screen_after("/cassiopeia\rf{down}]>m{escape}")
  expect shown == screen_after("/cassiopeia\r") and total_on(shown) == 0
}

test "it says when no dark time has a comfortable seat, and she can still go to a light one" {
  midsummer = "t2027-06-21\r/sirius\rf"
  listed = dialog_after(midsummer)
  expect listed[1] == "No dark time has a comfortable seat." and listed.size == 17
  expect listed.has("2027-06-21 16:00 UTC SW 225° 90 not dark")
  expect status_after("{midsummer}\r").starts_with("2027-06-21 21:00")
  shown = screen_after("{midsummer}{up.repeat(5)}\r")
  expect shown.starts_with("2027-06-21 16:00") and shown.contains("front SW 225°")
  expect total_on(shown) == 90
}

test "each of the best skies is what the panel shows when she goes there" (
  pick: u8,
  hours: u8,
  row: u8,
) {
  var app = sample_app()
  app.choose(search.find(app.catalog.value, "")[pick])
  app.move_time(1h * Int(hours))
  app.turn_sky(0.3)
  var screen = Screen(app)
  listed = dialog_lines(type_keys(edit screen, "f", (80, 24))).filter(line => line.contains("UTC"))
  offer = listed[row % 13].words().list()
  shown = type_keys(edit screen, "\x1b[H{down.repeat(row % 13)}\r", (80, 24))
  expect shown.starts_with("{offer[..3].join(" ")}  51.48°N 0.00°E  front {offer[3]} {offer[4]}")
  expect total_on(shown) == offer[5].to_int()
}

test "with no object, f says so" {
  expect dialog_after("f\r")[0].starts_with("No object is chosen.")
  expect screen_after("f\r{escape}") == screen_after("")
}

import ./helpers { sample_app, supple_app }
import ./screen_helpers { chart_columns, counts_on, mark_for, numbers_in, screen_after, type_keys }
import ./search
import ./view { Screen }

// Checks every number and mark that says how the audience sees the object, and returns the marks.
fn check_verdicts_shown(app: App) -> List<Char> {
  marks = app.sights().map(sight => mark_for(sight))
  (seats, comfortable) = (
    ["▲△", "●○", "▼▽", "×"].map(pair => marks.count(mark => pair.char_list().has(mark))),
    ["▲", "●", "▼", ""].map(solid => marks.count(mark => "{mark}" == solid)),
  )

  var screen = Screen(app)
  shown = type_keys(edit screen, "", (80, 24))
  rows = shown.lines().map(line => {
    line.char_list()[min(chart_columns, line.char_count())..].map(char => "{char}").join("")
  })

  expect counts_on(shown) == seats and seats.sum() == 92
  for i in 0..4 { expect numbers_in(rows[4 + i]) == [seats[i], comfortable[i]] }
  expect numbers_in(rows[8]) == [92, comfortable.sum()]

  // The sample lists its seats in the order that the map is read in.
  expect rows[13].contains("─ front ─")
  expect rows[14..23].join("").replace(" ", "").char_list() == marks
  expect rows[10].contains("Seat {app.theater.seats[app.seat].name}  {marks[app.seat]}")
  expect (rows[11].trim() == "comfortable") == (app.sights()[app.seat].trouble is none)

  toured = type_keys(edit screen, "mo", (80, 24)).cut_text("hidden comfortable").1
  expect numbers_in((toured else "").lines()[1]).last_items(5) == seats + [comfortable.sum()]
  marks
}

test "each number and mark is the seats' own verdict" (pick: u16, hours: u8, seat: u8) {
  var app = if each(false, true) { supple_app() } else { sample_app() }
  everything = search.find(app.catalog.value, "")
  app.choose(everything[pick % everything.size])
  app.move_time(1h * Int(hours))
  app.choose_seat(seat % 92)
  _ = check_verdicts_shown(app)
}

test "that goes for all seven marks" {
  var app = supple_app(), seen = Set<Char>()
  for name in ["Orion", "Rigel", "Capella", "Polaris", "Regulus", "Deneb"] {
    app.choose(search.find(app.catalog.value, name)[0])
    seen.extend(check_verdicts_shown(app))
  }

  expect seen.size == 7
}

test "the panel says how far the head has to move" {
  (name, seat, wanted) = each(
    ("sirius", "A1", "head 48.7° left, 12.7° up"),
    ("sirius", "C8", "head 45.2° left, 7.3° down"),
    ("andromeda galaxy", "C8", "head 50.6° right, 53.3° up"),
  )
  expect screen_after("/{name}\rg{seat}\r", (80, 24)).contains(wanted)
}

test "a star that's down is hidden from every seat" {
  screen = screen_after("/antares\r")
  expect counts_on(screen) == [0, 0, 0, 92] and screen.contains("below the horizon")
}

test "a constellation isn't comfortable with a tower across one of its lines" {
  screen = screen_after("t2027-01-08 17:00\r/cetus\rgD3\rv")
  expect screen.contains("⊗") and screen.contains("Seat D3  △ ahead")
  expect screen.contains("partly blocked by speaker tower")
}

import ../audience
import ../helpers { app_with, mixed_bootes, sample_app, sample_catalog, touring }
import ../screen_helpers { centered_on, counts_on, down, escape, screen_after, total_on, type_keys }
import ../tour_file
import ../view { Screen }

test "a search lists what matches, and Enter chooses the selected one" {
  expect screen_after("/siri").contains("alf-CMa, mag -1.5    SE 141°, 14° up")
  var screen = Screen(sample_app())
  _ = type_keys(edit screen, "/mira{down}\r")
  expect screen.app.object?.title(screen.app.catalog.value) == "Mirach" and screen.stack.is_empty()
}

test "a search that finds nothing says so, and changes nothing" {
  expect screen_after("/xyzzy\r").contains("Nothing matches.")
  expect screen_after("/xyzzy\r{escape}") == screen_after("")
}

test "each of the sample's names finds its own object, and puts it in the middle" {
  set_time_limit(120s)
  var screen = Screen(sample_app())
  catalog = screen.app.catalog.value
  for object in search.find(catalog, "") {
    shown = type_keys(edit screen, "/{object.title(catalog)}\r", (80, 24))
    expect screen.app.object == object and centered_on(shown) == '◎'
  }
}

test "Boötes isn't comfortable while Arcturus is down, though its rows differ in an accent" {
  var catalog = sample_catalog()
  catalog.read_lines(mixed_bootes)
  var screen = Screen(app_with(catalog))
  listed = type_keys(edit screen, ">>[[[[[[[[[/{each("boötes", "bootes", "BOOTES")}")
  expect listed.starts_with("2027-01-07 23:00") and listed.contains("front NE 45°")
  expect screen.stack is [:search(list)] and list.matches.value == [:constellation(0)]
  expect listed.contains("│Boötes ")
  expect counts_on(type_keys(edit screen, "\r")) == [92, 0, 0, 0]
  expect audience.total(screen.app.sights()).comfortable == 0
}

test "Canis Major is judged whole, though its rows differ in their spaces" {
  second = each("Canis  Major", "Canis\tMajor", "Canis Major\u{200b}")
  var catalog = sample_catalog()
  catalog.read_lines(
    "constellation,stars\nCanis Major,alf-CMa bet-CMa\n{second},alf-CMa del-CMa eps-CMa\n"
  )
  var screen = Screen(app_with(catalog))
  listed = type_keys(edit screen, "/{each("canis major", "canis  major")}")
  expect screen.stack is [:search(list)] and list.matches.value == [:constellation(0)]
  expect listed.contains("│Canis Major ")
  shown = type_keys(edit screen, "\r")
  expect counts_on(shown) == [73, 0, 0, 19] and total_on(shown) == 6

  saved = tour_file.write(touring("Canis Major").tour.stops, sample_catalog())
  for loaded in [catalog, sample_catalog()] {
    stops = tour_file.read(saved.replace("Canis Major", "Canis  Major"), loaded)
    expect stops.map(stop => stop.object.title(loaded)) == ["Canis Major"]
  }
}

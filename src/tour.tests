// The tour and her place in it, as the keys change them.
import ./helpers { sample_app, touring }
import ./screen_helpers { counts_on, down, escape, screen_after, status_after, type_keys, up }
import ./view { Screen }

const three_stops = "/orion\rm/vega\r>>]m/sirius\rm"

fn stops_after(keys: Str) -> List<Text> {
  var screen = Screen(sample_app())
  _ = type_keys(edit screen, keys)
  screen.app.tour.stops.map(stop => stop.object.title(screen.app.catalog.value))
}

test "stops are added, moved and removed" {
  expect stops_after("m").is_empty() and screen_after("o").contains("No stops yet")
  expect stops_after("{three_stops}m") == ["Orion", "Vega", "Sirius"]
  expect stops_after("{three_stops}o][[[") == ["Sirius", "Orion", "Vega"]
  expect stops_after("{three_stops}o{up}x") == ["Orion", "Sirius"]
  expect stops_after("{three_stops}oxxxx").is_empty()
}

const five_stops = "/orion\rm/sirius\rm/taurus\rm/gemini\rm/polaris\rm"

fn chosen_on(screen: Screen) -> Text? { screen.app.object?.title(screen.app.catalog.value) }

test "editing the tour keeps her place in it, and leaves the chart as it is" {
  (keys, progress, next, back) = each(
    ("{down}{down}x", "3/4", "Gemini", "Sirius"),
    ("{up}{up}x", "2/4", "Gemini", "Sirius"),
    ("[", "2/5", "Sirius", "Orion"),
    ("{down}[", "4/5", "Polaris", "Gemini"),
    ("x", "(4)", "Gemini", "Sirius"),
  )
  var screen = Screen(sample_app())
  before = type_keys(edit screen, "{five_stops}bb")
  expect before.contains("o tour 3/5")
  expect type_keys(edit screen, "o{keys}{escape}") == before.replace("3/5", progress)
  (key, wanted) = each(("n", next), ("b", back))
  _ = type_keys(edit screen, key)
  expect chosen_on(screen) == wanted
}

test "the gap stays between the same stops when the one before it is removed too" {
  var screen = Screen(sample_app())
  expect type_keys(edit screen, "{five_stops}bbox{up}x{escape}", (80, 24)).ends_with("(3)")
  (key, wanted) = each(("n", "Gemini"), ("b", "Orion"))
  _ = type_keys(edit screen, key)
  expect chosen_on(screen) == wanted
}

test "from a gap at either end of the tour, there's only one way to go" {
  (to_end, outward, inward, wanted) = each(("", "n", "b", "Gemini"), ("bbbb", "b", "n", "Sirius"))
  var screen = Screen(sample_app())
  shown = type_keys(edit screen, "{five_stops}{to_end}ox{escape}")
  expect type_keys(edit screen, outward) == shown
  _ = type_keys(edit screen, inward)
  expect chosen_on(screen) == wanted
}

type TourMove = next | back | go_to(u8) | remove(u8) | earlier(u8) | later(u8)

// A plain tour keeps her place in the list itself, as a mark on a row or as a row with no stop.
data PlainRow { stop: Stop?, is_place: Bool }

test "whatever she does to the tour, her place is where a mark in its list would be" (
  moves: List<TourMove>,
) {
  // Two of the stops are the same, and only their positions tell them apart.
  var screen = Screen(touring("Sirius, Vega, Sirius, Rigel, Polaris"))
  var rows = screen.app.tour.stops.map(stop => PlainRow { stop, is_place: false })
  var chosen: Object? = none
  for move in moves.first_items(12) {
    listed = List.filled_by(rows.size, i => i).filter(i => rows[i].stop is not none)
    if listed.is_empty() { break }
    place = rows.find_where(row => row.is_place)
    pick = match move {
      :next | :back => 0
      :go_to(n) | :remove(n) | :earlier(n) | :later(n) => n % listed.size
    }

    (row, select) = (listed[pick], "o\x1b[H{down.repeat(pick)}")
    (keys, visited): (Text, Int?) = match move {
      :next => ("n", if place is some(at) { listed.first_where(i => i > at) } else { row })
      :back => ("b", if place is some(at) { listed.last_where(i => i < at) } else { row })
      :go_to(_) => ("{select}\r", row)
      :remove(_) => {
        rows[row].stop = none
        ("{select}x{escape}", none)
      }
      :earlier(_) => {
        rows.swap(row, listed.get(pick - 1) else row)
        ("{select}[{escape}", none)
      }
      :later(_) => {
        rows.swap(row, listed.get(pick + 1) else row)
        ("{select}]{escape}", none)
      }
    }

    if visited is some(at) {
      for i, edit other in rows { other.is_place = i == at }
      chosen = rows[at].stop?.object
    }

    left = rows.filter(other => other.stop is not none)
    progress = match left.find_where(other => other.is_place) {
      some(at) => "{at + 1}/{left.size}"
      none => "({left.size})"
    }

    expect type_keys(edit screen, keys, (80, 24)).ends_with("o tour {progress}")
    expect screen.app.object == chosen
    expect screen.app.tour.stops == rows.filter_map(other => other.stop)
  }
}

test "a stop brings back its own sky" {
  expect status_after("{three_stops}bbb") == status_after("/orion\r")
  expect status_after("{three_stops}bbn") == status_after("/vega\r>>]")
  expect counts_on(screen_after("{three_stops}o{up}{up}\r")) == [90, 2, 0, 0]
}

test "the tour counts each stop in its own sky" {
  row = screen_after("{three_stops}o").lines().first_where(line => line.contains("│Orion"))
  expect row is some(line)
    and line.contains("21:00       90        2        0        0          64")
}

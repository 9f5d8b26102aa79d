// A Session runs the view with no terminal.
import unicode
import ./helpers { app_with, sample_app, sample_dome }
import ./screen_helpers { centered_on, down, screen_after, status_after, type_keys, up }
import ./theater { Dome }

test "it opens on the whole dome, with the brightest stars named" {
  screen = screen_after("")
  expect screen.contains("Sirius") and screen.contains("Capella")
  expect not screen.contains("Mirfak") and not screen.contains("PERSEUS")
}

test "zooming in brings fainter names, and zooming out takes them away" {
  expect screen_after("++").contains("Mirfak") and screen_after("++").contains("PERSEUS")
  expect screen_after("++--") == screen_after("")
}

test "the arrows pan, and 0 goes back" {
  expect screen_after(down) != screen_after("")
  expect screen_after("++{down}{down}{up}0") == screen_after("")
}

test "keys step the time and turn the sky" {
  expect status_after("").starts_with("2027-01-07 21:00 UTC  51.48°N 0.00°E  front S 180°")
  expect status_after(">>>..,").starts_with("2027-01-08 00:10")
  expect status_after("]]]]]]]]]]]]]").contains("front NNE 15°")
  expect screen_after("<>[]") == screen_after("")
}

test "time stops at the end of the calendar" {
  expect status_after("t9998-12-31 23:30\r>").starts_with("9998-12-31 23:30")
}

// `follows` is whether the object is followed afterward, or none if that stays as it was.
table Step   | keys: Str       | follows: Bool? {
  find_up    | "/rigel\r"      | true
  find_down  | "/scorpius\r"   | true
  center     | "c"             | true
  visit_stop | "mo\x1b[A\r"    | true
  best_sky   | "f\r"           | true
  pan_up     | "\x1b[A"        | false
  pan_left   | "\x1b[D"        | false
  whole_dome | "0"             | false
  zoom_in    | "+"             | none
  zoom_out   | "-"             | none
  upright    | "u"             | none
  sit        | "v"             | none
  move_seat  | "sd"            | none
  pick_seat  | "gF8\r"         | none
  step_time  | ">"             | none
  type_time  | "t2027-06-01\r" | none
  travel     | "p90S 0E\r"     | none
  turn_sky   | "]"             | none
}

fn check_following(steps: [Step]) {
  var screen = Screen(sample_app()), is_following = true
  _ = type_keys(edit screen, "/orion\r", (80, 24))
  for step in steps {
    before = screen.app.camera.forward
    shown = type_keys(edit screen, step.keys, (80, 24))
    is_following = step.follows else is_following
    if is_following {
      expect centered_on(shown) == '◎' or (screen.app.is_seated and centered_on(shown) == '⊗')
    } else if step is :step_time | :type_time | :travel | :turn_sky {
      expect screen.app.camera.forward == before
    }
  }
}

test "whatever she does, the object stays in the middle until she pans away" (steps: List<Step>) {
  check_following(steps.first_items(16))
}

test "that goes for any two steps" { check_following([each(Step.all), each(Step.all)]) }

test "from a seat, an obstruction hides the stars behind it" {
  clear = screen_after("/orion\rgC8\rv")
  expect clear.contains("from C8") and clear.contains("Rigel")
  blocked = screen_after("/orion\rgF8\rv")
  expect blocked.contains("from F8") and blocked.contains("░") and not blocked.contains("Saiph")
  expect screen_after("/orion\rvv") == screen_after("/orion\r")
}

// The compass point that's highest on the chart, after these keys, from a level dome's one seat.
fn top_from_seat(facing: Int, recline: Int, keys: Str) -> Text? {
  dome = Dome { ..sample_dome(), radius: 3.0, tilt: 0.0, obstructions: [] }
  seats = "seat,x,y,z,facing,recline\nA1,0,0,0,{facing},{recline}\n"
  var screen = Screen(app_with(dome: dome, seats: seats))
  shown = type_keys(edit screen, "p40N,0E\r{keys}").lines()[1..].join(" ")
  letters = shown.chars.map(char => if unicode.is_letter(char) { "{char}" } else { " " }).join("")
  "{try letters.words().first_where(word => word is "N" | "E" | "S" | "W")}"
}

test "from a seat that lies flat, what's behind her head is at the top" {
  (facing, top) = each((0, "N"), (90, "E"), (180, "S"), (-90, "W"))
  expect top_from_seat(facing, 90, each("v-", "v-u")) == top
  expect top_from_seat(facing, 30, "v-{up.repeat(6)}u") == top
}

const every_key = "+-u0c/,.<>[]tpwasdgvmnboxf?\r\x1b\t1e"

test "no keys make it panic, on a screen of any size" (keys: List<u8>, columns: u8, rows: u8) {
  var screen = Screen(sample_app()), typed = "/a\r"
  for key in keys.first_items(12) {
    typed.add(
      if key % 5 == 0 {
        "\x1b[{Char('A' + key % 4)}"
      } else {
        "{Char(every_key[key % every_key.size])}"
      }
    )
  }

  _ = type_keys(edit screen, typed, (columns % 100, rows % 40))
}

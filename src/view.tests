// A Session runs the view with no terminal.
import ./helpers { sample_app }

const up = "\x1b[A"
const down = "\x1b[B"

// Returns the text on the screen after these keys are typed.
fn type_keys(edit app: App, keys: Str, size: (Int, Int) = (120, 40)) -> Text {
  var session = ui.Session.new(size)
  session.send_keys(keys, uses_alt: false)
  session.render((edit provider) => with ui.View = edit provider { show(edit app) }).text()
}

fn screen_after(keys: Str, size: (Int, Int) = (120, 40)) -> Text {
  var app = sample_app()
  type_keys(edit app, keys, size)
}

test "it opens on the whole dome, with the brightest stars named" {
  screen = screen_after("")
  expect screen.contains("Sirius") and screen.contains("Capella")
  expect not screen.contains("Mirfak") and not screen.contains("PERSEUS")
}

test "zooming in brings fainter names, and zooming out takes them away" {
  expect screen_after("++").contains("Mirfak") and screen_after("++").contains("PERSEUS")
  expect screen_after("++--") == screen_after("")
}

test "the arrows pan, and 0 goes back" {
  expect screen_after(down) != screen_after("")
  expect screen_after("++{down}{down}{up}0") == screen_after("")
}

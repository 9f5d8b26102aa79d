// What the screen shows, and what each key does.
import extra/term_ui as ui
import ./app { App }
import ./chart
import ./palette

// This runs again after every key, so the state is changed only inside a handler.
pub fn show(edit app: App) {
  ui.column(height: :fill, style: palette.style(:text), () => {
    ui.canvas((edit frame) => chart.draw(edit frame, app))
    ui.key_help()
  })

  chart_keys(edit app)
  if is_typed('q', help: "quit") { ui.quit() }
}

fn is_typed(key: Char, help: Str = "") -> Bool { ui.is_pressed(:char(key), help: help) }

fn chart_keys(edit app: App) {
  if ui.is_pressed(:left) { app.pan(:left) }
  if ui.is_pressed(:right) { app.pan(:right) }
  if ui.is_pressed(:up) { app.pan(:up) }
  if ui.is_pressed(:down) { app.pan(:down) }
  if is_typed('+') or is_typed('=') { app.zoom_in() }
  if is_typed('-') { app.zoom_out() }
  if is_typed('u') { app.turn_upright() }
  if is_typed('0') { app.show_whole_dome() }
}

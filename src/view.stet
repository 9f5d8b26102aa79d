// What the screen shows, and what each key does.
import extra/term_ui as ui
import ./app { App }
import ./chart
import ./dialogs { Dialog }
import ./dialogs/match_list { MatchList }
import ./dialogs/prompt { Prompt }
import ./dialogs/seat_list { SeatList }
import ./dialogs/sky_list { SkyList }
import ./dialogs/tour_list { TourList }
import ./fronts
import ./keyboard { is_typed }
import ./palette
import ./panel
import ./setting

pub type Screen {
  pub readonly app: App,
  // The dialogs that are open, each of which covers the one before.
  pub readonly stack: List<Dialog> = [],
}

pub fn Screen.new(take app: App) -> Screen { Screen { app } }

const hints = "? help  q quit  / search  +- zoom  wasd seat  v sit  m add stop"
const min_panel_width = 33

// This runs again after every key, so the state is changed only inside a handler. A warning is
// shown in place of the hints.
pub fn Screen.show(edit self, warning: Str? = none) {
  ui.column(height: :fill, style: palette.style(:text), () => {
    @status_line()
    ui.with_size((columns, _) => ui.row(height: :fill, () => {
      ui.canvas((edit frame) => chart.draw(edit frame, @app))
      width = max(min_panel_width, columns / 4)
      ui.canvas(width: :fixed(width), (edit frame) => panel.draw(edit frame, @app))
    }))

    @hint_line(warning)
  })

  if not @stack.is_empty() { return dialogs.show_top(edit @stack, edit @app) }
  @chart_keys()
  @seat_keys()
  @setting_keys()
  @tour_keys()
  if is_typed('?') { @stack.push(:help) }
  if is_typed('q') { ui.quit() }
}

fn Screen.status_line(self) {
  ui.row(gap: 2, () => {
    ui.label(
      setting.time_text(@app.setting.time, @app.clocks.value),
      style: palette.style(:heading),
    )
    ui.label(setting.place_text(@app.setting.place))
    ui.label("front {setting.azimuth_text(@app.setting.front)}")
    ui.label("field {@app.zoom.field}°")
    if @app.is_seated {
      ui.label("from {@app.theater.seats[@app.seat].name}", style: palette.style(:compass))
    }
  })
}

fn Screen.hint_line(self, warning: Str?) {
  if warning is some(text) { return ui.label(text, style: palette.style(:warning)) }
  stops = @app.tour.stops.size
  progress = if @app.tour.current() is some(at) { "{at + 1}/{stops}" } else { "({stops})" }
  ui.label("{hints}  o tour {progress}", style: palette.style(:muted))
}

fn Screen.chart_keys(edit self) {
  if ui.is_pressed(:left) { @app.pan(:left) }
  if ui.is_pressed(:right) { @app.pan(:right) }
  if ui.is_pressed(:up) { @app.pan(:up) }
  if ui.is_pressed(:down) { @app.pan(:down) }
  if is_typed('+') or is_typed('=') { @app.zoom_in() }
  if is_typed('-') { @app.zoom_out() }
  if is_typed('u') { @app.turn_upright() }
  if is_typed('/') { @stack.push(:search(MatchList(@app))) }
  if is_typed('c') { @app.center_object() }
  if is_typed('0') { @app.show_whole_dome() }
}

fn Screen.seat_keys(edit self) {
  if is_typed('w') { @app.move_seat(:up) }
  if is_typed('a') { @app.move_seat(:left) }
  if is_typed('s') { @app.move_seat(:down) }
  if is_typed('d') { @app.move_seat(:right) }
  if is_typed('v') { @app.toggle_seat_view() }
  if is_typed('g') { @stack.push(:seats(SeatList(@app))) }
}

fn Screen.setting_keys(edit self) {
  if is_typed(',') { @app.move_time(-10m) }
  if is_typed('.') { @app.move_time(10m) }
  if is_typed('<') { @app.move_time(-1h) }
  if is_typed('>') { @app.move_time(1h) }
  if is_typed('[') { @app.turn_sky(-F64(fronts.step)) }
  if is_typed(']') { @app.turn_sky(F64(fronts.step)) }
  if is_typed('t') { @stack.push(:time(Prompt())) }
  if is_typed('p') { @stack.push(:place(Prompt())) }
  if is_typed('f') { @stack.push(:skies(SkyList(@app))) }
}

fn Screen.tour_keys(edit self) {
  if is_typed('m') { @app.add_stop() }
  if is_typed('n') { @app.visit_stop(@app.tour.next()) }
  if is_typed('b') { @app.visit_stop(@app.tour.previous()) }
  if is_typed('o') { @stack.push(:tour(TourList(@app))) }
}

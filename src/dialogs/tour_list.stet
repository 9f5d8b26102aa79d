// The list of the tour's stops, where she can move and remove them.
import extra/term_ui as ui
import extra/tui
import ../app { App }
import ../audience
import ../dialogs { Outcome, list_rows }
import ../keyboard { is_typed }
import ../palette
import ../search { Object }
import ../setting { Setting }
import ../sightline { Category }
import ../tour { Stop }
import ./plan_list { PlanList }

// The list is drawn from the tour itself.
pub type TourList {
  selected: Size,
  // Counting a stop's seats is too slow to do at every key, so this remembers each stop's row. It
  // goes by the stop and not by its position, so moving and removing stops can't make it wrong.
  cache: Frozen<Map<StopKey, Text>> = Frozen.of(Map()),
  // This is true when the list opens or is uncovered. It spares a long tour a search at every key.
  may_have_new_stops: Bool = true,
}

pub fn TourList.new(app: App) -> TourList { TourList { selected: app.tour.current() else 0 } }

// All of a stop, with its floats as bits, since a key can't hold a float.
type StopKey = (Object, Moment, [u64; 3])

fn key_of(stop: Stop) -> StopKey {
  Setting { place, time, front } = stop.setting
  (stop.object, time, [place.latitude.bits(), place.longitude.bits(), front.bits()])
}

pub fn stop_title(app: App, stop: Stop) -> Text {
  title = tui.truncate(stop.object.title(app.catalog.value), 14)
  title + " ".repeat(15 - tui.display_width(title))
}

fn stop_row(app: App, stop: Stop) -> Text {
  sights = app.sights_at(stop)
  front = setting.azimuth_text(stop.setting.front).pad_end(9)
  time = app.clocks.format("%H:%M", stop.setting.time)
  counts = Category.all.map(category => "{audience.count(sights, category).seats}".pad_start(9))
  comfortable = "{audience.total(sights).comfortable}".pad_start(12)
  "{stop_title(app, stop)}{front}{time}{counts.join("")}{comfortable}"
}

// This takes in the stops that are out of sight too, so that scrolling never has to wait.
fn TourList.fill_cache(edit self, app: App) {
  for stop in app.tour.stops {
    if @cache.value.has(key_of(stop)) { continue }
    row = stop_row(app, stop)
    @cache.edit_value(rows => rows[key_of(stop)] = row)
  }

  @may_have_new_stops = false
}

pub fn TourList.show(edit self, edit app: App) -> Outcome {
  if is_typed('f') {
    @may_have_new_stops = true
    return :open(:plan(PlanList(app)))
  }

  if app.tour.stops.is_empty() {
    ui.text("No stops yet. Search for an object, and press m to add it.")
    return :stay
  }

  if @may_have_new_stops { @fill_cache(app) }
  ui.label(
    "object         front     time    ahead overhead   behind   hidden comfortable",
    style: palette.style(:muted),
  )
  @selected = ui.list("stops", app.tour.stops.size, @selected, height: :at_most(list_rows), i => {
    ui.label(@cache.value[key_of(app.tour.stops[i])])
  })

  ui.label(
    "Enter go there  [ ] move earlier, later  x remove  f plan the fronts",
    style: palette.style(:muted),
  )

  if is_typed('[') { @move_stop(edit app, @selected - 1) }
  if is_typed(']') { @move_stop(edit app, @selected + 1) }
  if is_typed('x') { app.tour.remove(@selected) }
  if not ui.is_pressed(:enter) { return :stay }
  app.visit_stop(@selected)
  :close
}

fn TourList.move_stop(edit self, edit app: App, to: Int) {
  if not (0 <= to < app.tour.stops.size) { return }
  app.tour.swap(@selected, to)
  @selected = to
}

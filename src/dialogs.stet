// The dialogs that open over the chart. Each holds its own state, which lasts while it's open.
import extra/term_ui as ui
import extra/tui
import ./app { App }
import ./audience
import ./dialogs/help
import ./dialogs/match_list { MatchList }
import ./dialogs/prompt { Prompt }
import ./dialogs/seat_list { SeatList }
import ./dialogs/sky_list { SkyList }
import ./keyboard { is_typed }
import ./one_front { Offer, Refusal }
import ./palette
import ./search { Object }
import ./setting { Setting }
import ./sightline { Category }
import ./tour { Stop }
import ./tour_plan { Proposal }

pub type Dialog =
  | help
  | place(Prompt)
  | time(Prompt)
  | search(MatchList)
  | seats(SeatList)
  | skies(SkyList)
  | tour(TourList)
  | plan(PlanList)

// What a dialog asks for once it's been shown. One that it opens covers it until that's closed.
pub type Outcome = stay | close | open(Dialog)

// The most rows that a list shows before it scrolls.
pub const list_rows = 12

table title_and_width(dialog: Dialog) -> (Text, Size) {
  :help      => ("Keys", 72)
  :place(_)  => ("Place", 72)
  :time(_)   => ("Time", 72)
  :search(_) => ("Search", 72)
  :seats(_)  => ("Seats", 72)
  :skies(_)  => ("Best skies", 72)
  :tour(_)   => ("Tour", 80)
  :plan(_)   => ("A plan for the tour", 80)
}

// Shows the last of the open dialogs, which gets all the keys.
pub fn show_top(edit stack: List<Dialog>, edit app: App) {
  require not stack.is_empty()

  top = stack.size - 1
  (title, width) = title_and_width(stack[top])
  floating(title, width, () => {
    match stack[top].show(edit app) {
      :stay => if ui.is_pressed(:escape) { _ = stack.pop() }
      :close => _ = stack.pop()
      :open(dialog) => stack.push(dialog)
    }
  })
}

// `ui.dialog` has the terminal's own background, which may be a glaring white.
fn floating(title: Str, width: Size, contents: fn()) {
  ui.overlay(:center, width: :fixed(width), () => ui.column(style: palette.style(:text), () => {
    ui.panel("{title} (Esc closes)", border_style: palette.style(:compass), contents)
  }))
}

fn Dialog.show(edit self, edit app: App) -> Outcome {
  match edit self {
    :help => help.show()
    :place(box) => box.ask_place(edit app)
    :time(box) => box.ask_time(edit app)
    :search(list) => list.show(edit app)
    :seats(list) => list.show(edit app)
    :skies(list) => list.show(edit app)
    :tour(list) => list.show(edit app)
    :plan(list) => list.show(edit app)
  }
}

// The list is drawn from the tour itself. Counting a stop's seats is too slow to do at every key,
// so `cache` remembers each stop's row. It goes by the stop and not by its position, so no edit of
// the tour can make it wrong.
pub type TourList {
  pub readonly selected: Size,
  cache: Frozen<Map<StopKey, Text>> = Frozen.of(Map()),
}

pub fn TourList.new(app: App) -> TourList { TourList { selected: app.tour.current() else 0 } }

// All of a stop, with its floats as bits, since a key can't hold a float.
type StopKey = (Object, Moment, [u64; 3])

fn key_of(stop: Stop) -> StopKey {
  Setting { place, time, front } = stop.setting
  (stop.object, time, [place.latitude.bits(), place.longitude.bits(), front.bits()])
}

fn stop_title(app: App, stop: Stop) -> Text {
  title = tui.truncate(stop.object.title(app.catalog.value), 14)
  title + " ".repeat(15 - tui.display_width(title))
}

fn stop_row(app: App, stop: Stop) -> Text {
  sights = app.sights_at(stop)
  front = setting.azimuth_text(stop.setting.front).pad_end(9)
  time = app.clocks.format("%H:%M", stop.setting.time)
  counts = Category.all.map(category => "{audience.count(sights, category).seats}".pad_start(9))
  comfortable = "{audience.total(sights).comfortable}".pad_start(12)
  "{stop_title(app, stop)}{front}{time}{counts.join("")}{comfortable}"
}

// This takes in the stops that are out of sight too, so that scrolling never has to wait.
fn TourList.fill_cache(edit self, app: App) {
  for stop in app.tour.stops {
    if @cache.value.has(key_of(stop)) { continue }
    row = stop_row(app, stop)
    @cache.edit_value(rows => rows[key_of(stop)] = row)
  }
}

fn TourList.show(edit self, edit app: App) -> Outcome {
  if is_typed('f') { return :open(:plan(PlanList(app))) }
  if app.tour.stops.is_empty() {
    ui.text("No stops yet. Search for an object, and press m to add it.")
    return :stay
  }

  @fill_cache(app)
  ui.label(
    "object         front     time    ahead overhead   behind   hidden comfortable",
    style: palette.style(:muted),
  )
  @selected = ui.list("stops", app.tour.stops.size, @selected, height: :at_most(list_rows), i => {
    ui.label(@cache.value[key_of(app.tour.stops[i])])
  })

  ui.label(
    "Enter go there  [ ] move earlier, later  x remove  f plan the fronts",
    style: palette.style(:muted),
  )

  if is_typed('[') { @move_stop(edit app, @selected - 1) }
  if is_typed(']') { @move_stop(edit app, @selected + 1) }
  if is_typed('x') { app.tour.remove(@selected) }
  if not ui.is_pressed(:enter) { return :stay }
  app.visit_stop(@selected)
  :close
}

fn TourList.move_stop(edit self, edit app: App, to: Int) {
  if not (0 <= to < app.tour.stops.size) { return }
  app.tour.swap(@selected, to)
  @selected = to
}

// `one_front` is shown in place of the usual plan, unless it's none. The two share the cursor.
pub type PlanList { usual: List<Proposal>, one_front: Offer? = none, selected: Size = 0 }

pub fn PlanList.new(app: App) -> PlanList { PlanList { usual: tour_plan.make(app) } }

fn plan_line(app: App, stop: Stop, proposal: Proposal) -> Text {
  time = app.clocks.format("%H:%M", stop.setting.time)
  cells = [proposal.before, proposal.after].map(choice => {
    "{setting.azimuth_text(choice.front).pad_end(8)}{"{choice.count}".pad_start(9)}"
  })

  mark = if proposal.is_beyond_help { "  no front helps" } else { "" }
  "{stop_title(app, stop)}{time}  {cells.join(" → ")}{mark}"
}

fn PlanList.show(edit self, edit app: App) -> Outcome {
  if @usual.is_empty() {
    ui.text("No stops to plan. On the chart, search for an object, and press m to add it.")
    return :stay
  }

  outcome = match @one_front {
    none => offer(@usual, edit @selected, edit app)
    some(:plan(plan)) => offer(plan, edit @selected, edit app)
    some(:refusal(refusal)) => explain(refusal)
  }

  is_usual = @one_front is none
  which = if is_usual {
    "This is the usual plan. Press 1 for a one-front plan."
  } else {
    "This is the one-front plan. Press 1 for the usual plan."
  }

  ui.label(which, style: palette.style(:heading))
  if is_typed('1') {
    @one_front = if is_usual { one_front.make(app, @usual) } else { none }
  }

  outcome
}

fn explain(refusal: Refusal) -> Outcome {
  ui.label("No one front will do.", style: palette.style(:warning))
  ui.text(refusal.reason)
  ui.label("Enter go back to the tour", style: palette.style(:muted))
  if ui.is_pressed(:enter) { :close } else { :stay }
}

fn offer(plan: [Proposal], edit selected: Size, edit app: App) -> Outcome {
  before = tour_plan.turns(plan.map(proposal => proposal.before))
  after = tour_plan.turns(plan.map(proposal => proposal.after))
  ui.label("Turns: {before} → {after}", style: palette.style(:heading))
  if plan.all(proposal => proposal.after == proposal.before) {
    ui.label("Nothing would change.", style: palette.style(:chosen))
  }

  ui.label(
    "object         time   front comfortable → front comfortable",
    style: palette.style(:muted),
  )
  selected = ui.list("plan", plan.size, selected, height: :at_most(list_rows), i => {
    ui.label(plan_line(app, app.tour.stops[i], plan[i]))
  })

  ui.label(
    "Enter accept the whole plan  ↑ ↓ stop {selected + 1} of {plan.size}",
    style: palette.style(:muted),
  )

  if not ui.is_pressed(:enter) { return :stay }
  tour_plan.accept(edit app, plan)
  :close
}

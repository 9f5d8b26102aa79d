// The dialogs that open over the chart.
part of view

table Dialog | title: Str            | width: Size {
  help       | "Keys"                | 72
  place      | "Place"               | 72
  time       | "Time"                | 72
  search     | "Search"              | 72
  seats      | "Seats"               | 72
  skies      | "Best skies"          | 72
  tour       | "Tour"                | 80
  plan       | "A plan for the tour" | 80
}

const list_rows = 12

const key_guide = [
  ("← ↑ ↓ →", "pan"),
  ("+ -", "zoom in, out"),
  ("/ c", "search for an object, center it again"),
  ("u 0", "turn the view upright, show the whole dome"),
  ("w a s d g", "move among the seats, list them"),
  ("v", "view the dome from the seat, or leave it"),
  (", . < >", "ten minutes back or on, an hour back or on"),
  ("t p", "type a time, a place"),
  ("[ ]", "turn the sky round the dome"),
  ("f", "find the best times and fronts for the object"),
  ("m o", "add the object to the tour, open the tour"),
  ("o, then f", "plan the tour's fronts, for comfort with few turns"),
  ("o, f, 1", "switch to a plan with one front and no turns, or back"),
  ("n b", "go to the next stop, go back"),
  ("q", "quit"),
]

fn Screen.open(edit self, dialog: Dialog) {
  (@dialog, @typed, @mistake, @selected) = (dialog, "", "", 0)
}

// `ui.dialog` has the terminal's own background, which may be a glaring white.
fn floating(dialog: Dialog, contents: fn()) {
  ui.overlay(
    :center,
    width: :fixed(dialog.width),
    () => ui.column(style: palette.style(:text), () => {
      ui.panel("{dialog.title} (Esc closes)", border_style: palette.style(:compass), contents)
    }),
  )
}

fn Screen.show_dialog(edit self, dialog: Dialog) {
  floating(dialog, () => {
    match dialog {
      :help => @help()
      :search => @search()
      :seats => @seats()
      :skies => @list_skies()
      :tour => @tour()
      :plan => @offer_plan()
      :place => @ask("40.7N 74W", (edit app, text) => app.set_place(setting.read_place(text)))
      :time => @ask("2027-01-07 21:30, or either part", (edit app, text) => {
        app.set_time(setting.read_time(text, app.clocks.value, app.setting.time))
      })
    }

    if ui.is_pressed(:escape) {
      @dialog = if dialog == :plan { :tour } else { none }
    }
  })
}

fn Screen.help(edit self) {
  for (keys, action) in key_guide {
    ui.row(() => {
      ui.label(keys, style: palette.style(:heading), width: :fixed(11))
      ui.label(action)
    })
  }

  if is_typed('?') or is_typed('q') or ui.is_pressed(:enter) { @dialog = none }
}

// Asks for a line of text, and stays open until `accept` takes it.
fn Screen.ask(edit self, example: Str, accept: fn(edit App, Str) fails Mistake) {
  if ui.text_input("answer", edit @typed, placeholder: example) {
    {
      accept(edit @app, @typed)
      @dialog = none
    } catch e {
      @mistake = e.message
    }
  }

  if not @mistake.is_empty() { ui.text(@mistake, style: palette.style(:warning)) }
}

fn Screen.open_search(edit self) {
  @open(:search)
  @update_matches()
}

fn Screen.update_matches(edit self) {
  (@matches, @selected) = (Frozen.of(search.find(@app.catalog.value, @typed)), 0)
}

fn Screen.search(edit self) {
  is_entered = ui.text_input("name", edit @typed, placeholder: "a star, an id or a constellation")
  if ui.has_changed("name", @typed) { @update_matches() }
  if @matches.value.is_empty() {
    return ui.label("Nothing matches.", style: palette.style(:warning))
  }

  to_room = @app.to_room()
  @selected = ui.list(
    "matches",
    @matches.value.size,
    @selected,
    takes_focus: false,
    height: :fixed(list_rows),
    i => {
      object = @matches.value[i]
      angles = @app.in_sky(to_room.apply(object.center(@app.catalog.value)))
      ui.row(gap: 1, () => {
        ui.label(object.title(@app.catalog.value), width: :fixed(20))
        ui.label(object.description(@app.catalog.value), width: :fixed(20))
        ui.label(setting.position_text(angles))
      })
    },
  )

  if is_entered {
    @app.choose(@matches.value[@selected])
    @dialog = none
  }
}

// `summary` is how the seat sees the object, and is empty if there's none.
data SeatRow { seat: Size, summary: Text, ink: Ink }

fn Screen.open_seats(edit self) {
  @open(:seats)
  @update_seat_rows()
  @selected = @app.seat
}

// Lists the seats whose name begins with what's typed, or whose category is that.
fn Screen.update_seat_rows(edit self) {
  (wanted, sights) = (unicode.name_key(@typed), @app.sights())
  var rows = List<SeatRow>()
  for i, seat in @app.theater.seats {
    sight = sights.get(i)
    is_in_group = sight is some(seen)
      and (seen.category.name == wanted or (seen.is_comfortable() and wanted == "comfortable"))
    if not (is_in_group or unicode.name_key(seat.name).starts_with(wanted)) { continue }
    rows.push(match sight {
      some(seen) => SeatRow {
        seat: i,
        summary: "{panel.category_text(seen).pad_end(12)}{panel.verdict(seen, @app.theater.dome)}",
        ink: panel.sight_ink(seen),
      }
      none => SeatRow { seat: i, summary: "", ink: :text }
    })
  }

  exact = rows.find_where(row => unicode.name_key(@app.theater.seats[row.seat].name) == wanted)
  (@seat_rows, @selected) = (Frozen.of(rows), exact else 0)
}

fn Screen.seats(edit self) {
  is_entered = ui.text_input("seat", edit @typed, placeholder: "a seat, a category, or comfortable")
  if ui.has_changed("seat", @typed) { @update_seat_rows() }
  rows = @seat_rows.value
  if rows.is_empty() {
    return ui.label("No seat matches.", style: palette.style(:warning))
  }

  @selected = ui.list(
    "seats",
    rows.size,
    @selected,
    takes_focus: false,
    height: :fixed(list_rows),
    i => ui.row(gap: 1, () => {
      ui.label(@app.theater.seats[rows[i].seat].name, width: :fixed(12))
      ui.label(rows[i].summary, style: palette.style(rows[i].ink))
    }),
  )

  if is_entered {
    @app.choose_seat(rows[@selected].seat)
    @dialog = none
  }
}

fn Screen.open_skies(edit self) {
  @open(:skies)
  @skies = best_skies.find(@app, @app.object else return)
  @selected = best_skies.suggested(@skies)
}

fn sky_line(time: Str, front: Str, count: Str) -> Text {
  "{time.pad_end(25)}{front.pad_end(8)}{count.pad_start(13)}"
}

fn Screen.list_skies(edit self) {
  object = @app.object
    else return ui.text("No object is chosen. Close this, and press / to search for one.")
  ui.label(object.title(@app.catalog.value), style: palette.style(:chosen))
  if not @skies.any(sky => sky.is_worth_showing()) {
    ui.label("No dark time has a comfortable seat.", style: palette.style(:warning))
  }

  ui.label(sky_line("time", "front", "comfortable"), style: palette.style(:muted))
  @selected = ui.list("skies", @skies.size, @selected, height: :at_most(@skies.size), i => {
    sky = @skies[i]
    line = sky_line(
      setting.time_text(sky.setting.time, @app.clocks.value),
      setting.azimuth_text(sky.setting.front),
      "{sky.count}",
    )
    ui.label(if sky.is_dark { line } else { "{line}  not dark" })
  })

  ui.label("Enter go there", style: palette.style(:muted))

  if ui.is_pressed(:enter) {
    @app.go_to(@skies[@selected].setting)
    @dialog = none
  }
}

fn Screen.open_tour(edit self) {
  @open(:tour)
  @stop_rows = @app.tour.stops.map(stop => stop_row(@app, stop))
  @selected = @app.tour.current() else 0
}

fn stop_title(app: App, stop: Stop) -> Text {
  title = tui.truncate(stop.object.title(app.catalog.value), 14)
  title + " ".repeat(15 - tui.display_width(title))
}

fn stop_row(app: App, stop: Stop) -> Text {
  sights = app.sights_at(stop)
  front = setting.azimuth_text(stop.setting.front).pad_end(9)
  time = app.clocks.format("%H:%M", stop.setting.time)
  counts = Category.all.map(category => "{audience.count(sights, category).seats}".pad_start(9))
  comfortable = "{audience.total(sights).comfortable}".pad_start(12)
  "{stop_title(app, stop)}{front}{time}{counts.join("")}{comfortable}"
}

fn Screen.tour(edit self) {
  if is_typed('f') { @open_plan() }
  if @stop_rows.is_empty() {
    return ui.text("No stops yet. Search for an object, and press m to add it.")
  }

  ui.label(
    "object         front     time    ahead overhead   behind   hidden comfortable",
    style: palette.style(:muted),
  )
  @selected = ui.list("stops", @stop_rows.size, @selected, height: :at_most(list_rows), i => {
    ui.label(@stop_rows[i])
  })

  ui.label(
    "Enter go there  [ ] move earlier, later  x remove  f plan the fronts",
    style: palette.style(:muted),
  )

  if ui.is_pressed(:enter) {
    @app.visit_stop(@selected)
    @dialog = none
  }

  if is_typed('[') { @move_stop(@selected - 1) }
  if is_typed(']') { @move_stop(@selected + 1) }
  if is_typed('x') {
    @app.tour.remove(@selected)
    _ = @stop_rows.remove(@selected)
  }
}

fn Screen.move_stop(edit self, to: Int) {
  if not (0 <= to < @stop_rows.size) { return }
  @app.tour.swap(@selected, to)
  @stop_rows.swap(@selected, to)
  @selected = to
}

// This leaves the tour's list as it is, to come back to.
fn Screen.open_plan(edit self) {
  (@dialog, @plan, @one_front, @plan_row) = (:plan, tour_plan.make(@app), none, 0)
}

fn plan_line(app: App, stop: Stop, proposal: Proposal) -> Text {
  time = app.clocks.format("%H:%M", stop.setting.time)
  cells = [proposal.before, proposal.after].map(choice => {
    "{setting.azimuth_text(choice.front).pad_end(8)}{"{choice.count}".pad_start(9)}"
  })

  mark = if proposal.is_beyond_help { "  no front helps" } else { "" }
  "{stop_title(app, stop)}{time}  {cells.join(" → ")}{mark}"
}

fn Screen.offer_plan(edit self) {
  if @plan.is_empty() {
    return ui.text("No stops to plan. On the chart, search for an object, and press m to add it.")
  }

  match @one_front {
    none => @list_plan(@plan)
    some(:plan(plan)) => @list_plan(plan)
    some(:refusal(refusal)) => @explain_refusal(refusal)
  }

  is_usual = @one_front is none
  which = if is_usual {
    "This is the usual plan. Press 1 for a one-front plan."
  } else {
    "This is the one-front plan. Press 1 for the usual plan."
  }

  ui.label(which, style: palette.style(:heading))
  if is_typed('1') {
    @one_front = if is_usual { one_front.make(@app, @plan) } else { none }
  }
}

fn Screen.explain_refusal(edit self, refusal: Refusal) {
  ui.label("No one front will do.", style: palette.style(:warning))
  ui.text(refusal.reason)
  ui.label("Enter go back to the tour", style: palette.style(:muted))
  if ui.is_pressed(:enter) { @dialog = :tour }
}

fn Screen.list_plan(edit self, plan: [Proposal]) {
  before = tour_plan.turns(plan.map(proposal => proposal.before))
  after = tour_plan.turns(plan.map(proposal => proposal.after))
  ui.label("Turns: {before} → {after}", style: palette.style(:heading))
  if plan.all(proposal => proposal.after == proposal.before) {
    ui.label("Nothing would change.", style: palette.style(:chosen))
  }

  ui.label(
    "object         time   front comfortable → front comfortable",
    style: palette.style(:muted),
  )
  @plan_row = ui.list("plan", plan.size, @plan_row, height: :at_most(list_rows), i => {
    ui.label(plan_line(@app, @app.tour.stops[i], plan[i]))
  })

  ui.label(
    "Enter accept the whole plan  ↑ ↓ stop {@plan_row + 1} of {plan.size}",
    style: palette.style(:muted),
  )

  if ui.is_pressed(:enter) {
    tour_plan.accept(edit @app, plan)
    selected = @selected
    @open_tour()
    @selected = selected
  }
}

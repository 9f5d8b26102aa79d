// sightline
//
// Loads a sky and a theater, and shows the chart on the terminal until the presenter quits.
import cli
import io
import screen_io { ScreenIo }
import system
import terminal
import zone
import extra/term_ui as ui
import extra/tui
import ./app { App }
import ./catalog { Catalog }
import ./input { Mistake }
import ./samples
import ./setting { Setting }
import ./theater { Dome, Theater }
import ./tour { Stop, Tour }
import ./tour_file
import ./view { Screen }

// The time of day that the chart opens on, unless another is given.
const evening = "21:00"

// A star chart on a tilted planetarium dome, which shows the seats that can see each object. It has
// a sample sky and a sample theater, for when no files are given.
data Options {
  stars: cli.File?,      // the star list, as CSV: id, name, ra (hours), dec, mag
  lines: cli.File?,      // the constellation lines, as CSV: constellation, stars
  dome: cli.File?,       // the dome, its tilt, the neck angles and the obstructions, as JSON
  seats: cli.File?,      // the seats, as CSV: seat, x, y, z, facing, recline
  tour: cli.File?,       // where the tour is kept. Without this, it's printed at the end
  place: Text?,          // such as 40.7N,74W, if it isn't the dome's own
  time: Text = evening,  // a date, a time of day or both, such as "2027-01-07 21:30"
} where (dome is none) == (seats is none), "--dome and --seats have to be given together"

Options is cli.Cli

// How long the program has to finish after a signal such as SIGTERM.
const time_to_stop = 5s

// How long the screen may wait while another run saves the tour.
const time_for_turn = 2s

// `tried` is the tour as it was loaded, or as it was at the last attempt to save it. `own_texts` is
// what the file may hold if nobody else has changed it. A save that fails may still have happened,
// so there can be several. `has_changed` stays true even if she changes the tour back.
data State {
  screen: Screen,
  tried: List<Stop>,
  own_texts: List<Text>,
  has_changed: Bool = false,
  is_saved: Bool = true,
}

data ChangedElsewhere {}

fn mistake_in(file: cli.File?, mistake: Mistake) -> Mistake {
  source = if file is some(given) { given.path().display() } else { "the sample" }
  Mistake { message: "{source}: {mistake.message}" }
}

// Passes `parse` a file's text, or `sample` if there's no file, and says where any mistake is.
fn read_with<T: Owned>(file: cli.File?, sample: Str, parse: fn(Str) -> T fails Mistake) -> T {
  text = if file is some(given) { io.read_text(given.path()) } else { "{sample}" }
  parse(text) catch e { fail mistake_in(file, e) }
}

fn load(options: Options) -> State {
  var catalog = read_with(options.stars, samples.stars, text => Catalog.read(text))

  // The sample's lines join the sample's stars, so another star list has none by default.
  if options.lines is not none or options.stars is none {
    read_with(options.lines, samples.lines, text => catalog.read_lines(text))
  }

  dome = read_with(options.dome, samples.dome, text => Dome.read(text))
  theater = read_with(options.seats, samples.seats, text => Theater.read(dome, text))
  theater.check_obstructions() catch e { fail mistake_in(options.dome, e) }
  clocks = zone.local(system.time_zone()) catch e { fail Mistake { message: "{e}" } }
  place = if options.place is some(text) { setting.read_place(text) } else { dome.place }
  tonight = setting.read_time(evening, clocks, Clock.now())
  time = setting.read_time(options.time, clocks, tonight)
  no_tour = tour_file.write([], catalog)
  (stops, tour_as_read) = read_with(
    options.tour,
    no_tour,
    text => (tour_file.read(text, catalog), "{text}"),
  ) catch io.Error { reason: :missing, .. } {
    ([], no_tour)
  }

  var app = App(catalog, theater, clocks, Setting { place, time, front: dome.front })
  app.tour = Tour(stops)
  State { screen: Screen(app), tried: stops, own_texts: [tour_as_read] }
}

fn tour_text(app: App) -> Text { tour_file.write(app.tour.stops, app.catalog.value) }

fn save_tour(edit state: State, path: Path) {
  text = tour_text(state.screen.app)
  (state.tried, state.has_changed, state.is_saved) = (state.screen.app.tour.stops, true, false)
  io.update(path, wait: time_for_turn, found => {
    if found is some(bytes)
        and bytes != text.bytes
        and not state.own_texts.any(own => own.bytes == bytes) {
      fail ChangedElsewhere {}
    }

    // A text becomes her own only here, where it may reach the file.
    _ = state.own_texts.push_unique(text)
    copy text.bytes
  }) catch e {
    state.screen.warning = match e {
      ChangedElsewhere(_) =>
        "The tour isn't saved: its file was changed elsewhere. Quitting prints it."
      io.Error(problem) => "The tour isn't saved: {problem}"
    }

    return
  }

  (state.is_saved, state.own_texts, state.screen.warning) = (true, [text], "")
}

// Makes sure that her work outlives the program, by printing it if it isn't in a file. Returns
// false if it should have been.
fn keep_tour(edit state: State, file: Path?) -> Bool {
  path = file else {
    if not state.screen.app.tour.stops.is_empty() { Console.print(tour_text(state.screen.app)) }
    return true
  }

  // Even after a good save, the file may have been deleted or replaced since.
  if state.has_changed or state.screen.app.tour.stops != state.tried { save_tour(edit state, path) }

  if not state.is_saved { Console.print(tour_text(state.screen.app)) }
  state.is_saved
}

// Takes over the terminal, runs the view until it ends, and then puts the terminal back.
fn run_on_screen(edit state: State, tour_path: Path?) -> ui.Ending {
  options = ui.Options {
    theme: ui.Theme { focus: tui.Style { bold: true } },
    uses_mouse: false,
    uses_alt: false,
  }

  (ending, received) = terminal.full_screen(time_to_stop, screen => with ScreenIo = screen.io() {
    ui.run(edit state, options, (edit draft, edit provider) => with ui.View = edit provider {
      draft.screen.show()
      if tour_path is some(path) and draft.screen.app.tour.stops != draft.tried {
        save_tour(edit draft, path)
      }
    })
  })

  // If a signal stopped the program, it exits by that signal once main has returned.
  if received is some(signal) { Signals.exit_with_signal(signal) }
  ending
}

fn main() -> u8 {
  options = cli.read<Options>("sightline") catch e { return cli.report(e) }
  var state = load(options) catch e {
    return match e {
      Mistake(mistake) => io.report(2, "sightline: {system.unquoted_line(mistake.message)}")
      io.Error(problem) => io.report(2, "sightline: {problem}")
    }
  }

  tour_path = options.tour?.path()
  ending = run_on_screen(edit state, tour_path) catch e {
    _ = keep_tour(edit state, tour_path)
    return io.report(1, "sightline: can't use the terminal: {e}")
  }

  if not keep_tour(edit state, tour_path) {
    return io.report(1, "sightline: the tour couldn't be saved, so it's printed above")
  }

  match ending {
    :quit => 0
    :interrupted => 130  // as a shell reports Ctrl-C
  }
}

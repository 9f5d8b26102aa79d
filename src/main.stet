// sightline
//
// Loads a sky and a theater, and shows the chart on the terminal until the presenter quits.
import cli
import io
import screen_io { ScreenIo }
import system
import terminal
import zone
import extra/term_ui as ui
import extra/tui
import ./app { App }
import ./catalog { Catalog }
import ./input { Mistake }
import ./samples
import ./saving { Saver }
import ./setting { Setting }
import ./theater { Dome, Theater }
import ./tour { Tour }
import ./view { Screen }

// The time of day that the chart opens on, unless another is given.
const evening = "21:00"

// A star chart on a tilted planetarium dome, which shows the seats that can see each object. It has
// a sample sky and a sample theater, for when no files are given.
data Options {
  stars: cli.File?,      // the star list, as CSV: id, name, ra (hours), dec, mag
  lines: cli.File?,      // the constellation lines, as CSV: constellation, stars
  dome: cli.File?,       // the dome, its tilt, the neck angles and the obstructions, as JSON
  seats: cli.File?,      // the seats, as CSV: seat, x, y, z, facing, recline
  tour: cli.File?,       // where the tour is kept. Without this, it's printed at the end
  place: Text?,          // such as 40.7N,74W, if it isn't the dome's own
  time: Text = evening,  // a date, a time of day or both, such as "2027-01-07 21:30"
} where (dome is none) == (seats is none), "--dome and --seats have to be given together"

Options is cli.Cli

// How long the program has to finish after a signal such as SIGTERM.
const time_to_stop = 5s

// There's no saver unless the tour has a file.
data State { screen: Screen, saver: Saver? }

fn mistake_in(file: cli.File?, mistake: Mistake) -> Mistake {
  source = if file is some(given) { given.path().display() } else { "the sample" }
  Mistake { message: "{source}: {mistake.message}" }
}

// Passes `parse` a file's text, or `sample` if there's no file, and says where any mistake is.
fn read_with<T: Owned>(file: cli.File?, sample: Str, parse: fn(Str) -> T fails Mistake) -> T {
  text = if file is some(given) { io.read_text(given.path()) } else { "{sample}" }
  parse(text) catch e { fail mistake_in(file, e) }
}

fn load(options: Options) -> State {
  var catalog = read_with(options.stars, samples.stars, text => Catalog.read(text))

  // The sample's lines join the sample's stars, so another star list has none by default.
  if options.lines is not none or options.stars is none {
    read_with(options.lines, samples.lines, text => catalog.read_lines(text))
  }

  dome = read_with(options.dome, samples.dome, text => Dome.read(text))
  theater = read_with(options.seats, samples.seats, text => Theater.read(dome, text))
  theater.check_obstructions() catch e { fail mistake_in(options.dome, e) }
  clocks = zone.local(system.time_zone()) catch e { fail Mistake { message: "{e}" } }
  place = if options.place is some(text) { setting.read_place(text) } else { dome.place }
  tonight = setting.read_time(evening, clocks, Clock.now())
  time = setting.read_time(options.time, clocks, tonight)
  var app = App(catalog, theater, clocks, Setting { place, time, front: dome.front })
  file = options.tour else return State { screen: Screen(app), saver: none }
  (stops, saver) = saving.open(file.path(), app.catalog.value) catch Mistake(mistake) {
    fail mistake_in(file, mistake)
  }

  app.tour = Tour(stops)
  State { screen: Screen(app), saver }
}

// Takes over the terminal, runs the view until it ends, and then puts the terminal back.
fn run_on_screen(edit state: State) -> ui.Ending {
  options = ui.Options {
    theme: ui.Theme { focus: tui.Style { bold: true } },
    uses_mouse: false,
    uses_alt: false,
  }

  (ending, received) = terminal.full_screen(time_to_stop, screen => with ScreenIo = screen.io() {
    ui.run(edit state, options, (edit draft, edit provider) => with ui.View = edit provider {
      draft.screen.show(draft.saver?.warning())
      if edit draft.saver is some(saver) { saver.save_if_changed(draft.screen.app) }
    })
  })

  // If a signal stopped the program, it exits by that signal once main has returned.
  if received is some(signal) { Signals.exit_with_signal(signal) }
  ending
}

fn main() -> u8 {
  options = cli.read<Options>("sightline") catch e { return cli.report(e) }
  var state = load(options) catch e {
    return match e {
      Mistake(mistake) => io.report(2, "sightline: {system.unquoted_line(mistake.message)}")
      io.Error(problem) => io.report(2, "sightline: {problem}")
    }
  }

  ending = run_on_screen(edit state) catch e {
    _ = saving.finish(state.saver, state.screen.app)
    return io.report(1, "sightline: can't use the terminal: {e}")
  }

  if not saving.finish(state.saver, state.screen.app) {
    return io.report(1, "sightline: the tour couldn't be saved, so it's printed above")
  }

  match ending {
    :quit => 0
    :interrupted => 130  // as a shell reports Ctrl-C
  }
}

// sightline
//
// Loads a catalog and a theater, and shows the chart on the terminal until the presenter quits.
import cli
import io
import screen_io { ScreenIo }
import system
import terminal
import extra/term_ui as ui
import extra/tui
import ./input { Mistake }
import ./loading { Options }
import ./saving { Saver }
import ./view { Screen }

// How long the program has to finish after a signal such as SIGTERM.
const time_to_stop = 5s

// There's no saver unless the tour has a file.
data State { screen: Screen, saver: Saver? }

// Takes over the terminal, runs the view until it ends, and then puts the terminal back.
fn run_on_screen(edit state: State) -> ui.Ending {
  options = ui.Options {
    theme: ui.Theme { focus: tui.Style { bold: true } },
    uses_mouse: false,
    uses_alt: false,
  }

  (ending, received) = terminal.full_screen(time_to_stop, screen => with ScreenIo = screen.io() {
    ui.run(edit state, options, (edit draft, edit provider) => with ui.View = edit provider {
      draft.screen.show(draft.saver?.warning())
      if edit draft.saver is some(saver) { saver.save_if_changed(draft.screen.app) }
    })
  })

  // If a signal stopped the program, it exits by that signal once main has returned.
  if received is some(signal) { Signals.exit_with_signal(signal) }
  ending
}

fn main() -> u8 {
  options = cli.read<Options>("sightline") catch e { return cli.report(e) }
  (app, saver) = loading.load(options) catch e {
    return match e {
      Mistake(mistake) => io.report(2, "sightline: {system.unquoted_line(mistake.message)}")
      io.Error(problem) => io.report(2, "sightline: {problem}")
    }
  }

  var state = State { screen: Screen(app), saver }
  ending = run_on_screen(edit state) catch e {
    _ = saving.finish(state.saver, state.screen.app)
    return io.report(1, "sightline: can't use the terminal: {e}")
  }

  if not saving.finish(state.saver, state.screen.app) {
    return io.report(1, "sightline: the tour couldn't be saved, so it's printed above")
  }

  match ending {
    :quit => 0
    :interrupted => 130  // as a shell reports Ctrl-C
  }
}

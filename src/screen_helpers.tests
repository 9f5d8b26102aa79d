// Helpers that type keys at a Screen, and read back what it shows. A Session needs no terminal.
import extra/term_ui as ui
import ./helpers { middle_of, sample_app }
import ./sightline { Sight }
import ./view { Screen }

pub const up = "\x1b[A"
pub const escape = "\x1b"
pub const down = "\x1b[B"

// Returns the text on the screen after these keys are typed.
pub fn type_keys(edit screen: Screen, keys: Str, size: (Int, Int) = (120, 40)) -> Text {
  var session = ui.Session.new(size)
  session.send_keys(keys, uses_alt: false)
  session.render((edit provider) => with ui.View = edit provider { screen.show() }).text()
}

pub fn screen_after(keys: Str, size: (Int, Int) = (120, 40)) -> Text {
  var screen = Screen(sample_app())
  type_keys(edit screen, keys, size)
}

pub fn status_after(keys: Str) -> Text { screen_after(keys).lines()[0] }

// The lines inside the dialog that's open, with single spaces between their words.
pub fn dialog_lines(shown: Str) -> List<Text> {
  shown.lines().filter_map(line => {
    (try line.cut_text("│").1).cut_text("│").0.words().list().join(" ")
  })
}

pub fn dialog_after(keys: Str) -> List<Text> { dialog_lines(screen_after(keys, (80, 24))) }

// On a screen of 80 by 24, the chart has this much, below the status line and left of the panel.
pub const chart_columns = 47
pub const chart_rows = 22

// The character in the middle of that chart.
pub fn centered_on(shown: Str) -> Char? {
  middle_of(try shown.cut('\n').1, (chart_columns, chart_rows))
}

pub fn numbers_in(line: Str) -> List<Int> { line.words().filter_map(word => word.to_int()) }

// Returns the number of seats on each of the panel's four lines of counts.
pub fn counts_on(screen: Str) -> List<Int> {
  ["△ ahead", "○ overhead", "▽ behind", "× hidden"].filter_map(title => {
    (try (try screen.cut_text(title).1).words().first()).to_int()
  })
}

// The panel's total of comfortable seats.
pub fn total_on(shown: Str) -> Int? { numbers_in(shown.lines()[8]).last() }

// The marks that README.md gives.
pub fn mark_for(sight: Sight) -> Char {
  (solid, hollow): (Char, Char) = match sight.category {
    :ahead => ('▲', '△')
    :overhead => ('●', '○')
    :behind => ('▼', '▽')
    :hidden => ('×', '×')
  }

  if sight.trouble is none { solid } else { hollow }
}

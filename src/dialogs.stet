// The dialogs that open over the chart. Each holds its own state, which lasts while it's open.
import extra/term_ui as ui
import ./app { App }
import ./dialogs/help
import ./dialogs/match_list { MatchList }
import ./dialogs/plan_list { PlanList }
import ./dialogs/prompt { Prompt }
import ./dialogs/seat_list { SeatList }
import ./dialogs/sky_list { SkyList }
import ./dialogs/tour_list { TourList }
import ./palette

pub type Dialog =
  | help
  | place(Prompt)
  | time(Prompt)
  | search(MatchList)
  | seats(SeatList)
  | skies(SkyList)
  | tour(TourList)
  | plan(PlanList)

// What a dialog asks for once it's been shown. One that it opens covers it until that's closed.
pub type Outcome = stay | close | open(Dialog)

// The most rows that a list shows before it scrolls.
pub const list_rows = 12

table title_and_width(dialog: Dialog) -> (Text, Size) {
  :help      => ("Keys", 72)
  :place(_)  => ("Place", 72)
  :time(_)   => ("Time", 72)
  :search(_) => ("Search", 72)
  :seats(_)  => ("Seats", 72)
  :skies(_)  => ("Best skies", 72)
  :tour(_)   => ("Tour", 80)
  :plan(_)   => ("A plan for the tour", 80)
}

// Shows the last of the open dialogs, which gets all the keys.
pub fn show_top(edit stack: List<Dialog>, edit app: App) {
  require not stack.is_empty()

  top = stack.size - 1
  (title, width) = title_and_width(stack[top])
  floating(title, width, () => {
    match stack[top].show(edit app) {
      :stay => if ui.is_pressed(:escape) { _ = stack.pop() }
      :close => _ = stack.pop()
      :open(dialog) => stack.push(dialog)
    }
  })
}

// `ui.dialog` has the terminal's own background, which may be a glaring white.
fn floating(title: Str, width: Size, contents: fn()) {
  ui.overlay(:center, width: :fixed(width), () => ui.column(style: palette.style(:text), () => {
    ui.panel("{title} (Esc closes)", border_style: palette.style(:compass), contents)
  }))
}

fn Dialog.show(edit self, edit app: App) -> Outcome {
  match edit self {
    :help => help.show()
    :place(box) => box.ask_place(edit app)
    :time(box) => box.ask_time(edit app)
    :search(list) => list.show(edit app)
    :seats(list) => list.show(edit app)
    :skies(list) => list.show(edit app)
    :tour(list) => list.show(edit app)
    :plan(list) => list.show(edit app)
  }
}

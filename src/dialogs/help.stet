// The list of keys.
import extra/term_ui as ui
import ../dialogs { Outcome }
import ../keyboard { is_typed }
import ../palette

const key_guide = [
  ("← ↑ ↓ →", "pan"),
  ("+ -", "zoom in, out"),
  ("/ c", "search for an object, center it again"),
  ("u 0", "turn the view upright, show the whole dome"),
  ("w a s d g", "move among the seats, list them"),
  ("v", "view the dome from the seat, or leave it"),
  (", . < >", "ten minutes back or on, an hour back or on"),
  ("t p", "type a time, a place"),
  ("[ ]", "turn the sky round the dome"),
  ("f", "find the best times and fronts for the object"),
  ("m o", "add the object to the tour, open the tour"),
  ("o, then f", "plan the tour's fronts, for comfort with few turns"),
  ("o, f, 1", "switch to a plan with one front and no turns, or back"),
  ("n b", "go to the next stop, go back"),
  ("q", "quit"),
]

pub fn show() -> Outcome {
  for (keys, action) in key_guide {
    ui.row(() => {
      ui.label(keys, style: palette.style(:heading), width: :fixed(11))
      ui.label(action)
    })
  }

  if is_typed('?') or is_typed('q') or ui.is_pressed(:enter) { :close } else { :stay }
}

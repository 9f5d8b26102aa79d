// What the chart and the dialogs share for reading keys.
import extra/term_ui as ui

pub fn is_typed(key: Char) -> Bool { ui.is_pressed(:char(key)) }

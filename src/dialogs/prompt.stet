// A box that asks for a place or a time.
import extra/term_ui as ui
import ../app { App }
import ../dialogs { Outcome }
import ../input { Mistake }
import ../palette
import ../setting

pub type Prompt { typed: Text = "", mistake: Mistake? = none }

pub fn Prompt.new() -> Prompt { Prompt {} }

pub fn Prompt.ask_place(edit self, edit app: App) -> Outcome {
  @ask("40.7N 74W", text => app.set_place(setting.read_place(text)))
}

pub fn Prompt.ask_time(edit self, edit app: App) -> Outcome {
  @ask("2027-01-07 21:30, or either part", text => {
    app.set_time(setting.read_time(text, app.clocks.value, app.setting.time))
  })
}

// Asks for a line of text, and stays open until `accept` takes it.
fn Prompt.ask(edit self, example: Str, accept: fn(Str) fails Mistake) -> Outcome {
  if ui.text_input("answer", edit @typed, placeholder: example) {
    {
      accept(@typed)
      return :close
    } catch e {
      @mistake = e
    }
  }

  if @mistake is some(mistake) { ui.text(mistake.message, style: palette.style(:warning)) }
  :stay
}

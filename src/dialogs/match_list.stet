// The search: a box for a name, and the objects that match it.
import extra/term_ui as ui
import ../app { App }
import ../dialogs { Outcome, list_rows }
import ../palette
import ../search { Object }
import ../setting

// The state is copied for each key, and every star may match, so the matches are frozen.
pub type MatchList { typed: Text = "", matches: Frozen<List<Object>>, selected: Size = 0 }

pub fn MatchList.new(app: App, typed: Str = "") -> MatchList {
  MatchList { typed, matches: Frozen.of(search.find(app.catalog.value, typed)) }
}

pub fn MatchList.show(edit self, edit app: App) -> Outcome {
  is_entered = ui.text_input("name", edit @typed, placeholder: "a star, an id or a constellation")
  if ui.has_changed("name", @typed) { self = MatchList(app, @typed) }
  if @matches.value.is_empty() {
    ui.label("Nothing matches.", style: palette.style(:warning))
    return :stay
  }

  to_room = app.to_room()
  @selected = ui.list(
    "matches",
    @matches.value.size,
    @selected,
    takes_focus: false,
    height: :fixed(list_rows),
    i => {
      object = @matches.value[i]
      angles = app.in_sky(to_room.apply(object.center(app.catalog.value)))
      ui.row(gap: 1, () => {
        ui.label(object.title(app.catalog.value), width: :fixed(20))
        ui.label(object.description(app.catalog.value), width: :fixed(20))
        ui.label(setting.position_text(angles))
      })
    },
  )

  if not is_entered { return :stay }
  app.choose(@matches.value[@selected])
  :close
}

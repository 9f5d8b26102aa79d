// The list of the best skies for the object.
import extra/term_ui as ui
import ../app { App }
import ../best_skies { Sky }
import ../dialogs { Outcome }
import ../palette
import ../setting

// `skies` is empty if no object is chosen.
pub type SkyList { skies: List<Sky> = [], selected: Size = 0 }

pub fn SkyList.new(app: App) -> SkyList {
  skies = best_skies.find(app, app.object else return SkyList {})
  SkyList { selected: best_skies.suggested(skies), skies }
}

fn sky_line(time: Str, front: Str, count: Str) -> Text {
  "{time.pad_end(25)}{front.pad_end(8)}{count.pad_start(13)}"
}

pub fn SkyList.show(edit self, edit app: App) -> Outcome {
  object = app.object else {
    ui.text("No object is chosen. Close this, and press / to search for one.")
    return :stay
  }

  ui.label(object.title(app.catalog.value), style: palette.style(:chosen))
  if not @skies.any(sky => sky.is_worth_showing()) {
    ui.label("No dark time has a comfortable seat.", style: palette.style(:warning))
  }

  ui.label(sky_line("time", "front", "comfortable"), style: palette.style(:muted))
  @selected = ui.list("skies", @skies.size, @selected, height: :at_most(@skies.size), i => {
    sky = @skies[i]
    line = sky_line(
      setting.time_text(sky.setting.time, app.clocks.value),
      setting.azimuth_text(sky.setting.front),
      "{sky.count}",
    )
    ui.label(if sky.is_dark { line } else { "{line}  not dark" })
  })

  ui.label("Enter go there", style: palette.style(:muted))

  if not ui.is_pressed(:enter) { return :stay }
  app.go_to(@skies[@selected].setting)
  :close
}

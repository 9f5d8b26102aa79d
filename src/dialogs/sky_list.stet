// The list of the best skies for the object.
import extra/term_ui as ui
import ../app { App }
import ../best_skies { Candidate }
import ../dialogs { Outcome }
import ../palette
import ../setting

// `candidates` is empty if no object is chosen.
pub type SkyList { candidates: List<Candidate> = [], selected: Size = 0 }

pub fn SkyList.new(app: App) -> SkyList {
  candidates = best_skies.find(app, app.object else return SkyList {})
  SkyList { selected: best_skies.suggested(candidates), candidates }
}

fn sky_line(time: Str, front: Str, count: Str) -> Text {
  "{time.pad_end(25)}{front.pad_end(8)}{count.pad_start(13)}"
}

pub fn SkyList.show(edit self, edit app: App) -> Outcome {
  object = app.object else {
    ui.text("No object is chosen. Close this, and press / to search for one.")
    return :stay
  }

  ui.label(object.title(app.catalog.value), style: palette.style(:chosen))
  if not @candidates.any(candidate => candidate.is_worth_showing()) {
    ui.label("No dark time has a comfortable seat.", style: palette.style(:warning))
  }

  ui.label(sky_line("time", "front", "comfortable"), style: palette.style(:muted))
  @selected = ui.list(
    "skies",
    @candidates.size,
    @selected,
    height: :at_most(@candidates.size),
    i => {
      candidate = @candidates[i]
      line = sky_line(
        setting.time_text(candidate.setting.time, app.clocks.value),
        setting.azimuth_text(candidate.setting.front),
        "{candidate.count}",
      )
      ui.label(if candidate.is_dark { line } else { "{line}  not dark" })
    },
  )

  ui.label("Enter go there", style: palette.style(:muted))

  if not ui.is_pressed(:enter) { return :stay }
  app.go_to(@candidates[@selected].setting)
  :close
}

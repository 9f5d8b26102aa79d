// A plan for the tour's fronts, usual or one-front, for her to accept. It opens over the tour's
// list, so the tour can't change while it's on offer.
import extra/term_ui as ui
import ../app { App }
import ../dialogs { Outcome, list_rows }
import ../keyboard { is_typed }
import ../one_front { Offer, Refusal }
import ../palette
import ../setting
import ../tour { Stop }
import ../tour_plan { Proposal }
import ./tour_list { stop_title }

// `one_front` is shown in place of the usual plan, unless it's none. The two share the cursor.
pub type PlanList { usual: List<Proposal>, one_front: Offer? = none, selected: Size = 0 }

pub fn PlanList.new(app: App) -> PlanList { PlanList { usual: tour_plan.make(app) } }

fn plan_line(app: App, stop: Stop, proposal: Proposal) -> Text {
  time = app.clocks.format("%H:%M", stop.setting.time)
  cells = [proposal.before, proposal.after].map(choice => {
    "{setting.azimuth_text(choice.front).pad_end(8)}{"{choice.count}".pad_start(9)}"
  })

  mark = if proposal.is_beyond_help { "  no front helps" } else { "" }
  "{stop_title(app, stop)}{time}  {cells.join(" → ")}{mark}"
}

pub fn PlanList.show(edit self, edit app: App) -> Outcome {
  if @usual.is_empty() {
    ui.text("No stops to plan. On the chart, search for an object, and press m to add it.")
    return :stay
  }

  outcome = match @one_front {
    none => offer(@usual, edit @selected, edit app)
    some(:plan(plan)) => offer(plan, edit @selected, edit app)
    some(:refusal(refusal)) => explain(refusal)
  }

  is_usual = @one_front is none
  which = if is_usual {
    "This is the usual plan. Press 1 for a one-front plan."
  } else {
    "This is the one-front plan. Press 1 for the usual plan."
  }

  ui.label(which, style: palette.style(:heading))
  if is_typed('1') {
    @one_front = if is_usual { one_front.make(app, @usual) } else { none }
  }

  outcome
}

fn explain(refusal: Refusal) -> Outcome {
  ui.label("No one front will do.", style: palette.style(:warning))
  ui.text(refusal.reason)
  ui.label("Enter go back to the tour", style: palette.style(:muted))
  if ui.is_pressed(:enter) { :close } else { :stay }
}

fn offer(plan: [Proposal], edit selected: Size, edit app: App) -> Outcome {
  before = tour_plan.turns(plan.map(proposal => proposal.before))
  after = tour_plan.turns(plan.map(proposal => proposal.after))
  ui.label("Turns: {before} → {after}", style: palette.style(:heading))
  if plan.all(proposal => proposal.after == proposal.before) {
    ui.label("Nothing would change.", style: palette.style(:chosen))
  }

  ui.label(
    "object         time   front comfortable → front comfortable",
    style: palette.style(:muted),
  )
  selected = ui.list("plan", plan.size, selected, height: :at_most(list_rows), i => {
    ui.label(plan_line(app, app.tour.stops[i], plan[i]))
  })

  ui.label(
    "Enter accept the whole plan  ↑ ↓ stop {selected + 1} of {plan.size}",
    style: palette.style(:muted),
  )

  if not ui.is_pressed(:enter) { return :stay }
  tour_plan.accept(edit app, plan)
  :close
}

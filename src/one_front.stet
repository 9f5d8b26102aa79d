// A plan that gives every stop of the tour the same front, so that the sky never turns.
import ./app { App }
import ./fronts { Choice, heading }
import ./tour_plan { Proposal, has_one_front, is_sound }

// Why no one front will do.
pub table Refusal | reason: Str {
  suits_nobody    | "None of the 24 fronts gives any stop a comfortable seat."
  costs_seats     | "Each of the 24 fronts would leave some stop with fewer comfortable seats."
}

pub type Offer = plan(List<Proposal>) | refusal(Refusal)

// `usual` is the tour's usual plan, which has already counted each stop at its own fronts.
pub fn make(app: App, usual: [Proposal]) -> Offer {
  require usual.size == app.tour.stops.size and usual.size > 0

  claim if result is :plan(plan) { has_one_front(plan) }
  claim if result is :plan(plan) and is_sound(usual, app) { is_sound(plan, app) }

  choose(fronts.shared_choices(app), usual)
}

fn total_comfortable(choices: [Choice]) -> Int { choices.sum(choice => choice.count) }

// The front with the least rank is the best.
fn rank(choices: [Choice]) -> (Int, Int, Int) {
  (-total_comfortable(choices), choices.sum(choice => choice.change), heading(choices[0].front))
}

fn costs_no_seat(choices: [Choice], usual: [Proposal]) -> Bool {
  for i, choice in choices {
    if choice.count < usual[i].before.count { return false }
  }

  true
}

spec fn will_do(choices: [Choice], usual: [Proposal]) -> Bool {
  choices.size == usual.size
    and choices.sum(choice => choice.count) > 0
    and every i, choice in choices { choice.count >= usual[i].before.count }
}

// Each of `shared` is one front, as a choice for each stop. No plan may cost a stop seats, even for
// a higher sum (rule 10 in NOTES.md).
fn choose(shared: [List<Choice>], usual: [Proposal]) -> Offer {
  require every choices in shared { choices.size == usual.size }

  claim if result is :plan(plan) {
    plan.size == usual.size and any choices in shared {
      every i, proposal in plan {
        identical(proposal.before, usual[i].before)
          and identical(proposal.after, choices[i])
          and proposal.after.count >= proposal.before.count
      }
    }
  }

  // It refuses only when no front will do.
  claim (result is :plan(_)) == any choices in shared { will_do(choices, usual) }

  useful = shared.filter(choices => total_comfortable(choices) > 0)
  if useful.is_empty() { return :refusal(:suits_nobody) }

  best = useful.filter(choices => costs_no_seat(choices, usual)).min_by(choices => rank(choices))
    else return :refusal(:costs_seats)

  :plan(List.filled_by(usual.size, i => Proposal {
    before: usual[i].before,
    after: best[i],
    is_beyond_help: usual[i].is_beyond_help and shared.all(choices => choices[i].count == 0),
  }))
}

import random
import ./helpers { any_stop, eight_stops, on_panel, sample_app, touring, uneven_stops }
import ./setting { Setting }

// Writes each stop as its count before, and its front and count after.
fn summary(app: App) -> Text {
  plan = make(app)
  (before, after) = (plan.map(proposal => proposal.before), plan.map(proposal => proposal.after))
  rows = List.filled_by(plan.size, i => "{before[i].count} {after[i].front}° {after[i].count}")
  "{rows.join(", ")}; turns {turns(before)} {turns(after)}"
}

test "eight stops need three turns" {
  expect summary(touring(eight_stops))
    == "64 135° 78, 36 135° 89, 65 135° 66, 33 135° 82, "
      + "0 315° 64, 0 15° 86, 0 15° 86, 20 255° 65; turns 0 3"
}

test "a turn isn't saved at the cost of a stop's seats" {
  expect summary(touring(uneven_stops)) == "81 150° 81, 36 150° 89, 84 105° 84; turns 2 1"
}

test "a stop that no front helps keeps its own" {
  expect summary(touring("Orion, Canopus, Sirius")) == "64 150° 81, 0 180° 0, 36 150° 89; turns 0 2"
}

test "an empty tour has an empty plan" { expect summary(sample_app()) == "; turns 0 0" }

test "one direction written two ways is no turn, and stays as it's written" {
  expect summary(touring("Orion@-210, Sirius@150")) == "81 -210° 81, 89 150° 89; turns 0 0"
}

test "stops share a front just if the keys can bring theirs together" {
  shared = make(touring("Orion@0.1, Sirius@180.10000000000002"))
  expect shared.map(proposal => proposal.after.front) == [150.1, 150.1]
  expect summary(touring("Orion@180, Sirius@180.1")).ends_with("turns 1 1")
}

test "accepting a plan gives the counts offered, loses no seat and changes only fronts" (
  seed: u32,
) {
  var rng = random.new(seed), app = sample_app()
  for _ in 0..4 { app.tour.add(any_stop(edit rng, app)) }

  plan = make(app)
  var planned = copy app
  accept(edit planned, plan)
  expect planned.tour.stops.size == 4 and planned.tour.current() == app.tour.current()
  expect make(planned).all(proposal => proposal.after == proposal.before)
  for i, proposal in plan {
    app.visit_stop(i)
    planned.visit_stop(i)
    expect (proposal.before.count, proposal.after.count) == (on_panel(app), on_panel(planned))
    expect on_panel(planned) >= on_panel(app)
    expect planned.object == app.object
    expect planned.setting == Setting { ..app.setting, front: proposal.after.front }
  }
}

// A plain version, which ranks every plan that's allowed. Its fronts are whole degrees.
fn plain_plan(choices_by_stop: [List<Choice>]) -> List<Choice> {
  var plans: List<List<Choice>> = [[]]
  for choices in choices_by_stop {
    usable = choices.filter(choice => {
      if choices.all(other => other.count == 0) { return choice == choices[0] }
      choice.count >= choices[0].count
        and choices.all(other => choice.count * 10 >= other.count * 9)
    })

    plans = plans.flat_map(plan => usable.map(choice => plan + [choice]))
  }

  plans.sorted_by(plan => {
    bearings = plan.map(choice => choice.front.floor_mod(360.0))
    var runs = copy bearings
    runs.dedup()
    (runs.size, -plan.sum(choice => choice.count), plan.sum(choice => choice.change), bearings)
  })[0]
}

// With four fronts and few counts, every kind of tie is common. 18 is just nine tenths of 20.
fn any_choices(edit rng: random.Rng) -> List<Choice> {
  own = 90 * (rng.below(9) - 4)
  kinds: List<List<Size>> = [[0], [0, 1], [0, 20], [17, 18, 19, 20]]
  counts = kinds[rng.below(kinds.size)]
  [0, 90, -90, 180].map(turn => Choice {
    front: F64(if turn == 0 { own } else { (own + turn).floor_mod(360) }),
    change: turn.abs(),
    count: counts[rng.below(counts.size)],
  })
}

test "the plan is the best of all that are allowed, with ties broken in order" (seed: u32) {
  var rng = random.new(seed)
  for _ in 0..30 {
    choices_by_stop = List.filled_by(rng.below(7), _ => any_choices(edit rng))
    expect choose(choices_by_stop).map(proposal => proposal.after) == plain_plan(choices_by_stop)
  }
}

// A front for each stop of the tour, which keeps the audience comfortable with the fewest turns.
import ./app { App }
import ./fronts { Choice, heading }
import ./theater { Bearing }

// A stop's front and count as they are, and as the plan has them. It's beyond help if no front
// that was tried makes any seat comfortable.
pub data Proposal { before: Choice, after: Choice, is_beyond_help: Bool }

// Whether a plan's counts are the true ones for this tour, and none of them goes down.
pub spec fn is_sound(plan: [Proposal], app: App) -> Bool {
  plan.size == app.tour.stops.size and every i, stop in app.tour.stops {
    plan[i].before.count == app.true_count(stop)
      and plan[i].after.is_true_of(app, stop)
      and plan[i].after.count >= plan[i].before.count
  }
}

pub spec fn has_one_front(plan: [Proposal]) -> Bool {
  every proposal in plan {
    heading(proposal.after.front) == heading(plan[0].after.front)
  }
}

// Returns a proposal for each stop.
pub fn make(app: App) -> List<Proposal> {
  claim is_sound(result, app)

  choose(app.tour.stops.map(stop => fronts.choices(app, stop)))
}

pub fn accept(edit app: App, plan: [Proposal]) {
  // Only fronts change. No stop is added, dropped or moved, and the chart keeps its sky.
  claim app.tour.stops.size == (old app).tour.stops.size
  claim every i, stop in (old app).tour.stops {
    identical(app.tour.stops[i], stop.with_front(plan[i].after.front))
  }

  claim identical(app.setting, (old app).setting) and app.object == (old app).object

  // Each stop gets the count that was offered, and no stop ends up with fewer than it had.
  claim if is_sound(plan, old app) {
    every i, stop in app.tour.stops {
      app.true_count(stop) == plan[i].after.count
        and app.true_count(stop) >= (old app).true_count((old app).tour.stops[i])
    }
  }

  // After a one-front plan, she never has to turn the sky.
  claim if has_one_front(plan) {
    every i in 1..app.tour.stops.size {
      heading(app.tour.stops[i].setting.front) == heading(app.tour.stops[i - 1].setting.front)
    }
  }

  app.tour.set_fronts(plan.map(proposal => proposal.after.front))
}

// Counts the neighbors that have different fronts.
pub fn turns(chosen: [Choice]) -> Int {
  var total = 0
  for i in 1..chosen.size { total += turns_between(chosen[i - 1].front, chosen[i].front) }
  total
}

fn turns_between(from: Bearing, to: Bearing) -> Int {
  if heading(from) == heading(to) { 0 } else { 1 }
}

spec fn is_allowed(choice: Choice, choices: [Choice]) -> Bool {
  (any other in choices { identical(other, choice) })
    and choice.count >= choices[0].count
    and (every other in choices { 10 * choice.count >= 9 * other.count })
    and (choice.count > 0 or identical(choice, choices[0]))
}

// The choices that a plan may give a stop, whose own is the first.
fn allowed(choices: [Choice]) -> List<Choice> {
  claim result.size > 0 and every choice in result { is_allowed(choice, choices) }

  (own, best) = (choices[0], fronts.best(choices))
  if best.count == 0 { return [own] }
  choices.filter(choice => 10 * choice.count >= 9 * best.count and choice.count >= own.count)
}

// The totals of the best way from a stop to the tour's end, if that stop is given `first`.
data Route { first: Choice, turns: Int, comfortable: Int, change: Int }

// Returns the best of a stop's routes, counting any turn from the front before it.
fn best_route(routes: [Route], previous: Bearing?) -> Route {
  claim any route in routes { identical(route.first, result.first) }

  routes
      .map(route => {
        turn = turns_between(previous else route.first.front, route.first.front)
        Route { ..route, turns: route.turns + turn }
      })
      .min_by(route => (route.turns, -route.comfortable, route.change, heading(route.first.front)))
    else panic("a stop's best front is always allowed")
}

// `onward` is the next stop's routes, or is empty at the last stop.
fn route_from(first: Choice, onward: [Route]) -> Route {
  if onward.is_empty() {
    return Route { first, turns: 0, comfortable: first.count, change: first.change }
  }

  rest = best_route(onward, first.front)
  Route {
    first,
    turns: rest.turns,
    comfortable: first.count + rest.comfortable,
    change: first.change + rest.change,
  }
}

// Takes each stop's choices. The routes are worked out from the last stop back, and then followed
// from the first, so that the earliest stop settles a tie.
fn choose(choices_by_stop: [List<Choice>]) -> List<Proposal> {
  claim result.size == choices_by_stop.size
  claim every i, choices in choices_by_stop {
    identical(result[i].before, choices[0]) and is_allowed(result[i].after, choices)
  }

  var routes = List.filled(choices_by_stop.size + 1, List<Route>())
  for i in reverse 0..choices_by_stop.size {
    invariant every k in i..choices_by_stop.size {
      every route in routes[k] { is_allowed(route.first, choices_by_stop[k]) }
    }

    routes[i] = allowed(choices_by_stop[i]).map(choice => route_from(choice, routes[i + 1]))
  }

  var plan = List<Proposal>()
  for i, choices in choices_by_stop {
    invariant plan.size == i and every k in 0..i {
      identical(plan[k].before, choices_by_stop[k][0])
        and is_allowed(plan[k].after, choices_by_stop[k])
    }

    after = best_route(routes[i], plan.last()?.after.front).first
    is_beyond_help = choices.all(choice => choice.count == 0)
    plan.push(Proposal { before: choices[0], after, is_beyond_help })
  }

  plan
}

// A front for each stop of the tour, which keeps the audience comfortable with the fewest turns.
import ./app { App }
import ./fronts { Choice, heading }
import ./theater { Bearing }

// A stop's front and count as they are, and as the plan has them.
pub data Proposal { before: Choice, after: Choice }

// Returns a proposal for each stop.
pub fn make(app: App) -> List<Proposal> {
  choose(app.tour.stops.map(stop => fronts.choices(app, stop)))
}

pub fn accept(edit app: App, plan: [Proposal]) {
  app.tour.set_fronts(plan.map(proposal => proposal.after.front))
}

// Counts the neighbors that have different fronts.
pub fn turns(chosen: [Choice]) -> Int {
  var total = 0
  for i in 1..chosen.size { total += turns_between(chosen[i - 1].front, chosen[i].front) }
  total
}

fn turns_between(from: Bearing, to: Bearing) -> Int {
  if heading(from) == heading(to) { 0 } else { 1 }
}

// The choices that a plan may give a stop, whose own is the first.
fn allowed(choices: [Choice]) -> List<Choice> {
  (own, best) = (choices[0], fronts.best(choices))
  if best.count == 0 { return [own] }
  choices.filter(choice => 10 * choice.count >= 9 * best.count and choice.count >= own.count)
}

// The totals of the best way from a stop to the tour's end, if that stop is given `first`.
data Route { first: Choice, turns: Int, seats: Int, change: Int }

// Returns the best of a stop's routes, counting any turn from the front before it.
fn best_route(routes: [Route], previous: Bearing?) -> Route {
  routes
      .map(route => {
        turn = turns_between(previous else route.first.front, route.first.front)
        Route { ..route, turns: route.turns + turn }
      })
      .min_by(route => (route.turns, -route.seats, route.change, heading(route.first.front)))
    else panic("a stop's best front is always allowed")
}

// `onward` is the next stop's routes, or is empty at the last stop.
fn route_from(first: Choice, onward: [Route]) -> Route {
  if onward.is_empty() {
    return Route { first, turns: 0, seats: first.count, change: first.change }
  }

  rest = best_route(onward, first.front)
  Route {
    first,
    turns: rest.turns,
    seats: first.count + rest.seats,
    change: first.change + rest.change,
  }
}

// Takes each stop's choices. The routes are worked out from the last stop back, and then followed
// from the first, so that the earliest stop settles a tie.
fn choose(stops: [List<Choice>]) -> List<Proposal> {
  var routes = List.filled(stops.size + 1, List<Route>())
  for i in reverse 0..stops.size {
    routes[i] = allowed(stops[i]).map(choice => route_from(choice, routes[i + 1]))
  }

  var plan = List<Proposal>()
  for i, choices in stops {
    after = best_route(routes[i], plan.last()?.after.front).first
    plan.push(Proposal { before: choices[0], after })
  }

  plan
}

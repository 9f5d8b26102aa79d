import random
import ./helpers {
  any_stop, app_with, eight_stops, on_panel, sample_dome, six_stops, touring, uneven_stops,
}
import ./theater { Dome, Neck }

fn offer_for(app: App) -> Offer { make(app, tour_plan.make(app)) }

// Writes each stop as its count before, and its front and count after, with ! if it's beyond help.
fn summary(stops: Str) -> Text {
  match offer_for(touring(stops)) {
    :refusal(why) => why.name
    :plan(plan) => plan
      .map(proposal => {
        mark = if proposal.is_beyond_help { "!" } else { "" }
        "{proposal.before.count} {proposal.after.front}° {proposal.after.count}{mark}"
      })
      .join(", ")
  }
}

test "a stop needn't get nine tenths of its best, and isn't beyond help for getting nothing" {
  expect summary(six_stops) == "64 135° 78, 36 135° 89, 65 135° 66, 33 135° 82, 0 135° 0, 0 135° 0"
}

test "a stop that no front helps takes the shared front" {
  expect summary("Orion, Canopus, Sirius") == "64 150° 81, 0 150° 0!, 36 150° 89"
}

test "a tie goes to the least change in all, and then to the lower bearing" {
  expect summary("Sirius") == "36 150° 89"
  expect summary("Sirius, Canopus@105") == "36 135° 89, 0 135° 0!"
  expect summary("Sirius, Canopus@135.1") == "36 150° 89, 0 150° 0!"
}

test "the fronts are reached from the first stop's" {
  expect summary("Orion@187, Sirius") == "57 142° 83, 36 142° 88"
}

test "a front whose sum is 0 isn't offered" {
  expect summary("Canopus, Achernar@90") == "suits_nobody"
}

test "a front that would cost a stop seats is passed over, though its sum is the highest" {
  // At 135 the sums are 249 and 315, but Orion would drop to 78, and Andromeda to 0.
  expect summary("Orion@150, Sirius, Gemini") == "81 150° 81, 36 150° 89, 33 150° 72"
  expect summary(eight_stops).ends_with("0 180° 0, 20 180° 20")
}

test "nothing is offered if every front would cost a stop seats" {
  expect summary(each(uneven_stops, "Sirius, Polaris@0")) == "costs_seats"
}

// From this one seat, only what's within 2° of the front is comfortable. Sirius is at 141°.
fn marks_for_stiff_neck(stops: Str) -> List<Bool> {
  dome = Dome { ..sample_dome(), neck: Neck { turn: 2.0, up: 60.0, down: 60.0 }, obstructions: [] }
  app = touring(stops, app_with(dome: dome, seats: "seat,x,y,z,facing,recline\nA1,0,0,0,0,0"))
  :plan(plan) = offer_for(app) else panic("some front will do")
  plan.map(proposal => proposal.is_beyond_help)
}

test "a stop isn't beyond help if either its own fronts or the shared ones help it" {
  expect marks_for_stiff_neck("Polaris, Sirius") == [false, true]
  expect marks_for_stiff_neck("Polaris, Sirius@156") == [false, false]
  expect marks_for_stiff_neck("Canopus@156, Sirius") == [true, false]
}

// A plain version, which turns each stop to each front and reads the panel. Its fronts are exact
// as floats. It returns the front, or the reason that there's none.
fn plain_offer(take app: App) -> Text {
  stops = app.tour.stops
  var ranked = List<(Int, F64, F64)>(), has_seat = false
  for presses in 0..24 {
    front = (stops[0].setting.front + F64(15 * presses)).floor_mod(360.0)
    var sum = 0, change = 0.0, is_allowed = true
    for i, stop in stops {
      app.visit_stop(i)
      before = on_panel(app)
      clockwise = (front - stop.setting.front).floor_mod(360.0)
      app.turn_sky(clockwise)
      after = on_panel(app)
      if after < before { is_allowed = false }
      sum += after
      change += min(clockwise, 360.0 - clockwise)
    }

    if sum > 0 { has_seat = true }
    if sum > 0 and is_allowed { ranked.push((-sum, change, front)) }
  }

  if ranked.min_by(rank => rank) is some(best) { return "{best.2}" }
  if has_seat { "costs_seats" } else { "suits_nobody" }
}

// With so few seats, ties are common.
fn any_tour(edit rng: random.Rng) -> App {
  var app = app_with(seats: "seat,x,y,z,recline\nA1,-1,2,-1.5,30\nA2,2,1,-1.5,30")
  for _ in 0..=rng.below(4) { app.tour.add(any_stop(edit rng, app)) }
  app
}

test "the offer is the plain version's, and accepting it changes only fronts, to one" (seed: u32) {
  var rng = random.new(seed)
  for _ in 0..5 {
    var app = any_tour(edit rng)
    plan = match offer_for(app) {
      :plan(found) => found
      :refusal(why) => {
        expect why.name == plain_offer(app)
        continue
      }
    }

    wanted = plain_offer(app)
    var planned = copy app
    tour_plan.accept(edit planned, plan)
    expect planned.tour.stops.size == app.tour.stops.size
    for i, proposal in plan {
      app.visit_stop(i)
      planned.visit_stop(i)
      expect "{planned.setting.front.floor_mod(360.0)}" == wanted
      expect (proposal.before.count, proposal.after.count) == (on_panel(app), on_panel(planned))
      expect planned.tour.stops[i] == app.tour.stops[i].with_front(proposal.after.front)
    }
  }
}

import random
import ./astronomy { Place }
import ./helpers { between, on_panel, sample_app }
import ./search
import ./setting

fn candidates_for(name: Str, when: Str = "21:00") -> List<Candidate> {
  var app = sample_app()
  app.set_time(setting.read_time(when, app.clocks.value, app.setting.time))
  find(app, search.find(app.catalog.value, name)[0])
}

test "Cassiopeia is best at midnight" {
  candidates = candidates_for("Cassiopeia")
  expect candidates.map(found => "{found.setting.front}").join(" ")
    == "60 45 15 345 330 315 315 315 300 315 330 330 345"
  expect candidates.map(found => found.count)
    == [59, 42, 26, 25, 38, 51, 64, 77, 84, 89, 88, 87, 86]
  expect candidates.all(found => found.is_dark == (found.hours >= -3))
  expect candidates[suggested(candidates)].hours == 3
}

test "ties go to the smaller turn and to the nearer time" {
  candidates = candidates_for("Sirius")
  expect candidates[..5].all(found => found.setting.front == 180.0 and found.count == 0)
  expect candidates[6].setting.front == 150.0 and candidates[6].count == 89
  expect candidates[5].count == 90 and candidates[12].count == 90
  expect suggested(candidates) == 5 and candidates[5].setting.front == 135.0
}

test "of two times that are as near and as good, the earlier is suggested" {
  var candidates = candidates_for("Canopus")
  (candidates[4].count, candidates[8].count) = (1, 1)
  expect suggested(candidates) == 4
}

test "if no dark time has a comfortable seat, the present is suggested, dark or not" {
  candidates = candidates_for("Sirius", "2027-06-21")
  expect candidates.filter(found => found.is_dark).map(found => found.hours) == [2, 3, 4]
  expect not candidates.any(found => found.is_worth_showing()) and suggested(candidates) == 6
  expect candidates[1].setting.front == 225.0 and candidates[1].count == 90
}

test "times beyond the calendar's ends are left out" {
  early = candidates_for("Canopus", "0001-01-01 02:00")
  expect early.map(found => found.hours) == [-2, -1, 0, 1, 2, 3, 4, 5, 6] and suggested(early) == 2
  late = candidates_for("Canopus", "9998-12-31 23:00")
  expect late.map(found => found.hours) == [-6, -5, -4, -3, -2, -1, 0] and suggested(late) == 6
}

test "each sky is the one that she'd find a key at a time" (seed: u32) {
  var rng = random.new(seed), app = sample_app()
  everything = search.find(app.catalog.value, "")
  object = everything[rng.below(if rng.below(2) == 0 { 30 } else { everything.size })]
  app.choose(object)
  app.set_place(Place {
    latitude: between(edit rng, -90.0, 90.0),
    longitude: between(edit rng, -180.0, 180.0),
  })

  app.move_time(1m * rng.below(525_600))
  app.turn_sky(F64(rng.below(1440)) / 4.0)
  row = rng.below(13)
  found = find(app, object)[row]

  app.move_time(1h * (row - 6))
  var wanted = (app.setting, on_panel(app))
  for presses in 1..=12 {
    for way in [15.0, -15.0] {
      var there = copy app
      for _ in 0..presses { there.turn_sky(way) }
      count = on_panel(there)
      if count > wanted.1 { wanted = (there.setting, count) }
    }
  }

  expect (found.setting, found.count) == wanted
}

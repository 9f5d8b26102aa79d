import random
import ./geometry { direction }
import ./helpers { any_direction, sample_theater }

test "the counts add up to the seats" (seed: u32) {
  var rng = random.new(seed)
  sights = survey(sample_theater(), [any_direction(edit rng)])
  expect Category.all.sum(category => count(sights, category).seats) == 92
  expect count(sights, :hidden).comfortable == 0
}

test "the star ball hides the front of the dome only from seats behind it" {
  sample = sample_theater()
  sights = survey(sample, [direction(0.0, 5.0)])
  expect count(sights, :hidden).seats > 0
  for i, seat in sample.seats {
    if sights[i].trouble == :blocked(0) { expect seat.eye.y < 0.0 and seat.eye.x.abs() < 1.3 }
  }
}

test "something below the horizon is hidden from everyone" {
  sights = survey(sample_theater(), [direction(0.0, -21.0)])
  expect count(sights, :hidden) == Count { seats: 92, comfortable: 0 }
}

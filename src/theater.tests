import random
import ./geometry { angle_between, y_axis }
import ./helpers { any_direction, sample_theater }
import ./samples

fn problem_with(dome: Str, seats: Str = "A1,0,0,0,,\n") -> Text {
  _ = Theater.read(Dome.read(dome), "seat,x,y,z,facing,recline\n{seats}") catch e {
    return e.message
  }

  "none"
}

test "the sample theater loads with every seat and obstruction" {
  theater = Theater.read(Dome.read(samples.dome), samples.seats)
  expect theater.seats.size == samples.seats.trim().lines().size - 1
  expect theater.dome.obstructions.size == 4
}

test "a seat faces the front and is upright unless it says otherwise" {
  theater = Theater.read(Dome.read(samples.dome), "seat,x,y,z\nA1,1,2,-3\n")
  expect theater.seats
    == [Seat { name: "A1", eye: vector(1.0, 2.0, -3.0), facing: 0.0, recline: 0.0 }]
}

test "a mistake in the seats is reported" {
  expect problem_with(samples.dome) == "none"
  expect problem_with(samples.dome, "") == "there are no seats"
  expect problem_with(samples.dome, "A1,0,0,0,,\na1,1,0,0,,\n") == "line 3: seat a1 is listed twice"
  expect problem_with(samples.dome, "A1,7.5,0,-1,,\n") == "line 2: seat A1 isn't under the dome"
  expect problem_with(samples.dome, "A1,0,0,7.45,,\n") == "line 2: seat A1 isn't under the dome"
  expect problem_with(samples.dome, "A1,7,0,-5,,\n") == "none"
  expect problem_with(samples.dome, "A1,0,0,0,0,95\n").contains("from 0 to 90")
  expect problem_with(samples.dome, "A1,0,,0,0,0\n").contains("line 2")
}

test "seats whose names differ in an accent or in their spaces are two seats" {
  expect problem_with(samples.dome, "A 1,0,0,0,,\nA  1,1,0,0,,\n") == "none"
  expect problem_with(samples.dome, "A1,0,0,0,,\nÄ1,1,0,0,,\n") == "none"
}

test "a mistake in the dome is reported" {
  expect problem_with(samples.dome.replace("obstructions", "obstacles"))
    == "line 7: the name at column 3 isn't allowed here"
  expect problem_with(samples.dome.replace(`"tilt": 20`, `"tilt": 120`)).contains("tilt")
  expect problem_with(samples.dome.replace("0.7", "-0.7")).contains("radius")
  expect problem_with(samples.dome.replace("sphere", "cone")).contains("type")
  expect problem_with(samples.dome.replace("  ]\n", `  ], "obstructions": []`)).contains("twice")
}

test "facing south, the front dips by the tilt, and west is on the right" {
  dome = Dome.read(samples.dome)
  to_room = dome.from_horizon(180.0)
  expect angle_between(to_room.apply(direction(180.0, 0.0)), direction(0.0, -20.0)) < 1e-9
  expect angle_between(to_room.apply(direction(270.0, 0.0)), x_axis) < 1e-9
  expect angle_between(to_room.apply(z_axis), dome.pole()) < 1e-9
  expect angle_between(dome.from_horizon(90.0).apply(direction(180.0, 0.0)), x_axis) < 1e-9
}

test "a seat's resting gaze follows its facing and recline" {
  seat = Seat { name: "A1", eye: Vector.zero(), facing: 40.0, recline: 25.0 }
  expect angle_between(seat.from_room(direction(40.0, 25.0)), y_axis) < 1e-9
  expect angle_between(seat.from_room(direction(130.0, 0.0)), x_axis) < 1e-9
}

test "a line of sight meets the dome where it's aimed, and misses it below the rim" (seed: u32) {
  var rng = random.new(seed)
  sample = sample_theater()
  (eye, point) = (sample.seats[rng.below(sample.seats.size)].eye, any_direction(edit rng))
  found = sample.dome.point_along(eye, (point * 7.5 - eye).normalize_or_zero())
  if point.dot(sample.dome.pole()) < 0.0 {
    expect found is none
  } else {
    expect found is some(met) and angle_between(met, point) < 1e-9
  }
}

test "a misspelled column isn't taken for a missing one" {
  expect Theater.read(Dome.read(samples.dome), "seat,x,y,z,reclne\nA1,0,0,0,30\n") fails Mistake {
    message: "the column \"reclne\" isn't one of seat, x, y, z, facing, recline",
  }
}

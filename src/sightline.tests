import random
import ./geometry { cos, direction, sin, vector }
import ./helpers { any_direction, sample_theater }
import ./obstruction { Obstruction, Sphere }
import ./sky { Place }

// A level dome with a ball to the left of its center.
const level = Dome {
  radius: 10.0,
  tilt: 0.0,
  place: Place { latitude: 0.0, longitude: 0.0 },
  neck: Neck { turn: 50.0, up: 35.0, down: 20.0 },
  obstructions: [
    Obstruction { name: "ball", x: -3.0, y: 0.0, z: 1.0, shape: :sphere(Sphere { radius: 1.0 }) },
  ],
}

const middle = Seat { name: "A1", eye: vector(0.0, 0.0, 0.0), facing: 0.0, recline: 0.0 }

fn verdict(seat: Seat, points: [(F64, F64)], dome: Dome = level) -> (Category, Trouble?) {
  found = sight(dome, seat, points.map(((bearing, elevation)) => direction(bearing, elevation)))
  (found.category, found.trouble)
}

test "each category, on both sides of its edge" {
  expect verdict(middle, [(0.0, 59.9)]).0 == :ahead
  expect verdict(middle, [(0.0, 60.1)]).0 == :overhead
  expect verdict(middle, [(180.0, 60.1)]).0 == :overhead
  expect verdict(middle, [(180.0, 59.9)]).0 == :behind
  expect verdict(middle, [(89.9, 10.0)]).0 == :ahead
  expect verdict(middle, [(90.1, 10.0)]).0 == :behind
  expect verdict(middle, [(0.0, 0.1)]) == (:ahead, none)
  expect verdict(middle, [(0.0, -0.1)]) == (:hidden, :below_horizon)
  expect verdict(middle, [(-90.0, 18.0)]) == (:hidden, :blocked(0))
}

test "each neck angle, on both sides of its edge" {
  side = each(-1.0, 1.0)
  expect verdict(middle, [(side * 49.9, 34.9)]) == (:ahead, none)
  expect verdict(middle, [(side * 50.1, 10.0)]) == (:ahead, :too_far_round)
  expect verdict(middle, [(0.0, 35.1)]) == (:ahead, :too_high)
  reclined = Seat { ..middle, recline: 40.0 }
  expect verdict(reclined, [(0.0, 20.1)]) == (:ahead, none)
  expect verdict(reclined, [(0.0, 19.9)]) == (:ahead, :too_low)
  expect verdict(reclined, [(0.0, 74.9)]) == (:overhead, none)
}

test "a seat that faces the back has the seam straight ahead" {
  turned = Seat { ..middle, facing: each(180.0, -180.0) }
  expect verdict(turned, [(179.0, 10.0), (-179.0, 10.0)]) == (:ahead, none)
  expect verdict(turned, [(0.0, 10.0)]).0 == :behind
}

test "one spot is ahead at the back, overhead below it and behind at the front" {
  expect verdict(Seat { ..middle, eye: vector(0.0, -9.0, 0.0) }, [(0.0, 90.0)]).0 == :ahead
  expect verdict(middle, [(0.0, 90.0)]).0 == :overhead
  expect verdict(Seat { ..middle, eye: vector(0.0, 9.0, 0.0) }, [(0.0, 90.0)]).0 == :behind
}

test "a tilted dome shows the sky below level at the front, and none of it low at the back" {
  tilted = Dome { ..level, tilt: 25.0 }
  expect verdict(middle, [(0.0, -15.0)], tilted) == (:ahead, none)
  expect verdict(middle, [(180.0, 15.0)], tilted) == (:hidden, :below_horizon)
}

test "a constellation is comfortable only as a whole, and hidden only as a whole" {
  expect verdict(middle, [(0.0, 10.0), (0.0, 40.0)]) == (:ahead, :too_high)
  expect verdict(middle, [(0.0, 10.0), (0.0, -5.0)]) == (:ahead, :below_horizon)
  expect verdict(middle, [(0.0, -5.0), (120.0, 5.0)]) == (:behind, :below_horizon)
  expect verdict(middle, [(0.0, -5.0), (-90.0, 18.0)]) == (:hidden, :below_horizon)
}

test "turning and raising the head by its angles points it at the spot" (seed: u32) {
  var rng = random.new(seed)
  sample = sample_theater()
  (seat, point) = (sample.seats[rng.below(sample.seats.size)], any_direction(edit rng))
  head = sight(sample.dome, seat, [point]).head

  // The seat's axes are built here from its two angles, without the code's rotations.
  rest = direction(seat.facing, seat.recline)
  right = direction(seat.facing + 90.0, 0.0)
  crown = direction(seat.facing, seat.recline + 90.0)
  turned = rest * cos(head.bearing) + right * sin(head.bearing)
  gaze = turned * cos(head.elevation) + crown * sin(head.elevation)
  expect geometry.angle_between(gaze, point * 7.5 - seat.eye) < 1e-9
}

fn trouble_on_line(seat: Seat, from: (F64, F64), to: (F64, F64), dome: Dome = level) -> Trouble? {
  arc = Arc { from: direction(from.0, from.1), to: direction(to.0, to.1) }
  expect sight(dome, seat, [arc.from, arc.to]).is_comfortable()
  sight(dome, seat, [arc.from, arc.to], [arc]).trouble
}

test "a line can leave the neck angles between two stars that are within them" {
  expect trouble_on_line(middle, (-30.0, 31.1), (30.0, 31.1)) is none
  expect trouble_on_line(middle, (-30.0, 31.4), (30.0, 31.4)) == :too_high
  expect trouble_on_line(Seat { ..middle, recline: 25.0 }, (-45.0, 1.0), (45.0, 1.0)) == :too_low
  supple = Dome { ..level, neck: Neck { ..level.neck, turn: 179.0 } }
  expect trouble_on_line(middle, (170.0, 10.0), (-140.0, 10.0), supple) == :too_far_round
}

test "a wire across a line blocks it, and a headrest just behind the eyes doesn't" {
  shape: obstruction.Shape = :cylinder(obstruction.Cylinder { radius: 0.0001, height: 9.0 })
  wire = Obstruction { name: "wire", x: 0.1 * F64(each(-9..=9)), y: 5.0, z: 4.0, shape }
  rest = Obstruction { ..level.obstructions[0], x: 0.0, y: -1.01, z: 0.0 }
  from = (-20.0, 10.0)
  to = (20.0, 20.0)
  expect trouble_on_line(middle, from, to, Dome { ..level, obstructions: [rest] }) is none
  expect trouble_on_line(middle, from, to, Dome { ..level, obstructions: [rest, wire] })
    == :blocked(1)
}

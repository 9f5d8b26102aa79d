import random
import ./astronomy { Place }
import ./geometry { angle_between, cos, direction, sin, vector }
import ./helpers { any_direction, between, sample_theater }
import ./obstruction { Obstruction, Sphere }

// A level dome with a ball to the left of its center.
const level = Dome {
  radius: 10.0,
  tilt: 0.0,
  place: Place { latitude: 0.0, longitude: 0.0 },
  neck: Neck { turn: 50.0, up: 35.0, down: 20.0 },
  obstructions: [
    Obstruction { name: "ball", x: -3.0, y: 0.0, z: 1.0, shape: :sphere(Sphere { radius: 1.0 }) },
  ],
}

const middle = Seat { name: "A1", eye: vector(0.0, 0.0, 0.0), facing: 0.0, recline: 0.0 }

fn verdict(seat: Seat, points: [(F64, F64)], dome: Dome = level) -> (Category, Trouble?) {
  found = sight(dome, seat, points.map(((bearing, elevation)) => direction(bearing, elevation)))
  (found.category, found.trouble)
}

test "each category, on both sides of its edge" {
  expect verdict(middle, [(0.0, 59.9)]).0 == :ahead
  expect verdict(middle, [(0.0, 60.1)]).0 == :overhead
  expect verdict(middle, [(180.0, 60.1)]).0 == :overhead
  expect verdict(middle, [(180.0, 59.9)]).0 == :behind
  expect verdict(middle, [(89.9, 10.0)]).0 == :ahead
  expect verdict(middle, [(90.1, 10.0)]).0 == :behind
  expect verdict(middle, [(0.0, 0.1)]) == (:ahead, none)
  expect verdict(middle, [(0.0, -0.1)]) == (:hidden, :below_horizon)
  expect verdict(middle, [(-90.0, 18.0)]) == (:hidden, :blocked(0))
}

test "each neck angle, on both sides of its edge" {
  side = each(-1.0, 1.0)
  expect verdict(middle, [(side * 49.9, 34.9)]) == (:ahead, none)
  expect verdict(middle, [(side * 50.1, 10.0)]) == (:ahead, :too_far_round)
  expect verdict(middle, [(0.0, 35.1)]) == (:ahead, :too_high)
  reclined = Seat { ..middle, recline: 40.0 }
  expect verdict(reclined, [(0.0, 20.1)]) == (:ahead, none)
  expect verdict(reclined, [(0.0, 19.9)]) == (:ahead, :too_low)
  expect verdict(reclined, [(0.0, 74.9)]) == (:overhead, none)
}

test "a seat that faces the back has the seam straight ahead" {
  turned = Seat { ..middle, facing: each(180.0, -180.0) }
  expect verdict(turned, [(179.0, 10.0), (-179.0, 10.0)]) == (:ahead, none)
  expect verdict(turned, [(0.0, 10.0)]).0 == :behind
}

test "one spot is ahead at the back, overhead below it and behind at the front" {
  expect verdict(Seat { ..middle, eye: vector(0.0, -9.0, 0.0) }, [(0.0, 90.0)]).0 == :ahead
  expect verdict(middle, [(0.0, 90.0)]).0 == :overhead
  expect verdict(Seat { ..middle, eye: vector(0.0, 9.0, 0.0) }, [(0.0, 90.0)]).0 == :behind
}

test "a tilted dome shows the sky below level at the front, and none of it low at the back" {
  tilted = Dome { ..level, tilt: 25.0 }
  expect verdict(middle, [(0.0, -15.0)], tilted) == (:ahead, none)
  expect verdict(middle, [(180.0, 15.0)], tilted) == (:hidden, :below_horizon)
}

test "a constellation is comfortable only as a whole, and hidden only as a whole" {
  expect verdict(middle, [(0.0, 10.0), (0.0, 40.0)]) == (:ahead, :too_high)
  expect verdict(middle, [(0.0, 10.0), (0.0, -5.0)]) == (:ahead, :below_horizon)
  expect verdict(middle, [(0.0, -5.0), (120.0, 5.0)]) == (:behind, :below_horizon)
  expect verdict(middle, [(0.0, -5.0), (-90.0, 18.0)]) == (:hidden, :below_horizon)
}

test "turning and raising the head by its angles points it at the spot" (seed: u32) {
  var rng = random.new(seed)
  sample = sample_theater()
  (seat, point) = (sample.seats[rng.below(sample.seats.size)], any_direction(edit rng))
  head = sight(sample.dome, seat, [point]).head

  // The seat's axes are built here from its two angles, without the code's rotations.
  rest = direction(seat.facing, seat.recline)
  right = direction(seat.facing + 90.0, 0.0)
  crown = direction(seat.facing, seat.recline + 90.0)
  turned = rest * cos(head.bearing) + right * sin(head.bearing)
  gaze = turned * cos(head.elevation) + crown * sin(head.elevation)
  expect angle_between(gaze, point * 7.5 - seat.eye) < 1e-9
}

fn trouble_on_line(seat: Seat, from: (F64, F64), to: (F64, F64), dome: Dome = level) -> Trouble? {
  arc = Arc { from: direction(from.0, from.1), to: direction(to.0, to.1) }
  expect sight(dome, seat, [arc.from, arc.to]).is_comfortable()
  sight(dome, seat, [arc.from, arc.to], [arc]).trouble
}

test "a line can leave the neck angles between two stars that are within them" {
  expect trouble_on_line(middle, (-30.0, 31.1), (30.0, 31.1)) is none
  expect trouble_on_line(middle, (-30.0, 31.4), (30.0, 31.4)) == :too_high
  expect trouble_on_line(Seat { ..middle, recline: 25.0 }, (-45.0, 1.0), (45.0, 1.0)) == :too_low
  supple = Dome { ..level, neck: Neck { ..level.neck, turn: 179.0 } }
  expect trouble_on_line(middle, (170.0, 10.0), (-140.0, 10.0), supple) == :too_far_round
}

test "from close to the wall, a short line can pass behind the head" {
  dome = Dome { ..level, neck: Neck { turn: 120.0, up: 60.0, down: 30.0 }, obstructions: [] }
  seat = Seat { name: "A1", eye: vector(0.0, 9.0, 0.0), facing: 180.0, recline: 30.0 }
  expect trouble_on_line(seat, (-30.0, 8.0), (5.0, 5.0), dome) is not none
}

test "a wire across a line blocks it, and a headrest just behind the eyes doesn't" {
  shape: obstruction.Shape = :cylinder(obstruction.Cylinder { radius: 0.0001, height: 9.0 })
  wire = Obstruction { name: "wire", x: 0.1 * F64(each(-9..=9)), y: 5.0, z: 4.0, shape }
  rest = Obstruction { ..level.obstructions[0], x: 0.0, y: -1.01, z: 0.0 }
  from = (-20.0, 10.0)
  to = (20.0, 20.0)
  expect trouble_on_line(middle, from, to, Dome { ..level, obstructions: [rest] }) is none
  expect trouble_on_line(middle, from, to, Dome { ..level, obstructions: [rest, wire] })
    == :blocked(1)
}

// The head's angles for a point of the dome, without the code's rotations.
fn plain_head(dome: Dome, seat: Seat, point: Vector) -> Angles {
  line = point * dome.radius - seat.eye
  ahead = line.dot(direction(seat.facing, seat.recline))
  right = line.dot(direction(seat.facing + 90.0, 0.0))
  above = line.dot(direction(seat.facing, seat.recline + 90.0))
  Angles {
    bearing: right.atan2(ahead).to_degrees(),
    elevation: above.atan2(ahead.hypot(right)).to_degrees(),
  }
}

// A number from `low` to `high`, where each power of ten is as likely as the next.
fn any_scale(edit rng: random.Rng, low: F64, high: F64) -> F64 {
  between(edit rng, low.ln(), high.ln()).exp()
}

// Draws a dome of any size, a seat at any distance from its wall, and a line of any length that
// passes at any distance from the nearest point of that wall.
fn any_view(edit rng: random.Rng) -> (Dome, Seat, Arc) {
  dome = Dome { ..level, radius: any_scale(edit rng, 1.0, 50.0), obstructions: [] }
  wall = any_direction(edit rng)
  seat = Seat {
    name: "A1",
    eye: wall * (dome.radius - any_scale(edit rng, 0.1, dome.radius)),
    facing: between(edit rng, -180.0, 180.0),
    recline: between(edit rng, 0.0, 90.0),
  }

  passed = rotate(wall, any_direction(edit rng), any_scale(edit rng, 0.5, 180.0))
  axis = passed.cross(any_direction(edit rng)).normalize_or_zero()
  from = rotate(passed, axis, -any_scale(edit rng, 0.1, 85.0))
  (dome, seat, Arc { from, to: rotate(passed, axis, any_scale(edit rng, 0.1, 85.0)) })
}

// The neck angles that a walk along an arc needs, if each step may be missed by `slack` degrees.
fn needed_by_walk(dome: Dome, seat: Seat, arc: Arc, slack: F64) -> (F64, F64, F64) {
  (axis, length) = (arc.from.cross(arc.to).normalize_or_zero(), angle_between(arc.from, arc.to))
  var turn = 0.0, up = -90.0, down = -90.0
  for step in 0..=200 {
    head = plain_head(dome, seat, rotate(arc.from, axis, length * F64(step) / 200.0))

    // A degree of turn moves the gaze less as it gets higher or lower.
    turn = max(turn, head.bearing.abs() - slack / cos(head.elevation))
    (up, down) = (max(up, head.elevation - slack), max(down, -head.elevation - slack))
  }

  (turn, up, down)
}

test "from any seat, a line that's barely beyond one neck angle is found out" (seed: u32) {
  var rng = random.new(seed)
  for _ in 0..20 {
    (dome, seat, arc) = any_view(edit rng)

    // NOTES.md allows 0.01°.
    (turn, up, down) = needed_by_walk(dome, seat, arc, 0.02)
    free = Neck { turn: 180.0, up: 90.0, down: 90.0 }
    var necks = List<(Neck, Trouble)>()
    if turn > 0.0 { necks.push((Neck { ..free, turn }, :too_far_round)) }
    if up > 0.0 { necks.push((Neck { ..free, up }, :too_high)) }
    if down > 0.0 { necks.push((Neck { ..free, down }, :too_low)) }
    for (neck, trouble) in necks {
      expect trouble_along(Dome { ..dome, neck }, seat, arc) is some((found, point))
        and found == trouble
        and angle_between(arc.from, point) + angle_between(point, arc.to)
          < angle_between(arc.from, arc.to) + 1e-9
    }

    expect trouble_along(Dome { ..dome, neck: free }, seat, arc) is none
  }
}

test "from any seat, a bead on any line of sight to a line blocks it" (seed: u32) {
  var rng = random.new(seed)
  for _ in 0..20 {
    (dome, seat, arc) = any_view(edit rng)
    spot = (arc.from + (arc.to - arc.from) * rng.float()).normalize_or_zero() * dome.radius
    at = seat.eye + (spot - seat.eye) * rng.float()
    shape: obstruction.Shape = :sphere(Sphere { radius: 0.0001 })
    bead = Obstruction { name: "bead", x: at.x, y: at.y, z: at.z, shape }
    expect trouble_along(Dome { ..dome, obstructions: [bead] }, seat, arc) is some((:blocked(0), _))
  }
}

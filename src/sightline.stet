// How a seat sees an object. An object is one or more `points`, each a unit vector from the dome's
// center in room coordinates, with those nearest to the object's middle first.
import ./geometry { Angles, Vector, angles_of, rotate, z_axis }
import ./theater { Dome, Neck, Seat }

const overhead_from = 60.0
const behind_from = 90.0

pub type Category = ahead | overhead | behind | hidden

// Why a seat isn't comfortable. `blocked` holds a position in the dome's list of obstructions.
pub type Trouble = below_horizon | blocked(Size) | too_far_round | too_high | too_low

// `head` is how far the head has to move from rest, to the troubled point if there's one.
pub data Sight { category: Category, trouble: Trouble?, head: Angles }

pub fn Sight.is_comfortable(self) -> Bool { @trouble is none }

// The dome is only meters away, so each seat sees the same spot in a direction of its own.
pub fn line_of_sight(dome: Dome, eye: Vector, point: Vector) -> Vector { point * dome.radius - eye }

pub fn head_angles(seat: Seat, line: Vector) -> Angles { angles_of(seat.from_room(line)) }

pub spec fn is_in_sight(dome: Dome, eye: Vector, point: Vector) -> Bool {
  point.dot(dome.pole()) >= 0.0
    and every thing in dome.obstructions { not thing.blocks(eye, point * dome.radius) }
}

spec fn is_within(neck: Neck, head: Angles) -> Bool {
  head.bearing.abs() <= neck.turn and -neck.down <= head.elevation <= neck.up
}

pub spec fn is_easy_to_see(dome: Dome, seat: Seat, point: Vector) -> Bool {
  is_in_sight(dome, seat.eye, point)
    and is_within(dome.neck, head_angles(seat, line_of_sight(dome, seat.eye, point)))
}

// Returns what keeps a point from an eye, or none if it can be seen.
pub fn cover(dome: Dome, eye: Vector, point: Vector) -> Trouble? {
  claim (result is none) == is_in_sight(dome, eye, point)

  if not (point.dot(dome.pole()) >= 0.0) { return :below_horizon }
  :blocked(try dome.obstructions.find_where(thing => thing.blocks(eye, point * dome.radius)))
}

// Returns the neck angle that's exceeded, or none if none is.
pub fn strain(neck: Neck, head: Angles) -> Trouble? {
  claim (result is none) == is_within(neck, head)

  if not (head.bearing.abs() <= neck.turn) { return :too_far_round }
  if not (head.elevation <= neck.up) { return :too_high }
  if not (head.elevation >= -neck.down) { return :too_low }
  none
}

// Where a line of sight goes. This is measured from level, so reclining doesn't change it.
fn category_of(seat: Seat, line: Vector) -> Category {
  claim result != :hidden

  angles = angles_of(rotate(line, z_axis, seat.facing))
  if angles.elevation >= overhead_from { return :overhead }
  if angles.bearing.abs() > behind_from { :behind } else { :ahead }
}

pub fn sight(dome: Dome, seat: Seat, points: [Vector]) -> Sight {
  require points.size > 0

  // It's comfortable exactly when all of it is unobstructed and within the neck angles.
  claim result.is_comfortable() == every point in points { is_easy_to_see(dome, seat, point) }

  // It's hidden exactly when none of it can be seen.
  claim (result.category == :hidden)
    == every point in points { not is_in_sight(dome, seat.eye, point) }

  // Nobody is promised a good view of something that they can't see.
  claim if result.category == :hidden { not result.is_comfortable() }

  category: Category = match points.find_where(point => cover(dome, seat.eye, point) is none) {
    some(seen) => category_of(seat, line_of_sight(dome, seat.eye, points[seen]))
    none => :hidden
  }

  for point in points {
    head = head_angles(seat, line_of_sight(dome, seat.eye, point))
    trouble = cover(dome, seat.eye, point) else strain(dome.neck, head)
    if trouble is not none { return Sight { category, trouble, head } }
  }

  head = head_angles(seat, line_of_sight(dome, seat.eye, points[0]))
  Sight { category, trouble: none, head }
}

// How a seat sees an object. An object is one or more `points`, each a unit vector from the dome's
// center in room coordinates, with those nearest to the object's middle first, and the `arcs` of
// whatever else is drawn of it.
import ./geometry { Angles, Arc, Vector, angles_of, cos, rotate, sin, z_axis }
import ./theater { Dome, Neck, Seat }

const overhead_from = 60.0
const behind_from = 90.0

pub type Category = ahead | overhead | behind | hidden

// Why a seat isn't comfortable. `blocked` holds a position in the dome's list of obstructions.
pub type Trouble = below_horizon | blocked(Size) | too_far_round | too_high | too_low

// `head` is how far the head has to move from rest, to the troubled point if there's one.
pub data Sight { category: Category, trouble: Trouble?, head: Angles }

pub fn Sight.is_comfortable(self) -> Bool { @trouble is none }

// The dome is only meters away, so each seat sees the same spot in a direction of its own.
pub fn line_of_sight(dome: Dome, eye: Vector, point: Vector) -> Vector { point * dome.radius - eye }

pub fn head_angles(seat: Seat, line: Vector) -> Angles { angles_of(seat.from_room(line)) }

pub spec fn is_in_sight(dome: Dome, eye: Vector, point: Vector) -> Bool {
  point.dot(dome.pole()) >= 0.0
    and every thing in dome.obstructions { not thing.blocks(eye, point * dome.radius) }
}

spec fn is_within(neck: Neck, head: Angles) -> Bool {
  head.bearing.abs() <= neck.turn and -neck.down <= head.elevation <= neck.up
}

pub spec fn is_easy_to_see(dome: Dome, seat: Seat, point: Vector) -> Bool {
  opaque

  is_in_sight(dome, seat.eye, point)
    and is_within(dome.neck, head_angles(seat, line_of_sight(dome, seat.eye, point)))
}

// An arc whose ends are above the horizon is all above it, so that's left to its stars.
pub spec fn is_easy_to_follow(dome: Dome, seat: Seat, arc: Arc) -> Bool {
  opaque

  strained_point(dome, seat, arc) is none
    and every thing in dome.obstructions { thing.hidden_point(seat.eye, arc, dome.radius) is none }
}

// Returns what keeps a point from an eye, or none if it can be seen.
pub fn cover(dome: Dome, eye: Vector, point: Vector) -> Trouble? {
  claim (result is none) == is_in_sight(dome, eye, point)

  if not (point.dot(dome.pole()) >= 0.0) { return :below_horizon }
  :blocked(try dome.obstructions.find_where(thing => thing.blocks(eye, point * dome.radius)))
}

// Returns the neck angle that's exceeded, or none if none is.
pub fn strain(neck: Neck, head: Angles) -> Trouble? {
  claim (result is none) == is_within(neck, head)

  if not (head.bearing.abs() <= neck.turn) { return :too_far_round }
  if not (head.elevation <= neck.up) { return :too_high }
  if not (head.elevation >= -neck.down) { return :too_low }
  none
}

// How far a gaze that's within the neck angles can move in any direction, and stay within them.
fn room_to_move(neck: Neck, head: Angles) -> F64 {
  turn_left = min(neck.turn - head.bearing.abs(), 90.0)
  sideways = (sin(turn_left) * cos(head.elevation)).asin().to_degrees()
  min(sideways, min(neck.up - head.elevation, neck.down + head.elevation))
}

// An arc is followed to within this many degrees.
const finest_angle = 0.01

// Returns a point of an arc that's beyond the neck angles, with the angle that it exceeds.
fn strained_point(dome: Dome, seat: Seat, arc: Arc) -> (Trouble, Vector)? {
  ball = arc.ball()
  line = line_of_sight(dome, seat.eye, ball.center)
  head = head_angles(seat, line)
  if strain(dome.neck, head) is some(trouble) { return (trouble, ball.center) }

  bound = ball.radius * dome.radius
  if bound <= line.length() * sin(max(room_to_move(dome.neck, head), finest_angle)) { return none }
  strained_point(dome, seat, Arc { ..arc, to: ball.center })
    else strained_point(dome, seat, Arc { ..arc, from: ball.center })
}

// Returns a trouble that a seat has with an arc, and the point that has it.
fn trouble_along(dome: Dome, seat: Seat, arc: Arc) -> (Trouble, Vector)? {
  claim (result is none) == is_easy_to_follow(dome, seat, arc)

  for i, thing in dome.obstructions {
    if thing.hidden_point(seat.eye, arc, dome.radius) is some(point) { return (:blocked(i), point) }
  }

  strained_point(dome, seat, arc)
}

// Where a line of sight goes. This is measured from level, so reclining doesn't change it.
fn category_of(seat: Seat, line: Vector) -> Category {
  claim result != :hidden

  angles = angles_of(rotate(line, z_axis, seat.facing))
  if angles.elevation >= overhead_from { return :overhead }
  if angles.bearing.abs() > behind_from { :behind } else { :ahead }
}

pub fn sight(dome: Dome, seat: Seat, points: [Vector], arcs: [Arc] = []) -> Sight {
  require points.size > 0

  // It's comfortable exactly when all of it is unobstructed and within the neck angles.
  claim result.is_comfortable()
    == (every point in points { is_easy_to_see(dome, seat, point) }
      and every arc in arcs { is_easy_to_follow(dome, seat, arc) })

  // It's hidden exactly when none of its points can be seen.
  claim (result.category == :hidden)
    == every point in points { not is_in_sight(dome, seat.eye, point) }

  // Nobody is promised a good view of something that they can't see.
  claim if result.category == :hidden { not result.is_comfortable() }

  category: Category = match points.find_where(point => cover(dome, seat.eye, point) is none) {
    some(seen) => category_of(seat, line_of_sight(dome, seat.eye, points[seen]))
    none => :hidden
  }

  for point in points {
    head = head_angles(seat, line_of_sight(dome, seat.eye, point))
    trouble = cover(dome, seat.eye, point) else strain(dome.neck, head)
    if trouble is not none { return Sight { category, trouble, head } }
  }

  for arc in arcs {
    (trouble, point) = trouble_along(dome, seat, arc) else continue
    return Sight {
      category,
      trouble,
      head: head_angles(seat, line_of_sight(dome, seat.eye, point)),
    }
  }

  head = head_angles(seat, line_of_sight(dome, seat.eye, points[0]))
  Sight { category, trouble: none, head }
}

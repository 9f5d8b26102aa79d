// Solid things in the room, and whether one stands between two points.
import json { Json }
import ./geometry { Arc, Vector, vector }

// The limit only keeps the arithmetic on lengths finite and accurate.
pub type Meters = F64 where -10_000.0 <= it <= 10_000.0, "must be in meters, within 10,000 of 0"
pub type Extent = F64 where 0.0 < it <= 10_000.0, "must be in meters, above 0 and at most 10,000"

// A box's sides are square to the room, and a cylinder stands upright.
pub type Shape = box(Cuboid) | cylinder(Cylinder) | sphere(Sphere)
pub data Cuboid { width: Extent, depth: Extent, height: Extent }
pub data Cylinder { radius: Extent, height: Extent }
pub data Sphere { radius: Extent }

// x, y and z are the middle of the shape.
pub data Obstruction { name: Text, x: Meters, y: Meters, z: Meters, shape: Shape }

pub Shape is Json { tag = :member("type") }
pub Obstruction is Json

// The part of a line of sight that's inside something, where 0 is its start and 1 is its end. It's
// empty if `enter` is above `leave`.
data Span { enter: F64, leave: F64 }

const whole = Span { enter: 0.0, leave: 1.0 }
const nowhere = Span { enter: 1.0, leave: 0.0 }

fn Span.overlap(self, other: Span) -> Span {
  Span { enter: max(@enter, other.enter), leave: min(@leave, other.leave) }
}

// Where one coordinate of the line is in a slab of this thickness around 0.
fn within_slab(start: F64, travel: F64, thickness: F64) -> Span {
  half = thickness / 2.0
  if travel == 0.0 {
    return if start.abs() <= half { whole } else { nowhere }
  }

  (a, b) = ((-half - start) / travel, (half - start) / travel)
  Span { enter: min(a, b), leave: max(a, b) }
}

// Where the line is within `radius` of the origin.
fn within_radius(start: Vector, travel: Vector, radius: F64) -> Span {
  length_squared = travel.length_squared()
  if length_squared == 0.0 {
    return if start.length() <= radius { whole } else { nowhere }
  }

  closest = -start.dot(travel) / length_squared
  spare = radius * radius - (start + travel * closest).length_squared()
  if spare < 0.0 { return nowhere }
  half = (spare / length_squared).sqrt()
  Span { enter: closest - half, leave: closest + half }
}

fn flattened(v: Vector) -> Vector { vector(v.x, v.y, 0.0) }

// How far a distance from a middle goes past the shape's own reach, if at all.
fn beyond(distance: F64, reach: F64) -> F64 { max(distance.abs() - reach, 0.0) }

// How far its nearest point is from the dome's center.
pub fn Obstruction.distance(self) -> F64 {
  match @shape {
    :box(box) => beyond(@x, box.width / 2.0)
      .hypot(beyond(@y, box.depth / 2.0))
      .hypot(beyond(@z, box.height / 2.0))
    :cylinder(cylinder) =>
      beyond(@x.hypot(@y), cylinder.radius).hypot(beyond(@z, cylinder.height / 2.0))
    :sphere(sphere) => beyond(vector(@x, @y, @z).length(), sphere.radius)
  }
}

// Where the straight line between two points is inside this obstruction, grown by `margin` all
// round.
fn Obstruction.span(self, from: Vector, to: Vector, margin: F64) -> Span {
  (start, travel, extra) = (from - vector(@x, @y, @z), to - from, 2.0 * margin)
  match @shape {
    :box(box) => within_slab(start.x, travel.x, box.width + extra)
      .overlap(within_slab(start.y, travel.y, box.depth + extra))
      .overlap(within_slab(start.z, travel.z, box.height + extra))
    :cylinder(cylinder) => within_radius(
      flattened(start),
      flattened(travel),
      cylinder.radius + margin,
    ).overlap(within_slab(start.z, travel.z, cylinder.height + extra))
    :sphere(sphere) => within_radius(start, travel, sphere.radius + margin)
  }
}

// A quick test that spares most lines of sight the work of `span`. It's true only if the line, seen
// from above, passes well to one side of this obstruction grown by `margin`.
inline fn Obstruction.is_wide_of(self, from: Vector, to: Vector, margin: F64) -> Bool {
  clearance = graze + match @shape {
    :box(box) => (box.width + box.depth) / 2.0 + 2.0 * margin
    :cylinder(cylinder) => cylinder.radius + margin
    :sphere(sphere) => sphere.radius + margin
  }

  (across, on) = (to.x - from.x, to.y - from.y)
  aside = (from.x - @x) * on - (from.y - @y) * across
  aside * aside > clearance * clearance * (across * across + on * on)
}

// Whether the straight line between two points touches this obstruction.
pub fn Obstruction.blocks(self, from: Vector, to: Vector) -> Bool {
  if @is_wide_of(from, to, 0.0) { return false }
  touched = @span(from, to, 0.0).overlap(whole)
  touched.enter <= touched.leave
}

// A line of sight that passes within about this many meters may be taken to touch.
const graze = 0.001

// Returns a point of an arc, on a dome of this radius, that this keeps from an eye. It misses none,
// however thin it is. It looks only at the first `reach` of each line of sight, where 1 is all of
// it.
pub fn Obstruction.hidden_point(
  self,
  eye: Vector,
  arc: Arc,
  radius: F64,
  reach: F64 = 1.0,
) -> Vector? {
  ball = arc.ball()

  // The lines of sight to the arc fan out, and are all within this of the one to its middle.
  margin = ball.radius * radius * reach
  if @is_wide_of(eye, ball.center * radius, margin) { return none }
  near = @span(eye, ball.center * radius, margin).overlap(Span { enter: 0.0, leave: reach })
  if near.enter > near.leave { return none }
  if margin < graze { return ball.center }
  @hidden_point(eye, Arc { ..arc, to: ball.center }, radius, near.leave)
    else @hidden_point(eye, Arc { ..arc, from: ball.center }, radius, near.leave)
}

// Solid things in the room, and whether one stands between two points.
import json { Json }
import ./geometry { Vector, vector }

// The limit only keeps the arithmetic on lengths finite and accurate.
pub type Meters = F64 where -10_000.0 <= it <= 10_000.0, "must be in meters, within 10,000 of 0"
pub type Extent = F64 where 0.0 < it <= 10_000.0, "must be in meters, above 0 and at most 10,000"

// A box's sides are square to the room, and a cylinder stands upright.
pub type Shape = box(Cuboid) | cylinder(Cylinder) | sphere(Sphere)
pub data Cuboid { width: Extent, depth: Extent, height: Extent }
pub data Cylinder { radius: Extent, height: Extent }
pub data Sphere { radius: Extent }

// x, y and z are the middle of the shape.
pub data Obstruction { name: Text, x: Meters, y: Meters, z: Meters, shape: Shape }

pub Shape is Json { tag = :member("type") }
pub Obstruction is Json

// The part of a line of sight that's inside something, where 0 is its start and 1 is its end. It's
// empty if `enter` is above `leave`.
data Span { enter: F64, leave: F64 }

const whole = Span { enter: 0.0, leave: 1.0 }
const nowhere = Span { enter: 1.0, leave: 0.0 }

fn Span.overlap(self, other: Span) -> Span {
  Span { enter: max(@enter, other.enter), leave: min(@leave, other.leave) }
}

// Where one coordinate of the line is in a slab of this thickness around 0.
fn within_slab(start: F64, travel: F64, thickness: F64) -> Span {
  half = thickness / 2.0
  if travel == 0.0 {
    return if start.abs() <= half { whole } else { nowhere }
  }

  (a, b) = ((-half - start) / travel, (half - start) / travel)
  Span { enter: min(a, b), leave: max(a, b) }
}

// Where the line is within `radius` of the origin.
fn within_radius(start: Vector, travel: Vector, radius: F64) -> Span {
  length_squared = travel.length_squared()
  if length_squared == 0.0 {
    return if start.length() <= radius { whole } else { nowhere }
  }

  closest = -start.dot(travel) / length_squared
  spare = radius * radius - (start + travel * closest).length_squared()
  if spare < 0.0 { return nowhere }
  half = (spare / length_squared).sqrt()
  Span { enter: closest - half, leave: closest + half }
}

fn flattened(v: Vector) -> Vector { vector(v.x, v.y, 0.0) }

// Whether the straight line between two points touches this obstruction.
pub fn Obstruction.blocks(self, from: Vector, to: Vector) -> Bool {
  (start, travel) = (from - vector(@x, @y, @z), to - from)
  inside = match @shape {
    :box(box) => within_slab(start.x, travel.x, box.width)
      .overlap(within_slab(start.y, travel.y, box.depth))
      .overlap(within_slab(start.z, travel.z, box.height))
    :cylinder(cylinder) => within_radius(flattened(start), flattened(travel), cylinder.radius)
      .overlap(within_slab(start.z, travel.z, cylinder.height))
    :sphere(sphere) => within_radius(start, travel, sphere.radius)
  }

  touched = inside.overlap(whole)
  touched.enter <= touched.leave
}

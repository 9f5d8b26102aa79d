// Directions and points in space. Angles are in degrees everywhere in this program.
import vectors
import extra/space

pub type Vector = vectors.Vec3<F64>
pub type Matrix = space.Mat3<F64>

pub fn vector(x: F64, y: F64, z: F64) -> Vector { vectors.vec3(x, y, z) }

pub fn sin(degrees: F64) -> F64 { degrees.to_radians().sin() }
pub fn cos(degrees: F64) -> F64 { degrees.to_radians().cos() }

// A direction as two angles. `bearing` is clockwise from the y axis as seen from above, from -180
// to 180, and `elevation` is toward the z axis.
pub data Angles { bearing: F64, elevation: F64 }

pub fn direction(bearing: F64, elevation: F64) -> Vector {
  vector(sin(bearing) * cos(elevation), cos(bearing) * cos(elevation), sin(elevation))
}

pub fn angles_of(v: Vector) -> Angles {
  Angles { bearing: v.x.atan2(v.y).to_degrees(), elevation: v.z.atan2(v.x.hypot(v.y)).to_degrees() }
}

pub fn angle_between(a: Vector, b: Vector) -> F64 {
  a.cross(b).length().atan2(a.dot(b)).to_degrees()
}

// The shorter great-circle arc between two unit vectors that aren't opposite. They may be the same.
pub data Arc { from: Vector, to: Vector }

fn Arc.middle(self) -> Vector {
  (@from + @to).normalize() else panic("the ends of an arc aren't opposite")
}

// A ball that holds all of an arc, on a dome whose radius is 1.
pub data Ball { center: Vector, radius: F64 }

// Its center is the arc's middle, and no point of the arc is farther from that than the ends.
pub fn Arc.ball(self) -> Ball {
  center = @middle()
  Ball { center, radius: (center - @from).length() }
}

pub fn Arc.turned(self, turn: Matrix) -> Arc {
  Arc { from: turn.apply(@from), to: turn.apply(@to) }
}

// Turns `v` about a unit axis, counterclockwise as seen from the axis's tip.
pub fn rotate(v: Vector, axis: Vector, angle: F64) -> Vector {
  v * cos(angle) + axis.cross(v) * sin(angle) + axis * (axis.dot(v) * (1.0 - cos(angle)))
}

// The same turn as `rotate`, for use on many vectors.
pub fn rotation(axis: Vector, angle: F64) -> Matrix {
  Matrix {
    x: rotate(x_axis, axis, angle),
    y: rotate(y_axis, axis, angle),
    z: rotate(z_axis, axis, angle),
  }
}

pub const x_axis = vector(1.0, 0.0, 0.0)
pub const y_axis = vector(0.0, 1.0, 0.0)
pub const z_axis = vector(0.0, 0.0, 1.0)

test "a direction's angles read back" (bearing: u8, elevation: u8) {
  given = Angles { bearing: F64(bearing) - 128.0, elevation: F64(elevation) / 1.5 - 85.0 }
  found = angles_of(direction(given.bearing, given.elevation))
  expect found.bearing.is_near(given.bearing, 1e-9)
  expect found.elevation.is_near(given.elevation, 1e-9)
}

test "a rotation is counterclockwise" {
  expect angle_between(rotation(z_axis, 90.0).apply(x_axis), y_axis) < 1e-9
  expect angle_between(rotate(y_axis, x_axis, 90.0), z_axis) < 1e-9
}

test "an arc's ball holds all of it" (length: u8, along: u8) {
  degrees = F64(length % 180)
  ball = Arc { from: x_axis, to: rotate(x_axis, z_axis, degrees) }.ball()
  point = rotate(x_axis, z_axis, degrees * F64(along) / 255.0)
  expect (point - ball.center).length() <= ball.radius + 1e-9
}

// Which way the chart looks, and how that maps to the screen. The camera is a pair of vectors and
// not an azimuth and an altitude, so it has no pole and no seam for a figure to be torn at.
import ./geometry { Vector, rotate, x_axis }

// `field` is the angle across the chart's shorter side. `stars` and `names` are the faintest
// magnitudes that are drawn and that are named.
pub table Zoom | field: F64 | stars: F64      | names: F64 {
  whole_dome   | 190.0      | 2.5             | 1.5
  field_130    | 130.0      | 3.2             | 2.0
  field_90     | 90.0       | 4.0             | 2.5
  field_60     | 60.0       | 4.8             | 3.2
  field_40     | 40.0       | 5.6             | 4.0
  field_25     | 25.0       | 6.5             | 5.0
  field_15     | 15.0       | 7.5             | 6.0
  field_8      | 8.0        | 9.0             | 8.0
  field_4      | 4.0        | 11.0            | 10.0
  closest      | 2.0        | F64.max_value() | F64.max_value()
}

pub fn Zoom.closer(self) -> Zoom {
  // Each step in reaches fainter stars and names, as far as the last.
  claim self == :closest
    or (result.field < @field and result.stars > @stars and result.names > @names)
  claim Int(result) == min(Int(self) + 1, Int(Zoom.closest))

  Zoom.all.get(Int(self) + 1) else self
}

pub fn Zoom.wider(self) -> Zoom { Zoom.all.get(Int(self) - 1) else self }

pub type Way = left | right | up | down

// Two unit vectors at right angles.
pub type Camera { pub readonly forward: Vector, pub readonly up: Vector }

// The most that one step sideways may spin the picture in order to keep the horizon level.
const max_spin = 25.0

// An upright camera that looks along `line`. If that's straight up or down, upright is as it would
// be after turning `facing` degrees clockwise from the front of the room and tipping the head.
pub fn Camera.toward(line: Vector, vertical: Vector, facing: F64 = 0.0) -> Camera {
  forward = unit(line)
  level = forward.cross(vertical)
  right = if level.length() > 1e-9 { level } else { rotate(x_axis, vertical, -facing) }
  Camera { forward, up: unit(right.cross(forward)) }
}

fn unit(v: Vector) -> Vector { v.normalize() else panic("a camera's axes have a length") }

pub fn Camera.right(self) -> Vector { @forward.cross(@up) }

// Moves the middle of the picture by about `step` degrees.
pub fn Camera.panned(self, way: Way, step: F64, vertical: Vector) -> Camera {
  match way {
    :up => @rotated(@right(), step)
    :down => @rotated(@right(), -step)
    :left => @sideways(step, vertical)
    :right => @sideways(-step, vertical)
  }
}

// Circling the vertical keeps the horizon level, but near the top it would only spin the picture on
// the spot. There, and once the picture leans, the camera slides straight across instead.
fn Camera.sideways(self, step: F64, vertical: Vector) -> Camera {
  is_level = @right().dot(vertical).abs() < 1e-6
  lever = @up.dot(vertical)
  if is_level and step.abs() <= max_spin * lever.abs() { return @rotated(vertical, step / lever) }
  @rotated(@up, step)
}

// The axes are squared up again, so that rounding can't build up over a long session.
fn Camera.rotated(self, axis: Vector, angle: F64) -> Camera {
  forward = unit(rotate(@forward, axis, angle))
  Camera { forward, up: unit(forward.cross(rotate(@up, axis, angle)).cross(forward)) }
}

// A cell is two braille dots wide and four tall, which makes the dots about square.
pub const dots_across = 2
pub const dots_down = 4

// A place on the chart, in dots from its top left corner.
pub data Spot { x: F64, y: F64 }

// A stereographic projection, which keeps shapes. Its one break is straight behind the camera, and
// no corner of the chart reaches that far. `reach` is the angle from the middle to a corner.
pub type Lens { pub readonly camera: Camera, middle: Spot, scale: F64, pub readonly reach: F64 }

pub fn Lens.new(camera: Camera, zoom: Zoom, columns: Size, rows: Size) -> Lens {
  require columns > 0, rows > 0

  // This is in the middle of a cell, so that rounding can't move a centered star to the next one.
  middle = cell_middle(columns / 2, rows / 2)
  shorter_side = F64(min(columns * dots_across, rows * dots_down))
  scale = shorter_side / 2.0 / (zoom.field / 4.0).to_radians().tan()
  Lens {
    camera,
    middle,
    scale,
    reach: 2.0 * (middle.x.hypot(middle.y) / scale).atan().to_degrees(),
  }
}

pub fn cell_middle(column: Int, row: Int) -> Spot {
  Spot { x: (F64(column) + 0.5) * F64(dots_across), y: (F64(row) + 0.5) * F64(dots_down) }
}

// Returns where a line of sight lands, which may be off the chart, or none if it's straight behind.
pub fn Lens.project(self, line: Vector) -> Spot? {
  seen = try line.normalize()
  nearness = 1.0 + seen.dot(@camera.forward)
  if nearness < 1e-9 { return none }
  Spot {
    x: @middle.x + @scale * seen.dot(@camera.right()) / nearness,
    y: @middle.y - @scale * seen.dot(@camera.up) / nearness,
  }
}

// Returns the unit line of sight that lands on a spot.
pub fn Lens.unproject(self, spot: Spot) -> Vector {
  (x, y) = ((spot.x - @middle.x) / @scale, (@middle.y - spot.y) / @scale)
  squared = x * x + y * y
  (@camera.right() * (2.0 * x) + @camera.up * (2.0 * y) + @camera.forward * (1.0 - squared))
    * (1.0 / (1.0 + squared))
}

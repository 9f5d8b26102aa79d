// The dome, its seats and its obstructions. Room coordinates are in meters from the center of the
// dome's sphere: x is to the audience's right, y is toward the front and z is up.
import csv
import json { Json }
import ./astronomy { Place }
import ./geometry { Matrix, Vector, direction, rotate, rotation, vector, x_axis, z_axis }
import ./input { Mistake, mistake_at }
import ./names { seat_key }
import ./obstruction { Extent, Meters, Obstruction }

pub type Acute = F64 where 0.0 <= it <= 90.0, "must be in degrees, from 0 to 90"
pub type Turn = F64 where 0.0 <= it <= 180.0, "must be in degrees, from 0 to 180"
pub type Bearing = F64 where -360.0 <= it <= 360.0, "must be in degrees, from -360 to 360"

// How far a head can comfortably move from where the seat rests it.
pub data Neck { turn: Turn, up: Acute, down: Acute }

// A hemisphere that's tipped down at the front by `tilt`. `front` is the compass direction that the
// show begins with there, and `place` is where it begins on Earth.
pub data Dome {
  radius: Extent,
  tilt: Acute,
  front: Bearing = 180.0,
  place: Place,
  neck: Neck,
  obstructions: List<Obstruction> = [],
}

pub Dome is Json

// `facing` is clockwise from the front, and `recline` is how far above level a resting head looks.
pub data Seat { name: Text, eye: Vector, facing: Bearing, recline: Acute }

pub type Theater { pub readonly dome: Dome, pub readonly seats: List<Seat> }
  claim @seats.size > 0
  // The verdicts don't allow for the dome's own edge being in the way, so it mustn't be.
  claim every seat in @seats { @dome.covers(seat.eye) }

// The least room that a head needs between its eyes and the dome.
const headroom = 0.1

data SeatRow is csv.Csv {
  seat: input.Name,
  x: Meters,
  y: Meters,
  z: Meters,
  facing: Bearing?,
  recline: Acute?,
}

// Unknown fields are refused, since a misspelled "obstructions" would clear every sightline.
pub fn Dome.read(text: Str) -> Dome {
  json.decode_strict<Dome>(text) catch e { fail Mistake { message: "{e}" } }
}

// So are unknown columns, since a misspelled "recline" would sit everyone upright.
fn seat_rows(text: Str) -> List<(Int, SeatRow)> {
  input.rows<SeatRow>(text, ["facing", "recline"], is_strict: true)
}

pub fn Theater.read(take dome: Dome, seat_list: Str) -> Theater {
  // Each row becomes a seat, or else the file is refused. The dome keeps all of its obstructions.
  claim if succeeds and seat_rows(seat_list) returns rows { result.seats.size == rows.size }
  claim if succeeds { identical(result.dome, dome) }

  var seats = List<Seat>(), names = Set<Text>()
  for (line, row) in seat_rows(seat_list) {
    eye = vector(row.x, row.y, row.z)
    if not names.add(seat_key(row.seat)) {
      fail mistake_at(line, "seat {row.seat} is listed twice")
    }

    if not dome.covers(eye) {
      fail mistake_at(line, "seat {row.seat} isn't under the dome")
    }

    seats.push(Seat {
      name: row.seat,
      eye,
      facing: row.facing else 0.0,
      recline: row.recline else 0.0,
    })
  }

  if seats.is_empty() { fail Mistake { message: "there are no seats" } }
  Theater { dome, seats }
}

// Rounding mustn't refuse an obstruction that's just at the limit. This is in meters.
const rounding = 1e-9

// Fails if an obstruction is so far off that its lengths must be in the wrong unit. No part of a
// line of sight is farther from the center than its ends, so such a one can't block any.
pub fn Theater.check_obstructions(self) {
  var limit = 2.0 * @dome.radius
  for seat in @seats { limit = max(limit, seat.eye.length()) }
  if @dome.obstructions.first_where(thing => thing.distance() > limit + rounding) is some(stray) {
    fail Mistake {
      message: "the obstruction \"{stray.name}\" is far outside the dome. Lengths are in meters.",
    }
  }
}

// The direction from the dome's center to its top.
pub fn Dome.pole(self) -> Vector { direction(0.0, 90.0 - @tilt) }

// Whether an eye is inside the dome or below its opening, along its axis. From anywhere else, the
// dome's own edge could hide a part of it.
fn Dome.covers(self, eye: Vector) -> Bool {
  depth_below_rim = max(-eye.dot(@pole()), 0.0)
  (eye + @pole() * depth_below_rim).length() <= @radius - headroom
}

// Turns a direction in the sky (x east, y north, z up) into one in the room, when the compass
// direction `front` is at the front of the dome.
pub fn Dome.from_horizon(self, front: F64) -> Matrix {
  rotation(x_axis, -@tilt).times(rotation(z_axis, front))
}

// Turns a direction in the room into one as the seat has it, with y along the resting gaze.
pub fn Seat.from_room(self, v: Vector) -> Vector {
  rotate(rotate(v, z_axis, @facing), x_axis, -@recline)
}

// Returns the point of the dome that a unit line of sight from under it meets, or none if the line
// passes below the rim. Like a star's point, it's a unit vector from the center.
pub fn Dome.point_along(self, eye: Vector, line: Vector) -> Vector? {
  closest = -eye.dot(line)
  spare = @radius * @radius - (eye + line * closest).length_squared()
  if spare < 0.0 { return none }
  distance = closest + spare.sqrt()
  point = (eye + line * distance) * (1.0 / @radius)
  if distance > 0.0 and point.dot(@pole()) >= 0.0 { point } else { none }
}

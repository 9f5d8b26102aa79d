// Where the stars are for a place and a time. The formulas are from Meeus, Astronomical Algorithms,
// chapters 12, 13 and 21. Refraction, nutation and the stars' own motions are left out.
import json { Json }
import ./geometry { Matrix, Vector, cos, rotation, sin, vector, x_axis, y_axis, z_axis }

pub type Latitude = F64 where -90.0 <= it <= 90.0, "must be from -90 to 90"
pub type Longitude = F64 where -180.0 <= it <= 180.0, "must be from -180 to 180"

// North and east are positive.
pub data Place { latitude: Latitude, longitude: Longitude }

pub Place is Json

// Noon on 1 January 2000, the date that star lists give positions for.
const j2000 = Moment.from_ms(946_728_000_000)

// Returns the unit vector toward a position in a star list.
pub fn celestial(ra_hours: F64, dec: F64) -> Vector {
  ra = ra_hours * 15.0
  vector(cos(ra) * cos(dec), sin(ra) * cos(dec), sin(dec))
}

fn days_since_j2000(time: Moment) -> F64 { (time - j2000).float_seconds() / 86_400.0 }

// The right ascension that's on the meridian of Greenwich, in degrees.
fn sidereal_angle(time: Moment) -> F64 {
  days = days_since_j2000(time)
  t = days / 36_525.0
  angle = 280.46061837 + 360.98564736629 * days + t * t * (0.000387933 - t / 38_710_000.0)
  angle.floor_mod(360.0)
}

// Carries a position from the equator of 2000 to the equator of the date.
fn precession(time: Moment) -> Matrix {
  t = days_since_j2000(time) / 36_525.0
  zeta = t * (2306.2181 + t * (0.30188 + t * 0.017998)) / 3600.0
  z = t * (2306.2181 + t * (1.09468 + t * 0.018203)) / 3600.0
  theta = t * (2004.3109 - t * (0.42665 + t * 0.041833)) / 3600.0
  rotation(z_axis, z).times(rotation(y_axis, -theta)).times(rotation(z_axis, zeta))
}

// Turns a `celestial` vector into one whose x is east, y is north and z is up, so that its bearing
// is the azimuth and its elevation is the altitude.
pub fn to_horizon(place: Place, time: Moment) -> Matrix {
  meridian_to_south = rotation(z_axis, -90.0 - sidereal_angle(time) - place.longitude)
  pole_to_latitude = rotation(x_axis, place.latitude - 90.0)
  pole_to_latitude.times(meridian_to_south).times(precession(time))
}

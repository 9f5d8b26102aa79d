// Where the stars and the Sun are for a place and a time. The formulas are from Meeus, Astronomical
// Algorithms, chapters 12, 13, 21 and 25. Refraction, nutation and the stars' own motions are left
// out.
import json { Json }
import ./geometry { Matrix, Vector, angles_of, cos, rotation, sin, vector, x_axis, y_axis, z_axis }

pub type Latitude = F64 where -90.0 <= it <= 90.0, "must be from -90 to 90"
pub type Longitude = F64 where -180.0 <= it <= 180.0, "must be from -180 to 180"

// North and east are positive.
pub data Place { latitude: Latitude, longitude: Longitude }

pub Place is Json

// Noon on 1 January 2000, the date that star lists give positions for.
const j2000 = Moment.from_ms(946_728_000_000)

// Returns the unit vector toward a position in a star list.
pub fn celestial(ra_hours: F64, dec: F64) -> Vector {
  ra = ra_hours * 15.0
  vector(cos(ra) * cos(dec), sin(ra) * cos(dec), sin(dec))
}

fn days_since_j2000(time: Moment) -> F64 { (time - j2000).float_seconds() / 86_400.0 }

// The right ascension that's on the meridian of Greenwich, in degrees.
fn sidereal_angle(time: Moment) -> F64 {
  days = days_since_j2000(time)
  t = days / 36_525.0
  angle = 280.46061837 + 360.98564736629 * days + t * t * (0.000387933 - t / 38_710_000.0)
  angle.floor_mod(360.0)
}

// Carries a position from the equator of 2000 to the equator of the date.
fn precession(time: Moment) -> Matrix {
  t = days_since_j2000(time) / 36_525.0
  zeta = t * (2306.2181 + t * (0.30188 + t * 0.017998)) / 3600.0
  z = t * (2306.2181 + t * (1.09468 + t * 0.018203)) / 3600.0
  theta = t * (2004.3109 - t * (0.42665 + t * 0.041833)) / 3600.0
  rotation(z_axis, z).times(rotation(y_axis, -theta)).times(rotation(z_axis, zeta))
}

// Turns a `celestial` vector into one whose x is east, y is north and z is up, so that its bearing
// is the azimuth and its elevation is the altitude.
pub fn to_horizon(place: Place, time: Moment) -> Matrix {
  equator_to_horizon(place, time).times(precession(time))
}

// The same, for a position on the equator of the date.
fn equator_to_horizon(place: Place, time: Moment) -> Matrix {
  meridian_to_south = rotation(z_axis, -90.0 - sidereal_angle(time) - place.longitude)
  pole_to_latitude = rotation(x_axis, place.latitude - 90.0)
  pole_to_latitude.times(meridian_to_south)
}

// The unit vector toward the Sun, on the equator of the date.
fn sun(time: Moment) -> Vector {
  t = days_since_j2000(time) / 36_525.0
  mean_longitude = 280.46646 + t * (36_000.76983 + t * 0.0003032)
  anomaly = 357.52911 + t * (35_999.05029 - t * 0.0001537)
  lead = (1.914602 - t * 0.004817) * sin(anomaly) + 0.019993 * sin(2.0 * anomaly)
  aberration = 0.00569
  longitude = mean_longitude + lead - aberration
  obliquity = 23.439291 - t * 0.0130042
  vector(cos(longitude), sin(longitude) * cos(obliquity), sin(longitude) * sin(obliquity))
}

fn sun_altitude(place: Place, time: Moment) -> F64 {
  angles_of(equator_to_horizon(place, time).apply(sun(time))).elevation
}

const highest_sun_in_the_dark = -12.0

pub fn is_dark(place: Place, time: Moment) -> Bool {
  sun_altitude(place, time) <= highest_sun_in_the_dark
}

import time
import ./geometry { angle_between, angles_of, direction }

fn at(text: Str) -> Moment { time.parse(text) else panic("that's a time") }

test "sidereal time matches Meeus's example 12.b" {
  expect (sidereal_angle(at("1987-04-10T19:21:00Z")) - 128.7378734).abs() < 1e-5
}

test "precession matches Meeus's example 21.b" {
  moved = precession(at("2028-11-13T04:33:36Z")).apply(celestial(41.054063 / 15.0, 49.227750))
  expect angle_between(moved, celestial(41.547214 / 15.0, 49.348483)) < 1e-5
}

test "Venus over Washington matches Meeus's example 13.b" {
  when = at("1987-04-10T19:21:00Z")
  of_date = celestial(347.3193375 / 15.0, -6.719892)
  listed = precession(when).transpose().apply(of_date)
  seen = to_horizon(Place { latitude: 38.921389, longitude: -77.065556 }, when).apply(listed)
  expect angle_between(seen, direction(248.0337, 15.1249)) < 0.002
}

test "Polaris stays north, as high as the latitude" (minutes: u16) {
  when = at("2027-01-07T00:00:00Z") + 1m * Int(minutes)
  horizon = to_horizon(Place { latitude: 40.0, longitude: -74.0 }, when)
  expect angle_between(horizon.apply(celestial(2.5303, 89.264)), direction(0.0, 40.0)) < 0.7
}

test "from Sydney, Sirius passes north of the zenith on a January night" {
  sydney = Place { latitude: -33.87, longitude: 151.21 }
  seen = angles_of(to_horizon(sydney, at("2027-01-07T13:34:00Z")).apply(celestial(6.7525, -16.716)))
  expect seen.bearing.abs() < 3.0 and (seen.elevation - 72.9).abs() < 0.1
}

test "the sky is never mirrored or stretched" (place: Place, days: i16) {
  expect (to_horizon(place, j2000 + 24h * Int(days)).determinant() - 1.0).abs() < 1e-9
}

test "the Sun matches Meeus's example 25.b" {
  expect angle_between(sun(at("1992-10-13T00:00:00Z")), celestial(13.225208, -7.783872)) < 0.01
}

test "the Sun is where the almanacs have it at equinoxes and solstices" {
  (when, ra, dec) = each(
    ("1950-03-21T04:35:00Z", 0.0, 0.0),
    ("1962-06-21T21:24:00Z", 6.0, 23.44),
    ("2000-09-22T17:27:00Z", 12.0, 0.0),
    ("2020-12-21T10:02:00Z", 18.0, -23.44),
    ("2050-03-20T10:20:00Z", 0.0, 0.0),
  )
  expect angle_between(sun(at(when)), celestial(ra, dec)) < 0.02
}

// The Astronomical Almanac's short formula, which is good to 0.01° from 1950 to 2050. It goes by
// the equation of time, and not by sidereal time.
fn plain_sun_altitude(place: Place, when: Moment) -> F64 {
  days = (when - at("2000-01-01T12:00:00Z")).float_seconds() / 86_400.0
  (mean, anomaly) = (280.460 + 0.9856474 * days, 357.528 + 0.9856003 * days)
  along = mean + 1.915 * sin(anomaly) + 0.020 * sin(2.0 * anomaly)
  tilt = 23.439 - 0.0000004 * days
  ra = (cos(tilt) * sin(along)).atan2(cos(along)).to_degrees()
  dec = (sin(tilt) * sin(along)).asin().to_degrees()
  hour_angle = 360.0 * days + place.longitude + mean - ra
  height = sin(dec) * sin(place.latitude) + cos(dec) * cos(place.latitude) * cos(hour_angle)
  height.clamp(-1.0, 1.0).asin().to_degrees()
}

test "from 1950 to 2050, it's dark just when the Sun is 12° down" (place: Place, minutes: u32) {
  for year in 1950..=2050 {
    when = at("{year}-01-01T00:00:00Z") + 1m * ((Int(minutes) + year * 7919) % 525_600)
    wanted = plain_sun_altitude(place, when)
    expect (sun_altitude(place, when) - wanted).abs() < 0.02
    if (wanted + 12.0).abs() > 0.02 { expect is_dark(place, when) == (wanted < -12.0) }
  }
}

test "at Greenwich on 7 January, it's dark from about 17:30" {
  greenwich = Place { latitude: 51.48, longitude: 0.0 }
  expect not is_dark(greenwich, at("2027-01-07T17:29:00Z"))
  expect is_dark(greenwich, at("2027-01-07T17:32:00Z"))
}

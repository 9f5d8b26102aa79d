import time
import ./geometry { angle_between, angles_of, direction }

fn at(text: Str) -> Moment { time.parse(text) else panic("that's a time") }

test "sidereal time matches Meeus's example 12.b" {
  expect (sidereal_angle(at("1987-04-10T19:21:00Z")) - 128.7378734).abs() < 1e-5
}

test "precession matches Meeus's example 21.b" {
  moved = precession(at("2028-11-13T04:33:36Z")).apply(celestial(41.054063 / 15.0, 49.227750))
  expect angle_between(moved, celestial(41.547214 / 15.0, 49.348483)) < 1e-5
}

test "Venus over Washington matches Meeus's example 13.b" {
  when = at("1987-04-10T19:21:00Z")
  of_date = celestial(347.3193375 / 15.0, -6.719892)
  listed = precession(when).transpose().apply(of_date)
  seen = to_horizon(Place { latitude: 38.921389, longitude: -77.065556 }, when).apply(listed)
  expect angle_between(seen, direction(248.0337, 15.1249)) < 0.002
}

test "Polaris stays north, as high as the latitude" (minutes: u16) {
  when = at("2027-01-07T00:00:00Z") + 1m * Int(minutes)
  horizon = to_horizon(Place { latitude: 40.0, longitude: -74.0 }, when)
  expect angle_between(horizon.apply(celestial(2.5303, 89.264)), direction(0.0, 40.0)) < 0.7
}

test "from Sydney, Sirius passes north of the zenith on a January night" {
  sydney = Place { latitude: -33.87, longitude: 151.21 }
  seen = angles_of(to_horizon(sydney, at("2027-01-07T13:34:00Z")).apply(celestial(6.7525, -16.716)))
  expect seen.bearing.abs() < 3.0 and (seen.elevation - 72.9).abs() < 0.1
}

test "the sky is never mirrored or stretched" (place: Place, days: i16) {
  expect (to_horizon(place, j2000 + 24h * Int(days)).determinant() - 1.0).abs() < 1e-9
}

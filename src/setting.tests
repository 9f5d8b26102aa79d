fn time_read(text: Str) -> Text {
  london = zone.parse_posix("GMT0BST,M3.5.0/1,M10.5.0") else panic("that's a rule")
  moment = read_time(text, london, Moment.from_seconds(1_799_355_600)) catch e { return e.message }
  time_text(moment, london)
}

test "a place is read with signs or with letters" {
  text = each("40.7,-74", " 40.7 , -74 ", "40.7n 74w", "40.70°N 74.00°W")
  expect read_place(text) == Place { latitude: 40.7, longitude: -74.0 }
  expect place_text(read_place("33.87S 151.21E")) == "33.87°S 151.21°E"
}

test "a place that's unclear or off the globe is refused" {
  text =
    each("", "London", "40", "1 2 3", "74W 40N", "-40S 74W", "91 0", "0 181", "nan 0", "1e999 0")
  expect read_place(text) fails Mistake { .. }
}

test "minutes of arc aren't taken for more digits of the degrees" {
  expect read_place("51.5N 0°07W") fails Mistake { .. }
}

fn angle_read(text: Str, is_latitude: Bool) -> F64? {
  place = read_place(if is_latitude { "{text} 1" } else { "1 {text}" }) catch _ { return none }
  if is_latitude { place.latitude } else { place.longitude }
}

test "an angle in degrees and minutes is read rightly, or refused" {
  (degrees, minutes) = (each(0, 5, 51), each(0, 7, 30))
  angle = "{degrees}{each("°", "° ", ":", " ")}{minutes.zero_pad(each(1, 2))}{each("", "'", "°")}"
  (letters, sign) = each((("N", "E"), 1.0), (("S", "W"), -1.0), (("", ""), 1.0))
  is_latitude = each(false, true)
  letter = if is_latitude { letters.0 } else { letters.1 }
  found = angle_read("{angle}{letter}", is_latitude)
  expect found.map(read => read.is_near(sign * (F64(degrees) + F64(minutes) / 60.0), 1e-9))
    else true

  // Without its minutes, it has to be read.
  expect angle_read("{degrees}°{letter}", is_latitude) == sign * F64(degrees)
}

test "the part of a time that's left out stays as it was" {
  expect time_read("19:30") == "2027-01-07 19:30 GMT"
  expect time_read("9:30") == "2027-01-07 09:30 GMT"
  expect time_read("2027-07-01") == "2027-07-01 21:00 BST"
  expect time_read(" 2027-07-01  03:00 ") == "2027-07-01 03:00 BST"
  expect time_read("2027-01-07 21:00+11:00") == "2027-01-07 10:00 GMT"
}

test "a time that the clocks repeat is the first, and one that they skip is refused" {
  expect time_read("2027-10-31 01:30") == "2027-10-31 01:30 BST"
  expect time_read("2027-03-28 01:30") == "the clocks skip that time"
}

test "a show's start and end aren't taken for a time and an offset" {
  expect time_read("2027-01-07 21:30-22:00") == "no clocks are that far from UTC"
}

test "an hour of one digit can follow a date" {
  expect time_read("2027-01-07 9:30") == "2027-01-07 09:30 GMT"
}

test "a time of day means the same after a date as by itself" {
  clock = "{each(0..24).zero_pad(each(1, 2))}:{each("00", "30")}"
  expect time_read("2027-01-07 {clock}") == time_read(clock)
}

test "an offset is read just if some clocks have it" {
  hours = each(-23..=23)
  offset = "{if hours < 0 { "-" } else { "+" }}{hours.abs().zero_pad(2)}:00"
  expect time_read("2027-01-07 14:00{offset}")
    == if -12 <= hours <= 14 {
      time_text(Moment.from_seconds(1_799_330_400) - 1h * hours, Zone.new_utc())
        .replace("UTC", "GMT")
    } else {
      "no clocks are that far from UTC"
    }
}

test "a time that isn't one is refused" {
  expect time_read(each("", "tonight", "2130", "25:00", "2027-02-30")).starts_with("write a date")
  expect time_read(each("0000-01-01", "9999-12-31 23:59")) == "the year has to be from 1 to 9998"
}

test "an azimuth is named on either side of north" {
  expect azimuth_text(-0.2) == "N 0°" and azimuth_text(-10.0) == "N 350°"
  expect azimuth_text(135.0) == "SE 135°" and azimuth_text(-90.0) == "W 270°"
}

// Which sky is on the dome, and how the presenter writes a place and a time.
import json { Json }
import time
import zone { LocalTime, Zone }
import ./astronomy { Latitude, Longitude, Place }
import ./geometry { Angles, Matrix }
import ./input { Mistake }
import ./theater { Bearing, Dome }

// The years 1 to 9998, so that every time zone has a date for it.
const earliest = Moment.from_seconds(-62_135_596_800)
const latest = Moment.from_seconds(253_370_764_799)
pub type ShowTime = Moment where earliest <= it <= latest, "must be in the years 1 to 9998"

// `front` is the compass direction that's at the front of the dome.
pub data Setting { place: Place, time: ShowTime, front: Bearing }

pub Setting is Json

// Turns a position in the catalog into a point of the dome.
pub fn Setting.to_room(self, dome: Dome) -> Matrix {
  dome.from_horizon(@front).times(astronomy.to_horizon(@place, @time))
}

// Reads a latitude and a longitude, as in "40.7, -74" or "40.7°N 74°W".
pub fn read_place(text: Str) -> Place {
  plain = text.replace(",", " ").upper_ascii()
  if plain.words().list() is [north, east]
      and signed(north, "N", "S") is some(y)
      and signed(east, "E", "W") is some(x) {
    return Place {
      latitude: Latitude.of(y) else fail Mistake { message: "a latitude is from -90 to 90" },
      longitude: Longitude.of(x) else fail Mistake { message: "a longitude is from -180 to 180" },
    }
  }

  fail Mistake { message: "write a latitude and a longitude, such as 40.7N 74W" }
}

fn signed(word: Str, positive: Str, negative: Str) -> F64? {
  if word.starts_with("-") { return read_degrees(word) }
  if word.strip_suffix(negative) is some(digits) { return -(try read_degrees(digits)) }
  read_degrees(word.trim_suffix(positive))
}

fn read_degrees(text: Str) -> F64? { text.trim_suffix("°").to_float() }

pub fn place_text(place: Place) -> Text {
  north = if place.latitude < 0.0 { "S" } else { "N" }
  east = if place.longitude < 0.0 { "W" } else { "E" }
  "{place.latitude.abs().to_fixed(2)}°{north} {place.longitude.abs().to_fixed(2)}°{east}"
}

// Reads a date, a time of day or both, on the clocks of `clocks` unless it ends in an offset from
// UTC. The part that's left out stays as it is at `current`.
pub fn read_time(text: Str, clocks: Zone, current: Moment) -> ShowTime {
  // ISO 8601 needs two digits for the hour.
  written =
    text.words().map(word => if word.find(':') == 1 { "0{word}" } else { "{word}" }).join("T")
  shown = clocks.to_local(current)
  result = if time.Date.parse(written) is some(date) {
    clocks.to_moment(LocalTime { ..shown, date })
  } else if zone.parse("%H:%M", written) is some(parsed) {
    clocks.to_moment(LocalTime { ..shown, time: parsed.local_time().time })
  } else if written.contains(":") and zone.parse_iso8601(written) is some(parsed) {
    // Otherwise the end of a span such as 21:30-22:00 would be taken for an offset.
    if parsed.offset is some(seconds) and not (-12h <= Duration.from_seconds(seconds) <= 14h) {
      fail Mistake { message: "no clocks are that far from UTC" }
    }

    parsed.moment_in(clocks)
  } else {
    fail Mistake { message: "write a date, a time or both, such as 2027-01-07 21:30" }
  }

  match result {
    :unique(moment) | :ambiguous(moment, _) => ShowTime.of(moment)
      else fail Mistake { message: "the year has to be from 1 to 9998" }
    :skipped(_, _) => fail Mistake { message: "the clocks skip that time" }
  }
}

pub fn time_text(moment: Moment, clocks: Zone) -> Text {
  clocks.format("%Y-%m-%d %H:%M %Z", moment)
}

const compass_points = [
  "N", "NNE", "NE", "ENE", "E", "ESE", "SE", "SSE", "S", "SSW", "SW", "WSW", "W", "WNW", "NW",
  "NNW",
]

// Writes a compass direction, as in "SE 135°".
pub fn azimuth_text(azimuth: F64) -> Text {
  degrees = (azimuth.round().to_int() else panic("an azimuth is finite")).floor_mod(360)
  "{compass_points[(degrees * 16 + 180) / 360 % 16]} {degrees}°"
}

// Writes where something is in the sky, as in "SE 135°, 40° up".
pub fn position_text(angles: Angles) -> Text {
  side = if angles.elevation < 0.0 { "below" } else { "up" }
  "{azimuth_text(angles.bearing)}, {angles.elevation.abs().to_fixed(0)}° {side}"
}

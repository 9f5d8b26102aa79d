// How the whole audience sees an object.
import ./geometry { Arc, Vector }
import ./sightline { Category, Sight }
import ./theater { Theater }

// Returns the sight from each seat, in the order of the seats.
pub fn survey(theater: Theater, points: [Vector], arcs: [Arc] = []) -> List<Sight> {
  require points.size > 0

  claim result.size == theater.seats.size
  claim every i, seat in theater.seats {
    identical(result[i], sightline.sight(theater.dome, seat, points, arcs))
  }

  theater.seats.map(seat => sightline.sight(theater.dome, seat, points, arcs))
}

pub data Count { seats: Size, comfortable: Size }

// Counts the seats of one category.
pub fn count(sights: [Sight], category: Category) -> Count {
  claim result.seats == sights.count(sight => sight.category == category)
  claim result.comfortable
    == sights.count(sight => sight.category == category and sight.trouble is none)
  claim result.comfortable <= result.seats

  Count {
    seats: sights.count(sight => sight.category == category),
    comfortable: sights.count(sight => sight.category == category and sight.is_comfortable()),
  }
}

// Counts the whole audience.
pub fn total(sights: [Sight]) -> Count {
  claim result.seats == sights.size
  claim result.comfortable == sights.count(sight => sight.trouble is none)

  // The presenter is never told that everyone is comfortable while someone has trouble.
  claim (result.comfortable == result.seats) == every sight in sights { sight.trouble is none }

  Count { seats: sights.size, comfortable: sights.count(sight => sight.is_comfortable()) }
}

// No seat is left out of the four counts, and none is in two of them.
pub proof fn every_seat_is_counted_once(sights: [Sight]) {
  claim count(sights, :ahead).seats
      + count(sights, :overhead).seats
      + count(sights, :behind).seats
      + count(sights, :hidden).seats
    == sights.size
  claim count(sights, :ahead).comfortable
      + count(sights, :overhead).comfortable
      + count(sights, :behind).comfortable
      + count(sights, :hidden).comfortable
    == total(sights).comfortable
}

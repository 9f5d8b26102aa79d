// The fronts that the presenter can turn a sky to, and how many seats each makes comfortable.
import cores
import ./app { App }
import ./theater { Bearing }
import ./tour { Stop }

// How many degrees `[` and `]` turn the sky.
pub const step = 15

// How many degrees from the present front those keys can reach, the nearer first, and then the one
// in `]`'s direction.
const offsets: List<Int> =
  List.filled_by(360 / step, i => 180 - i * step).sorted_by(offset => offset.abs())

// Fronts are compared in these parts of a degree, since floats that were reached by different keys
// can differ in their last digits.
const parts = 1_000_000_000
const full_circle = 360 * parts

// A front as a direction, in parts of a degree clockwise from north, so that -90 is 270.
pub fn heading(front: Bearing) -> Int {
  ((front * F64(parts)).round().to_int() else panic("a bearing is finite")).floor_mod(full_circle)
}

// Reoffsets a bearing from 0 up to 360.
fn offset_by(front: Bearing, degrees: Int) -> Bearing {
  F64((heading(front) + degrees * parts).floor_mod(full_circle)) / F64(parts)
}

// `change` is the parts of a degree from the present front, the shorter way round, and `count` is
// the comfortable seats.
pub data Choice { front: Bearing, change: Int, count: Size }

pub spec fn Choice.is_true_of(self, app: App, stop: Stop) -> Bool {
  @count == app.true_count(stop.with_front(@front))
}

// A stop that already faces the wanted way keeps its front as it's written.
fn try_front(app: App, stop: Stop, wanted: Bearing) -> Choice {
  claim result.is_true_of(app, stop) and heading(result.front) == heading(wanted)

  apart = (heading(wanted) - heading(stop.setting.front)).abs()
  front = if apart == 0 { stop.setting.front } else { wanted }
  count = app.comfortable_at(stop.with_front(front))
  Choice { front, change: min(apart, full_circle - apart), count }
}

// Tries each front for a stop. Its own comes first, and the rest are in the order that breaks ties.
pub fn choices(app: App, stop: Stop) -> List<Choice> {
  claim result.size == 24 and identical(result[0].front, stop.setting.front)
  claim every choice in result { choice.is_true_of(app, stop) }

  own = stop.setting.front
  cores.map(
    offsets,
    offset => try_front(app, stop, if offset == 0 { own } else { offset_by(own, offset) }),
  )
}

// Tries each of the first stop's fronts on the whole tour. For each, it reoffsets a choice per
// stop.
pub fn shared_choices(app: App) -> List<List<Choice>> {
  require not app.tour.stops.is_empty()

  claim result.size == 24
  claim every by_stop in result {
    by_stop.size == app.tour.stops.size and every i, stop in app.tour.stops {
      by_stop[i].is_true_of(app, stop) and heading(by_stop[i].front) == heading(by_stop[0].front)
    }
  }

  cores.map(offsets, offset => {
    front = offset_by(app.tour.stops[0].setting.front, offset)
    app.tour.stops.map(stop => try_front(app, stop, front))
  })
}

// Reoffsets the first of the choices with the highest count.
pub fn best(choices: [Choice]) -> Choice {
  claim any choice in choices { identical(choice, result) }
  claim every choice in choices { choice.count <= result.count }

  choices.max_by(choice => choice.count) else panic("there's always a front")
}

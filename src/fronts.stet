// The fronts that the presenter can turn a sky to, and how many seats each makes comfortable.
import cores
import ./app { App }
import ./theater { Bearing }
import ./tour { Stop }

// How many degrees `[` and `]` turn the sky.
pub const step = 15

// Every turn that those keys reach, the smaller first, and then the one in `]`'s direction.
const turns: List<Int> =
  List.filled_by(360 / step, i => 180 - i * step).sorted_by(turn => turn.abs())

// Fronts are compared in these parts of a degree, since floats that were reached by different keys
// can differ in their last digits.
const parts = 1_000_000_000
const full_circle = 360 * parts

// A front as a direction, in parts of a degree clockwise from north, so that -90 is 270.
pub fn heading(front: Bearing) -> Int {
  ((front * F64(parts)).round().to_int() else panic("a bearing is finite")).floor_mod(full_circle)
}

// Returns a bearing from 0 up to 360.
fn turned(front: Bearing, degrees: Int) -> Bearing {
  F64((heading(front) + degrees * parts).floor_mod(full_circle)) / F64(parts)
}

// `change` is the parts of a degree from the present front, the shorter way round, and `count` is
// the comfortable seats.
pub data Choice { front: Bearing, change: Int, count: Size }

pub spec fn Choice.is_true_of(self, app: App, stop: Stop) -> Bool {
  @count == app.true_count(stop.with_front(@front))
}

// A stop that already faces the wanted way keeps its front as it's written.
fn try_front(app: App, stop: Stop, wanted: Bearing) -> Choice {
  claim result.is_true_of(app, stop) and heading(result.front) == heading(wanted)

  apart = (heading(wanted) - heading(stop.setting.front)).abs()
  front = if apart == 0 { stop.setting.front } else { wanted }
  count = app.comfortable_at(stop.with_front(front))
  Choice { front, change: min(apart, full_circle - apart), count }
}

// Tries each front for a stop. Its own comes first, and the rest are in the order that breaks ties.
pub fn choices(app: App, stop: Stop) -> List<Choice> {
  claim result.size == 24 and identical(result[0].front, stop.setting.front)
  claim every choice in result { choice.is_true_of(app, stop) }

  own = stop.setting.front
  cores.map(turns, turn => try_front(app, stop, if turn == 0 { own } else { turned(own, turn) }))
}

// Tries each of the first stop's fronts on the whole tour. For each, it returns a choice per stop.
pub fn shared_choices(app: App) -> List<List<Choice>> {
  require not app.tour.stops.is_empty()

  claim result.size == 24
  claim every stops in result {
    stops.size == app.tour.stops.size and every i, stop in app.tour.stops {
      stops[i].is_true_of(app, stop) and heading(stops[i].front) == heading(stops[0].front)
    }
  }

  cores.map(turns, turn => {
    front = turned(app.tour.stops[0].setting.front, turn)
    app.tour.stops.map(stop => try_front(app, stop, front))
  })
}

// Returns the first of the choices with the highest count.
pub fn best(choices: [Choice]) -> Choice {
  claim any choice in choices { identical(choice, result) }
  claim every choice in choices { choice.count <= result.count }

  choices.max_by(choice => choice.count) else panic("there's always a front")
}

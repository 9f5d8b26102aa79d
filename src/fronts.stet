// The fronts that the presenter can turn a sky to, and how many seats each makes comfortable.
import cores
import ./app { App }
import ./theater { Bearing }
import ./tour { Stop }

// How many degrees `[` and `]` turn the sky.
pub const step = 15

// Every turn that those keys reach, the smaller first, and then the one in `]`'s direction.
const turns: List<Int> =
  List.filled_by(360 / step, i => 180 - i * step).sorted_by(turn => turn.abs())

// Fronts are compared in these parts of a degree, since floats that were reached by different keys
// can differ in their last digits.
const parts = 1_000_000_000
const full_circle = 360 * parts

// A front as a direction, in parts of a degree clockwise from north, so that -90 is 270.
pub fn heading(front: Bearing) -> Int {
  ((front * F64(parts)).round().to_int() else panic("a bearing is finite")).floor_mod(full_circle)
}

fn turned(front: Bearing, degrees: Int) -> Bearing {
  if degrees == 0 { return front }
  F64((heading(front) + degrees * parts).floor_mod(full_circle)) / F64(parts)
}

// `change` is the degrees from the present front, the shorter way round, and `count` is the
// comfortable seats.
pub data Choice { front: Bearing, change: Int, count: Size }

pub spec fn Choice.is_true_of(self, app: App, stop: Stop) -> Bool {
  @count == app.true_count(stop.with_front(@front))
}

// Tries each front for a stop. Its own comes first, and the rest are in the order that breaks ties.
pub fn choices(app: App, stop: Stop) -> List<Choice> {
  claim result.size == 24 and identical(result[0].front, stop.setting.front)
  claim every choice in result { choice.is_true_of(app, stop) }

  cores.map(turns, turn => {
    front = turned(stop.setting.front, turn)
    Choice { front, change: turn.abs(), count: app.comfortable_at(stop.with_front(front)) }
  })
}

// Returns the first of the choices with the highest count.
pub fn best(choices: [Choice]) -> Choice {
  claim any choice in choices { identical(choice, result) }
  claim every choice in choices { choice.count <= result.count }

  choices.max_by(choice => choice.count) else panic("there's always a front")
}

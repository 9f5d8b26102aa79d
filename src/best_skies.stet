// The best front for an object at each hour around the present one.
import ./app { App }
import ./astronomy
import ./fronts
import ./search { Object }
import ./setting { Setting, ShowTime }
import ./tour { Stop }

const hours_each_way = 6

// One hour's best sky, and how good it is. `hours` is how far it is after the present time, and
// `count` is the comfortable seats.
pub data Candidate { hours: Int, setting: Setting, count: Size, is_dark: Bool }

// Returns them in order of time, without any that's beyond the calendar's ends.
pub fn find(app: App, object: Object) -> List<Candidate> {
  claim every found in result {
    found.count == app.true_count(Stop { object, setting: found.setting })
  }

  var candidates = List<Candidate>()
  for hours in -hours_each_way..=hours_each_way {
    time = ShowTime.of(app.setting.time + 1h * hours) else continue
    stop = Stop { object, setting: Setting { ..app.setting, time } }
    best = fronts.best(fronts.choices(app, stop))
    candidates.push(Candidate {
      hours,
      setting: stop.with_front(best.front).setting,
      count: best.count,
      is_dark: astronomy.is_dark(app.setting.place, time),
    })
  }

  candidates
}

pub fn Candidate.is_worth_showing(self) -> Bool { @is_dark and @count > 0 }

// Returns the position of the dark one with the highest count, the nearest and then the earlier of
// equals. If none is worth showing, they're all equal, so that's the present one.
pub fn suggested(candidates: [Candidate]) -> Size {
  candidates.find_max_by(found => (if found.is_dark { found.count } else { 0 }, -found.hours.abs()))
    else panic("the present time is always listed")
}

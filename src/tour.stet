// The show that's being planned: a list of objects, each with the sky that it's shown in.
import ./search { Object }
import ./setting { Setting }
import ./theater { Bearing }

pub data Stop { object: Object, setting: Setting }

pub fn Stop.with_front(self, front: Bearing) -> Stop {
  claim result.object == @object and result.setting.time == @setting.time
  claim identical(result.setting.place, @setting.place) and identical(result.setting.front, front)

  Stop { ..self, setting: Setting { ..@setting, front } }
}

// `current` is the stop that was last added or visited.
pub type Tour { pub readonly stops: List<Stop> = [], pub readonly current: Size? = none }
  claim if @current is some(at) { at < @stops.size }

pub fn Tour.new(take stops: List<Stop> = []) -> Tour { Tour { stops } }

spec fn Tour.current_stop(self) -> Stop? {
  if @current is some(at) { @stops[at] } else { none }
}

// Adds a stop at the end. Pressing the key twice doesn't add it twice.
pub fn Tour.add(edit self, stop: Stop) {
  if @stops.last() != stop { @stops.push(stop) }
  @current = @stops.size - 1
}

pub fn Tour.remove(edit self, at: Size) {
  require at < @stops.size

  claim if at != (old self).current { identical(@current_stop(), (old self).current_stop()) }

  _ = @stops.remove(at)
  @current = none
}

pub fn Tour.swap(edit self, a: Size, b: Size) {
  require a < @stops.size, b < @stops.size

  claim identical(@current_stop(), (old self).current_stop())

  @stops.swap(a, b)
  @current = none
}

// Gives each stop a front.
pub fn Tour.set_fronts(edit self, fronts: [Bearing]) {
  require fronts.size == @stops.size

  @stops = List.filled_by(fronts.size, i => @stops[i].with_front(fronts[i]))
}

// Makes a stop the current one and returns it, or returns none if there's no such stop.
pub fn Tour.visit(edit self, at: Int) -> Stop? {
  stop = try @stops.get(at)
  @current = at
  stop
}

// The show that's being planned: a list of objects, each with the sky that it's shown in.
import ./search { Object }
import ./setting { Setting }
import ./theater { Bearing }

pub data Stop { object: Object, setting: Setting }

pub fn Stop.with_front(self, front: Bearing) -> Stop {
  claim result.object == @object and result.setting.time == @setting.time
  claim identical(result.setting.place, @setting.place) and identical(result.setting.front, front)

  Stop { ..self, setting: Setting { ..@setting, front } }
}

// Where she is in the tour: on the stop that was last added or visited, or in the gap that it left.
// A gap holds the number of stops before it.
type Progress = not_started | on(Size) | gap(Size)

pub type Tour { pub readonly stops: List<Stop> = [], progress: Progress = :not_started }
  claim if @progress is :on(at) { at < @stops.size }
  claim if @progress is :gap(before) { before <= @stops.size }

pub fn Tour.new(take stops: List<Stop> = []) -> Tour { Tour { stops } }

pub fn Tour.current(self) -> Size? {
  if @progress is :on(at) { at } else { none }
}

spec fn Tour.current_stop(self) -> Stop? {
  if @current() is some(at) { @stops[at] } else { none }
}

// The positions after and before her place, where there may be no stop. Until she has started, both
// are the first.
pub fn Tour.next(self) -> Int {
  match @progress {
    :not_started => 0
    :on(at) => at + 1
    :gap(before) => before
  }
}

pub fn Tour.previous(self) -> Int {
  match @progress {
    :not_started => 0
    :on(at) | :gap(at) => at - 1
  }
}

// Adds a stop at the end. Pressing the key twice doesn't add it twice.
pub fn Tour.add(edit self, stop: Stop) {
  if @stops.last() != stop { @stops.push(stop) }
  @progress = :on(@stops.size - 1)
}

pub fn Tour.remove(edit self, at: Size) {
  require at < @stops.size

  claim if at != (old self).current() { identical(@current_stop(), (old self).current_stop()) }

  _ = @stops.remove(at)
  @progress = match @progress {
    :on(current) if current == at => :gap(at)
    :on(current) if current > at => :on(current - 1)
    :gap(before) if before > at => :gap(before - 1)
    else => @progress
  }
}

pub fn Tour.swap(edit self, a: Size, b: Size) {
  require a < @stops.size, b < @stops.size

  claim identical(@current_stop(), (old self).current_stop())

  @stops.swap(a, b)
  @progress = match @progress {
    :on(current) if current == a => :on(b)
    :on(current) if current == b => :on(a)
    else => @progress
  }
}

// Gives each stop a front.
pub fn Tour.set_fronts(edit self, fronts: [Bearing]) {
  require fronts.size == @stops.size

  @stops = List.filled_by(fronts.size, i => @stops[i].with_front(fronts[i]))
}

// Makes a stop the current one and returns it, or returns none if there's no such stop.
pub fn Tour.visit(edit self, at: Int) -> Stop? {
  stop = try @stops.get(at)
  @progress = :on(at)
  stop
}

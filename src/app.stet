// What the presenter is looking at, and what she can do to it. This knows nothing of the screen.
import zone { Zone }
import ./astronomy { Place }
import ./audience
import ./camera { Camera, Way, Zoom }
import ./catalog { Catalog }
import ./geometry { Angles, Arc, Matrix, Vector, angles_of, direction, z_axis }
import ./search { Object }
import ./seat_map
import ./setting { Setting, ShowTime }
import ./sightline { Sight, is_easy_to_follow, is_easy_to_see, is_in_sight }
import ./theater { Dome, Seat, Theater }
import ./tour { Stop, Tour }

// The state is copied for each key, so what's large is frozen. The camera is in room coordinates.
pub type App {
  pub readonly catalog: Frozen<Catalog>,
  pub readonly theater: Frozen<Theater>,
  pub readonly clocks: Frozen<Zone>,
  pub readonly setting: Setting,
  pub readonly camera: Camera,
  pub readonly zoom: Zoom = :whole_dome,
  pub readonly object: Object? = none,
  // The object stays in the middle as the sky moves, until she pans away.
  is_following: Bool = false,
  // A position in the theater's list of seats.
  pub readonly seat: Size = 0,
  // Whether the chart is the view from that seat.
  pub readonly is_seated: Bool = false,
  pub tour: Tour = Tour.new(),
}

const max_pan_step = 10.0

pub fn App.new(
  take catalog: Catalog,
  take theater: Theater,
  take clocks: Zone,
  setting: Setting,
) -> App {
  camera = Camera.toward(theater.dome.pole(), theater.dome.pole())
  App {
    catalog: Frozen.of(catalog),
    theater: Frozen.of(theater),
    clocks: Frozen.of(clocks),
    setting,
    camera,
  }
}

// Turns a position in the catalog into a point of the dome.
pub fn App.to_room(self) -> Matrix { @setting.to_room(@theater.dome) }

// Out of a seat, the chart is the view from the dome's center, where the sky has its true shape.
pub fn App.eye(self) -> Vector {
  if @is_seated { @theater.seats[@seat].eye } else { Vector.zero() }
}

// What's upright: the room from a seat, and otherwise the tilted sky.
fn App.vertical(self) -> Vector {
  if @is_seated { z_axis } else { @theater.dome.pole() }
}

// Points the camera along a line of sight, upright.
fn App.look_along(edit self, line: Vector) {
  facing = if @is_seated { @theater.seats[@seat].facing } else { 0.0 }
  @camera = Camera.toward(line, @vertical(), facing)
}

pub fn App.pan(edit self, way: Way) {
  @camera = @camera.panned(way, min(@zoom.field / 12.0, max_pan_step), @vertical())
  @is_following = false
}

pub fn App.zoom_in(edit self) { @zoom = @zoom.closer() }
pub fn App.zoom_out(edit self) { @zoom = @zoom.wider() }

pub fn App.turn_upright(edit self) { @look_along(@camera.forward) }

pub fn App.show_whole_dome(edit self) {
  @camera = Camera.toward(@theater.dome.pole(), @theater.dome.pole())
  (@zoom, @is_following, @is_seated) = (:whole_dome, false, false)
}

// Makes this the object whose sightlines are shown, and centers it.
pub fn App.choose(edit self, object: Object) {
  @object = object
  if @zoom.field > Zoom.field_90.field { @zoom = :field_90 }
  @center_object()
}

pub fn App.center_object(edit self) {
  point = @object_center() else return
  @look_along(sightline.line_of_sight(@theater.dome, @eye(), point))
  @is_following = true
}

pub fn App.object_center(self) -> Vector? { @to_room().apply((try @object).center(@catalog.value)) }

// How each seat sees the object, or nothing if none is chosen. It's never stored, so never stale.
pub fn App.sights(self) -> List<Sight> {
  claim match @object {
    some(object) => identical(result, @sights_at(Stop { object, setting: @setting }))
    none => result.is_empty()
  }

  @sights_at(Stop { object: @object else return [], setting: @setting })
}

// Whether all of a stop's object is unobstructed and within the neck angles, where the stop's own
// place, time and front put it.
spec fn is_comfortable_at(catalog: Catalog, dome: Dome, seat: Seat, stop: Stop) -> Bool {
  are_stars_easy(catalog, dome, seat, stop) and are_lines_easy(catalog, dome, seat, stop)
}

spec fn are_lines_easy(catalog: Catalog, dome: Dome, seat: Seat, stop: Stop) -> Bool {
  every i, figure in catalog.constellations {
    if stop.object == :constellation(i) {
      is_easy_between(dome, seat, stop, figure.center, figure.center)
        and every line in figure.lines {
          is_easy_between(
            dome,
            seat,
            stop,
            catalog.stars[line.0].position,
            catalog.stars[line.1].position,
          )
        }
    }
  }
}

spec fn is_easy_between(dome: Dome, seat: Seat, stop: Stop, from: Vector, to: Vector) -> Bool {
  is_easy_to_follow(dome, seat, Arc { from, to }.turned(stop.setting.to_room(dome)))
}

spec fn are_stars_easy(catalog: Catalog, dome: Dome, seat: Seat, stop: Stop) -> Bool {
  every i, star in catalog.stars {
    if stop.object.has_star(catalog, i) {
      is_easy_to_see(dome, seat, stop.setting.to_room(dome).apply(star.position))
    }
  }
}

spec fn is_hidden_at(catalog: Catalog, dome: Dome, seat: Seat, stop: Stop) -> Bool {
  every i, star in catalog.stars {
    if stop.object.has_star(catalog, i) {
      not is_in_sight(dome, seat.eye, stop.setting.to_room(dome).apply(star.position))
    }
  }
}

// How many seats are really comfortable at a stop.
pub spec fn App.true_count(self, stop: Stop) -> Int {
  @theater.seats.count(seat => is_comfortable_at(@catalog.value, @theater.dome, seat, stop))
}

pub fn App.sights_at(self, stop: Stop) -> List<Sight> {
  claim result.size == @theater.seats.size
  claim every i, seat in @theater.seats {
    result[i].is_comfortable() == is_comfortable_at(@catalog.value, @theater.dome, seat, stop)
  }

  claim every i, seat in @theater.seats {
    (result[i].category == :hidden) == is_hidden_at(@catalog.value, @theater.dome, seat, stop)
  }

  // The number that the presenter acts on is the number of seats that are really comfortable.
  claim audience.total(result).comfortable == @true_count(stop)

  to_room = stop.setting.to_room(@theater.dome)
  points = stop.object.positions(@catalog.value).map(position => to_room.apply(position))
  arcs = stop.object.arcs(@catalog.value).map(arc => arc.turned(to_room))

  prove every seat in @theater.seats {
    are_lines_easy(@catalog.value, @theater.dome, seat, stop)
      == every arc in arcs { is_easy_to_follow(@theater.dome, seat, arc) }
  }

  audience.survey(@theater.value, points, arcs)
}

// The panel's total of comfortable seats at a stop.
pub fn App.comfortable_at(self, stop: Stop) -> Size {
  claim result == @true_count(stop)

  audience.total(@sights_at(stop)).comfortable
}

pub fn App.choose_seat(edit self, seat: Size) {
  require seat < @theater.seats.size

  @seat = seat
  if @is_seated { @sit() }
}

// Looks from the seat at the object that's being followed, or else where the seat rests a head.
fn App.sit(edit self) {
  @is_seated = true
  if @is_following { return @center_object() }
  seat = @theater.seats[@seat]
  @look_along(direction(seat.facing, seat.recline))
}

pub fn App.toggle_seat_view(edit self) {
  if not @is_seated {
    if @zoom == :whole_dome { @zoom_in() }
    return @sit()
  }

  @is_seated = false
  if @is_following { @center_object() } else { @turn_upright() }
}

pub fn App.move_seat(edit self, way: Way) {
  @choose_seat(seat_map.neighbor(@theater.seats, @seat, way))
}

// Returns the azimuth and the altitude of a point of the dome.
pub fn App.in_sky(self, point: Vector) -> Angles {
  angles_of(@theater.dome.from_horizon(@setting.front).transpose().apply(point))
}

fn App.change_setting(edit self, setting: Setting) {
  @setting = setting
  if @is_following { @center_object() }
}

pub fn App.set_place(edit self, place: Place) { @change_setting(Setting { ..@setting, place }) }
pub fn App.set_time(edit self, time: ShowTime) { @change_setting(Setting { ..@setting, time }) }

// Changes the sky, and centers the object in it.
pub fn App.go_to(edit self, setting: Setting) {
  // So the panel then counts the same object in just that sky, and the tour is as it was.
  claim identical(self, App { ..old self, setting, camera: @camera, is_following: @is_following })

  @setting = setting
  @center_object()
}

// Does nothing at either end of the calendar.
pub fn App.move_time(edit self, by: Duration) {
  @set_time(ShowTime.of(@setting.time + by) else return)
}

// Turns the sky about the top of the dome, to bring another compass direction to the front.
pub fn App.turn_sky(edit self, degrees: F64) {
  @change_setting(Setting { ..@setting, front: (@setting.front + degrees).floor_mod(360.0) })
}

// Adds the object to the tour, in the sky as it is now.
pub fn App.add_stop(edit self) {
  claim if @object is some(object) { @tour.stops.last() == Stop { object, setting: @setting } }

  @tour.add(Stop { object: @object else return, setting: @setting })
}

pub fn App.visit_stop(edit self, at: Int) {
  // So the panel then gives the same verdicts as the stop's row in the tour.
  claim if (old @tour).stops.get(at) is some(stop) {
    @object == stop.object and identical(@setting, stop.setting)
  }

  stop = @tour.visit(at) else return
  @setting = stop.setting
  @choose(stop.object)
}

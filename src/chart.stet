// Draws the star chart.
import unicode
import extra/tui { Frame }
import ./app { App }
import ./camera { Lens, Zoom, cell_middle }
import ./geometry { Arc, Matrix, Vector, direction, vector }
import ./palette { Backdrop, Ink }
import ./sheet { Sheet, cell_of, max_line_covered }
import ./sightline
import ./tracing { Projector, part_toward }

const compass_points = ["N", "NE", "E", "SE", "S", "SW", "W", "NW"]

// A chart that's shorter than this has room only for the stars and names of the next wider zoom.
const roomy_rows = 30

fn detail_at(zoom: Zoom, rows: Size) -> Zoom {
  if rows < roomy_rows and zoom != :closest { zoom.wider() } else { zoom }
}

// On a chart of any height, a step in never tightens a limit, two steps reach fainter, and the last
// leaves out no star and no name.
pub proof fn zooming_in_reaches_fainter(zoom: Zoom, rows: Size) {
  spec now = detail_at(zoom, rows)
  spec next = detail_at(zoom.closer(), rows)
  spec later = detail_at(zoom.closer().closer(), rows)
  claim next.stars >= now.stars and next.names >= now.names
  claim if zoom == :closest {
    now.stars == F64.max_value() and now.names == F64.max_value()
  } else {
    later.stars > now.stars and later.names > now.names
  }
}

// `detail` is the zoom whose limits are used.
data Chart {
  app: read App,
  detail: Zoom,
  projector: Projector,
  to_room: Matrix,
  pole: Vector,
  sheet: Sheet,
}

pub fn draw(edit frame: Frame, app: App) {
  if frame.columns == 0 or frame.rows == 0 { return }
  lens = Lens(app.camera, app.zoom, frame.columns, frame.rows)
  var chart = Chart {
    app,
    detail: detail_at(app.zoom, frame.rows),
    projector: Projector { lens, eye: app.eye(), radius: app.theater.dome.radius },
    to_room: app.to_room(),
    pole: app.theater.dome.pole(),
    sheet: Sheet(frame.columns, frame.rows, (column, row) => {
      backdrop(app, lens.unproject(cell_middle(column, row)))
    }),
  }

  // Where two things want one cell, the earlier gets it.
  chart.draw_rim()
  chart.draw_figures()
  chosen = chart.mark_object()
  named = chart.draw_stars()
  chart.draw_compass()
  if chosen is some((column, row)) { chart.name_object(column, row) }
  for (star, column, row) in named { chart.name_star(star, column, row) }
  chart.name_figures()
  if app.is_seated { chart.name_obstructions() }
  chart.sheet.paint(edit frame)
}

// What the eye meets along a unit line of sight.
fn backdrop(app: App, line: Vector) -> Backdrop {
  dome = app.theater.dome
  eye = app.eye()
  point = dome.point_along(eye, line)
  if not app.is_seated {
    return if point is none { :ground } else { :sky }
  }

  far_side = eye + line * (eye.length() + dome.radius)
  end = if point is some(met) { met * dome.radius } else { far_side }
  if dome.obstructions.any(thing => thing.blocks(eye, end)) { return :solid }
  if point is none { return :ground }
  head = sightline.head_angles(app.theater.seats[app.seat], line)
  if sightline.strain(dome.neck, head) is none { :easy_sky } else { :sky }
}

fn Chart.position(self, star: Size) -> Vector { @to_room.apply(@app.catalog.stars[star].position) }

fn Chart.cell(self, point: Vector) -> (Int, Int)? { cell_of(try @projector.dot(point)) }

// What's below the horizon isn't on the dome. It's drawn in gray, except around the whole dome and
// from a seat.
fn Chart.shows_sunken(self) -> Bool { @app.zoom != :whole_dome and not @app.is_seated }

// From a seat, this is the same test that the verdict makes.
fn Chart.shows(self, point: Vector) -> Bool {
  if @app.is_seated {
    return sightline.cover(@app.theater.dome, @app.eye(), point) is none
  }

  point.dot(@pole) >= 0.0 or @shows_sunken()
}

fn Chart.ink_at(self, point: Vector, ink: Ink) -> Ink {
  if point.dot(@pole) >= 0.0 { ink } else { :sunken }
}

fn Chart.on_horizon(self, azimuth: F64) -> Vector {
  @app.theater.dome.from_horizon(@app.setting.front).apply(direction(azimuth, 0.0))
}

fn Chart.draw_arc(edit self, arc: Arc, ink: Ink) {
  @projector.trace(arc, dot => @sheet.plot(dot, ink))
}

fn Chart.draw_rim(edit self) {
  for azimuth in 0..360 by 90 {
    @draw_arc(Arc { from: @on_horizon(F64(azimuth)), to: @on_horizon(F64(azimuth + 90)) }, :rim)
  }
}

fn Chart.draw_compass(edit self) {
  for i, name in compass_points {
    (column, row) = @cell(@on_horizon(F64(i) * 45.0)) else continue
    if not @sheet.is_solid(column, row) { _ = @sheet.mark(column, row, name, :compass) }
  }

  if @cell(@pole) is some((column, row)) and @shows(@pole) {
    _ = @sheet.mark(column, row, "+", :rim)
  }
}

fn Chart.draw_figures(edit self) {
  for index, figure in @app.catalog.constellations {
    ink: Ink = if @app.object == :constellation(index) { :chosen } else { :figure }
    for (first, last) in figure.lines {
      arc = Arc { from: @position(first), to: @position(last) }
      if @shows_sunken() and part_toward(-@pole, arc) is some(below) { @draw_arc(below, :sunken) }
      if part_toward(@pole, arc) is some(above) { @draw_arc(above, ink) }
    }
  }
}

// The chosen object is marked however faint it is, and crossed out if the seat can't see its
// middle. Returns its cell.
fn Chart.mark_object(edit self) -> (Int, Int)? {
  center = try @app.object_center()
  (column, row) = try @cell(center)
  (symbol, ink): (Str, Ink) = if @app.is_seated and not @shows(center) {
    ("⊗", :warning)
  } else {
    ("◎", :chosen)
  }

  if @sheet.mark(column, row, symbol, ink) { (column, row) } else { none }
}

fn Chart.name_object(edit self, column: Int, row: Int) {
  title = (@app.object else return).title(@app.catalog.value)
  _ = @sheet.label(column, row, title, :chosen, max_line_covered)
}

// A star's mark grows as the zoom leaves it further above the limit.
fn star_mark(magnitude: F64, faintest: F64) -> (Str, Ink) {
  margin = min(faintest, 12.0) - magnitude
  if margin >= 2.5 { return ("●", :bright_star) }
  if margin >= 0.9 { ("•", :bright_star) } else { ("·", :star) }
}

// Returns the stars that should be named, with their cells, brightest first.
fn Chart.draw_stars(edit self) -> List<(Size, Int, Int)> {
  var named = List<(Size, Int, Int)>()
  for index, star in @app.catalog.stars {
    if star.magnitude > @detail.stars { break }
    point = @position(index)
    (column, row) = @cell(point) else continue
    if not @sheet.is_free(column, row) or not @shows(point) { continue }
    (symbol, ink) = star_mark(star.magnitude, @detail.stars)
    _ = @sheet.mark(column, row, symbol, @ink_at(point, ink))
    if star.magnitude <= @detail.names and not star.name.is_empty() {
      named.push((index, column, row))
    }
  }

  named
}

// A star in the thick of a figure may have its name over a little of a line, or it would have none.
fn Chart.name_star(edit self, star: Size, column: Int, row: Int) {
  ink = @ink_at(@position(star), :star_name)
  _ = @sheet.label(column, row, @app.catalog.stars[star].name, ink, max_line_covered)
}

// In a wide field, these would crowd out the stars.
fn Chart.name_figures(edit self) {
  if @detail.field > 90.0 { return }
  for index, figure in @app.catalog.constellations {
    center = @to_room.apply(figure.center)
    if @app.object == :constellation(index) or not @shows(center) { continue }
    (column, row) = @cell(center) else continue
    (name, ink) = (unicode.upper(figure.name), @ink_at(center, :figure_name))
    for shift in [0, -1, 1, -2, 2] {
      if @sheet.label(column, row + shift, name, ink, max_covered: 0) { break }
    }
  }
}

fn Chart.name_obstructions(edit self) {
  for thing in @app.theater.dome.obstructions {
    (column, row) =
      @cell(vector(thing.x, thing.y, thing.z) * (1.0 / @projector.radius)) else continue
    left = column - tui.display_width(thing.name) / 2
    for shift in [0, 1, -1, 2, -2] {
      if @sheet.mark(left, row + shift, thing.name, :text) { break }
    }
  }
}

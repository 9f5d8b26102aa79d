// Draws the star chart.
import extra/tui { Frame }
import ./app { App }
import ./camera { Lens, cell_middle }
import ./geometry { Matrix, Vector, direction }
import ./palette { Backdrop, Ink }
import ./sheet { Sheet, cell_of }
import ./tracing { Projector, part_toward }

const compass_points = ["N", "NE", "E", "SE", "S", "SW", "W", "NW"]

data Chart { app: read App, projector: Projector, to_room: Matrix, pole: Vector, sheet: Sheet }

pub fn draw(edit frame: Frame, app: App) {
  if frame.columns == 0 or frame.rows == 0 { return }
  lens = Lens(app.camera, app.zoom, frame.columns, frame.rows)
  var chart = Chart {
    app,
    projector: Projector { lens, eye: app.eye(), radius: app.theater.dome.radius },
    to_room: app.to_room(),
    pole: app.theater.dome.pole(),
    sheet: Sheet(frame.columns, frame.rows, (column, row) => {
      backdrop(app, lens.unproject(cell_middle(column, row)))
    }),
  }

  // Where two things want one cell, the earlier gets it.
  chart.draw_rim()
  chart.draw_figures()
  named = chart.draw_stars()
  chart.draw_compass()
  for (star, column, row) in named { chart.name_star(star, column, row) }
  chart.name_figures()
  chart.sheet.paint(edit frame)
}

fn backdrop(app: App, line: Vector) -> Backdrop {
  if line.dot(app.theater.dome.pole()) >= 0.0 { :sky } else { :ground }
}

fn Chart.position(self, star: Size) -> Vector { @to_room.apply(@app.catalog.stars[star].position) }

fn Chart.cell(self, point: Vector) -> (Int, Int)? { cell_of(try @projector.dot(point)) }

// What's below the horizon isn't on the dome, so it's drawn in gray.
fn Chart.ink_at(self, point: Vector, ink: Ink) -> Ink {
  if point.dot(@pole) >= 0.0 { ink } else { :sunken }
}

fn Chart.on_horizon(self, azimuth: F64, altitude: F64 = 0.0) -> Vector {
  @app.theater.dome.from_horizon(@app.setting.front).apply(direction(azimuth, altitude))
}

fn Chart.draw_arc(edit self, from: Vector, to: Vector, ink: Ink) {
  @projector.trace(from, to, dot => @sheet.plot(dot, ink))
}

fn Chart.draw_rim(edit self) {
  for azimuth in 0..360 by 90 {
    @draw_arc(@on_horizon(F64(azimuth)), @on_horizon(F64(azimuth + 90)), :rim)
  }
}

fn Chart.draw_compass(edit self) {
  for i, name in compass_points {
    (column, row) = @cell(@on_horizon(F64(i) * 45.0)) else continue
    _ = @sheet.mark(column, row, name, :compass)
  }

  if @cell(@pole) is some((column, row)) { _ = @sheet.mark(column, row, "+", :rim) }
}

fn Chart.draw_figures(edit self) {
  for figure in @app.catalog.constellations {
    for (first, last) in figure.lines {
      (from, to) = (@position(first), @position(last))
      if part_toward(-@pole, from, to) is some((a, b)) { @draw_arc(a, b, :sunken) }
      if part_toward(@pole, from, to) is some((a, b)) { @draw_arc(a, b, :figure) }
    }
  }
}

// A star's mark grows as the zoom leaves it further above the limit.
fn star_mark(magnitude: F64, faintest: F64) -> (Str, Ink) {
  margin = min(faintest, 12.0) - magnitude
  if margin >= 3.0 { return ("●", :bright_star) }
  if margin >= 1.5 { ("•", :bright_star) } else { ("·", :star) }
}

// Returns the stars that should be named, with their cells, brightest first.
fn Chart.draw_stars(edit self) -> List<(Size, Int, Int)> {
  var named = List<(Size, Int, Int)>()
  for index, star in @app.catalog.stars {
    if star.magnitude > @app.zoom.stars { break }
    point = @position(index)
    (column, row) = @cell(point) else continue
    (symbol, ink) = star_mark(star.magnitude, @app.zoom.stars)
    is_drawn = @sheet.mark(column, row, symbol, @ink_at(point, ink))
    if is_drawn and star.magnitude <= @app.zoom.names and not star.name.is_empty() {
      named.push((index, column, row))
    }
  }

  named
}

fn Chart.name_star(edit self, star: Size, column: Int, row: Int) {
  @sheet.label(column, row, @app.catalog.stars[star].name, @ink_at(@position(star), :star_name))
}

// With the whole dome in view, these would crowd out the stars.
fn Chart.name_figures(edit self) {
  if @app.zoom == :whole_dome { return }
  for figure in @app.catalog.constellations {
    center = @to_room.apply(figure.center)
    (column, row) = @cell(center) else continue
    @sheet.label(column, row, figure.name.upper_ascii(), @ink_at(center, :figure_name))
  }
}

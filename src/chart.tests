import random
import ./astronomy
import ./camera { Camera, Spot, Way }
import ./catalog { Catalog }
import ./geometry { angle_between, rotate }
import ./helpers { app_with, between, listed_at, middle_of, sample_app, sample_dome }
import ./obstruction { Cylinder, Obstruction, Shape }
import ./samples
import ./search
import ./theater { Dome }

const usual_size = (81, 41)

fn drawn(app: App, size: (Int, Int) = usual_size) -> Text {
  var frame = Frame.new(size)
  draw(edit frame, app)
  frame.text()
}

test "whatever is chosen is in the middle, even below the horizon" (
  pick: u16,
  hours: u8,
  place: astronomy.Place,
) {
  var app = sample_app()
  app.set_place(place)
  everything = search.find(app.catalog.value, "")
  app.choose(everything[pick % everything.size])
  expect middle_of(drawn(app), usual_size) == '◎'
  app.move_time(1h * Int(hours))
  expect middle_of(drawn(app), usual_size) == '◎'
}

test "panning lets go of the object, and it can be centered again" {
  var app = sample_app()
  app.choose(search.find(app.catalog.value, "Rigel")[0])
  app.pan(:left)
  app.move_time(10m)
  expect drawn(app).contains("◎") and middle_of(drawn(app), usual_size) != '◎'
  app.center_object()
  expect middle_of(drawn(app), usual_size) == '◎'
}

test "a faint star is drawn and then named as the zoom closes in, and stays" {
  size = each((81, 41), (61, 21))
  stars = "id,name,ra,dec,mag\na,Guide,5,20,1\nb,Speck,5,20.7,{each("7", "19")}\n"
  var app = app_with(Catalog.read(stars)), stages = List<(Bool, Bool)>()
  app.choose(:star(0))
  for _ in Zoom.all {
    chart = drawn(app, size)
    stages.push(
      (chart.contains("·") or chart.contains("•") or chart.contains("●"), chart.contains("Speck"))
    )
    app.zoom_in()
  }

  expect stages.first() == (false, false) and stages.last() == (true, true) and stages.is_sorted()
}

// The cells that have a star's mark, or the chosen object's.
fn marked_cells(chart: Str) -> Set<(Int, Int)> {
  var cells = Set<(Int, Int)>()
  for row, line in chart.lines() {
    for column, char in line.char_list() {
      if char is '●' | '•' | '·' | '◎' | '⊗' { _ = cells.add((column, row)) }
    }
  }

  cells
}

test "at each zoom, just the stars in view that are bright enough are marked" (
  pick: u16,
  seat: u8,
  way: Way,
) {
  var app = sample_app()
  (columns, rows) = each((61, 30), (47, 22))
  chosen = pick % app.catalog.stars.size
  app.choose(:star(chosen))
  app.choose_seat(seat % 92)
  if each(false, true) { app.toggle_seat_view() }
  zoom_to(edit app, :closest)
  app.pan(way)
  for level, zoom in Zoom.all {
    zoom_to(edit app, zoom)
    faintest =
      Zoom.all[if rows >= 30 or zoom == :closest { level } else { max(level - 1, 0) }].stars
    (lens, dome) = (Lens(app.camera, zoom, columns, rows), app.theater.dome)
    var wanted = Set<(Int, Int)>()
    for i, star in app.catalog.stars {
      point = app.to_room().apply(star.position)
      is_shown = if app.is_seated {
        sightline.sight(dome, app.theater.seats[app.seat], [point]).category != :hidden
      } else {
        zoom != :whole_dome or app.in_sky(point).elevation >= 0.0
      }

      if i != chosen and not (is_shown and star.magnitude <= faintest) { continue }
      spot = lens.project(point * dome.radius - app.eye()) else continue
      (column, row) = (
        (spot.x / 2.0).floor().to_int_clamped(-1, 99),
        (spot.y / 4.0).floor().to_int_clamped(-1, 99),
      )
      if 0 <= column < columns and 0 <= row < rows { _ = wanted.add((column, row)) }
    }

    expect marked_cells(drawn(app, (columns, rows))) == wanted
  }
}

test "a constellation's name is all in capitals, accents too" {
  var catalog = Catalog.read(samples.stars)
  catalog.read_lines("constellation,stars\nBoötes,alf-Boo eps-Boo\n")
  var app = app_with(catalog)
  app.choose(search.find(catalog, "Arcturus")[0])
  expect drawn(app).contains("BOÖTES")
}

test "Orion isn't mirrored: Betelgeuse is above and to the left of Rigel" {
  var app = sample_app()
  app.choose(search.find(app.catalog.value, "Orion")[0])
  lens = Lens(app.camera, app.zoom, 81, 41)
  spots = ["Betelgeuse", "Rigel"].filter_map(name => {
    lens.project(
      app.to_room().apply(search.find(app.catalog.value, name)[0].center(app.catalog.value))
    )
  })

  expect spots[0].x < spots[1].x and spots[0].y < spots[1].y
}

test "from any seat the object is in the middle, and crossed out just if it's hidden" (
  pick: u16,
  seat: u8,
  hours: u8,
) {
  var app = sample_app()
  app.choose(:star(pick % app.catalog.stars.size))
  app.toggle_seat_view()
  app.choose_seat(seat % app.theater.seats.size)
  app.move_time(1h * Int(hours))
  expect middle_of(drawn(app), usual_size)
    == if app.sights()[app.seat].category == :hidden { '⊗' } else { '◎' }
  app.toggle_seat_view()
  expect middle_of(drawn(app), usual_size) == '◎'
}

test "the backdrop behind a star agrees with the verdict on it" (pick: u16, seat: u8, hours: u8) {
  var app = sample_app()
  app.choose(:star(pick % app.catalog.stars.size))
  app.choose_seat(seat % app.theater.seats.size)
  app.move_time(1h * Int(hours))
  app.toggle_seat_view()
  behind = backdrop(app, app.camera.forward)
  match app.sights()[app.seat].trouble {
    none => expect behind == :easy_sky
    some(:blocked(_)) => expect behind == :solid
    some(:below_horizon) => {}  // It isn't on the dome, so anything may be in that direction.
    some(:too_far_round | :too_high | :too_low) => expect behind == :sky
  }
}

// An app with one constellation, a cross of faint stars around this direction of the sample's sky.
fn app_with_cross(azimuth: F64, altitude: F64) -> App {
  app = sample_app()
  center = app.theater.dome.from_horizon(180.0).apply(direction(azimuth, altitude))
  aim = Camera.toward(center, app.theater.dome.pole())
  var stars = "id,ra,dec,mag\n"
  for way in Way.all {
    stars.add("{way.name},{listed_at(app, aim.panned(way, 6.0, geometry.z_axis).forward)},20\n")
  }

  var catalog = Catalog.read(stars)
  catalog.read_lines("constellation,stars\nCross,left right\nCross,up down\n")
  app_with(catalog)
}

// Returns the size of each group of touching cells, leaving out blanks and names.
fn piece_sizes(chart: Str) -> List<Int> {
  var cells = Set<(Int, Int)>(), sizes = List<Int>()
  for row, line in chart.lines() {
    for column, char in line.char_list() {
      if char is not (' ' | 'A'..='Z' | 'a'..='z') { _ = cells.add((column, row)) }
    }
  }

  while cells.keys().first() is some(start) {
    var waiting: List<(Int, Int)> = [start], size = 0
    while waiting.pop() is some((x, y)) {
      if not cells.swap_remove((x, y)) { continue }
      size += 1
      for i in 0..9 { waiting.push((x + i % 3 - 1, y + i / 3 - 1)) }
    }

    sizes.push(size)
  }

  sizes
}

test "on the screen, a constellation at the top or on the seam is whole after every pan" {
  (azimuth, altitude) = each((0.0, 90.0), (0.0, 45.0), (180.0, 45.0))
  var app = app_with_cross(azimuth, altitude)
  app.choose(:constellation(0))
  for _ in 0..2 { app.zoom_in() }

  steps: List<Way> = [
    :up,
    :up,
    :left,
    :left,
    :down,
    :down,
    :down,
    :right,
    :right,
    :right,
    :up,
    :left,
  ]
  for way in steps {
    app.pan(way)
    expect piece_sizes(drawn(app)) is [size] and size > 30
  }
}

// A stroke of the pen, as the azimuth and the altitude of each star.
type Stroke = List<(F64, F64)>

const over_the_top: Stroke = [(0.0, 35.0), (180.0, 30.0), (270.0, 40.0), (80.0, 45.0), (0.0, 35.0)]
const across_the_seam: Stroke = [(300.0, 20.0), (60.0, 25.0), (20.0, 65.0), (335.0, 10.0)]

const across_the_rim: Stroke = [
  (140.0, 35.0),
  (175.0, -30.0),
  (230.0, 20.0),
  (350.0, -10.0),
  (20.0, 30.0),
]

const the_rim: Stroke = [(0.0, 0.0), (120.0, 0.0), (240.0, 0.0), (0.0, 0.0)]

fn points_of(stroke: Stroke, dome: Dome) -> List<Vector> {
  stroke.map(((azimuth, altitude)) => dome.from_horizon(180.0).apply(direction(azimuth, altitude)))
}

// An app with one constellation, whose stars are too faint to be marked.
fn app_with_stroke(stroke: Stroke, dome: Dome = sample_dome()) -> App {
  empty = app_with(Catalog.read("id,ra,dec,mag\na,0,0,20\n"), dome)
  var stars = "id,ra,dec,mag\n", lines = "constellation,stars\nX,"
  for i, point in points_of(stroke, dome) {
    stars.add("{i},{listed_at(empty, point)},20\n")
    lines.add(" {i}")
  }

  var catalog = Catalog.read(stars)
  catalog.read_lines(lines)
  app_with(catalog, dome)
}

// A chart as it's read back from the screen. A cell is covered by a mark, a name or an obstruction.
data Picture { columns: Int, rows: Int, dots: Set<(Int, Int)>, covered: Set<(Int, Int)> }

fn picture_of(app: App, columns: Int, rows: Int) -> Picture {
  // Unicode's order of the eight braille dots.
  places = [(0, 0), (0, 1), (0, 2), (1, 0), (1, 1), (1, 2), (0, 3), (1, 3)]
  var picture = Picture { columns, rows, dots: Set(), covered: Set() }
  for row, line in drawn(app, (columns, rows)).lines() {
    chars = line.char_list()
    for column, char in chars {
      if char is '\u{2800}'..='⣿' {
        for bit, place in places {
          if (Int(char) >> bit) % 2 == 1 {
            _ = picture.dots.add((column * 2 + place.0, row * 4 + place.1))
          }
        }
      } else if char != ' ' or [column - 1, column + 1].all(i => chars.get(i) is some('a'..='z')) {
        _ = picture.covered.add((column, row))
      }
    }
  }

  picture
}

// Whether a line has a dot here, or could have one that can't be seen.
fn Picture.may_have(self, x: Int, y: Int) -> Bool {
  not (0 <= x < @columns * 2 and 0 <= y < @rows * 4)
    or @dots.has((x, y))
    or @covered.has((x / 2, y / 4))
}

fn Picture.distance_outside(self, spot: Spot) -> F64 {
  max(max(-spot.x, spot.x - F64(@columns * 2)), max(-spot.y, spot.y - F64(@rows * 4)))
}

// The plain version of drawing a stroke, which walks along it a dot at a time. It gives none
// wherever the stroke is well off the chart, or where `lowest` is above it.
fn walk(app: App, picture: Picture, stroke: Stroke, lowest: F64) -> List<(Int, Int)?> {
  dome = app.theater.dome
  lens = Lens(app.camera, app.zoom, picture.columns, picture.rows)
  eye = if app.is_seated { app.theater.seats[app.seat].eye } else { Vector.zero() }
  (points, pole) = (points_of(stroke, dome), dome.pole())
  var path = List<(Int, Int)?>()
  for i in 1..points.size {
    (from, to) = (points[i - 1], points[i])
    (axis, length) = (from.cross(to).normalize_or_zero(), angle_between(from, to))
    var done = 0.0, step = 1.0, last = lens.project(from * dome.radius - eye)
    while done < length {
      point = rotate(from, axis, min(done + step, length))
      next = lens.project(point * dome.radius - eye)
      if last is some(a)
          and next is some(b)
          and (a.x - b.x).hypot(a.y - b.y) > max(1.0, picture.distance_outside(a) / 2.0) {
        step /= 2.0
        continue
      }

      (done, step, last) = (done + step, min(step * 1.25, 1.0), next)
      if next is some(spot) and picture.distance_outside(spot) < 4.0 and point.dot(pole) >= lowest {
        path.push((spot.x.floor().to_int_clamped(-9), spot.y.floor().to_int_clamped(-9)))
      } else {
        path.push(none)
      }
    }
  }

  path.dedup()
  path
}

// How many dots a drawn line may be from the true one, since it's made of straight pieces.
const leeway = 2

// Follows the path on the screen, stepping only between dots that touch. Returns where it's stuck.
fn first_tear(picture: Picture, path: [(Int, Int)?]) -> (Int, Int)? {
  var reached = List<(Int, Int)>()
  for place in path {
    (x, y) = place else {
      reached.clear()
      continue
    }

    var near = List<(Int, Int)>()
    for dx in -leeway..=leeway {
      for dy in -leeway..=leeway {
        if picture.may_have(x + dx, y + dy) { near.push((x + dx, y + dy)) }
      }
    }

    reached = if reached.is_empty() { copy near } else { reached.filter(dot => near.has(dot)) }
    if reached.is_empty() { return (x, y) }
    var next = 0
    while next < reached.size {
      (from_x, from_y) = reached[next]
      for dot in near {
        if (dot.0 - from_x).abs() <= 1 and (dot.1 - from_y).abs() <= 1 {
          _ = reached.push_unique(dot)
        }
      }

      next += 1
    }
  }

  none
}

// Checks that the stroke and the rim are on the screen with no gap, and that no dot is anywhere
// else. Returns how many of the stroke's dots can be seen.
fn check_whole(app: App, stroke: Stroke, columns: Int = 47, rows: Int = 22) -> Int {
  picture = picture_of(app, columns, rows)
  stops_at_rim = app.is_seated or app.zoom == :whole_dome
  figure = walk(app, picture, stroke, if stops_at_rim { 0.0 } else { -2.0 })
  rim = walk(app, picture, the_rim, -2.0)
  expect first_tear(picture, figure) is none
  expect first_tear(picture, rim) is none

  wanted = Set.of((figure + rim).filter_map(place => place))
  for (x, y) in picture.dots {
    expect wanted.has((x, y))
      or wanted.any(dot => (dot.0 - x).abs() <= leeway and (dot.1 - y).abs() <= leeway)
  }

  figure.count(place => place is some(dot) and picture.dots.has(dot))
}

test "the check for tears notices one missing dot" {
  var app = app_with_stroke([(180.0, 60.0), (0.0, 60.0)])
  app.pan(:left)
  var picture = picture_of(app, 47, 22)
  path = walk(app, picture, [(180.0, 60.0), (0.0, 60.0)], 0.0)
  expect first_tear(picture, path) is none
  (x, y) = path[path.size / 4] else panic("the line is on the chart")
  picture.dots.retain(dot => dot.1 != y or (dot.0 - x).abs() > leeway)
  expect first_tear(picture, path) is not none
}

fn zoom_to(edit app: App, zoom: Zoom) {
  while app.zoom.field > zoom.field { app.zoom_in() }
  while app.zoom.field < zoom.field { app.zoom_out() }
}

test "a large figure stays whole on the way over the top and round the compass" {
  stroke = [over_the_top, across_the_seam, across_the_rim][each(0..3)]
  var app = app_with_stroke(stroke)
  for _ in 0..5 { app.pan(:down) }

  // From A1 the front of the dome is close. From F8 the star ball is in the way.
  name = each("no seat", "A1", "F8")
  if app.theater.seats.find_where(seat => seat.name == name) is some(seat) {
    app.choose_seat(seat)
    app.toggle_seat_view()
  }

  zoom_to(edit app, each(Zoom.whole_dome, Zoom.field_90))
  way = each(Way.up, Way.right)
  var seen = 0, has_crossed = false
  for _ in 0..24 {
    before = app.camera
    for _ in 0..2 { app.pan(way) }
    seen += check_whole(app, stroke)
    has_crossed = has_crossed
      or if way == :up {
        app.camera.up.z < -0.9
      } else {
        before.forward.x > 0.0 and app.camera.forward.x <= 0.0
      }
  }

  // The pans really went over the top or across the back, with the figure in view.
  expect has_crossed and seen > 300
}

test "any figure is whole, from any seat, at any zoom and tilt" (
  seed: u32,
  zoom: Zoom,
  ways: List<Way>,
) {
  var rng = random.new(seed), stroke: Stroke = []
  for _ in 0..4 {
    stroke.push((between(edit rng, 0.0, 360.0), between(edit rng, -40.0, 90.0)))
  }

  var app = app_with_stroke(stroke, Dome { ..sample_dome(), tilt: between(edit rng, 0.0, 30.0) })
  app.choose(:star(rng.below(4)))
  app.choose_seat(rng.below(92))
  if rng.below(3) > 0 { app.toggle_seat_view() }
  zoom_to(edit app, zoom)
  for way in ways { app.pan(way) }
  _ = check_whole(app, stroke, 1 + rng.below(120), 1 + rng.below(40))
}

test "a line is gray below the rim, and only there" {
  var app = app_with_stroke([(170.0, 30.0), (170.0, -30.0)]), frame = Frame.new((47, 22))
  app.choose(:constellation(0))
  draw(edit frame, app)
  inks = frame.runs().map(row => {
    [Ink.chosen, :sunken].filter(ink => {
      row.any(run => run.style.color == ink.color and run.text.chars.any(char => char is '⠁'..='⣿'))
    })
  })

  for row in 5..11 { expect inks[row] == [:chosen] }
  for row in 12..18 { expect inks[row] == [:sunken] }
}

fn cells_of_line(chart: Str) -> Int { chart.char_list().count(char => char is '⠁'..='⣿') }

test "an obstruction's name doesn't rub out a line that passes behind it" {
  shape: Shape = :cylinder(Cylinder { radius: 0.05, height: 4.0 })
  altitude = F64(each(20..40))
  charts = ["", "microphone stand"].map(name => {
    stand = Obstruction { name, x: -2.0, y: 5.5, z: -0.5, shape }
    dome = Dome { ..sample_dome(), obstructions: [stand] }
    var app = app_with_stroke([(140.0, altitude), (200.0, altitude)], dome)
    app.toggle_seat_view()
    drawn(app)
  })

  expect charts[1].contains("microphone stand")
  expect cells_of_line(charts[0]) - cells_of_line(charts[1]) <= 3
}

test "a star's name covers at most three cells of line, chosen or not" (seed: u32) {
  var rng = random.new(seed), stars = "", lines = "constellation,stars\nX,"
  for i in 0..30 {
    stars.add("{i},,{between(edit rng, 3.5, 6.5)},{between(edit rng, 0.0, 40.0)},20\n")
    lines.add(" {i}")
  }

  // It has the same mark in both charts, and its name is in the way of a tangle of lines in one.
  object: search.Object = :star(each(0, 1))
  charts = ["\u{200e}", "Zubenelgenubi"].map(name => {
    var catalog = Catalog.read("id,name,ra,dec,mag\na,{name},5,20,1\n{stars}")
    catalog.read_lines(lines)
    var app = app_with(catalog)
    app.choose(object)
    drawn(app)
  })

  expect cells_of_line(charts[0]) - cells_of_line(charts[1]) <= 3
}

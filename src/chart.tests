import ./camera { Camera, Way }
import ./catalog { Catalog }
import ./helpers { app_with, sample_app }
import ./search
import ./sky

fn drawn(app: App, size: (Int, Int) = (81, 41)) -> Text {
  var frame = Frame.new(size)
  draw(edit frame, app)
  frame.text()
}

fn middle_of(chart: Str) -> Char? { (try chart.lines().get(20)).char_list().get(40) }

test "whatever is chosen is in the middle, even below the horizon" (
  pick: u16,
  hours: u8,
  place: sky.Place,
) {
  var app = sample_app()
  app.set_place(place)
  everything = search.find(app.catalog.value, "")
  app.choose(everything[pick % everything.size])
  expect middle_of(drawn(app)) == '◎'
  app.move_time(1h * Int(hours))
  expect middle_of(drawn(app)) == '◎'
}

test "panning lets go of the object, and it can be centered again" {
  var app = sample_app()
  app.choose(search.find(app.catalog.value, "Rigel")[0])
  app.pan(:left)
  app.move_time(10m)
  expect drawn(app).contains("◎") and middle_of(drawn(app)) != '◎'
  app.center_object()
  expect middle_of(drawn(app)) == '◎'
}

test "a faint star is drawn and then named as the zoom closes in, and stays" {
  size = each((81, 41), (61, 21))
  stars = "id,name,ra,dec,mag\na,Guide,5,20,1\nb,Speck,5,20.7,{each("7", "19")}\n"
  var app = app_with(Catalog.read(stars)), stages = List<(Bool, Bool)>()
  app.choose(:star(0))
  for _ in Zoom.all {
    chart = drawn(app, size)
    stages.push(
      (chart.contains("·") or chart.contains("•") or chart.contains("●"), chart.contains("Speck"))
    )
    app.zoom_in()
  }

  expect stages.first() == (false, false) and stages.last() == (true, true) and stages.is_sorted()
}

test "Orion isn't mirrored: Betelgeuse is above and to the left of Rigel" {
  var app = sample_app()
  app.choose(search.find(app.catalog.value, "Orion")[0])
  lens = Lens(app.camera, app.zoom, 81, 41)
  spots = ["Betelgeuse", "Rigel"].filter_map(name => {
    lens.project(
      app.to_room().apply(search.find(app.catalog.value, name)[0].center(app.catalog.value))
    )
  })

  expect spots[0].x < spots[1].x and spots[0].y < spots[1].y
}

test "from any seat the object is in the middle, and crossed out just if it's hidden" (
  pick: u16,
  seat: u8,
  hours: u8,
) {
  var app = sample_app()
  app.choose(:star(pick % app.catalog.stars.size))
  app.toggle_seat_view()
  app.choose_seat(seat % app.theater.seats.size)
  app.move_time(1h * Int(hours))
  expect middle_of(drawn(app)) == if app.sights()[app.seat].category == :hidden { '⊗' } else { '◎' }
  app.toggle_seat_view()
  expect middle_of(drawn(app)) == '◎'
}

test "the backdrop behind a star agrees with the verdict on it" (pick: u16, seat: u8, hours: u8) {
  var app = sample_app()
  app.choose(:star(pick % app.catalog.stars.size))
  app.choose_seat(seat % app.theater.seats.size)
  app.move_time(1h * Int(hours))
  app.toggle_seat_view()
  behind = backdrop(app, app.camera.forward)
  match app.sights()[app.seat].trouble {
    none => expect behind == :easy_sky
    some(:blocked(_)) => expect behind == :solid
    some(:below_horizon) => {}  // It isn't on the dome, so anything may be in that direction.
    some(:too_far_round | :too_high | :too_low) => expect behind == :sky
  }
}

// A sky with one constellation, a cross of faint stars around this direction of the sample's sky.
fn app_with_cross(azimuth: F64, altitude: F64) -> App {
  app = sample_app()
  center = app.theater.dome.from_horizon(180.0).apply(direction(azimuth, altitude))
  aim = Camera.toward(center, app.theater.dome.pole())
  var stars = "id,ra,dec,mag\n"
  for way in Way.all {
    position = app.to_room().transpose().apply(aim.panned(way, 6.0, geometry.z_axis).forward)
    ra = position.y.atan2(position.x).to_degrees().floor_mod(360.0) / 15.0
    stars.add("{way.name},{ra},{position.z.asin().to_degrees()},20\n")
  }

  var catalog = Catalog.read(stars)
  catalog.read_lines("constellation,stars\nCross,left right\nCross,up down\n")
  app_with(catalog)
}

// Returns the size of each group of touching cells, leaving out blanks and names.
fn piece_sizes(chart: Str) -> List<Int> {
  var cells = Set<(Int, Int)>(), sizes = List<Int>()
  for row, line in chart.lines() {
    for column, char in line.char_list() {
      if char is not (' ' | 'A'..='Z' | 'a'..='z') { _ = cells.add((column, row)) }
    }
  }

  while cells.keys().first() is some(start) {
    var waiting: List<(Int, Int)> = [start], size = 0
    while waiting.pop() is some((x, y)) {
      if not cells.swap_remove((x, y)) { continue }
      size += 1
      for i in 0..9 { waiting.push((x + i % 3 - 1, y + i / 3 - 1)) }
    }

    sizes.push(size)
  }

  sizes
}

test "on the screen, a constellation at the top or on the seam is whole after every pan" {
  (azimuth, altitude) = each((0.0, 90.0), (0.0, 45.0), (180.0, 45.0))
  var app = app_with_cross(azimuth, altitude)
  app.choose(:constellation(0))
  for _ in 0..2 { app.zoom_in() }

  steps: List<Way> = [
    :up,
    :up,
    :left,
    :left,
    :down,
    :down,
    :down,
    :right,
    :right,
    :right,
    :up,
    :left,
  ]
  for way in steps {
    app.pan(way)
    expect piece_sizes(drawn(app)) is [size] and size > 30
  }
}

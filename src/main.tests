// These tests run the real main on a fake terminal. Time is simulated, so waiting takes no time.
import json
import random
import sockets { FakeSignals }
import system { FakeDisk, FakeEnv, FakeLog, FakeStdin, FakeStdout }
import tasks
import unix { FakeTerminal }
import ./geometry { Vector, vector }
import ./helpers {
  any_direction, between, eight_stops, saved_text, six_stops, stray_quote, touring, uneven_stops,
}
import ./obstruction { Cuboid, Cylinder, Obstruction, Shape, Sphere }
import ./panel
import ./search
import ./tour { Stop }
import ./tour_file

with Env = FakeEnv.new(),
  Fs, Disk = FakeDisk.new(),
  Log = FakeLog.new(),
  Signals = FakeSignals.new(),
  Stdin = FakeStdin { input: [], stays_open: true },
  Stdout, Console = FakeStdout.new(),
  Terminal = FakeTerminal.new()

test "q quits, and the terminal is put back" {
  // If the q were lost, the program would rightly keep running.
  run_as_written()
  Stdin.after(1s, "+")
  Stdin.after(2s, "q")
  expect main() == 0 and Terminal.mode is :normal
  expect Stdout.out.contains("quit")
}

test "a q that closes the help doesn't quit" {
  run_as_written()
  Stdin.after(1s, "?q")
  Stdin.after(2s, "\x03")
  expect main() == 130
}

test "Ctrl-C isn't a success" {
  run_as_written()
  Stdin.after(1s, "\x03")
  expect main() == 130
}

test "the terminal is put back after SIGTERM" {
  run_as_written()  // If the signal were lost, the program would rightly keep running.
  Signals.after(1s, :term)
  _ = main()
  expect Terminal.mode is :normal and Signals.exit_signal == :term
}

test "it says so if there's no terminal" {
  Terminal.attached = false
  expect main() == 1 and Log.lines.any(line => line.contains("can't use the terminal"))
}

fn refusal(arguments: List<Text>) -> Text {
  Env.arguments = arguments
  Stdin.after(1s, "q")  // This ends a run that should have been refused.
  expect main() == 2 and Stdout.out.is_empty()
  Log.lines.join("\n")
}

test "a mistake in a file is reported with the file and the line" {
  run_as_written()
  io.save("s.csv", "id,ra,dec,mag\na,1,1,1\na,2,2,2\n")
  expect refusal(["--stars", "s.csv"]) == "sightline: s.csv: line 3: the id a is used twice"
}

test "two stray quotes don't lose a seat" {
  run_as_written()
  io.save("d.json", samples.dome)
  io.save(
    "s.csv",
    """
      seat,x,y,z,facing,recline
      A1,-1,2,-1.5,0,30
      "A2,0,2,-1.5,0
      A3",1,2,-1.5,0,30
      A4,2,2,-1.5,0,30
      """,
  )
  expect refusal(["--dome", "d.json", "--seats", "s.csv"])
    == "sightline: s.csv: line 3: {stray_quote}"
}

test "two stray quotes don't lose a star, and a note of two lines is refused too" {
  run_as_written()
  ditto_marks = """
    id,name,ra,dec,mag,color,notes
    r,Rigel,5.242,-8.20,0.1,"
    s,Sirius,6.752,-16.72,-1.5,",bright
    v,Vega,18.616,38.78,0.0,white,
    """
  long_note = "id,name,ra,dec,mag,notes\nr,Rigel,5.242,-8.20,0.1,\"blue\nsupergiant\"\n"
  io.save("s.csv", each(ditto_marks, long_note))
  expect refusal(["--stars", "s.csv"]) == "sightline: s.csv: line 2: {stray_quote}"
}

test "two stray quotes don't lose a line of a constellation" {
  run_as_written()
  io.save("l.csv", "constellation,stars,note\nA,alf-Boo eps-Boo,\"\nB,alf-Ori bet-Ori\"\n")
  expect refusal(["--lines", "l.csv"]) == "sightline: l.csv: line 2: {stray_quote}"
}

// Saves a theater's two files, and returns the arguments that open them.
fn save_theater(dome: Str, seats: Str = samples.seats) -> List<Text> {
  io.save("d.json", dome)
  io.save("s.csv", seats)
  ["--dome", "d.json", "--seats", "s.csv", "--time", "2027-01-07 21:00Z"]
}

fn load_looking_at(name: Str, arguments: List<Text>) -> App {
  Env.arguments = arguments
  var app = load(cli.read<Options>("sightline")).screen.app
  app.choose(search.find(app.catalog.value, name)[0])
  app
}

fn sample_dome_with(obstruction: Str) -> Text {
  samples.dome.replace(`"obstructions": [`, `"obstructions": [` + obstruction + ",")
}

const ball = `{"name": "ball", "x": X, "y": 0, "z": 0, "shape": {"type": "sphere", "radius": 1}}`

test "an obstruction that's far outside the dome is refused, in the dome's file" {
  run_as_written()
  (dome, name) = each(
    (
      samples.dome.replace(`-3.6, "y": 4.4, "z": -1.6`, `-360, "y": 440, "z": -160`),
      "speaker tower",
    ),
    (sample_dome_with(ball.replace("X", "16.1")), "ball"),
  )
  expect refusal(save_theater(dome))
    == "sightline: d.json: the obstruction \"{name}\" is far outside the dome. Lengths are in meters."
}

test "one that comes within twice the radius loads, wherever its middle is" {
  run_as_written()
  beam = `
    {"name": "beam", "x": 30, "y": 0, "z": -5,
      "shape": {"type": "box", "width": 60, "depth": 1, "height": 1}}
    `
  dome = sample_dome_with(each(ball.replace("X", "15.9"), ball.replace("X", "16"), beam))
  expect helpers.on_panel(load_looking_at("sirius", save_theater(dome))) == 36
}

test "so does one that's farther off, but nearer than a seat" {
  run_as_written()
  dome = `
    {"radius": 3, "tilt": 0, "place": {"latitude": 90, "longitude": 0},
      "neck": {"turn": 60, "up": 45, "down": 45},
      "obstructions": [
        {"name": "lamp", "x": 0, "y": 0, "z": -7, "shape": {"type": "sphere", "radius": 0.5}}]}
    `
  files = save_theater(dome, "seat,x,y,z\nA1,0,0,-8\n")
  app = load_looking_at("polaris", files)
  expect panel.verdict(app.sights()[0], app.theater.dome) == "blocked by lamp"
}

// A dome with no obstructions, and three pairs of eyes, which may be far below its opening.
fn any_room(edit rng: random.Rng) -> (Dome, List<Vector>) {
  (radius, tilt) = (between(edit rng, 1.0, 20.0), between(edit rng, 0.0, 90.0))
  dome = Dome { ..Dome.read(samples.dome), radius, tilt, obstructions: [] }
  eyes = List.filled_by(3, _ => {
    any_direction(edit rng) * (radius * 0.8) - dome.pole() * between(edit rng, 0.0, radius * 2.5)
  })

  (dome, eyes)
}

// A shape of any kind and size, placed so that this is its nearest point to the dome's center.
fn obstruction_touching(edit rng: random.Rng, nearest: Vector) -> Obstruction {
  half = Vector.zero().map(_ => between(edit rng, 0.1, 6.0).powi(2))

  // Where the point has a 0, it's anywhere on a side of the shape, and not at an edge.
  slide = between(edit rng, -1.0, 1.0)
  outward = nearest.map(part => if part == 0.0 { slide } else { part / part.abs() })
  level = vector(nearest.x, nearest.y, 0.0).normalize() else vector(slide, 0.0, 0.0)
  (shape, to_middle): (Shape, Vector) = match rng.below(3) {
    0 => (
      :box(Cuboid { width: half.x * 2.0, depth: half.y * 2.0, height: half.z * 2.0 }),
      vector(outward.x * half.x, outward.y * half.y, outward.z * half.z),
    )
    1 => (
      :cylinder(Cylinder { radius: half.x, height: half.z * 2.0 }),
      level * half.x + vector(0.0, 0.0, outward.z * half.z),
    )
    else => (:sphere(Sphere { radius: half.x }), nearest.normalize_or_zero() * half.x)
  }

  middle = nearest + to_middle
  Obstruction { name: "thing", x: middle.x, y: middle.y, z: middle.z, shape }
}

fn does_load(dome: Dome, eyes: [Vector], thing: Obstruction) -> Bool {
  var seats = "seat,x,y,z\n"
  for i, eye in eyes { seats.add("{i},{eye.x},{eye.y},{eye.z}\n") }
  Env.arguments = save_theater(json.encode(Dome { ..dome, obstructions: [thing] }), seats)
  _ = load(cli.read<Options>("sightline")) catch Mistake(mistake) {
    expect mistake.message.starts_with(`d.json: the obstruction "thing"`)
    return false
  }

  true
}

test "any shape loads just if its nearest point is within twice the radius or a seat" (seed: u32) {
  run_as_written()
  var rng = random.new(seed)
  (dome, eyes) = any_room(edit rng)
  var limit = 2.0 * dome.radius
  for eye in eyes { limit = max(limit, eye.length()) }

  parts = any_direction(edit rng).map(part => if rng.below(3) == 0 { 0.0 } else { part })
  toward = parts.normalize() else dome.pole()
  for distance in [0.0, limit - 0.0001, limit, limit + 0.0001, limit * 100.0] {
    thing = obstruction_touching(edit rng, toward * distance)
    expect does_load(dome, eyes, thing) == (distance <= limit)
  }
}

test "nothing that touches a seat's line of sight is refused" (seed: u32) {
  run_as_written()
  var rng = random.new(seed)
  (dome, eyes) = any_room(edit rng)
  for eye in eyes {
    along = [0.0, rng.float(), 1.0][rng.below(3)]
    touched = eye.mix(any_direction(edit rng) * dome.radius, along)
    expect does_load(dome, eyes, obstruction_touching(edit rng, touched))
  }
}

test "a missing file is reported" {
  run_as_written()
  expect refusal(["--lines", "l.csv"]).contains("no such file")
}

test "her dome is never mixed with the sample's seats" {
  expect refusal(["--dome", "d.json"]).contains("--dome and --seats have to be given together")
}

test "the place and the time can be given" {
  run_as_written()
  Env.arguments = ["--place", "33.87S,151.21E", "--time", "2027-06-01 12:00"]
  Stdin.after(1s, "q")
  expect main() == 0 and Stdout.out.contains("33.87°S 151.21°E")
  expect Stdout.out.contains("2027-06-01 12:00") and Stdout.out.contains("Canopus")
}

test "a date by itself opens on that evening" {
  run_as_written()
  Env.arguments = ["--time", "2027-06-01"]
  Stdin.after(1s, "q")
  expect main() == 0 and Stdout.out.contains("2027-06-01 21:00")
}

test "the sky that it opens on doesn't depend on the time of day when it's started" {
  run_as_written()
  Env.arguments =
    each([], ["--time", "2027-06-01"], ["--time", "19:30"], ["--time", "2027-06-01 19:30"])
  options = cli.read<Options>("sightline")
  _ = tasks.sleep(24h - Duration.from_ms(Clock.now().ms() % 86_400_000))
  at_midnight = load(options).screen.app.setting
  _ = tasks.sleep(each(1ms, 59s, 14h, 23h))
  expect load(options).screen.app.setting == at_midnight
}

test "a place that isn't one is refused" {
  expect refusal(["--place", "95,0"]) == "sightline: a latitude is from -90 to 90"
}

test "the tour is saved as it changes, and is there the next time" {
  run_as_written()
  Env.arguments = ["--tour", "show.json"]
  Stdin.after(1s, "/vega\rm")
  Signals.after(2s, :term)
  _ = main()
  expect io.read_text("show.json").contains("alf-Lyr")

  Stdin.after(1s, "/orion\rmq")
  expect main() == 0
  saved = io.read_text("show.json")
  expect saved.contains("alf-Lyr") and saved.contains("Orion")
}

test "a tour still opens once the lines have given its constellation an accent" {
  run_as_written()
  Env.arguments = ["--tour", "show.json"]
  Stdin.after(1s, "/{each("boötes", "boo\u{308}tes")}\rm")
  Stdin.after(2s, "\x03")
  _ = main()
  expect io.exists("show.json") and io.read_text("show.json").contains(`"Bootes"`)

  io.save("l.csv", helpers.mixed_bootes)
  Env.arguments = ["--tour", "show.json", "--lines", "l.csv"]
  app = load(cli.read<Options>("sightline")).screen.app
  expect app.tour.stops.map(stop => stop.object.title(app.catalog.value)) == ["Boötes"]
}

test "with no file, the tour is printed at the end" {
  run_as_written()
  Stdin.after(1s, "/vega\rmq")
  expect main() == 0 and Stdout.out.contains(`"star": "alf-Lyr"`)
}

test "with no file, a tour that has no stops left isn't printed" {
  run_as_written()
  Stdin.after(1s, "/orion\rmox\x1bq")
  expect main() == 0 and not Stdout.out.contains(`"stops"`)
}

test "a tour that can't be saved is warned of, and printed" {
  run_as_written()
  Env.arguments = ["--tour", "nowhere/show.json"]
  Stdin.after(1s, "/vega\rm")
  Stdin.after(2s, "q")
  expect main() == 1 and Stdout.out.contains("isn't saved")
  expect Stdout.out.contains(`"star": "alf-Lyr"`)
}

// Runs the program on a tour's file while `outsider` runs too, and returns its exit code.
fn run_beside<E>(tour: Str = "show.json", outsider: fn() fails E) -> u8 {
  Env.arguments = ["--tour", tour, "--time", "2027-01-07 21:00Z"]
  tasks.all(() => outsider(), () => main()).1
}

// The last line of the screen, as a terminal would show it now.
fn bottom_line() -> Text {
  var pane = tui.Pane.new(80, 24, 0)
  _ = pane.push(Stdout.out)
  pane.frame(0).text().lines()[23]
}

test "a save that failed is tried again at the next change, and not at the next key" {
  run_as_written()
  Stdin.after(1s, "/orion\rm")
  Stdin.after(3s, "+")
  Stdin.after(5s, "/sirius\rm")
  Stdin.after(7s, "q")
  code = run_beside("later/show.json", () => {
    _ = tasks.sleep(2s)
    expect bottom_line().starts_with("The tour isn't saved")
    io.make_folders("later")
    _ = tasks.sleep(2s)
    expect bottom_line().starts_with("The tour isn't saved") and not io.exists("later/show.json")
    _ = tasks.sleep(2s)
    expect io.read_text("later/show.json") == saved_text(touring("Orion, Sirius"))
    expect bottom_line().starts_with("? help") and bottom_line().ends_with("2/2")
  })

  expect code == 0 and not Stdout.out.contains(`"stops"`)
}

test "a file that isn't a tour is refused, and left alone" {
  run_as_written()
  io.save("dome.json", samples.dome)
  expect refusal(["--tour", "dome.json"]).starts_with("sightline: dome.json: ")
  expect io.read_text("dome.json") == samples.dome
}

// Runs the program on show.json. `text` is saved there by someone else, `delay` after it starts.
fn run_beside_writer(text: Str, delay: Duration) -> u8 {
  run_beside(() => {
    _ = tasks.sleep(delay)
    io.save("show.json", text)
  })
}

fn tour_of_one_star() -> Text {
  app = helpers.sample_app()
  tour_file.write([Stop { object: :star(0), setting: app.setting }], app.catalog.value)
}

test "a tour that another run has saved isn't overwritten" {
  run_as_written()
  Stdin.after(2s, "/vega\rm")
  Stdin.after(3s, "q")
  code = run_beside_writer(tour_of_one_star(), 1s)
  expect io.read_text("show.json") == tour_of_one_star()
  expect code == 1 and Stdout.out.contains("isn't saved")
  expect Stdout.out.contains(`"star": "alf-Lyr"`)
}

test "a tour with no stops, saved where she found no file, isn't taken for someone else's" {
  run_as_written()
  Stdin.after(2s, "/vega\rm")
  Stdin.after(3s, "q")
  code = run_beside_writer(saved_text(helpers.sample_app()), 1s)
  expect code == 0 and io.read_text("show.json").contains("alf-Lyr")
}

test "whatever someone else saves, and whenever, it stays, and her own stops aren't lost" {
  run_as_written()
  if each(false, true) { io.save("show.json", `{"stops": []}`) }
  theirs = each(tour_of_one_star(), "half an edit", "")
  delay = each(1s, 3s, 5s)
  Stdin.after(2s, "/vega\rm")
  Stdin.after(4s, "/orion\rm")
  Stdin.after(6s, each("q", "\x03"))
  code = run_beside_writer(theirs, delay)
  expect io.read_text("show.json") == theirs

  expect code == 1 and Stdout.out.contains(`"alf-Lyr"`) and Stdout.out.contains(`"Orion"`)
}

test "an earlier version of her tour that someone puts back isn't overwritten" {
  run_as_written()
  Stdin.after(1s, "/orion\rm")
  Stdin.after(3s, "/sirius\rm")
  Stdin.after(5s, "/vega\rm")
  Stdin.after(7s, "q")
  var earlier = ""
  code = run_beside(() => {
    _ = tasks.sleep(2s)
    earlier = io.read_text("show.json")
    _ = tasks.sleep(2s)
    expect io.read_text("show.json").contains("alf-CMa")
    io.save("show.json", earlier)
    expect not Stdout.out.contains("isn't saved")
    _ = tasks.sleep(2s)
    expect Stdout.out.contains("isn't saved")
  })

  expect code == 1 and io.read_text("show.json") == earlier
  sky = helpers.sample_catalog()
  expect tour_file.read(earlier, sky).map(stop => stop.object.title(sky)) == ["Orion"]
  expect [`"Orion"`, `"alf-CMa"`, `"alf-Lyr"`].all(stop => Stdout.out.contains(stop))
}

type Meddling = leaves_alone | deletes | puts_back

test "quitting saves her tour once more, whatever became of its file" {
  run_as_written()
  meddling = each(Meddling.all)
  Stdin.after(1s, "/orion\rm")
  Stdin.after(3s, "/sirius\rm")
  Stdin.after(5s, "q")
  code = run_beside(() => {
    _ = tasks.sleep(2s)
    earlier = io.read_text("show.json")
    _ = tasks.sleep(2s)
    match meddling {
      :leaves_alone => {}
      :deletes => io.remove("show.json")
      :puts_back => io.save("show.json", earlier)
    }
  })

  (orion, both) = (saved_text(touring("Orion")), saved_text(touring("Orion, Sirius")))
  if meddling == :puts_back {
    expect code == 1 and io.read_text("show.json") == orion and Stdout.out.contains(both)
  } else {
    expect code == 0 and io.read_text("show.json") == both and not Stdout.out.contains(`"stops"`)
  }
}

table Event    | keys: Str {
  adds_sirius  | "/sirius\rm"
  adds_vega    | "/vega\rm"
  removes_last | "o\x1b[Fx\x1b"
  steps        | "n"
  they_delete  | ""
  they_save    | ""
  they_restore | ""
}

table Exit | code: u8 {
  quit     | 0
  ctrl_c   | 130
  hang_up  | 130
}

fn tour_on_disk() -> Text? { Fs.files.get("show.json").map(bytes => bytes.utf8_lossy()) }

// Runs the program on a saved tour of Orion, and checks what's left of both sides' work at its end.
fn check_ending(events: [Event], exit: Exit) {
  app = touring("Orion, Sirius, Vega")
  (sky, stops) = (app.catalog.value, app.tour.stops)
  var hers: List<Stop> = [stops[0]], has_changed = false
  first = tour_file.write(hers, sky)
  var last_seen = copy first
  io.save("show.json", first)
  for i, event in events {
    if not event.keys.is_empty() { Stdin.after(2s * (i + 1), event.keys) }
  }

  end = 2s * (events.size + 1)
  match exit {
    :quit => Stdin.after(end, "q")
    :ctrl_c => Stdin.after(end, "\x03")
    :hang_up => Signals.after(end, :hup)
  }

  var found: Text? = none
  code = run_beside(() => {
    _ = tasks.sleep(1s)
    for event in events {
      before = copy hers
      match event {
        :adds_sirius => if hers.last() != stops[1] { hers.push(stops[1]) }
        :adds_vega => if hers.last() != stops[2] { hers.push(stops[2]) }
        :removes_last => _ = hers.pop()
        :steps => {}
        :they_delete => io.remove("show.json")
        :they_save => io.save("show.json", "half an edit")
        :they_restore => io.save("show.json", first)
      }

      _ = tasks.sleep(2s)
      if hers != before {
        has_changed = true
        text = tour_file.write(hers, sky)
        if tour_on_disk() == text { last_seen = text }
      }
    }

    found = tour_on_disk()
  })

  text = tour_file.write(hers, sky)
  is_theirs = found is some(held) and held != last_seen and held != text
  expect tour_on_disk() == if has_changed and not is_theirs { text } else { found }
  if has_changed and is_theirs {
    expect code == 1 and Stdout.out.contains(text)
  } else {
    expect code == exit.code and not Stdout.out.contains(`"stops"`)
  }
}

test "however a run ends, a tour that she changed is kept, and so is anyone else's" (
  events: List<Event>,
  exit: Exit,
) {
  run_as_written()
  check_ending(events.first_items(8), exit)
}

test "a tour that's been changed back counts as changed, and one that's stepped through doesn't" {
  run_as_written()
  hers: List<Event> = each([:steps], [:adds_vega, :removes_last], [:removes_last])
  check_ending(hers + [each(Event.they_delete, :they_save, :they_restore)], each(Exit.all))
}

test "a plan is saved when it's accepted, and not before" {
  run_as_written()
  before = saved_text(touring(eight_stops))
  after = saved_text(
    touring(
      "Orion@135, Sirius@135, Taurus@135, Gemini@135, Cassiopeia@315, Ursa Major@15, Polaris@15, "
        + "Andromeda@255"
    )
  )
  io.save("show.json", before)
  Stdin.after(1s, "of\x1b")
  Stdin.after(3s, "f\r")
  Stdin.after(5s, "\x1bq")
  code = run_beside(() => {
    for wanted in [before, after] {
      _ = tasks.sleep(2s)
      expect io.read_text("show.json") == wanted
    }
  })

  expect code == 0
}

test "accepting a plan doesn't overwrite a tour that was saved while it was on the screen" {
  run_as_written()
  io.save("show.json", saved_text(touring(uneven_stops)))
  Stdin.after(1s, "of")
  Stdin.after(3s, "\r")
  Stdin.after(4s, each("\x1bq", "\x03"))
  code = run_beside_writer(tour_of_one_star(), 2s)
  expect io.read_text("show.json") == tour_of_one_star()
  expect code == 1 and Stdout.out.contains("isn't saved")
  expect Stdout.out.contains(saved_text(touring("Orion@150, Sirius@150, Gemini@105")))
}

test "a one-front plan is saved when it's accepted, and switching saves nothing" {
  run_as_written()
  (stops, planned) = each(
    (six_stops, "{six_stops.replace(",", "@135,")}@135"),
    ("Orion@187, Sirius", "Orion@142, Sirius@142"),
  )

  // Any save would drop the blank lines.
  before = "{saved_text(touring(stops))}\n\n"
  io.save("show.json", before)
  Stdin.after(1s, "of111\x1b")
  Stdin.after(3s, "f1\r")
  Stdin.after(5s, "\x1bq")
  code = run_beside(() => {
    for wanted in [before, saved_text(touring(planned))] {
      _ = tasks.sleep(2s)
      expect io.read_text("show.json") == wanted
    }
  })

  expect code == 0
}

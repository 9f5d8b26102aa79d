import json
import random
import tasks
import ./geometry { Vector, vector }
import ./helpers { any_direction, between, stray_quote }
import ./main { run_main }
import ./obstruction { Cuboid, Cylinder, Obstruction, Shape, Sphere }
import ./panel
import ./search

with main

fn refusal(arguments: List<Text>) -> Text {
  Env.arguments = arguments
  Stdin.after(1s, "q")  // This ends a run that should have been refused.
  expect run_main() == 2 and Stdout.out.is_empty()
  Log.lines.join("\n")
}

test "a mistake in a file is reported with the file and the line" {
  run_as_written()
  io.save("s.csv", "id,ra,dec,mag\na,1,1,1\na,2,2,2\n")
  expect refusal(["--stars", "s.csv"]) == "sightline: s.csv: line 3: the id a is used twice"
}

test "two stray quotes don't lose a seat" {
  run_as_written()
  io.save("d.json", samples.dome)
  io.save(
    "s.csv",
    """
      seat,x,y,z,facing,recline
      A1,-1,2,-1.5,0,30
      "A2,0,2,-1.5,0
      A3",1,2,-1.5,0,30
      A4,2,2,-1.5,0,30
      """,
  )
  expect refusal(["--dome", "d.json", "--seats", "s.csv"])
    == "sightline: s.csv: line 3: {stray_quote}"
}

test "two stray quotes don't lose a star, and a note of two lines is refused too" {
  run_as_written()
  ditto_marks = """
    id,name,ra,dec,mag,color,notes
    r,Rigel,5.242,-8.20,0.1,"
    s,Sirius,6.752,-16.72,-1.5,",bright
    v,Vega,18.616,38.78,0.0,white,
    """
  long_note = "id,name,ra,dec,mag,notes\nr,Rigel,5.242,-8.20,0.1,\"blue\nsupergiant\"\n"
  io.save("s.csv", each(ditto_marks, long_note))
  expect refusal(["--stars", "s.csv"]) == "sightline: s.csv: line 2: {stray_quote}"
}

test "two stray quotes don't lose a line of a constellation" {
  run_as_written()
  io.save("l.csv", "constellation,stars,note\nA,alf-Boo eps-Boo,\"\nB,alf-Ori bet-Ori\"\n")
  expect refusal(["--lines", "l.csv"]) == "sightline: l.csv: line 2: {stray_quote}"
}

test "a missing file is reported" {
  run_as_written()
  expect refusal(["--lines", "l.csv"]).contains("no such file")
}

test "a file that isn't a tour is refused, and left alone" {
  run_as_written()
  io.save("dome.json", samples.dome)
  expect refusal(["--tour", "dome.json"]).starts_with("sightline: dome.json: ")
  expect io.read_text("dome.json") == samples.dome
}

test "her dome is never mixed with the sample's seats" {
  expect refusal(["--dome", "d.json"]).contains("--dome and --seats have to be given together")
}

test "the place and the time can be given" {
  run_as_written()
  Env.arguments = ["--place", "33.87S,151.21E", "--time", "2027-06-01 12:00"]
  Stdin.after(1s, "q")
  expect run_main() == 0 and Stdout.out.contains("33.87°S 151.21°E")
  expect Stdout.out.contains("2027-06-01 12:00") and Stdout.out.contains("Canopus")
}

test "a date by itself opens on that evening" {
  run_as_written()
  Env.arguments = ["--time", "2027-06-01"]
  Stdin.after(1s, "q")
  expect run_main() == 0 and Stdout.out.contains("2027-06-01 21:00")
}

test "the sky that it opens on doesn't depend on the time of day when it's started" {
  run_as_written()
  Env.arguments =
    each([], ["--time", "2027-06-01"], ["--time", "19:30"], ["--time", "2027-06-01 19:30"])
  options = cli.read<Options>("sightline")
  _ = tasks.sleep(24h - Duration.from_ms(Clock.now().ms() % 86_400_000))
  at_midnight = load(options).0.setting
  _ = tasks.sleep(each(1ms, 59s, 14h, 23h))
  expect load(options).0.setting == at_midnight
}

test "a place that isn't one is refused" {
  expect refusal(["--place", "95,0"]) == "sightline: a latitude is from -90 to 90"
}

// Saves a theater's two files, and returns the arguments that open them.
fn save_theater(dome: Str, seats: Str = samples.seats) -> List<Text> {
  io.save("d.json", dome)
  io.save("s.csv", seats)
  ["--dome", "d.json", "--seats", "s.csv", "--time", "2027-01-07 21:00Z"]
}

fn load_looking_at(name: Str, arguments: List<Text>) -> App {
  Env.arguments = arguments
  var app = load(cli.read<Options>("sightline")).0
  app.choose(search.find(app.catalog.value, name)[0])
  app
}

fn sample_dome_with(obstruction: Str) -> Text {
  samples.dome.replace(`"obstructions": [`, `"obstructions": [` + obstruction + ",")
}

const ball = `{"name": "ball", "x": X, "y": 0, "z": 0, "shape": {"type": "sphere", "radius": 1}}`

test "an obstruction that's far outside the dome is refused, in the dome's file" {
  run_as_written()
  (dome, name) = each(
    (
      samples.dome.replace(`-3.6, "y": 4.4, "z": -1.6`, `-360, "y": 440, "z": -160`),
      "speaker tower",
    ),
    (sample_dome_with(ball.replace("X", "16.1")), "ball"),
  )
  expect refusal(save_theater(dome))
    == "sightline: d.json: the obstruction \"{name}\" is far outside the dome. Lengths are in meters."
}

test "one that comes within twice the radius loads, wherever its middle is" {
  run_as_written()
  beam = `
    {"name": "beam", "x": 30, "y": 0, "z": -5,
      "shape": {"type": "box", "width": 60, "depth": 1, "height": 1}}
    `
  dome = sample_dome_with(each(ball.replace("X", "15.9"), ball.replace("X", "16"), beam))
  expect helpers.on_panel(load_looking_at("sirius", save_theater(dome))) == 36
}

test "so does one that's farther off, but nearer than a seat" {
  run_as_written()
  dome = `
    {"radius": 3, "tilt": 0, "place": {"latitude": 90, "longitude": 0},
      "neck": {"turn": 60, "up": 45, "down": 45},
      "obstructions": [
        {"name": "lamp", "x": 0, "y": 0, "z": -7, "shape": {"type": "sphere", "radius": 0.5}}]}
    `
  files = save_theater(dome, "seat,x,y,z\nA1,0,0,-8\n")
  app = load_looking_at("polaris", files)
  expect panel.verdict(app.sights()[0], app.theater.dome) == "blocked by lamp"
}

// A dome with no obstructions, and three pairs of eyes, which may be far below its opening.
fn any_room(edit rng: random.Rng) -> (Dome, List<Vector>) {
  (radius, tilt) = (between(edit rng, 1.0, 20.0), between(edit rng, 0.0, 90.0))
  dome = Dome { ..Dome.read(samples.dome), radius, tilt, obstructions: [] }
  eyes = List.filled_by(3, _ => {
    any_direction(edit rng) * (radius * 0.8) - dome.pole() * between(edit rng, 0.0, radius * 2.5)
  })

  (dome, eyes)
}

// A shape of any kind and size, placed so that this is its nearest point to the dome's center.
fn obstruction_touching(edit rng: random.Rng, nearest: Vector) -> Obstruction {
  half = Vector.zero().map(_ => between(edit rng, 0.1, 6.0).powi(2))

  // Where the point has a 0, it's anywhere on a side of the shape, and not at an edge.
  slide = between(edit rng, -1.0, 1.0)
  outward = nearest.map(part => if part == 0.0 { slide } else { part / part.abs() })
  level = vector(nearest.x, nearest.y, 0.0).normalize() else vector(slide, 0.0, 0.0)
  (shape, to_middle): (Shape, Vector) = match rng.below(3) {
    0 => (
      :box(Cuboid { width: half.x * 2.0, depth: half.y * 2.0, height: half.z * 2.0 }),
      vector(outward.x * half.x, outward.y * half.y, outward.z * half.z),
    )
    1 => (
      :cylinder(Cylinder { radius: half.x, height: half.z * 2.0 }),
      level * half.x + vector(0.0, 0.0, outward.z * half.z),
    )
    else => (:sphere(Sphere { radius: half.x }), nearest.normalize_or_zero() * half.x)
  }

  middle = nearest + to_middle
  Obstruction { name: "thing", x: middle.x, y: middle.y, z: middle.z, shape }
}

fn does_load(dome: Dome, eyes: [Vector], thing: Obstruction) -> Bool {
  var seats = "seat,x,y,z\n"
  for i, eye in eyes { seats.add("{i},{eye.x},{eye.y},{eye.z}\n") }
  Env.arguments = save_theater(json.encode(Dome { ..dome, obstructions: [thing] }), seats)
  _ = load(cli.read<Options>("sightline")) catch Mistake(mistake) {
    expect mistake.message.starts_with(`d.json: the obstruction "thing"`)
    return false
  }

  true
}

test "any shape loads just if its nearest point is within twice the radius or a seat" (seed: u32) {
  run_as_written()
  var rng = random.new(seed)
  (dome, eyes) = any_room(edit rng)
  var limit = 2.0 * dome.radius
  for eye in eyes { limit = max(limit, eye.length()) }

  parts = any_direction(edit rng).map(part => if rng.below(3) == 0 { 0.0 } else { part })
  toward = parts.normalize() else dome.pole()
  for distance in [0.0, limit - 0.0001, limit, limit + 0.0001, limit * 100.0] {
    thing = obstruction_touching(edit rng, toward * distance)
    expect does_load(dome, eyes, thing) == (distance <= limit)
  }
}

test "nothing that touches a seat's line of sight is refused" (seed: u32) {
  run_as_written()
  var rng = random.new(seed)
  (dome, eyes) = any_room(edit rng)
  for eye in eyes {
    along = [0.0, rng.float(), 1.0][rng.below(3)]
    touched = eye.mix(any_direction(edit rng) * dome.radius, along)
    expect does_load(dome, eyes, obstruction_touching(edit rng, touched))
  }
}

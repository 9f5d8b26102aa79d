// The command line, and loading what it names.
import cli
import io
import system
import zone
import ./app { App }
import ./catalog { Catalog }
import ./input { Mistake }
import ./samples
import ./saving { Saver }
import ./setting { Setting }
import ./theater { Dome, Theater }
import ./tour { Tour }

// The time of day that the chart opens on, unless another is given.
const evening = "21:00"

// A star chart on a tilted planetarium dome, which shows the seats that can see each object. It has
// a sample sky and a sample theater, for when no files are given.
pub data Options {
  stars: cli.File?,      // the star list, as CSV: id, name, ra (hours), dec, mag
  lines: cli.File?,      // the constellation lines, as CSV: constellation, stars
  dome: cli.File?,       // the dome, its tilt, the neck angles and the obstructions, as JSON
  seats: cli.File?,      // the seats, as CSV: seat, x, y, z, facing, recline
  tour: cli.File?,       // where the tour is kept. Without this, it's printed at the end
  place: Text?,          // such as 40.7N,74W, if it isn't the dome's own
  time: Text = evening,  // a date, a time of day or both, such as "2027-01-07 21:30"
} where (dome is none) == (seats is none), "--dome and --seats have to be given together"

pub Options is cli.Cli

// Returns the app as it opens, with a saver if the tour has a file.
pub fn load(options: Options) -> (App, Saver?) {
  catalog = load_catalog(options)
  theater = load_theater(options)
  clocks = zone.local(system.time_zone()) catch e { fail Mistake { message: "{e}" } }
  opening = opening_setting(options, theater.dome, clocks)
  var app = App(catalog, theater, clocks, opening)

  file = options.tour else return (app, none)
  (stops, saver) = saving.open(file.path(), app.catalog.value) catch Mistake(mistake) {
    fail mistake_in(file, mistake)
  }

  app.tour = Tour(stops)
  (app, saver)
}

fn load_catalog(options: Options) -> Catalog {
  var catalog = read_with(options.stars, samples.stars, text => Catalog.read(text))

  // The sample's lines join the sample's stars, so another star list has none by default.
  if options.lines is not none or options.stars is none {
    read_with(options.lines, samples.lines, text => catalog.read_lines(text))
  }

  catalog
}

fn load_theater(options: Options) -> Theater {
  dome = read_with(options.dome, samples.dome, text => Dome.read(text))
  theater = read_with(options.seats, samples.seats, text => Theater.read(dome, text))
  theater.check_obstructions() catch e { fail mistake_in(options.dome, e) }
  theater
}

fn opening_setting(options: Options, dome: Dome, clocks: zone.Zone) -> Setting {
  place = if options.place is some(text) { setting.read_place(text) } else { dome.place }
  tonight = setting.read_time(evening, clocks, Clock.now())
  Setting { place, time: setting.read_time(options.time, clocks, tonight), front: dome.front }
}

fn mistake_in(file: cli.File?, mistake: Mistake) -> Mistake {
  source = if file is some(given) { given.path().display() } else { "the sample" }
  Mistake { message: "{source}: {mistake.message}" }
}

// Passes `parse` a file's text, or `sample` if there's no file, and says where any mistake is.
fn read_with<T: Owned>(file: cli.File?, sample: Str, parse: fn(Str) -> T fails Mistake) -> T {
  text = if file is some(given) { io.read_text(given.path()) } else { "{sample}" }
  parse(text) catch e { fail mistake_in(file, e) }
}

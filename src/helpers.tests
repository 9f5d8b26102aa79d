// Helpers for the tests of several modules.
import random
import zone
import ./app { App }
import ./astronomy { Place }
import ./catalog { Catalog }
import ./geometry { Vector, direction }
import ./samples
import ./search
import ./setting { Setting }
import ./theater { Dome, Neck, Theater }
import ./tour { Stop, Tour }
import ./tour_file

pub fn between(edit rng: random.Rng, low: F64, high: F64) -> F64 {
  low + (high - low) * rng.float()
}

pub fn any_direction(edit rng: random.Rng) -> Vector {
  direction(between(edit rng, -180.0, 180.0), between(edit rng, -1.0, 1.0).asin().to_degrees())
}

pub fn sample_dome() -> Dome { Dome.read(samples.dome) }
pub fn sample_theater() -> Theater { Theater.read(sample_dome(), samples.seats) }

// The sample catalog and theater, at 21:00 UTC on 7 January 2027.
pub fn sample_app() -> App { app_with() }

pub fn sample_catalog() -> Catalog {
  var catalog = Catalog.read(samples.stars)
  catalog.read_lines(samples.lines)
  catalog
}

// An app with a tour such as "Orion, Sirius@150", in which a front is 180 unless it's given.
pub fn touring(stops: Str, take app: App = sample_app()) -> App {
  app.tour = Tour(stops.split(',').map(stop => {
    (name, front) = stop.trim().cut('@')
    Stop { object: search.find(app.catalog.value, name)[0], setting: app.setting }.with_front(
      (front else "180").to_float() else panic("that's a front")
    )
  }))

  app
}

// A constellation or a bright star, anywhere on Earth within a year. Its front is exact as a float,
// and is a whole number of steps from about half of the others.
pub fn any_stop(edit rng: random.Rng, app: App) -> Stop {
  Stop {
    object: search.find(app.catalog.value, "")[rng.below(80)],
    setting: Setting {
      place: Place { latitude: F64(rng.below(181) - 90), longitude: F64(rng.below(361) - 180) },
      time: app.setting.time + 1m * rng.below(525_600),
      front: F64(rng.below(97) - 48) * 7.5,
    },
  }
}

pub const six_stops = "Orion, Sirius, Taurus, Gemini, Cassiopeia, Polaris"
pub const eight_stops = "Orion, Sirius, Taurus, Gemini, Cassiopeia, Ursa Major, Polaris, Andromeda"
pub const uneven_stops = "Orion@150, Sirius, Gemini@105"

// The number of comfortable seats among the verdicts that the panel is drawn from.
pub fn on_panel(app: App) -> Size { app.sights().count(sight => sight.trouble is none) }

pub const stray_quote = "a quote may be stray, since a cell isn't closed before the line break"

// Lines for the sample's stars, whose rows don't agree on an accent.
pub const mixed_bootes = """
  constellation,stars
  Boötes,del-Boo bet-Boo gam-Boo
  Bootes,eta-Boo alf-Boo eps-Boo del-Boo
  Bootes,gam-Boo rho-Boo alf-Boo
  """

pub fn app_with(
  catalog: Catalog = sample_catalog(),
  dome: Dome = sample_dome(),
  seats: Str = samples.seats,
) -> App {
  theater = Theater.read(dome, seats)
  time = Moment.from_seconds(1_799_355_600)
  App(catalog, theater, zone.Zone.new_utc(), Setting {
    place: theater.dome.place,
    time,
    front: 180.0,
  })
}

// Returns "ra,dec" for a star at this point of the dome.
pub fn listed_at(app: App, point: Vector) -> Text {
  position = app.to_room().transpose().apply(point)
  ra = position.y.atan2(position.x).to_degrees().floor_mod(360.0) / 15.0
  "{ra},{position.z.clamp(-1.0, 1.0).asin().to_degrees()}"
}

// The character in the middle cell of a chart of this many columns and rows.
pub fn middle_of(chart: Str, size: (Int, Int)) -> Char? {
  (columns, rows) = size
  (try chart.lines().get(rows / 2)).char_list().get(columns / 2)
}

// With this much freedom, some seats are comfortable with an object overhead or behind.
pub fn supple_app() -> App {
  neck = Neck { turn: 140.0, up: 55.0, down: 30.0 }
  app_with(dome: Dome { ..sample_dome(), neck })
}

// What a tour's file should hold.
pub fn saved_text(app: App) -> Text { tour_file.write(app.tour.stops, app.catalog.value) }

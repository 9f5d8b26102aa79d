// Helpers for the tests of several modules.
import random
import zone
import ./app { App }
import ./catalog { Catalog }
import ./geometry { Vector, direction }
import ./samples
import ./search
import ./setting { Setting }
import ./theater { Dome, Theater }
import ./tour { Stop, Tour }

pub fn between(edit rng: random.Rng, low: F64, high: F64) -> F64 {
  low + (high - low) * rng.float()
}

pub fn any_direction(edit rng: random.Rng) -> Vector {
  direction(between(edit rng, -180.0, 180.0), between(edit rng, -1.0, 1.0).asin().to_degrees())
}

pub fn sample_theater() -> Theater { Theater.read(Dome.read(samples.dome), samples.seats) }

// The sample sky and theater, at 21:00 UTC on 7 January 2027.
pub fn sample_app() -> App { app_with(sample_catalog()) }

pub fn sample_catalog() -> Catalog {
  var catalog = Catalog.read(samples.stars)
  catalog.read_lines(samples.lines)
  catalog
}

// The sample with a tour such as "Orion, Sirius@150", in which a front is 180 unless it's given.
pub fn touring(stops: Str) -> App {
  var app = sample_app()
  app.tour = Tour(stops.split(',').map(stop => {
    (name, front) = stop.trim().cut('@')
    Stop { object: search.find(app.catalog.value, name)[0], setting: app.setting }.with_front(
      (front else "180").to_float() else panic("that's a front")
    )
  }))

  app
}

pub const six_stops = "Orion, Sirius, Taurus, Gemini, Cassiopeia, Polaris"
pub const eight_stops = "Orion, Sirius, Taurus, Gemini, Cassiopeia, Ursa Major, Polaris, Andromeda"
pub const uneven_stops = "Orion@150, Sirius, Gemini@105"

// The number of comfortable seats among the verdicts that the panel is drawn from.
pub fn on_panel(app: App) -> Size { app.sights().count(sight => sight.trouble is none) }

pub const stray_quote = "a quote may be stray, since a cell isn't closed before the line break"

// Lines for the sample's stars, whose rows don't agree on an accent.
pub const mixed_bootes = """
  constellation,stars
  Boötes,del-Boo bet-Boo gam-Boo
  Bootes,eta-Boo alf-Boo eps-Boo del-Boo
  Bootes,gam-Boo rho-Boo alf-Boo
  """

pub fn app_with(catalog: Catalog, dome: Dome = Dome.read(samples.dome)) -> App {
  theater = Theater.read(dome, samples.seats)
  time = Moment.from_seconds(1_799_355_600)
  App(catalog, theater, zone.Zone.new_utc(), Setting {
    place: theater.dome.place,
    time,
    front: 180.0,
  })
}

// Returns "ra,dec" for a star at this point of the dome.
pub fn listed_at(app: App, point: Vector) -> Text {
  position = app.to_room().transpose().apply(point)
  ra = position.y.atan2(position.x).to_degrees().floor_mod(360.0) / 15.0
  "{ra},{position.z.clamp(-1.0, 1.0).asin().to_degrees()}"
}

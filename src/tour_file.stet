// A tour as JSON. Objects are saved by id or name, so that the star list can change.
import json { Json }
import ./catalog { Catalog }
import ./input { Mistake }
import ./names { object_key }
import ./search { Object }
import ./setting { Setting }
import ./tour { Stop }

type Subject = star(Text) | constellation(Text)
data SavedStop { object: Subject, sky: Setting }
data SavedTour { stops: List<SavedStop> }

SavedTour is Json { is_saved = true }

pub fn write(stops: [Stop], catalog: Catalog) -> Text {
  saved = stops.map(stop => SavedStop { object: subject(stop.object, catalog), sky: stop.setting })
  json.pretty(json.encode(SavedTour { stops: saved }))
}

// Anything unknown is refused, since the next save would drop it.
pub fn read(text: Str, catalog: Catalog) -> List<Stop> {
  saved = json.decode_strict<SavedTour>(text) catch e { fail Mistake { message: "{e}" } }
  var stops = List<Stop>()
  for stop in saved.stops {
    stops.push(Stop { object: look_up(stop.object, catalog), setting: stop.sky })
  }

  stops
}

fn subject(object: Object, catalog: Catalog) -> Subject {
  match object {
    :star(i) => :star(catalog.stars[i].id)
    :constellation(i) => :constellation(catalog.constellations[i].name)
  }
}

fn look_up(wanted: Subject, catalog: Catalog) -> Object {
  match wanted {
    :star(id) => :star(catalog.stars.find_where(star => star.id == id)
      else fail Mistake { message: "no star has the id {id}" })
    :constellation(name) => :constellation(
      catalog.constellations.find_where(figure => object_key(figure.name) == object_key(name))
        else fail Mistake { message: "no constellation is called {name}" }
    )
  }
}

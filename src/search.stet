// The objects that can be searched for, and finding them by name.
import ./catalog { Catalog }
import ./geometry { Arc, Vector }
import ./names { accented_key, object_key }

// A position in one of the catalog's two lists.
pub type Object = star(Size) | constellation(Size)

pub fn Object.title(self, catalog: Catalog) -> Text {
  match self {
    :star(i) => if catalog.stars[i].name.is_empty() {
      catalog.stars[i].id
    } else {
      catalog.stars[i].name
    }
    :constellation(i) => catalog.constellations[i].name
  }
}

pub fn Object.description(self, catalog: Catalog) -> Text {
  match self {
    :star(i) => "{catalog.stars[i].id}, mag {catalog.stars[i].magnitude.to_fixed(1)}"
    :constellation(_) => "constellation"
  }
}

pub fn Object.center(self, catalog: Catalog) -> Vector {
  match self {
    :star(i) => catalog.stars[i].position
    :constellation(i) => catalog.constellations[i].center
  }
}

// Whether the star at this position in the catalog is the object, or is on one of its lines.
pub spec fn Object.has_star(self, catalog: Catalog, star: Int) -> Bool {
  match self {
    :star(i) => star == i
    :constellation(i) => i < catalog.constellations.size
      and any line in catalog.constellations[i].lines { line.0 == star or line.1 == star }
  }
}

// The positions of its stars, from its middle outward.
pub fn Object.positions(self, catalog: Catalog) -> List<Vector> {
  // None of its stars is left out, and no other is put in.
  claim result.size > 0
  claim every i, star in catalog.stars {
    if @has_star(catalog, i) {
      any position in result { identical(position, star.position) }
    }
  }

  claim every position in result {
    any i, star in catalog.stars { @has_star(catalog, i) and identical(position, star.position) }
  }

  match self {
    :star(i) => [catalog.stars[i].position]
    :constellation(i) => catalog.constellations[i].stars.map(star => catalog.stars[star].position)
  }
}

// What's drawn of it besides its stars: a constellation's lines, and the mark at its middle.
pub fn Object.arcs(self, catalog: Catalog) -> List<Arc> {
  :constellation(i) = self else return []
  figure = catalog.constellations[i]
  var arcs = figure.lines.map(line => {
    Arc { from: catalog.stars[line.0].position, to: catalog.stars[line.1].position }
  })

  arcs.push(Arc { from: figure.center, to: figure.center })
  arcs
}

// How well a name matches, where 0 is best, or none if it doesn't. `wanted` is the key of `typed`.
fn rank(name: Str, typed: Str, wanted: Str) -> Int? {
  if name.is_empty() { return none }
  key = object_key(name)
  if key == wanted {
    return if accented_key(name) == accented_key(typed) { 0 } else { 1 }
  }

  if key.starts_with(wanted) { return 2 }
  if key.contains(wanted) { 3 } else { none }
}

// Returns the objects whose name or id has the typed text in it, with whole names first, and
// of those the ones whose accents are as typed. Among equals, constellations come first and then
// the brighter stars.
pub fn find(catalog: Catalog, typed: Str) -> List<Object> {
  wanted = object_key(typed)
  var found = List<(Int, Object)>()
  for i, figure in catalog.constellations {
    if rank(figure.name, typed, wanted) is some(place) { found.push((place, :constellation(i))) }
  }

  for i, star in catalog.stars {
    ranks = [star.name, star.id].filter_map(name => rank(name, typed, wanted))
    if ranks.min() is some(place) { found.push((place, :star(i))) }
  }

  found.sort_by_int(entry => entry.0)
  found.map(entry => entry.1)
}

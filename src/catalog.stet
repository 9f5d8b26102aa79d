// The star list and the constellation lines.
import csv
import ./astronomy
import ./geometry { Vector, angle_between }
import ./input { Mistake, mistake_at }
import ./names { object_key }

// `name` is empty for a star that has none.
pub data Star { id: Text, name: Text, position: Vector, magnitude: F64 }

// `lines` and `stars` hold positions in the catalog's list of stars. `stars` begins with those that
// are nearest to `center`.
pub data Constellation { name: Text, lines: List<(Size, Size)>, stars: List<Size>, center: Vector }

pub type Catalog {
  pub readonly stars: List<Star>,
  pub readonly constellations: List<Constellation>,
}
  // The brightest stars come first, so the chart can stop at the first that's too faint.
  claim every i in 1..@stars.size { @stars[i - 1].magnitude <= @stars[i].magnitude }
  claim every figure in @constellations { figure.is_whole(@stars.size) }

// The stars that a constellation is judged by are exactly the ends of the lines that are drawn.
pub spec fn Constellation.is_whole(self, star_count: Int) -> Bool {
  @stars.size > 0
    and every line in @lines { @stars.has(line.0) and @stars.has(line.1) }
    and every star in @stars {
      star < star_count and any line in @lines { line.0 == star or line.1 == star }
    }
}

type Hours = F64 where 0.0 <= it <= 24.0, "must be in hours, from 0 to 24"
type Magnitude = F64 where it.is_finite(), "must be a number"
type Word = Text where not it.is_empty() and not it.contains(" "), "must be one word"

data StarRow is csv.Csv {
  id: Word,
  name: Text?,
  ra: Hours,
  dec: astronomy.Latitude,
  mag: Magnitude,
}

data LineRow is csv.Csv { constellation: input.Name, stars: Text }

fn star_rows(text: Str) -> List<(Int, StarRow)> { input.rows<StarRow>(text, ["name"]) }

// Reads a star list, as a catalog that has no constellations yet.
pub fn Catalog.read(text: Str) -> Catalog {
  // Each row becomes a star, or else the file is refused.
  claim if succeeds and star_rows(text) returns rows { result.stars.size == rows.size }

  var stars = List<Star>(), ids = Set<Text>()
  for (line, row) in star_rows(text) {
    // Floats sort into order only if none is NaN.
    invariant every star in stars { star.magnitude.is_finite() }

    if not ids.add(row.id) { fail mistake_at(line, "the id {row.id} is used twice") }
    position = astronomy.celestial(row.ra, row.dec)
    stars.push(Star { id: row.id, name: row.name else "", position, magnitude: row.mag })
  }

  if stars.is_empty() { fail Mistake { message: "there are no stars" } }
  stars.sort_by(star => star.magnitude)
  Catalog { stars, constellations: [] }
}

// Reads constellation lines. Each row is one stroke of the pen, through two or more stars. Names
// are compared as a search compares them, and keep their first spelling.
pub fn Catalog.read_lines(edit self, text: Str) {
  var by_id = Map<Text, Size>(), figures = Map<Text, List<(Size, Size)>>()
  var spellings = Map<Text, Text>()
  for index, star in @stars { by_id[star.id] = index }

  for (line, row) in input.rows<LineRow>(text) {
    name = spellings.get_or_insert(object_key(row.constellation), row.constellation)
    var stroke = List<Size>()
    for id in row.stars.words() {
      stroke.push(by_id.get(id) else fail mistake_at(line, "no star has the id {id}"))
    }

    if stroke.size < 2 { fail mistake_at(line, "a line needs two or more stars") }
    for i in 1..stroke.size {
      (from, to) = (@stars[stroke[i - 1]], @stars[stroke[i]])
      if angle_between(from.position, to.position) > 179.999 {
        fail mistake_at(line, "{from.id} is opposite {to.id}, so no one line joins them")
      }

      figures.get_or_insert(name, []).push((stroke[i - 1], stroke[i]))
    }
  }

  @constellations = figures.map((name, lines) => @constellation(name, lines))
}

fn Catalog.constellation(self, name: Str, lines: [(Size, Size)]) -> Constellation {
  require lines.size > 0

  claim result.lines == lines and result.is_whole(@stars.size)

  var members = Set<Size>(), sum = Vector.zero()
  for at, line in lines {
    invariant every done in lines[..at] { members.has(done.0) and members.has(done.1) }
    invariant every star in members {
      any done in lines { done.0 == star or done.1 == star }
    }

    members.extend([line.0, line.1])
  }

  for index in members {
    invariant every star in members { _rest.has(star) or star < @stars.size }

    sum += @stars[index].position
  }

  // A figure that rings the whole sky has no middle, so one of its stars stands in.
  center = sum.normalize() else @stars[lines[0].0].position
  stars = members.keys().sorted_by(index => angle_between(@stars[index].position, center))
  Constellation { name, lines, stars, center }
}

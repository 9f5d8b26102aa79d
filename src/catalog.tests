import ./samples

const header = "id,name,ra,dec,mag\n"
const three_stars = header + "a,Faint,0,0,5\nb,,1,0,2\nc,Bright,2,0,-1\n"

fn problem_with(stars: Str, lines: Str = "") -> Text {
  {
    var catalog = Catalog.read(stars)
    catalog.read_lines("constellation,stars\n{lines}")
  } catch e {
    return e.message
  }

  "none"
}

test "the brightest stars come first" {
  expect Catalog.read(three_stars).stars.map(star => star.id) == ["c", "b", "a"]
}

test "a spreadsheet's habits are accepted" {
  catalog = Catalog.read("\u{feff}ID, RA, Dec, Mag, Notes\r\n,,,,\r\nx, 6, 0, 1,\"a, b\"\r\n")
  expect catalog.stars.size == 1 and catalog.stars[0].name == ""
  expect angle_between(catalog.stars[0].position, geometry.y_axis) < 1e-9
}

test "commas and doubled quotes can be quoted" {
  lines = ["id,name,ra,dec,mag,notes", `r,"Rigel, the ""foot""",5.242,-8.20,0.1,"a,b,c,d,e,f"`, ""]
  catalog = Catalog.read(lines.join(each("\n", "\r\n")))
  expect catalog.stars.map(star => star.name) == [`Rigel, the "foot"`]
}

test "rows with one name make one constellation" {
  var catalog = Catalog.read(three_stars)
  catalog.read_lines("constellation,stars\nKite,a b c\nBar,a b\nKite,c a\n")
  expect catalog.constellations.map(figure => figure.name) == ["Kite", "Bar"]
  expect catalog.constellations[0].lines == [(2, 1), (1, 0), (0, 2)]
  expect catalog.constellations[0].stars[0] == 1
}

test "a slip of the shift key doesn't split a constellation in two" {
  var catalog = Catalog.read(three_stars)
  catalog.read_lines("constellation,stars\nUrsa Major,a b\nUrsa major,b c\n")
  expect catalog.constellations.map(figure => figure.name) == ["Ursa Major"]
  expect catalog.constellations[0].stars.size == 3
}

fn figures_named(names: [Str]) -> List<Text> {
  var catalog = Catalog.read(three_stars)
  catalog.read_lines("constellation,stars\n" + names.map(name => "{name},a b\n").join(""))
  catalog.constellations.map(figure => figure.name)
}

test "accents never keep two constellations apart, but an iota subscript is a letter" {
  expect figures_named(["Wěi", "Wèi"]) == ["Wěi"]
  expect figures_named(["Λαγῳός", "ΛΑΓΩΙΟΣ", "Λαγω\u{345}ος", "Λαγωός"]) == ["Λαγῳός", "Λαγωός"]
}

test "a star's name comes only from the column called name" {
  expect Catalog.read("id,proper,ra,dec,mag\na,Sirius,0,0,1\n").stars[0].name == ""
}

type Figure = kite | bar
type Id = a | b | c
data Stroke { figure: Figure, first: Id, second: Id, rest: List<Id> }

test "every step of every stroke is a line of its own constellation" (strokes: List<Stroke>) {
  var text = "constellation,stars\n", wanted = Map<Text, List<Text>>()
  for stroke in strokes {
    var ids: List<Text> = [stroke.first.name, stroke.second.name]
    for id in stroke.rest { ids.push(id.name) }
    text.add("{stroke.figure.name},{ids.join(" ")}\n")
    for i in 1..ids.size {
      wanted.get_or_insert(stroke.figure.name, []).push(ids[i - 1] + ids[i])
    }
  }

  var catalog = Catalog.read(three_stars)
  catalog.read_lines(text)
  expect wanted == Map.of(
    catalog.constellations,
    figure => (
      figure.name,
      figure.lines.map(((from, to)) => catalog.stars[from].id + catalog.stars[to].id),
    ),
  )
}

test "a constellation across 0 hours has its center there" {
  var catalog = Catalog.read(header + "a,,23,0,1\nb,,1,0,1\n")
  catalog.read_lines("constellation,stars\nSeam,a b\n")
  expect angle_between(catalog.constellations[0].center, geometry.x_axis) < 1e-9
}

test "a mistake is reported with its line" {
  expect problem_with(three_stars, "Kite,a b\n") == "none"
  expect problem_with(header) == "there are no stars"
  expect problem_with(three_stars + "a,,3,0,1\n") == "line 5: the id a is used twice"
  expect problem_with(three_stars, "Kite,a b\nKite,a z\n") == "line 3: no star has the id z"
  expect problem_with(three_stars, "Kite,a\n") == "line 2: a line needs two or more stars"
  expect problem_with(header + "a,,0,0,1\nb,,12,0,1\n", "Bar,a b\n")
    == "line 2: a is opposite b, so no one line joins them"
}

test "a bad cell is refused" {
  row = each(
    "a,,88.8,7,1",
    "a,,5,91,1",
    "a,,5,7,",
    "a,,5,7,NaN",
    "a,,5,7,1e999",
    "a b,,5,7,1",
    "a,,5",
  )
  expect problem_with(header + row).contains("line 2")
}

test "the sample catalog loads, and none of its lines strays across the sky" {
  var catalog = Catalog.read(samples.stars)
  catalog.read_lines(samples.lines)
  for figure in catalog.constellations {
    for (from, to) in figure.lines {
      expect angle_between(catalog.stars[from].position, catalog.stars[to].position) < 26.0
    }
  }
}

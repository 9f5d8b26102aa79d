import json
import unicode
import ./helpers { sample_app }
import ./tour { Stop }
import ./tour_file

fn titles(typed: Str) -> List<Text> {
  catalog = sample_app().catalog.value
  find(catalog, typed).map(object => object.title(catalog))
}

test "an exact name comes first, then names that begin with it, then the rest" {
  expect titles(" ORION ") == ["Orion", "Orion Nebula"]
  expect titles("mira") == ["Mira", "Mirach", "Miram"]
  expect titles("galaxy")[0] == "Andromeda Galaxy"
}

test "a name is found without its accents, and the one that has them as typed comes first" {
  catalog = Catalog.read("id,name,ra,dec,mag\na,Mirá,0,0,2\nb,Mira,1,0,5\nc,Mirach,2,0,1\n")
  expect find(catalog, "mira").map(star => star.title(catalog)) == ["Mira", "Mirá", "Mirach"]
  expect find(catalog, each("mirá", "MIRA\u{301}")).map(star => star.title(catalog))
    == ["Mirá", "Mira", "Mirach"]
}

test "an id finds a star, with a name or without" {
  expect titles("alf-lyr") == ["Vega"] and titles("m31") == ["Andromeda Galaxy"]
  expect titles("sig-ori") == ["sig-Ori"]
}

test "nothing typed lists everything, and nonsense nothing" {
  expect titles("").size == 325 + sample_app().catalog.constellations.size
  expect titles("xyzzy").is_empty()
}

test "the search opens on the constellations, and then the stars from the brightest" {
  catalog = sample_app().catalog.value
  expect find(catalog, each("", " "))
    == List.filled_by(catalog.constellations.size, i => Object.constellation(i))
      + List.filled_by(catalog.stars.size, i => Object.star(i))
}

table Spelling | text: Str       | figure: Int {
  usual        | "Boötes"        | 0
  shouted      | "BOÖTES"        | 0
  decomposed   | "Boo\u{308}tes" | 0
  plain        | "Bootes"        | 0
  misplaced    | "BÖOTÉS"        | 0
  other        | "Lyra"          | 1
  other_lower  | "lyra"          | 1
  other_long   | "Lȳra"          | 1
}

test "however its rows spell a name, a search or a saved tour finds every line of it" {
  rows = List.filled_by(3, _ => each(Spelling.all))
  var catalog = Catalog.read("id,ra,dec,mag\na,0,0,1\nb,1,0,1\n")
  catalog.read_lines("constellation,stars\n" + rows.map(row => "{row.text},a b\n").join(""))
  stop = Stop { object: :constellation(0), setting: sample_app().setting }
  for row in rows {
    found = find(catalog, row.text)
    expect found is [:constellation(i)]
      and catalog.constellations[i].lines.size == rows.count(other => other.figure == row.figure)
    expect found[0].title(catalog) == rows.first_where(other => other.figure == row.figure)?.text
    saved = tour_file.write([stop], catalog).replace(catalog.constellations[0].name, row.text)
    expect tour_file.read(saved, catalog).map(read => read.object) == found
  }
}

table Blank | text: Str  | is_space: Bool {
  space     | " "        | true
  tab       | "\t"       | true
  no_break  | "\u{a0}"   | true
  no_width  | "\u{200b}" | false
}

// What's before, between and after the two words of a name.
data Spacing { before: List<Blank>, between: List<Blank>, after: List<Blank> }

fn Spacing.name(self) -> Text {
  runs = [@before, @between, @after].map(run => run.map(blank => blank.text).join(""))
  "{runs[0]}Ursa{runs[1]}Major{runs[2]}"
}

fn Spacing.is_two_words(self) -> Bool { @between.any(blank => blank.is_space) }

test "however its rows space a name, a search or a saved tour finds every line of it" (
  rows: List<Spacing>,
) {
  var catalog = Catalog.read("id,ra,dec,mag\na,0,0,1\nb,1,0,1\n")
  catalog.read_lines("constellation,stars\n" + rows.map(row => "{row.name()},a b\n").join(""))
  stop = Stop { object: :constellation(0), setting: sample_app().setting }
  for row in rows {
    alike = rows.filter(other => other.is_two_words() == row.is_two_words())
    found = find(catalog, row.name())
    expect found is [:constellation(i)] and catalog.constellations[i].lines.size == alike.size
    expect found[0].title(catalog) == alike[0].name().trim()
    saved = tour_file.write([stop], catalog)
      .replace(json.encode(catalog.constellations[0].name), json.encode(row.name()))
    expect tour_file.read(saved, catalog).map(read => read.object) == found
  }
}

test "spacing has no say in the order of a search" (listed: Spacing, typed: Spacing) {
  if not (listed.is_two_words() and typed.is_two_words()) { return }
  var stars = "id,name,ra,dec,mag\n"
  for i, name in ["Ursa Majoris", "Úrsa Major", listed.name(), typed.name()] {
    stars.add("{i},{name},0,0,{i}\n")
  }

  expect find(Catalog.read(stars), typed.name()) == [:star(2), :star(3), :star(1), :star(0)]
}

test "every Latin letter with marks is its plain letter, however it's stored" {
  for code in 0xc0..0x1f00 {
    letter = Char.of(u32(code)) else panic("these are all characters")
    parts = unicode.nfd("{letter}")
    if not parts[0].is_letter() { continue }
    var catalog = Catalog.read("id,ra,dec,mag\n1,0,0,1\n2,1,0,1\n")
    names = ["x{letter}x", "x{parts}x", "x{parts[..1]}x"]
    catalog.read_lines("constellation,stars\n" + names.map(name => "{name},1 2\n").join(""))
    expect catalog.constellations.size == 1
    for name in names { expect find(catalog, name) == [:constellation(0)] }
  }
}

// `lower` is the letter apart from its case and how it's stored, and `bare` has no accent either.
table Letter | text: Str  | lower: Str | bare: Str {
  a          | "a"        | "a"        | "a"
  capital_a  | "A"        | "a"        | "a"
  long_a     | "Ā"        | "ā"        | "a"
  a_and_mark | "a\u{304}" | "ā"        | "a"
  n          | "n"        | "n"        | "n"
  tilde_n    | "ñ"        | "ñ"        | "n"
}

type Letters = List<Letter> where 1 <= it.size <= 3

fn written(name: [Letter]) -> Text { name.map(letter => letter.text).join("") }

// The whole name with its accents as typed, the whole name, its beginning, and any other part.
fn plain_rank(name: [Letter], typed: [Letter]) -> Int? {
  (whole, part) =
    (name.map(letter => letter.bare).join(""), typed.map(letter => letter.bare).join(""))
  [
    name.map(letter => letter.lower) == typed.map(letter => letter.lower),
    whole == part,
    whole.starts_with(part),
    whole.contains(part),
  ].find(true)
}

test "a search lists just the names that match, in their order" (names: List<Letters>) {
  var stars = "id,name,ra,dec,mag\n0,,0,0,0\n"
  for i, name in names { stars.add("{i + 1},{written(name)},0,0,{i + 1}\n") }
  catalog = Catalog.read(stars)
  for typed in names {
    var wanted = List<Object>()
    for place in 0..4 {
      for i, name in names {
        if plain_rank(name, typed) == place { wanted.push(:star(i + 1)) }
      }
    }

    expect find(catalog, written(typed)) == wanted
  }
}

test "what matches apart from its capitals matches apart from its accents too" {
  pieces = [
    "ß",
    "ss",
    "ﬁ",
    "İ",
    "ᾳ",
    "ς",
    "Ɫ",
    "и",
    "\u{306}",
    "\u{301}",
    "한",
    "\u{1112}\u{1161}",
    " ",
  ]
  name = "1{pieces[each(0..pieces.size)]}{pieces[each(0..pieces.size)]}"
  catalog = Catalog.read("id,name,ra,dec,mag\n0,{name},0,0,0\n")
  for piece in pieces {
    for typed in [piece, unicode.upper(piece), unicode.lower(piece), name] {
      if unicode.name_key(name).contains(unicode.name_key(typed)) {
        expect find(catalog, typed) == [:star(0)]
      }
    }
  }
}

test "ids that differ in an accent are two stars, in the lines and in a tour" {
  var catalog = Catalog.read("id,ra,dec,mag\né,0,0,1\ne,1,0,2\n")
  catalog.read_lines("constellation,stars\nBar,e é\n")
  expect catalog.constellations[0].lines == [(1, 0)]
  expect find(catalog, "e") == [:star(1), :star(0)]
  stops = [Stop { object: :star(each(0, 1)), setting: sample_app().setting }]
  expect tour_file.read(tour_file.write(stops, catalog), catalog) == stops
}

import ./helpers { sample_app }
import ./tour { Stop }
import ./tour_file

fn titles(typed: Str) -> List<Text> {
  sky = sample_app().catalog.value
  find(sky, typed).map(object => object.title(sky))
}

test "an exact name comes first, then names that begin with it, then the rest" {
  expect titles(" ORION ") == ["Orion", "Orion Nebula"]
  expect titles("mira") == ["Mira", "Mirach", "Miram"]
  expect titles("galaxy")[0] == "Andromeda Galaxy"
}

test "a name is found without its accents, and the one that has them as typed comes first" {
  sky = Catalog.read("id,name,ra,dec,mag\na,Mirá,0,0,2\nb,Mira,1,0,5\nc,Mirach,2,0,1\n")
  expect find(sky, "mira").map(star => star.title(sky)) == ["Mira", "Mirá", "Mirach"]
  expect find(sky, each("mirá", "MIRA\u{301}")).map(star => star.title(sky))
    == ["Mirá", "Mira", "Mirach"]
}

test "an id finds a star, with a name or without" {
  expect titles("alf-lyr") == ["Vega"] and titles("m31") == ["Andromeda Galaxy"]
  expect titles("sig-ori") == ["sig-Ori"]
}

test "nothing typed lists everything, and nonsense nothing" {
  expect titles("").size == 325 + sample_app().catalog.constellations.size
  expect titles("xyzzy").is_empty()
}

test "the search opens on the constellations, and then the stars from the brightest" {
  sky = sample_app().catalog.value
  expect find(sky, each("", " "))
    == List.filled_by(sky.constellations.size, i => Object.constellation(i))
      + List.filled_by(sky.stars.size, i => Object.star(i))
}

table Spelling | text: Str       | figure: Int {
  usual        | "Boötes"        | 0
  shouted      | "BOÖTES"        | 0
  decomposed   | "Boo\u{308}tes" | 0
  other        | "Lyra"          | 1
  other_lower  | "lyra"          | 1
}

test "however its rows spell a name, a search or a saved tour finds every line of it" {
  rows = List.filled_by(3, _ => each(Spelling.all))
  var sky = Catalog.read("id,ra,dec,mag\na,0,0,1\nb,1,0,1\n")
  sky.read_lines("constellation,stars\n" + rows.map(row => "{row.text},a b\n").join(""))
  stop = Stop { object: :constellation(0), setting: sample_app().setting }
  for row in rows {
    found = find(sky, row.text)
    expect found is [:constellation(i)]
      and sky.constellations[i].lines.size == rows.count(other => other.figure == row.figure)
    saved = tour_file.write([stop], sky).replace(sky.constellations[0].name, row.text)
    expect tour_file.read(saved, sky).map(read => read.object) == found
  }
}

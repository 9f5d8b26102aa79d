import ./helpers { sample_app }

fn titles(typed: Str) -> List<Text> {
  sky = sample_app().catalog.value
  find(sky, typed).map(object => object.title(sky))
}

test "an exact name comes first, then names that begin with it, then the rest" {
  expect titles(" ORION ") == ["Orion", "Orion Nebula"]
  expect titles("mira") == ["Mira", "Mirach", "Miram"]
  expect titles("galaxy")[0] == "Andromeda Galaxy"
}

test "an id finds a star, with a name or without" {
  expect titles("alf-lyr") == ["Vega"] and titles("m31") == ["Andromeda Galaxy"]
  expect titles("sig-ori") == ["sig-Ori"]
}

test "nothing typed lists everything, and nonsense nothing" {
  expect titles("").size == 325 + sample_app().catalog.constellations.size
  expect titles("xyzzy").is_empty()
}

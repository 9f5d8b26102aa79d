import ./helpers { sample_app }

test "a tour reads back" (picks: List<(u16, Setting)>) {
  catalog = sample_app().catalog.value
  everything = search.find(catalog, "")
  stops =
    picks.map(((pick, setting)) => Stop { object: everything[pick % everything.size], setting })
  expect read(write(stops, catalog), catalog) == stops
}

test "a stop that isn't in the catalog is reported" {
  app = sample_app()
  text = write([Stop { object: :star(0), setting: app.setting }], app.catalog.value)
  expect read(text.replace("alf-CMa", "lost"), app.catalog.value) fails Mistake {
    message: "no star has the id lost",
  }
}

// What becomes of her tour over a whole run of the program. saving.tests tries single saves.
import cli
import io
import tasks
import extra/tui
import ./helpers { eight_stops, saved_text, six_stops, touring, uneven_stops }
import ./loading { Options }
import ./main { run_main }
import ./tour { Stop }
import ./tour_file

with main

// Runs the program on a tour's file while `outsider` runs too, and returns its exit code.
fn run_beside<E>(tour: Str = "show.json", outsider: fn() fails E) -> u8 {
  Env.arguments = ["--tour", tour, "--time", "2027-01-07 21:00Z"]
  tasks.all(() => outsider(), () => run_main()).1
}

test "README.md's first tour goes as it says" {
  run_as_written()
  Env.arguments = ["--time", "2027-01-07 21:00+00:00", "--tour", "show.json"]
  Stdin.after(1s, "/orion\rm/sirius\rmof\r\x1bq")
  expect run_main() == 0
  expect io.read_text("show.json") == saved_text(touring("Orion@150, Sirius@150"))
}

test "the tour is saved as it changes, and is there the next time" {
  run_as_written()
  Env.arguments = ["--tour", "show.json"]
  Stdin.after(1s, "/vega\rm")
  Signals.after(2s, :term)
  _ = run_main()
  expect io.read_text("show.json").contains("alf-Lyr")

  Stdin.after(1s, "/orion\rmq")
  expect run_main() == 0
  saved = io.read_text("show.json")
  expect saved.contains("alf-Lyr") and saved.contains("Orion")
}

test "a tour still opens once the lines have given its constellation an accent" {
  run_as_written()
  Env.arguments = ["--tour", "show.json"]
  Stdin.after(1s, "/{each("boötes", "boo\u{308}tes")}\rm")
  Stdin.after(2s, "\x03")
  _ = run_main()
  expect io.exists("show.json") and io.read_text("show.json").contains(`"Bootes"`)

  io.save("l.csv", helpers.mixed_bootes)
  Env.arguments = ["--tour", "show.json", "--lines", "l.csv"]
  app = loading.load(cli.read<Options>("sightline")).0
  expect app.tour.stops.map(stop => stop.object.title(app.catalog.value)) == ["Boötes"]
}

test "a plan is saved when it's accepted, and not before" {
  run_as_written()
  before = saved_text(touring(eight_stops))
  after = saved_text(
    touring(
      "Orion@135, Sirius@135, Taurus@135, Gemini@135, Cassiopeia@315, Ursa Major@15, Polaris@15, "
        + "Andromeda@255"
    )
  )
  io.save("show.json", before)
  Stdin.after(1s, "of\x1b")
  Stdin.after(3s, "f\r")
  Stdin.after(5s, "\x1bq")
  code = run_beside(() => {
    for wanted in [before, after] {
      _ = tasks.sleep(2s)
      expect io.read_text("show.json") == wanted
    }
  })

  expect code == 0
}

test "a one-front plan is saved when it's accepted, and switching saves nothing" {
  run_as_written()
  (stops, planned) = each(
    (six_stops, "{six_stops.replace(",", "@135,")}@135"),
    ("Orion@187, Sirius", "Orion@142, Sirius@142"),
  )

  // Any save would drop the blank lines.
  before = "{saved_text(touring(stops))}\n\n"
  io.save("show.json", before)
  Stdin.after(1s, "of111\x1b")
  Stdin.after(3s, "f1\r")
  Stdin.after(5s, "\x1bq")
  code = run_beside(() => {
    for wanted in [before, saved_text(touring(planned))] {
      _ = tasks.sleep(2s)
      expect io.read_text("show.json") == wanted
    }
  })

  expect code == 0
}

test "with no file, the tour is printed at the end" {
  run_as_written()
  Stdin.after(1s, "/vega\rmq")
  expect run_main() == 0 and Stdout.out.contains(`"star": "alf-Lyr"`)
}

test "with no file, a tour that has no stops left isn't printed" {
  run_as_written()
  Stdin.after(1s, "/orion\rmox\x1bq")
  expect run_main() == 0 and not Stdout.out.contains(`"stops"`)
}

test "a tour that can't be saved is warned of, and printed" {
  run_as_written()
  Env.arguments = ["--tour", "nowhere/show.json"]
  Stdin.after(1s, "/vega\rm")
  Stdin.after(2s, "q")
  expect run_main() == 1 and Stdout.out.contains("isn't saved")
  expect Stdout.out.contains(`"star": "alf-Lyr"`)
}

// The last line of the screen, as a terminal would show it now.
fn bottom_line() -> Text {
  var pane = tui.Pane.new(80, 24, 0)
  _ = pane.push(Stdout.out)
  pane.frame(0).text().lines()[23]
}

test "a save that failed is tried again at the next change, and not at the next key" {
  run_as_written()
  Stdin.after(1s, "/orion\rm")
  Stdin.after(3s, "+")
  Stdin.after(5s, "/sirius\rm")
  Stdin.after(7s, "q")
  code = run_beside("later/show.json", () => {
    _ = tasks.sleep(2s)
    expect bottom_line().starts_with("The tour isn't saved")
    io.make_folders("later")
    _ = tasks.sleep(2s)
    expect bottom_line().starts_with("The tour isn't saved") and not io.exists("later/show.json")
    _ = tasks.sleep(2s)
    expect io.read_text("later/show.json") == saved_text(touring("Orion, Sirius"))
    expect bottom_line().starts_with("? help") and bottom_line().ends_with("2/2")
  })

  expect code == 0 and not Stdout.out.contains(`"stops"`)
}

// Runs the program on show.json. `text` is saved there by someone else, `delay` after it starts.
fn run_beside_writer(text: Str, delay: Duration) -> u8 {
  run_beside(() => {
    _ = tasks.sleep(delay)
    io.save("show.json", text)
  })
}

fn tour_of_one_star() -> Text {
  app = helpers.sample_app()
  tour_file.write([Stop { object: :star(0), setting: app.setting }], app.catalog.value)
}

test "a tour that another run has saved isn't overwritten" {
  run_as_written()
  Stdin.after(2s, "/vega\rm")
  Stdin.after(3s, "q")
  code = run_beside_writer(tour_of_one_star(), 1s)
  expect io.read_text("show.json") == tour_of_one_star()
  expect code == 1 and Stdout.out.contains("isn't saved")
  expect Stdout.out.contains(`"star": "alf-Lyr"`)
}

test "a tour with no stops, saved where she found no file, isn't taken for someone else's" {
  run_as_written()
  Stdin.after(2s, "/vega\rm")
  Stdin.after(3s, "q")
  code = run_beside_writer(saved_text(helpers.sample_app()), 1s)
  expect code == 0 and io.read_text("show.json").contains("alf-Lyr")
}

test "whatever someone else saves, and whenever, it stays, and her own stops aren't lost" {
  run_as_written()
  if each(false, true) { io.save("show.json", `{"stops": []}`) }
  theirs = each(tour_of_one_star(), "half an edit", "")
  delay = each(1s, 3s, 5s)
  Stdin.after(2s, "/vega\rm")
  Stdin.after(4s, "/orion\rm")
  Stdin.after(6s, each("q", "\x03"))
  code = run_beside_writer(theirs, delay)
  expect io.read_text("show.json") == theirs

  expect code == 1 and Stdout.out.contains(`"alf-Lyr"`) and Stdout.out.contains(`"Orion"`)
}

test "an earlier version of her tour that someone puts back isn't overwritten" {
  run_as_written()
  Stdin.after(1s, "/orion\rm")
  Stdin.after(3s, "/sirius\rm")
  Stdin.after(5s, "/vega\rm")
  Stdin.after(7s, "q")
  var earlier = ""
  code = run_beside(() => {
    _ = tasks.sleep(2s)
    earlier = io.read_text("show.json")
    _ = tasks.sleep(2s)
    expect io.read_text("show.json").contains("alf-CMa")
    io.save("show.json", earlier)
    expect not Stdout.out.contains("isn't saved")
    _ = tasks.sleep(2s)
    expect Stdout.out.contains("isn't saved")
  })

  expect code == 1 and io.read_text("show.json") == earlier
  catalog = helpers.sample_catalog()
  expect tour_file.read(earlier, catalog).map(stop => stop.object.title(catalog)) == ["Orion"]
  expect [`"Orion"`, `"alf-CMa"`, `"alf-Lyr"`].all(stop => Stdout.out.contains(stop))
}

test "accepting a plan doesn't overwrite a tour that was saved while it was on the screen" {
  run_as_written()
  io.save("show.json", saved_text(touring(uneven_stops)))
  Stdin.after(1s, "of")
  Stdin.after(3s, "\r")
  Stdin.after(4s, each("\x1bq", "\x03"))
  code = run_beside_writer(tour_of_one_star(), 2s)
  expect io.read_text("show.json") == tour_of_one_star()
  expect code == 1 and Stdout.out.contains("isn't saved")
  expect Stdout.out.contains(saved_text(touring("Orion@150, Sirius@150, Gemini@105")))
}

type Meddling = leaves_alone | deletes | puts_back

test "quitting saves her tour once more, whatever became of its file" {
  run_as_written()
  meddling = each(Meddling.all)
  Stdin.after(1s, "/orion\rm")
  Stdin.after(3s, "/sirius\rm")
  Stdin.after(5s, "q")
  code = run_beside(() => {
    _ = tasks.sleep(2s)
    earlier = io.read_text("show.json")
    _ = tasks.sleep(2s)
    match meddling {
      :leaves_alone => {}
      :deletes => io.remove("show.json")
      :puts_back => io.save("show.json", earlier)
    }
  })

  (orion, both) = (saved_text(touring("Orion")), saved_text(touring("Orion, Sirius")))
  if meddling == :puts_back {
    expect code == 1 and io.read_text("show.json") == orion and Stdout.out.contains(both)
  } else {
    expect code == 0 and io.read_text("show.json") == both and not Stdout.out.contains(`"stops"`)
  }
}

table Event    | keys: Str {
  adds_sirius  | "/sirius\rm"
  adds_vega    | "/vega\rm"
  removes_last | "o\x1b[Fx\x1b"
  steps        | "n"
  they_delete  | ""
  they_save    | ""
  they_restore | ""
}

table Exit | code: u8 {
  quit     | 0
  ctrl_c   | 130
  hang_up  | 130
}

fn tour_on_disk() -> Text? { Fs.files.get("show.json").map(bytes => bytes.utf8_lossy()) }

// Runs the program on a saved tour of Orion, and checks what's left of both sides' work at its end.
fn check_ending(events: [Event], exit: Exit) {
  app = touring("Orion, Sirius, Vega")
  (catalog, stops) = (app.catalog.value, app.tour.stops)
  var hers: List<Stop> = [stops[0]], has_changed = false
  first = tour_file.write(hers, catalog)
  var last_seen = copy first
  io.save("show.json", first)
  for i, event in events {
    if not event.keys.is_empty() { Stdin.after(2s * (i + 1), event.keys) }
  }

  end = 2s * (events.size + 1)
  match exit {
    :quit => Stdin.after(end, "q")
    :ctrl_c => Stdin.after(end, "\x03")
    :hang_up => Signals.after(end, :hup)
  }

  var found: Text? = none
  code = run_beside(() => {
    _ = tasks.sleep(1s)
    for event in events {
      before = copy hers
      match event {
        :adds_sirius => if hers.last() != stops[1] { hers.push(stops[1]) }
        :adds_vega => if hers.last() != stops[2] { hers.push(stops[2]) }
        :removes_last => _ = hers.pop()
        :steps => {}
        :they_delete => io.remove("show.json")
        :they_save => io.save("show.json", "half an edit")
        :they_restore => io.save("show.json", first)
      }

      _ = tasks.sleep(2s)
      if hers != before {
        has_changed = true
        text = tour_file.write(hers, catalog)
        if tour_on_disk() == text { last_seen = text }
      }
    }

    found = tour_on_disk()
  })

  text = tour_file.write(hers, catalog)
  is_theirs = found is some(held) and held != last_seen and held != text
  expect tour_on_disk() == if has_changed and not is_theirs { text } else { found }
  if has_changed and is_theirs {
    expect code == 1 and Stdout.out.contains(text)
  } else {
    expect code == exit.code and not Stdout.out.contains(`"stops"`)
  }
}

test "however a run ends, a tour that she changed is kept, and so is anyone else's" (
  events: List<Event>,
  exit: Exit,
) {
  run_as_written()
  check_ending(events.first_items(8), exit)
}

test "a tour that's been changed back counts as changed, and one that's stepped through doesn't" {
  run_as_written()
  hers: List<Event> = each([:steps], [:adds_vega, :removes_last], [:removes_last])
  check_ending(hers + [each(Event.they_delete, :they_save, :they_restore)], each(Exit.all))
}

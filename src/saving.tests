import sim
import system { FakeDisk, FakeLog }
import tasks
import ./helpers { app_with, sample_app }
import ./tour { Tour }

with Fs, Disk = FakeDisk.new(), Log = FakeLog.new()

test "whatever fails, the file holds the old tour or the new one" {
  app = sample_app()
  stop = Stop { object: :star(0), setting: app.setting }
  before = tour_file.write([stop], app.catalog.value)
  Fs.files["show.json"] = copy before.bytes
  var changed = copy app
  changed.tour = Tour([stop, stop])
  var saver = Saver { path: "show.json", tried: [stop], own_texts: [before] }
  simulate(() => saver.save(changed))
  Disk.restart(Sim.below(9))
  held = Fs.files.get("show.json") else panic("the file is gone")
  expect held == tour_text(changed).bytes or (held == before.bytes and saver.status is :failed(_))
}

// The sample, once she has added a stop for this star.
fn app_with_stop(star: Size) -> App {
  var app = sample_app()
  app.choose(:star(star))
  app.add_stop()
  app
}

// The saver of a run that has found no tour in its file.
fn new_saver() -> Saver { Saver { path: "show.json", tried: [], own_texts: [] } }

// Returns the tour if the run takes it to be saved.
fn saved_by_run(star: Size) -> Text? {
  var saver = new_saver()
  app = app_with_stop(star)
  saver.save(app)
  if saver.status == :saved { tour_text(app) } else { none }
}

test "of two runs that save at once, only one whose tour is in the file takes it to be saved" {
  (first, second) = simulate(() => tasks.all(() => saved_by_run(0), () => saved_by_run(1)))
  for saved in [first, second] {
    if saved is some(text) { expect Fs.files.get("show.json") == text.bytes }
  }
}

test "a save of her own that failed isn't taken for someone else's" {
  var saver = new_saver()
  simulate(() => saver.save(app_with_stop(0)))
  saver.save(app_with_stop(1))
  expect saver.status == :saved and io.read_text("show.json") == tour_text(app_with_stop(1))
}

test "a tour that she was kept from saving isn't hers to overwrite when someone else saves it" {
  run_as_written()
  var saver = new_saver()
  io.save("show.json", "half an edit")
  saver.save(app_with_stop(0))
  theirs = tour_text(app_with_stop(0))
  io.save("show.json", theirs)
  saver.save(app_with_stop(1))
  expect saver.status is :failed(_) and io.read_text("show.json") == theirs
}

// Three tours whose texts are of one size, and differ only in their last stop.
type Version = a | b | c
type Move = she_saves(Version) | her_disk_is_full(Version) | they_save(Version) | they_delete

// Starts a run on a file that holds the tour `a`, and checks the file after each of her saves.
fn check_moves(moves: [Move]) {
  catalog = Catalog.read("id,ra,dec,mag\na,0,0,1\nb,1,0,2\nc,2,0,3\n")
  apps = Version.all.map(version => {
    var app = app_with(catalog)
    app.tour = Tour([0, Int(version)].map(i => Stop { object: :star(i), setting: app.setting }))
    app
  })

  texts = apps.map(app => tour_text(app))
  io.save("show.json", texts[0])
  var saver = open("show.json", catalog).1

  // `last_seen` is what she last read or saved. A save that her disk failed may have happened, for
  // all that she can tell, so that text is `in_doubt` until the next good save.
  var held: Version? = :a, last_seen: Version = :a, in_doubt = List<Version>()
  for move in moves {
    match move {
      :they_save(version) => {
        io.save("show.json", texts[Int(version)])
        held = version
      }
      :they_delete => {
        io.remove("show.json")
        held = none
      }
      :she_saves(version) | :her_disk_is_full(version) => {
        has_room = move is :she_saves(_)
        if not has_room { Disk.free_bytes = 0 }
        saver.save(apps[Int(version)])
        Disk.free_bytes = 1_000_000

        is_theirs = held is some(found) and found != last_seen and found != version
        if is_theirs and not in_doubt.any(tried => held == tried) {
          expect saver.status is :failed(_)
        }

        if has_room and not is_theirs { expect saver.status == :saved }
        expect (saver.status == :saved) == (saver.warning() is none)
        if saver.status == :saved {
          (held, last_seen, in_doubt) = (version, version, [])
        } else if not has_room {
          in_doubt.push(version)
        }

        expect Fs.files.get("show.json") == held.map(found => copy texts[Int(found)].bytes)
      }
    }
  }
}

test "she saves just when nobody else has, whatever each of them did before" (moves: List<Move>) {
  run_as_written()
  check_moves(moves)
}

test "that goes for any version that they save after any two of her saves" {
  run_as_written()
  hers = List.filled_by(2, _ => {
    version = each(Version.all)
    each(Move.she_saves(version), :her_disk_is_full(version))
  })

  before: List<Move> = each([], [:they_save(:b)], [:they_delete])
  check_moves(before + hers + [:they_save(each(Version.all)), :she_saves(each(Version.all))])
}

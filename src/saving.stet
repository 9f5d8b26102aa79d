// Keeps her tour, by saving it at each change and at the end, or else by printing it.
import io
import ./app { App }
import ./catalog { Catalog }
import ./tour { Stop }
import ./tour_file

// How long the screen may wait while another run saves the tour.
const max_wait = 2s

// How the last save went. Each change is followed by a save, so a tour is never `unchanged` again,
// even if she changes it back.
type Status = unchanged | saved | failed(reason: Text)

pub type Saver {
  path: Path,
  // The tour as it was loaded, or as it was at the last attempt to save it.
  tried: List<Stop>,
  // What the file may hold if nobody else has changed it. A save that fails may still have
  // happened, so there can be several.
  own_texts: List<Text>,
  status: Status = :unchanged,
}

data ChangedElsewhere {}

// Reads the tour in a file. A missing file counts as one that holds a tour with no stops.
pub fn open(take path: Path, catalog: Catalog) -> (List<Stop>, Saver) {
  text = io.read_text(path) catch io.Error { reason: :missing, .. } { tour_file.write([], catalog) }
  stops = tour_file.read(text, catalog)
  (stops, Saver { path, tried: stops, own_texts: [text] })
}

// Call this after each key. A save that failed isn't tried again until the tour changes again.
pub fn Saver.save_if_changed(edit self, app: App) {
  if app.tour.stops != @tried { @save(app) }
}

pub fn Saver.warning(self) -> Text? {
  if @status is :failed(reason) { "The tour isn't saved: {reason}" } else { none }
}

// Makes sure that her work outlives the program. A tour that she has changed is saved once more,
// and one that isn't in a file is printed. Returns false if it has a file, and couldn't be saved.
pub fn finish(take saver: Saver?, app: App) -> Bool {
  var last = saver else {
    if not app.tour.stops.is_empty() { Console.print(tour_text(app)) }
    return true
  }

  if last.status == :unchanged { return true }

  // Even after a good save, the file may have been deleted or replaced since.
  last.save(app)
  if last.status != :saved { Console.print(tour_text(app)) }
  last.status == :saved
}

fn Saver.save(edit self, app: App) {
  text = tour_text(app)
  @tried = app.tour.stops
  io.update(@path, wait: max_wait, found => {
    if found is some(bytes)
        and bytes != text.bytes
        and not @own_texts.any(own => own.bytes == bytes) {
      fail ChangedElsewhere {}
    }

    // A text becomes her own only here, where it may reach the file.
    _ = @own_texts.push_unique(text)
    copy text.bytes
  }) catch e {
    @status = :failed(match e {
      ChangedElsewhere(_) => "its file was changed elsewhere. Quitting prints it."
      io.Error(problem) => "{problem}"
    })

    return
  }

  (@status, @own_texts) = (:saved, [text])
}

fn tour_text(app: App) -> Text { tour_file.write(app.tour.stops, app.catalog.value) }

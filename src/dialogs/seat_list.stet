// The list of seats, which typing narrows.
import extra/term_ui as ui
import ../app { App }
import ../dialogs { Outcome, list_rows }
import ../names { seat_key }
import ../palette { Ink }
import ../panel

// `summary` is how the seat sees the object, and is empty if there's none.
data SeatRow { seat: Size, summary: Text, ink: Ink }

pub type SeatList { typed: Text = "", rows: Frozen<List<SeatRow>>, selected: Size }

pub fn SeatList.new(app: App) -> SeatList {
  SeatList { rows: Frozen.of(seat_rows(app, "")), selected: app.seat }
}

// Lists the seats whose name's key begins with `wanted`, or whose category is that.
fn seat_rows(app: App, wanted: Str) -> List<SeatRow> {
  sights = app.sights()
  var rows = List<SeatRow>()
  for i, seat in app.theater.seats {
    sight = sights.get(i)
    is_in_group = sight is some(seen)
      and (seen.category.name == wanted or (seen.is_comfortable() and wanted == "comfortable"))
    if not (is_in_group or seat_key(seat.name).starts_with(wanted)) { continue }
    rows.push(match sight {
      some(seen) => SeatRow {
        seat: i,
        summary: "{panel.category_text(seen).pad_end(12)}{panel.verdict(seen, app.theater.dome)}",
        ink: panel.sight_ink(seen),
      }
      none => SeatRow { seat: i, summary: "", ink: :text }
    })
  }

  rows
}

// Lists what's typed, with the cursor on the seat that has that whole name, if there's one.
fn SeatList.narrow(edit self, app: App) {
  wanted = seat_key(@typed)
  rows = seat_rows(app, wanted)
  exact = rows.find_where(row => seat_key(app.theater.seats[row.seat].name) == wanted)
  (@rows, @selected) = (Frozen.of(rows), exact else 0)
}

pub fn SeatList.show(edit self, edit app: App) -> Outcome {
  is_entered = ui.text_input("seat", edit @typed, placeholder: "a seat, a category, or comfortable")
  if ui.has_changed("seat", @typed) { @narrow(app) }
  rows = @rows.value
  if rows.is_empty() {
    ui.label("No seat matches.", style: palette.style(:warning))
    return :stay
  }

  @selected = ui.list(
    "seats",
    rows.size,
    @selected,
    takes_focus: false,
    height: :fixed(list_rows),
    i => ui.row(gap: 1, () => {
      ui.label(app.theater.seats[rows[i].seat].name, width: :fixed(12))
      ui.label(rows[i].summary, style: palette.style(rows[i].ink))
    }),
  )

  if not is_entered { return :stay }
  app.choose_seat(rows[@selected].seat)
  :close
}

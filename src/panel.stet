// The panel beside the chart: the object, how the audience sees it, and the chosen seat.
import extra/tui { Frame }
import ./app { App }
import ./audience
import ./palette { Ink }
import ./seat_map
import ./setting
import ./sightline { Category, Sight }
import ./theater { Dome }

// The rows above the seat map.
const map_top = 13

pub fn draw(edit frame: Frame, app: App) {
  for row in 0..frame.rows {
    frame.put(0, row, " ".repeat(frame.columns), palette.style(:text))
  }

  sights = app.sights()
  if app.object is some(object) and app.object_center() is some(center) {
    put_line(edit frame, 0, object.title(app.catalog.value), :chosen)
    put_line(edit frame, 1, setting.position_text(app.in_sky(center)), :muted)
    draw_counts(edit frame, sights)
  } else {
    put_line(edit frame, 0, "No object is chosen.", :heading)
    put_line(edit frame, 2, "Press / to search for a star", :text)
    put_line(edit frame, 3, "or a constellation, and see", :text)
    put_line(edit frame, 4, "which seats can see it.", :text)
  }

  draw_seat(edit frame, app, sights.get(app.seat))
  draw_seat_map(edit frame, app, sights)
}

fn put_line(edit frame: Frame, row: Int, text: Str, ink: Ink) {
  frame.put(1, row, tui.truncate(text, max(frame.columns - 1, 0)), palette.style(ink))
}

fn count_line(title: Str, seats: Str, comfortable: Str) -> Text {
  "{title.pad_end(12)}{seats.pad_start(6)}{comfortable.pad_start(13)}"
}

fn draw_counts(edit frame: Frame, sights: [Sight]) {
  put_line(edit frame, 2, count_line("", "seats", "comfortable"), :muted)
  for i, category in Category.all {
    count = audience.count(sights, category)
    title = "{seat_map.symbol(category, false)} {category.name}"
    put_line(
      edit frame,
      3 + i,
      count_line(title, "{count.seats}", "{count.comfortable}"),
      seat_map.ink(category, false),
    )
    if count.comfortable > 0 {
      solid = "{seat_map.symbol(category, true)} {count.comfortable}"
      frame.put(19, 3 + i, solid.pad_start(13), palette.style(:comfortable))
    }
  }

  total = audience.total(sights)
  put_line(edit frame, 7, count_line("  all", "{total.seats}", "{total.comfortable}"), :heading)
}

fn draw_seat(edit frame: Frame, app: App, sight: Sight?) {
  put_line(edit frame, 9, "Seat {app.theater.seats[app.seat].name}", :heading)
  seen = sight else return
  frame.append("  {category_text(seen)}", palette.style(sight_ink(seen)))
  put_line(edit frame, 10, verdict(seen, app.theater.dome), sight_ink(seen))
  side = if seen.head.bearing < 0.0 { "left" } else { "right" }
  lift = if seen.head.elevation < 0.0 { "down" } else { "up" }
  (across, up) = (seen.head.bearing.abs().to_fixed(1), seen.head.elevation.abs().to_fixed(1))
  put_line(edit frame, 11, "head {across}° {side}, {up}° {lift}", :muted)
}

fn draw_seat_map(edit frame: Frame, app: App, sights: [Sight]) {
  var map = Frame.new((frame.columns - 2, frame.rows - map_top))
  for row in 0..map.rows {
    map.put(0, row, " ".repeat(map.columns), palette.style(:text))
  }

  is_exact = seat_map.draw(edit map, app.theater.seats, sights, app.seat)
  frame.put_frame(1, map_top, map)

  title = if is_exact { " front " } else { " front (seats share marks) " }
  rule = "─".repeat(max(map.columns - title.size, 0) / 2)
  put_line(edit frame, map_top - 1, "{rule}{title}{rule}", :muted)
}

pub fn sight_ink(sight: Sight) -> Ink { seat_map.ink(sight.category, sight.is_comfortable()) }

pub fn category_text(sight: Sight) -> Text {
  "{seat_map.symbol(sight.category, sight.is_comfortable())} {sight.category.name}"
}

// Says that a seat is comfortable, or why it isn't.
pub fn verdict(sight: Sight, dome: Dome) -> Text {
  claim (result == "comfortable") == sight.is_comfortable()

  partly = if sight.category == :hidden { "" } else { "partly " }
  match sight.trouble else return "comfortable" {
    :below_horizon => "{partly}below the horizon"
    :blocked(i) => "{partly}blocked by {dome.obstructions[i].name}"
    :too_far_round => "too far round for the neck"
    :too_high => "too high for the neck"
    :too_low => "too low for the neck"
  }
}

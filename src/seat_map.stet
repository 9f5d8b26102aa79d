// A map of the seats, with the front at the top.
import extra/tui { Frame, Style }
import ./camera { Way }
import ./palette { Ink }
import ./sightline { Category, Sight }
import ./theater { Seat }

// A solid symbol is a comfortable seat, so the map can be read without color.
pub table symbol(category: Category, is_comfortable: Bool) -> Str {
  :ahead    | true  => "▲"
  :ahead    | false => "△"
  :overhead | true  => "●"
  :overhead | false => "○"
  :behind   | true  => "▼"
  :behind   | false => "▽"
  :hidden   | _     => "×"
}

pub proof fn only_comfort_is_solid(category: Category, is_comfortable: Bool) {
  spec mark = symbol(category, is_comfortable)
  claim (mark == "▲" or mark == "●" or mark == "▼") == (is_comfortable and category != :hidden)
  claim (ink(category, is_comfortable) == :comfortable) == (is_comfortable and category != :hidden)
}

pub table ink(category: Category, is_comfortable: Bool) -> Ink {
  :hidden   | _     => :warning
  _         | true  => :comfortable
  :ahead    | false => :strained
  :overhead | false => :overhead
  :behind   | false => :behind
}

// A cell for several seats shows the one that's worst off.
fn badness(sight: Sight) -> (Bool, Int) { (not sight.is_comfortable(), Int(sight.category)) }

// Given each seat's cell, returns the seat that each of those cells shows.
fn seats_shown(cells: [(Int, Int)], sights: [Sight]) -> Map<(Int, Int), Size> {
  require sights.is_empty() or sights.size == cells.size

  // No seat is left off the map, and a cell shows a seat that's in it.
  claim every cell in cells { result.has(cell) }
  claim every cell, seat in result { seat < cells.size and cells[seat] == cell }

  // A comfortable mark never stands for a seat that has trouble.
  claim every i, sight in sights {
    if sights[result[cells[i]]].is_comfortable() { sight.is_comfortable() }
  }

  var shown = Map<(Int, Int), Size>()
  for i, cell in cells {
    edit worst = shown.get_or_insert(cell, i)
    if not sights.is_empty() and badness(sights[i]) > badness(sights[worst]) { worst = i }
  }

  shown
}

// Gives each value a cell from 0 to `cells` - 1, keeping their order. Values on a regular grid are
// kept evenly spaced if they fit, up to `max_step` cells apart.
fn spread(values: [F64], cells: Int, max_step: Int) -> List<Int> {
  require cells > 0

  sorted = values.sorted_by(value => value)
  var pitch = F64.infinity()
  for i in 1..sorted.size {
    gap = sorted[i] - sorted[i - 1]
    if gap > 0.01 { pitch = min(pitch, gap) }
  }

  (low, high) = (sorted.first() else return [], sorted[sorted.size - 1])
  if not pitch.is_finite() { return values.map(_ => (cells - 1) / 2) }
  fitting = F64(cells - 1) / (high - low)
  step = min((fitting * pitch + 1e-6).floor(), F64(max_step))
  scale = if step >= 1.0 { step / pitch } else { fitting }
  margin = ((F64(cells - 1) - (high - low) * scale) / 2.0 + 1e-6).floor()
  values.map(value => (margin + (value - low) * scale).round().to_int_clamped(0, cells - 1))
}

// Draws the seats, and returns whether each has a cell to itself. `sights` is empty if there's no
// object to see.
pub fn draw(edit frame: Frame, seats: [Seat], sights: [Sight], chosen: Size) -> Bool {
  if frame.columns == 0 or frame.rows == 0 { return false }
  columns = spread(seats.map(seat => seat.eye.x), frame.columns, 2)
  centered = spread(seats.map(seat => -seat.eye.y), frame.rows, 1)
  top = centered.min() else return true
  cells = List.filled_by(seats.size, i => (columns[i], centered[i] - top))
  shown = seats_shown(cells, sights)
  for (column, row), i in shown {
    (mark, color): (Str, Ink) = match sights.get(i) {
      some(sight) => (
        symbol(sight.category, sight.is_comfortable()),
        ink(sight.category, sight.is_comfortable()),
      )
      none => ("·", :text)
    }

    is_chosen = (column, row) == cells[chosen]
    frame.put(column, row, mark, Style { ..palette.style(color), reverse: is_chosen })
  }

  shown.size == seats.size
}

// Returns the nearest seat in a direction on the map, preferring one that's in line, or `from` if
// there's none.
pub fn neighbor(seats: [Seat], from: Size, way: Way) -> Size {
  require from < seats.size

  claim result < seats.size

  var best = from, least = F64.infinity()
  for i, seat in seats {
    offset = seat.eye - seats[from].eye
    (along, across) = match way {
      :left => (-offset.x, offset.y)
      :right => (offset.x, offset.y)
      :up => (offset.y, offset.x)
      :down => (-offset.y, offset.x)
    }

    cost = along + 3.0 * across.abs()
    if along > across.abs() / 2.0 and cost < least { (best, least) = (i, cost) }
  }

  best
}

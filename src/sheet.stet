// A grid of cells that takes braille dots, marks and labels, and keeps labels off what's there.
import extra/tui { Frame }
import ./camera { dots_across, dots_down }
import ./palette { Backdrop, Ink }
import ./tracing { Dot }

// `dots` has a bit for each braille dot. A cell is taken once it has a mark or a label.
data Cell { backdrop: Backdrop, dots: u8 = 0, ink: Ink = :sunken, is_taken: Bool = false }
data Writing { column: Int, row: Int, text: Text, ink: Ink }

pub type Sheet {
  pub readonly columns: Size,
  pub readonly rows: Size,
  cells: List<Cell>,
  writings: List<Writing> = [],
}

// The most cells of line that one name may cover. With more, a figure would look torn.
pub const max_line_covered = 3

const braille_bits: [[u8; 2]; 4] = [[0x01, 0x08], [0x02, 0x10], [0x04, 0x20], [0x40, 0x80]]

pub fn Sheet.new(columns: Size, rows: Size, backdrop_at: fn(Int, Int) -> Backdrop) -> Sheet {
  var cells = List<Cell>()
  for row in 0..rows {
    for column in 0..columns { cells.push(Cell { backdrop: backdrop_at(column, row) }) }
  }

  Sheet { columns, rows, cells }
}

// Returns the column and the row that a dot is in.
pub fn cell_of(dot: Dot) -> (Int, Int) {
  (dot.x.floor_div(dots_across), dot.y.floor_div(dots_down))
}

fn Sheet.index(self, column: Int, row: Int) -> Int? {
  if 0 <= column < @columns and 0 <= row < @rows { row * @columns + column } else { none }
}

pub fn Sheet.is_solid(self, column: Int, row: Int) -> Bool {
  @index(column, row) is some(index) and @cells[index].backdrop == :solid
}

// Dots are on the dome, so they're left out behind something solid.
pub fn Sheet.plot(edit self, dot: Dot, ink: Ink) {
  (column, row) = cell_of(dot)
  edit cell = @cells[@index(column, row) else return]
  if cell.backdrop == :solid { return }
  cell.dots |= braille_bits[dot.y.floor_mod(dots_down)][dot.x.floor_mod(dots_across)]
  cell.ink = ink
}

// Puts a symbol or a word at a cell. Returns false if that's taken or off the sheet, or if it would
// cover too much of a line.
pub fn Sheet.mark(edit self, column: Int, row: Int, symbol: Str, ink: Ink) -> Bool {
  covered = @dots_under(column, row, tui.display_width(symbol)) else return false
  if covered > max_line_covered { return false }
  @write(column, row, symbol, ink)
  true
}

// Writes a name next to a cell, wherever it covers least of the lines. Returns false if every place
// would touch a mark or another label, or cover more than `max_covered` cells of line.
pub fn Sheet.label(
  edit self,
  column: Int,
  row: Int,
  name: Str,
  ink: Ink,
  max_covered: Size,
) -> Bool {
  width = tui.display_width(name)
  var places: List<(Int, Int)> = [(column + 2, row), (column - 1 - width, row)]
  for left in reverse column - width..=column + 1 {
    places.extend([(left, row - 1), (left, row + 1)])
  }

  free = places.filter_map(((x, y)) => {
    if @is_taken(x - 1, y) or @is_taken(x + width, y) { return none }
    (try @dots_under(x, y, width), x, y)
  })

  (covered, left, line) = free.min_by(place => place.0) else return false
  if covered > max_covered { return false }
  @write(left, line, name, ink)
  true
}

pub fn Sheet.is_free(self, column: Int, row: Int) -> Bool {
  @index(column, row) is some(index) and not @cells[index].is_taken
}

fn Sheet.is_taken(self, column: Int, row: Int) -> Bool {
  @index(column, row) is some(index) and @cells[index].is_taken
}

// Counts the cells with dots in a run of cells, or returns none if the run is empty or isn't free.
fn Sheet.dots_under(self, column: Int, row: Int, width: Size) -> Int? {
  if width == 0 { return none }
  var count = 0
  for x in column..column + width {
    cell = @cells[try @index(x, row)]
    if cell.is_taken { return none }
    if cell.dots != 0 { count += 1 }
  }

  count
}

fn Sheet.write(edit self, column: Int, row: Int, text: Str, ink: Ink) {
  first = row * @columns + column
  for edit cell in @cells[first..first + tui.display_width(text)] { cell.is_taken = true }
  @writings.push(Writing { column, row, text, ink })
}

pub fn Sheet.paint(self, edit frame: Frame) {
  for index, cell in @cells {
    braille = Char.of(0x2800 + u32(cell.dots)) else panic("every pattern is a character")
    blank = if cell.backdrop == :solid { "░" } else { " " }
    symbol = if cell.dots == 0 { blank } else { "{braille}" }
    frame.put(index % @columns, index / @columns, symbol, palette.style(cell.ink, cell.backdrop))
  }

  for writing in @writings {
    // Each letter keeps its own cell's backdrop, if it's sure to take just one cell.
    pieces: List<Text> = if writing.text.is_ascii() {
      writing.text.char_list().map(c => "{c}")
    } else {
      [writing.text]
    }

    for i, piece in pieces {
      backdrop = @cells[writing.row * @columns + writing.column + i].backdrop
      frame.put(writing.column + i, writing.row, piece, palette.style(writing.ink, backdrop))
    }
  }
}

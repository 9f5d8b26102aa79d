import ./geometry { Angles, vector }
import ./helpers { sample_theater }

fn seat_at(x: F64, y: F64) -> Seat {
  Seat { name: "", eye: vector(x, y, 0.0), facing: 0.0, recline: 0.0 }
}

fn sight(category: Category, trouble: sightline.Trouble?) -> Sight {
  Sight { category, trouble, head: Angles { bearing: 0.0, elevation: 0.0 } }
}

const four = [seat_at(-1.0, 1.0), seat_at(1.0, 1.0), seat_at(-1.0, 0.0), seat_at(1.0, 0.0)]

const mixed = [
  sight(:ahead, none),
  sight(:overhead, :too_high),
  sight(:hidden, :below_horizon),
  sight(:behind, :too_far_round),
]

test "the front is at the top, and the right is on the right" {
  var frame = Frame.new((3, 2))
  expect draw(edit frame, four, mixed, 0)
  expect frame.text().trim_end() == "▲ ○\n× ▽"
}

test "a shared cell shows the seat that's worst off" {
  var frame = Frame.new((3, 1))
  expect not draw(edit frame, four, mixed, 0)
  expect frame.text().trim_end() == "× ▽"
}

test "a shared cell is solid only if all of its seats are comfortable, in any order" {
  pair = [mixed[0], mixed[each(1..4)]]
  var frame = Frame.new((1, 1))
  _ = draw(
    edit frame,
    four[..2],
    if each(false, true) { pair.reversed() } else { copy pair[..] },
    0,
  )
  expect frame.text().trim_end() == symbol(pair[1].category, false)
}

test "just the comfortable seats are green, and just the chosen one is highlighted" {
  var frame = Frame.new((3, 2))
  chosen = each(0..4)
  _ = draw(edit frame, four, mixed, chosen)
  marks = frame.runs().flat_map(row => row.filter(run => not run.text.is_blank()))
  expect marks.map(run => run.style.color == Ink.comfortable.color) == [true, false, false, false]
  expect marks.map(run => run.style.reverse) == List.filled_by(4, i => i == chosen)
}

test "each of the sample's seats has a cell in a small terminal" {
  var frame = Frame.new((30, 8))
  expect draw(edit frame, sample_theater().seats, [], 0) and frame.text().count("·") == 92
}

test "spread values stay in order and in range" (tenths: List<i16>, cells: u8) {
  found = spread(tenths.sorted().map(value => F64(value) / 10.0), Int(cells) + 1, 2)
  expect found.size == tenths.size and found.is_sorted() and found.all(cell => 0 <= cell <= cells)
}

test "moving stops at an edge, and can reach every seat of the sample" {
  expect Way.all.map(way => neighbor(four, 0, way)) == [0, 1, 0, 2]
  seats = sample_theater().seats
  var reached: List<Size> = [0], next = 0
  while next < reached.size {
    for way in Way.all { _ = reached.push_unique(neighbor(seats, reached[next], way)) }
    next += 1
  }

  expect reached.size == seats.size
}

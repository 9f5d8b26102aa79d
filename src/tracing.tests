import random
import ./camera { Camera, Way, Zoom }
import ./geometry { direction, z_axis }
import ./helpers { any_direction, between }

fn traced(projector: Projector, arc: Arc) -> List<Dot> {
  var dots = List<Dot>()
  projector.trace(arc, dot => dots.push(dot))
  dots
}

fn apart(a: Dot, b: Dot) -> Int { max((a.x - b.x).abs(), (a.y - b.y).abs()) }

test "a figure over the top or across the seam stays in one piece while it's panned over" {
  (height, way) = (each(90.0, 20.0), each(Way.all))
  center = direction(each(0.0, 180.0), height)
  ends = Camera.toward(center, z_axis)
  (from, to) = (ends.panned(:left, 20.0, z_axis).forward, ends.panned(:right, 20.0, z_axis).forward)
  var view = ends
  for _ in 0..20 { view = view.panned(way, -2.0, z_axis) }

  for _ in 0..40 {
    view = view.panned(way, 2.0, z_axis)
    projector = Projector { lens: Lens(view, :field_130, 80, 30), eye: Vector.zero(), radius: 7.5 }
    dots = traced(projector, Arc { from, to })
    expect dots.first() == projector.dot(from) and dots.last() == projector.dot(to)
    for i in 1..dots.size { expect apart(dots[i - 1], dots[i]) <= 1 }
  }
}

test "a line behind the camera doesn't streak across the chart" {
  view = Camera.toward(direction(0.0, 0.0), z_axis)
  (columns, rows) = each((80, 24), (300, 5))
  lens = Lens(view, :whole_dome, columns, rows)
  projector = Projector { lens, eye: Vector.zero(), radius: 7.5 }
  dots = traced(projector, Arc { from: direction(179.0, 0.0), to: direction(-179.0, 0.0) })
  expect dots.all(dot => dot.x < 0 or dot.x >= columns * 2)
}

// The plain version draws an arc as a great many separate points.
test "from any eye, the dots cover all of the arc that's in view, and nothing else" (
  seed: u32,
  zoom: Zoom,
) {
  var rng = random.new(seed)
  (from, to) = (any_direction(edit rng), any_direction(edit rng))
  if angle_between(from, to) > 179.0 { return }
  eye = any_direction(edit rng) * between(edit rng, 0.0, 6.0)
  axis = from.cross(to).normalize_or_zero()
  along = geometry.rotate(from, axis, angle_between(from, to) * rng.float())
  aim = (along * 7.5 - eye).normalize_or_zero() + any_direction(edit rng) * (zoom.field / 200.0)
  projector = Projector { lens: Lens(Camera.toward(aim, z_axis), zoom, 30, 12), eye, radius: 7.5 }

  var plain = Set<Dot>()
  steps = (angle_between(from, to) * 600.0 / zoom.field).to_int_clamped(1)
  for step in 0..=steps {
    point = geometry.rotate(from, axis, angle_between(from, to) * F64(step) / F64(steps))
    if projector.dot(point) is some(dot) and is_on_chart(dot, 5) { plain.add(dot) }
  }

  dots = traced(projector, Arc { from, to })
  for wanted in plain {
    if is_on_chart(wanted, 0) { expect dots.any(dot => apart(dot, wanted) <= 1) }
  }

  for dot in dots {
    if is_on_chart(dot, 0) { expect plain.any(wanted => apart(dot, wanted) <= 1) }
  }
}

fn is_on_chart(dot: Dot, margin: Int) -> Bool {
  -margin <= dot.x < 60 + margin and -margin <= dot.y < 48 + margin
}

test "the parts of an arc above and below the rim meet on it" {
  (from, to) = (direction(0.0, 30.0), direction(0.0, -10.0))
  above = part_toward(z_axis, Arc { from, to }) else panic("it begins above")
  below = part_toward(-z_axis, Arc { from, to }) else panic("it ends below")
  expect above.from == from and above.to == below.from and below.to == to
  expect angle_between(above.to, direction(0.0, 0.0)) < 1e-9
  expect part_toward(z_axis, Arc { from: to, to }) is none
}

import random
import ./helpers { between }

const shapes: List<Shape> = [
  :box(Cuboid { width: 2.0, depth: 2.0, height: 2.0 }),
  :cylinder(Cylinder { radius: 1.0, height: 2.0 }),
  :sphere(Sphere { radius: 1.0 }),
]

fn at_origin(shape: Shape) -> Obstruction {
  Obstruction { name: "", x: 0.0, y: 0.0, z: 0.0, shape }
}

test "only what's between the two points blocks" {
  thing = at_origin(shapes[each(0..3)])
  axis = each(geometry.x_axis, geometry.y_axis, geometry.z_axis)
  expect thing.blocks(axis * -3.0, axis * 3.0)
  expect not thing.blocks(axis * 2.0, axis * 3.0)
  expect not thing.blocks(axis * 3.0, axis * 2.0)
  expect thing.blocks(axis * 0.5, axis * 3.0)
}

test "a line that just grazes is blocked, and one beside it isn't" {
  thing = at_origin(shapes[each(0..3)])
  expect thing.blocks(vector(1.0, -3.0, 0.0), vector(1.0, 3.0, 0.0))
  expect not thing.blocks(vector(1.001, -3.0, 0.0), vector(1.001, 3.0, 0.0))
  expect not thing.blocks(vector(1.001, 0.0, -3.0), vector(1.001, 0.0, 3.0))
}

// The plain version: walk along the line, and ask whether any step is inside the shape.
fn walks_into(thing: Obstruction, from: Vector, to: Vector, margin: F64) -> Bool {
  for step in 0..=1000 {
    p = from.mix(to, F64(step) / 1000.0)
    (x, y, z) = ((p.x - thing.x).abs(), (p.y - thing.y).abs(), (p.z - thing.z).abs())
    outside_by = match thing.shape {
      :box(box) => max(x - box.width / 2.0, max(y - box.depth / 2.0, z - box.height / 2.0))
      :cylinder(cylinder) => max(x.hypot(y) - cylinder.radius, z - cylinder.height / 2.0)
      :sphere(sphere) => x.hypot(y).hypot(z) - sphere.radius
    }

    if outside_by <= margin { return true }
  }

  false
}

fn point_within(edit rng: random.Rng, reach: F64) -> Vector {
  Vector.zero().map(_ => between(edit rng, -reach, reach))
}

test "it agrees with a walk along the line" (seed: u32) {
  var rng = random.new(seed)
  size = Vector.zero().map(_ => between(edit rng, 0.1, 4.0))
  sized: List<Shape> = [
    :box(Cuboid { width: size.x, depth: size.y, height: size.z }),
    :cylinder(Cylinder { radius: size.x, height: size.z }),
    :sphere(Sphere { radius: size.x }),
  ]
  for shape in sized {
    middle = point_within(edit rng, 2.0)
    thing = Obstruction { name: "", x: middle.x, y: middle.y, z: middle.z, shape }
    (from, to) = (point_within(edit rng, 5.0), point_within(edit rng, 5.0))

    // The steps are under 2 cm long, so one comes within 1 cm of any point on the line.
    is_blocked = thing.blocks(from, to)
    expect walks_into(thing, from, to, if is_blocked { 0.01 } else { 0.0 }) == is_blocked
  }
}

test "the quick test passes over no line that touches the shape, however it's grown" (seed: u32) {
  var rng = random.new(seed), passed_over = 0
  for _ in 0..1000 {
    size = Vector.zero().map(_ => between(edit rng, 0.05, 2.0).powi(2))
    sized: List<Shape> = [
      :box(Cuboid { width: size.x, depth: size.y, height: size.z }),
      :cylinder(Cylinder { radius: size.x, height: size.z }),
      :sphere(Sphere { radius: size.x }),
    ]
    middle = point_within(edit rng, 2.0)
    thing = Obstruction {
      name: "",
      x: middle.x,
      y: middle.y,
      z: middle.z,
      shape: sized[rng.below(3)],
    }

    (from, to) = (point_within(edit rng, 5.0), point_within(edit rng, 5.0))
    margin = F64(rng.below(4)) / 2.0
    if thing.is_wide_of(from, to, margin) {
      touched = thing.span(from, to, margin)
      expect touched.enter > touched.leave
      passed_over += 1
    }
  }

  expect passed_over > 100
}

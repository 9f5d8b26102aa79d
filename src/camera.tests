import random
import ./geometry { angle_between, angles_of, direction, z_axis }
import ./helpers { any_direction }

fn spot_of(camera: Camera, line: Vector) -> Spot {
  Lens(camera, :field_90, 80, 24).project(line) else panic("it isn't straight behind")
}

test "facing south, west is on the right and higher is up" {
  camera = Camera.toward(direction(180.0, 20.0), z_axis)
  expect spot_of(camera, direction(190.0, 20.0)).x > 81.0
  expect spot_of(camera, direction(180.0, 30.0)).y < 50.0
}

test "looking straight up, the front is at the bottom and the right is on the right" {
  camera = Camera.toward(z_axis, z_axis)
  expect spot_of(camera, direction(0.0, 70.0)).y > 50.0
  expect spot_of(camera, direction(90.0, 70.0)).x > 81.0
}

test "the field spans the shorter side" {
  top = spot_of(Camera.toward(direction(0.0, 0.0), z_axis), direction(0.0, 45.0))
  expect (top.y - 2.0).abs() < 1e-9
}

test "a line of sight comes back from its spot" (seed: u32, zoom: Zoom) {
  var rng = random.new(seed)
  lens = Lens(Camera.toward(any_direction(edit rng), z_axis), zoom, 61, 17)
  line = any_direction(edit rng)
  if lens.project(line) is some(spot) { expect angle_between(lens.unproject(spot), line) < 1e-4 }
}

test "panning up carries on over the top and down the other side" {
  var camera = Camera.toward(direction(0.0, 50.0), z_axis)
  for _ in 0..8 { camera = camera.panned(:up, 10.0, z_axis) }
  expect angle_between(camera.forward, direction(180.0, 50.0)) < 1e-9
}

test "panning sideways goes round the compass at one height" {
  var camera = Camera.toward(direction(0.0, 60.0), z_axis)
  for step in 1..=18 {
    camera = camera.panned(:right, 10.0, z_axis)
    expect angle_between(camera.forward, direction(20.0 * F64(step), 60.0)) < 1e-9
  }
}

test "panning sideways at the top moves off it" {
  camera = Camera.toward(z_axis, z_axis).panned(each(Way.left, Way.right), 10.0, z_axis)
  expect (angles_of(camera.forward).elevation - 80.0).abs() < 1e-9
}

test "wherever it looks, a step goes the way that's asked, with no flip" (
  ways: List<Way>,
  start: u8,
) {
  var camera = Camera.toward(direction(0.0, F64(start % 10) * 10.0), z_axis)
  for way in ways {
    moved = camera.panned(way, 10.0, z_axis)
    spot = spot_of(camera, moved.forward)
    progress = match way {
      :left => 81.0 - spot.x
      :right => spot.x - 81.0
      :up => 50.0 - spot.y
      :down => spot.y - 50.0
    }

    // Ten degrees is 10.1 dots here.
    expect 9.5 < progress < 10.2
    expect angle_between(moved.up, camera.up) <= 25.0
    camera = moved
  }
}

test "zooming stops at either end" {
  expect Zoom.closest.closer() == :closest and Zoom.whole_dome.wider() == :whole_dome
  expect Zoom.field_90.closer().wider() == :field_90
}

import random
import ./geometry { angle_between, cos, rotate, sin, vector }
import ./helpers { any_direction, app_with, between, listed_at, sample_app, sample_dome }
import ./obstruction { Cuboid, Cylinder, Obstruction, Shape, Sphere }
import ./sightline { Category, Trouble }
import ./theater { Neck }

// A plain version of the whole way from a row of the star list to a verdict. It uses an almanac's
// trigonometry and none of the program's matrices, and is good to 0.01° within 30 years of 2000.
const plain_error = 0.01
const j2000 = Moment.from_seconds(946_728_000)

fn asin(x: F64) -> F64 { x.clamp(-1.0, 1.0).asin().to_degrees() }
fn atan2(y: F64, x: F64) -> F64 { y.atan2(x).to_degrees() }

// Changes between the equator's longitude and latitude and the ecliptic's, by the sign of `tilt`.
fn tipped(longitude: F64, latitude: F64, tilt: F64) -> (F64, F64) {
  (y, z) = (sin(longitude) * cos(latitude), sin(latitude))
  (
    atan2(y * cos(tilt) + z * sin(tilt), cos(longitude) * cos(latitude)),
    asin(z * cos(tilt) - y * sin(tilt)),
  )
}

fn plain_position(ra_hours: F64, listed_dec: F64, setting: Setting) -> Angles {
  days = (setting.time - j2000).float_seconds() / 86_400.0

  // Precession slides a star along the ecliptic by 50.29 seconds of arc a year.
  (along, off) = tipped(ra_hours * 15.0, listed_dec, 23.439)
  (ra, dec) = tipped(along + days / 365.25 * 50.29 / 3600.0, off, -23.439)
  hour_angle = (18.697374558 + 24.06570982441908 * days) * 15.0 + setting.place.longitude - ra
  latitude = setting.place.latitude
  Angles {
    bearing: atan2(
      -cos(dec) * sin(hour_angle),
      sin(dec) * cos(latitude) - cos(dec) * cos(hour_angle) * sin(latitude),
    ),
    elevation: asin(sin(dec) * sin(latitude) + cos(dec) * cos(hour_angle) * cos(latitude)),
  }
}

// `star` is a direction in the sky. The dome's one obstruction is a sphere.
fn plain_verdict(dome: Dome, seat: Seat, front: F64, star: Vector) -> (Category, Trouble?) {
  if star.z < 0.0 { return (:hidden, :below_horizon) }
  (across, on) = (star.dot(direction(front + 90.0, 0.0)), star.dot(direction(front, 0.0)))
  spot = vector(
    across,
    on * cos(dome.tilt) + star.z * sin(dome.tilt),
    star.z * cos(dome.tilt) - on * sin(dome.tilt),
  ) * dome.radius

  line = (spot - seat.eye).normalize_or_zero()
  [Obstruction { x, y, z, shape: :sphere(ball), .. }] =
    dome.obstructions else panic("it's one ball")
  to_ball = vector(x, y, z) - seat.eye
  nearest = line * to_ball.dot(line).clamp(0.0, (spot - seat.eye).length())
  if (to_ball - nearest).length() <= ball.radius { return (:hidden, :blocked(0)) }

  category: Category = if asin(line.z) >= 60.0 {
    :overhead
  } else if line.dot(direction(seat.facing, 0.0)) < 0.0 {
    :behind
  } else {
    :ahead
  }

  turn = atan2(
    line.dot(direction(seat.facing + 90.0, 0.0)),
    line.dot(direction(seat.facing, seat.recline)),
  )
  lift = asin(line.dot(direction(seat.facing, seat.recline + 90.0)))
  if turn.abs() > dome.neck.turn { return (category, :too_far_round) }
  if lift > dome.neck.up { return (category, :too_high) }
  (category, if lift < -dome.neck.down { :too_low } else { none })
}

fn any_setting(edit rng: random.Rng) -> Setting {
  Setting {
    place: Place {
      latitude: between(edit rng, -90.0, 90.0),
      longitude: between(edit rng, -180.0, 180.0),
    },
    time: j2000 + 1m * (rng.below(30_000_000) - 15_000_000),
    front: between(edit rng, -360.0, 360.0),
  }
}

fn any_theater(edit rng: random.Rng) -> Theater {
  radius = between(edit rng, 2.0, 15.0)
  ball = any_direction(edit rng) * between(edit rng, 0.0, radius)
  dome = Dome {
    radius,
    tilt: between(edit rng, 0.0, 90.0),
    place: any_setting(edit rng).place,
    neck: Neck {
      turn: between(edit rng, 0.0, 180.0),
      up: between(edit rng, 0.0, 90.0),
      down: between(edit rng, 0.0, 90.0),
    },
    obstructions: [
      Obstruction {
        name: "ball",
        x: ball.x,
        y: ball.y,
        z: ball.z,
        shape: :sphere(Sphere { radius: radius / 5.0 }),
      },
    ],
  }

  var seats = "seat,x,y,z,facing,recline\n"
  for i in 0..8 {
    eye = any_direction(edit rng) * between(edit rng, 0.0, radius - 0.11)
    (facing, recline) = (between(edit rng, -360.0, 360.0), between(edit rng, 0.0, 90.0))
    seats.add("{i},{eye.x},{eye.y},{eye.z},{facing},{recline}\n")
  }

  Theater.read(dome, seats)
}

// Compares the program with the plain version in one theater, and returns the verdicts.
fn check_against_plain(seed: u32) -> List<(Category, Trouble?)> {
  var rng = random.new(seed), verdicts = List<(Category, Trouble?)>()
  theater = any_theater(edit rng)
  for _ in 0..8 {
    (ra, dec) = (between(edit rng, 0.0, 24.0), between(edit rng, -90.0, 90.0))
    catalog = Catalog.read("id,ra,dec,mag\na,{ra},{dec},1\n")
    stop = Stop { object: :star(0), setting: any_setting(edit rng) }
    wanted = plain_position(ra, dec, stop.setting)

    // The stop is judged while another sky is on the dome.
    var app = App(catalog, theater, Zone.new_utc(), any_setting(edit rng))
    for i, sight in app.sights_at(stop) {
      // At the very edge of a verdict, either side of it is within the plain version's error.
      nearby = List.filled_by(27, k => {
        nudge =
          vector(F64(k % 3 - 1), F64(k / 3 % 3 - 1), F64(k / 9 - 1)) * plain_error.to_radians()
        star = direction(wanted.bearing, wanted.elevation) + nudge
        plain_verdict(theater.dome, theater.seats[i], stop.setting.front, star)
      })

      expect nearby.has((sight.category, sight.trouble))
      verdicts.push((sight.category, sight.trouble))
    }

    app.tour = Tour([stop])
    app.visit_stop(app.tour.next())
    shown = app.in_sky(app.object_center() else panic("the stop's object is chosen"))
    expect angle_between(
      direction(shown.bearing, shown.elevation),
      direction(wanted.bearing, wanted.elevation),
    ) < plain_error
  }

  verdicts
}

test "in any theater and sky, positions and verdicts are the plain version's" (seed: u32) {
  _ = check_against_plain(seed)
}

test "that goes for every category and every kind of trouble" {
  var seen = Set<(Category, Trouble?)>()
  for seed in 0..60 { seen.extend(check_against_plain(u32(seed))) }

  // A seat can be hidden in two ways. In another category, it's comfortable or has one of three
  // strains.
  expect seen.size == 2 + 3 * 4
}

// The sample's dome with other neck angles, and a rail, a pole and a ball anywhere in it. For one
// seed, `leeway` makes each obstruction that many centimeters larger all round, and each neck angle
// that many degrees smaller.
fn cluttered_dome(seed: u32, leeway: F64) -> Dome {
  var rng = random.new(seed)
  (thin, extra) = (between(edit rng, 0.001, 0.3) + leeway / 100.0, leeway / 50.0)
  shapes: List<Shape> = [
    :box(Cuboid { width: 6.0 + extra, depth: thin * 2.0, height: thin * 2.0 }),
    :cylinder(Cylinder { radius: thin, height: 6.0 + extra }),
    :sphere(Sphere { radius: thin + 0.3 }),
  ]
  Dome {
    ..sample_dome(),
    neck: Neck {
      turn: between(edit rng, 60.0, 180.0) - leeway,
      up: between(edit rng, 20.0, 80.0) - leeway,
      down: between(edit rng, 5.0, 80.0) - leeway,
    },
    obstructions: shapes.map(shape => {
      middle = any_direction(edit rng) * between(edit rng, 0.0, 6.0)
      Obstruction { name: "", x: middle.x, y: middle.y, z: middle.z, shape }
    }),
  }
}

// Compares the verdicts on a constellation with those on a star at every centimeter of its lines,
// and at its middle. Returns the troubles that none of its own stars has.
fn check_against_walk(seed: u32) -> List<Trouble> {
  var rng = random.new(seed), stars = "id,ra,dec,mag\n"
  (dome, stricter) = (cluttered_dome(seed, 0.0), cluttered_dome(seed, 1.0))

  // A line sags too low only between stars that are both low, so half of the figures are.
  highest = if rng.below(2) == 0 { 15.0 } else { 90.0 }
  ends = List.filled_by(3, _ => {
    in_sky = direction(between(edit rng, 0.0, 360.0), between(edit rng, 1.0, highest))
    dome.from_horizon(180.0).apply(in_sky)
  })

  sample = sample_app()
  for i, end in ends { stars.add("{i},{listed_at(sample, end)},1\n") }
  var catalog = Catalog.read(stars)
  catalog.read_lines("constellation,stars\nX,0 1 2\n")
  var app = app_with(catalog, dome)
  app.choose(:constellation(0))

  var path: List<Vector> = [app.object_center() else panic("it's chosen")]
  for i in 1..ends.size {
    (from, to) = (ends[i - 1], ends[i])
    (axis, length) = (from.cross(to).normalize_or_zero(), angle_between(from, to))
    steps = (length.to_radians() * dome.radius * 100.0).ceil().to_int_clamped(1)
    for step in 0..=steps {
      path.push(rotate(from, axis, length * F64(step) / F64(steps)))
    }
  }

  var troubles = List<Trouble>()
  sights = app.sights()
  for i in rng.below(8)..sights.size by 8 {
    seat = app.theater.seats[i]
    trouble = sights[i].trouble else {
      expect sightline.sight(dome, seat, path).trouble is none
      continue
    }

    // A trouble may lie between two steps, but then a step is very close to it.
    expect sightline.sight(stricter, seat, ends + path).trouble is not none
    if sightline.sight(dome, seat, ends).trouble is none { troubles.push(trouble) }
  }

  troubles
}

test "a constellation is comfortable just if all that's drawn of it is" (seed: u32) {
  _ = check_against_walk(seed)
}

test "that goes for each shape and each neck angle, where only a line has the trouble" {
  var seen = Set<Trouble>()
  for seed in 0..600 { seen.extend(check_against_walk(u32(seed))) }
  expect seen
    == Set.of<Trouble>([:blocked(0), :blocked(1), :blocked(2), :too_far_round, :too_high, :too_low])
}

// The ways that the view from a seat is set upright, with how far above level it then looks.
table Look     | elevation: F64 {
  lie_down     | 90.0
  change_seats | 90.0
  pan_up       | 90.0
  pan_down     | -90.0
  search       | 90.0
  follow_in    | 90.0
}

// Seat 0 lies flat and faces the front, and seats 1 and 2 face this way, flat and upright.
fn app_facing(facing: F64, tilt: F64, eye: Vector) -> App {
  dome = Dome { ..sample_dome(), tilt }
  var seats = "seat,x,y,z,facing,recline\n"
  for i, angles in ["0,90", "{facing},90", "{facing},0"] {
    seats.add("{i},{eye.x},{eye.y},{eye.z},{angles}\n")
  }

  above = dome.point_along(eye, z_axis) else panic("the dome is over the seats")
  star = listed_at(app_with(dome: dome), above)
  app_with(Catalog.read("id,ra,dec,mag\na,{star},1\n"), dome, seats)
}

test "upright from a seat is as if she'd faced its way and tipped her head" (
  seed: u32,
  look: Look,
) {
  var rng = random.new(seed)
  facing = between(edit rng, -360.0, 360.0)
  var app = app_facing(facing, between(edit rng, 0.0, 20.0), any_direction(edit rng) * 2.0)
  match look {
    :lie_down => {
      app.choose_seat(1)
      app.toggle_seat_view()
    }
    :change_seats => {
      app.toggle_seat_view()
      app.choose_seat(1)
    }
    :pan_up | :pan_down => {
      app.choose_seat(2)
      app.toggle_seat_view()
      for _ in 0..9 {
        app.pan(if look == :pan_up { :up } else { :down })
      }

      app.turn_upright()
    }
    :search => {
      app.choose_seat(2)
      app.toggle_seat_view()
      app.choose(:star(0))
    }
    :follow_in => {
      app.choose(:star(0))
      app.choose_seat(2)
      app.toggle_seat_view()
    }
  }

  expect angle_between(app.camera.forward, direction(facing, look.elevation)) < 1e-6
  expect angle_between(app.camera.up, direction(facing, look.elevation + 90.0)) < 1e-6
}

test "out of a seat, the way that it faces makes no difference" {
  var app = app_facing(each(90.0, 180.0, -45.0), 0.0, Vector.zero())
  whole_dome = app.camera
  app.choose_seat(1)
  app.toggle_seat_view()
  if each(false, true) { app.choose(:star(0)) }
  if each(false, true) { app.toggle_seat_view() } else { app.show_whole_dome() }
  expect angle_between(app.camera.up, whole_dome.up) < 1e-6
  app.turn_upright()
  expect angle_between(app.camera.up, whole_dome.up) < 1e-6
}

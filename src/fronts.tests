import ./helpers { sample_app, touring }

test "the fronts are those that [ and ] reach, the nearest first, and ] before [" (start: Bearing) {
  var app = sample_app()
  app.tour.add(Stop { object: :star(0), setting: app.setting }.with_front(start))
  found = choices(app, app.tour.stops[0])
  expect found.size == 24 and found[0].front == start and found[0].change == 0
  for i in 1..24 {
    app.visit_stop(0)
    presses = (i + 1) / 2
    for _ in 0..presses {
      app.turn_sky(if i % 2 == 1 { 15.0 } else { -15.0 })
    }

    apart = (found[i].front - app.setting.front).abs()
    expect min(apart, 360.0 - apart) < 1e-9 and 0.0 <= found[i].front < 360.0
    expect found[i].change == 15 * presses * parts
  }
}

test "a direction is the same however it's written" {
  expect heading(-90.0) == heading(270.0) and heading(360.0) == heading(-360.0)
  expect heading(0.1 + 345.0 + 15.0 - 360.0) == heading(0.1)
  expect heading(359.999_999_999_999_9) == heading(0.0)
  expect heading(180.001) > heading(180.0) and heading(-15.0) > heading(15.0)
}

test "the shared fronts are the first stop's, and the others face the same way" (
  first: Bearing,
  second: Bearing,
) {
  app = touring("Sirius@{first}, Vega@{second}")
  found = shared_choices(app)
  expect found.map(by_stop => by_stop[0]) == choices(app, app.tour.stops[0])
  expect found.all(by_stop => heading(by_stop[1].front) == heading(by_stop[0].front))
}

test "a shared front is written from 0 up to 360, except by a stop that has it already" {
  found = shared_choices(touring("Sirius@-90, Vega@10.5, Rigel@-90, Deneb@270"))[0]
  expect found.map(choice => choice.front) == [-90.0, 270.0, -90.0, 270.0]
  expect found.map(choice => F64(choice.change) / F64(parts)) == [0.0, 100.5, 0.0, 0.0]
}

// Traces arcs of the dome as unbroken runs of dots on the chart.
import ./camera { Lens }
import ./geometry { Arc, Vector, angle_between }

pub data Dot { x: Int, y: Int }

// A lens at an eye in the room, looking at a dome of this radius.
pub data Projector { lens: Lens, eye: Vector, radius: F64 }

// Returns the dot for a point of the dome, which may be off the chart, or none if it's far off.
pub fn Projector.dot(self, point: Vector) -> Dot? {
  spot = try @lens.project(point * @radius - @eye)
  Dot { x: try spot.x.floor().to_int(), y: try spot.y.floor().to_int() }
}

// Passes `add` the dots of an arc that doesn't pass through the eye. Only pieces that are wholly
// off the chart are left out.
pub fn Projector.trace(self, arc: Arc, add: fn(Dot)) {
  ball = arc.ball()
  line = ball.center * @radius - @eye
  bound = ball.radius * @radius
  if bound < line.length() {
    spread = (bound / line.length()).asin().to_degrees()
    if angle_between(line, @lens.camera.forward) - spread > @lens.reach { return }
    if spread <= @straight_enough() {
      if @dot(arc.from) is some(first) and @dot(arc.to) is some(last) {
        for dot in dots_between(first, last) { add(dot) }
      }

      return
    }
  }

  @trace(Arc { ..arc, to: ball.center }, add)
  @trace(Arc { ..arc, from: ball.center }, add)
}

// How small an angle a piece has to be within to be drawn straight. On a chart that reaches nearly
// to the projection's break, this also keeps the piece from straddling it.
fn Projector.straight_enough(self) -> F64 {
  min(3.0, min(@lens.reach / 4.0, (180.0 - @lens.reach) / 16.0))
}

spec fn are_touching(a: Dot, b: Dot) -> Bool { (a.x - b.x).abs() <= 1 and (a.y - b.y).abs() <= 1 }

// Bresenham's line.
fn dots_between(from: Dot, to: Dot) -> List<Dot> {
  // The run begins and ends where it's asked to, and has no gap.
  claim result.size > 0 and result[0] == from and result[result.size - 1] == to
  claim every i in 1..result.size { are_touching(result[i - 1], result[i]) }

  (wide, tall) = ((to.x - from.x).abs(), (to.y - from.y).abs())
  var dots: List<Dot> = [from], at = from, error = wide - tall
  while at != to {
    doubled = 2 * error
    if doubled >= -tall {
      error -= tall
      at.x += (to.x - from.x).sign()
    }

    if doubled <= wide {
      error += wide
      at.y += (to.y - from.y).sign()
    }

    dots.push(at)
  }

  dots
}

// Returns the part of an arc that's on the side of the rim where `pole` is, or none if none is.
pub fn part_toward(pole: Vector, arc: Arc) -> Arc? {
  (first, last) = (arc.from.dot(pole), arc.to.dot(pole))
  if first >= 0.0 and last >= 0.0 { return arc }
  if first < 0.0 and last < 0.0 { return none }
  crossing = (arc.from * last.abs() + arc.to * first.abs()).normalize()
    else panic("the ends of an arc aren't opposite")
  if first >= 0.0 { Arc { ..arc, to: crossing } } else { Arc { ..arc, from: crossing } }
}

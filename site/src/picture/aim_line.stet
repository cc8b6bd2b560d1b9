// The dotted line of an aim, and its ending. This is given only the forecast and no course, so it
// can't hint at what's hidden.
import ../rules/forecast { Forecast }
import ../rules/layout { ball_radius }
import ../rules/vector { Vector }
import ./drawing { Pen, dot, line, polygon, ring }

// No pencil draws in this color. The pale rim sets it off from brown paper and dark ink.
const green = "#00874a"
const pale = "#fffdf5"
const rim = 18.0

const dot_radius = 36.0
const dot_spacing = 125.0
const ring_width = 42.0
const radius = F64(ball_radius)

// A dot's center keeps this far from the ball's and from the ending's.
const clearance = radius + dot_radius

pub fn draw(pen: Pen, foreseen: Forecast) {
  (start, end) = (Vector.of(foreseen.track[0]), Vector.of(foreseen.end()))
  dots = dots_along(foreseen).filter(it => {
    (it - start).length() >= clearance and (it - end).length() >= clearance
  })

  for center in dots { dot(pen, center, dot_radius + rim, pale) }
  for center in dots { dot(pen, center, dot_radius, green) }
  match foreseen.ending {
    :rest => {
      ring(pen, end, radius - ring_width / 2.0 + rim / 2.0, ring_width + rim, pale)
      ring(pen, end, radius - ring_width / 2.0, ring_width, green)
    }
    :drop => {
      dot(pen, end, radius + rim, pale)
      dot(pen, end, radius, green)
    }
    :bounce(heading) => draw_arrowhead(pen, end, heading.with_length(radius))
  }
}

// They're evenly spaced, however fast the ball is going.
fn dots_along(foreseen: Forecast) -> List<Vector> {
  var dots = List<Vector>(), to_next = clearance + rim
  for i in 1..foreseen.track.size {
    (from, to) = (foreseen.track[i - 1], foreseen.track[i])
    step = Vector.between(from, to)
    while to_next < step.length() {
      dots.push(Vector.of(from) + step.with_length(to_next))
      to_next += dot_spacing
    }

    to_next -= step.length()
  }

  dots
}

// It stands where the ball will be, so its tip touches whatever the ball hits head on.
fn draw_arrowhead(pen: Pen, center: Vector, ahead: Vector) {
  (tip, back, side) = (center + ahead, center - ahead, ahead.turned() * 0.9)
  corners = [tip, back + side, center - ahead * 0.6, back - side, tip]
  line(pen, corners, 2.0 * rim, pale)
  polygon(pen, corners, green)
}

// The player's pencil marks.
import browser
import ../rules/paper { Point }
import ../rules/pencil { Mark }
import ../rules/vector { Vector }
import ./drawing { Pen, line }

const gray = "rgb(58 62 72 / 0.62)"
const blue = "rgb(50 100 165 / 0.5)"

pub fn draw(pen: Pen, mark: Mark) {
  match mark.subject {
    :wall => scribble(pen, mark.points, 42.0, gray)
    :slope => scribble(pen, mark.points, 64.0, blue)
    :hole => draw_cross(pen, Vector.of(mark.start()))
    :ruled_line => drawing.dashed(pen, 130.0, 70.0, () => {
      line(pen, mark.points.map(it => Vector.of(it)), 18.0, gray)
    })
  }
}

// A second, shakier pass gives the line a pencil's grain.
fn scribble(pen: Pen, points: [Point], width: F64, color: Str) {
  line(pen, points.map(it => Vector.of(it)), width, color)
  line(pen, points.map(it => shaken(it, width * 0.45)), width / 3.5, color)
}

fn shaken(point: Point, distance: F64) -> Vector {
  Vector.of(point) + Vector.at_angle(F64(point.x * 7 + point.y * 13)) * distance
}

fn draw_cross(pen: Pen, center: Vector) {
  arm = Vector { x: 130.0, y: 120.0 }
  line(pen, [center - arm, center + arm], 42.0, gray)
  line(pen, [center - arm.turned(), center + arm.turned()], 42.0, gray)
  drawing.ring(pen, center, 250.0, 22.0, gray)
  drawing.ring(pen, center + 12.0, 258.0, 10.0, gray)
}

pub fn draw_eraser(pen: Pen, place: Point) {
  drawing.dot(pen, Vector.of(place), F64(pencil.eraser_radius), "rgb(230 130 130 / 0.55)")
}

// The player's pencil marks.
import browser
import ../rules/judging
import ../rules/paper { Point }
import ../rules/pencil { Mark }
import ../rules/play { Play }
import ../rules/vector { Vector }
import ./drawing { Pen, line }

const gray = "rgb(58 62 72 / 0.62)"
const blue = "rgb(50 100 165 / 0.5)"
const violet = "rgb(115 45 150 / 0.62)"
const baked_gray = "#1b2030"
const baked_blue = "#10286b"
const baked_violet = "#200540"
const glaze = "#f3f0ea"
const green = "#1f9d6b"
const red = "#d01f3c"

pub fn draw(pen: Pen, mark: Mark) {
  match mark.subject {
    :wall => scribble(pen, mark, 42.0, gray)
    :slope => scribble(pen, mark, 64.0, blue)
    :sand => stipple(pen, mark, violet)
    :hole => draw_cross(pen, Vector.of(mark.start()), gray)
    :ruled_line => drawing.dashed(pen, 130.0, 70.0, () => {
      line(pen, mark.points.map(it => Vector.of(it)), 18.0, gray)
    })
  }
}

// Goes over the part of a mark that the heat has set, in a hard, dark line. A pale glaze tells that
// from ink. Shading gets only a thin line, or it would hide the ink for good.
pub fn draw_baked(pen: Pen, part: Mark) {
  match part.subject {
    :wall => {
      trace_line(pen, part, 76.0, glaze)
      trace_line(pen, part, 48.0, baked_gray)
    }
    :slope => trace_line(pen, part, 24.0, baked_blue)
    :sand => trace_line(pen, part, 24.0, baked_violet)
    :hole => {
      draw_cross(pen, Vector.of(part.start()), glaze, spread: 38.0)
      draw_cross(pen, Vector.of(part.start()), baked_gray, spread: 10.0)
    }
    :ruled_line => {}
  }
}

fn trace_line(pen: Pen, mark: Mark, width: F64, color: Str) {
  for points in mark.stretches() { line_or_dot(pen, points, width, color) }
}

// A stretch may have only one point. That's judged like any other, so it has to show.
fn line_or_dot(pen: Pen, points: [Point], width: F64, color: Str) {
  if points.all(it => it == points[0]) {
    return drawing.dot(pen, Vector.of(points[0]), width / 2.0, color)
  }

  line(pen, points.map(it => Vector.of(it)), width, color)
}

// Draws a mark in colors that show how close it was.
pub fn draw_judged(pen: Pen, game: Play, mark: Mark) {
  match mark.subject {
    :wall | :slope | :sand => draw_verdicts(pen, game, mark)
    :ruled_line => draw(pen, mark)
    :hole => {
      draw(pen, mark)
      if judging.judge_hole(game) is :missed_by(millimeters) {
        draw_miss(pen, mark.start(), game.course.plan.hole, millimeters)
      }
    }
  }
}

// Whatever counts is green or red, however short it is.
fn draw_verdicts(pen: Pen, game: Play, mark: Mark) {
  if mark.part(it => judging.is_traced(game, mark, it)) is some(traced) {
    trace_line(pen, traced, 30.0, "#85817c")
  }

  // Shading is drawn thin, or it would hide the ink that it charted. A pale edge shows it up
  // against a dark hollow.
  coats: List<(F64, Text)> = if mark.subject == :wall {
    [(64.0, green)]
  } else {
    [(56.0, glaze), (36.0, green)]
  }

  right = judging.stretches(game, mark, :right).map(it => it.ends())
  for (width, color) in coats {
    for (from, to) in right { line_or_dot(pen, [from, to], width, color) }
  }

  for wrong in judging.stretches(game, mark, :wrong) {
    drawing.dot(pen, Vector.of(wrong.ends().1), 23.0, red)
  }
}

// The label goes on the far side from the hole, so that it covers neither.
fn draw_miss(pen: Pen, guess: Point, hole: Point, millimeters: Int) {
  drawing.dashed(pen, 1.0, 60.0, () => line(pen, [Vector.of(guess), Vector.of(hole)], 36.0, red))
  wanted = Vector.of(guess) + Vector.at_angle(Vector.between(hole, guess).angle()) * 760.0
  place = Vector {
    x: wanted.x.clamp(500.0, F64(paper.width - 500)),
    y: wanted.y.clamp(500.0, F64(paper.height - 500)),
  }

  drawing.upright_at(
    pen,
    place,
    () => line(pen, [Vector { x: -270.0 }, Vector { x: 270.0 }], 340.0, "#fbf5e4"),
  )
  drawing.words(pen, "{millimeters} mm", place, 230, "#33363c")
}

// A second, shakier pass gives the line a pencil's grain.
fn scribble(pen: Pen, mark: Mark, width: F64, color: Str) {
  for points in mark.stretches() {
    line_or_dot(pen, points, width, color)
    line(pen, points.map(it => shaken(it, width * 0.45)), width / 3.5, color)
  }
}

// Grains lie scattered along the line, so that it differs from a slope's by more than its color.
fn stipple(pen: Pen, mark: Mark, color: Str) {
  trace_line(pen, mark, 40.0, color)
  for point in mark.points { drawing.dot(pen, shaken(point, 75.0), 17.0, color) }
}

fn shaken(point: Point, distance: F64) -> Vector {
  Vector.of(point) + Vector.at_angle(F64(point.x * 7 + point.y * 13)) * distance
}

fn draw_cross(pen: Pen, center: Vector, color: Str, spread: F64 = 0.0) {
  arm = Vector { x: 130.0, y: 120.0 }
  line(pen, [center - arm, center + arm], 42.0 + spread, color)
  line(pen, [center - arm.turned(), center + arm.turned()], 42.0 + spread, color)
  drawing.ring(pen, center, F64(pencil.cross_radius), 22.0 + spread, color)
  drawing.ring(pen, center + 12.0, F64(pencil.cross_radius) + 8.0, 10.0, color)
}

pub fn draw_eraser(pen: Pen, place: Point) {
  drawing.dot(pen, Vector.of(place), F64(pencil.eraser_radius), "rgb(230 130 130 / 0.55)")
}

pub fn draw_pencil(pen: Pen, nib: Point) {
  drawing.upright_at(pen, Vector.of(nib), () => {
    pen.rotate(-0.9)
    pen.fill_style = "#c8552a"
    pen.fill_rect(190, -55, 560, 110)
    for (length, color) in [(190.0, "#e2bd85"), (75.0, "#33363c")] {
      side = length * 0.29
      drawing.polygon(
        pen,
        [Vector {}, Vector { x: length, y: side }, Vector { x: length, y: -side }],
        color,
      )
    }
  })
}

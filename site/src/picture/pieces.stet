// What lies on top of the paper: the tee, the ball, its tracks and the putter.
import browser
import ../rules/layout { ball_radius }
import ../rules/paper { Point }
import ../rules/rolling { Shot }
import ../rules/vector { Vector }
import ./drawing { Pen, dot, line, ring, wash }

const blue = "#27456b"
const ember_ticks = 36

pub fn draw_tee(pen: Pen, tee: Point) {
  ring(pen, Vector.of(tee), 250.0, 20.0, blue)
  ring(pen, Vector.of(tee), 295.0, 9.0, blue)
  drawing.words(pen, "tee", Vector.of(tee), 220, blue)
}

pub fn draw_track(pen: Pen, track: [Point]) {
  points = track.map(it => Vector.of(it))
  line(pen, points, 170.0, "rgb(150 72 14 / 0.07)")
  line(pen, points, 22.0, "rgb(130 62 14 / 0.26)")
}

// The end of the track still glows.
pub fn draw_embers(pen: Pen, track: [Point]) {
  for ticks in 6..=ember_ticks by 6 {
    tail = track[max(0, track.size - ticks)..].map(it => Vector.of(it))
    line(pen, tail, 190.0 - 4.5 * F64(ticks), "rgb(255 120 20 / 0.13)")
  }
}

pub fn draw_ball(pen: Pen, center: Vector, scale: F64 = 1.0) {
  radius = F64(ball_radius) * scale
  drawing.upright_at(pen, center, () => {
    wash(pen, Vector {}, radius * 3.2, [
      (0.2, "rgb(255 150 40 / 0.5)"),
      (1.0, "rgb(255 150 40 / 0)"),
    ])
    dot(pen, Vector { x: 0.2, y: 0.3 } * radius, radius, "rgb(60 25 5 / 0.35)")
    wash(pen, Vector {}, radius, [(0.0, "#f3c956"), (0.65, "#c8901f"), (1.0, "#65400c")])
    glint = Vector { x: -0.32, y: -0.36 } * radius
    wash(pen, glint, radius * 0.5, [(0.15, "#fffbe6"), (1.0, "rgb(255 235 160 / 0)")])
  })
}

pub fn draw_putter(pen: Pen, ball: Point, shot: Shot) {
  (center, ahead) = (Vector.of(ball), shot.direction())
  side = ahead.turned() * 80.0
  putter = center - ahead * (200.0 + 3.5 * F64(shot.power))
  line(pen, [putter + side * 2.2, putter - side * 2.2], 85.0, "#33363c")
  line(pen, [putter + side * 2.0, putter - side * 2.0], 26.0, "#a4a9b2")
}

// A thread from where a pull began. Letting go inside its ring is no putt.
pub fn draw_pull(pen: Pen, anchor: Vector, held: Vector, slack: F64) {
  color = "rgb(39 69 107 / 0.35)"
  ring(pen, anchor, slack, 14.0, color)
  line(pen, [anchor, held], 14.0, color)
  dot(pen, held, 55.0, color)
}

// The paper itself. It's the same for every course, so its flecks give nothing away.
import browser
import math { tau }
import random { Rng }
import ../rules/paper
import ../rules/vector { Vector }
import ./drawing { Pen }

pub const cream = "#f5edd8"
pub const toast = "#dfb271"

pub fn draw(pen: Pen, color: Str) {
  var rng = random.new(1)
  pen.fill_style = color
  pen.fill_rect(0, 0, paper.width, paper.height)

  // Heat browns paper unevenly.
  stain = if color == toast { "rgb(170 95 25 / 0.09)" } else { "rgb(170 125 55 / 0.022)" }
  for _ in 0..150 {
    radius = 300.0 + 900.0 * rng.float()
    drawing.wash(pen, anywhere(edit rng), radius, [(0.0, stain), (1.0, "rgb(170 110 40 / 0)")])
  }

  for _ in 0..2200 {
    start = anywhere(edit rng)
    end = start + Vector.at_angle(rng.float() * tau) * (15.0 + 70.0 * rng.float())
    drawing.line(pen, [start, end], 7.0, "rgb(110 80 40 / 0.07)")
  }

  for third in 1..=2 { draw_fold(pen, F64(paper.width * third / 3)) }
}

// The sheet came folded in three, like a letter.
fn draw_fold(pen: Pen, x: F64) {
  shade = pen.create_linear_gradient(x - 400.0, 0, x + 400.0, 0)
  shade.add_color_stop(0, "rgb(110 80 40 / 0)")
  shade.add_color_stop(0.5, "rgb(110 80 40 / 0.06)")
  shade.add_color_stop(0.51, "rgb(255 250 235 / 0.14)")
  shade.add_color_stop(1, "rgb(255 250 235 / 0)")
  pen.fill_style = shade
  pen.fill_rect(x - 400.0, 0, 800, paper.height)
}

fn anywhere(edit rng: Rng) -> Vector {
  Vector { x: rng.float() * F64(paper.width), y: rng.float() * F64(paper.height) }
}

// The paper itself. It's the same for every course, so its flecks give nothing away.
import browser
import math { tau }
import random { Rng }
import ../rules/paper
import ../rules/vector { Vector }
import ./drawing { Pen }

pub const cream = "#f5edd8"
pub const toast = "#dfb271"

pub fn draw(pen: Pen, color: Str) {
  var rng = random.new(1)
  pen.fill_style = color
  pen.fill_rect(0, 0, paper.width, paper.height)

  // Heat browns paper unevenly.
  stain = if color == toast { "rgb(170 95 25 / 0.09)" } else { "rgb(170 125 55 / 0.022)" }
  for _ in 0..150 {
    radius = 300.0 + 900.0 * rng.float()
    drawing.wash(pen, anywhere(edit rng), radius, [(0.0, stain), (1.0, "rgb(170 110 40 / 0)")])
  }

  for _ in 0..2200 {
    start = anywhere(edit rng)
    end = start + Vector.at_angle(rng.float() * tau) * (15.0 + 70.0 * rng.float())
    drawing.line(pen, [start, end], 7.0, "rgb(110 80 40 / 0.07)")
  }
}

fn anywhere(edit rng: Rng) -> Vector {
  Vector { x: rng.float() * F64(paper.width), y: rng.float() * F64(paper.height) }
}

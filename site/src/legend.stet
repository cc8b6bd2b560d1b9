// The key to the ink. Its samples are drawn by the same code as the course.
import browser
import ./picture/drawing { Pen }
import ./picture/ink
import ./rules/layout { Disc, Slope }
import ./rules/paper { Point }
import ./rules/wall { Wall }

table Sample | title: Str | meaning: Str {
  arrow      | "Arrows"   | "point straight at the hole."
  wall       | "Walls"    | "send the ball back."
  hill       | "Hills"    | "turn it away."
  hollow     | "Hollows"  | "draw it in."
  sand       | "Sand"     | "slows it sharply."
  hole       | "The hole" | "takes it, if it’s not too fast."
}

const sample_pixels = 96
const sample_units = 1000

pub view Legend() {
  <section>
    <h2>"What the heat brings out"</h2>
    <ul>
      for sample in Sample.all {
        <li>
          <canvas
            width={sample_pixels}
            height={sample_pixels}
            aria-hidden="true"
            on.mount={keep_painted(element, sample)}
          ></canvas>
          <span><strong>{sample.title}</strong> " {sample.meaning}"</span>
        </li>
      }
    </ul>
  </section>
}

// A restart of the browser's graphics wipes the canvas, and resets its pen.
fn keep_painted(canvas: HTMLCanvasElement, sample: Sample) {
  paint(canvas, sample)
  canvas.on_contextrestored(_ => paint(canvas, sample))
}

fn paint(canvas: HTMLCanvasElement, sample: Sample) {
  pen = canvas.get_context("2d") else return
  scale = F64(sample_pixels) / F64(sample_units)
  pen.scale(scale, scale)
  pen.line_cap = :round
  draw_sample(pen, sample)
}

fn draw_sample(pen: Pen, sample: Sample) {
  center = Point { x: 500, y: 500 }
  (low, high) = (Point { x: 200, y: 720 }, Point { x: 800, y: 280 })
  area = Disc { center, radius: 620 }
  match sample {
    :arrow => ink.draw_arrow(pen, center, high)
    :wall => ink.draw_walls(pen, [Wall { from: low, to: high, radius: 80 }])
    :hill => ink.draw_slope(pen, Slope { area, relief: :hill })
    :hollow => ink.draw_slope(pen, Slope { area, relief: :hollow })
    :sand => ink.draw_sand(pen, [Disc { center, radius: 400 }])
    :hole => ink.draw_hole(pen, Point { x: 450, y: 740 })
  }
}

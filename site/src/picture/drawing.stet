// Pens that draw in the paper's units, and the plain shapes that everything else is made from.
import browser
import math { pi, tau }
import ../rules/paper
import ../rules/vector { Vector }

pub type Pen = CanvasRenderingContext2D

// A canvas's size in pixels. On a tall one, the sheet lies a quarter turn clockwise.
pub data Frame { width: Int, height: Int }

pub fn frame_of(pen: Pen) -> Frame { Frame { width: pen.canvas.width, height: pen.canvas.height } }
pub fn Frame.is_turned(self) -> Bool { @height > @width }

// Wipes the pen's canvas, and fits the sheet to it at this size.
pub fn fit(pen: Pen, frame: Frame) {
  pen.canvas.width = frame.width
  pen.canvas.height = frame.height
  (across, down) = (F64(frame.width), F64(frame.height))
  if frame.is_turned() {
    pen.set_transform(0, down / F64(paper.width), -across / F64(paper.height), 0, across, 0)
  } else {
    pen.set_transform(across / F64(paper.width), 0, 0, down / F64(paper.height), 0, 0)
  }

  pen.line_cap = :round
  pen.line_join = :round
}

// A canvas that's off the screen, and has yet to be fitted.
pub fn new_layer() -> Pen {
  document.create_element("canvas").get_context("2d") else panic("there's no 2D canvas")
}

// A browser that can't say doesn't lose them.
pub fn is_lost(pen: Pen) -> Bool { pen.supports("isContextLost") and pen.is_context_lost() }

// Combines a layer of the same size with what the pen has drawn.
pub fn blend(pen: Pen, layer: Pen, operation: GlobalCompositeOperation) {
  pen.save()
  pen.reset_transform()
  pen.global_composite_operation = operation
  pen.draw_image(layer.canvas, 0, 0)
  pen.restore()
}

// Draws with the origin at a place, and upright on the screen even if the sheet is turned.
pub fn upright_at(pen: Pen, place: Vector, draw: fn()) {
  pen.save()
  pen.translate(place.x, place.y)
  if frame_of(pen).is_turned() { pen.rotate(-pi / 2.0) }
  draw()
  pen.restore()
}

pub fn dot(pen: Pen, center: Vector, radius: F64, color: Str) {
  pen.fill_style = color
  outline_circle(pen, center, radius)
  pen.fill()
}

pub fn ring(pen: Pen, center: Vector, radius: F64, width: F64, color: Str) {
  pen.stroke_style = color
  pen.line_width = width
  outline_circle(pen, center, radius)
  pen.stroke()
}

// A disc whose color changes from its center, at 0, to its rim, at 1.
pub fn wash(pen: Pen, center: Vector, radius: F64, stops: [(F64, Str)]) {
  gradient = pen.create_radial_gradient(center.x, center.y, 0, center.x, center.y, radius)
  for (at, color) in stops { gradient.add_color_stop(at, color) }
  pen.fill_style = gradient
  outline_circle(pen, center, radius)
  pen.fill()
}

pub fn line(pen: Pen, points: [Vector], width: F64, color: Str) {
  pen.stroke_style = color
  pen.line_width = width
  outline(pen, points)
  pen.stroke()
}

pub fn polygon(pen: Pen, corners: [Vector], color: Str) {
  pen.fill_style = color
  outline(pen, corners)
  pen.fill()
}

pub fn dashed(pen: Pen, dash: F64, gap: F64, draw: fn()) {
  pen.save()
  pen.set_line_dash([dash, gap])
  draw()
  pen.restore()
}

pub fn words(pen: Pen, text: Str, center: Vector, size: Int, color: Str) {
  upright_at(pen, center, () => {
    pen.font = "italic {size}px 'Iowan Old Style', Palatino, Georgia, 'Liberation Serif', serif"
    pen.text_align = :center
    pen.text_baseline = :middle
    pen.fill_style = color
    pen.fill_text(text, 0, 0)
  })
}

fn outline_circle(pen: Pen, center: Vector, radius: F64) {
  pen.begin_path()
  pen.arc(center.x, center.y, radius, 0, tau)
}

fn outline(pen: Pen, points: [Vector]) {
  pen.begin_path()
  for point in points { pen.line_to(point.x, point.y) }
}

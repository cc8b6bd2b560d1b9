import browser
import ./picture/drawing { Frame }
import ./picture/ink
import ./picture/texture
import ./rules/designer

fn show_course(canvas: HTMLCanvasElement) {
  pen = canvas.get_context("2d") else return
  drawing.fit(pen, Frame { width: 1200, height: 800 })
  texture.draw(pen, texture.toast)
  ink.draw(pen, designer.design(1, :cipher).plan)
}

view Page() {
  <canvas id="sheet" role="img" aria-label="The course" on.mount={show_course(element)}></canvas>
}

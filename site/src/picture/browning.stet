// A sheet that browns. The whole course is drawn once, off the screen, and shows only through a
// mask of where the heat has been. So a sliver can't differ from the finished sheet.
import browser
import ../rules/layout { Layout }
import ../rules/paper { Point }
import ../rules/rolling { Roll }
import ../rules/vector { Vector }
import ../rules/warmth
import ./drawing { Frame, Pen }
import ./ink
import ./texture

const scorch_stops = warmth.fading.map(((at, share)) => (at, "rgb(0 0 0 / {share})"))

// The mask has the heat of `rolls_done` whole putts, and `ticks_done` of the next.
pub type Browning { blank: Pen, inked: Pen, mask: Pen, rolls_done: Int = 0, ticks_done: Int = 0 }

pub fn Browning.new() -> Browning {
  Browning { blank: drawing.new_layer(), inked: drawing.new_layer(), mask: drawing.new_layer() }
}

pub fn Browning.layers(self) -> List<Pen> { [@blank, @inked, @mask] }

// Draws the course at this size, with no heat yet.
pub fn Browning.start(edit self, plan: Layout, frame: Frame) {
  for layer in @layers() { drawing.fit(layer, frame) }
  texture.draw(@blank, texture.cream)
  texture.draw(@inked, texture.toast)
  ink.draw(@inked, plan)
  @rolls_done = 0
  @ticks_done = 0
}

// Adds the heat of these putts. If the last is still rolling, `tick` is how far it has got.
pub fn Browning.catch_up(edit self, rolls: [Roll], tick: Int?) {
  while rolls.get(@rolls_done) is some(rolled) {
    if @rolls_done == rolls.size - 1 and tick is some(reached) { return @follow(rolled, reached) }
    @follow(rolled, rolled.last_tick())
    @rolls_done += 1
    @ticks_done = 0
  }
}

fn Browning.follow(edit self, rolled: Roll, reached: Int) {
  stops = scorch_stops.map(it => (it.0, it.1[..]))
  for tick in @ticks_done + 1..=reached {
    warmed = warmth.scorch(rolled, tick)
    drawing.wash(@mask, Vector.of(warmed.center), warmth.singed_radius(warmed), stops)
  }

  @ticks_done = reached
}

// Heat spreads out from the hole, and has covered the sheet when `progress` is 1.
pub fn Browning.flood(edit self, hole: Point, progress: F64) {
  stops = [(0.8, "black"), (0.9, "rgb(0 0 0 / 0.15)"), (1.0, "transparent")]
  drawing.wash(@mask, Vector.of(hole), flood_radius(progress), stops)
}

// The front of the spreading heat glows.
pub fn draw_heat_front(pen: Pen, hole: Point, progress: F64) {
  (glow, clear) = ("rgb(255 140 30 / 0.4)", "rgb(255 140 30 / 0)")
  drawing.wash(pen, Vector.of(hole), flood_radius(progress), [
    (0.6, clear),
    (0.86, glow),
    (1.0, clear),
  ])
}

fn flood_radius(progress: F64) -> F64 { 1.6 * F64(paper.width) * progress * progress }

pub fn Browning.draw(self, pen: Pen) {
  drawing.blend(pen, @mask, :copy_value)
  drawing.blend(pen, @inked, :source_in)
  drawing.blend(pen, @blank, :destination_over)
}

// What the player is doing with the pointer.
import ./game
import ./rules/paper
import ./rules/rolling { Power, Shot }
import ./rules/vector { Vector }

// A shorter pull than this is no putt, so a stray click costs nothing.
const slack = 200.0
const pull_for_each_percent = 28.0

// Only the pointer that began a drag can move it or end it.
type Drag { pointer: Int, from: Vector, to: Vector }

var drag: Drag? = none

pub live aim: Shot? = if @drag is some(held) { pulled_back(held.from - held.to) } else { none }

fn pulled_back(pull: Vector) -> Shot? {
  percent = ((pull.length() - slack) / pull_for_each_percent).round().to_int_clamped(0, 100)
  Shot.toward(pull, try Power.of(percent))
}

// Where the pointer is, in the paper's units. During a drag that may be off the paper.
fn place_of(event: PointerEvent) -> Vector {
  (across, down) = (event.x / event.width, event.y / event.height)
  (x, y) = if event.height > event.width { (down, 1.0 - across) } else { (across, down) }
  Vector { x: x * F64(paper.width), y: y * F64(paper.height) }
}

fn is_dragging(event: PointerEvent) -> Bool { @drag?.pointer == event.id }

pub fn press(event: PointerEvent) {
  if event.button != 0 or @drag is not none or not game.is_players_turn { return }
  @drag = Drag { pointer: event.id, from: place_of(event), to: place_of(event) }
}

pub fn move(event: PointerEvent) {
  if is_dragging(event) and edit @drag is some(held) { held.to = place_of(event) }
}

pub fn release(event: PointerEvent) {
  if not is_dragging(event) { return }
  if @aim is some(shot) { game.putt(shot) }
  let_go()
}

pub fn interrupt(event: PointerEvent) {
  if is_dragging(event) { let_go() }
}

// Abandons whatever was under way.
pub fn let_go() { @drag = none }

// A button that's released in another window is never reported.
task let_go_on_blur {
  loop {
    await Window.wait_for(["blur"])
    let_go()
  }
}

// A plain model says which drags count, while fingers and the mouse come and go at random, and
// things happen to the sheet.
import random
import test_tabs { BrowserTab, css, wait }
import ./hand { Tool }
import ./player { mm }
import ./rules/round { SavedRound }
import ./rules/samples { drawn, saved_at }
import ./rules/vector { Vector }

with test_tabs

type Pointer = mouse | finger(number: Int)

const pointers: List<Pointer> = [:mouse, :finger(1), :finger(2), :finger(3)]
const step_count = 48

// The sheet is on end in the first three. Some differ only in the room that's left round it.
const windows = [(375, 750), (375, 800), (360, 600), (667, 375), (667, 380), (1000, 700)]

// Each step has a place of its own, with a line to erase. So any drag that counts changes the save.
fn place_for(step: Int) -> Vector { mm(20 + 30 * (step % 8), 20 + 30 * (step / 8)) }

fn open_with(tool: Tool) -> BrowserTab {
  marks = List.filled_by(step_count, step => {
    drawn(:ruled_line, place_for(step).point(), (place_for(step) + mm(0, 5)).point())
  })

  tab = player.resume(SavedRound { ..saved_at(1, :note, []), marks })
  tab.resize(375, 667)
  wait(1s)
  tab.click(tool.label)
  tab
}

fn drag_from(tab: BrowserTab, pointer: Pointer, place: Vector) {
  if pointer is :finger(number) {
    player.touch(tab, place, finger: number)
    player.slide(tab, place + mm(12, 0), finger: number)
  } else {
    player.point_at(tab, place)
    tab.pointer_down()
    player.point_at(tab, place + mm(12, 0))
  }
}

fn lift(tab: BrowserTab, pointer: Pointer) {
  if pointer is :finger(number) { tab.finger_up(finger: number) } else { tab.pointer_up() }
  player.wait_for_ball(tab)
}

// Returns whether the sheet changed size, as it does if it turns.
fn resize(tab: BrowserTab, window: (Int, Int)) -> Bool {
  before = whole_pixels(tab)
  tab.resize(window.0, window.1)
  wait(1s)
  whole_pixels(tab) != before
}

// The layout's rounding can differ by a 64th of a pixel, where the sheet is no bigger.
fn whole_pixels(tab: BrowserTab) -> (F64, F64) {
  box = tab.bounding_box(css("#sheet"))
  (box.width.round(), box.height.round())
}

// `dragging` is the pointer whose drag will count if it's let go now.
type Model { down: List<Pointer> = [], dragging: Pointer? = none, is_gone: Bool = false }

fn Model.land(edit self, pointer: Pointer) {
  is_second_finger = pointer != :mouse and @down.any(it => it != :mouse)
  if is_second_finger and @dragging != some(:mouse) { @dragging = none }
  if not is_second_finger and not @is_gone and @dragging is none { @dragging = pointer }
  @down.push(pointer)
}

// Returns whether that finished a drag.
fn Model.lift(edit self, pointer: Pointer) -> Bool {
  @down.retain(it => it != pointer)
  if @dragging != pointer { return false }
  @dragging = none
  true
}

test "with any tool, the save changes just when a drag is let go that nothing has called off" {
  set_time_limit(240s)
  tool = Tool.all[each(0..Tool.all.size)]
  tab = open_with(tool)
  var rng = random.new(u64(Int(tool))), model = Model {}, finished = 0
  for step in 0..step_count {
    before = player.saved_in(tab)

    // Lifting is the likelier, or the sheet would seldom be clear.
    pool = if model.down.is_empty() or rng.chance(0.6) { pointers } else { model.down }
    pointer = pool[rng.below(pool.size)]
    var counts = false
    if rng.chance(0.15) {
      if resize(tab, windows[rng.below(windows.size)]) { model.dragging = none }
    } else if rng.chance(if model.is_gone { 0.3 } else { 0.08 }) {
      tab.fire_event(css("#sheet"), if model.is_gone { "contextrestored" } else { "contextlost" })
      model.is_gone = not model.is_gone
      model.dragging = none
    } else if model.down.has(pointer) {
      lift(tab, pointer)
      counts = model.lift(pointer)
    } else {
      drag_from(tab, pointer, place_for(step))
      model.land(pointer)
    }

    expect (player.saved_in(tab) != before) == counts
    if counts { finished += 1 }
  }

  expect finished >= 2
}

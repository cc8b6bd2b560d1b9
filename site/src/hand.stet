// The tool that the player holds, and the gesture that they're making with it. Nothing reaches the
// game until a gesture is finished, so one that's interrupted leaves no trace.
import browser
import ./game
import ./rules/paper { Point }
import ./rules/pencil { Mark, Subject }
import ./rules/rolling { Power, Shot }
import ./rules/vector { Vector }

// A shorter pull than this is no putt, so a stray click costs nothing.
pub const slack = 200.0
const pull_for_each_percent = 28.0

const middle = Point { x: paper.width / 2, y: paper.height / 2 }

pub table Tool | label: Str | advice: Str {
  putter       | "Putt"     | "Drag back anywhere on the paper, and let go to putt."
  wall         | "Wall"     | "Draw where you think a wall runs."
  slope        | "Slope"    | "Shade where you think a hill or a hollow lies."
  sand         | "Sand"     | "Shade where you think sand lies."
  hole         | "Hole"     | "Put a cross where you think the hole is."
  ruler        | "Ruler"    | "Rule a line along two arrows, and see where they cross."
  eraser       | "Erase"    | "Rub over a mark to take it away."
}

// `held` is where the hand is now, which may be off the paper.
pub type Gesture =
  | pulling(anchor: Vector, held: Vector)
  | aiming_by_keys(Shot)
  | marking(held: Vector, mark: Mark)
  | erasing(held: Vector, left: List<Mark>)

pub var tool = Tool.putter
pub var gesture: Gesture? = none

// The kind of baked guess that the last gesture tried to erase or move.
pub var refused: Subject? = none

// Only the pointer that began a gesture can move it or end it.
var pointer: Int? = none

// The fingers that are on the sheet, whether or not they're doing anything.
var fingers = Set<Int>()

// Where the pencil is, while the keys are moving it.
pub var nib: Point? = none

// Whether the sheet lies a quarter turn clockwise on the screen.
var is_turned = false

// Nothing putts or draws on a sheet that the browser can't show.
var is_sheet_gone = false
live can_play = game.is_players_turn and not @is_sheet_gone

pub live aim: Shot? = match @gesture {
  some(:pulling(anchor, held)) => pulled_back(anchor - held)
  some(:aiming_by_keys(shot)) => shot
  else => none
}

// The marks as they'd be if the gesture ended now.
pub live marks: List<Mark> = match @gesture {
  some(:marking(held, mark)) if mark.subject != :hole or held.is_on_paper() =>
    pencil.with_mark(game.hole.marks, mark)
  some(:erasing(_, left)) => left
  else => game.hole.marks
}

// Such a gesture is the latest thing to undo.
live is_changing_marks = match @gesture {
  some(:marking(_, _)) => true
  some(:erasing(_, left)) => left != game.hole.marks
  some(:pulling(_, _) | :aiming_by_keys(_)) | none => false
}

pub live can_undo = @is_changing_marks or game.can_undo

pub fn pick_up(chosen: Tool) {
  abandon()
  @tool = chosen
  @refused = none
  if chosen == :putter { @nib = none }
}

pub fn undo() {
  if not @is_changing_marks { game.undo_mark() }
  abandon()
  @refused = none
}

pub fn face_sheet(is_on_end: Bool) {
  @is_turned = is_on_end
  @is_sheet_gone = false
}

pub fn lose_sheet() {
  call_off_drag()
  @is_sheet_gone = true
}

fn begin(place: Vector) {
  @refused = if @tool == :hole { pencil.cross(game.baked)?.subject } else { none }
  if @refused is not none { return }
  @gesture = match @tool {
    :putter => :pulling(place, place)
    :wall => new_mark(:wall, place)
    :slope => new_mark(:slope, place)
    :sand => new_mark(:sand, place)
    :hole => new_mark(:hole, place)
    :ruler => new_mark(:ruled_line, place)
    :eraser => :erasing(place, game.hole.marks)
  }

  drag_to(place)
}

fn new_mark(subject: Subject, place: Vector) -> Gesture {
  :marking(place, Mark { subject, points: [place.point()], strokes_seen: game.hole.strokes() })
}

fn drag_to(place: Vector) {
  match edit @gesture {
    some(:pulling(_, held)) => held = place
    some(:marking(held, mark)) => {
      mark.follow(held, place)
      held = place
    }
    some(:erasing(held, left)) => {
      if vector.over_paper(held, place) is some((from, to)) {
        left = pencil.erased(left, from, to, it => spare_baked_part(it))
      }

      held = place
    }
    some(:aiming_by_keys(_)) | none => {}
  }
}

fn spare_baked_part(mark: Mark) -> Mark? {
  part = try game.hole.baked_part(mark)
  @refused = part.subject
  part
}

fn pulled_back(pull: Vector) -> Shot? {
  percent = ((pull.length() - slack) / pull_for_each_percent).round().to_int_clamped(0, 100)
  Shot.toward(pull, try Power.of(percent))
}

fn finish() {
  if @aim is some(shot) { game.putt(shot) } else { game.set_marks(@marks) }
  abandon()
}

pub fn abandon() {
  @gesture = none
  @pointer = none
}

// A gesture that's made by keys carries on.
pub fn call_off_drag() {
  if @pointer is not none { abandon() }
}

// Where the pointer is, in the paper's units. During a drag that may be off the paper.
fn place_of(event: PointerEvent) -> Vector {
  (across, down) = (event.x / event.width, event.y / event.height)
  (x, y) = if @is_turned { (down, 1.0 - across) } else { (across, down) }
  Vector { x: x * F64(paper.width), y: y * F64(paper.height) }
}

// Each finger that lands calls off another's drag.
fn land_finger(event: PointerEvent) {
  if @pointer is some(id) and @fingers.has(id) { abandon() }

  // A finger's lifting goes unheard if its sheet has been replaced. The browser knows when there's
  // no other finger on the screen.
  if browser.event_of(event.handle)?.as<browser.PointerEvent>()?.is_primary else false {
    @fingers.clear()
  }

  @fingers.add(event.id)
}

pub fn press(event: PointerEvent) {
  if event.touch {
    land_finger(event)
    if @fingers.size > 1 { return }
  }

  if event.button != 0 or @pointer is not none or not @can_play { return }
  @pointer = event.id
  @nib = none

  // A press on the very rim is on the paper, though it may be reported a fraction of a pixel
  // outside.
  place = place_of(event)
  begin(if place.is_on_paper() { place } else { Vector.of(place.point()) })
}

pub fn move(event: PointerEvent) {
  if @pointer == event.id { drag_to(place_of(event)) }
}

pub fn release(event: PointerEvent) {
  @fingers.swap_remove(event.id)
  if @pointer == event.id { finish() }
}

pub fn interrupt(event: PointerEvent) {
  @fingers.swap_remove(event.id)
  if @pointer == event.id { abandon() }
}

// The browser's menu would swallow the release, and the next click would then strike the ball. A
// finger that rests while it aims asks for that menu too, and carries on.
pub fn right_click(event: PointerEvent) {
  if not event.touch and not event.pen { abandon() }
}

// An arrow key. Its first press only shows the aim or the nib.
pub fn steer(right: Int, down: Int, is_fine: Bool) {
  if @pointer is not none or not @can_play { return }
  notches = if is_fine { 1 } else { 5 }
  if @tool == :putter {
    steer_putter(right * (if is_fine { 5 } else { 50 }), -down * notches)
  } else {
    steer_nib(Vector { x: F64(right), y: F64(down) } * F64(40 * notches))
  }
}

fn steer_putter(turn: Int, harder: Int) {
  shot = if @aim is some(was) {
    Shot {
      bearing: (was.bearing + turn).floor_mod(3600),
      power: (was.power + harder).clamp(1, 100),
    }
  } else {
    Shot.toward(Vector.between(game.hole.ball(), middle), 50)
  }

  @gesture = :aiming_by_keys(shot)
}

fn steer_nib(on_screen: Vector) {
  step = if @is_turned { -on_screen.turned() } else { on_screen }
  place = if @nib is some(was) { (Vector.of(was) + step).point() } else { middle }
  @nib = place
  drag_to(Vector.of(place))
}

// Space strikes the ball, or puts the pencil down, or lifts it.
pub fn press_space(event: KeyEvent) {
  if event.repeat or @pointer is not none or not @can_play { return }
  if @gesture is not none { return finish() }
  place = @nib else return
  begin(Vector.of(place))
  if @tool == :hole { finish() }
}

// A button that's released in another window is never reported.
task abandon_on_blur {
  loop {
    await Window.wait_for(["blur"])
    abandon()
  }
}

// A half turn of the phone leaves the sheet's size as it was, but not the spot that's under the
// finger.
task call_off_on_turning {
  loop {
    await Window.wait_for(["orientationchange"])
    call_off_drag()
  }
}

task start_each_sheet_with_the_putter {
  restart on game.sheets_shown

  pick_up(:putter)
}

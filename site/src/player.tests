// A player's hands and eyes, for page tests. Places are in the paper's units.
import json
import test_tabs {
  BoundingBox, BrowserTab, TestColor, becomes_true, css, open_blank_tab, open_tab, wait,
}
import ./rules/caddie
import ./rules/course { Course }
import ./rules/designer
import ./rules/paper { Point }
import ./rules/play { Play }
import ./rules/rolling { Shot }
import ./rules/round { SavedRound }
import ./rules/samples { at }
import ./rules/shelf { Shelf }
import ./rules/vector { Vector }

// The first sheet of the round that `begin` opens.
pub const first_course = designer.design(1, :note)

pub const middle = Vector { x: 6000.0, y: 4000.0 }

pub fn begin() -> BrowserTab {
  tab = open_tab("/?round=1")
  tab.set_frame_rate(4)
  tab
}

pub fn begin_on_phone() -> BrowserTab {
  tab = begin()
  tab.resize(375, 667, pixel_ratio: 2.0)
  wait(1s)
  tab
}

// Opens a saved round, in a window so large that a pixel is about five units. Tabs on one round
// follow each other, unless they're in different browsers.
pub fn resume(saved: SavedRound, browser: Str = "tab", is_turned: Bool = false) -> BrowserTab {
  tab = open_blank_tab(browser: browser)
  if is_turned { tab.resize(2000, 2700) } else { tab.resize(2800, 1900) }
  tab.store(:local, "rounds", json.encode(Shelf { rounds: [saved] }))
  tab.visit("/?round={saved.number}")
  tab.set_frame_rate(4)
  tab
}

pub fn on_screen(tab: BrowserTab, place: Vector) -> (F64, F64) {
  in_box(tab.bounding_box(css("#sheet")), place)
}

fn in_box(box: BoundingBox, place: Vector) -> (F64, F64) {
  (x, y) = (place.x / 12_000.0, place.y / 8000.0)
  if box.height > box.width { return ((1.0 - y) * box.width, x * box.height) }
  (x * box.width, y * box.height)
}

pub fn point_at(tab: BrowserTab, place: Vector) {
  (x, y) = on_screen(tab, place)
  tab.point_at(css("#sheet"), x, y)
}

pub fn touch(tab: BrowserTab, place: Vector, finger: Int = 1) {
  (x, y) = on_screen(tab, place)
  tab.finger_down(css("#sheet"), x, y, finger: finger)
}

pub fn slide(tab: BrowserTab, place: Vector, finger: Int = 1) {
  (x, y) = on_screen(tab, place)
  tab.finger_move(css("#sheet"), x, y, finger: finger)
}

pub fn color_at(tab: BrowserTab, place: Point) -> TestColor {
  (x, y) = on_screen(tab, Vector.of(place))
  tab.color_at(css("#sheet"), x, y)
}

// This is quicker than reading them one by one.
pub fn colors_at(tab: BrowserTab, places: [Point]) -> List<TestColor> {
  box = tab.bounding_box(css("#sheet"))
  places.map(place => {
    (x, y) = in_box(box, Vector.of(place))
    tab.color_at(css("#sheet"), x, y)
  })
}

// Whether the paper itself shows here, with no tee, track or glow of the ball over it.
pub fn is_in_view(game: Play, place: Point) -> Bool {
  place.has_margin(10)
    and not place.is_within(320, game.course.plan.tee)
    and (game.is_holed() or not place.is_within(400, game.ball()))
    and not game.rolls.any(rolled => rolled.track.any(it => it.is_within(110, place)))
}

pub type Look = blank | browned | inked | penciled | baked | other

pub fn look_at(tab: BrowserTab, place: Point) -> Look {
  color = color_at(tab, place)
  if color.r > 225 and color.b > 185 { return :blank }
  if color.r > 170 and color.g > 110 and color.b < 150 { return :browned }
  if color.r < 35 and color.b > color.r + 10 { return :baked }
  if 60 < color.r < 170 and color.b > color.r - 20 { return :penciled }
  if color.r > color.b + 15 and color.g < 90 { :inked } else { :other }
}

pub fn is_brass(tab: BrowserTab, ball: Point) -> Bool {
  color = color_at(tab, at(ball.x + 50, ball.y + 50))
  color.r > 160 and color.b < 60
}

// Until the ball drops, only the aim's line is this color.
pub fn is_green(color: TestColor) -> Bool { color.r < 60 and color.g > 110 and color.b < 110 }

// How many of 21 places, from one end to the other, have the aim's line on them.
pub fn count_green(tab: BrowserTab, from: Point, to: Point) -> Int {
  places = List.filled_by(21, i => Vector.of(from).toward(Vector.of(to), F64(i) / 20.0).point())
  colors_at(tab, places).count(is_green)
}

pub fn pull_back(tab: BrowserTab, shot: Shot) {
  point_at(tab, middle)
  tab.pointer_down()
  point_at(tab, pulled_to(shot))
}

// Where a pull from the middle of the sheet has to go.
pub fn pulled_to(shot: Shot) -> Vector {
  middle - shot.direction() * (200.0 + 28.0 * F64(shot.power))
}

pub fn pull_by_finger(tab: BrowserTab, shot: Shot) {
  touch(tab, middle)
  slide(tab, pulled_to(shot))
}

pub fn wait_for_ball(tab: BrowserTab) {
  expect becomes_true(20s, () => not advice(tab).ends_with("…"))
}

pub fn putt(tab: BrowserTab, shot: Shot) {
  pull_back(tab, shot)
  tab.pointer_up()
  wait_for_ball(tab)
}

pub fn hole_out(tab: BrowserTab, hole: Course, after: List<Shot> = []) {
  tab.click("Putt")
  for shot in caddie.route(hole, after) { putt(tab, shot) }
}

pub fn draw(tab: BrowserTab, tool: Str, from: Point, to: Point) {
  drag(tab, tool, [Vector.of(from), Vector.of(to)])
}

// The path may leave the paper.
pub fn drag(tab: BrowserTab, tool: Str, path: [Vector]) {
  hold(tab, tool, path)
  tab.pointer_up()
}

// A drag that isn't let go.
pub fn hold(tab: BrowserTab, tool: Str, path: [Vector]) {
  tab.click(tool)
  point_at(tab, path[0])
  tab.pointer_down()
  for place in path[1..] { point_at(tab, place) }
}

// A place that's given in millimeters from the top left corner.
pub fn mm(across: Int, down: Int) -> Vector { Vector { x: F64(40 * across), y: F64(40 * down) } }
pub fn spot(x: F64, y: F64) -> Point { (Vector { x, y } * F64(paper.millimeter)).point() }

// On the first sheet, the opening doesn't show the hole. One tap then does, and a second drops.
pub const opening = Shot { bearing: 2520, power: 84 }
pub const tap = Shot { bearing: 1604, power: 12 }

pub fn play(tab: BrowserTab, shots: [Shot]) {
  tab.click("Putt")
  for shot in shots { putt(tab, shot) }
}

pub fn saved_in(tab: BrowserTab) -> SavedRound {
  json.decode<Shelf>(tab.stored(:local, "rounds") else panic("nothing is saved")).rounds[0]
}

pub fn has_saved(tab: BrowserTab) -> Bool { tab.stored(:local, "rounds") is not none }

// Walls, slopes, sand, the hole and the Chart.
pub fn findings(tab: BrowserTab) -> List<Text> { tab.texts(css("#findings dd")) }

pub fn card(tab: BrowserTab) -> List<Text> { tab.texts(css(".scorecard tbody tr")) }

pub fn strokes(tab: BrowserTab) -> Text { tab.texts(css("#strokes")).join("") }
pub fn advice(tab: BrowserTab) -> Text { tab.texts(css("#advice")).join("") }

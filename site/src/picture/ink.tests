// Finished sheets are read back on both sides of every edge, so that ink of the wrong size fails.
import test_tabs { BrowserTab, TestColor }
import ../player
import ../rules/caddie
import ../rules/designer { Sheet }
import ../rules/play { Play }
import ../rules/samples { all_over, saved_at }

with test_tabs

// Each edge is read this far to either side, which is 0.3 mm.
const leeway = 12

// An arrow's ink stays this near its place.
const arrow_radius = 320

// A soft shadow lies this far round a wall. It's deeper where walls meet, but never as dark as ink.
const shadow = 75

fn is_ink(color: TestColor) -> Bool { color.g < 90 }
fn is_black(color: TestColor) -> Bool { color.r < 45 }
fn is_sandy(color: TestColor) -> Bool { (color.r, color.g, color.b) == (236, 203, 141) }
fn is_bare(color: TestColor) -> Bool { 125 < color.g < 195 }

fn circle(center: Point, radius: Int, count: Int) -> List<Point> {
  List.filled_by(count, i => {
    (Vector.of(center) + Vector.at_angle(tau * F64(i) / F64(count)) * F64(radius)).point()
  })
}

// Places along both faces and round both ends, at this distance from the wall's spine.
fn outline(wall: Wall, distance: Int) -> List<Point> {
  aside = Vector.at_angle(Vector.between(wall.from, wall.to).angle()).turned() * F64(distance)
  var places = circle(wall.from, distance, 6) + circle(wall.to, distance, 6)
  for fraction in [0.2, 0.5, 0.8] {
    on_spine = Vector.of(wall.from).toward(Vector.of(wall.to), fraction)
    places += [(on_spine + aside).point(), (on_spine - aside).point()]
  }

  places
}

// Whether the course has nothing here, and no wall within `from_walls`.
fn is_open_ground(plan: Layout, place: Point, from_walls: Int) -> Bool {
  margin = leeway - 2
  discs = plan.sand + plan.slopes.map(it => it.area)
  plan.walls.all(it => it.clears(place, from_walls + margin))
    and not discs.any(it => place.is_within(it.radius + margin, it.center))
    and not plan.arrows.any(it => place.is_within(arrow_radius, it))
    and not place.is_within(green_radius + 2 * margin, plan.hole)
}

// A tab that shows a holed sheet, and the game that it should be showing.
data Finished { tab: BrowserTab, game: Play }

fn Finished.colors(self, places: [Point]) -> List<TestColor> {
  player.colors_at(@tab, places.filter(it => player.is_in_view(@game, it)))
}

fn Finished.expect_all(self, places: [Point], is_right: fn(TestColor) -> Bool) {
  in_view = places.filter(it => player.is_in_view(@game, it))
  expect not in_view.is_empty()
  var wrong = List<(Point, TestColor)>()
  for i, color in player.colors_at(@tab, in_view) {
    if not is_right(color) { wrong.push((in_view[i], color)) }
  }

  expect wrong == []
}

fn Finished.expect_walls(self) {
  plan = @game.course.plan
  @expect_all(plan.walls.flat_map(it => outline(it, it.radius - leeway)), is_ink)
  outside = plan.walls.flat_map(it => outline(it, it.radius + leeway))
  @expect_all(outside.filter(it => is_open_ground(plan, it, 0)), it => not is_ink(it))
}

fn Finished.expect_hole(self) {
  hole = @game.course.plan.hole
  @expect_all(circle(hole, hole_radius - leeway, 16), is_black)
  @expect_all(circle(hole, hole_radius + leeway, 16), it => not is_black(it))
}

// Just inside the outline, which is 14 wide, a place may still land on a grain.
fn Finished.expect_sand(self) {
  for patch in @game.course.plan.sand {
    rim = @colors(circle(patch.center, patch.radius - 14 - leeway, 24))
    expect rim.count(is_sandy) * 2 > rim.size
  }
}

// Hachures have gaps between them, and the outermost end a hundredth short of the rim.
fn Finished.expect_slopes(self) {
  for slope in @game.course.plan.slopes {
    (center, radius) = (slope.area.center, slope.area.radius)
    expect @colors(circle(center, radius * 95 / 100, 97)).count(it => it.g < 125) >= 2
    for color in @colors([center]) {
      expect if slope.relief == :hill { color.g > 195 } else { color.g < 130 }
    }
  }
}

// An arrow's head is solid on its center line, where its tail is notched.
fn Finished.expect_arrows(self) {
  plan = @game.course.plan
  @expect_all(plan.arrows.map(it => toward(it, plan.hole, 260.0)), is_ink)
  @expect_all(plan.arrows.map(it => toward(it, plan.hole, -275.0)), is_bare)
}

fn toward(from: Point, to: Point, distance: F64) -> Point {
  (Vector.of(from) + Vector.between(from, to).with_length(distance)).point()
}

// Nothing spills over its edge, and nothing is drawn that isn't there.
fn Finished.expect_nothing_else(self) {
  plan = @game.course.plan
  discs = plan.sand + plan.slopes.map(it => it.area)
  places = plan.walls.flat_map(it => outline(it, it.radius + shadow + leeway))
    + discs.flat_map(it => circle(it.center, it.radius + leeway, 37))
    + all_over()
  @expect_all(places.filter(it => is_open_ground(plan, it, shadow)), is_bare)
}

fn expect_true_ink(tab: BrowserTab, game: Play) {
  expect game.is_holed()
  sheet = Finished { tab, game }
  sheet.expect_walls()
  sheet.expect_hole()
  sheet.expect_sand()
  sheet.expect_slopes()
  sheet.expect_arrows()
  sheet.expect_nothing_else()
}

test "on each of the six sheets, flat or on end, everything is inked at its true place and size" {
  set_time_limit(180s)
  (sheet, is_turned) = (Sheet.all[each(0..6)], each(false, true))
  number = if is_turned { 9999 - Int(sheet) } else { 2 + 700 * Int(sheet) }
  course = designer.design(number, sheet)
  route = caddie.route(course)
  tab = player.resume(saved_at(number, sheet, route), is_turned: is_turned)
  expect_true_ink(tab, caddie.played(course, route))
}

test "the next sheet has its own ink, and none of the last one's" {
  set_time_limit(120s)
  tab = player.resume(saved_at(1, :note, caddie.route(player.first_course)))
  tab.click("Next sheet")
  course = designer.design(1, :postcard)
  player.hole_out(tab, course)
  expect_true_ink(tab, caddie.played(course, caddie.route(course)))
}

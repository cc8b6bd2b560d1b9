import ./designer { RoundNumber, Sheet }
import ./layout { Disc, Relief, Slope }
import ./samples { at, lawn, wall_between }
import ./wall { Wall }

fn putt_right(plan: Layout, power: Power) -> Roll {
  roll(plan, plan.tee, Shot { bearing: 0, power })
}

// With friction f and drag k, a ball at speed v goes v/k - f/k² × ln(1 + kv/f).
test "a putt on bare paper goes straight, as far as friction allows" {
  (power, distance) = each((10, 453), (40, 4736), (60, 8730))
  rolled = putt_right(lawn(), power)
  expect rolled.track.all(it => it.y == 4000) and rolled.knocks.is_empty()
  expect (rolled.end().x - 1000 - distance).abs() < 50
}

test "a wall sends the ball back" {
  rolled = putt_right(lawn([wall_between(at(4000, 0), at(4000, 8000))]), 40)
  expect rolled.track.map(it => it.x).max() == 4000 - 60 - 120 - 2
  expect rolled.knocks.size == 1 and rolled.end().x < 3000
}

test "a slanted wall turns the ball" {
  rolled = putt_right(lawn([wall_between(at(2000, 3000), at(4000, 5000))]), 40)
  expect rolled.end().y > 6000 and rolled.end().x < 3200
}

test "the paper's edge sends the ball back" {
  rolled = roll(lawn(), lawn().tee, Shot { bearing: 1800, power: 40 })
  expect rolled.track.map(it => it.x).min() == 120 and rolled.end().x > 2000
}

test "a hill turns the ball away, and a hollow draws it in" {
  relief = each(Relief.hill, Relief.hollow)
  below_the_line = Slope { area: Disc { center: at(3000, 4500), radius: 1000 }, relief }
  end = putt_right(Layout { ..lawn(), slopes: [below_the_line] }, 40).end()
  expect if relief == :hill { end.y < 3500 } else { end.y > 4500 }
}

test "sand stops a ball that would have gone well past it" {
  bunker = Disc { center: at(3000, 4000), radius: 500 }
  expect bunker.covers(putt_right(Layout { ..lawn(), sand: [bunker] }, 40).end())
}

test "a gentle putt drops, and a fierce one skips over the hole" {
  plan = Layout { ..lawn(), hole: at(2000, 4000) }
  expect putt_right(plan, 40).end().is_within(hole_radius, plan.hole)
  expect putt_right(plan, 60).end().x > 9000
}

test "the ball can be played out of a tight wedge" {
  plan = lawn([
    wall_between(at(2000, 3400), at(6000, 4000)),
    wall_between(at(2000, 4500), at(6000, 4000)),
  ])
  wedged = putt_right(plan, each(30..40)).end()
  expect roll(plan, wedged, Shot { bearing: 1800, power: 25 }).end().x < wedged.x - 1500
}

test "on a real course the ball stops by itself" (
  round: RoundNumber,
  sheet: Sheet,
  shots: [Shot; 5],
) {
  plan = designer.design(round, sheet).plan
  var lie = plan.tee
  for shot in shots {
    rolled = roll(plan, lie, Shot { ..shot, edition: :second })
    expect rolled.track.size < most_ticks
    lie = rolled.end()
  }
}

test "the ball doesn't creep where a hill's pull just matches the friction" {
  plan = designer.design(285, :dispatch).plan
  var lie = plan.tee
  for (bearing, power) in [(1400, 2), (315, 9), (1440, 69), (0, 3), (1861, 72)] {
    rolled = roll(plan, lie, Shot { bearing, power })
    expect rolled.track.size < 5 * ticks_a_second
    lie = rolled.end()
  }
}

// The ink is tested against these same edges, in picture/ink.tests.
test "sand, slopes and walls act on the ball up to their edges, and no further" {
  (gap, is_touched) = each((-12, true), (3, false))
  area = Disc { center: at(3000, 5000 + gap), radius: 1000 }
  wall_end = at(3000, 4000 + 120 + 60 + gap)
  plan = each(
    Layout { ..lawn(), sand: [area] },
    Layout { ..lawn(), slopes: [Slope { area, relief: :hill }] },
    Layout { ..lawn(), slopes: [Slope { area, relief: :hollow }] },
    lawn([wall_between(wall_end, wall_end)]),
    lawn([wall_between(wall_end, at(3000, 8000))]),
    lawn([wall_between(at(3000, 8000), wall_end)]),
  )
  expect (putt_right(plan, 40) != putt_right(lawn(), 40)) == is_touched
}

// A step is at most a ball's radius, so from further off than this the next can't touch anything.
fn is_near_ink(plan: Layout, place: Point) -> Bool {
  discs = plan.sand + plan.slopes.map(it => it.area)
  discs.any(it => place.is_within(it.radius + 1, it.center))
    or plan.walls.any(it => not it.clears(place, 2 * ball_radius + 3))
}

test "on a real course the ball rolls as on bare paper until it meets ink" (
  round: RoundNumber,
  sheet: Sheet,
  shots: [Shot; 5],
) {
  plan = designer.design(round, sheet).plan
  var lie = plan.tee
  for shot in shots {
    rolled = roll(plan, lie, shot)
    on_bare = roll(Layout { tee: plan.tee, hole: plan.hole }, lie, shot)
    if rolled.track.find_where(it => is_near_ink(plan, it)) is some(met) {
      expect rolled.track[..=met] == on_bare.track[..=met]
    } else {
      expect rolled == on_bare
    }

    lie = rolled.end()
  }
}

// This putt from the tee comes off the paper's edge, and runs straight up the hill.
test "a ball that runs out of speed halfway up a hill rolls back down" {
  plan = designer.design(1, :note).plan
  hill = plan.slopes[1].area
  rolled = roll(plan, plan.tee, Shot { bearing: 3050, power: 40 })
  expect rolled.track.any(it => it.is_within(hill.radius * 2 / 3, hill.center))
  expect not rolled.end().is_within(hill.radius * 9 / 10, hill.center)
}

// The ground is under a third of its steepest here, or else a wall or an edge is in the way down.
fn could_lie_at(plan: Layout, place: Point) -> Bool {
  plan.slopes.all(slope => {
    outward = Vector.between(slope.area.center, place)
    downhill = outward.with_length(if slope.relief == :hill { 10.0 } else { -10.0 })
    not (0.09 < outward.length() / F64(slope.area.radius) < 0.91)
      or not plan.has_room((Vector.of(place) + downhill).point(), ball_radius)
  })
}

type Aside = Int where -1000 <= it <= 1000

test "however a putt meets a slope, the ball stops only where it could lie" (
  relief: Relief,
  aside: Aside,
) {
  area = Disc { center: at(3000, 4000 + aside), radius: 1000 }
  plan = Layout { ..lawn(), slopes: [Slope { area, relief }] }
  for power in 14..=40 { expect could_lie_at(plan, putt_right(plan, power).end()) }
}

test "on a real course the ball stops only where it could lie" (
  round: RoundNumber,
  sheet: Sheet,
  shots: [Shot; 5],
) {
  plan = designer.design(round, sheet).plan
  var lie = plan.tee
  for shot in shots {
    lie = roll(plan, lie, Shot { ..shot, edition: :second }).end()
    expect could_lie_at(plan, lie)
  }
}

test "a ball that a hill presses against the paper's edge stops there" {
  plan = designer.design(1, :love_letter).plan
  rolled = roll(plan, at(711, 7214), Shot { bearing: 453, power: 27 })
  expect rolled.end().y > 7870 and rolled.track.size < 4 * ticks_a_second
}

// Whether it spends a whole second within a millimeter of where it stops.
fn dawdles(rolled: Roll) -> Bool {
  rolled.track.size > ticks_a_second
    and rolled.track[rolled.track.size - ticks_a_second..].all(it => it.is_within(40, rolled.end()))
}

type Radius = Int where 800 <= it <= 1200
type Gap = Int where 0 <= it <= 150

test "between a slope and a wall or an edge, the ball stops promptly, and where it could lie" (
  relief: Relief,
  radius: Radius,
  gap: Gap,
  has_wall: Bool,
) {
  face = if has_wall { 6940 } else { paper.height }
  area = Disc { center: at(6000, face - gap - radius), radius }
  walls: List<Wall> = if has_wall { [wall_between(at(0, 7000), at(12_000, 7000))] } else { [] }
  plan = Layout { ..lawn(walls), slopes: [Slope { area, relief }] }
  for power in 1..=15 {
    rolled = roll(plan, at(5400, face - 130), Shot { bearing: 0, power })
    expect not dawdles(rolled) and could_lie_at(plan, rolled.end())
  }
}

// It meets the wall from (7645, 2199) to (10627, 2796) at 29 degrees, and should leave at 24.
test "a ball that hits a wall beside a joint comes off that wall's face" {
  plan = designer.design(2, :dispatch).plan
  rolled = roll(plan, plan.tee, Shot { bearing: 1610, power: 100 })
  tick = rolled.knocks[0].tick
  heading = Vector.between(rolled.track[tick], rolled.track[tick + 10])
  along = Vector.between(at(10_627, 2796), at(7645, 2199))
  expect 23.0 < (heading.angle() - along.angle()).to_degrees() < 26.0
}

type Glancing = Int where 100 <= it <= 800

test "a straight face bounces the ball the same, whatever walls it's made of or has behind it" (
  bearing: Glancing,
  aside: Aside,
  is_reversed: Bool,
) {
  (left, right, shot) = (at(0, 5000), at(12_000, 5000), Shot { bearing, power: 100 })
  plain = lawn([wall_between(left, right)])
  wanted = roll(plain, plain.tee, shot)
  tick = wanted.knocks[0].tick
  for shift in -150..=150 by 50 {
    joint = at(wanted.track[tick].x + shift, 5000)
    pieces: List<Wall> = [
      wall_between(left, joint),
      wall_between(joint, right),
      wall_between(joint, at(2000 + aside, 8000)),
    ]
    rolled = roll(lawn(if is_reversed { pieces.reversed() } else { pieces }), plain.tee, shot)
    expect rolled.track[tick + 20].is_within(1, wanted.track[tick + 20])
  }
}

// The ink doesn't show that order.
test "on a real course the order of the walls makes no difference to the ball" (
  round: RoundNumber,
  sheet: Sheet,
  bearings: [Bearing; 5],
) {
  plan = designer.design(round, sheet).plan
  reordered = Layout { ..plan, walls: plan.walls.reversed() }
  var lie = plan.tee
  for bearing in bearings {
    rolled = roll(plan, lie, Shot { bearing, power: 100 })
    expect roll(reordered, lie, rolled.shot) == rolled
    lie = rolled.end()
  }
}

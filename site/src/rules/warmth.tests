import random
import ./rolling { Shot }
import ./samples { at, lawn }

fn one_step(length: Int) -> Roll {
  Roll {
    shot: Shot { bearing: 0, power: 1 },
    track: [at(1000 - length, 1000), at(1000, 1000)],
    knocks: [],
  }
}

expect [0, 25, 100].map(pace => scorch(one_step(pace), 1).radius) == [560, 420, 280]

// The waver here shrinks the radius from 280 to 272, and four fifths of that is 217.8.
test "the faint rim of a scorch doesn't count as showing" {
  expect reaches([one_step(100)], at(1000, 1217))
  expect not reaches([one_step(100)], at(1000, 1218))
  expect may_reach([one_step(100)], at(1000, 1218), 1)
  expect not may_reach([one_step(100)], at(1000, 1219), 1)
}

// At nine tenths of the radius, one scorch browns 7%, two 13.5% and three 19.6%.
test "faint rims build up until they show" {
  expect not reaches(List.filled(2, one_step(100)), at(1000, 1245))
  expect reaches(List.filled(3, one_step(100)), at(1000, 1245))
}

test "a margin reaches a disc if any of its rim shows, and not if it's half a millimeter clear" {
  rolls = [rolling.roll(lawn(), lawn().tee, Shot { bearing: 0, power: each(10, 40, 100) })]
  for x in 1000..7000 by 470 {
    for y in 4350..4800 by 7 {
      is_reached = may_reach(rolls, at(x, y), 190)
      if shows_on_rim(rolls, at(x, y), 189.0) { expect is_reached }
      if is_reached { expect shows_on_rim(rolls, at(x, y), 210.0) }
    }
  }
}

fn shows_on_rim(rolls: [Roll], center: Point, radius: F64) -> Bool {
  (63).any_below(i => {
    reaches(rolls, (Vector.of(center) + Vector.at_angle(0.1 * F64(i)) * radius).point())
  })
}

fn reaches_by_every_tick(rolls: [Roll], place: Point, margin: Length) -> Bool {
  var blank = 1.0
  for rolled in rolls {
    for tick in 1..rolled.track.size {
      warmed = scorch(rolled, tick)
      distance = Vector.between(warmed.center, place).length() - F64(margin)
      blank *= 1.0 - browning_at(distance / singed_radius(warmed))
    }
  }

  1.0 - blank >= 0.14
}

test "passing over the ticks when the ball is far off misses no browned paper" (shots: [Shot; 2]) {
  rolls = shots.map(it => rolling.roll(lawn(), lawn().tee, it))
  for place in samples.all_over() {
    for margin in [0, 190] {
      expect may_reach(rolls, place, margin) == reaches_by_every_tick(rolls, place, margin)
    }
  }
}

// How brown the brownest spot of a hole is. It tries rings all through the hole, and the rim at
// every half a unit, so it looks between the paper's whole-numbered places too.
fn brownest_in(rolls: [Roll], hole: Point) -> F64 {
  scorches = rolls
    .flat_map(rolled => List.filled_by(rolled.last_tick(), i => scorch(rolled, i + 1)))
    .filter(it => it.center.is_within(it.radius + 190, hole))
    .map(it => (Vector.of(it.center), singed_radius(it)))
  var brownest = 0.0
  for (radius, count) in [
    (0.0, 1), (60.0, 30), (120.0, 60), (160.0, 90), (180.0, 200), (190.0, 2400),
  ] {
    for i in 0..count {
      spot = Vector.of(hole) + Vector.at_angle(tau * F64(i) / F64(count)) * radius
      var blank = 1.0
      for (center, reach) in scorches {
        blank *= 1.0 - browning_at((center - spot).length() / reach)
      }

      brownest = max(brownest, 1.0 - blank)
    }
  }

  brownest
}

// A hole slides in from blank paper toward a place on a track. These are the last place where it's
// hidden and the first where it has shown, which are a unit apart.
fn where_it_first_shows(rolls: [Roll], blank: Point, browned: Point) -> (Point, Point) {
  var hidden = Vector.of(blank), shown = Vector.of(browned)
  for _ in 0..16 {
    between = hidden.toward(shown, 0.5)
    if has_hole_shown(rolls, between.point()) { shown = between } else { hidden = between }
  }

  (hidden.point(), shown.point())
}

// The edge of this pool is so steep that a fraction of a unit makes the difference.
test "a hole shows on time beside a pool that three tiny putts have browned" {
  var rolls = List<Roll>()
  for bearing in [0, 0, 17] {
    rolls.push(rolling.roll(lawn(), rolls.last()?.end() else at(6000, 4000), Shot {
      bearing,
      power: 3,
    }))
  }

  for degrees in 0..360 by 10 {
    start =
      (Vector.of(at(6000, 4000)) + Vector.at_angle(tau * F64(degrees) / 360.0) * 2000.0).point()
    (hidden, shown) = where_it_first_shows(rolls, start, at(6000, 4000))
    expect brownest_in(rolls, hidden) < 0.145 and brownest_in(rolls, shown) > 0.135
  }
}

test "a hole has shown if its brownest spot is over 14.5% brown, and not if it's under 13.5%" (
  shots: [Shot; 3],
  seed: u16,
) {
  var rng = random.new(seed), rolls = List<Roll>()
  for shot in shots {
    rolls.push(rolling.roll(lawn(), rolls.last()?.end() else at(6000, 4000), shot))
  }

  for rolled in rolls {
    // The ball is slowest at the end, so the browning is steepest there.
    for target in [rolled.track[rng.below(rolled.track.size)], rolled.end()] {
      start = at(rng.between(190, 11_810), rng.between(190, 7810))
      if brownest_in(rolls, start) > 0.0 { continue }
      (hidden, shown) = where_it_first_shows(rolls, start, target)
      if not shown.has_margin(190) { continue }
      expect brownest_in(rolls, hidden) < 0.145 and brownest_in(rolls, shown) > 0.135
    }
  }
}

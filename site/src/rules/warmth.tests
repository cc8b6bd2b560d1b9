import ./rolling { Shot }
import ./samples { at, lawn }

fn one_step(length: Int) -> Roll {
  Roll {
    shot: Shot { bearing: 0, power: 1 },
    track: [at(1000 - length, 1000), at(1000, 1000)],
    knocks: [],
  }
}

expect [0, 25, 100].map(pace => scorch(one_step(pace), 1).radius) == [560, 420, 280]

// The waver here shrinks the radius from 280 to 272, and four fifths of that is 217.8.
test "the faint rim of a scorch doesn't count as showing" {
  expect reaches([one_step(100)], at(1000, 1217))
  expect not reaches([one_step(100)], at(1000, 1218))
  expect reaches([one_step(100)], at(1000, 1218), margin: 1)
  expect not reaches([one_step(100)], at(1000, 1219), margin: 1)
}

// At nine tenths of the radius, one scorch browns 7%, two 13.5% and three 19.6%.
test "faint rims build up until they show" {
  expect not reaches(List.filled(2, one_step(100)), at(1000, 1245))
  expect reaches(List.filled(3, one_step(100)), at(1000, 1245))
}

// Judging a cross asks this about the hole, from its center.
test "a margin reaches a disc if any of its rim shows, and not if it's half a millimeter clear" {
  rolls = [rolling.roll(lawn(), lawn().tee, Shot { bearing: 0, power: each(10, 40, 100) })]
  for x in 1000..7000 by 470 {
    for y in 4350..4800 by 7 {
      is_reached = reaches(rolls, at(x, y), margin: 190)
      if shows_on_rim(rolls, at(x, y), 189.0) { expect is_reached }
      if is_reached { expect shows_on_rim(rolls, at(x, y), 210.0) }
    }
  }
}

fn shows_on_rim(rolls: [Roll], center: Point, radius: F64) -> Bool {
  (63).any_below(i => {
    reaches(rolls, (Vector.of(center) + Vector.at_angle(0.1 * F64(i)) * radius).point())
  })
}

fn reaches_by_every_tick(rolls: [Roll], place: Point, margin: Length) -> Bool {
  var blank = 1.0
  for rolled in rolls {
    for tick in 1..rolled.track.size {
      warmed = scorch(rolled, tick)
      distance = Vector.between(warmed.center, place).length() - F64(margin)
      blank *= 1.0 - browning_at(distance / singed_radius(warmed))
    }
  }

  1.0 - blank >= 0.14
}

test "passing over the ticks when the ball is far off misses no browned paper" (shots: [Shot; 2]) {
  rolls = shots.map(it => rolling.roll(lawn(), lawn().tee, it))
  for place in samples.all_over() {
    for margin in [0, 190] {
      expect reaches(rolls, place, margin) == reaches_by_every_tick(rolls, place, margin)
    }
  }
}

import ./rolling { Shot }
import ./samples { at }

fn one_step(length: Int) -> Roll {
  Roll {
    shot: Shot { bearing: 0, power: 1 },
    track: [at(1000 - length, 1000), at(1000, 1000)],
    knocks: [],
  }
}

expect [0, 25, 100].map(pace => scorch(one_step(pace), 1).radius) == [560, 420, 280]

test "the faint rim of a scorch doesn't count as showing" {
  expect reaches([one_step(100)], at(1000, 1224))
  expect not reaches([one_step(100)], at(1000, 1225))
  expect reaches([one_step(100)], at(1000, 1225), margin: 1)
}

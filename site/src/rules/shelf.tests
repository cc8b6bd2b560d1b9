import ./designer { Sheet }
import ./rolling { Shot }
import ./round { Round }
import ./samples { first_edition_text }
import ./paper

test "the shelf keeps the twelve rounds that were played last, once each" {
  var shelf = Shelf {}
  for number in 1..=12 { shelf.put(Round(number).saved()) }
  for number in [1, 13, 13] { shelf.put(Round(number).saved()) }
  expect shelf.rounds.map(it => it.number) == [13, 1, 12, 11, 10, 9, 8, 7, 6, 5, 4, 3]
}

// The sum was recorded when the first edition was the only one, and must never change.
test "the putts that the first edition saved keep their tracks" {
  set_time_limit(120s)
  var sum = 0
  for number in 1..=48 {
    shots =
      List.filled_by(12, i => Shot { bearing: (number + i) * 1370 % 3600, power: 100 - 7 * i })
    shelf = json.decode<Shelf>(first_edition_text(number, Sheet.all[number % 6], shots))
    expect json.decode<Shelf>(json.encode(shelf)) == shelf
    round = Round.resume(shelf.rounds[0]) else panic("it was refused")
    sum += round.hole.rolls.sum(rolled => rolled.track.sum(it => it.x + paper.width * it.y))
  }

  expect sum == 6_928_589_515_584
}

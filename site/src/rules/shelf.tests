import ./round { Round }

test "the shelf keeps the twelve rounds that were played last, once each" {
  var shelf = Shelf {}
  for number in 1..=12 { shelf.put(Round(number).saved()) }
  for number in [1, 13, 13] { shelf.put(Round(number).saved()) }
  expect shelf.rounds.map(it => it.number) == [13, 1, 12, 11, 10, 9, 8, 7, 6, 5, 4, 3]
}

import ./caddie
import ./samples { at, drawn }

test "a sheet can't be skipped, and the round ends after the sixth" {
  var round = Round(7), taken = List<Size>()
  for sheet in Sheet.all {
    round.next_sheet()
    expect round.sheet() == sheet
    shots = caddie.route(round.hole.course)
    for shot in shots { round.putt(shot) }
    taken.push(shots.size)
    round.next_sheet()
  }

  expect round.sheet() == :last_will and round.hole.is_holed()
  expect round.scores().map(it => it.strokes) == taken
}

test "a sheet with no guesses is left out of the mean" {
  scores = [
    Score { par: 5, strokes: 7, pencil: 90 },
    Score { par: 6, strokes: 3, pencil: none },
    Score { par: 5, strokes: 9, pencil: 0 },
  ]
  expect total(scores) == Score { par: 16, strokes: 19, pencil: 45 }
  expect total([]) == Score { par: 0, strokes: 0, pencil: none }
}

test "a saved round comes back exactly" (number: RoundNumber, shots: [Shot; 3]) {
  var round = Round(number)
  for shot in shots {
    round.set_marks([drawn(:wall, at(0, 0), at(500, 500), strokes_seen: round.hole.strokes())])
    round.putt(shot)
  }

  expect Round.resume(json.decode<SavedRound>(json.encode(round.saved()))) == round
}

test "a seventh sheet, or a mark from the future, isn't resumed" {
  saved = Round(1).saved()
  six = List.filled(6, Score { par: 5, strokes: 5, pencil: none })
  too_late = drawn(:wall, at(0, 0), at(500, 0), strokes_seen: 1)
  expect Round.resume(SavedRound { ..saved, earlier: six }) is none
  expect Round.resume(SavedRound { ..saved, marks: [too_late] }) is none
}

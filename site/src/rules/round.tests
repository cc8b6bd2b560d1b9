import ./caddie
import ./forces { Edition }
import ./samples { at, drawn, saved_at }

test "a sheet can't be skipped, and the round ends after the sixth" {
  var round = Round(7), taken = List<Size>()
  for sheet in Sheet.all {
    round.next_sheet()
    expect round.sheet() == sheet
    shots = caddie.route(round.hole.course)
    for shot in shots { round.putt(shot) }
    taken.push(shots.size)
    round.next_sheet()
  }

  expect round.sheet() == :last_will and round.hole.is_holed()
  expect round.scores().map(it => it.strokes) == taken
}

test "a sheet from before the Chart adds nothing to its total, and spare points don't carry over" {
  scores = [
    Score { par: 5, strokes: 7, pencil: 90 },
    Score { par: 6, strokes: 3 },
    Score { par: 5, strokes: 9, chart: 29 },
    Score { par: 5, strokes: 4, chart: 14 },
  ]
  expect total(scores) == Total { par: 21, strokes: 23, chart: 43, net: 22 }
  expect total([]) == Total { par: 0, strokes: 0, chart: 0, net: 0 }
}

fn net_of(strokes: Size, chart: Size) -> Size { Score { par: 5, strokes, chart }.net() }

test net_of {
  9, 14  => 9
  9, 15  => 8
  9, 44  => 7
  9, 45  => 6
  9, 200 => 6
  3, 55  => 1
  1, 55  => 1
}

test "a saved round comes back exactly" (number: RoundNumber, shots: [Shot; 3]) {
  var round = Round(number)
  for shot in shots {
    round.set_marks([drawn(:wall, at(0, 0), at(500, 500), strokes_seen: round.hole.strokes())])
    round.putt(shot)
  }

  expect Round.resume(json.decode<SavedRound>(json.encode(round.saved()))) == round
}

test "a seventh sheet, or a mark from the future, isn't resumed" {
  saved = Round(1).saved()
  six = List.filled(6, Score { par: 5, strokes: 5, pencil: none })
  too_late = drawn(:wall, at(0, 0), at(500, 0), strokes_seen: 1)
  expect Round.resume(SavedRound { ..saved, earlier: six }) is none
  expect Round.resume(SavedRound { ..saved, marks: [too_late] }) is none
}

test "a later sheet comes back holed, with its guesses" {
  var round = Round.resume(saved_at(7, :dispatch, [])) else panic("it was refused")
  round.set_marks([drawn(:hole, at(500, 500), at(500, 500))])
  for shot in caddie.route(round.hole.course) { round.putt(shot) }
  expect round.hole.is_holed()
  expect Round.resume(json.decode<SavedRound>(json.encode(round.saved()))) == round
}

// No proof compares two versions of the program, so these places were recorded. If they move, the
// generator or the physics has changed under saves and links. README.md says what to do.
test "a round that an earlier version saved leaves the ball where it was" {
  (edition, on_fifth_sheet) =
    each((Edition.first, at(8693, 1270)), (Edition.second, at(8616, 1227)))
  shots =
    [(450, 100), (2000, 70), (3100, 85)].map(((bearing, power)) => Shot { bearing, power, edition })
  expect Sheet.all.filter_map(sheet => Round.resume(saved_at(42, sheet, shots))?.hole.ball()) == [
    at(1141, 1255),
    at(11_127, 5565),
    at(6927, 2507),
    at(8984, 1091),
    on_fifth_sheet,
    at(7069, 2782),
  ]
}

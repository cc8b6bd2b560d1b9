// The rounds that are kept in the browser.
import json { Json }
import ./designer { RoundNumber }
import ./round { SavedRound }

const rounds_kept = 12

// The round that was played last comes first.
pub data Shelf { rounds: List<SavedRound> = [] }
pub Shelf is Json { is_saved = true }

pub fn Shelf.find(self, number: RoundNumber) -> SavedRound? {
  claim if result is some(saved) { saved.number == number and @rounds.has(saved) }

  @rounds.first_where(it => it.number == number)
}

pub fn Shelf.put(edit self, saved: SavedRound) {
  claim @find(saved.number) == some(saved)

  // Another round may drop off the end, but is never changed.
  claim every kept in @rounds { kept == saved or (old @rounds).has(kept) }

  @rounds.retain(it => it.number != saved.number)
  @rounds.insert(0, saved)
  @rounds.truncate(rounds_kept)
}

// The number for a new round. It's the one that was drawn, unless that has been taken.
pub fn Shelf.unplayed(self, drawn: RoundNumber, in_play: RoundNumber) -> RoundNumber {
  claim result != in_play and @find(result) is none
  claim if drawn != in_play and @find(drawn) is none { result == drawn }

  var number = drawn
  while number == in_play or @find(number) is not none { number = number % designer.last_round + 1 }
  number
}

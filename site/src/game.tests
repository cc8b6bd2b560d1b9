import json
import random
import test_tabs { css, open_blank_tab, open_tab, wait }
import ./player { look_at, saved_in, strokes }
import ./rules/caddie
import ./rules/samples { at, first_edition_text, saved_at }

with test_tabs

const gentle = Shot { bearing: 1800, power: 20 }

test "a reload keeps the marks, and doesn't take back a putt that's still rolling" {
  tab = player.begin()
  player.draw(tab, "Wall", at(1000, 1000), at(3000, 1000))
  tab.click("Putt")
  player.pull_back(tab, gentle)
  tab.pointer_up()
  tab.reload()
  expect strokes(tab) == "1"
  expect look_at(tab, at(10_200, 7250)) == :browned and look_at(tab, at(1500, 1000)) == :penciled
}

test "a mark, an Undo, a holed sheet and the next sheet are each saved" {
  set_time_limit(120s)
  tab = player.begin()
  player.draw(tab, "Hole", at(5507, 5755), at(5507, 5755))
  tab.reload()
  player.draw(tab, "Wall", at(1000, 1000), at(3000, 1000))
  tab.click("Undo")
  tab.reload()
  player.hole_out(tab, player.first_course)
  tab.reload()
  expect tab.texts(css("#findings dd"))
    == ["no guess", "no guess", "no guess", "25 mm off, gained 6", "6"]
  expect look_at(tab, at(30, 30)) == :browned
  tab.click("Next sheet")
  tab.visit("/")
  expect tab.address() == "/?round=1" and tab.texts(css(".tally dd"))[0] == "2 of 6"
  expect tab.texts(css(".scorecard tbody tr"))[0] == "A Short Note 5 2 6 2"
}

test "a new round stops a rolling ball, and Back returns to the old one" {
  tab = player.begin()
  player.pull_back(tab, gentle)
  tab.pointer_up()
  tab.click("New round")
  wait(5s)
  expect strokes(tab) == "0" and not tab.is_visible("Round no. 1")
  expect look_at(tab, at(10_200, 7250)) == :blank
  tab.back()
  expect strokes(tab) == "1" and tab.is_visible("Round no. 1")
}

// A real shelf has only twelve rounds. This one has half of them all, so that the draws meet some.
test "a new round is never one that's already been played" {
  set_time_limit(120s)
  rounds = List.filled_by(designer.last_round / 2, i => saved_at(2 * i + 2, :postcard, []))
  tab = open_blank_tab()
  tab.store(:local, "rounds", json.encode(Shelf { rounds }))
  tab.visit("/?round=1")
  for _ in 0..6 {
    tab.click("New round")
    expect tab.texts(css(".tally dd"))[0] == "1 of 6"
  }
}

test "two tabs on one round count each other's strokes" {
  (first, second) = (player.begin(), player.begin())
  for tab in [first, second] { player.pull_back(tab, gentle) }
  first.pointer_up()

  // The second was aiming from where the ball no longer lies.
  second.pointer_up()
  expect strokes(second) == "1"
  player.putt(second, gentle)
  expect strokes(first) == "2" and strokes(second) == "2"
}

test "a copied link gives a friend the same round, still blank" {
  tab = player.begin()
  player.putt(tab, gentle)
  tab.click("Copy link")
  expect (tab.copied() else "").starts_with("http")
    and (tab.copied() else "").ends_with("/?round=1")
  friend = open_tab("/?round=1", browser: "friend")
  expect friend.is_visible("Round no. 1") and strokes(friend) == "0"
}

test "a bad link, damaged storage and a full disk still give a game" {
  tab = open_blank_tab()
  tab.store(:local, "rounds", "nonsense")
  tab.visit(each("/?round=0", "/?round=ten"))
  tab.set_storage_full(true)
  tab.set_frame_rate(4)
  player.putt(tab, gentle)
  expect strokes(tab) == "1"
}

test "a round that the first edition saved goes on, and each putt keeps its own edition" {
  tab = open_blank_tab()
  tab.store(:local, "rounds", first_edition_text(1, :postcard, [gentle]))
  tab.visit("/")
  tab.set_frame_rate(4)
  player.putt(tab, gentle)
  tab.reload()
  player.putt(tab, gentle)
  expect tab.texts(css(".tally dd")) == ["2 of 6", "5", "3"]
  expect saved_in(tab).shots.map(it => it.edition) == [:first, :second, :second]
}

// The proofs start at Round.putt. This covers the way there from the player's hand.
test "however much is penciled, erased, undone or reloaded, the ball gets the shots that were aimed" {
  set_time_limit(180s)
  var rng = random.new(each(1, 2)), shots = List<Shot>()
  tab = player.begin()
  for _ in 0..8 {
    for tool in ["Erase", "Wall", "Slope", "Sand", "Hole", "Ruler", "Wall"] {
      (x, y) = (rng.between(500, 11_000), rng.between(500, 7000))
      player.draw(tab, tool, at(x, y), at(x + 500, y + 500))
    }

    tab.click("Putt")
    shot = Shot { bearing: rng.below(3600), power: rng.between(10, 100) }
    player.putt(tab, shot)
    shots.push(shot)
    player.draw(tab, "Ruler", at(500, 500), at(1000, 1000))
    if rng.chance(0.5) { tab.click("Undo") } else { tab.reload() }
    expect saved_in(tab).shots == shots and strokes(tab) == "{shots.size}"
    expect player.is_brass(tab, caddie.played(player.first_course, shots).ball())
  }

  expect saved_in(tab).marks.size > 20
}

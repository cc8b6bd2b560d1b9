import test_tabs { css }
import ./player { look_at }
import ./rules/caddie
import ./rules/samples { at }

with test_tabs

test "the next sheet is blank again, and the last one is on the card" {
  tab = player.begin()
  expect not tab.is_visible("Next sheet")
  player.draw(tab, "Hole", at(5507, 5755), at(5507, 5755))
  player.hole_out(tab, player.first_course)
  tab.click("Next sheet")
  rows = tab.texts(css(".scorecard tbody tr"))
  expect rows[..3] == ["A Short Note 5 2 6 2", "The Postcard 5", "The Love Letter"]
  expect rows[6] == "Total 5 2 6 2"
  expect tab.texts(css(".tally dd")) == ["2 of 6", "5", "0"]
  expect tab.is_disabled("Undo")
  for place in [
    at(5507, 5755),
    player.first_course.plan.hole,
    designer.design(1, :postcard).plan.hole,
  ] {
    expect look_at(tab, place) == :blank
  }
}

test "the card doesn't give away that a rolling ball will drop" {
  tab = player.begin()
  shots = caddie.route(player.first_course)
  player.putt(tab, shots[0])
  player.pull_back(tab, shots[1])
  tab.pointer_up()
  expect tab.texts(css(".scorecard tbody tr"))[0] == "A Short Note 5"
  player.wait_for_ball(tab)
  expect tab.texts(css(".scorecard tbody tr"))[0] == "A Short Note 5 2 0 2"
}

test "a whole round adds up, and leads to a new one" {
  set_time_limit(180s)
  tab = player.begin()
  for sheet in Sheet.all {
    if sheet != :note { tab.click("Next sheet") }
    if sheet == :love_letter {
      rows = tab.texts(css(".scorecard tbody tr"))
      expect rows[2] == "The Love Letter 8" and rows[6] == "Total 10 4 0 4"
    }

    player.hole_out(tab, designer.design(1, sheet))
  }

  expect tab.texts(css(".scorecard tbody tr")) == [
    "A Short Note 5 2 0 2",
    "The Postcard 5 2 0 2",
    "The Love Letter 8 4 0 4",
    "The Dispatch 6 2 0 2",
    "The Cipher 5 1 0 1",
    "The Last Will 6 3 0 3",
    "Total 35 14 0 14",
  ]
  expect player.advice(tab)
    == "The round is yours in 14 strokes, 21 under par. Your net is 14, 21 under par."
  tab.click("Play another round")
  expect tab.texts(css(".scorecard tbody tr")).size == 6 and player.strokes(tab) == "0"
}

import test_tabs { role }
import ./player

test "the help opens and closes, and keys pressed in it don't play" with test_tabs {
  tab = player.begin()
  tab.click(role(:button, "How to play"))
  expect tab.is_visible(role(:dialog)) and tab.is_visible("Guess at a wall")
  expect tab.has_text(role(:dialog), "What’s set can’t be erased or moved")
  expect tab.has_text(role(:dialog), "Each full 15 points earns one stroke back")
  for ending in ["an open ring", "a filled ring", "an arrowhead"] {
    expect tab.has_text(role(:dialog), "{ending} where")
  }

  expect tab.is_visible("Guess at sand")
  for key in ["up", "space", "w"] { tab.press(key) }
  tab.click("Back to the sheet")
  expect not tab.is_visible(role(:dialog)) and player.strokes(tab) == "0"
  expect tab.attribute("Putt", "aria-pressed") == "true"
}

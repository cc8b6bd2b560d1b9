import test_tabs
import ./player

test "muting lasts through a reload" with test_tabs {
  tab = player.begin()
  tab.click("Turn sound off")
  tab.reload()
  tab.click("Turn sound on")
  expect tab.is_visible("Turn sound off")
}

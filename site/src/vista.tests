import test_tabs { BrowserTab, css, wait }
import ./helpers { open_game }

with test_tabs

// The pup lies 66 units left of the hole and 108 down, in a picture that's 280 high.
fn is_pup_in_den(tab: BrowserTab) -> Bool {
  wait(300ms)
  box = tab.bounding_box(css("#closeup"))
  unit = box.height / 280.0
  color = tab.color_at(css("#closeup"), box.width / 2.0 - 66.0 * unit, 105.0 * unit)
  color.r > 220 and color.r > color.b
}

test "the close-up shows the pup in the den only while it's there" {
  tab = open_game()
  expect is_pup_in_den(tab)
  tab.click("Sleep in the den")
  tab.click("Take pup")
  expect not is_pup_in_den(tab)
  tab.click("Leave pup")
  expect is_pup_in_den(tab)
}

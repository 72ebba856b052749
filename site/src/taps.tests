// A tap is for the hole that the finger is on, however crowded the map is.
import test_tabs { BoundingBox, BrowserTab, css, wait }
import ./helpers { hole, load, news, open_game, text_of }
import ./paint/geometry { Point, point }

with test_tabs

fn middle(box: BoundingBox) -> Point { point(box.x + box.width / 2.0, box.y + box.height / 2.0) }

// Taps a place in the window, whatever is there. The wait keeps it from being half of a double tap.
fn tap_at(tab: BrowserTab, at: Point) {
  wait(600ms)
  board = tab.bounding_box(css(".board"))
  tab.finger_down(css(".board"), at.x - board.x, at.y - board.y)
  tab.finger_up()
}

fn open_on_phone() -> BrowserTab {
  tab = open_game()
  tab.resize(375, 667)
  tab.hover(css("h1"))
  tab
}

test "a tap on Whisker cancels the try for Raven, which is beside it" {
  tab = open_on_phone()
  load(tab, 34, [])
  for name in ["Sleep in the den", "Take pup", "Raven"] { tab.tap(name) }
  (whisker, raven) = (tab.bounding_box(hole("Whisker")), tab.bounding_box(hole("Raven")))
  tap_at(tab, middle(whisker))
  expect text_of(tab, "#strength b") == "30" and text_of(tab, ".marker:has(.try)") == "3 Whisker"
  expect news(tab).contains("It's 253 m") and news(tab).contains("takes 3 strength")

  tap_at(tab, middle(raven))
  expect text_of(tab, "#strength b") == "30" and not tab.bounding_box(css(".try")).overlaps(whisker)
  tap_at(tab, middle(raven))
  expect text_of(tab, "#strength b") == "27"
}

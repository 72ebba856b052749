// What can be seen at once, on screens of each size.
import test_tabs { BoundingBox, BrowserTab, css, wait }
import ./helpers {
  after_presses, open_game, open_in_spring, press_each, text_of, to_the_hungry_pup,
}

with test_tabs

data Screen { width: Int, height: Int }

fn Screen.holds(self, box: BoundingBox) -> Bool {
  // The browser rounds how far it has scrolled to a whole pixel.
  box.x >= 0.0
    and box.y > -1.0
    and box.x + box.width <= F64(@width)
    and box.y + box.height < F64(@height + 1)
}

// Everything that the selector matches is wholly on the screen, and none covers another.
fn expect_in_view(tab: BrowserTab, screen: Screen, selector: Str) {
  boxes = tab.bounding_boxes(css(selector))
  for i, box in boxes {
    expect screen.holds(box)
    expect boxes[..i].filter(other => other.overlaps(box)) == []
  }
}

fn show_on(tab: BrowserTab, screen: Screen) {
  tab.resize(screen.width, screen.height)
  scroll(tab, -2000.0)
}

fn scroll(tab: BrowserTab, pixels: F64) {
  tab.scroll_by(css("#undo"), 0.0, pixels)
  wait(300ms)
}

test "a phone shows every hole, the seals' figures and the buttons with no scrolling" {
  phone = Screen { width: 390, height: 800 }
  tab = open_game()
  show_on(tab, phone)
  press_each(tab, to_the_hungry_pup)
  expect_in_view(tab, phone, "h1")
  expect text_of(tab, ".gauge b, .pup small") == "27 | 12 | 1 | breath 109 m"
  expect_in_view(tab, phone, ".marker, .gauge b, .pup small, .controls button")
  expect_in_view(tab, phone, "#sleep_here .mark")
}

test "a smaller phone shows the strength and the fat with the buttons, at either end of the page" {
  phone = Screen { width: 375, height: 667 }
  tab = open_game()
  show_on(tab, phone)
  expect text_of(tab, ".gauge b") == "30 | 9 | 4"
  expect_in_view(tab, phone, ".gauge b, .controls button")
  scroll(tab, 2000.0)
  expect tab.bounding_box(css("h1")).y < 0.0
  expect_in_view(tab, phone, ".gauge b, .controls button")
}

// Between them, these have every set of buttons and figures, and the longest forecasts.
type Day = first | one_marked | both_marked | alone

fn open_on(day: Day) -> BrowserTab {
  match day {
    :first => open_game()
    :one_marked => after_presses(to_the_hungry_pup)
    :both_marked => after_presses(["Sleep in the den", "Sleep in the den", "Take pup", "Cradle"])
    :alone => {
      tab = open_in_spring(true)
      tab.click("Begin its first winter")
      tab
    }
  }
}

const sizes: List<(Int, Int)> = [
  (320, 568), (360, 640), (375, 667), (390, 800), (412, 915), (768, 1024),
  (667, 375), (844, 390), (1024, 600), (1280, 800),
]

test "on any screen, however far it's scrolled, the figures are in view with the buttons" {
  set_time_limit(3m)
  tab = open_on(each(Day.all))
  for (width, height) in sizes {
    screen = Screen { width, height }
    show_on(tab, screen)
    expect not tab.overflows_horizontally(css("html"))
    if width >= 390 and height >= 800 {
      expect_in_view(tab, screen, ".board, .caption, .gauge, .controls button")
    }

    for pixels in [100.0, 100.0, 2000.0] {
      expect_in_view(tab, screen, ".gauge > *, .controls button")
      scroll(tab, pixels)
    }

    // By the end, the last line of the forecasts has come out from under them.
    expect_in_view(
      tab,
      screen,
      ".gauge > *, .controls button, #tonight section:last-child li:last-child",
    )
  }
}

// The caption's news is whole, and nothing covers it or the hole.
fn expect_news_in_view(tab: BrowserTab, screen: Screen, name: Str) {
  (caption, said) = (tab.bounding_box(css(".caption")), tab.bounding_box(css("#news")))
  expect said.y > caption.y - 1.0 and said.y + said.height < caption.y + caption.height + 1.0
  expect_in_view(tab, screen, "[aria-label='{name}'], #news, .dock")
}

test "a small phone shows why a hole is too far, with the hole" {
  phone = Screen { width: 375, height: 667 }
  tab = open_game()
  show_on(tab, phone)
  for name in ["Sleep in the den", "Take pup", "Anvil"] { tab.tap(name) }
  expect text_of(tab, "#news").contains("It's 138 m")
  expect_news_in_view(tab, phone, "Anvil")
}

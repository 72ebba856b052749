import test_tabs { css, wait }
import ./helpers { color_near, figures, hole, open_game, text_of, water, words_of }

with test_tabs

test "the figures follow each leg of a course as it's swum" {
  tab = open_game(is_animated: true)
  tab.click(hole("Kettle"))
  expect text_of(tab, "#strength b") == "27"
    and not tab.is_visible(css("[aria-label='Anvil'] .cost"))
  wait(5s)
  expect text_of(tab, "#strength b") == "23" and tab.is_visible(css("[aria-label='Anvil'] .cost"))
}

test "while she's still swimming, a screen reader is told the way from where she'll come up" {
  tab = open_game(is_animated: true)
  tab.click(hole("Kettle"))
  expect words_of(tab, "Anvil") == "Anvil: 0 steps of ice. Going by Cradle takes 7 strength."
}

test "presses made while she's still swimming all count, in order" {
  tab = open_game(is_animated: true)
  tab.click(hole("Kettle"))
  tab.press("f")
  tab.press("s")
  wait(10s)
  expect figures(tab) == "Day 2 of 16 | 30 | 7 | 6"
}

test "Undo in the middle of a gale takes its crack away, and stops the night" {
  tab = open_game(is_animated: true)
  for name in ["Kettle", "Old Claw", "Kettle"] {
    tab.click(hole(name))
    tab.press("f")
    tab.press("s")
  }

  wait(20s)
  tab.press("s")
  wait(1.75s)
  expect tab.count(hole("Groan")) == 1
  tab.hover(hole("Groan"))
  tab.press("u")
  expect tab.count(hole("Groan")) == 0 and text_of(tab, "#day") == "Day 4 of 16"
  expect color_near(tab, "Sigh", 0.0, 0.0) == water
}

// A swim that would turn back takes two presses, and the first only gives its price.
import test_tabs { BrowserTab, wait }
import ./helpers {
  after_presses, hole, moved_on, news, open_game, save_unheard, stored, text_of, words_of,
}

with test_tabs

fn with_pup() -> BrowserTab { after_presses(["Sleep in the den", "Take pup"]) }

fn strength_and_breath(tab: BrowserTab) -> Text { text_of(tab, "#strength b, .pup small") }

// Each hole that has the price of a try beside it.
fn priced(tab: BrowserTab) -> Text { text_of(tab, ".marker:has(.try)") }

test "a tap on a hole that's too far gives the price of a try, and only the next one tries" {
  tab = open_game(is_animated: each(false, true))
  tab.resize(375, 667)
  for name in ["Sleep in the den", "Take pup"] { tab.tap(name) }
  saved = stored(tab)

  tab.tap(hole("Anvil"))
  expect stored(tab) == saved and priced(tab) == "3 Anvil"
  wait(3s)
  expect strength_and_breath(tab) == "30 | breath 103 m"
  expect news(tab)
    == "Anvil: 1 step of ice. It's 138 m, and the pup's breath lasts 103 m. Trying and turning back takes 3 strength. Press it again to try."

  tab.tap(hole("Anvil"))
  expect news(tab) == "They turned back after 51 m, while there was breath to spare."
  expect strength_and_breath(tab) == "27 | breath 107 m" and priced(tab) == ""

  wait(1s)
  tab.tap(hole("Anvil"))
  expect strength_and_breath(tab) == "27 | breath 107 m" and priced(tab) == "3 Anvil"
}

test "a strange hole beyond half of her breath can only be tried for" {
  tab = after_presses(["F", "Sleep here", "S", "S", "S", "Groan"])
  expect news(tab)
    == "Groan: 1 step of ice, never visited. It's 195 m, and a strange hole has to be within half a breath. Trying and turning back takes 4 strength. Press it again to try."
  tab.click(hole("Groan"))
  expect news(tab) == "She turned back after 120 m, while there was breath to spare."
  expect text_of(tab, "#strength b") == "26"
}

test "a hole beyond her whole breath says how long that lasts" {
  tab = after_presses(["S", "S", "F", "Sleep here", "Sleep here", "Groan"])
  expect news(tab).contains("It's 403 m, and a breath lasts 240 m.")
  expect text_of(tab, "#strength b") == "30"
}

test "a press on another hole cancels a try, and giving a price is nothing to undo" {
  tab = with_pup()
  for name in ["Anvil", "Blue Eye", "Anvil"] { tab.click(hole(name)) }
  expect strength_and_breath(tab) == "30 | breath 103 m" and priced(tab) == "3 Anvil"
  expect text_of(tab, "[aria-label='Blue Eye'], [aria-label='Anvil']") == "3 Anvil | Blue Eye"
  tab.click("Undo")
  expect text_of(tab, "#call_pup, [aria-label='Anvil'] .cost") == "4 | Take pup"
  expect priced(tab) == ""
}

test "a double click on a hole that's too far only gives the price" {
  tab = with_pup()
  tab.double_click(hole("Anvil"))
  expect strength_and_breath(tab) == "30 | breath 103 m" and priced(tab) == "3 Anvil"
}

test "a try that they haven't the strength for is explained, and isn't offered" {
  tab = with_pup()

  // Five tries take 3 each, and three more take 4 as the pup grows.
  for _ in 0..2 * 8 { tab.click(hole("Whisker")) }
  expect strength_and_breath(tab) == "3 | breath 135 m"
  for _ in 0..2 {
    tab.click(hole("Whisker"))
    expect news(tab).ends_with("Trying and turning back takes 4 strength, and only 3 is left.")
    expect strength_and_breath(tab) == "3 | breath 135 m" and priced(tab) == ""
  }
}

test "a key that's refused cancels a try, but moving the focus or the pointer doesn't" {
  tab = with_pup()
  tab.press_in(hole("Anvil"), "enter")
  tab.press("f")
  expect news(tab) == "They can get to no fish." and priced(tab) == ""
  tab.press("space")
  tab.press("tab")
  tab.hover(hole("Cradle"))
  expect strength_and_breath(tab) == "30 | breath 103 m" and priced(tab) == "3 Anvil"
  expect words_of(tab, "Anvil").ends_with("again to try.")
  tab.press_in(hole("Anvil"), "enter")
  expect strength_and_breath(tab) == "27 | breath 107 m"
}

test "a held Enter only gives the price" {
  tab = with_pup()
  tab.focus(hole("Anvil"))
  tab.key_down("enter")
  tab.key_repeat("enter")
  tab.key_up("enter")
  expect strength_and_breath(tab) == "30 | breath 103 m" and priced(tab) == "3 Anvil"
}

test "another tab's save cancels a try, even if this tab didn't hear of it" {
  tab = with_pup()
  tab.click(hole("Anvil"))
  saved = save_unheard(tab, [:sleep, :sleep, :take_pup])
  tab.click(hole("Anvil"))
  expect stored(tab) == saved and priced(tab) == ""
}

test "a tab that has fallen behind catches up, and gives no price for a game that's gone" {
  tab = with_pup()
  saved = save_unheard(tab, [:sleep, :sleep])
  tab.click(hole("Anvil"))
  expect news(tab) == moved_on
  expect text_of(tab, "#day") == "Day 3 of 16" and priced(tab) == ""
  expect stored(tab) == saved
}

test "a try can be made while saves are failing" {
  tab = after_presses(["Sleep in the den"])
  tab.set_storage_full(true)
  tab.click("Take pup")
  for _ in 0..2 { tab.click(hole("Anvil")) }
  expect strength_and_breath(tab) == "27 | breath 107 m"
}

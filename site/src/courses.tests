// With the pup along, a press goes by the breath that it will have at each hole on the way.
import test_tabs { BrowserTab }
import ./helpers { after_presses, hole, news, press_each, text_of, words_of }

with test_tabs

// It's day 3, and they're together at the den, with 30 strength and a breath of 138 m.
fn after_a_days_lessons() -> BrowserTab {
  lap: List<Text> = ["Cradle", "Den"]
  bed_and_pup: List<Text> = ["Sleep in the den", "Take pup"]
  after_presses(bed_and_pup + lap + lap + lap + lap + bed_and_pup)
}

fn day_strength_and_breath(tab: BrowserTab) -> Text {
  text_of(tab, "#day, #strength b, .pup small")
}

fn is_at(tab: BrowserTab, name: Str) -> Bool { words_of(tab, name).ends_with("She is here.") }

test "one press reaches a hole whose last swim needs the breath that the pup gains on the way" {
  tab = after_a_days_lessons()
  press_each(tab, ["Cradle", "Den"])
  expect day_strength_and_breath(tab) == "Day 3 of 16 | 24 | breath 146 m"
  expect text_of(tab, "[aria-label='Thimble'] .cost, [aria-label='Whisker'] .cost") == "16 | 18"
  tab.hover(hole("Whisker"))
  expect news(tab).ends_with("Going by Anvil and Old Claw takes 18 strength.")
  tab.hover(hole("Thimble"))
  expect news(tab).ends_with("Going by Cradle and Moonwell takes 16 strength.")

  tab.click(hole("Thimble"))
  expect day_strength_and_breath(tab) == "Day 3 of 16 | 8 | breath 158 m" and is_at(tab, "Thimble")
  tab.click("Undo")
  expect day_strength_and_breath(tab) == "Day 3 of 16 | 24 | breath 146 m" and is_at(tab, "Den")
}

test "no course makes a lap just so that the pup will grow" {
  tab = after_a_days_lessons()
  expect day_strength_and_breath(tab) == "Day 3 of 16 | 30 | breath 138 m"
  expect text_of(tab, ".marker:has(.cost)") == "3 Cradle | 10 Moonwell"
  tab.hover(hole("Anvil"))
  expect news(tab).contains("It's 139 m, and the pup's breath lasts 138 m.")
}

import test_tabs { TestColor }
import ./helpers { color_near, hole, news, open_game, text_of, water }

with test_tabs

test "pointing at a hole says what the swim would take, and each hole shows its cost" {
  tab = open_game()
  tab.hover(hole("Cradle"))
  expect news(tab) == "Cradle: 1 step of ice. The 85 m swim takes 3 strength."
  tab.hover(hole("Kettle"))
  expect news(tab) == "Kettle: 1 step of ice, 6 fish. Going by Cradle takes 7 strength."
  expect text_of(tab, "[aria-label='Kettle'] .cost") == "7"
  expect text_of(tab, "[aria-label='Anvil'] .cost") == "3"
}

test "a press swims to a hole, and a second press there fishes" {
  tab = open_game()
  tab.click(hole("Old Claw"))
  expect news(tab) == "She came up at Old Claw and scraped away 1 step of ice."
  tab.click(hole("Old Claw"))
  expect news(tab) == "She caught 3 fish." and text_of(tab, "[aria-label='Old Claw'] .fish") == "3"
  tab.click(hole("Old Claw"))
  expect news(tab) == "She can't eat any more."
}

test "the keyboard reaches the holes" {
  tab = open_game()
  tab.focus(hole("Anvil"))
  expect news(tab) == "Anvil: 0 steps of ice. The 137 m swim takes 3 strength."
  tab.press("enter")
  expect news(tab) == "She came up at Anvil."
}

test "each hole is painted under its button, and is narrower for its ice" {
  tab = open_game()

  // The tall screen's map is smaller, and needs finer pixels to tell a hole's water from its rim.
  (width, height, pixel_ratio) = each((1280, 800, 1.0), (600, 1000, 2.0))
  tab.resize(width, height, pixel_ratio: pixel_ratio)
  expect color_near(tab, "Anvil", 15.3, 0.0) == water
  expect color_near(tab, "Cradle", 0.0, 0.0) == water
    and color_near(tab, "Cradle", 15.3, 0.0) != water

  tab.click(hole("Cradle"))
  expect color_near(tab, "Cradle", 0.0, -6.0) != water
  tab.click(hole("Anvil"))
  expect color_near(tab, "Cradle", 15.3, 0.0) == water
}

fn is_gold(color: TestColor) -> Bool { color.a > 200 and color.r > 220 and color.b < 130 }

test "a route and a gold rim are painted only where the pup has been" {
  tab = open_game()
  tab.click(hole("Kettle"))
  tab.press("f")
  tab.press("s")

  // Cradle is 25 m west and 82 m north of the den, so this is halfway there.
  expect not is_gold(color_near(tab, "Den", -12.6, -41.4))
  tab.press("p")
  tab.click(hole("Cradle"))
  tab.click(hole("Den"))
  expect is_gold(color_near(tab, "Den", -12.6, -41.4))
  expect is_gold(color_near(tab, "Cradle", -19.0, 0.0))
    and not is_gold(color_near(tab, "Kettle", -19.0, 0.0))
}

test "the ring round a hole fills by a fifth each day, and is red on the last" {
  tab = open_game()

  // These are the middles of the ring's second and fourth parts.
  expect color_near(tab, "Sigh", 24.7, 8.0).a < 100
  for name in ["Kettle", "Old Claw", "Kettle"] {
    expect color_near(tab, "Sigh", -24.7, 8.0).a < 100
    tab.click(hole(name))
    tab.press("f")
    tab.press("s")
    expect color_near(tab, "Sigh", 24.7, 8.0).a > 200
  }

  expect color_near(tab, "Sigh", -24.7, 8.0).r > 190
}

test "the pale circle reaches as far as the shortest breath" {
  tab = open_game()
  tab.press("s")
  outside = color_near(tab, "Den", -250.0, 0.0).a
  expect color_near(tab, "Den", -230.0, 0.0).a > outside + 20
  tab.press("p")
  expect color_near(tab, "Den", -95.0, 0.0).a > outside + 20
  expect color_near(tab, "Den", -112.0, 0.0).a == outside
}

import test_tabs { css, wait }
import ./screen { basket, loads, open_page, press_keys, spot, tally }

with test_tabs

test "each button drops its own load on the tower" {
  tab = open_page()
  tab.click("Clear")
  for load in ["feathers", "melons", "bread"] { tab.click("Add {load}") }

  wait(4s)
  expect loads(tab) == ["feathers", "melons", "bread"]
  expect tab.count(css(".basket.stacked")) == 3
  expect tab.texts(css(".load span")) == ["Bread 4 kg", "Melons 8 kg", "Feathers 2 kg"]
  expect tab.texts(css(".load .price")) == ["2 coins", "1 coin", "3 coins"]
}

test "loading stops at eleven, even before they've all arrived" {
  tab = open_page()
  for _ in 0..4 { tab.click("Add bread") }

  expect tab.is_disabled("Add bread") and tab.is_disabled("Add melons")
  wait(5s)
  expect tab.count(css(".basket")) == 11 and tab.count(css(".basket.stacked")) == 11
}

test "Clear also cancels the baskets that are on their way" {
  tab = open_page()
  for _ in 0..3 { tab.click("Add melons") }

  wait(200ms)
  tab.click("Clear")
  wait(3s)
  expect tab.count(css(".basket")) == 0
  expect ["Clear", "Restack", "Prod to the left"].all(label => tab.is_disabled(label))
}

test "Clear empties the yard, and leaves the switches, the strength and the weather as they were" {
  tab = open_page()
  wait(2s)
  press_keys(tab, "z s 3 w w")
  tab.click("Clear")
  expect tally(tab) == [0, 0, 0, 0] and tab.texts(css(".speech")) == ["Load me up, then."]
  for label in ["Freeze the porter", "Slow motion", "Wallop", "Gale Best 0"] {
    expect tab.attribute(label, "aria-pressed") == "true"
  }
}

test "a shove sends the porter the way that it points, and he keeps the tower" {
  (label, sign) = each(("Prod to the left", -1.0), ("Prod to the right", 1.0))
  tab = open_page()
  wait(1s)
  tab.click(label)
  offset = spot(tab, basket(3)) - spot(tab, ".finger > g")
  expect offset.x * sign > 24.0 and offset.y.abs() < 1.0
  wait(1s)
  expect spot(tab, ".head").x * sign > 20.0
  wait(4s)
  expect tab.count(css(".basket.stacked")) == 7 and tab.count(css(".finger")) == 0
}

test "wallops bring the tower down, and Restack puts it back" {
  tab = open_page()
  expect tab.is_disabled("Restack")
  tab.click("Wallop")
  for label in ["Prod to the left", "Prod to the right"] {
    tab.click(label)
    wait(500ms)
  }

  wait(6s)
  expect tab.count(css(".basket.grounded")) > 0
  tab.click("Restack")
  wait(12s)
  expect tab.count(css(".basket.stacked")) == 7 and tab.is_disabled("Restack")
}

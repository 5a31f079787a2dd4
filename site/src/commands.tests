import test_tabs { css, role, wait }
import ./screen {
  basket, load_afresh, loads, open_page, open_slowly, pixel, press_keys, spot, tally, tower,
}

with test_tabs

test "the keys load baskets and choose a strength" {
  tab = open_page()
  press_keys(tab, "f b m 1")
  wait(3s)
  expect loads(tab)[7..] == ["feathers", "bread", "melons"]
  expect tab.texts(css(".prodding [aria-pressed=true]")) == ["Nudge"]
}

test "the aim stops at each end of the tower, and an arrow prods where it shows" {
  (key, back, id) = each(("up", "down", 5), ("down", "up", 1))
  tab = open_page()
  wait(1s)
  for _ in 0..9 { tab.press(key) }

  tab.press(back)
  expect spot(tab, ".aim") == spot(tab, basket(id))
  tab.press("right")
  offset = spot(tab, basket(id)) - spot(tab, ".finger > g")
  expect offset.x > 24.0 and offset.y.abs() < 1.0
}

test "the keys can lift one basket off, and set it down off center" {
  tab = open_page()
  wait(1s)
  press_keys(tab, "up up up c up up")
  wait(500ms)
  expect tab.count(css("{basket(6)}.held")) == 1
  for _ in 0..3 { tab.press("right") }

  wait(500ms)
  tab.press("c")
  wait(2s)
  expect tab.count(css(".basket.stacked")) == 7
  expect (spot(tab, basket(6)).x - spot(tab, basket(5)).x).is_near(12.0, 1.0)
}

test "the keys can carry off feathers with ten melons on them" {
  set_time_limit(180s)
  tab = open_page()
  load_afresh(tab, "fmmmmmmmmmm")
  start = spot(tab, basket(0))
  for (key, presses) in [("down", 5), ("c", 1), ("up", 8), ("right", 15)] {
    for _ in 0..presses {
      tab.press(key)
      wait(150ms)
    }
  }

  wait(2s)
  expect (spot(tab, basket(0)) - start - vec2(60.0, 32.0)).length() < 5.0
  expect tally(tab) == [0, 11, 0, 0]
}

test "the keys carry two baskets for 2 m, at a press a second" {
  set_time_limit(300s)
  tab = open_slowly()
  wait(2s)
  start = spot(tab, basket(5)).x
  press_keys(tab, "up up c up up")
  for _ in 0..50 {
    tab.press("left")
    wait(1s)
  }

  expect tally(tab) == [5, 2, 0, 0]
  for id in [5, 6] { expect spot(tab, basket(id)).x.is_near(start - 200.0, 0.5) }
}

test "the keys carry the whole opening tower while an arrow is held down" {
  set_time_limit(300s)
  tab = open_page()
  wait(2s)
  press_keys(tab, "down down down c up up")
  tab.key_down("left")
  for _ in 0..40 {
    wait(1s / 30)
    tab.key_repeat("left")
  }

  tab.key_up("left")
  wait(10s)
  expect tally(tab) == [0, 7, 0, 0] and spot(tab, basket(0)).x.is_near(-164.0, 0.5)
}

test "C lets go of a pile where it is, and not where the keys have led it" {
  set_time_limit(120s)
  tab = open_slowly()
  wait(2s)
  start = spot(tab, basket(0))
  press_keys(tab, "down down down c up up")
  wait(2s)
  press_keys(tab, "left ".repeat(40) + "c")
  wait(5s)
  expect tally(tab) == [7, 0, 0, 0] and (spot(tab, basket(0)) - start).length() < 1.0
}

test "loading by a key leaves what the keys carry in the hand, but clicking a load lets go of it" {
  set_time_limit(120s)
  tab = open_slowly()
  wait(2s)
  press_keys(tab, "up up up c up up")
  wait(1s)
  press_keys(tab, "left ".repeat(25))
  wait(2s)
  tab.press("b")
  wait(3s)
  expect tally(tab) == [7, 1, 0, 0] and tab.count(css(".basket.feathers.held")) == 1
  tab.click("Add melons")
  wait(6s)
  expect tally(tab) == [8, 0, 0, 1] and tab.count(css(".basket.feathers.grounded")) == 1
  expect tower(tab).join(" ") == "melons bread feathers bread melons bread bread melons"
}

test "the keys can carry a basket to each edge of the window, as a mouse can, but not out of it" {
  set_time_limit(120s)
  key = each("left", "right", "up")
  tab = open_page()
  press_keys(tab, "up up up c up up")
  wait(500ms)
  for _ in 0..120 { tab.press(key) }

  wait(1s)
  at = pixel(tab, spot(tab, basket(6)))
  expect -5.0 < min(min(at.x, 1280.0 - at.x), at.y) < 20.0
}

test "a frozen porter stays put, and loses the tower to a shove" {
  tab = open_page()
  tab.click("Freeze the porter")
  tab.press("left")
  wait(5s)
  expect spot(tab, ".head").x.abs() < 0.1 and tab.count(css(".basket.grounded")) > 0
  tab.press("z")
  expect tab.attribute("Freeze the porter", "aria-pressed") == "false"
}

test "slow motion plays the same shove at a quarter of the speed" {
  tab = open_page()
  tab.press("right")
  wait(600ms)
  usual = spot(tab, ".head").x
  tab.reload()
  tab.click("Slow motion")
  tab.press("right")
  wait(2400ms)
  expect usual > 20.0 and spot(tab, ".head").x.is_near(usual, 0.1)
}

test "the help lists all the keys, even in a window that's narrow or zoomed in" {
  tab = open_page()
  tab.resize(each(340, 600, 1280), 500)
  tab.click("Help")
  expect all.all(command => tab.has_text(role(:dialog), command.label))
}

test "the keys still work after Send is pressed and is disabled under the focus" {
  tab = open_page()

  // Measuring moves the test to Chromium, whose disabled buttons are the ones that might eat keys.
  expect tab.bounding_box("Send").width > 0.0
  tab.press_in("Send", "enter")
  wait(200ms)
  tab.press("right")
  expect tab.count(css(".cart")) == 1 and tab.count(css(".finger")) == 1
}

test "the help explains errands" {
  tab = open_page()
  tab.click("Help")
  for words in [
    "press Send",
    "60 seconds",
    "melons earn 1 coin, bread 2 and feathers 3",
    "Markers",
    "press Same again",
  ] {
    expect tab.has_text(role(:dialog), words)
  }
}

test "the help's Close button is in view on a small phone" {
  tab = open_page()
  tab.resize(340, 620)
  tab.click("Help")
  box = tab.bounding_box("Close")
  expect box.y + box.height < 620.0
}

test "keys do nothing behind the help" {
  tab = open_page()
  tab.click("Help")
  expect tab.has_text(role(:dialog), "Aim higher")
  tab.press("b")
  tab.press("escape")
  wait(1s)
  expect tab.count(role(:dialog)) == 0 and loads(tab).size == 7
}

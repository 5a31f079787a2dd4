import test_tabs { BrowserTab, becomes_true, css, wait }
import vectors { vec2 }
import ./screen {
  basket, bests, load_afresh, loads, news, open_page, point_to, report, spot, tally,
}

with test_tabs

fn chosen_weather(tab: BrowserTab) -> List<Text> {
  tab.texts(css(".errand [aria-pressed=true] span"))
}

test "the opening tower is sold for 14 coins, starting with its top feathers" {
  set_time_limit(300s)
  tab = open_page()
  wait(2s)
  expect chosen_weather(tab) == ["Breeze"]
  tab.click("Send")
  expect news(tab) == "60 s left 0 coins" and spot(tab, ".cart").x.is_near(1000.0, 1.0)
  wait(2500ms)
  expect news(tab) == "58 s left 0 coins"
  expect becomes_true(27s, () => news(tab) == "Selling 0 coins")
  expect tally(tab) == [6, 1, 0, 0] and tab.count(css("{basket(6)}.feathers.held")) == 1
  expect becomes_true(2s, () => news(tab) == "Selling 3 coins")
  expect tally(tab).sum() == 6
  expect report(tab) == "Delivered: 7 of 7 sold 14 coins New best!" and tally(tab) == [0, 0, 0, 0]
  expect bests(tab) == [14, 0, 0] and tab.texts(css(".speech")) == ["My best day yet!"]

  end = spot(tab, ".head").x
  tab.set_frame_rate(10)
  wait(60s)
  expect spot(tab, ".head").x.is_near(end, 100.0)
  for _ in 0..11 { tab.click("Add bread") }

  wait(12s)
  expect tally(tab) == [11, 0, 0, 0] and news(tab) == "Delivered: 7 of 7 sold 14 coins New best!"
}

test "Send does nothing with a bare head, a basket in the hand, or one on order" {
  key = each("", "c", "b")
  tab = open_page()
  wait(2s)
  expect tab.is_enabled("Send")
  if key.is_empty() { tab.click("Clear") } else { tab.press(key) }
  tab.press("e")
  expect tab.is_disabled("Send") and tab.count(css(".cart")) == 0
}

test "W goes through the weathers, and E sends him" {
  tab = open_page()
  for expected in ["Squall", "Gale", "Breeze"] {
    tab.press("w")
    expect chosen_weather(tab) == [expected]
  }

  tab.press("e")
  expect tab.count(css(".cart")) == 1
}

fn drag(tab: BrowserTab, way: F64) {
  tab.pointer_down()
  point_to(tab, vec2(way, 390.0))
  wait(300ms)
}

test "on the road nothing can be loaded, carried or changed, but a nudge still works" {
  set_time_limit(180s)
  tab = open_page()
  tab.click("Nudge")
  tab.click("Freeze the porter")
  point_to(tab, spot(tab, basket(6)))
  drag(tab, 0.0)
  point_to(tab, vec2(150.0, 390.0))
  wait(700ms)
  tab.pointer_up()
  wait(2s)
  expect tab.is_enabled("Restack")
  tab.click("Send")
  for key in ["e", "b", "m", "f", "r", "c", "w"] { tab.press(key) }

  for label in ["Send", "Add bread", "Add melons", "Add feathers", "Restack", "Gale Best 0"] {
    expect tab.is_disabled(label)
  }

  for id in [5, 6, 7] {
    if id == 7 { tab.hover("Add melons") } else { point_to(tab, spot(tab, basket(id))) }
    drag(tab, -150.0)
    expect tally(tab) == [6, 0, 0, 1]
    tab.pointer_up()
  }

  expect chosen_weather(tab) == ["Breeze"] and loads(tab).size == 7
  before = spot(tab, basket(3)).x
  tab.press("right")
  wait(400ms)
  expect spot(tab, basket(3)).x > before + 2.0
}

test "a press that's held through an errand doesn't then pick up another basket" {
  set_time_limit(180s)
  tab = open_page()
  tab.set_frame_rate(10)
  load_afresh(tab, "b")
  tab.hover("Add melons")
  tab.pointer_down()
  point_to(tab, vec2(-150.0, 100.0))
  wait(500ms)
  tab.pointer_up()
  wait(2s)
  point_to(tab, spot(tab, basket(0)))
  tab.pointer_down()
  tab.press("e")
  expect report(tab) == "Delivered: 1 of 1 sold 2 coins New best!"
  point_to(tab, vec2(1000.0, 250.0))
  wait(500ms)
  expect tally(tab) == [0, 0, 0, 1]
}

test "frozen, he's too late after 60 seconds, or four minutes in slow motion" {
  set_time_limit(300s)
  (is_slow, time) = each((false, 60s), (true, 4m))
  tab = open_page()
  tab.set_frame_rate(10)
  load_afresh(tab, "bbb")
  tab.press("z")
  if is_slow { tab.press("s") }
  tab.press("e")
  wait(time - 500ms)
  expect news(tab) == "1 s left 0 coins"
  wait(1s)
  expect news(tab) == "Too late: 0 of 3 sold 0 coins" and tally(tab) == [3, 0, 0, 0]
  expect tab.count(css(".cart")) == 0 and tab.texts(css(".speech")) == ["The cart has gone!"]
  tab.press("e")
  expect news(tab) == "60 s left 0 coins"
}

test "he earns 6 coins for three bread, though he's frozen halfway for five seconds" {
  set_time_limit(180s)
  tab = open_page()
  tab.set_frame_rate(10)
  load_afresh(tab, "bbb")
  tab.press("e")
  expect becomes_true(30s, () => spot(tab, ".head").x >= 500.0)
  tab.press("z")
  wait(5s)
  tab.press("z")
  expect report(tab) == "Delivered: 3 of 3 sold 6 coins New best!"
}

test "Clear ends an errand with just what has been sold" {
  set_time_limit(180s)
  tab = open_page()
  tab.set_frame_rate(10)
  load_afresh(tab, "mbf")
  tab.press("e")
  expect becomes_true(40s, () => news(tab) == "Selling 3 coins")
  tab.click("Clear")
  expect tab.texts(css(".speech")) == ["Called off? Fine."]
  wait(5s)
  expect report(tab) == "Called off: 1 of 3 sold 3 coins New best!" and bests(tab) == [3, 0, 0]
}

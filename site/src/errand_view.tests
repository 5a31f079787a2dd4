import test_tabs { BrowserTab, becomes_true, css, wait }
import vectors { vec2 }
import ./screen {
  Grip, basket, bests, drag, drag_on, draw_slowly, drop_on_his_left, load_afresh, loads, news,
  open_page, open_slowly, point_to, press_keys, report, spot, tally, tower,
}

with test_tabs

fn chosen_weather(tab: BrowserTab) -> List<Text> {
  tab.texts(css(".errand [aria-pressed=true] span"))
}

test "the opening tower is sold for 14 coins, starting with its top feathers" {
  set_time_limit(300s)
  tab = open_page()
  wait(2s)
  expect chosen_weather(tab) == ["Breeze"]
  tab.click("Send")
  expect news(tab) == "60 s left 0 coins" and spot(tab, ".cart").x.is_near(1000.0, 1.0)
  wait(2500ms)
  expect news(tab) == "58 s left 0 coins"
  expect becomes_true(27s, () => news(tab) == "Selling 0 coins")
  expect tally(tab) == [6, 1, 0, 0] and tab.count(css("{basket(6)}.feathers.held")) == 1
  expect becomes_true(2s, () => news(tab) == "Selling 3 coins")
  expect tally(tab).sum() == 6
  expect report(tab) == "Delivered: 7 of 7 sold 14 coins New best!" and tally(tab) == [0, 0, 0, 0]
  expect bests(tab) == [14, 0, 0] and tab.texts(css(".speech")) == ["My best day yet!"]

  end = spot(tab, ".head").x
  draw_slowly(tab)
  wait(60s)
  expect spot(tab, ".head").x.is_near(end, 100.0)
  for _ in 0..11 { tab.click("Add bread") }

  wait(12s)
  expect tally(tab) == [11, 0, 0, 0] and news(tab) == "Delivered: 7 of 7 sold 14 coins New best!"
}

test "Send does nothing with a bare head, a basket in the hand, or one on order" {
  key = each("", "c", "b")
  tab = open_page()
  wait(2s)
  expect tab.is_enabled("Send")
  if key.is_empty() { tab.click("Clear") } else { tab.press(key) }
  tab.press("e")
  expect tab.is_disabled("Send") and tab.count(css(".cart")) == 0
}

test "W goes through the weathers, and E sends him" {
  tab = open_page()
  for expected in ["Squall", "Gale", "Breeze"] {
    tab.press("w")
    expect chosen_weather(tab) == [expected]
  }

  tab.press("e")
  expect tab.count(css(".cart")) == 1
}

test "on the road nothing can be loaded, carried or changed, but a nudge still works" {
  set_time_limit(180s)
  tab = open_page()
  tab.click("Nudge")
  tab.click("Freeze the porter")
  drag(tab, :basket(6), [vec2(0.0, 390.0), vec2(150.0, 390.0)])
  tab.pointer_up()
  wait(2s)
  expect tab.is_enabled("Restack")
  tab.click("Send")
  press_keys(tab, "e b m f r c w")
  for label in ["Send", "Add bread", "Add melons", "Add feathers", "Restack", "Gale Best 0"] {
    expect tab.is_disabled(label)
  }

  for grip in [Grip.basket(5), Grip.basket(6), Grip.button(:melons)] {
    drag(tab, grip, [vec2(-150.0, 390.0)], pause: 300ms)
    expect tally(tab) == [6, 0, 0, 1]
    tab.pointer_up()
  }

  expect chosen_weather(tab) == ["Breeze"] and loads(tab).size == 7
  before = spot(tab, basket(3)).x
  tab.press("right")
  wait(400ms)
  expect spot(tab, basket(3)).x > before + 2.0
}

test "a press that's held through an errand doesn't then pick up another basket" {
  set_time_limit(180s)
  tab = open_slowly()
  load_afresh(tab, "b")
  drag(tab, :button(:melons), [vec2(-150.0, 100.0)], pause: 500ms)
  tab.pointer_up()
  wait(2s)
  point_to(tab, spot(tab, basket(0)))
  tab.pointer_down()
  tab.press("e")
  expect report(tab) == "Delivered: 1 of 1 sold 2 coins New best!"
  drag_on(tab, [vec2(1000.0, 250.0)], pause: 500ms)
  expect tally(tab) == [0, 0, 0, 1]
}

test "frozen, he's too late after 60 seconds, or four minutes in slow motion" {
  set_time_limit(300s)
  (is_slow, time) = each((false, 60s), (true, 4m))
  tab = open_slowly()
  load_afresh(tab, "bbb")
  tab.press("z")
  if is_slow { tab.press("s") }
  tab.press("e")
  wait(time - 500ms)
  expect news(tab) == "1 s left 0 coins"
  wait(1s)
  expect news(tab) == "Too late: 0 of 3 sold 0 coins" and tally(tab) == [3, 0, 0, 0]
  expect tab.count(css(".cart")) == 0 and tab.texts(css(".speech")) == ["The cart has gone!"]
  tab.press("e")
  expect news(tab) == "60 s left 0 coins"
}

test "he earns 6 coins for three bread, though he's frozen halfway for five seconds" {
  set_time_limit(180s)
  tab = open_slowly()
  load_afresh(tab, "bbb")
  tab.press("e")
  expect becomes_true(30s, () => spot(tab, ".head").x >= 500.0)
  tab.press("z")
  wait(5s)
  tab.press("z")
  expect report(tab) == "Delivered: 3 of 3 sold 6 coins New best!"
}

test "Clear ends an errand with just what has been sold" {
  set_time_limit(180s)
  tab = open_slowly()
  load_afresh(tab, "mbf")
  tab.press("e")
  expect becomes_true(40s, () => news(tab) == "Selling 3 coins")
  tab.click("Clear")
  expect tab.texts(css(".speech")) == ["Called off? Fine."]
  wait(5s)
  expect report(tab) == "Called off: 1 of 3 sold 3 coins New best!" and bests(tab) == [3, 0, 0]
}

fn expect_no_same_again(tab: BrowserTab) {
  expect tab.is_disabled("Same again")
  count = tally(tab).sum()
  tab.press("a")
  wait(1s)
  expect tally(tab).sum() <= count
}

// The tower has to be whole within that time, and then to stay as it is.
fn expect_to_carry(tab: BrowserTab, time: Duration, names: Str) {
  expected = names.words().list().map(name => Text(name))
  expect becomes_true(time, () => tally(tab) == [expected.size, 0, 0, 0])
  wait(2s)
  expect tower(tab) == expected and tally(tab).sum() == expected.size and tab.is_enabled("Send")
}

test "on a first visit there's no tower to load again, even after Clear" {
  tab = open_page()
  expect_no_same_again(tab)
  tab.click("Clear")
  expect_no_same_again(tab)
}

test "A loads the opening tower again once it's sold, to be tried in a Squall" {
  set_time_limit(400s)
  tab = open_slowly()
  wait(2s)
  tab.click("Send")
  expect_no_same_again(tab)
  expect becomes_true(30s, () => news(tab) == "Selling 3 coins")
  expect_no_same_again(tab)
  expect report(tab) == "Delivered: 7 of 7 sold 14 coins New best!" and tally(tab) == [0, 0, 0, 0]
  tab.click("Squall Best 0")
  tab.press("a")
  expect_to_carry(tab, 15s, "melons bread feathers bread melons bread feathers")
  expect chosen_weather(tab) == ["Squall"] and bests(tab) == [14, 0, 0]
  expect news(tab) == "Delivered: 7 of 7 sold 14 coins New best!"
  tab.click("Send")
  expect report(tab) == "Delivered: 7 of 7 sold 14 coins New best!" and bests(tab) == [14, 14, 0]
}

test "Same again loads eleven just once, though it's pressed twice" {
  set_time_limit(300s)
  tab = open_slowly()
  load_afresh(tab, "ffffffffmmm")
  tab.click("Send")
  expect report(tab) == "Delivered: 11 of 11 sold 27 coins New best!"
  tab.double_click("Same again")
  tab.press("a")
  expect_to_carry(tab, 20s, "feathers ".repeat(8) + "melons ".repeat(3))
}

test "Same again goes by how the tower stood, and not by which basket came first" {
  set_time_limit(300s)
  tab = open_slowly()
  tab.click("Clear")
  drag(tab, :button(:feathers), [vec2(-150.0, 50.0)], pause: 500ms)
  tab.pointer_up()
  wait(1s)
  for label in ["Add bread", "Add melons", "Restack"] { tab.click(label) }

  expect_to_carry(tab, 10s, "bread melons feathers")
  expect loads(tab) == ["feathers", "bread", "melons"]
  tab.click("Send")
  expect report(tab) == "Delivered: 3 of 3 sold 6 coins New best!"
  tab.click("Same again")
  expect_to_carry(tab, 10s, "bread melons feathers")
}

test "Clear cancels what Same again hasn't brought, but doesn't forget the tower" {
  set_time_limit(300s)
  tab = open_slowly()
  load_afresh(tab, "mbf")
  tab.click("Send")
  expect becomes_true(40s, () => news(tab) == "Selling 3 coins")
  tab.click("Clear")
  for landed in [0, 1] {
    tab.click("Same again")
    expect becomes_true(3s, () => tally(tab)[0] == landed)
    tab.click("Clear")
    wait(10s)
    expect tally(tab) == [0, 0, 0, 0]
  }

  tab.click("Same again")
  expect_to_carry(tab, 10s, "melons bread feathers")
  expect news(tab) == "Called off: 1 of 3 sold 3 coins New best!" and bests(tab) == [3, 0, 0]
}

test "a tower that was too late can be loaded again, until another is sent" {
  set_time_limit(400s)
  tab = open_slowly()
  tab.press("z")
  load_afresh(tab, "bbb")
  tab.click("Send")
  wait(1s)
  expect report(tab) == "Too late: 0 of 3 sold 0 coins"
  expect_no_same_again(tab)
  tab.click("Clear")
  tab.press("z")
  tab.click("Same again")
  expect_to_carry(tab, 10s, "bread bread bread")
  tab.click("Add melons")
  expect_to_carry(tab, 3s, "bread bread bread melons")
  tab.click("Send")
  expect report(tab) == "Delivered: 4 of 4 sold 7 coins New best!"
  tab.click("Same again")
  expect_to_carry(tab, 10s, "bread bread bread melons")
}

test "Same again is disabled while a basket is in the hand, and after a reload" {
  set_time_limit(300s)
  tab = open_slowly()
  load_afresh(tab, "b")
  tab.click("Send")
  expect report(tab) == "Delivered: 1 of 1 sold 2 coins New best!" and tab.is_enabled("Same again")
  drag(tab, :button(:melons), [vec2(1100.0, 100.0)], pause: 500ms)
  expect tally(tab) == [0, 1, 0, 0]
  expect_no_same_again(tab)
  tab.pointer_up()
  wait(2s)
  expect tab.is_enabled("Same again")
  tab.reload()
  tab.click("Clear")
  expect_no_same_again(tab)
  expect bests(tab) == [2, 0, 0]
}

test "bread that lands on him on the road is set down and not sold, and isn't loaded again" {
  set_time_limit(600s)
  tab = open_slowly()
  load_afresh(tab, "bbbbbbbbbb")
  for (key, presses) in [("down", 5), ("c", 1), ("up", 2), ("right", 75), ("down", 44)] {
    for _ in 0..presses { tab.press(key) }
  }

  wait(15s)
  tab.press("c")
  tab.press("m")
  wait(4s)
  expect tally(tab) == [1, 0, 0, 10] and spot(tab, basket(9)).x.is_near(300.0, 2.0)
  tab.click("Send")
  expect becomes_true(30s, () => tally(tab)[0] > 1 and spot(tab, ".head").x > 800.0)
  expect report(tab) == "Delivered: 1 of 1 sold 1 coin New best!"
  expect bests(tab) == [1, 0, 0] and tally(tab) == [0, 0, 0, 10]
  tab.click("Same again")
  wait(4s)
  expect tower(tab) == ["melons"] and tally(tab) == [1, 0, 0, 10]
}

test "baskets that are walloped off him at the cart aren't sold, though the first one made was" {
  set_time_limit(300s)
  tab = open_slowly()
  wait(2s)
  tab.click("Clear")
  drop_on_his_left(tab, :feathers)
  press_keys(tab, "m b b r")
  wait(8s)
  expect tower(tab) == ["melons", "bread", "bread", "feathers"]
  tab.click("Send")
  expect becomes_true(40s, () => news(tab) == "Selling 3 coins")
  press_keys(tab, "z 3 down down down right")
  expect report(tab) == "Delivered: 2 of 4 sold 5 coins New best!"
  wait(2s)
  expect tally(tab) == [0, 0, 0, 2]
}

import test_tabs { becomes_true, css, wait }
import vectors { vec2 }
import ./screen {
  basket, drag, drop_on_his_left, load_afresh, news, open_page, open_slowly, overhear, press_keys,
  saves, spot, tally, tower,
}

with test_tabs

test "the porter invites a prod, and counts his save until the yard is cleared" {
  tab = open_page()
  expect tab.texts(css(".speech, .saves")) == ["Go on. Give it a prod.", "0 saves in a row"]
  tab.click("Prod to the right")
  wait(3s)
  expect tab.texts(css(".speech, .saves")) == ["Ha! Not a crumb.", "1 save in a row"]
  tab.click("Clear")
  expect tab.texts(css(".speech, .saves")) == ["Load me up, then.", "0 saves in a row"]
}

const first_boast = "Ha! Not a crumb."

test "a wallop that costs him a basket earns him no save, but the next prod can" {
  set_time_limit(180s)
  tab = open_page()
  wait(2s)
  press_keys(tab, "3 up up up left")
  said = overhear(tab, 22)
  expect said.has("It's only feathers.") and not said.has(first_boast)
  expect tally(tab) == [6, 0, 0, 1] and saves(tab) == "0 saves in a row"
  press_keys(tab, "2 down down right")
  expect overhear(tab, 10).has(first_boast)
  expect tally(tab) == [6, 0, 0, 1] and saves(tab) == "1 save in a row"
}

test "he laments any bread that four quick wallops bring down, and has no save" {
  set_time_limit(300s)
  gap = each(270ms, 280ms, 290ms, 300ms, 310ms)
  tab = open_page()
  load_afresh(tab, "bbbb")
  tab.set_frame_rate(60)
  tab.press("3")
  for _ in 0..4 {
    tab.press("left")
    wait(gap)
  }

  said = tab.texts(css(".speech p")) + overhear(tab, 12)
  if tally(tab)[3] > 0 {
    expect said.has("That was fresh today…") and saves(tab) == "0 saves in a row"
  }
}

test "a basket that's dragged off and dropped costs him neither a lament nor a save" {
  set_time_limit(180s)
  tab = open_page()
  wait(2s)
  tab.press("right")
  expect becomes_true(10s, () => saves(tab) == "1 save in a row")
  wait(6s)
  top = spot(tab, basket(6))
  drag(tab, :basket(6), [top + vec2(0.0, 50.0), top + vec2(150.0, 50.0)])
  tab.pointer_up()
  expect not overhear(tab, 4).has("It's only feathers.")
  expect tally(tab) == [6, 0, 0, 1] and saves(tab) == "1 save in a row"
}

test "he has a new cry and a new boast for each of three saves in a row" {
  set_time_limit(300s)
  tab = open_slowly()
  wait(2s)
  for (key, cry, boast) in [
    ("right", "Whoa!", "Ha! Not a crumb."),
    ("left", "Steady, steady…", "Is that all you have?"),
    ("right", "No no no no!", "I meant to do that."),
  ] {
    tab.press(key)
    expect overhear(tab, 15) == [cry, boast]
  }

  expect tally(tab) == [7, 0, 0, 0] and saves(tab) == "3 saves in a row"
}

test "a nudge that the tower rides out while he's frozen neither earns a save nor costs one" {
  set_time_limit(300s)
  tab = open_slowly()
  wait(2s)
  tab.press("right")
  wait(30s)
  expect saves(tab) == "1 save in a row"
  press_keys(tab, "z 1 down down down right")
  expect overhear(tab, 15).is_empty()
  expect tally(tab) == [7, 0, 0, 0] and saves(tab) == "1 save in a row"
}

test "a Gale's gusts earn him a save, and a Breeze's are too weak to" {
  set_time_limit(300s)
  (weather, said, count) = each(
    ("Gale", "Whoa! Ha! Not a crumb. My best day yet!", "1 save in a row"),
    ("Breeze", "My best day yet!", "0 saves in a row"),
  )
  tab = open_slowly()
  wait(2s)
  tab.click("{weather} Best 0")
  tab.click("Send")
  expect overhear(tab, 35).join(" ") == said and saves(tab) == count
  expect news(tab) == "Delivered: 7 of 7 sold 14 coins New best!"
}

test "a basket that he never carried is no spill as those around it are sold" {
  set_time_limit(300s)
  tab = open_slowly()
  wait(2s)
  tab.click("Clear")
  drop_on_his_left(tab, :feathers)
  press_keys(tab, "m b r")
  wait(8s)
  expect tower(tab) == ["melons", "bread", "feathers"]
  drop_on_his_left(tab, :bread)
  tab.press("right")
  wait(15s)
  expect saves(tab) == "1 save in a row"
  tab.click("Send")
  expect overhear(tab, 30) == ["My best day yet!"] and saves(tab) == "1 save in a row"
  expect news(tab) == "Delivered: 3 of 3 sold 6 coins New best!" and tally(tab) == [0, 0, 0, 1]
}

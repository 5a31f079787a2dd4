import test_tabs { BrowserTab, becomes_true, css, wait }
import vectors { vec2 }
import ./screen { basket, drag, load_afresh, open_page, spot, tally }

with test_tabs

test "the porter invites a prod, and counts his save until the yard is cleared" {
  tab = open_page()
  expect tab.texts(css(".speech, .saves")) == ["Go on. Give it a prod.", "0 saves in a row"]
  tab.click("Prod to the right")
  wait(3s)
  expect tab.texts(css(".speech, .saves")) == ["Ha! Not a crumb.", "1 save in a row"]
  tab.click("Clear")
  expect tab.texts(css(".speech, .saves")) == ["Load me up, then.", "0 saves in a row"]
}

// Returns each thing that he says in that many seconds.
fn overhear(tab: BrowserTab, seconds: Int) -> Set<Text> {
  var said = Set<Text>()
  for _ in 0..seconds * 10 {
    wait(100ms)
    for line in tab.texts(css(".speech p")) { said.add(line) }
  }

  said
}

fn saves(tab: BrowserTab) -> Text { tab.texts(css(".saves"))[0] }

const first_boast = "Ha! Not a crumb."

test "a wallop that costs him a basket earns him no save, but the next prod can" {
  set_time_limit(180s)
  tab = open_page()
  wait(2s)
  for key in ["3", "up", "up", "up", "left"] { tab.press(key) }

  said = overhear(tab, 22)
  expect said.has("It's only feathers.") and not said.has(first_boast)
  expect tally(tab) == [6, 0, 0, 1] and saves(tab) == "0 saves in a row"
  for key in ["2", "down", "down", "right"] { tab.press(key) }

  expect overhear(tab, 10).has(first_boast)
  expect tally(tab) == [6, 0, 0, 1] and saves(tab) == "1 save in a row"
}

test "he laments any bread that four quick wallops bring down, and has no save" {
  set_time_limit(300s)
  gap = each(270ms, 280ms, 290ms, 300ms, 310ms)
  tab = open_page()
  load_afresh(tab, "bbbb")
  tab.set_frame_rate(60)
  tab.press("3")
  for _ in 0..4 {
    tab.press("left")
    wait(gap)
  }

  said = overhear(tab, 12)
  if tally(tab)[3] > 0 {
    expect said.has("That was fresh today…") and saves(tab) == "0 saves in a row"
  }
}

test "a basket that's dragged off and dropped costs him neither a lament nor a save" {
  set_time_limit(180s)
  tab = open_page()
  wait(2s)
  tab.press("right")
  expect becomes_true(10s, () => saves(tab) == "1 save in a row")
  wait(6s)
  top = spot(tab, basket(6))
  drag(tab, :basket(6), [top + vec2(0.0, 50.0), top + vec2(150.0, 50.0)])
  tab.pointer_up()
  expect not overhear(tab, 4).has("It's only feathers.")
  expect tally(tab) == [6, 0, 0, 1] and saves(tab) == "1 save in a row"
}

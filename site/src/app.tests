import test_tabs { BrowserTab, becomes_true, css, open_blank_tab, wait }
import vectors { vec2 }
import ./screen {
  basket, bests, drag, draw_slowly, load_afresh, news, open_page, open_slowly, press_keys, report,
  saves, spot, tally,
}

with test_tabs

test "the page opens on seven baskets, each on the rim of the last" {
  tab = open_page()
  wait(2s)
  expect tab.count(css(".basket.stacked")) == 7
  expect ["bread", "melons", "feathers"].map(load => tab.count(css(".basket.{load}"))) == [3, 2, 2]

  // The pad is 166 cm up, and 32 kg bends his knees by 3.7 cm.
  for id in 0..7 {
    expect spot(tab, basket(id)).y.is_near(175.8 + 27.0 * F64(id), 0.6)
  }
}

test "the porter's head is drawn under the lowest basket" {
  tab = open_page()
  wait(2s)
  offset = spot(tab, basket(0)) - spot(tab, ".head")
  expect offset.x.abs() < 0.3 and offset.y.is_near(13.5 + 4.0, 0.3)
}

test "README.md's first game goes as it says, for a player who's quick or slow" {
  set_time_limit(300s)
  (first_pause, second_pause) = each((1s, 0s), (6s, 10s))
  tab = open_page()
  wait(first_pause)
  expect tally(tab) == [7, 0, 0, 0] and tab.texts(css(".speech")) == ["Go on. Give it a prod."]
  tab.press("right")
  expect becomes_true(1s, () => tab.texts(css(".speech")) == ["Whoa!"])
  expect becomes_true(3s, () => tab.texts(css(".speech")) == ["Ha! Not a crumb."])
  expect saves(tab) == "1 save in a row"
  wait(second_pause)
  tab.click("Send")
  expect becomes_true(30s, () => news(tab) == "Delivered: 7 of 7 sold 14 coins New best!")
  expect tab.texts(css(".speech")) == ["My best day yet!"] and bests(tab) == [14, 0, 0]
}

fn expect_all_to_fit(tab: BrowserTab, width: Int, height: Int) {
  controls = tab.bounding_boxes(css("button, h1, .tally > div, .errand, .news, .price, .marker"))
  pictures = tab.bounding_boxes(css(".basket, .porter"))
  for box in controls + pictures {
    expect box.x >= 0.0 and box.x + box.width <= F64(width)
    expect box.y >= 0.0 and box.y + box.height <= F64(height)
  }

  expect not controls.any(control => pictures.any(picture => picture.overlaps(control)))
  expect tab.bounding_box("Same again").y == tab.bounding_box("Send").y
  expect not tab.bounding_box(css(".errand")).overlaps(tab.bounding_box(css(".dock")))
  expect_none_to_cover_another(tab)
}

fn expect_none_to_cover_another(tab: BrowserTab) {
  parts = tab.bounding_boxes(
    css("button, h1, .tally > div, .saves, .news, .marker, .speech p, .weakest > g, .porter")
  )
  for at, part in parts {
    expect parts[..at].first_where(other => other.overlaps(part)) is none
  }

  if tab.count(css(".basket")) == 0 { return }
  baskets = tab.bounding_boxes(css(".basket"))
  for words in tab.bounding_boxes(css(".saves, .speech p, .weakest > g")) {
    expect not baskets.any(one => one.overlaps(words))
  }
}

const small_phones: List<(Int, Int)> = [(320, 450), (360, 512), (375, 519), (500, 450), (568, 320)]

fn open_touch_screen(width: Int, height: Int) -> BrowserTab {
  tab = open_blank_tab()
  tab.add_touch_screen()
  tab.resize(width, height)
  tab.visit("/")
  draw_slowly(tab)
  tab
}

test "a full tower, the porter and the controls fit without overlapping" {
  set_time_limit(300s)
  (width, height) =
    each(small_phones + [(340, 620), (390, 800), (667, 375), (860, 600), (940, 600)])
  tab = open_touch_screen(width, height)
  for _ in 0..4 { tab.tap("Add bread") }

  wait(4s)
  expect tab.count(css(".basket.stacked")) == 11
  expect_all_to_fit(tab, width, height)
  tab.tap("Send")
  wait(1s)
  expect tab.count(css(".marker")) == 1
  expect_all_to_fit(tab, width, height)
}

test "the longest report fits on the smallest screens" {
  set_time_limit(300s)
  (width, height) = each((320, 450), (340, 620), (568, 320), (667, 375))
  tab = open_slowly()
  tab.resize(width, height)
  for _ in 0..4 { tab.press("m") }

  wait(6s)
  tab.press("e")
  expect becomes_true(60s, () => news(tab) == "Delivered: 11 of 11 sold 18 coins New best!")
  expect_all_to_fit(tab, width, height)
}

// These have the limits that README.md gives, and both sides of each change in the layout.
const widths = [320, 360, 414, 567, 568, 639, 640, 939, 940, 1280]
const heights = [320, 375, 449, 450, 519, 520, 800, 1400]

fn expect_every_window_to_fit(tab: BrowserTab) {
  for width in widths {
    for height in heights {
      if width < 568 and height < 450 { continue }
      tab.resize(width, height)
      expect_all_to_fit(tab, width, height)
    }
  }
}

test "every window of at least 320×450 or 568×320 fits the tallest tower, an errand and its report" {
  set_time_limit(600s)
  tab = if each(true, false) { open_touch_screen(1280, 800) } else { open_slowly() }
  load_afresh(tab, "bbbbbbbbbbf")
  expect_every_window_to_fit(tab)
  tab.press("e")
  wait(1s)
  expect_every_window_to_fit(tab)
  expect report(tab) == "Delivered: 11 of 11 sold 23 coins New best!"
  expect_every_window_to_fit(tab)
}

test "the words by the line keep clear of the counts when the top joint is the weakest" {
  set_time_limit(300s)
  (width, height) = each((320, 450), (568, 320))
  tab = open_touch_screen(width, height)
  press_keys(tab, "z b b b f")

  // The top basket is put 23 cm off center, which is finer than the keys can do.
  wait(6s)
  top = spot(tab, basket(10))
  ways = [vec2(0.0, 40.0), vec2(23.0, 40.0), vec2(23.0, 1.0)]
  drag(tab, :basket(10), ways.map(way => top + way), pause: 500ms)
  tab.pointer_up()
  expect becomes_true(2s, () => tab.texts(css(".weakest text"))[1] == "2 kg above")
  expect_all_to_fit(tab, width, height)
}

test "the page stands up to random use" {
  set_time_limit(180s)
  open_page().run_random_steps(30)
}

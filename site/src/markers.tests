import test_tabs { BrowserTab, becomes_true, css, wait }
import vectors { vec2 }
import ./screen { drag, open_slowly, spot, tally }

with test_tabs

fn open_phone() -> BrowserTab {
  tab = open_slowly()
  tab.resize(390, 800)
  wait(2s)
  tab
}

fn marker(tab: BrowserTab, side: Str, kind: Str) -> List<Text> {
  tab.texts(css(".markers.{side} .{kind} .figure"))
}

test "on a phone, a marker gives the distance to the cart for just as long as that's out of view" {
  set_time_limit(300s)
  tab = open_phone()
  expect tab.count(css(".marker")) == 0
  tab.click("Send")
  expect marker(tab, "right", "to-cart") == ["10 m"] and tab.count(css(".marker")) == 1
  box = tab.bounding_box(css(".marker"))
  expect 380.0 < box.x + box.width <= 390.0
  while tab.bounding_box(css(".cart .boards")).x > 390.0 {
    shown =
      marker(tab, "right", "to-cart")[0].replace(" m", "").to_float() else panic("it's a number")
    expect shown.is_near((spot(tab, ".cart").x - spot(tab, ".head").x) / 100.0, 0.501)
    wait(1s)
  }

  expect tab.count(css(".marker")) == 0
}

test "a marker counts the grounded baskets that are out of view each way, until they're fetched" {
  set_time_limit(300s)
  tab = open_slowly()
  for (id, x) in [(6, -350.0), (5, -280.0), (4, 300.0), (3, -100.0)] {
    drag(tab, :basket(id), [vec2(0.0, 390.0), vec2(x, 390.0), vec2(x, 14.0)])
    tab.pointer_up()
    wait(500ms)
  }

  expect tally(tab) == [3, 0, 0, 4] and tab.count(css(".marker")) == 0
  tab.resize(390, 800)
  wait(500ms)
  expect marker(tab, "left", "to-baskets") == ["2"] and marker(tab, "right", "to-baskets") == ["1"]
  expect 0.0 <= tab.bounding_box(css(".left .marker")).x < 10.0
  tab.click("Restack")
  expect becomes_true(10s, () => tally(tab) == [7, 0, 0, 0])
  expect tab.count(css(".marker")) == 0
}

test "on an errand, the cart and a grounded basket each have a marker, and the basket's changes sides" {
  set_time_limit(300s)
  tab = open_slowly()
  drag(tab, :basket(6), [vec2(0.0, 390.0), vec2(300.0, 390.0), vec2(300.0, 14.0)])
  tab.pointer_up()
  wait(500ms)
  tab.resize(390, 800)
  tab.press("e")
  wait(100ms)
  expect tab.texts(css(".right .figure")) == ["10 m", "1"]
  boxes = tab.bounding_boxes(css(".marker"))
  expect not boxes[0].overlaps(boxes[1])
  wait(20s)
  expect marker(tab, "left", "to-baskets") == ["1"] and tab.count(css(".marker")) == 1
}

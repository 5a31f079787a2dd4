import test_tabs { css, wait }
import ./commands
import ./screen {
  basket, drag, drag_on, load_afresh, loads, open_page, pixel, point_to, spot, tally,
}

with test_tabs

test "a tap beside or on a basket prods that one, away from the tap" {
  x = each(-60.0, 12.0)
  tab = open_page()
  wait(1s)
  point_to(tab, spot(tab, basket(4)) + vec2(x, 5.0))
  tab.pointer_down()
  tab.pointer_up()
  expect spot(tab, ".finger > g").y.is_near(spot(tab, basket(4)).y, 1.0)
  wait(1s)
  expect spot(tab, basket(4)).x * x.sign() < -10.0
}

test "a basket can be lifted off, dropped on the ground, and put back" {
  tab = open_page()
  drag(tab, :basket(6), [vec2(0.0, 390.0), vec2(150.0, 390.0)])
  expect tab.count(css("{basket(6)}.held")) == 1
  expect (spot(tab, basket(6)) - vec2(150.0, 390.0)).length() < 2.0
  tab.pointer_up()
  wait(300ms)
  expect tab.count(css("{basket(6)}.falling")) == 1 and tab.count(css(".finger")) == 0
  wait(2s)
  expect tab.count(css("{basket(6)}.grounded")) == 1

  drag(tab, :basket(6), [vec2(150.0, 360.0), vec2(5.0, 360.0)])
  tab.pointer_up()
  wait(2s)
  expect tab.count(css(".basket.stacked")) == 7
}

test "lifting a basket lifts those that rest on it" {
  tab = open_page()
  drag(tab, :basket(4), [spot(tab, basket(4)) + vec2(0.0, 12.0)])
  expect tab.count(css(".basket.held")) == 3 and tab.count(css(".basket.stacked")) == 4
}

test "feathers can be dragged up from under melons, and lowered back" {
  set_time_limit(180s)
  melons = each(4, 10)
  tab = open_page()
  load_afresh(tab, "f" + "m".repeat(melons))
  start = spot(tab, basket(0))
  way_up = List.filled_by(11, step => start + vec2(0.0, 3.0 * F64(step)))
  drag(tab, :basket(0), way_up[1..], pause: 100ms)
  wait(2s)
  expect (spot(tab, basket(0)) - start - vec2(0.0, 30.0)).length() < 5.0
  expect tally(tab) == [0, melons + 1, 0, 0] and tab.count(css(".weakest")) == 0
  drag_on(tab, way_up[..10].reversed(), pause: 200ms)
  tab.pointer_up()
  wait(5s)
  expect tally(tab) == [melons + 1, 0, 0, 0] and tab.count(css(".weakest")) == 1
}

test "dragging from a button loads just one basket, even if it's the eleventh" {
  extra = each(0, 3)
  tab = open_page()
  for _ in 0..extra { tab.click("Add bread") }

  drag(tab, :button(:melons), [vec2(-150.0, 100.0)])
  tab.pointer_up()
  wait(4s)
  expect loads(tab).size == 8 + extra and tab.count(css(".basket.melons.grounded")) == 1
  expect tab.is_disabled("Add melons") == (extra == 3)
}

test "a second finger is ignored, and an interrupted touch drops the basket" {
  tab = open_page()
  (start, end) = (pixel(tab, spot(tab, basket(6))), pixel(tab, vec2(120.0, 400.0)))
  tab.finger_down(css(".stage"), start.x, start.y)
  tab.finger_move(css(".stage"), end.x, end.y)
  tab.finger_down(css(".stage"), 300.0, 400.0, finger: 2)
  tab.finger_up(finger: 2)
  wait(1s)
  expect tab.count(css(".basket.held")) == 1
  tab.cancel_touch()
  wait(2s)
  expect tab.count(css(".basket.held")) == 0 and tab.count(css(".basket.grounded")) == 1
}

test "a touch that's canceled doesn't drop the basket that the mouse is carrying" {
  tab = open_page()
  drag(tab, :basket(6), [vec2(120.0, 400.0)])
  tab.finger_down(css(".stage"), 300.0, 400.0)
  tab.cancel_touch()
  wait(1s)
  expect tab.count(css(".basket.held")) == 1
}

test "an arrow key doesn't send a dragged finger back to where it began" {
  tab = open_page()
  drag(tab, :place(vec2(-200.0, 260.0)), [vec2(-60.0, 260.0)])
  tab.press("right")
  wait(50ms)
  expect spot(tab, ".finger > g").x.is_near(-60.0, 1.0)
}

test "no key, and no other pointer, takes anything out from under a drag" {
  set_time_limit(180s)
  (start, dragged) = each((vec2(0.0, 338.0), basket(6)), (vec2(-200.0, 260.0), Text(".finger > g")))
  tab = open_page()
  wait(1s)
  drag(tab, :place(start), [vec2(-120.0, 390.0)])
  pointer = pixel(tab, spot(tab, dragged))
  for command in commands.all {
    tab.finger_down(css(".stage"), 900.0, 400.0)
    tab.finger_up()
    tab.finger_down(css(".stage"), 900.0, 400.0)
    tab.cancel_touch()
    tab.press(command.keys)
    wait(100ms)

    // It lags by a few pixels while the view zooms out for a new basket.
    expect (pixel(tab, spot(tab, dragged)) - pointer).length() < 20.0
  }
}

test "hovering shows where a click would prod, but touches nothing" {
  tab = open_page()
  wait(1s)
  point_to(tab, spot(tab, basket(2)) + vec2(50.0, 0.0))
  wait(1s)
  expect (spot(tab, ".preview > g") - spot(tab, basket(2)) - vec2(42.0, 0.0)).length() < 0.5
  expect spot(tab, basket(2)).x.abs() < 0.5
  point_to(tab, vec2(250.0, 100.0))
  expect tab.count(css(".preview")) == 0
}

test "a drag through the air pushes the tower along, until it's let go" {
  tab = open_page()
  drag(tab, :place(vec2(-80.0, 260.0)), [vec2(60.0, 260.0)])
  expect spot(tab, ".head").x > 10.0 and tab.count(css(".basket.held")) == 0
  tab.pointer_up()
  wait(3s)
  expect tab.count(css(".finger")) == 0 and tab.count(css(".basket.stacked")) == 7
}

test "a basket that's picked up by its edge goes straight up" {
  tab = open_page()
  drag(tab, :place(spot(tab, basket(6)) + vec2(18.0, 0.0)), [vec2(18.0, 390.0)])
  expect (spot(tab, basket(6)) - vec2(0.0, 390.0)).length() < 2.0
}

import test_tabs { becomes_true, css, wait }
import ./screen { basket, drag, numbers, open_page, open_slowly, spot }

with test_tabs

test "the line starts at the porter's head, and is judged from all 32 kg" {
  tab = open_page()
  wait(2s)

  // The center is 84 / 32 baskets above the lowest one's, which is 84.4 cm above the head.
  expect tab.texts(css(".weakest text")) == ["12° to spare", "32 kg above"]
  joint_height = -numbers(tab, ".level", name: "d")[1]
  expect joint_height.is_near(spot(tab, basket(0)).y - 13.5, 0.3)
  expect spot(tab, ".center").y.is_near(joint_height + 84.4, 0.5)
  expect tab.texts(css(".reading")) == ["0.0°", "4 cm", "0.0 m/s"]
}

test "the line moves up to a basket that's put right on the edge" {
  tab = open_page()

  // His answer would set the tower rocking, and the line would then come and go.
  tab.click("Freeze the porter")
  drag(tab, :basket(6), [vec2(0.0, 360.0), vec2(22.0, 360.0), vec2(22.0, 338.5)], pause: 1s)
  tab.pointer_up()
  for _ in 0..4 {
    wait(500ms)
    expect tab.texts(css(".weakest text"))[1] == "2 kg above"
    expect (-numbers(tab, ".level", name: "d")[1]).is_near(spot(tab, basket(6)).y - 13.5, 2.0)
  }
}

test "in a shove, the marker runs ahead of the weight, and the gauges follow the porter" {
  tab = open_page()
  wait(1s)
  tab.click("Prod to the left")
  wait(300ms)
  expect spot(tab, ".landing").x < spot(tab, ".center").x - 3.0

  readings =
    tab.texts(css(".reading")).filter_map(text => text.replace("°", "").cut(' ').0.to_float())
  head = spot(tab, ".head")
  expect readings[0].is_near(numbers(tab, ".head")[2].abs(), 0.11)
  expect readings[1].is_near(162.0 - head.y, 0.6)
  wait(50ms)
  expect readings[2].is_near((head.x - spot(tab, ".head").x) / 5.0, 0.2)
}

test "the tally always agrees with the picture, and accounts for every basket" {
  tab = open_page()
  tab.click("Wallop")
  var seen = Set<Text>()
  for frame in 0..80 {
    if frame == 0 { tab.click("Prod to the left") }
    if frame == 5 { tab.click("Prod to the right") }
    if frame == 60 { tab.click("Restack") }
    wait(100ms)
    drawn = Place.all.map(place => tab.count(css(".basket.{place.name}")))
    expect tab.texts(css(".tally dd")) == drawn.map(count => "{count}")
    expect drawn.sum() == 7
    for label in tab.texts(css(".tally > :not(.zero) dt")) { seen.add(label) }
  }

  expect seen.size == 4
}

test "there's no line when there's no tower" {
  tab = open_page()
  expect tab.count(css(".weakest")) == 1
  tab.click("Clear")
  expect tab.count(css(".weakest")) == 0 and tab.texts(css(".tally dd")) == ["0", "0", "0", "0"]
}

test "a tower that's going over is marked as tipping, and is drawn leaning that way" {
  tab = open_page()
  tab.click("Freeze the porter")
  wait(1s)
  expect tab.count(css(".tipping")) == 0
  tab.click("Prod to the right")
  wait(600ms)
  expect tab.texts(css(".tipping .verdict")) == ["Tipping!"]

  // The top two baskets are still together, so each is turned as far as the line between them is.
  rise = spot(tab, basket(6)) - spot(tab, basket(5))
  degrees = rise.x.atan2(rise.y).to_degrees()
  expect degrees > 5.0 and numbers(tab, basket(6))[2].is_near(degrees, 2.0)
}

test "on a phone, the words by the line stay in view when he runs to the right" {
  tab = open_page()
  tab.resize(390, 800)
  tab.click("Clear")
  for _ in 0..3 { tab.press("b") }

  wait(4s)
  tab.press("right")
  wait(1500ms)
  box = tab.bounding_box(css(".verdict"))
  expect box.x + box.width <= 390.0
}

test "on the narrowest screen, all that's written in the yard stays in view as he runs" {
  set_time_limit(180s)
  tab = open_page()
  tab.resize(340, 800)
  tab.click("Clear")
  for _ in 0..3 { tab.press("m") }

  wait(4s)
  key = each("left", "right")
  for moment in 0..16 {
    if moment % 4 == 0 { tab.press(key) }
    wait(250ms)
    for box in tab.bounding_boxes(css(".weakest text, .speech p")) {
      expect box.x >= 0.0 and box.x + box.width <= 340.0
    }
  }
}

test "after six shoves, he says that he's out of breath, and the gauge shows him pull up" {
  set_time_limit(180s)
  tab = open_page()
  wait(2s)
  for _ in 0..3 { tab.press("down") }

  for _ in 0..6 {
    tab.press("right")
    wait(3s)
  }

  expect becomes_true(30s, () => tab.texts(css(".speech")) == ["I'm out of breath!"])
  expect becomes_true(5s, () => tab.texts(css(".reading"))[2] == "0.0 m/s")
}

test "the line tilts with his head as he leans" {
  tab = open_page()
  wait(1s)
  tab.press(each("left", "right"))
  expect becomes_true(3s, () => {
    numbers(tab, ".head")[2].abs() > 2.0 and tab.texts(css(".weakest text"))[1] == "32 kg above"
  })

  ends = numbers(tab, ".level", name: "d")
  degrees = (ends[3] - ends[1]).atan2(ends[2] - ends[0]).to_degrees()
  expect [".head", basket(0)].any(face => degrees.is_near(numbers(tab, face)[2], 0.2))
  expect degrees.abs() > 1.0
}

test "as he runs either way, the tower stays out from under the readouts and the errand's card" {
  set_time_limit(300s)
  (key, extra, strength) = each(("right", 0, "3"), ("right", 4, "2"), ("left", 0, "3"))
  tab = open_slowly()
  for _ in 0..extra { tab.press("f") }

  wait(4s)
  tab.press(strength)
  tab.press(key)
  cards = tab.bounding_boxes(css(".panel, .errand"))
  var farthest = 0.0
  for moment in 0..20 {
    wait(200ms)
    if moment % 4 == 3 { tab.press(key) }
    if tab.count(css(".basket.stacked")) < 7 + extra { break }
    for box in tab.bounding_boxes(css(".basket")) {
      expect not cards.any(card => card.overlaps(box))
      farthest = max(farthest, (box.x + box.width / 2.0 - 640.0).abs())
    }
  }

  expect farthest > 250.0
}

test "his speech covers neither his arms nor the tower, as he stands or runs" {
  set_time_limit(300s)
  (width, height, key) = each((1280, 800, "left"), (390, 800, "left"), (667, 375, "right"))
  tab = open_slowly()
  tab.resize(width, height)
  var seen = 0
  for moment in 0..16 {
    if moment is 2 | 6 { tab.press(key) }
    wait(200ms)
    if tab.count(css(".speech p")) == 1 {
      words = tab.bounding_box(css(".speech p"))
      others =
        tab.bounding_boxes(css(".skin, .skin-line, .sleeve, .basket, .errand, .weakest text"))
      expect not others.any(box => box.overlaps(words))
      seen += 1
    }
  }

  expect seen > 8
}

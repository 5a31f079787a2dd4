import test_tabs { css, wait }
import ./places { Footing }
import ./screen { open_page }

test "a basket sheds a little of its own load as it lands, and that fades away" with test_tabs {
  tab = open_page()
  tab.click("Add melons")
  wait(1s)
  expect tab.count(css(".scrap.melons")) == tab.count(css(".scrap")) > 0
  wait(4s)
  expect tab.count(css(".scrap")) == 0
}

test "any number of knocks leaves no more than sixty scraps" {
  var litter = Litter {}
  for _ in 0..50 {
    litter.shake_out(Knock { load: :bread, position: vec2(0.0, 1.0), speed: 9.0 })
  }

  expect litter.scraps.size == 60
}

test "a knock is a change in one basket's own speed, though a sale has changed its id" {
  resting = Basket {
    ..Basket(:bread, vec2(0.0, 0.135)),
    footing: Footing { on: :ground, level: 0 },
  }

  var before = List.filled_by(3, serial => Basket { ..resting, serial })
  (before[0].body.velocity.x, before[2].body.velocity.y) = (5.0, -2.0)
  after = [Basket { ..resting, serial: 1 }, Basket { ..resting, serial: 2 }]
  expect knocks_between(before, after).map(knock => knock.speed) == [2.0]
}

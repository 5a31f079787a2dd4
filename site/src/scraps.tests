import test_tabs { css, wait }
import ./screen { open_page }

test "a basket sheds a little of its own load as it lands, and that fades away" with test_tabs {
  tab = open_page()
  tab.click("Add melons")
  wait(1s)
  expect tab.count(css(".scrap.melons")) == tab.count(css(".scrap")) > 0
  wait(4s)
  expect tab.count(css(".scrap")) == 0
}

test "any number of knocks leaves no more than sixty scraps" {
  var litter = Litter {}
  for _ in 0..50 {
    litter.shake_out(Knock { load: :bread, position: vec2(0.0, 1.0), speed: 9.0 })
  }

  expect litter.scraps.size == 60
}

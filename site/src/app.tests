import test_tabs { css, wait }
import ./screen { basket, open_page, spot }

with test_tabs

test "the page opens on seven baskets, each on the rim of the last" {
  tab = open_page()
  wait(2s)
  expect tab.count(css(".basket.stacked")) == 7
  expect ["bread", "melons", "feathers"].map(load => tab.count(css(".basket.{load}"))) == [3, 2, 2]

  // The pad is 166 cm up, and 32 kg bends his knees by 3.7 cm.
  for id in 0..7 {
    expect spot(tab, basket(id)).y.is_near(175.8 + 27.0 * F64(id), 0.6)
  }
}

test "the porter's head is drawn under the lowest basket" {
  tab = open_page()
  wait(2s)
  offset = spot(tab, basket(0)) - spot(tab, ".head")
  expect offset.x.abs() < 0.3 and offset.y.is_near(13.5 + 4.0, 0.3)
}

import test_tabs { BrowserTab, becomes_true, css, wait }
import ./screen { load_afresh, news, open_slowly, report }
import ./yard

with test_tabs

// How many sales of bread, melons and feathers show in the cart.
fn heap(tab: BrowserTab) -> List<Int> {
  [".loaf", ".melon", ".feather"].map(part => tab.count(css(".cart .sold:has({part})")))
}

test "each sale is heaped in the cart until that goes, and the next cart is empty" {
  set_time_limit(300s)
  tab = open_slowly()
  wait(2s)
  tab.click("Send")
  for (coins, expected) in [(0, [0, 0, 0]), (3, [0, 0, 1]), (8, [2, 1, 1]), (13, [3, 1, 2])] {
    expect becomes_true(30s, () => news(tab) == "Selling {coins} coins")
    expect heap(tab) == expected
  }

  expect report(tab) == "Delivered: 7 of 7 sold 14 coins New best!" and heap(tab) == [0, 0, 0]
  load_afresh(tab, "b")
  tab.click("Send")
  expect tab.count(css(".cart")) == 1 and heap(tab) == [0, 0, 0]
}

test "the heap has a spot for every basket" { expect heap_spots.size == yard.most_baskets }

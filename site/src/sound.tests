import test_tabs { css, wait }
import ./screen { open_page }

test "sound starts off, and the page plays on when a basket lands with it on" with test_tabs {
  tab = open_page()
  expect tab.attribute("Sound", "aria-pressed") == "false"
  tab.click("Sound")
  for _ in 0..2 { tab.click("Add melons") }

  wait(3s)
  expect tab.attribute("Sound", "aria-pressed") == "true" and tab.count(css(".basket.stacked")) == 9
}

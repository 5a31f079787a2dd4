import test_tabs { css }
import ./screen { open_page }

test "the ground and the houses reach both edges of a wide window" with test_tabs {
  tab = open_page()
  tab.resize(2600, 700)
  for selector in [".ground", ".house"] {
    boxes = tab.bounding_boxes(css(selector))
    expect boxes.any(box => box.x <= 0.0) and boxes.any(box => box.x + box.width >= 2600.0)
  }
}

import test_tabs { BrowserTab, css, wait }
import ./screen { open_page, spot }

with test_tabs

fn leaf_spots(tab: BrowserTab) -> List<F64> {
  List.filled_by(tab.count(css(".leaf")), at => spot(tab, ".leaf:nth-child({at + 1})").x)
}

// Which way the leaves go in the next tenth of a second. A few wrap round the window's edge.
fn drift(tab: BrowserTab) -> Text {
  before = leaf_spots(tab)
  wait(100ms)
  after = leaf_spots(tab)
  if before.is_empty() and after.is_empty() { return "." }
  rightward = List.filled_by(before.size, at => after[at] > before[at]).count(it => it)
  if rightward > 22 { ">" } else if rightward < 6 { "<" } else { "?" }
}

test "leaves blow each gust's way from a second before it until it's over" {
  set_time_limit(180s)
  tab = open_page()
  wait(2s)
  tab.press("e")
  var early = "", late = ""
  for _ in 0..14 {
    wait(100ms)
    early.add(drift(tab))
    wait(600ms)
    late.add(drift(tab))
    wait(100ms)
  }

  expect early == "..<<..>>..<<.." and late == early
}

import test_tabs { BrowserTab, css, wait }
import ./screen { bests, load_afresh, news, open_slowly, report, tally }

with test_tabs

fn errand_with(tab: BrowserTab, keys: Str) -> Text {
  load_afresh(tab, keys)
  tab.press("e")
  report(tab)
}

fn is_celebrating(tab: BrowserTab) -> Bool { tab.count(css(".confetti")) == 1 }

test "a best outlasts a reload, Clear and a poorer errand, but an errand doesn't outlast a reload" {
  set_time_limit(400s)
  tab = open_slowly()
  wait(2s)
  expect bests(tab) == [0, 0, 0]
  tab.press("e")
  expect report(tab) == "Delivered: 7 of 7 sold 14 coins New best!" and is_celebrating(tab)
  tab.reload()
  expect tally(tab) == [7, 0, 0, 0] and bests(tab) == [14, 0, 0] and not is_celebrating(tab)
  expect errand_with(tab, "bbb") == "Delivered: 3 of 3 sold 6 coins" and not is_celebrating(tab)
  expect bests(tab) == [14, 0, 0]

  load_afresh(tab, "fff")
  tab.press("e")
  wait(5s)
  tab.reload()
  expect tab.count(css(".cart")) == 0 and tab.is_enabled("Send") and bests(tab) == [14, 0, 0]
  expect news(tab) == "Send him to sell his tower at the cart."
}

test "a Squall's best of 27 stands when eleven feathers then blow away" {
  set_time_limit(400s)
  tab = open_slowly()
  tab.click("Squall Best 0")
  expect errand_with(tab, "ffffffffmmm") == "Delivered: 11 of 11 sold 27 coins New best!"
  expect errand_with(tab, "fffffffffff") == "All spilled: 0 of 11 sold 0 coins"

  // It ends on the first tick that has them all on the ground, and one may bounce after that.
  wait(2s)
  expect tally(tab) == [0, 0, 0, 11] and bests(tab) == [0, 27, 0]
  tab.click("Restack")
  wait(25s)
  expect tally(tab) == [11, 0, 0, 0]
}

test "a tie isn't celebrated" {
  set_time_limit(180s)
  tab = open_slowly()
  tab.store(:local, "bests", `{"breeze":2}`)
  expect errand_with(tab, "b") == "Delivered: 1 of 1 sold 2 coins" and bests(tab) == [2, 0, 0]
}

test "the bests start from 0 if what's stored is unreadable" {
  tab = open_slowly()
  tab.store(
    :local,
    "bests",
    each("", "\{", "[1]", `{"breeze":-1}`, `{"gale":"9"}`, `{"gale":1e99}`),
  )
  tab.reload()
  expect bests(tab) == [0, 0, 0] and tab.is_enabled("Send")
}

test "he earns a best even if the storage is unreadable or full, and it's kept if it can be" {
  set_time_limit(180s)
  is_full = each(false, true)
  tab = open_slowly()
  tab.store(:local, "bests", "nonsense")
  tab.reload()
  tab.set_storage_full(is_full)
  cheer = if is_full { "Best, unsaved" } else { "New best!" }
  expect errand_with(tab, "b") == "Delivered: 1 of 1 sold 2 coins {cheer}" and is_celebrating(tab)
  expect not tab.is_visible("Dismiss")
  tab.press("b")
  wait(2s)
  expect bests(tab) == [2, 0, 0] and tally(tab) == [1, 0, 0, 0]
  tab.reload()
  expect bests(tab) == [if is_full { 0 } else { 2 }, 0, 0]
}

test "a best doesn't go down when another tab lowers or erases what's stored" {
  tab = open_slowly()
  tab.store(:local, "bests", `{"breeze":5,"squall":7}`)
  wait(1s)
  expect bests(tab) == [5, 7, 0]
  for text in [some(Text(`{"breeze":1,"gale":3}`)), none] {
    tab.store(:local, "bests", text)
    wait(1s)
    expect bests(tab) == [5, 7, 3]
  }
}

test "an errand neither beats nor overwrites a higher best that this tab hasn't heard of" {
  set_time_limit(180s)
  tab = open_slowly()
  tab.store(:local, "bests", `{"breeze":9,"gale":4}`, is_heard: false)
  expect errand_with(tab, "b") == "Delivered: 1 of 1 sold 2 coins"
  tab.reload()
  expect bests(tab) == [9, 0, 4]
}

test "two tabs whose errands end together keep each other's bests" {
  set_time_limit(300s)
  tabs = [open_slowly(), open_slowly()]
  tabs[1].press("w")
  for tab in tabs { load_afresh(tab, "m") }
  for tab in tabs { tab.press("e") }
  for tab in tabs {
    expect report(tab) == "Delivered: 1 of 1 sold 1 coin New best!"
  }

  wait(1s)
  tabs[0].reload()
  for tab in tabs { expect bests(tab) == [1, 1, 0] }
}

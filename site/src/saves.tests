import test_tabs { becomes_true, css, wait }
import vectors { vec2 }
import ./finger { Direction, Strength }
import ./helpers { Mind, mixed_loads, opening_loads, pile_up, run, settled }
import ./screen {
  basket, drag, drop_on_his_left, load_afresh, news, open_page, open_slowly, overhear, press_keys,
  saves, spot, tally, tower,
}

test "each wobble that he saves counts once, and a spill starts the count again" {
  var mind = Mind {}, scene = settled(List.filled(7, Load.melons))
  scene.prod(3, :left, :shove)
  expect mind.listen(edit scene, 8) == ["Whoa!", "Ha! Not a crumb."]
  expect mind.saves.count == 1

  scene.set_porter_frozen(true)
  scene.prod(3, :left, :wallop)
  expect mind.listen(edit scene, 8) == ["I can't move!", "Not the melons!"]
  expect mind.saves.count == 0
}

test "loading is no save, and a basket that someone else drops is no spill" {
  var mind = Mind {}, scene = Yard([])
  for load in mixed_loads { scene.order(load) }

  expect mind.listen(edit scene, 12) == ["Eleven baskets high!"]
  scene.pick_up(10)
  for x in [0.0, 2.0] {
    scene.move_hand(vec2(x, 5.0))
    expect mind.listen(edit scene, 1).is_empty()
  }

  scene.let_go()
  expect mind.listen(edit scene, 3).is_empty()
  expect scene.count(:grounded) == 1 and mind.saves.count == 0
}

type Meddling = prod | push | pick_up | load | drag_new | restack | gust | send | let_go | bad_aim

test "after a spill he can save again from the next prod, load, pick-up, Restack or gust, and no sooner" {
  var mind = Mind {}, scene = settled(opening_loads)
  scene.prod(6, :left, :wallop)
  expect mind.listen(edit scene, 15).has("It's only feathers.") and mind.saves.is_disgraced
  meddling = each(Meddling.all)
  match meddling {
    :prod => scene.prod(2, :left, :nudge)
    :push => scene.guide_finger(vec2(9.0, 2.0), vec2(9.0, 2.0), :left, :nudge)
    :pick_up => scene.pick_up(6)
    :load => scene.order(:bread)
    :drag_new => expect scene.pick_up_new(:bread, vec2(9.0, 2.0))
    :restack => scene.restack()
    :gust | :send => scene.send(:breeze)
    :let_go => scene.let_go()
    :bad_aim => scene.prod(9, :left, :nudge)
  }

  _ = mind.listen(edit scene, if meddling == :gust { 4 } else { 2 })
  expect mind.saves.is_disgraced == (meddling is :send | :let_go | :bad_aim)
}

test "a basket that he drops onto one that's in the hand is still his to lament" {
  var mind = Mind {}, scene = settled([:bread, :feathers])
  scene.set_porter_frozen(true)
  expect scene.pick_up_new(:melons, vec2(0.5, 1.76))
  _ = mind.listen(edit scene, 1)
  scene.prod(1, :right, :wallop)
  _ = mind.listen(edit scene, 2)
  expect scene.places() == [:stacked, :held, :held]
  scene.move_hand(vec2(3.0, 1.76))
  expect mind.listen(edit scene, 3).has("It's only feathers.")
}

type Deed = prod(u8, Direction, Strength) | push(u8) | carry(u8, i8) | let_go | load(Load) | restack

// README.md's rule on spills, kept apart from the porter's own reckoning.
type Referee { his: Set<Int> = Set(), picked: Size? = none, may_save: Bool = true }

fn Referee.see_done(edit self, edit scene: Yard, deed: Deed) {
  before = copy scene
  match deed {
    :prod(id, direction, strength) => scene.prod(id % scene.baskets.size, direction, strength)
    :push(height) => {
      // A drag is one prod however long it lasts, so this is a new press.
      scene.let_go()
      start = vec2(scene.porter.x + 0.5, 1.7 + F64(height) / 200.0)
      scene.guide_finger(start, start, :left, :wallop)
      scene.guide_finger(start, start - vec2(0.8, 0.0), :left, :wallop)
    }
    :carry(choice, way) => {
      id = choice % scene.baskets.size
      scene.pick_up(id)
      if scene.hand?.id == id and before.hand?.id != id {
        scene.move_hand(scene.baskets[id].body.position + vec2(F64(way) / 100.0, 0.3))
        @picked = id
      }
    }
    :let_go => scene.let_go()
    :load(load) => scene.order(load)
    :restack => scene.restack()
  }

  if deed != :let_go and scene != before { @may_save = true }
}

// Returns the loads that the last tick spilled.
fn Referee.spills(edit self, scene: Yard) -> List<Load> {
  // A pile that's caught in the air rests on nothing until it has been held for a tick.
  if @picked.take() is some(id) {
    for rider in joints.resting_on(scene.baskets, id) { @his.swap_remove(rider) }
  }

  var spilled = List<Load>()
  for id, place in scene.places() {
    if place == :stacked { @his.add(id) }
    if place == :grounded and @his.has(id) { spilled.push(scene.baskets[id].load) }
    if place == :grounded or scene.hoist.slung == id { @his.swap_remove(id) }
  }

  spilled
}

table lament_for(load: Load) -> Str {
  :bread    => "That was fresh today…"
  :melons   => "Not the melons!"
  :feathers => "It's only feathers."
}

test "whatever is done to any tower, each spill ends his saves and earns none, and nothing else does" (
  loads: [Load; 8],
  missing: u8,
  deeds: [(Deed, u8); 6],
) {
  set_time_limit(300s)
  var scene = settled(loads[..8 - missing % 7])
  var mind = Mind { saves: Saves { count: 3 } }
  var referee = Referee {}
  mind.follow(scene, 0.0)
  expect referee.spills(scene).is_empty()
  for at, (deed, pause) in deeds {
    referee.see_done(edit scene, deed)
    for _ in 0..(if at == deeds.size - 1 { 10 * 240 } else { 60 + 2 * Int(pause) }) {
      saves = mind.saves.count
      scene.advance()
      mind.follow(scene, 1.0 / 240.0)
      spilled = referee.spills(scene)
      if referee.may_save and not spilled.is_empty() {
        line = mind.patter.line()
        expect line == "I'm out of breath!" or spilled.any(load => line == lament_for(load))
        referee.may_save = false
      }

      expect if referee.may_save { mind.saves.count >= saves } else { mind.saves.count == 0 }
    }
  }
}

test "a basket that was already on the ground is no spill when a sale changes its id" {
  var mind = Mind {}, scene = settled([:bread, :bread])
  expect scene.pick_up_new(:melons, vec2(-2.0, 0.2))
  scene.let_go()
  run(edit scene, 1.0)
  scene.send(:breeze)
  while scene.is_on_errand() {
    scene.advance()
    mind.follow(scene, 1.0 / 240.0)
    expect mind.saves.wobble != :spoiled
  }
}

test "he stays answerable for the other baskets when one is sold" {
  var mind = Mind {}, scene = Yard([])

  // The feathers go on top. Before and after them come one that he carries and one that he doesn't.
  scene.order(:melons)
  run(edit scene, 2.0)
  expect pile_up(edit scene, [:bread], -2.0)
  expect scene.pick_up_new(:feathers, vec2(-3.0, 3.0))
  expect pile_up(edit scene, [:bread], -4.0)
  scene.pick_up(2)
  scene.order(:melons)
  run(edit scene, 2.0)
  scene.move_hand(vec2(0.0, 2.32))
  run(edit scene, 2.0)
  scene.let_go()
  run(edit scene, 2.0)
  expect scene.tower() == [0, 4, 2]
  scene.send(:breeze)
  while scene.baskets.size == 5 {
    scene.advance()
    mind.follow(scene, 1.0 / 240.0)
  }

  expect scene.tower() == [0, 3]
  expect mind.saves.entrusted == Set.of([scene.baskets[0].serial, scene.baskets[3].serial])
}

test "the porter invites a prod, and counts his save until the yard is cleared" with test_tabs {
  tab = open_page()
  expect tab.texts(css(".speech, .saves")) == ["Go on. Give it a prod.", "0 saves in a row"]
  tab.click("Prod to the right")
  wait(3s)
  expect tab.texts(css(".speech, .saves")) == ["Ha! Not a crumb.", "1 save in a row"]
  tab.click("Clear")
  expect tab.texts(css(".speech, .saves")) == ["Load me up, then.", "0 saves in a row"]
}

const first_boast = "Ha! Not a crumb."

test "a wallop that costs him a basket earns him no save, but the next prod can" with test_tabs {
  set_time_limit(180s)
  tab = open_page()
  wait(2s)
  press_keys(tab, "3 up up up left")
  said = overhear(tab, 22)
  expect said.has("It's only feathers.") and not said.has(first_boast)
  expect tally(tab) == [6, 0, 0, 1] and saves(tab) == "0 saves in a row"
  press_keys(tab, "2 down down right")
  expect overhear(tab, 10).has(first_boast)
  expect tally(tab) == [6, 0, 0, 1] and saves(tab) == "1 save in a row"
}

test "he laments any bread that four quick wallops bring down, and has no save" with test_tabs {
  set_time_limit(300s)
  gap = each(270ms, 280ms, 290ms, 300ms, 310ms)
  tab = open_page()
  load_afresh(tab, "bbbb")
  tab.set_frame_rate(60)
  tab.press("3")
  for _ in 0..4 {
    tab.press("left")
    wait(gap)
  }

  said = tab.texts(css(".speech p")) + overhear(tab, 12)
  if tally(tab)[3] > 0 {
    expect said.has("That was fresh today…") and saves(tab) == "0 saves in a row"
  }
}

test "a basket that's dragged off and dropped costs him neither a lament nor a save"
    with test_tabs {
  set_time_limit(180s)
  tab = open_page()
  wait(2s)
  tab.press("right")
  expect becomes_true(10s, () => saves(tab) == "1 save in a row")
  wait(6s)
  top = spot(tab, basket(6))
  drag(tab, :basket(6), [top + vec2(0.0, 50.0), top + vec2(150.0, 50.0)])
  tab.pointer_up()
  expect not overhear(tab, 4).has("It's only feathers.")
  expect tally(tab) == [6, 0, 0, 1] and saves(tab) == "1 save in a row"
}

test "he has a new cry and a new boast for each of three saves in a row" with test_tabs {
  set_time_limit(300s)
  tab = open_slowly()
  wait(2s)
  for (key, cry, boast) in [
    ("right", "Whoa!", "Ha! Not a crumb."),
    ("left", "Steady, steady…", "Is that all you have?"),
    ("right", "No no no no!", "I meant to do that."),
  ] {
    tab.press(key)
    expect overhear(tab, 15) == [cry, boast]
  }

  expect tally(tab) == [7, 0, 0, 0] and saves(tab) == "3 saves in a row"
}

test "a nudge that the tower rides out while he's frozen neither earns a save nor costs one"
    with test_tabs {
  set_time_limit(300s)
  tab = open_slowly()
  wait(2s)
  tab.press("right")
  wait(30s)
  expect saves(tab) == "1 save in a row"
  press_keys(tab, "z 1 down down down right")
  expect overhear(tab, 15).is_empty()
  expect tally(tab) == [7, 0, 0, 0] and saves(tab) == "1 save in a row"
}

test "a Gale's gusts earn him a save, and a Breeze's are too weak to" with test_tabs {
  set_time_limit(300s)
  (weather, said, count) = each(
    ("Gale", "Whoa! Ha! Not a crumb. My best day yet!", "1 save in a row"),
    ("Breeze", "My best day yet!", "0 saves in a row"),
  )
  tab = open_slowly()
  wait(2s)
  tab.click("{weather} Best 0")
  tab.click("Send")
  expect overhear(tab, 35).join(" ") == said and saves(tab) == count
  expect news(tab) == "Delivered: 7 of 7 sold 14 coins New best!"
}

test "a basket that he never carried is no spill as those around it are sold" with test_tabs {
  set_time_limit(300s)
  tab = open_slowly()
  wait(2s)
  tab.click("Clear")
  drop_on_his_left(tab, :feathers)
  press_keys(tab, "m b r")
  wait(8s)
  expect tower(tab) == ["melons", "bread", "feathers"]
  drop_on_his_left(tab, :bread)
  tab.press("right")
  wait(15s)
  expect saves(tab) == "1 save in a row"
  tab.click("Send")
  expect overhear(tab, 30) == ["My best day yet!"] and saves(tab) == "1 save in a row"
  expect news(tab) == "Delivered: 3 of 3 sold 6 coins New best!" and tally(tab) == [0, 0, 0, 1]
}

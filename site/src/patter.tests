import vectors { vec2 }
import ./errand { Ending, Errand }
import ./finger { Direction, Strength }
import ./helpers {
  mixed_loads, opening_loads, pile_up, rocking_tower, run, run_until, settled, shoved_six_times,
}

// Returns what he says in that time.
fn listen(edit patter: Patter, edit scene: Yard, seconds: Int) -> List<Text> {
  var said = List<Text>()
  for _ in 0..seconds * 20 {
    before = patter.line()
    run(edit scene, 0.05)
    patter.follow(scene, joints.weakest(scene.baskets), 0.05)
    if patter.line() is some(line) and before != line { said.push(line) }
  }

  said
}

test "each wobble that he saves counts once, and a spill starts the count again" {
  var patter = Patter(), scene = settled(List.filled(7, Load.melons))
  scene.prod(3, :left, :shove)
  expect listen(edit patter, edit scene, 8) == ["Whoa!", "Ha! Not a crumb."]
  expect patter.saves == 1

  scene.set_porter_frozen(true)
  scene.prod(3, :left, :wallop)
  expect listen(edit patter, edit scene, 8) == ["I can't move!", "Not the melons!"]
  expect patter.saves == 0
}

test "loading is no save, and a basket that someone else drops is no spill" {
  var patter = Patter(), scene = Yard([])
  for load in mixed_loads { scene.order(load) }

  expect listen(edit patter, edit scene, 12) == ["Eleven baskets high!"]
  scene.pick_up(10)
  for x in [0.0, 2.0] {
    scene.move_hand(vec2(x, 5.0))
    expect listen(edit patter, edit scene, 1).is_empty()
  }

  scene.let_go()
  expect listen(edit patter, edit scene, 3).is_empty()
  expect scene.count(:grounded) == 1 and patter.saves == 0
}

type Meddling = prod | push | pick_up | load | drag_new | restack | gust | send | let_go | bad_aim

test "after a spill he can save again from the next prod, load, pick-up, Restack or gust, and no sooner" {
  var patter = Patter(), scene = settled(opening_loads)
  scene.prod(6, :left, :wallop)
  expect listen(edit patter, edit scene, 15).has("It's only feathers.") and patter.is_disgraced
  meddling = each(Meddling.all)
  match meddling {
    :prod => scene.prod(2, :left, :nudge)
    :push => scene.guide_finger(vec2(9.0, 2.0), vec2(9.0, 2.0), :left, :nudge)
    :pick_up => scene.pick_up(6)
    :load => scene.order(:bread)
    :drag_new => expect scene.pick_up_new(:bread, vec2(9.0, 2.0))
    :restack => scene.restack()
    :gust | :send => scene.send(:breeze)
    :let_go => scene.let_go()
    :bad_aim => scene.prod(9, :left, :nudge)
  }

  _ = listen(edit patter, edit scene, if meddling == :gust { 4 } else { 2 })
  expect patter.is_disgraced == (meddling is :send | :let_go | :bad_aim)
}

test "a basket that he drops onto one that's in the hand is still his to lament" {
  var patter = Patter(), scene = settled([:bread, :feathers])
  scene.set_porter_frozen(true)
  expect scene.pick_up_new(:melons, vec2(0.5, 1.76))
  _ = listen(edit patter, edit scene, 1)
  scene.prod(1, :right, :wallop)
  _ = listen(edit patter, edit scene, 2)
  expect scene.places() == [:stacked, :held, :held]
  scene.move_hand(vec2(3.0, 1.76))
  expect listen(edit patter, edit scene, 3).has("It's only feathers.")
}

type Deed = prod(u8, Direction, Strength) | push(u8) | carry(u8, i8) | let_go | load(Load) | restack

// README.md's rule on spills, kept apart from the porter's own reckoning.
type Referee { his: Set<Int> = Set(), picked: Size? = none, may_save: Bool = true }

fn Referee.see_done(edit self, edit scene: Yard, deed: Deed) {
  before = copy scene
  match deed {
    :prod(id, direction, strength) => scene.prod(id % scene.baskets.size, direction, strength)
    :push(height) => {
      // A drag is one prod however long it lasts, so this is a new press.
      scene.let_go()
      start = vec2(scene.porter.x + 0.5, 1.7 + F64(height) / 200.0)
      scene.guide_finger(start, start, :left, :wallop)
      scene.guide_finger(start, start - vec2(0.8, 0.0), :left, :wallop)
    }
    :carry(choice, way) => {
      id = choice % scene.baskets.size
      scene.pick_up(id)
      if scene.hand?.id == id and before.hand?.id != id {
        scene.move_hand(scene.baskets[id].body.position + vec2(F64(way) / 100.0, 0.3))
        @picked = id
      }
    }
    :let_go => scene.let_go()
    :load(load) => scene.order(load)
    :restack => scene.restack()
  }

  if deed != :let_go and scene != before { @may_save = true }
}

// Returns the loads that the last tick spilled.
fn Referee.spills(edit self, scene: Yard) -> List<Load> {
  // A pile that's caught in the air rests on nothing until it has been held for a tick.
  if @picked.take() is some(id) {
    for rider in joints.resting_on(scene.baskets, id) { @his.swap_remove(rider) }
  }

  var spilled = List<Load>()
  for id, place in scene.places() {
    if place == :stacked { @his.add(id) }
    if place == :grounded and @his.has(id) { spilled.push(scene.baskets[id].load) }
    if place == :grounded or scene.hoist.slung == id { @his.swap_remove(id) }
  }

  spilled
}

test "whatever is done to any tower, each spill ends his saves and earns none, and nothing else does" (
  loads: [Load; 8],
  missing: u8,
  deeds: [(Deed, u8); 6],
) {
  set_time_limit(300s)
  var scene = settled(loads[..8 - missing % 7]), patter = Patter { saves: 3 }, referee = Referee {}
  patter.follow(scene, none, 0.0)
  expect referee.spills(scene).is_empty()
  for at, (deed, pause) in deeds {
    referee.see_done(edit scene, deed)
    for _ in 0..(if at == deeds.size - 1 { 10 * 240 } else { 60 + 2 * Int(pause) }) {
      saves = patter.saves
      scene.advance()
      patter.follow(scene, joints.weakest(scene.baskets), 1.0 / 240.0)
      spilled = referee.spills(scene)
      if referee.may_save and not spilled.is_empty() {
        expect patter.line() == gasp or spilled.any(load => patter.line() == lament(load))
        referee.may_save = false
      }

      expect if referee.may_save { patter.saves >= saves } else { patter.saves == 0 }
    }
  }
}

test "he doesn't boast of eleven while the tower is coming down" {
  var patter = Patter(), scene = Yard(mixed_loads[..10])
  scene.prod(2, :right, :wallop)
  scene.order(:bread)
  for _ in 0..100 {
    run(edit scene, 0.025)
    patter.follow(scene, joints.weakest(scene.baskets), 0.025)
    expect patter.line() != "Eleven baskets high!"
  }
}

test "he calls it eleven high only while eleven are stacked, however late he's walloped" (
  level: u8,
  delay: u8,
) {
  var patter = Patter(), scene = Yard(mixed_loads[..10])
  scene.prod(level % 10, :right, :wallop)
  for frame in 0..100 {
    if frame == delay % 40 { scene.order(:bread) }
    before = patter.line()
    run(edit scene, 0.025)
    patter.follow(scene, joints.weakest(scene.baskets), 0.025)
    if patter.line() != before and patter.line() == "Eleven baskets high!" {
      expect scene.count(:stacked) == 11
    }
  }
}

test "he says that he's out of breath as soon as he has run for 10 s, and for long enough to read" {
  var patter = Patter(), scene = each(rocking_tower(), shoved_six_times()), run_ticks = 0
  var gasp_ticks = 0
  while gasp_ticks < 2 * 240 {
    scene.advance()
    patter.follow(scene, joints.weakest(scene.baskets), 1.0 / 240.0)
    run_ticks = if scene.porter.speed.abs() > 0.8 { run_ticks + 1 } else { 0 }
    if run_ticks == 10 * 240 or gasp_ticks > 0 { gasp_ticks += 1 }
    expect (patter.line() == "I'm out of breath!") == (gasp_ticks > 0)
  }
}

test "he laments the tower that he gave up, once he can speak" {
  var patter = Patter(), scene = shoved_six_times()
  expect listen(edit patter, edit scene, 35) == ["I'm out of breath!", "Not the melons!"]
}

test "one shove costs him neither his breath nor his place" {
  var patter = Patter(), scene = settled(opening_loads)
  scene.prod(2, :right, :shove)
  expect listen(edit patter, edit scene, 25) == ["Whoa!", "Ha! Not a crumb."]
  expect scene.count(:stacked) == 7
  expect scene.porter.x.abs() < 1.0 and scene.porter.speed.abs() < 0.02
}

test "a basket that was already on the ground is no spill when a sale changes its id" {
  var patter = Patter(), scene = settled([:bread, :bread])
  expect scene.pick_up_new(:melons, vec2(-2.0, 0.2))
  scene.let_go()
  run(edit scene, 1.0)
  scene.send(:breeze)
  while scene.is_on_errand() {
    scene.advance()
    patter.follow(scene, joints.weakest(scene.baskets), 1.0 / 240.0)
    expect not patter.has_spilled
  }
}

test "he stays answerable for the other baskets when one is sold" {
  var patter = Patter(), scene = Yard([])

  // The feathers go on top. Before and after them come one that he carries and one that he doesn't.
  scene.order(:melons)
  run(edit scene, 2.0)
  expect pile_up(edit scene, [:bread], -2.0)
  expect scene.pick_up_new(:feathers, vec2(-3.0, 3.0))
  expect pile_up(edit scene, [:bread], -4.0)
  scene.pick_up(2)
  scene.order(:melons)
  run(edit scene, 2.0)
  scene.move_hand(vec2(0.0, 2.32))
  run(edit scene, 2.0)
  scene.let_go()
  run(edit scene, 2.0)
  expect scene.tower() == [0, 4, 2]
  scene.send(:breeze)
  while scene.baskets.size == 5 {
    scene.advance()
    patter.follow(scene, joints.weakest(scene.baskets), 1.0 / 240.0)
  }

  expect scene.tower() == [0, 3]
  expect patter.entrusted == Set.of([scene.baskets[0].serial, scene.baskets[3].serial])
}

fn outcome(ending: Ending, sold: Size) -> Outcome {
  Outcome {
    errand: Errand {
      weather: :gale,
      cart: 10.0,
      cargo: List.filled(3, Load.bread),
      sold: List.filled(sold, Load.bread),
    },
    ending,
  }
}

test "he remarks on each way that an errand can end, and no wobble cuts that short" {
  (last, is_best, words) = each(
    (outcome(:delivered, 3), true, "My best day yet!"),
    (outcome(:delivered, 3), false, "Sold, every one!"),
    (outcome(:delivered, 2), false, "Well, I sold some."),
    (outcome(:spilled, 0), false, "Nothing left to sell…"),
    (outcome(:too_late, 0), false, "The cart has gone!"),
    (outcome(:called_off, 1), true, "Called off? Fine."),
  )
  var patter = Patter(), scene = settled(List.filled(7, Load.melons))
  patter.remark_on(last, is_best)
  scene.prod(3, :left, :shove)
  expect listen(edit patter, edit scene, 2).is_empty() and patter.line() == words
  expect patter.is_wobbling
}

test "his remark on an errand waits until he has said that he's out of breath" {
  var patter = Patter(), scene = shoved_six_times()
  run_until(edit scene, 35, now => now.porter.is_out_of_breath())
  patter.follow(scene, none, 0.0)
  patter.remark_on(outcome(:too_late, 0), false)
  expect patter.line() == "I'm out of breath!"
  expect listen(edit patter, edit scene, 10).first() == "The cart has gone!"
}

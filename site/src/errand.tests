import vectors { vec2 }
import ./basket { Load }
import ./helpers { has_ended, opening_loads, pile_up, run, run_until, sent, settled }
import ./yard { Yard }

const three_bread: List<Load> = [:bread, :bread, :bread]

fn has_arrived(scene: Yard) -> Bool { scene.errand?.has_arrived == true }

type Obstacle = bare_head | in_hand | on_order | on_rope | falling | under_way

test "Send does nothing unless there's a tower, and all else is at rest" {
  var scene = settled(three_bread)
  expect scene.can_send()
  match each(Obstacle.all) {
    :bare_head => scene.clear()
    :in_hand => scene.pick_up(2)
    :on_order => scene.order(:melons)
    :on_rope => {
      scene.order(:melons)
      scene.advance()
    }
    :falling => {
      expect scene.pick_up_new(:melons, vec2(2.0, 2.0))
      scene.let_go()
      scene.advance()
    }
    :under_way => scene.send(:breeze)
  }

  before = copy scene
  scene.send(:gale)
  expect scene == before and not scene.can_send()
}

// Three bread, with feathers and melons on the ground behind him.
fn with_two_grounded() -> Yard {
  var scene = settled(three_bread)
  expect scene.pick_up_new(:feathers, vec2(-2.0, 0.2))
    and scene.pick_up_new(:melons, vec2(-3.0, 0.2))
  scene.let_go()
  run(edit scene, 1.0)
  scene
}

test "on the road, nothing can be loaded, picked up or restacked" {
  var scene = with_two_grounded()
  scene.send(:breeze)
  expect scene.errand?.cargo == three_bread
  before = copy scene
  scene.order(:bread)
  scene.restack()
  for id in 0..5 { scene.pick_up(id) }

  expect not scene.pick_up_new(:bread, vec2(2.0, 2.0))
  expect scene == before
}

test "the cargo is the tower from the bottom up, whichever basket was made first" {
  var scene = Yard([])
  expect scene.pick_up_new(:feathers, vec2(-2.0, 0.2))
  scene.let_go()
  run(edit scene, 1.0)
  for load in [Load.bread, Load.melons] { scene.order(load) }

  scene.restack()
  run(edit scene, 6.0)
  scene.send(:breeze)
  expect scene.errand?.cargo == some([Load.bread, Load.melons, Load.feathers])
}

test "he carries the opening tower to a cart 10 m away within 30 seconds" {
  var scene = sent(opening_loads)
  expect (scene.errand?.cart else 0.0).is_near(10.0, 0.01)
  run_until(edit scene, 30, has_arrived)
  expect scene.porter.x.is_near(10.0, 1.5) and scene.porter.speed.abs() < 0.1
  expect scene.count(:stacked) == 7
}

test "he hasn't arrived if he's passing the cart, or has stopped short of it" {
  (x, speed, arrives) = each(
    (8.5, 0.09, true),
    (11.5, -0.09, true),
    (8.49, 0.0, false),
    (11.51, 0.0, false),
    (10.0, 0.1, false),
    (10.0, -0.1, false),
  )
  var trip = Errand(:breeze, Porter {}, [:bread], [0])
  trip.advance(Porter { x, speed })
  expect trip.has_arrived == arrives
}

test "frozen, he's too late after exactly 60 seconds, and then stays where he began" {
  var scene = settled(three_bread)
  scene.set_porter_frozen(true)
  scene.send(:breeze)
  expect scene.errand?.seconds_left() == 60
  for _ in 1..60 * 240 { scene.advance() }

  expect scene.errand?.seconds_left() == 1
  scene.advance()
  expect scene.outcome?.ending == Ending.too_late and scene.errand is none
  expect scene.count(:stacked) == 3
  scene.set_porter_frozen(false)
  run(edit scene, 25.0)
  expect scene.porter.x.abs() < 1.0
}

test "he goes on to the cart after being frozen halfway" {
  var scene = sent(three_bread)
  run_until(edit scene, 30, now => now.porter.x >= 5.0)
  scene.set_porter_frozen(true)
  run(edit scene, 5.0)
  expect scene.porter.speed.abs() < 0.02 and scene.porter.x < 7.0
  scene.set_porter_frozen(false)
  run_until(edit scene, 30, has_arrived)
}

test "an errand ends once the last basket is down, and he stays by the spill" {
  var scene = sent(opening_loads)
  run(edit scene, 2.0)
  scene.set_porter_frozen(true)
  run_until(edit scene, 1, now => now.porter.speed < 0.1)
  while not has_ended(scene) {
    expect scene.count(:grounded) < 7
    if scene.finger is none and scene.tower().first() is some(id) { scene.prod(id, :left, :wallop) }
    scene.advance()
  }

  expect scene.count(:grounded) == 7
  expect scene.outcome?.ending == Ending.spilled and scene.porter.home == scene.porter.x
}

test "Clear calls off an errand where he is, and its outcome lasts until the next Send" {
  var scene = sent(three_bread)
  run_until(edit scene, 30, now => now.porter.x >= 8.0)
  scene.clear()
  run(edit scene, 20.0)
  expect scene.porter.x.is_near(8.0, 0.05)
  scene.clear()
  scene.order(:bread)
  run(edit scene, 2.0)
  expect scene.outcome?.ending == Ending.called_off
  scene.send(:gale)
  expect scene.outcome is none and (scene.errand?.cart else 0.0).is_near(18.0, 0.05)
}

fn outcome_of(edit scene: Yard) -> Outcome {
  run_until(edit scene, 90, has_ended)
  scene.outcome else panic("it has ended")
}

test "the opening tower is sold from the top for 14 coins, and he then stays by the cart" {
  var scene = sent(opening_loads)
  run_until(edit scene, 30, has_arrived)
  for sold in 0..7 {
    run_until(edit scene, 1, now => now.count(:held) == 1)
    run_until(edit scene, 2, now => now.count(:held) == 0 or now.count(:stacked) != 6 - sold)
    expect scene.baskets.size == 6 - sold and scene.count(:stacked) == 6 - sold
  }

  end = outcome_of(edit scene)
  expect end.ending == :delivered and end.errand.sold == opening_loads.reversed()
  expect end.errand.coins() == 14 and scene.room() == 11
  spot = scene.porter.x
  run(edit scene, 60.0)
  expect scene.porter.x.is_near(spot, 1.0)
}

fn load_and_send(edit scene: Yard, loads: [Load], weather: Weather) {
  for load in loads { scene.order(load) }

  run_until(edit scene, 20, now => now.count(:stacked) == loads.size)
  run(edit scene, 2.0)
  scene.send(weather)
  expect scene.is_on_errand()
}

test "in a Squall, three melons hold down eight feathers, but eleven feathers all blow away" {
  var scene = Yard([])
  load_and_send(edit scene, List.filled(8, Load.feathers) + List.filled(3, Load.melons), :squall)
  first = outcome_of(edit scene)
  expect first.errand.sold.size == 11 and first.errand.coins() == 27

  load_and_send(edit scene, List.filled(11, Load.feathers), :squall)
  second = outcome_of(edit scene)
  expect second.ending == :spilled and second.errand.seconds_left() > 0
  expect second.errand.coins() == 0 and scene.count(:grounded) == 11
  scene.restack()
  run_until(edit scene, 30, now => now.count(:stacked) == 11)
}

test "a basket that's still on the rope at Clear earns nothing" {
  var scene = sent([:melons, :bread, :feathers])
  run_until(edit scene, 40, now => now.baskets.size == 2 and now.count(:held) == 1)
  scene.clear()
  run(edit scene, 5.0)
  expect scene.outcome?.errand.sold == some([Load.feathers])
}

test "baskets on the ground earn nothing and stay put, whichever were loaded first" {
  var scene = with_two_grounded()
  grounded = scene.baskets[3..].map(one => one.body.position)
  for _ in 0..2 { scene.order(:bread) }

  run(edit scene, 4.0)
  scene.send(:breeze)
  expect outcome_of(edit scene).errand.coins() == 10
  expect scene.places() == [:grounded, :grounded]
  for id, one in scene.baskets { expect (one.body.position - grounded[id]).length() < 0.001 }
}

// He has reached the cart with his melons, and with some of a pile of bread that he walked into.
fn past_a_pile() -> Yard {
  var scene = settled([:melons])
  expect pile_up(edit scene, List.filled(10, Load.bread), 3.0)
  run(edit scene, 2.0)
  scene.send(:breeze)
  run_until(edit scene, 60, has_arrived)
  expect scene.count(:stacked) > 1
  scene
}

test "the rope sets a basket that isn't his upright on the ground, and doesn't drop it" {
  var scene = past_a_pile()
  others = scene.tower().filter(id => id != 0)
  for id in reverse others {
    run_until(edit scene, 3, now => now.hoist.slung == id)
    run_until(edit scene, 3, now => now.hoist.slung is none)
    expect scene.places()[id] == :grounded and scene.baskets[id].tilt().abs() < 0.02
  }

  expect outcome_of(edit scene).errand.coins() == 1 and scene.count(:grounded) == 10
}

// The pile is all bread and his tower has none, so a load tells whose a basket is.
test "past any pile on the road, he sells just those of his own that he gets to the cart" (
  is_light: [Bool; 3],
  own: u8,
  height: u8,
  distance: u8,
  weather: Weather,
) {
  set_time_limit(300s)
  loads = is_light[..own % 3 + 1].map(light => if light { Load.feathers } else { Load.melons })
  var scene = settled(loads)
  size = 11 - loads.size - height % 3
  expect pile_up(edit scene, List.filled(size, Load.bread), 1.0 + F64(distance) / 30.0)
  run(edit scene, 1.0)
  scene.send(weather)
  var delivered = List<Load>()
  for _ in 0..90 * 240 {
    if not scene.is_on_errand() { break }
    was_slung = scene.hoist.slung
    scene.advance()
    if was_slung is none and scene.hoist.slung is some(id) and scene.baskets[id].load != :bread {
      delivered.push(scene.baskets[id].load)
    }
  }

  end = outcome_of(edit scene)
  expect end.errand.sold == delivered and scene.baskets.count(one => one.load == :bread) == size
  expect end.ending == :too_late or (end.ending == :spilled) == delivered.is_empty()
}

test "once he has arrived, the selling goes on past 60 seconds, and while he's frozen" {
  var scene = sent(opening_loads)
  run_until(edit scene, 30, now => now.porter.x > 8.0)
  scene.set_porter_frozen(true)
  run_until(edit scene, 60, now => now.errand?.seconds_left() == 4)
  scene.set_porter_frozen(false)
  run_until(edit scene, 4, now => now.porter.x > 8.6)
  scene.set_porter_frozen(true)
  expect outcome_of(edit scene).errand.sold.size == 7
}

test "the rope waits while he's driven from the cart, and goes on when he's back" {
  var scene = sent(opening_loads)
  run_until(edit scene, 30, has_arrived)
  scene.guide_finger(vec2(9.0, 2.3), vec2(9.0, 2.3), :right, :shove)
  while scene.porter.x < 11.6 {
    expect scene.is_on_errand()
    scene.guide_finger(vec2(9.0, 2.3), vec2(20.0, 2.0), :right, :wallop)
    scene.advance()
  }

  scene.let_go()
  scene.set_porter_frozen(true)
  run(edit scene, 5.0)
  left = scene.count(:stacked)
  run(edit scene, 60.0)
  expect scene.count(:stacked) == left > 0 and scene.count(:held) == 0
  scene.set_porter_frozen(false)
  expect outcome_of(edit scene).ending == :delivered
}

test "gusts blow left, right and left for a second each, at 3, 7 and 11 seconds" {
  (weather, force) = each((Weather.breeze, 6.0), (Weather.squall, 9.0), (Weather.gale, 14.0))
  var trip = Errand(weather, Porter {}, [:bread], [0]), pushes = List.filled(60, 0.0)
  for tick in 0..60 * 240 {
    pushes[tick / 240] += trip.wind()
    trip.advance(Porter {})
  }

  var expected = List.filled(60, 0.0)
  (expected[3], expected[7], expected[11]) = (-240.0 * force, 240.0 * force, -240.0 * force)
  expect pushes == expected
}

test "there's no wind once he has arrived, even in the middle of a gust" {
  var trip = Errand { weather: :gale, cart: 0.0, cargo: [:bread], ticks: 7 * 240 + 100 }
  expect trip.wind() == 14.0 and trip.gust_in_sight()?.direction == Direction.right
  trip.advance(Porter {})
  expect trip.wind() == 0.0 and trip.gust_in_sight() is none
}

test "a tower that he carries falls in a Gale, but not in a Breeze" {
  (weather, stacked) = each((Weather.breeze, 7), (Weather.gale, 0))
  var scene = sent(List.filled(7, Load.feathers), weather: weather)
  run(edit scene, 16.0)
  expect scene.count(:stacked) == stacked
}

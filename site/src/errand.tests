import vectors { vec2 }
import ./basket { Load }
import ./helpers { after_two_seconds, opening_loads, run, run_until, sent }
import ./yard { Yard }

const three_bread: List<Load> = [:bread, :bread, :bread]

fn has_arrived(scene: Yard) -> Bool { scene.errand?.has_arrived == true }
fn has_ended(scene: Yard) -> Bool { scene.outcome is not none }

type Obstacle = bare_head | in_hand | on_order | on_rope | falling | under_way

test "Send does nothing unless there's a tower, and all else is at rest" {
  var scene = after_two_seconds(three_bread)
  expect scene.can_send()
  match each(Obstacle.all) {
    :bare_head => scene.clear()
    :in_hand => scene.pick_up(2)
    :on_order => scene.order(:melons)
    :on_rope => {
      scene.order(:melons)
      scene.advance()
    }
    :falling => {
      expect scene.pick_up_new(:melons, vec2(2.0, 2.0))
      scene.let_go()
      scene.advance()
    }
    :under_way => scene.send(:breeze)
  }

  before = copy scene
  scene.send(:gale)
  expect scene == before and not scene.can_send()
}

// Three bread, with feathers and melons on the ground behind him.
fn with_two_grounded() -> Yard {
  var scene = after_two_seconds(three_bread)
  expect scene.pick_up_new(:feathers, vec2(-2.0, 0.2))
    and scene.pick_up_new(:melons, vec2(-3.0, 0.2))
  scene.let_go()
  run(edit scene, 1.0)
  scene
}

test "on the road, nothing can be loaded, picked up or restacked" {
  var scene = with_two_grounded()
  scene.send(:breeze)
  expect scene.errand?.cargo == 3
  before = copy scene
  scene.order(:bread)
  scene.restack()
  for id in 0..5 { scene.pick_up(id) }

  expect not scene.pick_up_new(:bread, vec2(2.0, 2.0))
  expect scene == before
}

test "he carries the opening tower to a cart 10 m away within 30 seconds" {
  var scene = sent(opening_loads)
  expect (scene.errand?.cart else 0.0).is_near(10.0, 0.01)
  run_until(edit scene, 30, has_arrived)
  expect scene.porter.x.is_near(10.0, 1.5) and scene.porter.speed.abs() < 0.1
  expect scene.count(:stacked) == 7
}

test "he hasn't arrived if he's passing the cart, or has stopped short of it" {
  (x, speed, arrives) = each(
    (8.5, 0.09, true),
    (11.5, -0.09, true),
    (8.49, 0.0, false),
    (11.51, 0.0, false),
    (10.0, 0.1, false),
    (10.0, -0.1, false),
  )
  var trip = Errand(:breeze, Porter {}, 1)
  trip.advance(Porter { x, speed })
  expect trip.has_arrived == arrives
}

test "frozen, he's too late after exactly 60 seconds, and then stays where he began" {
  var scene = after_two_seconds(three_bread)
  scene.is_porter_frozen = true
  scene.send(:breeze)
  expect scene.errand?.seconds_left() == 60
  for _ in 1..60 * 240 { scene.advance() }

  expect scene.errand?.seconds_left() == 1
  scene.advance()
  expect scene.outcome?.ending == Ending.too_late and scene.errand is none
  expect scene.count(:stacked) == 3
  scene.is_porter_frozen = false
  run(edit scene, 25.0)
  expect scene.porter.x.abs() < 1.0
}

test "he goes on to the cart after being frozen halfway" {
  var scene = sent(three_bread)
  run_until(edit scene, 30, now => now.porter.x >= 5.0)
  scene.is_porter_frozen = true
  run(edit scene, 5.0)
  expect scene.porter.speed.abs() < 0.02 and scene.porter.x < 7.0
  scene.is_porter_frozen = false
  run_until(edit scene, 30, has_arrived)
}

test "an errand ends once the last basket is down, and he stays by the spill" {
  var scene = sent(opening_loads)
  run(edit scene, 2.0)
  scene.is_porter_frozen = true
  run_until(edit scene, 1, now => now.porter.speed < 0.1)
  while not has_ended(scene) {
    expect scene.count(:grounded) < 7
    if scene.finger is none and scene.tower().first() is some(id) { scene.prod(id, :left, :wallop) }
    scene.advance()
  }

  expect scene.count(:grounded) == 7
  expect scene.outcome?.ending == Ending.spilled and scene.porter.home == scene.porter.x
}

test "Clear calls off an errand where he is, and its outcome lasts until the next Send" {
  var scene = sent(three_bread)
  run_until(edit scene, 30, now => now.porter.x >= 8.0)
  scene.clear()
  run(edit scene, 20.0)
  expect scene.porter.x.is_near(8.0, 0.05)
  scene.clear()
  scene.order(:bread)
  run(edit scene, 2.0)
  expect scene.outcome?.ending == Ending.called_off
  scene.send(:gale)
  expect scene.outcome is none and (scene.errand?.cart else 0.0).is_near(18.0, 0.05)
}

test "gusts blow left, right and left for a second each, at 3, 7 and 11 seconds" {
  (weather, force) = each((Weather.breeze, 6.0), (Weather.squall, 9.0), (Weather.gale, 14.0))
  var trip = Errand(weather, Porter {}, 1), pushes = List.filled(60, 0.0)
  for tick in 0..60 * 240 {
    pushes[tick / 240] += trip.wind()
    trip.advance(Porter {})
  }

  var expected = List.filled(60, 0.0)
  (expected[3], expected[7], expected[11]) = (-240.0 * force, 240.0 * force, -240.0 * force)
  expect pushes == expected
}

test "there's no wind once he has arrived, even in the middle of a gust" {
  var trip = Errand { weather: :gale, cart: 0.0, cargo: 1, ticks: 7 * 240 + 100 }
  expect trip.wind() == 14.0
  trip.advance(Porter {})
  expect trip.wind() == 0.0
}

test "a tower that he carries falls in a Gale, but not in a Breeze" {
  (weather, stacked) = each((Weather.breeze, 7), (Weather.gale, 0))
  var scene = sent(List.filled(7, Load.feathers), weather: weather)
  run(edit scene, 16.0)
  expect scene.count(:stacked) == stacked
}

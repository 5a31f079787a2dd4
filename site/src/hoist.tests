import ./helpers { mixed_loads, run, settled }
import ./yard { Yard }

test "baskets are stacked in the order they're asked for, and a twelfth isn't" {
  var scene = Yard([])
  for load in mixed_loads { scene.order(load) }

  expect scene.room() == 0
  scene.order(:bread)
  run(edit scene, 12.0)
  expect scene.tower().map(id => scene.baskets[id].load) == mixed_loads
  expect scene.room() == 0
}

test "a new basket is held, then falls, and then is stacked" {
  var scene = Yard([]), history = List<Text>()
  scene.order(each(Load.all))
  for _ in 0..480 {
    scene.advance()
    place = scene.places()[0].name
    if history.last() != place { history.push(place) }
  }

  expect history == ["held", "falling", "stacked"]
}

test "a wreck is put back together, even if that's asked for twice" {
  var scene = settled(mixed_loads)
  scene.is_porter_frozen = true
  scene.prod(each(3..8), :right, :wallop)
  run(edit scene, 8.0)
  expect scene.count(:grounded) > 5
  scene.is_porter_frozen = false
  scene.restack()
  first_orders = copy scene.hoist.orders
  scene.restack()
  expect scene.hoist.orders == first_orders
  run(edit scene, 14.0)
  expect scene.count(:stacked) == 11
}

test "the rope waits for a finger that's in its way" {
  var scene = settled(List.filled(5, Load.bread))
  in_the_way = vec2(0.12, 3.14)
  scene.guide_finger(in_the_way, in_the_way, :left, :nudge)
  scene.order(:feathers)
  run(edit scene, 4.0)
  expect scene.count(:stacked) == 5 and scene.hoist.slung == 5
  scene.let_go()
  run(edit scene, 2.0)
  expect scene.count(:stacked) == 6
}

test "Restack takes nothing out of a tower that he's busy saving" {
  var scene = settled(mixed_loads[..6])
  scene.prod(1, :right, :wallop)
  for _ in 0..100 {
    scene.restack()
    run(edit scene, 0.05)
    expect scene.hoist.slung is none
  }

  expect scene.count(:stacked) == 6
}

test "nothing is a stray in a wobble that leaves every basket standing on his head" (
  loads: [Load; 11],
  height: u8,
  level: u8,
) {
  size = height % 11 + 1
  var scene = Yard(loads[..size]), had_strays = false
  scene.prod(level % size, :right, :wallop)
  for _ in 0..100 {
    run(edit scene, 0.05)
    if not scene.strays().is_empty() { had_strays = true }
    if scene.count(:grounded) > 0 { return }
  }

  expect not had_strays or scene.baskets.any(one => one.body.angle.abs() > 0.3)
}

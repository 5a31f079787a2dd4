import ./helpers { mixed_loads, run, settled }

test "baskets are stacked in the order they're asked for, and a twelfth isn't" {
  var scene = Yard([])
  for load in mixed_loads { scene.order(load) }

  expect scene.room() == 0
  scene.order(:bread)
  run(edit scene, 12.0)
  expect scene.tower().map(id => scene.baskets[id].load) == mixed_loads
  expect scene.room() == 0
}

test "a new basket is held, then falls, and then is stacked" {
  var scene = Yard([]), history = List<Text>()
  scene.order(each(Load.all))
  for _ in 0..480 {
    scene.advance()
    place = scene.places()[0].name
    if history.last() != place { history.push(place) }
  }

  expect history == ["held", "falling", "stacked"]
}

test "a wreck is put back together, even if that's asked for twice" {
  var scene = settled(mixed_loads)
  scene.set_porter_frozen(true)
  scene.prod(each(3..8), :right, :wallop)
  run(edit scene, 8.0)
  expect scene.count(:grounded) > 5
  scene.set_porter_frozen(false)
  scene.restack()
  first_orders = copy scene.hoist.orders
  scene.restack()
  expect scene.hoist.orders == first_orders
  run(edit scene, 14.0)
  expect scene.count(:stacked) == 11
}

test "the rope waits for a finger that's in its way" {
  var scene = settled(List.filled(5, Load.bread))
  in_the_way = vec2(0.12, 3.14)
  scene.guide_finger(in_the_way, in_the_way, :left, :nudge)
  scene.order(:feathers)
  run(edit scene, 4.0)
  expect scene.count(:stacked) == 5 and scene.hoist.slung == 5
  scene.let_go()
  run(edit scene, 2.0)
  expect scene.count(:stacked) == 6
}

test "Restack takes nothing out of a tower that he's busy saving" {
  var scene = settled(mixed_loads[..6])
  scene.prod(1, :right, :wallop)
  for _ in 0..100 {
    scene.restack()
    run(edit scene, 0.05)
    expect scene.hoist.slung is none
  }

  expect scene.count(:stacked) == 6
}

test "nothing is a stray in a wobble that leaves every basket standing on his head" (
  loads: [Load; 11],
  height: u8,
  level: u8,
) {
  size = height % 11 + 1
  var scene = Yard(loads[..size]), had_strays = false
  scene.prod(level % size, :right, :wallop)
  for _ in 0..100 {
    run(edit scene, 0.05)
    if not scene.strays().is_empty() { had_strays = true }
    if scene.count(:grounded) > 0 { return }
  }

  expect not had_strays or scene.baskets.any(one => one.body.angle.abs() > 0.3)
}

test "restacking first rights a basket that's lying on the porter's head" {
  var yard = Yard([])
  for position in [vec2(2.0, 0.2), vec2(0.0, 1.88)] { _ = yard.add(Basket(:bread, position)) }

  yard.baskets[1].body.angle = 1.35
  run(edit yard, 2.0)
  expect yard.tower() == [1] and yard.strays() == [1, 0]
  yard.restack()
  run(edit yard, 4.0)
  expect yard.tower() == [1, 0] and yard.strays().is_empty()
}

// Drops baskets on his head at these angles, and then restacks whatever comes of that.
fn restacked(angles: [F64]) -> Yard {
  var yard = Yard([])
  for id, angle in angles {
    summit = yard.tower().last().map(top => yard.baskets[top].body) else yard.porter.head()
    _ = yard.add(Basket(:bread, drop_point(summit, yard.porter.head()) + vec2(0.0, 0.06)))
    yard.baskets[id].body.angle = angle
    run(edit yard, 3.0)
  }

  while yard.count(:falling) > 0 { run(edit yard, 1.0) }

  yard.restack()
  run(edit yard, 6.0)
  yard
}

test "restacking rights two baskets that are lying one on the other" {
  yard = restacked([0.0, -1.35, 1.8])
  expect yard.count(:stacked) == 3 and yard.strays().is_empty()
}

test "one restacking rights any three baskets, whichever way up each was dropped" {
  set_time_limit(300s)
  ways_up = [0.0, 1.35, 1.8, 3.14, -1.8, -1.35]
  yard = restacked([each(ways_up), each(ways_up), each(ways_up)])
  expect yard.count(:stacked) == 3 and yard.strays().is_empty()
}

import ./helpers { mixed_loads, run, settled }
import ./yard { Yard }

test "baskets are stacked in the order they're asked for, and a twelfth isn't" {
  var scene = Yard([])
  for load in mixed_loads { scene.order(load) }

  expect scene.room() == 0
  scene.order(:bread)
  run(edit scene, 12.0)
  expect scene.tower().map(id => scene.baskets[id].load) == mixed_loads
  expect scene.room() == 0
}

test "a new basket is held, then falls, and then is stacked" {
  var scene = Yard([]), history = List<Text>()
  scene.order(each(Load.all))
  for _ in 0..480 {
    scene.advance()
    place = scene.places()[0].name
    if history.last() != place { history.push(place) }
  }

  expect history == ["held", "falling", "stacked"]
}

test "a wreck is put back together, even if that's asked for twice" {
  var scene = settled(mixed_loads)
  scene.is_porter_frozen = true
  scene.prod(each(3..8), :right, :wallop)
  run(edit scene, 8.0)
  expect scene.count(:grounded) > 5
  scene.is_porter_frozen = false
  scene.restack()
  first_orders = copy scene.hoist.orders
  scene.restack()
  expect scene.hoist.orders == first_orders
  run(edit scene, 14.0)
  expect scene.count(:stacked) == 11
}

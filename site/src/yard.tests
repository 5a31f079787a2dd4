import ./helpers { mixed_loads, run, settled }

test "eleven baskets of anything stay where they are" {
  var yard = Yard(List.filled(11, each(Load.all)))
  run(edit yard, 10.0)
  expect yard.count(:stacked) == 11
  expect yard.baskets.all(one => one.body.position.x.abs() < 0.01)
}

test "a twelfth basket is refused" {
  var yard = Yard(mixed_loads)
  expect yard.add(Basket(:bread, vec2(2.0, 1.0))) is none
}

test "a dropped basket falls, and then is stacked or grounded" {
  (x, place) = each((0.1, Place.stacked), (0.22, Place.grounded), (1.0, Place.grounded))
  var yard = Yard([])
  _ = yard.add(Basket(:melons, vec2(x, 2.1)))
  run(edit yard, 0.1)
  expect yard.places() == [:falling]
  run(edit yard, 4.0)
  expect yard.places() == [place]
}

test "the porter's knees give under the weight" {
  yard = settled([:melons, :melons, :bread])
  expect yard.burden().is_near(196.2, 0.5)
  expect yard.porter.crouch.is_near(0.0234, 0.0005)
}

test "what the porter does makes no difference to a basket in the air" {
  var calm = Yard([])
  _ = calm.add(Basket(:bread, vec2(0.0, 4.0)))
  var frantic = Yard { ..calm, porter: Porter { speed: 2.0, lean: 0.1, crouch: 0.3 } }
  run(edit calm, 0.5)
  run(edit frantic, 0.5)
  expect calm.baskets == frantic.baskets
}

test "a prod slides a lone basket away from the finger, and a harder one slides it farther" {
  direction = each(Direction.all)
  var last_distance = 0.03
  for strength in Strength.all {
    var yard = Yard([])
    _ = yard.add(Basket(:melons, vec2(2.0, 0.135)))
    yard.prod(0, direction, strength)
    run(edit yard, 1.0)
    distance = (yard.baskets[0].body.position.x - 2.0) * direction.sign
    expect distance > last_distance * 1.5
    expect yard.finger is none
    last_distance = distance
  }
}

test "a prod that starts inside another basket flings nothing" {
  var yard = Yard([])
  for x in [2.0, 2.5] { _ = yard.add(Basket(:feathers, vec2(x, 0.135))) }
  yard.prod(1, :right, :nudge)
  for _ in 0..240 {
    yard.advance()
    expect yard.baskets.all(one => one.body.velocity.length() < 0.5)
  }
}

test "restacking first rights a basket that's lying on the porter's head" {
  var yard = Yard([])
  for position in [vec2(2.0, 0.2), vec2(0.0, 1.88)] { _ = yard.add(Basket(:bread, position)) }

  yard.baskets[1].body.angle = 1.35
  run(edit yard, 2.0)
  expect yard.tower() == [1] and yard.strays() == [1, 0]
  yard.restack()
  run(edit yard, 4.0)
  expect yard.tower() == [1, 0] and yard.strays().is_empty()
}

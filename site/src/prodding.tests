import ./helpers { run }

test "a finger that's just under an overhang, and not touching it, holds nothing" {
  var yard = Yard([])
  yard.set_porter_frozen(true)

  // The melons on top keep the feathers from going over the edge.
  for level, (load, x) in [(Load.melons, -0.1), (Load.feathers, 0.18), (Load.melons, 0.04)] {
    _ = yard.add(Basket(load, vec2(x, 1.795 + 0.27 * F64(level))))
  }

  run(edit yard, 3.0)
  underneath = yard.baskets[1].body.position + vec2(0.02, -0.18)
  yard.guide_finger(underneath, underneath, :left, :nudge)
  run(edit yard, 0.5)
  expect yard.count(:stacked) == 3 and joints.weakest(yard.baskets)?.basket == 1
}

test "a prod slides a lone basket away from the finger, and a harder one slides it farther" {
  direction = each(Direction.all)
  var last_distance = 0.03
  for strength in Strength.all {
    var yard = Yard([])
    _ = yard.add(Basket(:melons, vec2(2.0, 0.135)))
    yard.prod(0, direction, strength)
    run(edit yard, 1.0)
    distance = (yard.baskets[0].body.position.x - 2.0) * direction.sign
    expect distance > last_distance * 1.5
    expect yard.finger is none
    last_distance = distance
  }
}

test "a prod that starts inside another basket flings nothing" {
  var yard = Yard([])
  for x in [2.0, 2.5] { _ = yard.add(Basket(:feathers, vec2(x, 0.135))) }
  yard.prod(1, :right, :nudge)
  for _ in 0..240 {
    yard.advance()
    expect yard.baskets.all(one => one.body.velocity.length() < 0.5)
  }
}

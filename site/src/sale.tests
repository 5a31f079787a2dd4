import ./helpers { run, run_until, settled }

fn price_of(load: Load) -> Int {
  match load {
    :melons => 1
    :bread => 2
    :feathers => 3
  }
}

fn worth(yard: Yard) -> Int { yard.baskets.sum(one => price_of(one.load)) }

fn takings(yard: Yard) -> Int {
  (yard.errand else yard.outcome?.errand else panic("he was sent")).coins()
}

// Checks one tick of an errand against README.md's rule on what's sold.
fn audit_trade(edit yard: Yard) {
  start = copy yard
  yard.advance()
  cart = start.errand?.cart else return
  expect worth(yard) + takings(yard) == worth(start) + takings(start)
  if yard.baskets.size != start.baskets.size {
    sold = start.hoist.slung else panic("only the rope sells")
    expect yard.baskets.size == start.baskets.size - 1
    expect start.baskets[sold].body.position.x.is_near(cart, 1.0)
    for id, one in yard.baskets {
      was = start.baskets[if id < sold { id } else { id + 1 }]
      expect one.load == was.load and (one.body.position - was.body.position).length() < 0.1
    }
  } else if start.hoist.slung is none and yard.hoist.slung is some(taken) {
    expect start.porter.x.is_near(cart, 1.5) and start.places()[taken] == :stacked
    for id, place in start.places() {
      if place == :stacked {
        expect start.baskets[id].body.position.y <= start.baskets[taken].body.position.y
      }
    }
  }
}

test "through any mischief at the cart, each coin is for the top basket, which then leaves" (
  loads: [Load; 7],
  deeds: [Mischief; 10],
) {
  set_time_limit(300s)
  var yard = Yard(loads)
  yard.send(:breeze)
  while yard.errand?.has_arrived == false { audit_trade(edit yard) }

  for mischief in deeds {
    commit(edit yard, mischief)
    for _ in 0..120 { audit_trade(edit yard) }
  }

  yard.let_go()
  yard.set_porter_frozen(false)
  for _ in 0..120 * 240 {
    if yard.is_on_errand() { audit_trade(edit yard) }
  }

  expect not yard.is_on_errand()
}

fn at_cart(loads: [Load]) -> Yard {
  var yard = settled(loads)
  yard.send(:breeze)
  while yard.errand?.has_arrived == false { yard.advance() }

  yard
}

test "a basket that he drops and catches is sold, though it lies overturned on his tower" {
  var yard = at_cart([:bread, :melons])

  // It lands on its side while the rope is taking the melons away.
  run(edit yard, 0.3)
  (yard.baskets[0].body.position, yard.baskets[0].body.angle) = (vec2(yard.porter.x, 1.95), 1.35)
  yard.advance()
  expect yard.places()[0] == :falling
  while yard.count(:stacked) == 0 { yard.advance() }

  expect yard.ruin() == yard.tower()
  run(edit yard, 5.0)
  expect yard.outcome?.errand.sold == some([Load.melons, Load.bread])
}

test "if he brings only others' baskets, even ten, each is set down apart and all is spilled" {
  var yard = settled([:melons])
  yard.send(:breeze)
  yard.baskets[0].body.position = vec2(8.6, 0.135)
  for level in 0..10 {
    _ = yard.add(Basket(:melons, vec2(0.0, 1.795 + 0.27 * F64(level))))
  }

  run_until(edit yard, 90, now => not now.is_on_errand())
  run(edit yard, 1.0)
  expect yard.outcome?.errand.has_arrived == true and yard.outcome?.ending == Ending.spilled
  expect takings(yard) == 0 and yard.count(:grounded) == 11
  expect yard.baskets.all(one => one.body.position.y.is_near(0.135, 0.001))
}

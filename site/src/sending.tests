import ./helpers { run, settled }

test "a gust gives each basket the same momentum and no spin, wherever it is, and gives him none" {
  var yard = settled([:bread])
  yard.set_porter_frozen(true)
  yard.send(:gale)
  run(edit yard, 2.5)
  for at, load in Load.all { _ = yard.add(Basket(load, vec2(20.0 * F64(at + 1), 50.0))) }

  run(edit yard, 2.0)
  for one in yard.baskets[1..] {
    expect (one.body.velocity.x * F64(one.load.kilos)).is_near(-14.0, 1e-9) and one.body.spin == 0.0
  }

  expect yard.porter.x.abs() < 0.001
}

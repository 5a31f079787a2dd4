fn on(support: Support, level: Size) -> Footing { Footing { on: support, level } }

test "a basket is wherever the bottom of its pile is" {
  (support, place) = each(
    (Support.head, Place.stacked),
    (Support.grip, Place.held),
    (Support.air, Place.falling),
    (Support.ground, Place.grounded),
  )
  footings = [on(:basket(2), 2), on(support, 0), on(:basket(1), 1)]
  expect all_places(footings) == [place, place, place]
}

test "two baskets can't hold each other up" {
  expect all_places([on(:basket(1), 1), on(:basket(0), 1)]) == [:falling, :falling]
}

test "baskets that sit side by side both weigh on the one below, but not on each other" {
  footings = [on(:head, 0), on(:basket(0), 1), on(:basket(0), 1)]
  expect bears_on(footings, 1, 0) and bears_on(footings, 2, 0)
  expect not bears_on(footings, 2, 1) and not bears_on(footings, 0, 1)
}

test "each place has its own count" {
  footings = [on(:head, 0), on(:ground, 0), on(:basket(1), 1), on(:air, 0), on(:ground, 0)]
  expect Place.all.map(place => count_in(footings, place)) == [1, 0, 1, 3]
}

fn on(support: Support, height: Size) -> Footing { Footing { on: support, height } }

test "a basket is wherever the bottom of its pile is" {
  (support, place) = each(
    (Support.head, Place.stacked),
    (Support.grip, Place.held),
    (Support.air, Place.falling),
    (Support.ground, Place.grounded),
  )
  footings = [on(:basket(2), 900), on(support, 300), on(:basket(1), 600)]
  expect all_places(footings) == [place, place, place]
}

test "two baskets can't hold each other up" {
  expect all_places([on(:basket(1), 500), on(:basket(0), 500)]) == [:falling, :falling]
}

test "baskets that sit side by side both weigh on the one below, but not on each other" {
  footings = [on(:head, 100), on(:basket(0), 400), on(:basket(0), 410)]
  expect bears_on(footings, 1, 0) and bears_on(footings, 2, 0)
  expect not bears_on(footings, 2, 1) and not bears_on(footings, 0, 1)
}

test "each place has its own count" {
  footings = [on(:head, 9), on(:ground, 1), on(:basket(1), 2), on(:air, 5), on(:ground, 1)]
  expect Place.all.map(place => count_in(footings, place)) == [1, 0, 1, 3]
}

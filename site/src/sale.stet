// The sale of a basket that the rope has brought to the cart.
part of yard

// The basket that the next tick sells. The id of each later basket then goes down by one.
pub fn Yard.next_sale(self) -> Size? {
  claim if result is some(id) {
    @hoist.slung == id
      and @errand is some(trip)
      and trip.unsold.has(id)
      and (@baskets[id].body.position - trip.bed()).length() < 0.015
  }

  (trip, id) = (try @errand, try @hoist.slung)
  if trip.unsold.has(id) and has_arrived(@baskets[id], trip.bed()) { id } else { none }
}

fn Yard.sell(edit self) {
  // The basket that's paid for leaves the yard, so it can't be paid for again. No other is touched.
  claim if old @next_sale() is some(id) {
    @sales() == old @sales() + [(old @baskets)[id].load]
      and @hoist.slung is none
      and @baskets.size == old @baskets.size - 1
      and every at, one in @baskets {
        was = (old @baskets)[if at < id { at } else { at + 1 }]
        one.load == was.load and identical(one.body, was.body)
      }
  } else {
    identical(self, old self)
  }

  claim identical((@porter, @hand, @hoist.orders), old (@porter, @hand, @hoist.orders))
  claim if old @errand is some(was) {
    @errand is some(trip)
      and identical(trip, Errand { ..was, sold: trip.sold, unsold: trip.unsold })
  }

  // Each basket that's left is for sale just if it was before.
  claim if old @next_sale() is some(id) {
    every at in 0..@baskets.size {
      @is_for_sale(at) == (old self).is_for_sale(if at < id { at } else { at + 1 })
    }
  }

  sold = @next_sale() else return
  if edit @errand is some(trip) { trip.sell(sold, @baskets.remove(sold).load) }
  @hoist.slung = none

  // Contacts and footings go by the ids, which have just changed.
  @contacts = bearing.without_basket(@contacts, sold)
  bodies = bearing.line_up(@porter.head(), @finger?.body, @baskets)
  footings = bearing.footings(bodies, @contacts, [])
  for id, edit one in @baskets { (one.footing, one.seat) = footings[id] }
}

spec fn Yard.is_for_sale(self, id: Size) -> Bool { @errand is some(trip) and trip.unsold.has(id) }

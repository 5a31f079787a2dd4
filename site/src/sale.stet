// The sale of a basket that the rope has brought to the cart.
//
// A basket's id is its position in the yard's list, so a sale lowers the id of each later one. Only
// the contacts and the footings keep ids through a sale, and they're mended here. Whatever else has
// to know a basket afterward keeps its serial, which never changes.
part of yard

// The basket that the next tick sells.
fn Yard.next_sale(self) -> Size? {
  claim if result is some(id) {
    @hoist.slung == id
      and @errand is some(trip)
      and trip.unsold.has(@baskets[id].serial)
      and (@baskets[id].body.position - trip.bed()).length() < 0.015
  }

  (trip, id) = (try @errand, try @hoist.slung)
  if trip.may_sell(@baskets[id]) and has_arrived(@baskets[id], trip.bed()) { id } else { none }
}

fn Yard.sell(edit self) {
  // The basket that's paid for leaves the yard, so it can't be paid for again. No other is touched.
  claim if old @next_sale() is some(id) {
    @sales() == old @sales() + [(old @baskets)[id].load]
      and @hoist.slung is none
      and @baskets.size == old @baskets.size - 1
      and every at, one in @baskets {
        was = (old @baskets)[if at < id { at } else { at + 1 }]
        one.serial == was.serial and one.load == was.load and identical(one.body, was.body)
      }
  } else {
    identical(self, old self)
  }

  claim identical((@porter, @hand, @hoist.orders), old (@porter, @hand, @hoist.orders))
  claim if old @errand is some(was) {
    @errand is some(trip)
      and identical(trip, Errand { ..was, sold: trip.sold, unsold: trip.unsold })
  }

  // Each basket that's left is for sale just if it was before.
  claim if old @next_sale() is some(id) {
    every at in 0..@baskets.size {
      @is_for_sale(at) == (old self).is_for_sale(if at < id { at } else { at + 1 })
    }
  }

  sold = @next_sale() else return
  if edit @errand is some(trip) { trip.sell(@baskets.remove(sold)) }
  @hoist.slung = none

  // The footings are found afresh from the contacts, and so get the new ids too.
  @contacts = renumbered(@contacts, bearing.first_basket_index + sold)
  bodies = bearing.line_up(@porter.head(), @finger?.body, @baskets)
  footings = bearing.footings(bodies, @contacts, [])
  for id, edit one in @baskets { (one.footing, one.seat) = footings[id] }
}

// The contacts that are left when the body at `gone` leaves the line, and those after it move up.
fn renumbered(contacts: [Contact], gone: Int) -> List<Contact> {
  contacts.filter_map(contact => {
    if contact.first == gone or contact.second == gone {
      none
    } else {
      Contact {
        ..contact,
        first: moved_up(contact.first, gone),
        second: moved_up(contact.second, gone),
      }
    }
  })
}

fn moved_up(index: Size, gone: Int) -> Size {
  if index > gone { index - 1 } else { index }
}

spec fn Yard.is_for_sale(self, id: Size) -> Bool {
  @errand is some(trip) and id < @baskets.size and trip.unsold.has(@baskets[id].serial)
}

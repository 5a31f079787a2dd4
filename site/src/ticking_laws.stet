// What the claims about a tick compare it with. Nothing here runs.
part of yard

fn after_sale(yard: Yard) -> Yard {
  var later = copy yard
  later.sell()
  later
}

spec fn Yard.sales(self) -> [Load] {
  if @latest_errand() is some(trip) { trip.sold } else { [] }
}

// A basket's body once it's off the rope, and has been tugged by the hand if it's in that.
spec fn handled(one: Basket, id: Int, hand: Hold?, heft: F64) -> Body {
  if hand is some(hold) and hold.id == id {
    tugged(one, hold.goal, heft)
  } else {
    Body { ..one.body, is_solid: true }
  }
}

fn tugged(one: Basket, goal: Vector, heft: F64) -> Body {
  var held = copy one
  held.draw_toward(goal, origin, tick, heft)
  held.body
}

// A basket's body a tick later. If it's in the hand, that takes its share of each impulse.
spec fn after_tick(start: Body, id: Int, hand: Hold?, heft: F64, contacts: [Contact]) -> Body {
  index = bearing.first_basket_index + id
  if hand is some(hold) and hold.id == id {
    laws.after_tick_in_hand(start, heft, index, contacts)
  } else {
    laws.after_tick(start, index, contacts)
  }
}

// This says more than the Yard's claims, since a basket that's let go is held until the next tick.
spec fn Yard.has_fresh_footings(self) -> Bool {
  bearing.only_the_unsupported_fall(footings_of(@baskets), @contacts)
    and every id, one in @baskets {
      @hoist.slung == id
        or @hand?.id == id
        or bearing.is_borne_out(id, one.footing.on, one.seat, @contacts)
    }
}

// The errand is a tick further on, and has ended just if nothing is left to sell or time is up.
spec fn Yard.has_carried_on(self, trip: Errand) -> Bool {
  next = @latest_errand() else return false
  is_late = not next.has_arrived and next.ticks >= 60 * 240
  is_over = is_late or @count(:stacked) + @count(:held) + @count(:falling) == 0
  trip.leads_to(next, @porter) and @is_on_errand() == not is_over
}

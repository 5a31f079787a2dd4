// One tick of the yard: any sale, the tools, the wind, the physics, the porter and his errand.
part of yard

pub fn Yard.advance(edit self) {
  // A tick begins with any sale. After that no basket vanishes, becomes another or is paid for.
  spec start = after_sale(old self)
  claim @baskets.size >= start.baskets.size
  claim every id, one in start.baskets { @baskets[id].load == one.load }
  claim every id, one in start.baskets { @baskets[id].serial == one.serial }
  claim @sales() == start.sales()

  claim if start.errand is some(trip) {
    @has_carried_on(trip)
  } else {
    @errand is none and identical(@outcome, old @outcome)
  }

  // The porter's every move is his answer to the weakest joint.
  spec answered = old @porter.after(reflex.respond(@porter, joints.weakest(@baskets)), @burden())
  claim if not old @is_porter_frozen { @porter.moves_like(answered) }

  // The limits of his body hold while he's frozen, too.
  spec stilled = old @porter.after(reflex.stand_still(@porter), @burden())
  claim if old @is_porter_frozen { @porter.moves_like(stilled) }

  // His home is where that leaves it, unless an errand has just ended.
  claim identical(
    @porter.home,
    if old @is_on_errand() and not @is_on_errand() {
      @porter.x
    } else if old @is_porter_frozen {
      stilled.home
    } else {
      answered.home
    },
  )

  // Unless it's on the rope, a basket is moved by gravity, its contacts, the wind and the
  // person's hand alone.
  claim every id, one in start.baskets {
    @hoist.slung == id
      or identical(
        @baskets[id].body,
        after_tick(
          laws.blown(handled(one, id, start.hand, start.heft()), old @wind()),
          id,
          start.hand,
          start.heft(),
          @contacts,
        ),
      )
  }

  // Those contacts are where things touched as the tick began, and they only push and rub.
  claim every contact in @contacts { laws.joins_outlines(contact, start.bodies()) }
  claim every contact in @contacts { laws.is_unglued(contact, start.bodies()) }

  // The rope takes only the basket that's next on order or next for the cart, and none appears
  // unless it's ordered.
  spec next_order = old @hoist.orders.first()
  claim every id in 0..start.baskets.size {
    if @hoist.slung == id {
      start.hoist.slung == id or next_order == Order.fetch(id) or start.next_for_cart() == id
    }
  }

  claim every id in start.baskets.size..@baskets.size {
    @hoist.slung == id and next_order == Order.fresh(@baskets[id].load)
  }

  // The rope follows the porter about, so its basket mustn't pass that on to any other.
  claim if @hoist.slung is some(id) {
    every contact in @contacts { not laws.involves(contact, bearing.first_basket_index + id) }
  }

  // No basket is held or falling without a reason.
  claim @has_fresh_footings()

  wanted = if @is_porter_frozen {
    reflex.stand_still(@porter)
  } else {
    reflex.respond(@porter, joints.weakest(@baskets))
  }

  moved_porter = @porter.after(wanted, @burden())
  wind = @wind()
  @sell()
  heft = @heft()
  @work_tools(heft)
  @blow(wind)
  spec steered = @braced_bodies(heft)
  @move_bodies(heft)

  // Only speeds have changed, so these are contacts between the outlines that it began with.
  prove every contact in @contacts {
    laws.joins_outlines(contact, start.bodies()) and laws.is_unglued(contact, start.bodies())
  } by {
    laws.contacts_go_by_outlines(contact, steered, start.bodies())
  }

  @porter = moved_porter
  @glide_hand()
  @mind_errand()
}

// The finger, the rope and the hand.
fn Yard.work_tools(edit self, heft: F64) {
  claim laws.keeps_outlines(@bodies(), old @bodies())
  claim @baskets.size >= old @baskets.size
  claim every id, one in old @baskets { @baskets[id].load == one.load }
  claim every id, one in old @baskets {
    @hoist.slung == id or identical(@baskets[id].body, handled(one, id, old @hand, heft))
  }

  claim identical((@errand, @outcome), old (@errand, @outcome))
  claim every id in 0..old @baskets.size {
    if @hoist.slung == id {
      old @hoist.slung == id
        or old @hoist.orders.first() == Order.fetch(id)
        or old @next_for_cart() == id
    }
  }

  claim every id in old @baskets.size..@baskets.size {
    @hoist.slung == id and old @hoist.orders.first() == Order.fresh(@baskets[id].load)
  }

  @steer_finger()
  @work_hoist()
  @tug_held_basket(heft)
}

fn Yard.move_bodies(edit self, heft: F64) {
  proved require 1.0 <= heft <= basket.greatest_heft
  spec before = old @braced_bodies(heft)
  claim @baskets.size == old @baskets.size
  claim every id, one in old @baskets { @baskets[id].load == one.load }
  claim every id, one in old @baskets {
    identical(@baskets[id].body, after_tick(one.body, id, old @hand, heft, @contacts))
  }

  // Whatever the porter does, a basket that isn't in contact with anything flies freely.
  claim every id, one in old @baskets {
    if laws.is_clear(before, bearing.first_basket_index + id) {
      identical(@baskets[id].body, laws.flown(one.body))
    }
  }

  claim every contact in @contacts {
    laws.is_real(contact, before) and laws.is_unglued(contact, before)
  }

  claim laws.are_all_found(@contacts, before, before.size)
  claim @has_fresh_footings()

  proof if @hand is some(hold) { basket.still_has_weight(@baskets[hold.id], heft) }

  var bodies = @braced_bodies(heft)
  contacts = physics.step(edit bodies, @contacts)
  if edit @finger is some(tip) { tip.body = bodies[bearing.finger_index] }
  footings = bearing.footings(bodies, contacts, @gripped())
  @contacts = contacts
  if @hand is some(hold) {
    bodies[bearing.first_basket_index + hold.id].unbrace(@baskets[hold.id].body)
  }

  for id in 0..@baskets.size {
    (footing, seat) = footings[id]
    @baskets[id] = Basket {
      ..@baskets[id],
      body: bodies[bearing.first_basket_index + id],
      footing,
      seat,
    }
  }
}

fn Yard.bodies(self) -> List<Body> { bearing.line_up(@porter.head(), @finger?.body, @baskets) }

fn Yard.burden(self) -> F64 { bearing.weight_on_head(@contacts) }

fn Yard.gripped(self) -> List<Size> { [@hoist.slung, @hand?.id].filter_map(id => id) }

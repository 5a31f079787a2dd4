// An errand as the yard sees it, from Send through the gusts to its end.
part of yard

pub fn Yard.can_send(self) -> Bool { @count(:stacked) > 0 and @is_idle() }

pub fn Yard.send(edit self, weather: Weather) {
  claim identical(@baskets, old @baskets) and @porter.moves_like(old @porter)

  spec is_ready = old @errand is none
    and old @hoist.orders.is_empty()
    and (old @places()).has(:stacked)
    and every place in old @places() { place is :stacked | :grounded }
  claim if is_ready {
    identical(@errand, some(Errand {
      weather,
      cart: @porter.x + 10.0,
      cargo: @tower_loads(),
      unsold: @tower_serials(),
    }))
  } else {
    identical(self, old self)
  }

  if not @can_send() { return }
  proof if @hand is some(hold) { each_place_is_earned(self, hold.id) }
  proof if @hoist.slung is some(id) { each_place_is_earned(self, id) }
  trip = Errand(weather, @porter, @tower_loads(), @tower_serials())
  @porter.set_off_for(trip.cart)
  (@errand, @outcome) = (trip, none)
}

pub fn Yard.wind(self) -> F64 {
  claim if @errand is some(trip) { result == trip.wind() } else { result == 0.0 }

  @errand?.wind() else 0.0
}

fn Yard.blow(edit self, newtons: F64) {
  claim identical(self, Yard { ..old self, baskets: @baskets })
    and @baskets.size == old @baskets.size
  claim every id, one in old @baskets {
    identical(@baskets[id], Basket { ..one, body: laws.blown(one.body, newtons) })
  }

  if newtons == 0.0 { return }
  for edit one in @baskets {
    one.body.velocity.x += newtons * tick * one.body.inverse_mass
  }
}

fn Yard.mind_errand(edit self) {
  claim identical(self, Yard { ..old self, porter: @porter, errand: @errand, outcome: @outcome })
  claim @porter.moves_like(old @porter)
  claim if old @errand is some(trip) { @has_carried_on(trip) } else { identical(self, old self) }
  claim identical(
    @porter.home,
    if old @is_on_errand() and not @is_on_errand() { @porter.x } else { old @porter.home },
  )

  proof the_tally_adds_up(self)
  var trip = @errand else return
  trip.advance(@porter)
  ending = trip.ending(@count(:grounded) < @baskets.size)
  @errand = trip
  if ending is some(how) { @end_errand(how) }
}

fn Yard.end_errand(edit self, ending: Ending) {
  trip = @errand else return
  @porter.settle_here()
  (@errand, @outcome) = (none, Outcome { errand: trip, ending })
}

// Same again: what to ask of the rope, to load the last errand's tower in a yard that may have
// spilled baskets in it.
part of yard

// A basket whose middle is below this can't get onto his head, however he crouches.
const lowest_head = porter.height - porter.deepest_crouch

// The tallest pile falls 3 m, and it takes him a meter to pull up from a run.
const safe_distance = 4.0

pub fn Yard.can_load_again(self) -> Bool { @orders_again() is not none }

// Orders the whole of the tower that he last set off with, or else does nothing.
pub fn Yard.load_again(edit self) {
  // It only puts baskets on order, as loading does, so it neither sends him nor earns anything.
  claim identical(self, Yard { ..old self, hoist: @hoist, provocations: @provocations })
  claim identical(@hoist, Hoist { ..old @hoist, orders: @hoist.orders })

  spec is_ready = old @hoist.orders.is_empty()
    and old @errand is none
    and (every place in old @places() { place == :grounded })
    and every one in old @baskets { not looms_over(one, old @porter) }
  claim if is_ready and @outcome is some(last) and old @has_room_for(last.errand.cargo) {
    @has_on_order(last.errand.cargo)
  } else {
    identical(self, old self)
  }

  @hoist.orders = @orders_again() else return
  @provocations += 1
}

// Each of the loads can have a new basket within the eleven, or else a grounded one.
spec fn Yard.has_room_for(self, loads: [Load]) -> Bool {
  @baskets.size + loads.size - stand_ins(loads, @spares()) <= 11
}

// The orders are for just these loads, in turn, and none is for the same basket as another.
spec fn Yard.has_on_order(self, loads: [Load]) -> Bool {
  @hoist.orders.size == loads.size and every at, order in @hoist.orders {
    match order {
      :fresh(load) => load == loads[at]
      :fetch(id) => id < @baskets.size
        and @baskets[id].load == loads[at]
        and @places()[id] == :grounded
        and every earlier in 0..at { @hoist.orders[earlier] != :fetch(id) }
    }
  }
}

fn Yard.orders_again(self) -> List<Order>? {
  last = try @outcome
  if @count(:stacked) > 0 or not @is_idle() { return none }
  if @baskets.any(one => looms_over(one, @porter)) { return none }
  orders_for(last.errand.cargo, @spares(), @room())
}

// The grounded baskets. The highest come first, so that fetching one doesn't bring down a pile.
fn Yard.spares(self) -> List<Spare> {
  claim result.size == @count(:grounded)
  claim every spare in result {
    spare.id < @baskets.size
      and @places()[spare.id] == :grounded
      and @baskets[spare.id].load == spare.load
  }

  claim result.all_distinct(spare => spare.id)

  @ids_in(:grounded)
    .sorted_by(id => -@baskets[id].body.position.y)
    .map(id => Spare { id, load: @baskets[id].load })
}

// Whether a basket could fall on a new tower, or be in its way as he strolls home. Standing still
// doesn't make it safe, since fetching any basket of a pile may bring the rest down.
fn looms_over(one: Basket, man: Porter) -> Bool {
  spot = one.body.position
  spot.y > lowest_head and min((spot.x - man.x).abs(), (spot.x - man.home).abs()) < safe_distance
}

// A grounded basket, which can stand in for a new one of its load.
data Spare { id: Size, load: Load }

// An order for each load, or none if they can't all be had. There's `room` for so many new
// baskets, and spares make up the rest. Of two with the same load, the earlier is used first.
fn orders_for(loads: [Load], spares: [Spare], room: Int) -> List<Order>? {
  proved require room >= 0 and spares.all_distinct(spare => spare.id)
  claim (result is not none) == (loads.size <= room + stand_ins(loads, spares))
  claim if result is some(orders) {
    orders.size == loads.size
      and (every at, order in orders { brings(order, loads[at], spares) })
      and orders.count(order => order is :fresh(_)) == min(loads.size, room)
      and fetches_none_twice(orders)
  }

  var orders = List<Order>(), unused = spares.list(), shortfall = loads.size - room
  for done, load in loads {
    invariant orders.size == done and every at, order in orders { brings(order, loads[at], spares) }
    invariant every spare in unused { spares.has(spare) }
    invariant unused.all_distinct(spare => spare.id) and fetches_none_twice(orders)
    invariant every spare in unused { not orders.has(:fetch(spare.id)) }

    invariant shortfall == loads.size - room - (done - orders.count(order => order is :fresh(_)))
    invariant shortfall
      == max(loads.size - room - stand_ins(loads[..done], spares), min(loads.size - room, 0))
    invariant every kind: Load {
      shortfall <= 0
        or unused.count(spare => spare.load == kind)
          == spares.count(spare => spare.load == kind) - pairs(kind, loads[..done], spares)
    }

    proof one_more_load(loads, done, spares)
    if shortfall > 0 and unused.find_where(spare => spare.load == load) is some(found) {
      orders.push(:fetch(unused.remove(found).id))
      shortfall -= 1
    } else {
      orders.push(:fresh(load))
    }
  }

  if shortfall > 0 { none } else { orders }
}

spec fn brings(order: Order, load: Load, spares: [Spare]) -> Bool {
  match order {
    :fresh(new) => new == load
    :fetch(id) => spares.has(Spare { id, load })
  }
}

spec fn fetches_none_twice(orders: [Order]) -> Bool {
  every at, order in orders {
    order is :fresh(_) or every earlier in 0..at { orders[earlier] != order }
  }
}

// How many of the loads there's a spare for.
spec fn stand_ins(loads: [Load], spares: [Spare]) -> Int {
  pairs(:bread, loads, spares) + pairs(:melons, loads, spares) + pairs(:feathers, loads, spares)
}

spec fn pairs(kind: Load, loads: [Load], spares: [Spare]) -> Int {
  min(loads.count(load => load == kind), spares.count(spare => spare.load == kind))
}

// The next load adds a pair just if a spare of its kind is left over.
proof fn one_more_load(loads: [Load], done: Int, spares: [Spare]) {
  require 0 <= done < loads.size

  spec next = loads[done]
  spec gain = Int(pairs(next, loads[..done], spares) < spares.count(spare => spare.load == next))
  claim every kind: Load {
    pairs(kind, loads[..done + 1], spares)
      == pairs(kind, loads[..done], spares) + (if kind == next { gain } else { 0 })
  }

  claim stand_ins(loads[..done + 1], spares) == stand_ins(loads[..done], spares) + gain
}

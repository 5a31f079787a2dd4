// What to ask of the rope, to load a tower again in a yard that may have spilled baskets in it.
import ./basket { Basket, Load }
import ./porter { Porter }
import ./yard { Order }

// A basket whose middle is below this can't get onto his head, however he crouches.
const lowest_head = porter.height - porter.deepest_crouch

// The tallest pile falls 3 m, and it takes him a meter to pull up from a run.
const safe_distance = 4.0

// Whether a basket could fall on a new tower, or be in its way as he strolls home. Standing still
// doesn't make it safe, since fetching any basket of a pile may bring the rest down.
pub fn looms_over(one: Basket, man: Porter) -> Bool {
  spot = one.body.position
  spot.y > lowest_head and min((spot.x - man.x).abs(), (spot.x - man.home).abs()) < safe_distance
}

// A grounded basket, which can stand in for a new one of its load.
pub data Spare { id: Size, load: Load }

// An order for each load, or none if they can't all be had. There's `room` for so many new
// baskets, and spares make up the rest. Of two with the same load, the earlier is used first.
pub fn orders_for(loads: [Load], spares: [Spare], room: Int) -> List<Order>? {
  proved require room >= 0 and spares.all_distinct(spare => spare.id)
  claim (result is not none) == (loads.size <= room + stand_ins(loads, spares))
  claim if result is some(orders) {
    orders.size == loads.size
      and (every at, order in orders { brings(order, loads[at], spares) })
      and orders.count(order => order is :fresh(_)) == min(loads.size, room)
      and fetches_none_twice(orders)
  }

  var orders = List<Order>(), unused = spares.list(), shortfall = loads.size - room
  for done, load in loads {
    invariant orders.size == done and every at, order in orders { brings(order, loads[at], spares) }
    invariant every spare in unused { spares.has(spare) }
    invariant unused.all_distinct(spare => spare.id) and fetches_none_twice(orders)
    invariant every spare in unused { not orders.has(:fetch(spare.id)) }

    invariant shortfall == loads.size - room - (done - orders.count(order => order is :fresh(_)))
    invariant shortfall
      == max(loads.size - room - stand_ins(loads[..done], spares), min(loads.size - room, 0))
    invariant every kind: Load {
      shortfall <= 0
        or unused.count(spare => spare.load == kind)
          == spares.count(spare => spare.load == kind) - pairs(kind, loads[..done], spares)
    }

    proof one_more_load(loads, done, spares)
    if shortfall > 0 and unused.find_where(spare => spare.load == load) is some(found) {
      orders.push(:fetch(unused.remove(found).id))
      shortfall -= 1
    } else {
      orders.push(:fresh(load))
    }
  }

  if shortfall > 0 { none } else { orders }
}

spec fn brings(order: Order, load: Load, spares: [Spare]) -> Bool {
  match order {
    :fresh(new) => new == load
    :fetch(id) => spares.has(Spare { id, load })
  }
}

spec fn fetches_none_twice(orders: [Order]) -> Bool {
  every at, order in orders {
    order is :fresh(_) or every earlier in 0..at { orders[earlier] != order }
  }
}

// How many of the loads there's a spare for.
pub spec fn stand_ins(loads: [Load], spares: [Spare]) -> Int {
  pairs(:bread, loads, spares) + pairs(:melons, loads, spares) + pairs(:feathers, loads, spares)
}

spec fn pairs(kind: Load, loads: [Load], spares: [Spare]) -> Int {
  min(loads.count(load => load == kind), spares.count(spare => spare.load == kind))
}

// The next load adds a pair just if a spare of its kind is left over.
proof fn one_more_load(loads: [Load], done: Int, spares: [Spare]) {
  require 0 <= done < loads.size

  spec next = loads[done]
  spec gain = Int(pairs(next, loads[..done], spares) < spares.count(spare => spare.load == next))
  claim every kind: Load {
    pairs(kind, loads[..done + 1], spares)
      == pairs(kind, loads[..done], spares) + (if kind == next { gain } else { 0 })
  }

  claim stand_ins(loads[..done + 1], spares) == stand_ins(loads[..done], spares) + gain
}

// What to ask of the rope, to load a tower again in a yard that may have spilled baskets in it.
import ./basket { Basket, Load }
import ./hoist { Order }
import ./porter { Porter }

// A basket whose middle is below this can't get onto his head, however he crouches.
const lowest_head = porter.height - porter.deepest_crouch

// One that's higher is harmless if it's slower than this, and at least this far to his side.
const still_speed = 0.01
const elbow_room = 0.6

// Whether a basket could fall on a new tower, or be in its way. A pile counts as grounded from when
// its base lands, though its top may still be coming down.
pub fn looms_over(one: Basket, man: Porter) -> Bool {
  one.body.position.y > lowest_head
    and (one.body.velocity.length() > still_speed
      or (one.body.position.x - man.x).abs() < elbow_room)
}

// A grounded basket, which can stand in for a new one of its load.
pub data Spare { id: Size, load: Load }

// An order for each load, or none if they can't all be had. There's `room` for so many new
// baskets, and spares make up the rest. Of two with the same load, the earlier is used first.
pub fn orders_for(loads: [Load], spares: [Spare], room: Int) -> List<Order>? {
  var orders = List<Order>(), unused = spares.list(), shortfall = loads.size - room
  for load in loads {
    if shortfall > 0 and unused.find_where(spare => spare.load == load) is some(at) {
      orders.push(:fetch(unused.remove(at).id))
      shortfall -= 1
    } else {
      orders.push(:fresh(load))
    }
  }

  if shortfall > 0 { none } else { orders }
}

// The rope that brings baskets to the top of the tower, one at a time, and drops them there. At
// the end of an errand, it takes them off to the cart.
import vectors { vec2 }
import ./body { Body, Vector, limited }
import ./basket { Basket, Load }

// The rope is out of sight once it's wound up to here.
pub const loft_height = 7.0

// How far a basket falls once it's let go.
const drop_height = 0.08

pub type Order = fresh(Load) | fetch(Size)

pub data Hoist {
  orders: List<Order> = [],
  // The id of the basket that's on the rope.
  slung: Size? = none,
  hook: Vector = vec2(0.0, loft_height),
}

pub fn Hoist.fresh_orders(self) -> Size { @orders.count(order => order is :fresh(_)) }

pub fn Hoist.wind_up(edit self, seconds: F64) {
  @hook.y = min(@hook.y + 22.0 * seconds, loft_height)
}

pub fn Hoist.is_wound_up(self) -> Bool { @hook.y >= loft_height }

// Where to let go over `summit`, the highest thing that the porter carries. It errs toward his
// head, which straightens a crooked tower.
pub fn drop_point(summit: Body, head: Body) -> Vector {
  var top = summit.position.y
  for corner in summit.corners() { top = max(top, corner.y) }

  x = summit.position.x + limited(head.position.x - summit.position.x, 0.03)
  vec2(x, top + basket.shape.half_height + drop_height)
}

// Where to let go of a basket so that it misses the tower.
pub fn beside(head: Body) -> Vector { head.position + vec2(1.0, 0.0) }

// Where to pull a basket that's bound for the cart's bed or the ground. It rises until it's over
// that.
pub fn over_and_down(cargo: Body, rest: Vector) -> Vector {
  if (cargo.position.x - rest.x).abs() < 0.02 {
    rest
  } else {
    vec2(rest.x, max(cargo.position.y, rest.y) + 0.06)
  }
}

pub fn has_arrived(cargo: Basket, goal: Vector) -> Bool {
  (cargo.body.position - goal).length() < 0.015 and cargo.tilt().abs() < 0.02
}

// How near each joint of the tower is to tipping. There's a joint under every stacked basket.
import ./basket { Basket, Seat, footings_of }
import ./body { Vector, gravity, origin }
import ./places { bears_on, place_of }
import ./tipping

pub data Joint {
  // The id of the basket that's just above the joint.
  basket: Size,
  seat: Seat,
  // All the weight above the joint, and its center.
  kilos: Int,
  center: Vector,
  // Where along x that center is heading. If this is past an end of the seat, the weight will
  // topple unless the seat is moved under it.
  heading: F64,
  // How much farther the weight could lean, in hundredths of a degree.
  spare: Int,
}

pub fn Joint.is_tipping(self) -> Bool { @spare < 0 }
pub fn Joint.degrees(self) -> F64 { F64(@spare) / 100.0 }
pub fn Joint.height(self) -> F64 { height_above(@seat, @center) }

// How much farther to the right the weight is going.
pub fn Joint.swing(self) -> F64 { @heading - @center.x }

// How far from the middle of the seat the weight is heading, to the right.
pub fn Joint.stray(self) -> F64 { @heading - @seat.middle().x }

// This runs from 0 when the weight is heading for the middle of the seat, to 1 at either end.
pub fn Joint.peril(self) -> F64 { min(@stray().abs() / max(@seat.half_width(), 0.001), 1.0) }

// The least height keeps a basket that's sliding over an edge from causing a division by zero.
fn height_above(seat: Seat, center: Vector) -> F64 { max(center.y - seat.middle().y, 0.05) }

pub fn all(baskets: [Basket]) -> List<Joint> {
  claim every joint in result {
    is_stacked(baskets, joint.basket) and identical(joint, under(baskets, joint.basket))
  }

  claim every id in 0..baskets.size {
    if is_stacked(baskets, id) {
      any joint in result { joint.basket == id }
    }
  }

  footings = footings_of(baskets)
  var found = List<Joint>()
  for id in 0..baskets.size {
    if place_of(footings, id) == :stacked { found.push(under(baskets, id)) }
  }

  found
}

pub fn weakest(baskets: [Basket]) -> Joint? {
  claim if result is some(joint) {
    is_stacked(baskets, joint.basket) and identical(joint, under(baskets, joint.basket))
  }

  claim every id in 0..baskets.size {
    if is_stacked(baskets, id) {
      result is some(joint) and joint.spare <= under(baskets, id).spare
    }
  }

  // The spare that it's chosen by is worked out from every basket that's above the joint.
  claim every id in 0..baskets.size {
    if is_stacked(baskets, id) {
      result is some(joint)
        and joint.basket < baskets.size
        and spare_under(baskets, joint.basket) <= spare_under(baskets, id)
    }
  }

  // The porter never tends a safe joint while another is going over.
  claim if all(baskets).any(joint => joint.is_tipping()) {
    result is some(joint) and joint.is_tipping()
  }

  all(baskets).min_by(joint => joint.spare)
}

spec fn is_stacked(baskets: [Basket], id: Size) -> Bool {
  id < baskets.size and place_of(footings_of(baskets), id) == :stacked
}

spec fn spare_under(baskets: [Basket], id: Size) -> Int {
  require id < baskets.size

  tipping.spare(baskets[id].seat, pile_on(baskets, id))
}

spec fn pile_on(baskets: [Basket], id: Size) -> [Basket] {
  resting_on(baskets, id).map(above => baskets[above])
}

fn under(baskets: [Basket], id: Size) -> Joint {
  require id < baskets.size
  claim result.basket == id
  claim result.kilos == resting_on(baskets, id).sum(above => Int(baskets[above].load.kilos))
  claim identical(result.seat, baskets[id].seat)
  claim identical(result.center, tipping.center(pile_on(baskets, id)))
  claim identical(result.heading, tipping.heading(baskets[id].seat, pile_on(baskets, id)))
  claim result.spare == spare_under(baskets, id)

  judge(id, baskets[id].seat, resting_on(baskets, id).map(above => baskets[above]))
}

// The ids of a basket and of all those that weigh on it, each given once.
pub fn resting_on(baskets: [Basket], id: Size) -> List<Size> {
  claim result.size <= baskets.size
  claim every above in result { above < baskets.size }
  claim every above in 0..baskets.size {
    result.has(above) == bears_on(footings_of(baskets), above, id)
  }

  claim every at in 1..result.size { result[at - 1] < result[at] }

  footings = footings_of(baskets)
  var found = List<Size>()
  for above in 0..baskets.size {
    if bears_on(footings, above, id) { found.push(above) }
  }

  found
}

fn judge(id: Size, seat: Seat, pile: [Basket]) -> Joint {
  claim result.basket == id
  claim result.kilos == pile.sum(basket => Int(basket.load.kilos))
  claim identical(result.center, tipping.center(pile))
  claim identical(result.heading, tipping.heading(seat, pile))
  claim result.spare == tipping.spare(seat, pile)

  kilos = pile.sum(basket => Int(basket.load.kilos))
  var center = origin
  for basket in pile {
    center += basket.body.position * (F64(basket.load.kilos) / F64(kilos))
  }

  height = height_above(seat, center)
  heading = center.x + predict_swing(seat, pile, F64(kilos), height)
  room = min(heading - seat.left.x, seat.right.x - heading)
  spare = (room.atan2(height).to_degrees() * 100.0).floor().to_int_clamped(-9000, 9000)
  Joint { basket: id, seat, kilos, center, heading, spare }
}

// How much farther the pile's motion will carry its center. The pile is taken for an upside-down
// pendulum that stands on the seat, with its center `height` above that.
fn predict_swing(seat: Seat, pile: [Basket], pile_mass: F64, height: F64) -> F64 {
  claim identical(result, tipping.swing(seat, pile, pile_mass, height))

  var momentum = 0.0, inertia = 0.0
  for at, basket in pile {
    invariant identical(momentum, tipping.angular_momentum(seat, pile[..at]))
    invariant identical(inertia, tipping.inertia(seat, pile[..at]))

    (mass, own_inertia) = (F64(basket.load.kilos), 1.0 / basket.body.inverse_inertia)
    arm = basket.body.position - seat.middle()
    momentum += mass * arm.cross(basket.body.velocity - seat.velocity)
      + own_inertia * basket.body.spin
    inertia += mass * arm.length_squared() + own_inertia
  }

  (turning_rate, falling_rate) =
    (momentum / inertia, (pile_mass * gravity * height / inertia).sqrt())
  -turning_rate * height / falling_rate
}

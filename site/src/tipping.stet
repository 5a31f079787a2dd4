// What "nearest to tipping" means, which joints.stet is proved to follow. Nothing here runs. The
// sums are written out again, so that one slip can't change both. A pile is all that's above a
// seat.
import vectors { vec2 }
import ./basket { Basket, Seat }
import ./body { Vector, gravity }

// The angle from where the weight is heading to the nearer end of the seat, in hundredths of a
// degree.
pub spec fn spare(seat: Seat, pile: [Basket]) -> Int {
  room = min(heading(seat, pile) - seat.left.x, seat.right.x - heading(seat, pile))
  (room.atan2(height(seat, pile)).to_degrees() * 100.0).floor().to_int_clamped(-9000, 9000)
}

// Where the seat's middle would have to be for the pile, as an upside-down pendulum, to come to
// rest above it.
pub spec fn heading(seat: Seat, pile: [Basket]) -> F64 {
  center(pile).x + swing(seat, pile, mass(pile), height(seat, pile))
}

// The speed of the pile's center, over the rate at which the pile falls.
pub spec fn swing(seat: Seat, pile: [Basket], kilos: F64, meters_up: F64) -> F64 {
  speed = -(angular_momentum(seat, pile) / inertia(seat, pile)) * meters_up
  speed / (kilos * gravity * meters_up / inertia(seat, pile)).sqrt()
}

pub spec fn center(pile: [Basket]) -> Vector {
  vec2(
    pile.sum(one => one.body.position.x * (F64(one.load.kilos) / mass(pile))),
    pile.sum(one => one.body.position.y * (F64(one.load.kilos) / mass(pile))),
  )
}

// Each basket adds its motion around the seat, and its own spin.
pub spec fn angular_momentum(seat: Seat, pile: [Basket]) -> F64 {
  pile.sum(
    one => F64(one.load.kilos) * arm(seat, one).cross(one.body.velocity - seat.velocity)
      + 1.0 / one.body.inverse_inertia * one.body.spin
  )
}

pub spec fn inertia(seat: Seat, pile: [Basket]) -> F64 {
  pile.sum(
    one => F64(one.load.kilos) * arm(seat, one).length_squared() + 1.0 / one.body.inverse_inertia
  )
}

spec fn mass(pile: [Basket]) -> F64 { F64(pile.sum(one => Int(one.load.kilos))) }
spec fn height(seat: Seat, pile: [Basket]) -> F64 { max(center(pile).y - pivot(seat).y, 0.05) }
spec fn arm(seat: Seat, one: Basket) -> Vector { one.body.position - pivot(seat) }
spec fn pivot(seat: Seat) -> Vector { (seat.left + seat.right) / 2.0 }

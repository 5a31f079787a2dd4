// A basket, what it's loaded with, and what it's sitting on.
import math { pi, tau }
import vectors { vec2 }
import ./body { Body, Shape, Vector, gravity, limited, origin, rotated, shortened }
import ./places { Footing }

pub const shape = Shape { half_base: 0.18, half_top: 0.24, half_height: 0.135 }

pub table Load | label: Str | kilos: u8 | price: u8 {
  bread        | "Bread"    | 4         | 2
  melons       | "Melons"   | 8         | 1
  feathers     | "Feathers" | 2         | 3
}

// The hand and the rope draw a basket briskly enough to keep up with a pointer. They pull it at up
// to 14 times gravity, in m/s², which brings it to its top speed, in m/s, in a tenth of a second.
const hardest_pull = 140.0
const top_speed = 12.0

// So as not to overshoot, its speed is only this many times the way that's left, and its spin this
// many times its tilt. Each of those is then halved in about a twentieth of a second.
const closing_rate = 16.0
const righting_rate = 14.0

// In a tenth of a second this twist, in rad/s², gives even an upturned basket nearly that spin.
const hardest_twist = 400.0

// No pile is over this many times as heavy as its bottom basket, since eleven of the heaviest load
// weigh 88 kg, and the lightest weighs 2. Only the proofs need a bound, and no code keeps to it.
pub const greatest_heft = 44.0

// The stretch of rim, head or ground that's under a basket, and how fast that's moving.
pub data Seat { left: Vector = origin, right: Vector = origin, velocity: Vector = origin }

pub fn Seat.middle(self) -> Vector { (@left + @right) / 2.0 }
pub fn Seat.half_width(self) -> F64 { (@right.x - @left.x) / 2.0 }

pub data Basket {
  load: Load,
  body: Body,
  footing: Footing = Footing { on: :air, level: 0 },
  seat: Seat = Seat {},
  // The yard gives each basket its own, which outlasts any sale, as an id doesn't (see sale.stet).
  serial: Int = 0,
}

pub fn Basket.new(load: Load, position: Vector) -> Basket {
  Basket { load, body: Body.loose(shape, position, F64(load.kilos)) }
}

pub spec fn Basket.is_true_to_load(self) -> Bool {
  identical(@body.inverse_mass, 1.0 / F64(@load.kilos))
    and @body.friction <= 0.9
    and @body.friction >= 0.0
}

// Gravity leaves out a body that no push can move, and bracing a basket doesn't go so far.
pub proof fn still_has_weight(one: Basket, heft: F64) {
  require one.is_true_to_load(), 1.0 <= heft <= greatest_heft
  claim 0.125 <= one.body.inverse_mass <= 0.5
  claim one.body.inverse_mass / heft > 0.0
}

// How far `point` is outside the box around the basket. It's zero inside.
pub fn Basket.distance_to(self, point: Vector) -> F64 {
  local = rotated(point - @body.position, -@body.angle)
  (local.abs() - vec2(shape.half_top, shape.half_height)).max(origin).length()
}

// Its angle from upright, however many times it has rolled over.
pub fn Basket.tilt(self) -> F64 { (@body.angle + pi).floor_mod(tau) - pi }

// Whether it has rolled past the corner of its base, beyond which it can't rock back.
pub fn Basket.is_overturned(self) -> Bool {
  @tilt().abs() > shape.half_base.atan2(shape.half_height)
}

// Pulls a held basket toward a goal that may be moving, and turns it upright. With its riders, it
// weighs `heft` times as much as it does alone, and it has to be braced by as much for the tick.
pub fn Basket.draw_toward(
  edit self,
  goal: Vector,
  goal_velocity: Vector,
  seconds: F64,
  heft: F64 = 1.0,
) {
  // The riders' weight is held up, and the tug is stronger by just that much. So it can't press
  // down on the porter any harder for having them.
  riders_share = 1.0 - 1.0 / heft
  hardest = hardest_pull / heft + gravity * riders_share

  // It goes slowly enough to be stopped at the goal, riders and all.
  way = goal - @body.position
  fastest = min((2.0 * hardest * way.length()).sqrt() / (1.0 + riders_share), top_speed)
  @body.steer(goal_velocity + shortened(way * closing_rate, fastest), hardest, seconds)
  @body.velocity.y += gravity * riders_share * seconds
  @body.spin += limited(-righting_rate * @tilt() - @body.spin, hardest_twist * seconds)
}

pub fn footings_of(baskets: [Basket]) -> List<Footing> { baskets.map(basket => basket.footing) }

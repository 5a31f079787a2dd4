// A basket, what it's loaded with, and what it's sitting on.
import math { pi, tau }
import vectors { vec2 }
import ./body { Body, Shape, Vector, gravity, limited, origin, rotated, shortened }
import ./places { Footing }

pub const shape = Shape { half_base: 0.18, half_top: 0.24, half_height: 0.135 }

pub table Load | label: Str | kilos: u8 | price: u8 {
  bread        | "Bread"    | 4         | 2
  melons       | "Melons"   | 8         | 1
  feathers     | "Feathers" | 2         | 3
}

// The stretch of rim, head or ground that's under a basket, and how fast that's moving.
pub data Seat { left: Vector = origin, right: Vector = origin, velocity: Vector = origin }

pub fn Seat.middle(self) -> Vector { (@left + @right) / 2.0 }
pub fn Seat.half_width(self) -> F64 { (@right.x - @left.x) / 2.0 }

pub data Basket {
  load: Load,
  body: Body,
  footing: Footing = Footing { on: :air, level: 0 },
  seat: Seat = Seat {},
}

pub fn Basket.new(load: Load, position: Vector) -> Basket {
  Basket { load, body: Body.loose(shape, position, F64(load.kilos)) }
}

pub spec fn Basket.is_true_to_load(self) -> Bool {
  identical(@body.inverse_mass, 1.0 / F64(@load.kilos))
    and @body.friction <= 0.9
    and @body.friction >= 0.0
}

// Gravity leaves out a body that no push can move, and bracing a basket doesn't go so far.
pub proof fn still_has_weight(one: Basket, heft: F64) {
  require one.is_true_to_load(), 1.0 <= heft <= 44.0
  claim 0.125 <= one.body.inverse_mass <= 0.5
  claim one.body.inverse_mass / heft > 0.0
}

// How far `point` is outside the box around the basket. It's zero inside.
pub fn Basket.distance_to(self, point: Vector) -> F64 {
  local = rotated(point - @body.position, -@body.angle)
  (local.abs() - vec2(shape.half_top, shape.half_height)).max(origin).length()
}

// Its angle from upright, however many times it has rolled over.
pub fn Basket.tilt(self) -> F64 { (@body.angle + pi).floor_mod(tau) - pi }

// Whether it has rolled past the corner of its base, beyond which it can't rock back.
pub fn Basket.is_overturned(self) -> Bool {
  @tilt().abs() > shape.half_base.atan2(shape.half_height)
}

// Pulls a held basket toward a goal that may be moving, and turns it upright. With its riders, it
// weighs `heft` times as much as it does alone, and it has to be braced by as much for the tick.
pub fn Basket.draw_toward(
  edit self,
  goal: Vector,
  goal_velocity: Vector,
  seconds: F64,
  heft: F64 = 1.0,
) {
  // The riders' weight is held up, and the tug is stronger by just that much. So it can't press
  // down on the porter any harder for having them.
  riders_share = 1.0 - 1.0 / heft
  hardest = 140.0 / heft + gravity * riders_share

  // It goes slowly enough to be stopped at the goal, riders and all.
  way = goal - @body.position
  fastest = min((2.0 * hardest * way.length()).sqrt() / (1.0 + riders_share), 12.0)
  @body.steer(goal_velocity + shortened(way * 16.0, fastest), hardest, seconds)
  @body.velocity.y += gravity * riders_share * seconds
  @body.spin += limited(-14.0 * @tilt() - @body.spin, 400.0 * seconds)
}

pub fn footings_of(baskets: [Basket]) -> List<Footing> { baskets.map(basket => basket.footing) }

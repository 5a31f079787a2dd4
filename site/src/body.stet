// A rigid body in the plane. Units are meters, kilograms, seconds and radians. The y axis points
// up, and angles run counterclockwise.
import vectors { Vec2, vec2 }

pub type Vector = Vec2<F64>

pub const gravity = 9.81
pub const origin: Vector = vec2(0.0, 0.0)

// A trapezoid, centered on its body's position.
pub data Shape { half_base: F64, half_top: F64, half_height: F64 }

pub data Body {
  shape: Shape,
  position: Vector,
  angle: F64 = 0.0,
  velocity: Vector = origin,
  spin: F64 = 0.0,
  // These two are zero for a body that no push can move.
  inverse_mass: F64 = 0.0,
  inverse_inertia: F64 = 0.0,
  friction: F64 = 0.9,
  // A body that isn't solid passes in front of the others.
  is_solid: Bool = true,
}

pub fn Body.loose(shape: Shape, position: Vector, mass: F64) -> Body {
  half_width = (shape.half_base + shape.half_top) / 2.0
  inertia = mass * (half_width * half_width + shape.half_height * shape.half_height) / 3.0
  Body { shape, position, inverse_mass: 1.0 / mass, inverse_inertia: 1.0 / inertia }
}

pub fn rotated(arm: Vector, angle: F64) -> Vector { arm.rotate(vec2(angle.cos(), angle.sin())) }

// How far the farthest corner is from the center.
pub fn Shape.reach(self) -> F64 { vec2(max(@half_base, @half_top), @half_height).length() }

// The corners run counterclockwise, from the left end of the base.
pub fn Body.corners(self) -> [Vector; 4] {
  across = vec2(@angle.cos(), @angle.sin())
  up = across.perpendicular() * @shape.half_height
  (base, top) = (across * @shape.half_base, across * @shape.half_top)
  [@position - up - base, @position - up + base, @position + up + top, @position + up - top]
}

// The velocity of the point that's `arm` away from the center.
pub fn Body.velocity_at(self, arm: Vector) -> Vector { @velocity + arm.perpendicular() * @spin }

pub fn Body.push(edit self, impulse: Vector, arm: Vector) {
  @velocity += impulse * @inverse_mass
  @spin += arm.cross(impulse) * @inverse_inertia
}

// The same body, but so many times harder to push or to turn.
pub fn Body.braced(self, times: F64) -> Body {
  Body { ..self, inverse_mass: @inverse_mass / times, inverse_inertia: @inverse_inertia / times }
}

pub fn Body.unbrace(edit self, original: Body) {
  (@inverse_mass, @inverse_inertia) = (original.inverse_mass, original.inverse_inertia)
}

// How much speed a unit impulse along `direction` gives to the point at which it's applied.
pub fn Body.give(self, direction: Vector, arm: Vector) -> F64 {
  leverage = arm.cross(direction)
  @inverse_mass + leverage * leverage * @inverse_inertia
}

// The nearest value to `value` that's within `limit` of zero.
pub fn limited(value: F64, limit: F64) -> F64 {
  if value > limit { limit } else if value < -limit { -limit } else { value }
}

pub fn shortened(vector: Vector, longest: F64) -> Vector {
  if vector.length() > longest { vector * (longest / vector.length()) } else { vector }
}

// Holds a body up, and urges it toward a velocity by no more than `hardest`, in m/s².
pub fn Body.steer(edit self, wanted: Vector, hardest: F64, seconds: F64) {
  @velocity += shortened(wanted - @velocity, hardest * seconds)
  @velocity.y += gravity * seconds
}

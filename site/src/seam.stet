// The line that's drawn through a joint. It lies along whichever face bears the other body, so it
// passes between the two even while one rocks on a corner.
import vectors { vec2 }
import ./body { Vector }
import ./joints { Joint }
import ./touch
import ./yard { Yard }

// This is in meters.
pub const half_line = 0.62

// `along` is a meter long, and points to the right.
pub data Seam { middle: Vector, along: Vector }

pub fn Seam.left_end(self) -> Vector { @middle - @along * half_line }
pub fn Seam.right_end(self) -> Vector { @middle + @along * half_line }

pub fn Seam.new(scene: Yard, joint: Joint) -> Seam {
  upper = scene.baskets[joint.basket]
  lower = if upper.footing.on is :basket(id) { scene.baskets[id].body } else { scene.porter.head() }

  (point, normal) = touch.divide(lower, upper.body)
  along = vec2(normal.y, -normal.x) * 1.0.copysign(normal.y)
  Seam { middle: point + along * (joint.seat.middle() - point).dot(along), along }
}

// Where the person's hand wants its basket. A pointer puts that anywhere at once. The keys move in
// steps, each of which would be a jerk, so the hand glides along the way that they've laid out.
import vectors { vec2 }
import ./body { Body, Vector, limited, origin }
import ./physics { tick }

// The most that a glide speeds up or slows down, in m/s². A pile tips more easily the taller it is,
// so across, this is divided by the number of riders.
const hardest_glide = 2.5

// Wicker is so springy that even gentle presses could rock a tall pile over, if they kept time with
// it. So the hand adds nothing to a sway that's this fast, in m/s for each rider.
const fastest_sway = 0.009

// It turns a corner once it's this near, and this slow.
const corner_reach = 0.02
const corner_speed = 0.1

pub data Hold {
  id: Size,
  goal: Vector,
  // Where each press of a key has led, from the one that the goal is gliding to.
  route: List<Vector> = [],
  velocity: Vector = origin,
}

pub fn Hold.destination(self) -> Vector { @route.last() else @goal }

// Moves the goal on by a tick. A basket with no riders has nothing to spill, and needn't lag.
pub fn Hold.glide(edit self, held: Body, riders: [Body]) {
  claim @id == old @id

  if riders.is_empty() or @route.is_empty() {
    self = Hold { id: @id, goal: @destination() }
    return
  }

  while @route.size > 1 and @is_lined_up(@route[0], @route[1]) { _ = @route.remove(0) }

  (way, count) = (@route[0] - @goal, F64(riders.size))
  var across = urge(@velocity.x, way.x, hardest_glide / count)
  sway = (riders.sum(rider => rider.velocity.x) / count - held.velocity.x) / (fastest_sway * count)
  if across * sway < 0.0 { across *= max(1.0 - sway * sway, 0.0) }
  @velocity += vec2(across, urge(@velocity.y, way.y, hardest_glide)) * tick
  @goal += @velocity * tick
}

// Whether it's on the line of a press, so that to set off along that would cut no corner.
fn Hold.is_lined_up(self, from: Vector, to: Vector) -> Bool {
  step = (to - from).abs()
  aside = if step.x > step.y { vec2(0.0, 1.0) } else { vec2(1.0, 0.0) }
  (from - @goal).dot(aside).abs() < corner_reach and @velocity.dot(aside).abs() < corner_speed
}

// The acceleration that will stop it so far ahead. It plans to brake at half of `hardest`, and
// eases off over the last of the way, so as to neither overshoot nor stop with a jolt.
fn urge(speed: F64, way: F64, hardest: F64) -> F64 {
  briskness = min(5.0 * hardest, 8.0)
  wanted = limited(way * briskness, (hardest * way.abs()).sqrt())
  limited((wanted - speed) * 3.0 * briskness, hardest)
}

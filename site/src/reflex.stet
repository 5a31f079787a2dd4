// How the porter answers the weakest joint. It's all that he knows of the tower, and all that he
// can do about it is move himself.
import ./body { gravity, limited }
import ./joints { Joint }
import ./porter { Effort, Porter }

// When he can, he strolls back home, gently enough not to upset the tower.
const stroll_speed = 0.6
const stroll_thrust = 0.8

// He takes a pile for an even block that turns about its base. A rod that's twice as tall as its
// center has 4/3 of the inertia that its weight would have there.
const rod_inertia: F64 = 4.0 / 3.0

// The block's width adds this many m² for each kilogram. It's a third of the square of 0.21 m,
// which is a basket's mean half width. Working it out would change the last digit, and how towers
// fall.
const width_inertia = 0.0147

// The weights in these sums came from a search over thousands of random towers and prods.
pub fn respond(man: Porter, weakest: Joint?) -> Effort {
  homeward = limited((man.home - man.x) * 0.5, stroll_speed) - man.speed
  joint = weakest else return Effort { thrust: 3.0 * homeward, leaning: -man.lean }
  stroll = limited(1.1 * homeward, stroll_thrust)

  // These say where the weight is, how much farther it's going, and how far that is past the edge.
  // To stroll off or slow down, he first needs the weight to lean that way.
  offset = joint.center.x - joint.seat.middle().x - 0.6 * joint.height() * stroll / gravity
  swing = joint.swing() * unwieldiness(joint.height())
  stray = joint.center.x + swing - joint.seat.middle().x
  overshoot = stray - limited(stray, joint.seat.half_width())

  // A short pile falls faster, and needs a sharper answer.
  haste = 1.0 / joint.height().sqrt()
  rebound = if swing * offset < 0.0 { swing.abs() } else { 0.0 }

  // Running can't center a weight that's still, so he chases that less hard than he strolls home,
  // unless it's so near the edge that slowing down would tip it.
  var chase = 6.5 * offset
  if joint.degrees() >= 2.0 {
    chase = limited(chase, 0.75 * stroll_thrust + 26.0 * swing.abs())
  }

  Effort {
    // He runs to get under the weight.
    thrust: stroll + chase + (26.0 * swing + 18.0 * overshoot) * haste,
    // He leans with a swing, to keep the joint closed, and then against what's left of it.
    leaning: (0.9 * (offset - swing) - 1.1 * overshoot) * haste - man.lean,
    // He runs low, and bends his knees to cushion the weight as it rocks back.
    crouch: 0.16 * man.speed.abs() + 2.0 * rebound,
  }
}

// How much harder a pile is to turn than if all its weight were at its center, `height` up. He
// answers a swing as if it were that much larger.
fn unwieldiness(height: F64) -> F64 { rod_inertia + width_inertia / (height * height) }

pub fn stand_still(man: Porter) -> Effort {
  Effort { thrust: -4.0 * man.speed, leaning: -man.lean }
}

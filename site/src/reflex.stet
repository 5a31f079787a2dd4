// How the porter answers the weakest joint. It's all that he knows of the tower, and all that he
// can do about it is move himself.
import ./body { gravity, limited }
import ./joints { Joint }
import ./porter { Effort, Porter }

// He isn't alarmed while the weight is heading for this much of the seat.
const comfortable_share = 0.7

// When he can, he strolls back to the middle of the yard, gently enough not to upset the tower.
const stroll_speed = 0.6
const stroll_thrust = 0.6

pub fn respond(man: Porter, weakest: Joint?) -> Effort {
  stroll = limited((limited(-man.x * 0.4, stroll_speed) - man.speed) * 1.2, stroll_thrust)
  joint = weakest else return Effort { thrust: stroll, leaning: -man.lean }

  // To speed up or slow down, he first needs the weight to lean that way.
  height = joint.height()
  offset = joint.center.x - joint.seat.middle().x - height * stroll / gravity
  swing = joint.heading - joint.center.x
  danger = overshoot(joint)

  // A taller pile falls more slowly, and needs a gentler answer.
  Effort {
    thrust: stroll + (8.0 * offset + 15.0 * swing + 10.0 * danger) / height.sqrt(),
    leaning: (offset + swing) / height.sqrt() - 0.5 * man.lean,
    crouch: 1.2 * danger.abs(),
  }
}

pub fn stand_still(man: Porter) -> Effort {
  Effort { thrust: -4.0 * man.speed, leaning: -man.lean }
}

// How far beyond the comfortable part of the seat the weight is heading.
fn overshoot(joint: Joint) -> F64 {
  joint.stray() - limited(joint.stray(), joint.seat.half_width() * comfortable_share)
}

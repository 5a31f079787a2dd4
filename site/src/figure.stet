// The porter's feet, limbs and face. They follow his head, and have no effect on the baskets.
import math { pi }
import vectors { vec2 }
import ./body { Vector, limited, rotated }
import ./joints { Joint }
import ./porter { Porter }

const leg_bone = 0.365
const arm_bone = 0.27
const ankle_height = 0.06

// A foot is moved once it's this far from where it belongs.
const stray_limit = 0.1

// Which way his limbs point, on the left and on the right.
const sides = [-1.0, 1.0]

data Step { foot: Size, from: F64, progress: F64 = 0.0 }

pub type Figure {
  feet: [F64; 2] = [-0.16, 0.16],
  step: Step? = none,
  // This runs from 0 when he's at ease to 1 when the tower is going over.
  pub readonly alarm: F64 = 0.0,
  seconds: F64 = 0.0,
}

// `facing` runs from -1 to 1, for a knee or an elbow that points left or right.
pub data Limb { root: Vector, bend: Vector, end: Vector, facing: F64 }

pub data Pose { hips: Vector, torso_angle: F64, legs: [Limb; 2], arms: [Limb; 2] }

pub fn Figure.new() -> Figure { Figure {} }

pub fn Figure.follow(edit self, man: Porter, weakest: Joint?, seconds: F64) {
  @seconds += seconds
  fright = weakest.map(joint => joint.peril()) else 0.0
  @alarm += (fright - @alarm) * seconds * (if fright > @alarm { 14.0 } else { 1.2 })
  if @step is none { @begin_step(man) }
  @carry_foot(man, seconds)
}

// Where a foot should be for the place that he'll have reached in `lead` seconds.
fn foothold(man: Porter, foot: Size, lead: F64) -> F64 {
  stance = (0.16 + man.crouch * 0.4) / (1.0 + man.speed * man.speed)
  man.x + sides[foot] * stance + man.speed * lead
}

fn step_seconds(man: Porter) -> F64 { 0.28 / (1.0 + 0.2 * man.speed.abs()) }

fn Figure.begin_step(edit self, man: Porter) {
  left = (foothold(man, 0, 0.1) - @feet[0]).abs()
  right = (foothold(man, 1, 0.1) - @feet[1]).abs()
  foot: Size = if left > right { 0 } else { 1 }
  if max(left, right) > stray_limit { @step = Step { foot, from: @feet[foot] } }
}

fn Figure.carry_foot(edit self, man: Porter, seconds: F64) {
  moving = @step else return
  progress = min(moving.progress + seconds / step_seconds(man), 1.0)
  landing = foothold(man, moving.foot, (1.5 - progress) * step_seconds(man))
  @feet[moving.foot] = moving.from + (landing - moving.from) * (1.0 - (progress * pi).cos()) / 2.0
  @step = if progress < 1.0 { Step { ..moving, progress } } else { none }
}

pub fn Figure.pose(self, man: Porter) -> Pose {
  neck = man.head().position + rotated(vec2(0.0, -0.33), man.lean)

  // A small tilt of the head takes a large swing of the hips.
  torso_angle = limited(man.lean * 4.0 + man.effort.thrust * 0.02 - man.speed * 0.06, 0.5)
  hips = neck + rotated(vec2(0.0, -0.5), torso_angle)
  Pose {
    hips,
    torso_angle,
    legs: [@leg(man, 0, hips), @leg(man, 1, hips)],
    arms: [@arm(sides[0], hips, torso_angle), @arm(sides[1], hips, torso_angle)],
  }
}

fn Figure.leg(self, man: Porter, foot: Size, hips: Vector) -> Limb {
  lift = match @step {
    some(step) if step.foot == foot =>
      (step.progress * pi).sin() * min(0.04 + 0.09 * man.speed.abs(), 0.24)
    else => 0.0
  }

  // His knees point outward when he stands, and forward when he runs.
  facing = limited(sides[foot] * 0.6 + man.speed * 2.2, 1.0)
  limb(
    hips + vec2(sides[foot] * 0.075, 0.0),
    vec2(@feet[foot], ankle_height + lift),
    leg_bone,
    facing,
  )
}

// At ease, his hands are on his hips. In a fright they fly out and circle.
fn Figure.arm(self, side: F64, hips: Vector, torso_angle: F64) -> Limb {
  shoulder = hips + rotated(vec2(side * 0.17, 0.43), torso_angle)
  on_hip = hips + rotated(vec2(side * 0.2, 0.07), torso_angle)
  circling = rotated(vec2(0.08 * @alarm, 0.0), @seconds * 13.0 + side)
  flung = shoulder + rotated(vec2(side * 0.45, 0.25 * @alarm - 0.13), torso_angle * 1.6) + circling
  limb(
    shoulder,
    on_hip.mix(flung, (@alarm * 4.0 - 0.8).clamp(0.0, 1.0)),
    arm_bone,
    side * limited(2.4 - @alarm * 6.0, 0.8),
  )
}

fn limb(root: Vector, end: Vector, bone: F64, facing: F64) -> Limb {
  half = (end - root) / 2.0
  bulge = max(bone * bone - half.length_squared(), 0.0).sqrt()
  Limb {
    root,
    bend: root + half + half.normalize_or_zero().perpendicular() * bulge * facing,
    end,
    facing,
  }
}

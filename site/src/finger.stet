// The finger that prods. It's a small body like any other, so it too works only by contact.
import vectors { vec2 }
import ./body { Body, Shape, Vector, shortened }
import ./touch

pub table Strength | label: Str | speed: F64 {
  nudge            | "Nudge"    | 0.4
  shove            | "Shove"    | 0.8
  wallop           | "Wallop"   | 1.35
}

pub table Direction | sign: F64 {
  left              | -1.0
  right             | 1.0
}

const tip = Shape { half_base: 0.025, half_top: 0.025, half_height: 0.025 }
const tip_kilos = 4.0
const hardest_push = 90.0

// A prod begins this far from the middle of its basket.
pub const run_up = 0.42
const reaching_speed = 1.8
const stage_seconds = 0.26

// Any faster than this, and the finger could be inside a basket before it had been seen to be near.
const following_speed = 7.0

// A prod goes through the first three stages by itself. In the last, the person guides the finger.
pub type Stage = reaching | pushing | leaving | following(Vector)

pub data Finger {
  body: Body,
  direction: Direction,
  strength: Strength = :shove,
  stage: Stage = :reaching,
  // The time since this stage began.
  age: F64 = 0.0,
  // How fast the basket was already going, so that a porter who's running can be prodded too.
  drift: F64 = 0.0,
}

pub fn Finger.prodding(target: Body, direction: Direction, strength: Strength) -> Finger {
  start = target.position - vec2(direction.sign * run_up, 0.0)
  Finger { body: fingertip(start), direction, strength, drift: target.velocity.x }
}

pub fn Finger.guided(point: Vector, direction: Direction, strength: Strength) -> Finger {
  Finger { body: fingertip(point), direction, strength, stage: :following(point) }
}

fn fingertip(position: Vector) -> Body {
  Body { shape: tip, position, inverse_mass: 1.0 / tip_kilos, friction: 0.3, is_solid: false }
}

pub fn Finger.withdraw(edit self) { (@stage, @age) = (:leaving, 0.0) }
pub fn Finger.is_gone(self) -> Bool { @stage == :leaving and @age > stage_seconds }

// `clearance` is how far the tip is from the nearest basket, or the porter's head.
pub fn Finger.advance(edit self, seconds: F64, clearance: F64) {
  @age += seconds
  if @stage == :reaching and clearance < 0.01 and @body.is_solid {
    (@stage, @age) = (:pushing, 0.0)
  }

  if @stage is :reaching | :pushing and @age > stage_seconds { @withdraw() }

  // A finger that appears inside a basket would fling it aside, so it waits until it's clear.
  @body.is_solid = @stage != :leaving and (@body.is_solid or clearance > 0.0)

  // It slows at once, or even a nudge would land at the speed of the run-up.
  wanted = @wanted_velocity(clearance)
  @body.velocity = shortened(@body.velocity, wanted.length())
  @body.steer(wanted, hardest_push, seconds)
}

fn Finger.wanted_velocity(self, clearance: F64) -> Vector {
  speed = match @stage {
    :reaching => reaching_speed
    :pushing => @strength.speed
    :leaving => -reaching_speed
    :following(point) => {
      fastest = if clearance < touch.nearness { @strength.speed } else { following_speed }
      return shortened((point - @body.position) * 30.0, fastest)
    }
  }

  vec2(@drift + @direction.sign * speed, 0.0)
}

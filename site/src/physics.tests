import vectors { vec2 }
import ./body { Shape, rotated }

const flat = Shape { half_base: 0.3, half_top: 0.3, half_height: 0.1 }
const tall = Shape { half_base: 0.1, half_top: 0.1, half_height: 0.4 }

// A plank whose upper face passes through the origin.
fn plank(angle: F64 = 0.0) -> Body {
  shape = Shape { half_base: 20.0, half_top: 20.0, half_height: 0.5 }
  Body { shape, position: rotated(vec2(0.0, -0.5), angle), angle }
}

fn standing(shape: Shape, angle: F64 = 0.0) -> Body {
  Body { ..Body.loose(shape, rotated(vec2(0.0, shape.half_height), angle), 4.0), angle }
}

fn run(edit bodies: List<Body>, ticks: Int) -> List<Contact> {
  var contacts = List<Contact>()
  for _ in 0..ticks { contacts = step(edit bodies, contacts) }

  contacts
}

test "a body falls 4.9 m in its first second" {
  var bodies: List<Body> = [Body.loose(flat, vec2(0.0, 0.0), 4.0)]
  _ = run(edit bodies, 240)
  expect bodies[0].position.y.is_near(-4.9, 0.03)
}

test "a sliding body stops after v² / 2μg" {
  var bodies: List<Body> = [plank(), Body { ..standing(flat), velocity: vec2(3.0, 0.0) }]
  _ = run(edit bodies, 240)
  expect bodies[1].position.x.is_near(0.51, 0.02)
  expect bodies[1].velocity.length() < 0.001
}

test "friction holds on a slope of up to 42 degrees" {
  (degrees, holds) = each((40.0, true), (44.0, false))
  start = standing(flat, angle: degrees.to_radians())
  var bodies: List<Body> = [plank(angle: start.angle), start]
  _ = run(edit bodies, 240)
  expect ((bodies[1].position - start.position).length() < 0.01) == holds
}

test "a tilted body rocks back, unless its weight is past its corner at 14 degrees" {
  (degrees, recovers) = each((13.0, true), (15.0, false))
  angle = degrees.to_radians()
  var bodies: List<Body> = [
    plank(),
    Body { ..standing(tall), position: rotated(vec2(0.1, 0.4), angle), angle },
  ]
  _ = run(edit bodies, 1500)
  expect (bodies[1].angle.abs() < 0.01) == recovers
}

test "the floor bears the weight of a whole pile" {
  var bodies: List<Body> = [plank(), standing(flat), Body.loose(flat, vec2(0.1, 0.3), 6.0)]
  lowest = run(edit bodies, 240)[0]
  expect ((lowest.impulses[0].press + lowest.impulses[1].press) / tick).is_near(98.1, 0.1)
}

test "a floor that drops away doesn't pull its load after it" {
  var bodies: List<Body> = [plank(), standing(flat)]
  settled = run(edit bodies, 240)
  bodies[0].velocity = vec2(2.0, -5.0)
  _ = step(edit bodies, settled)
  expect (bodies[1].velocity - vec2(0.0, -gravity * tick)).length() < 0.0001
}

test "a floor that rushes past just under a body doesn't push it, whatever it did a tick ago" {
  var bodies: List<Body> = [plank(), standing(flat)]
  settled = run(edit bodies, 240)
  bodies[0].velocity.x = 3.0
  bodies[1].position.y += each(0.002, 0.01, 0.029)
  expect step(edit bodies, settled).size == 1
  expect bodies[1].velocity.x.abs() < 1e-6 and bodies[1].velocity.y.is_near(-gravity * tick, 1e-6)
}

test "a floor that's snatched away drags its load at μg, by the slicker of the two" {
  (floor_friction, load_friction) = each((0.9, 0.3), (0.3, 0.9))
  var bodies: List<Body> = [
    Body { ..plank(), friction: floor_friction },
    Body { ..standing(flat), friction: load_friction },
  ]
  _ = run(edit bodies, 240)
  bodies[0].velocity.x = 10.0
  _ = run(edit bodies, 240)
  expect bodies[1].velocity.x.is_near(0.3 * 9.81, 0.01)
}

data Totals { momentum: Vector = body.origin, turning: F64 = 0.0, energy: F64 = 0.0 }

// These are as seen by someone who has been falling along with the bodies for this many ticks.
fn totals(bodies: [Body], ticks: F64) -> Totals {
  var sum = Totals {}
  for one in bodies {
    (mass, inertia) = (1.0 / one.inverse_mass, 1.0 / one.inverse_inertia)
    velocity = one.velocity + vec2(0.0, gravity * tick * ticks)
    position = one.position + vec2(0.0, gravity * tick * tick * ticks * (ticks + 1.0) / 2.0)
    sum.momentum += velocity * mass
    sum.turning += mass * position.cross(velocity) + inertia * one.spin
    sum.energy += (mass * velocity.length_squared() + inertia * one.spin * one.spin) / 2.0
  }

  sum
}

test "a crash in midair keeps its momentum, and makes no energy" (height: i8, turn: u8, spin: i8) {
  thrown = Body {
    ..Body.loose(flat, vec2(-0.6, F64(height) / 400.0), 8.0),
    angle: F64(turn) / 40.0,
    velocity: vec2(2.0, 0.0),
    spin: F64(spin) / 30.0,
  }

  var bodies: List<Body> = [thrown, Body.loose(tall, vec2(0.0, 0.0), 2.0)]
  start = totals(bodies, 0.0)
  _ = run(edit bodies, 120)
  end = totals(bodies, 120.0)
  expect bodies[1].velocity.x > 0.1
  expect (end.momentum - start.momentum).length() < 1e-9
    and end.turning.is_near(start.turning, 1e-9)
  expect end.energy < start.energy
}

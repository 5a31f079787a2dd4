import math
import ./basket { Load }
import ./finger { Finger }
import ./porter { Porter }
import ./touch

// A basket whose base is at this height. The top of the porter's head is at 1.66.
fn standing(x: F64, base: F64) -> Basket { Basket(Load.bread, vec2(x, base + 0.135)) }

// What the baskets rest on, one tick from now.
fn survey(
  baskets: [Basket],
  fingertip: Body? = none,
  gripped: [Size] = [],
) -> List<(Footing, Seat)> {
  var bodies = line_up(Porter {}.head(), fingertip, baskets)
  contacts = physics.step(edit bodies, [])
  footings(bodies, contacts, gripped)
}

fn supports(found: [(Footing, Seat)]) -> List<Support> { found.map(one => one.0.on) }

test "each basket rests on what's under it, in whatever order they were added" {
  baskets = [
    standing(0.0, 1.93), standing(2.0, 0.0), standing(0.0, 1.66), standing(2.0, 0.27),
    standing(1.0, 1.0),
  ]
  expect supports(survey(baskets)) == [:basket(2), :ground, :head, :basket(1), :air]
}

test "a basket that's over 3 cm above the head or the ground doesn't rest on it" {
  expect supports(survey([standing(0.0, 1.689), standing(2.0, 0.029)])) == [:head, :ground]
  expect supports(survey([standing(0.0, 1.691), standing(2.0, 0.031)])) == [:air, :air]
}

test "a gripped basket carries the one above it, but not the one below" {
  baskets = [standing(2.0, 1.0), standing(2.0, 1.27), standing(2.0, 1.54)]
  expect supports(survey(baskets, gripped: [1])) == [:air, :grip, :basket(1)]
  expect supports(survey(baskets)) == [:air, :air, :air]
}

test "a basket that's falling past the tower doesn't rest on it, even as it scrapes by" {
  var passing = standing(0.47, 1.6)
  passing.body.velocity = each(vec2(0.0, 0.0), vec2(-2.0, -3.0))
  expect supports(survey([standing(0.0, 1.66), passing])) == [:head, :air]
}

test "a basket that's let go just beside another isn't wedged, since nothing holds it up" {
  var beside = standing(2.445, 0.05)
  beside.body.angle = math.pi
  expect touch.between(standing(2.0, 0.0).body, beside.body) is not none
  expect supports(survey([standing(2.0, 0.0), beside])) == [:ground, :air]
  expect supports(survey([beside, standing(2.0, 0.0)])) == [:air, :ground]
}

test "a basket that lies across two rests on the one that's under its middle" {
  (x, lower) = each((2.15, 0), (2.35, 1))
  expect supports(survey([standing(2.0, 0.0), standing(2.5, 0.0), standing(x, 0.27)]))[2]
    == :basket(lower)
}

test "a basket that's balanced on the finger is gripped by it" {
  tip = Body { ..Finger.guided(vec2(2.0, 0.975), :left, :nudge).body, is_solid: true }
  expect supports(survey([standing(2.0, 1.0)], fingertip: tip)) == [:grip]
}

test "a seat is the part of the rim that's under the base, and moves as that part does" {
  var lower = standing(0.0, 0.66)
  (lower.body.velocity.x, lower.body.spin) = (1.0, 2.0)

  // No push can change its motion, so that's the same after the tick.
  (lower.body.inverse_mass, lower.body.inverse_inertia) = (0.0, 0.0)
  seat = survey([lower, standing(0.1, 0.93)], gripped: [0])[1].1
  velocity = vec2(1.0 - 2.0 * 0.135, 2.0 * 0.08)
  expect (seat.left - vec2(-0.08, 0.93) - velocity / 240.0).length() < 1e-9
  expect (seat.right - vec2(0.24, 0.93) - velocity / 240.0).length() < 1e-9
  expect (seat.velocity - velocity).length() < 1e-9
}

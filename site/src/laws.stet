// The laws that the physics is proved to keep. Nothing here runs. The sums are written out again,
// and don't call the physics, so that one slip can't change both.
import ./body { Body, Vector, gravity }
import ./physics { Contact, Impulse, tick }
import ./touch

// Body number `index`, a tick later. It has had gravity and its contacts' impulses, and nothing
// else.
pub spec fn after_tick(start: Body, index: Int, contacts: [Contact]) -> Body {
  coasted(pushed_by_all(weighed_down(start), index, contacts))
}

// The same for a body in the person's hand, which lets it feel one part in `heft` of each impulse.
pub spec fn after_tick_in_hand(start: Body, heft: F64, index: Int, contacts: [Contact]) -> Body {
  (inverse_mass, inverse_inertia) = (start.inverse_mass, start.inverse_inertia)
  firm = Body {
    ..start,
    inverse_mass: inverse_mass / heft,
    inverse_inertia: inverse_inertia / heft,
  }

  Body { ..after_tick(firm, index, contacts), inverse_mass, inverse_inertia }
}

// A body that's alone in the world, a tick later.
pub spec fn flown(start: Body) -> Body { coasted(weighed_down(start)) }

pub spec fn weighed_down(start: Body) -> Body {
  if not (start.inverse_mass > 0.0) { return start }
  Body { ..start, velocity: Vector { ..start.velocity, y: start.velocity.y - gravity * tick } }
}

// A gust pushes at the center, so it doesn't turn the body.
pub spec fn blown(start: Body, newtons: F64) -> Body {
  if newtons == 0.0 { return start }
  gain = newtons * tick * start.inverse_mass
  Body { ..start, velocity: Vector { ..start.velocity, x: start.velocity.x + gain } }
}

pub spec fn coasted(start: Body) -> Body {
  Body {
    ..start,
    position: start.position + start.velocity * tick,
    angle: start.angle + start.spin * tick,
  }
}

pub spec fn pushed_by_all(start: Body, index: Int, contacts: [Contact]) -> Body {
  claim identical(result, Body { ..start, velocity: result.velocity, spin: result.spin })
  claim identical(result, start) or any contact in contacts { involves(contact, index) }

  last = contacts.last() else return start
  pushed_by(pushed_by_all(start, index, contacts[..contacts.size - 1]), index, last)
}

// A contact gives equal and opposite impulses to its two bodies, and nothing to any other.
pub spec fn pushed_by(start: Body, index: Int, contact: Contact) -> Body {
  (ends, normal) = (contact.touch.ends, contact.touch.normal)
  (one, other) = (in_full(contact.impulses[0], normal), in_full(contact.impulses[1], normal))
  if index == contact.second {
    struck(struck(start, one, ends[0].point), other, ends[1].point)
  } else if index == contact.first {
    struck(struck(start, -one, ends[0].point), -other, ends[1].point)
  } else {
    start
  }
}

spec fn in_full(impulse: Impulse, normal: Vector) -> Vector {
  normal * impulse.press + normal.perpendicular() * impulse.rub
}

spec fn struck(start: Body, impulse: Vector, point: Vector) -> Body {
  Body {
    ..start,
    velocity: start.velocity + impulse * start.inverse_mass,
    spin: start.spin + (point - start.position).cross(impulse) * start.inverse_inertia,
  }
}

pub spec fn involves(contact: Contact, index: Int) -> Bool {
  contact.first == index or contact.second == index
}

// The contact is where two of these bodies touch, and both are solid.
pub spec fn is_real(contact: Contact, bodies: [Body]) -> Bool {
  contact.first < contact.second < bodies.size
    and bodies[contact.first].is_solid
    and bodies[contact.second].is_solid
    and identical(touch.between(bodies[contact.first], bodies[contact.second]), some(contact.touch))
}

// The same, but going only by the bodies' outlines, and not by whether they're solid yet.
pub spec fn joins_outlines(contact: Contact, bodies: [Body]) -> Bool {
  contact.first < contact.second < bodies.size
    and identical(
      touch.between(outline(bodies[contact.first]), outline(bodies[contact.second])),
      some(contact.touch),
    )
}

pub spec fn outline(one: Body) -> Body {
  Body { shape: one.shape, position: one.position, angle: one.angle, friction: one.friction }
}

// Every body that's solid now was there before, with the same outline.
pub spec fn keeps_outlines(now: [Body], before: [Body]) -> Bool {
  every index, one in now {
    if one.is_solid {
      index < before.size and identical(outline(one), outline(before[index]))
    }
  }
}

// Changing a body's speed doesn't change what it touches, or how hard that may rub it.
pub proof fn contacts_go_by_outlines(contact: Contact, now: [Body], before: [Body]) {
  require keeps_outlines(now, before), is_real(contact, now), is_unglued(contact, now)
  claim joins_outlines(contact, before) and is_unglued(contact, before)
}

// Nothing is glued: neither end of the contact pulls, or rubs harder than friction allows.
pub spec fn is_unglued(contact: Contact, bodies: [Body]) -> Bool {
  contact.first < contact.second < bodies.size
    and is_allowed(
      contact.impulses[0],
      bodies[contact.first].friction,
      bodies[contact.second].friction,
    )
    and is_allowed(
      contact.impulses[1],
      bodies[contact.first].friction,
      bodies[contact.second].friction,
    )
}

pub spec fn is_allowed(impulse: Impulse, one_friction: F64, other_friction: F64) -> Bool {
  not (impulse.press < 0.0)
    and not (impulse.rub.abs() > min(one_friction, other_friction).abs() * impulse.press)
}

// There's a contact for each pair that meet, among the first `count` bodies.
pub spec fn are_all_found(contacts: [Contact], bodies: [Body], count: Int) -> Bool {
  every second in 0..count {
    every first in 0..second { is_found(contacts, bodies, first, second) }
  }
}

pub spec fn is_found(contacts: [Contact], bodies: [Body], first: Int, second: Int) -> Bool {
  not meet(bodies, first, second)
    or any contact in contacts { contact.first == first and contact.second == second }
}

pub spec fn is_clear(bodies: [Body], index: Int) -> Bool {
  every other in 0..bodies.size {
    not meet(bodies, other, index) and not meet(bodies, index, other)
  }
}

pub spec fn meet(bodies: [Body], first: Int, second: Int) -> Bool {
  opaque
  0 <= first < second < bodies.size and touch.between(bodies[first], bodies[second]) is not none
}

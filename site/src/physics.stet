// Moves bodies on by one tick. They act on each other only through contacts, which push and rub but
// never pull. Nothing here knows a basket from a head.
import ./body { Body, Vector, gravity, limited }
import ./laws
import ./touch { End, Touch }

pub const ticks_a_second = 240

// A tick's length, in seconds.
pub const tick: F64 = 1.0 / F64(ticks_a_second)

// Wicker is springy, which is why a tall tower sways. These are in N/m and N·s/m at each corner.
const stiffness = 140000.0
const damping = 2000.0
const softness: F64 = 1.0 / (tick * (damping + tick * stiffness))
const recovery_rate: F64 = stiffness / (damping + tick * stiffness)

// Bodies that are deep in each other ease apart at this speed, and don't explode.
const fastest_recovery = 1.0

const passes = 8

// The impulses at one end of a contact during one tick, into the surface and along it.
pub data Impulse { press: F64 = 0.0, rub: F64 = 0.0 }

pub data Contact { first: Size, second: Size, touch: Touch, impulses: [Impulse; 2] }
  where first < second

// The upward force on the second body, in newtons.
pub fn Contact.lift(self) -> F64 {
  @impulses.sum(impulse => impulse.along(@touch.normal).y) / tick
}

// Whether the bodies push on each other, and aren't just near.
pub fn Contact.is_pressed(self) -> Bool { @impulses.any(impulse => impulse.press > 0.0) }

// Whether the bodies meet at a slope of over 60 degrees.
pub fn Contact.is_steep(self) -> Bool { @touch.normal.y.abs() < 0.5 }

// Where bodies meet side by side, the upper one is the one that's being held up.
pub fn Contact.upper_and_lower(self) -> (Size, Size) {
  upward = if @is_steep() { @lift() } else { @touch.normal.y }
  if upward > 0.0 { (@second, @first) } else { (@first, @second) }
}

// Returns this tick's contacts. Those of the tick before give the search a good first guess.
pub fn step(edit bodies: List<Body>, earlier: [Contact]) -> List<Contact> {
  claim bodies.size == old bodies.size

  // Each body is given just the impulses that are returned, and those are within the limits.
  claim every index, start in old bodies {
    identical(bodies[index], laws.after_tick(start, index, result))
  }

  claim every contact in result { laws.is_real(contact, old bodies) }
  claim every contact in result { laws.is_unglued(contact, old bodies) }

  // No two bodies that touch are left out.
  claim laws.are_all_found(result, old bodies, bodies.size)

  // A body that touches nothing flies as if it were alone, whatever the others do.
  claim every index, start in old bodies {
    if laws.is_clear(old bodies, index) { identical(bodies[index], laws.flown(start)) }
  }

  var contacts = find_contacts(bodies, earlier)
  bodies = bodies.map(body => pulled_down(body))
  solve(edit contacts, bodies)
  apply(contacts, edit bodies)
  bodies = bodies.map(body => moved(body))
  contacts
}

fn pulled_down(take body: Body) -> Body {
  if body.inverse_mass > 0.0 { body.velocity.y -= gravity * tick }
  body
}

fn moved(take body: Body) -> Body {
  body.position += body.velocity * tick
  body.angle += body.spin * tick
  body
}

fn find_contacts(bodies: [Body], earlier: [Contact]) -> List<Contact> {
  claim every contact in result { laws.is_real(contact, bodies) }
  claim laws.are_all_found(result, bodies, bodies.size)

  var contacts = List<Contact>()
  for second in 0..bodies.size {
    invariant laws.are_all_found(contacts, bodies, second)

    for first in 0..second {
      invariant every tried in 0..first { laws.is_found(contacts, bodies, tried, second) }

      found = touch.between(bodies[first], bodies[second]) else continue
      same = earlier.first_where(contact => contact.first == first and contact.second == second)
      impulses = same?.impulses else [Impulse {}, Impulse {}]
      contacts.push(Contact { first, second, touch: found, impulses })
    }
  }

  contacts
}

// Corrects each contact's impulses in turn, several times over, so that they come to agree. It
// tries them on a copy of the bodies, since a first guess or a correction may well pull.
fn solve(edit contacts: List<Contact>, bodies: List<Body>) {
  proved require every contact in contacts { contact.first < contact.second < bodies.size }
  claim contacts.size == old contacts.size
  claim every at, contact in contacts {
    identical(contact, Contact { ..(old contacts)[at], impulses: contact.impulses })
  }

  claim every contact in contacts { laws.is_unglued(contact, bodies) }

  var trial = copy bodies
  apply(contacts, edit trial)
  for pass in 0..passes {
    invariant trial.size == bodies.size and contacts.size == old contacts.size
    invariant every index, one in bodies { identical(trial[index].friction, one.friction) }
    invariant every at, one in contacts {
      identical(one, Contact { ..(old contacts)[at], impulses: one.impulses })
    }

    invariant pass == 0 or every one in contacts { laws.is_unglued(one, bodies) }

    for done, edit contact in contacts {
      invariant trial.size == bodies.size and contacts.size == old contacts.size
      invariant every index, one in bodies { identical(trial[index].friction, one.friction) }
      invariant every at, one in contacts {
        identical(one, Contact { ..(old contacts)[at], impulses: one.impulses })
      }

      invariant every at in 0..done { laws.is_unglued(contacts[at], bodies) }

      var first = trial[contact.first], second = trial[contact.second]
      (normal, ends) = (contact.touch.normal, contact.touch.ends)
      contact.impulses[0] = correct(edit first, edit second, normal, ends[0], contact.impulses[0])
      contact.impulses[1] = correct(edit first, edit second, normal, ends[1], contact.impulses[1])
      trial[contact.first] = first
      trial[contact.second] = second
    }
  }
}

fn apply(contacts: [Contact], edit bodies: List<Body>) {
  claim bodies.size == old bodies.size
  claim every index, start in old bodies {
    identical(bodies[index], laws.pushed_by_all(start, index, contacts))
  }

  for at, contact in contacts {
    invariant every index, start in old bodies {
      identical(bodies[index], laws.pushed_by_all(start, index, contacts[..at]))
    }

    var first = bodies[contact.first], second = bodies[contact.second]
    (normal, ends) = (contact.touch.normal, contact.touch.ends)
    exchange(edit first, edit second, ends[0].point, contact.impulses[0].along(normal))
    exchange(edit first, edit second, ends[1].point, contact.impulses[1].along(normal))
    bodies[contact.first] = first
    bodies[contact.second] = second
  }
}

fn Impulse.along(self, normal: Vector) -> Vector { normal * @press + normal.perpendicular() * @rub }

fn correct(
  edit first: Body,
  edit second: Body,
  normal: Vector,
  end: End,
  guess: Impulse,
) -> Impulse {
  // Nothing is glued: a contact never pulls, and it rubs no harder than friction allows.
  claim not (result.press < 0.0)
  claim not (result.rub.abs() > min(old first.friction, old second.friction).abs() * result.press)

  friction = min(first.friction, second.friction).abs()
  allowance = if end.gap > 0.0 {
    end.gap / tick
  } else {
    max(end.gap * recovery_rate, -fastest_recovery)
  }

  (parting, give) = motion_between(first, second, end.point, normal)
  press = max(guess.press - (parting + allowance + softness * guess.press) / (give + softness), 0.0)
  exchange(edit first, edit second, end.point, normal * (press - guess.press))

  tangent = normal.perpendicular()
  (sliding, sideways_give) = motion_between(first, second, end.point, tangent)
  rub = limited(guess.rub - sliding / sideways_give, friction * press)
  exchange(edit first, edit second, end.point, tangent * (rub - guess.rub))
  Impulse { press, rub }
}

// How fast the second body moves past the first at `point`, and what a unit impulse would add.
fn motion_between(first: Body, second: Body, point: Vector, direction: Vector) -> (F64, F64) {
  (first_arm, second_arm) = (point - first.position, point - second.position)
  speed = (second.velocity_at(second_arm) - first.velocity_at(first_arm)).dot(direction)
  (speed, first.give(direction, first_arm) + second.give(direction, second_arm))
}

fn exchange(edit first: Body, edit second: Body, point: Vector, impulse: Vector) {
  first.push(-impulse, point - first.position)
  second.push(impulse, point - second.position)
}

// Hands the yard's bodies to the physics, and reads from its contacts what bears on what.
import vectors { vec2 }
import ./basket { Basket, Seat }
import ./body { Body, Shape, Vector }
import ./physics { Contact, tick }
import ./places { Footing, Support }

// The physics gets one list of bodies, in this order.
const ground_index = 0
const head_index = 1
pub const finger_index = 2
pub const first_basket_index = 3

// It would take him nine years to run to the end of this.
const ground = Body {
  shape: Shape { half_base: 1e9, half_top: 1e9, half_height: 10.0 },
  position: vec2(0.0, -10.0),
}

pub fn line_up(head: Body, fingertip: Body?, baskets: [Basket]) -> List<Body> {
  claim result.size == first_basket_index + baskets.size
  claim identical(result[ground_index], ground) and identical(result[head_index], head)
  claim if fingertip is some(tip) {
    identical(result[finger_index], tip)
  } else {
    not result[finger_index].is_solid
  }

  claim every id, one in baskets { identical(result[first_basket_index + id], one.body) }

  // An absent finger keeps its place, so that the contacts' numbers last from tick to tick.
  var bodies: List<Body> = [ground, head, fingertip else Body { ..ground, is_solid: false }]
  for one in baskets { bodies.push(one.body) }

  bodies
}

// This is in newtons.
pub fn weight_on_head(contacts: [Contact]) -> F64 {
  contacts.sum(contact => if contact.first == head_index { contact.lift() } else { 0.0 })
}

// Something that a basket could be said to rest on. The lower the doubt, the better it's placed.
data Prop { above: Size, below: Size, seat: Seat, is_pressed: Bool, doubt: F64 }

// Says what each basket rests on. Piles are built up from the ground, the head and the baskets that
// are gripped, always by the least doubtful prop, and whatever is left over is in the air. A prop
// that bears nothing is the last resort, which keeps a basket in its pile through a small bounce.
pub fn footings(bodies: [Body], contacts: [Contact], gripped: [Size]) -> List<(Footing, Seat)> {
  claim result.size == bodies.size - first_basket_index
  claim every id, one in result {
    if gripped.has(id) { one.0.on == :grip } else { is_borne_out(id, one.0.on, one.1, contacts) }
  }

  claim places.is_sound(result.map(one => one.0))
  claim only_the_unsupported_fall(result.map(one => one.0), contacts)

  var found = List<(Footing, Seat)?>()
  for index in 0..bodies.size {
    // Only the roots of the piles have a footing so far.
    invariant every at, one in found {
      if at < first_basket_index or gripped.has(at - first_basket_index) {
        one?.0.on == Support.grip
      } else {
        one is none
      }
    }

    is_root = index < first_basket_index or gripped.has(index - first_basket_index)
    found.push(if is_root { (places.in_grip, Seat {}) } else { none })
  }

  props = props_in(bodies, contacts).sorted_by(prop => (not prop.is_pressed, prop.doubt))
  while props.first_where(one => found[one.above] is none and found[one.below] is not none)
      is some(prop) {
    invariant found.size == bodies.size
    invariant every at, one in found {
      if at < first_basket_index or gripped.has(at - first_basket_index) {
        one?.0.on == Support.grip
      } else if one is some((footing, seat)) {
        footing.on != :air and is_borne_out(at - first_basket_index, footing.on, seat, contacts)
      }
    }

    invariant every one in found {
      if one is some((footing, _)) and footing.on is :basket(other) {
        first_basket_index + other < found.size
          and found[first_basket_index + other] is some((lower, _))
          and lower.level < footing.level
      }
    }

    level = if prop.below < first_basket_index {
      0
    } else {
      (found[prop.below]?.0.level else 0) + 1
    }

    found[prop.above] = (Footing { on: support_at(prop.below), level }, prop.seat)
  }

  found[first_basket_index..].map(one => one else (Footing { on: :air, level: 0 }, Seat {}))
}

// Basket `id` is in contact with what it's said to rest on.
pub spec fn is_borne_out(id: Int, on: Support, seat: Seat, contacts: [Contact]) -> Bool {
  above = first_basket_index + id
  match on {
    :ground => is_seated(above, ground_index, seat, contacts)
    :head => is_seated(above, head_index, seat, contacts)
    :grip => is_seated(above, finger_index, seat, contacts)
    :basket(other) => is_seated(above, first_basket_index + other, seat, contacts)
    :air => true
  }
}

// The two bodies have a contact that isn't the wrong way up, and the seat is that contact's
// stretch, carried on to the end of the tick.
spec fn is_seated(above: Int, below: Int, seat: Seat, contacts: [Contact]) -> Bool {
  opaque
  any contact in contacts {
    (contact.first == above and contact.second == below
        or contact.first == below and contact.second == above)
      and not lies_on(contact, below, above)
      and spans(seat, contact.touch.ends[0].point, contact.touch.ends[1].point)
  }
}

spec fn spans(seat: Seat, one_end: Vector, other_end: Vector) -> Bool {
  (one, other) = (one_end + seat.velocity * tick, other_end + seat.velocity * tick)
  not (seat.left.x > seat.right.x)
    and (identical((seat.left, seat.right), (one, other))
      or identical((seat.left, seat.right), (other, one)))
}

// One body lies on the other, at a slope of up to 60 degrees.
spec fn lies_on(contact: Contact, above: Int, below: Int) -> Bool {
  (contact.first == below and contact.second == above and contact.touch.normal.y >= 0.5)
    or (contact.first == above and contact.second == below and contact.touch.normal.y <= -0.5)
}

// If a basket is said to be in the air, then so is anything that it lies on.
pub spec fn only_the_unsupported_fall(all: [Footing], contacts: [Contact]) -> Bool {
  every contact in contacts {
    every (above, below) in [(contact.first, contact.second), (contact.second, contact.first)] {
      if lies_on(contact, above, below) and is_in_air(all, above) { is_in_air(all, below) }
    }
  }
}

spec fn is_in_air(all: [Footing], index: Int) -> Bool {
  0 <= index - first_basket_index < all.size and all[index - first_basket_index].on == :air
}

fn props_in(bodies: [Body], contacts: [Contact]) -> List<Prop> {
  claim every prop in result { is_seated(prop.above, prop.below, prop.seat, contacts) }
  claim every contact in contacts {
    every (above, below) in [(contact.first, contact.second), (contact.second, contact.first)] {
      if lies_on(contact, above, below) {
        any prop in result { prop.above == above and prop.below == below }
      }
    }
  }

  var props = List<Prop>()
  for contact in contacts {
    (above, below) = contact.upper_and_lower()
    seat = seat_on(bodies[below], contact)
    if not contact.is_steep() {
      overhang = (bodies[above].position.x - seat.middle().x).abs() - seat.half_width()
      props.push(Prop { above, below, seat, is_pressed: contact.is_pressed(), doubt: overhang })
    } else if contact.lift() != 0.0 and (bodies[above].velocity - seat.velocity).length() < 0.1 {
      // A basket that's wedged between others hangs by friction, with nothing under it.
      props.push(Prop { above, below, seat, is_pressed: true, doubt: 1.0 })
    }
  }

  props
}

// The contact was found as the tick began, and the bodies have moved since.
fn seat_on(below: Body, contact: Contact) -> Seat {
  ends = contact.touch.ends
  arm = (ends[0].point + ends[1].point) / 2.0 - (below.position - below.velocity * tick)
  velocity = below.velocity_at(arm)
  (one, other) = (ends[0].point + velocity * tick, ends[1].point + velocity * tick)
  (left, right) = if one.x < other.x { (one, other) } else { (other, one) }
  Seat { left, right, velocity }
}

fn support_at(index: Size) -> Support {
  match index {
    bearing.ground_index => :ground
    bearing.head_index => :head
    bearing.finger_index => :grip
    else => :basket(index - first_basket_index)
  }
}

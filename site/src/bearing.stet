// Hands the yard's bodies to the physics, and reads from its contacts what bears on what.
import vectors { vec2 }
import ./basket { Basket, Seat }
import ./body { Body, Shape }
import ./physics { Contact }
import ./places { Footing, Support }

// The physics gets one list of bodies, in this order.
const ground_index = 0
const head_index = 1
pub const finger_index = 2
pub const first_basket_index = 3

const ground = Body {
  shape: Shape { half_base: 10000.0, half_top: 10000.0, half_height: 10.0 },
  position: vec2(0.0, -10.0),
}

pub fn line_up(head: Body, fingertip: Body?, baskets: [Basket]) -> List<Body> {
  claim result.size == first_basket_index + baskets.size
  claim identical(result[ground_index], ground) and identical(result[head_index], head)
  claim if fingertip is some(tip) {
    identical(result[finger_index], tip)
  } else {
    not result[finger_index].is_solid
  }

  claim every id, one in baskets { identical(result[first_basket_index + id], one.body) }

  // An absent finger keeps its place, so that the contacts' numbers last from tick to tick.
  var bodies: List<Body> = [ground, head, fingertip else Body { ..ground, is_solid: false }]
  for one in baskets { bodies.push(one.body) }

  bodies
}

// This is in newtons.
pub fn weight_on_head(contacts: [Contact]) -> F64 {
  contacts.sum(contact => if contact.first == head_index { contact.lift() } else { 0.0 })
}

// Something that a basket could be said to rest on. The lower the doubt, the better it's placed.
data Prop { above: Size, below: Size, seat: Seat, doubt: F64 }

// Says what each basket rests on. Piles are built up from the ground, the head and the baskets that
// are gripped, always by the least doubtful prop, and whatever is left over is in the air.
pub fn footings(bodies: [Body], contacts: [Contact], gripped: [Size]) -> List<(Footing, Seat)> {
  var found = List<(Footing, Seat)?>()
  for index in 0..bodies.size {
    is_root = index < first_basket_index or gripped.has(index - first_basket_index)
    found.push(if is_root { (Footing { on: :grip, level: 0 }, Seat {}) } else { none })
  }

  props = props_in(bodies, contacts).sorted_by(prop => prop.doubt)
  while props.first_where(one => found[one.above] is none and found[one.below] is not none)
      is some(prop) {
    level = if prop.below < first_basket_index {
      0
    } else {
      (found[prop.below]?.0.level else 0) + 1
    }

    found[prop.above] = (Footing { on: support_at(prop.below), level }, prop.seat)
  }

  found[first_basket_index..].map(one => one else (Footing { on: :air, level: 0 }, Seat {}))
}

fn props_in(bodies: [Body], contacts: [Contact]) -> List<Prop> {
  var props = List<Prop>()
  for contact in contacts {
    (above, below) = contact.upper_and_lower()
    seat = seat_on(bodies[below], contact)
    if not contact.is_steep() {
      overhang = (bodies[above].position.x - seat.middle().x).abs() - seat.half_width()
      props.push(Prop { above, below, seat, doubt: overhang })
    } else if contact.lift() != 0.0 and (bodies[above].velocity - seat.velocity).length() < 0.1 {
      // A basket that's wedged between others hangs by friction, with nothing under it.
      props.push(Prop { above, below, seat, doubt: 1.0 })
    }
  }

  props
}

fn seat_on(below: Body, contact: Contact) -> Seat {
  (one, other) = (contact.touch.ends[0].point, contact.touch.ends[1].point)
  (left, right) = if one.x < other.x { (one, other) } else { (other, one) }
  Seat { left, right, velocity: below.velocity_at((left + right) / 2.0 - below.position) }
}

fn support_at(index: Size) -> Support {
  match index {
    bearing.ground_index => :ground
    bearing.head_index => :head
    bearing.finger_index => :grip
    else => :basket(index - first_basket_index)
  }
}

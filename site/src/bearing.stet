// Hands the yard's bodies to the physics, and reads from its contacts what bears on what.
import vectors { vec2 }
import ./basket { Basket, Seat }
import ./body { Body, Shape }
import ./physics { Contact }
import ./places { Support }

// The physics gets one list of bodies, in this order.
const ground_index = 0
const head_index = 1
pub const finger_index = 2
pub const first_basket_index = 3

const ground = Body {
  shape: Shape { half_base: 10000.0, half_top: 10000.0, half_height: 10.0 },
  position: vec2(0.0, -10.0),
}

pub fn line_up(head: Body, fingertip: Body?, baskets: [Basket]) -> List<Body> {
  // An absent finger keeps its place, so that the contacts' numbers last from tick to tick.
  var bodies: List<Body> = [ground, head, fingertip else Body { ..ground, is_solid: false }]
  for one in baskets { bodies.push(one.body) }

  bodies
}

// This is in newtons.
pub fn weight_on_head(contacts: [Contact]) -> F64 {
  contacts.sum(contact => if contact.first == head_index { contact.lift() } else { 0.0 })
}

// Of the things that a body could be said to rest on, this picks the one most nearly under it.
pub fn footing(index: Size, bodies: [Body], contacts: [Contact]) -> (Support, Seat) {
  var best = (Support.air, Seat {}), least_overhang = F64.infinity()
  for contact in contacts {
    below = contact.body_under(index) else continue
    seat = seat_on(bodies[below], contact)
    overhang = (bodies[index].position.x - seat.middle().x).abs() - seat.half_width()
    if overhang < least_overhang {
      (best, least_overhang) = ((support_at(below), seat), overhang)
    }
  }

  best
}

fn seat_on(below: Body, contact: Contact) -> Seat {
  (one, other) = (contact.touch.ends[0].point, contact.touch.ends[1].point)
  (left, right) = if one.x < other.x { (one, other) } else { (other, one) }
  Seat { left, right, velocity: below.velocity_at((left + right) / 2.0 - below.position) }
}

fn support_at(index: Size) -> Support {
  match index {
    bearing.ground_index => :ground
    bearing.head_index => :head
    bearing.finger_index => :grip
    else => :basket(index - first_basket_index)
  }
}

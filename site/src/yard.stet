// The porter, the baskets and the ground, moved on together a tick at a time.
import vectors { vec2 }
import ./basket { Basket, Load, Seat, footings_of }
import ./body { Body, Shape }
import ./finger { Direction, Finger, Strength }
import ./joints
import ./physics { Contact, tick }
import ./places { Place, Support }
import ./porter { Effort, Porter }
import ./reflex
import ./touch

pub const most_baskets = 11

// The physics gets one list of bodies, in this order.
const ground_index = 0
const head_index = 1
const finger_index = 2
const first_basket_index = 3

const ground = Body {
  shape: Shape { half_base: 10000.0, half_top: 10000.0, half_height: 10.0 },
  position: vec2(0.0, -10.0),
}

pub type Yard {
  pub readonly baskets: List<Basket> = [],
  pub readonly porter: Porter = Porter {},
  pub readonly finger: Finger? = none,
  pub is_porter_frozen: Bool = false,
  contacts: List<Contact> = [],
}
  claim @baskets.size <= 11

// A yard in which the porter already carries these loads, from the bottom up.
pub fn Yard.new(loads: [Load]) -> Yard {
  var yard = Yard {}
  for level, load in loads {
    y = porter.height + F64(2 * level + 1) * basket.shape.half_height
    _ = yard.add(Basket(load, vec2(0.0, y)))
  }

  yard.advance()
  yard
}

// Returns the new basket's id, or none if there are too many.
fn Yard.add(edit self, take new: Basket) -> Size? {
  claim (result is none) == (old @baskets.size == 11)

  if @baskets.size >= most_baskets { return none }
  @baskets.push(new)
  @baskets.size - 1
}

pub fn Yard.places(self) -> List<Place> { places.all_places(footings_of(@baskets)) }
pub fn Yard.count(self, place: Place) -> Size { places.count_in(footings_of(@baskets), place) }

pub fn Yard.prod(edit self, id: Size, direction: Direction, strength: Strength) {
  target = @baskets.get(id) else return
  @finger = Finger.prodding(target.body, direction, strength)
}

pub fn Yard.advance(edit self) {
  // The porter's every move is his answer to the weakest joint.
  claim if not old @is_porter_frozen {
    identical(
      @porter,
      old @porter.after(tick, reflex.respond(@porter, joints.weakest(@baskets)), @burden()),
    )
  }

  wanted = if @is_porter_frozen {
    reflex.stand_still(@porter)
  } else {
    reflex.respond(@porter, joints.weakest(@baskets))
  }

  moved_porter = @porter.after(tick, wanted, @burden())
  @steer_finger()
  @move_bodies()
  @porter = moved_porter
}

fn Yard.burden(self) -> F64 {
  @contacts.filter(contact => contact.first == head_index).sum(contact => contact.lift())
}

// How far a body is from the nearest solid basket. It's negative if they overlap.
fn clearance(one: Body, baskets: [Basket]) -> F64 {
  baskets.map(other => touch.clearance(one, other.body)).min() else touch.nearness
}

fn Yard.steer_finger(edit self) {
  var tip = @finger else return
  tip.advance(tick, clearance(tip.body, @baskets))
  @finger = if tip.is_gone() { none } else { tip }
}

fn Yard.bodies(self) -> List<Body> {
  fingertip = @finger?.body else Body { ..ground, is_solid: false }
  var bodies: List<Body> = [ground, @porter.head(), fingertip]
  bodies.append(@baskets.map(one => one.body))
  bodies
}

fn Yard.move_bodies(edit self) {
  var bodies = @bodies()
  @contacts = physics.step(edit bodies, @contacts)
  if edit @finger is some(tip) { tip.body = bodies[finger_index] }
  for id in 0..@baskets.size {
    (on, seat) = footing(first_basket_index + id, bodies, @contacts)
    @baskets[id] = Basket {
      load: @baskets[id].load,
      body: bodies[first_basket_index + id],
      on,
      seat,
    }
  }
}

// Of the things that a body could be said to rest on, this picks the one most nearly under it.
fn footing(index: Size, bodies: [Body], contacts: [Contact]) -> (Support, Seat) {
  var best = (Support.air, Seat {}), least_overhang = F64.infinity()
  for contact in contacts {
    below = contact.body_under(index) else continue
    seat = seat_on(bodies[below], contact)
    overhang = (bodies[index].position.x - seat.middle().x).abs() - seat.half_width()
    if overhang < least_overhang {
      (best, least_overhang) = ((support_at(below), seat), overhang)
    }
  }

  best
}

fn seat_on(below: Body, contact: Contact) -> Seat {
  (one, other) = (contact.touch.ends[0].point, contact.touch.ends[1].point)
  (left, right) = if one.x < other.x { (one, other) } else { (other, one) }
  Seat { left, right, velocity: below.velocity_at((left + right) / 2.0 - below.position) }
}

fn support_at(index: Size) -> Support {
  match index {
    yard.ground_index => :ground
    yard.head_index => :head
    yard.finger_index => :grip
    else => :basket(index - first_basket_index)
  }
}

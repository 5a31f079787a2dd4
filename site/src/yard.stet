// The porter, the baskets and the ground, moved on together a tick at a time.
import vectors { vec2 }
import ./basket { Basket, Load, footings_of }
import ./bearing
import ./body { Body, Vector, limited, origin }
import ./errand { Ending, Errand, Outcome, Weather }
import ./finger { Direction, Finger, Strength }
import ./joints
import ./laws
import ./physics { Contact, tick }
import ./places { Place }
import ./porter { Porter }
import ./reflex
import ./touch

part again, hand, hoist, prodding, sale, sending

pub const most_baskets = 11

pub type Yard {
  pub readonly baskets: List<Basket> = [],
  pub readonly porter: Porter = Porter {},
  pub readonly finger: Finger? = none,
  pub readonly hand: Hold? = none,
  pub readonly hoist: Hoist = Hoist {},
  pub readonly errand: Errand? = none,
  // How the last errand ended, until the next one begins.
  pub readonly outcome: Outcome? = none,
  // How many times the person has prodded, loaded, picked up or restacked.
  pub readonly provocations: Int = 0,
  pub is_porter_frozen: Bool = false,
  contacts: List<Contact> = [],
}
  claim @baskets.size <= 11
  // There's room for every new basket that's on order, so the limit never cuts a tower short.
  claim @baskets.size + @hoist.fresh_orders() <= 11
  // The hand and the rope never both have the same basket.
  claim if @hand is some(hold) { hold.id < @baskets.size and @hoist.slung != hold.id }
  // Every basket is solid, apart from the one on the rope.
  claim every id, one in @baskets { one.body.is_solid == (@hoist.slung != id) }
  claim if @hoist.slung is some(id) { id < @baskets.size }
  // A basket is as heavy as the porter takes its load to be, and no stickier than wicker.
  claim every one in @baskets { one.is_true_to_load() }
  // A gripped basket is held.
  claim every id, one in @baskets {
    if @hoist.slung == id or @hand?.id == id { one.footing.on == :grip }
  }
  // Any other is in contact with what it's said to rest on.
  claim every id, one in @baskets {
    one.footing.on == :grip or bearing.is_borne_out(id, one.footing.on, one.seat, @contacts)
  }
  claim places.is_sound(footings_of(@baskets))
  // On an errand, the cart is his home, and nothing is in the person's hand or on order.
  claim @porter.is_home_fixed == (@errand is not none)
  claim if @errand is some(trip) {
    identical(@porter.home, trip.cart)
      and @hand is none
      and @hoist.orders.is_empty()
      and @outcome is none
      and (trip.has_arrived or @hoist.slung is none)
  }
  // Apart from Clear, only a sale removes a basket, and nothing else earns a coin.
  claim every method except [advance, sell, clear] { @baskets.size >= old @baskets.size }
  claim every method except [advance, sell, send] {
    (@errand else @outcome?.errand)?.sold == (old @errand else old @outcome?.errand)?.sold
      and (@errand else @outcome?.errand)?.unsold == (old @errand else old @outcome?.errand)?.unsold
  }
  // An errand never sells more baskets than he set off with.
  claim if (@errand else @outcome?.errand) is some(trip) {
    trip.sold.size + trip.unsold.size <= trip.cargo.size
  }
  // The tower that he set off with is remembered until he's sent again.
  claim every method except [send] {
    (@errand else @outcome?.errand)?.cargo == (old @errand else old @outcome?.errand)?.cargo
  }

// A yard in which the porter already carries these loads, from the bottom up.
pub fn Yard.new(loads: [Load]) -> Yard {
  var yard = Yard {}
  for level, load in loads {
    y = porter.height + F64(2 * level + 1) * basket.shape.half_height
    _ = yard.add(Basket(load, vec2(0.0, y)))
  }

  yard.advance()
  yard
}

// Returns the new basket's id, or none if there are too many.
fn Yard.add(edit self, take new: Basket) -> Size? {
  proved require new.body.is_solid and new.footing.on == :air and new.is_true_to_load()
  proved require @room() > 0 or @hoist.orders.is_empty()
  claim (result is none) == (old @baskets.size == 11)

  if @baskets.size >= most_baskets { return none }
  @baskets.push(new)
  @baskets.size - 1
}

pub fn Yard.places(self) -> List<Place> { places.all_places(footings_of(@baskets)) }
pub fn Yard.count(self, place: Place) -> Size { places.count_in(footings_of(@baskets), place) }

pub proof fn the_tally_adds_up(yard: Yard) {
  claim yard.count(:stacked) + yard.count(:held) + yard.count(:falling) + yard.count(:grounded)
    == yard.baskets.size
  claim every place: Place {
    yard.count(place) == yard.places().count(found => found == place)
  }
}

// The places that the page shows are those of the footings, which the Yard's claims tie to the
// world.
pub proof fn each_place_is_earned(yard: Yard, id: Size) {
  require id < yard.baskets.size
  claim if yard.hoist.slung == id or yard.hand?.id == id { yard.places()[id] == :held }
  claim yard.places()[id] == match yard.baskets[id].footing.on {
    :head => Place.stacked
    :grip => Place.held
    :air => Place.falling
    :ground => Place.grounded
    :basket(other) => yard.places()[other]
  }

  claim (yard.places()[id] == :falling) == (yard.baskets[id].footing.on == :air)

  places.only_the_airborne_fall(footings_of(yard.baskets), id)
}

// The ids of the baskets that are in a place.
fn Yard.ids_in(self, place: Place) -> List<Size> {
  claim result.all_distinct(id => id)

  found = @places()
  List.filled_by(found.size, id => Size(id)).filter(id => found[id] == place)
}

// The ids of the stacked baskets, from the bottom up.
pub fn Yard.tower(self) -> List<Size> {
  claim result.size == @count(:stacked)
  claim every id in 0..@baskets.size { result.has(id) == (@places()[id] == :stacked) }
  claim every at in 1..result.size {
    not (@baskets[result[at - 1]].body.position.y > @baskets[result[at]].body.position.y)
  }

  @ids_in(:stacked).sorted_by(id => @baskets[id].body.position.y)
}

pub fn Yard.tower_loads(self) -> List<Load> {
  claim result.size == @count(:stacked)
  claim every level, id in @tower() { result[level] == @baskets[id].load }

  @tower().map(id => @baskets[id].load)
}

// How many more baskets can be loaded, allowing for those that are on order.
pub fn Yard.room(self) -> Int { most_baskets - @baskets.size - @hoist.fresh_orders() }

pub fn Yard.is_on_errand(self) -> Bool { @errand is not none }
pub fn Yard.can_load(self) -> Bool { @room() > 0 and not @is_on_errand() }

fn Yard.is_idle(self) -> Bool {
  @count(:held) + @count(:falling) == 0 and @hoist.orders.is_empty() and not @is_on_errand()
}

// Takes away all the baskets, including any that are on order, and calls off any errand.
pub fn Yard.clear(edit self) {
  claim @porter.moves_like(old @porter) and @errand is none
  claim if old @errand is some(trip) {
    identical(@outcome, some(Outcome { errand: trip, ending: :called_off }))
      and identical(@porter.home, @porter.x)
  } else {
    identical(@outcome, old @outcome) and identical(@porter, old @porter)
  }

  @end_errand(:called_off)
  self = Yard { porter: @porter, outcome: @outcome, is_porter_frozen: @is_porter_frozen }
}

// The nearest basket, if it's within `reach` of the point. One that's on the rope doesn't count.
pub fn Yard.basket_near(self, point: Vector, reach: F64) -> Size? {
  var nearest: Size? = none, least = reach
  for id, one in @baskets {
    if one.body.is_solid and one.distance_to(point) <= least {
      (nearest, least) = (id, one.distance_to(point))
    }
  }

  nearest
}

fn above_ground(point: Vector) -> Vector { vec2(point.x, max(point.y, basket.shape.half_height)) }

pub fn Yard.advance(edit self) {
  // A tick begins with any sale. After that no basket vanishes, changes its load or is paid for.
  spec start = after_sale(old self)
  claim @baskets.size >= start.baskets.size
  claim every id, one in start.baskets { @baskets[id].load == one.load }
  claim @sales() == start.sales()

  claim if start.errand is some(trip) {
    @has_carried_on(trip)
  } else {
    @errand is none and identical(@outcome, old @outcome)
  }

  // The porter's every move is his answer to the weakest joint.
  spec answered = old @porter.after(reflex.respond(@porter, joints.weakest(@baskets)), @burden())
  claim if not old @is_porter_frozen { @porter.moves_like(answered) }

  // The limits of his body hold while he's frozen, too.
  spec stilled = old @porter.after(reflex.stand_still(@porter), @burden())
  claim if old @is_porter_frozen { @porter.moves_like(stilled) }

  // His home is where that leaves it, unless an errand has just ended.
  claim identical(
    @porter.home,
    if old @is_on_errand() and not @is_on_errand() {
      @porter.x
    } else if old @is_porter_frozen {
      stilled.home
    } else {
      answered.home
    },
  )

  // Unless it's on the rope, a basket is moved by gravity, its contacts, the wind and the
  // person's hand alone.
  claim every id, one in start.baskets {
    @hoist.slung == id
      or identical(
        @baskets[id].body,
        after_tick(
          laws.blown(handled(one, id, start.hand, start.heft()), old @wind()),
          id,
          start.hand,
          start.heft(),
          @contacts,
        ),
      )
  }

  // Those contacts are where things touched as the tick began, and they only push and rub.
  claim every contact in @contacts { laws.joins_outlines(contact, start.bodies()) }
  claim every contact in @contacts { laws.is_unglued(contact, start.bodies()) }

  // The rope takes only the basket that's next on order or next for the cart, and none appears
  // unless it's ordered.
  spec next_order = old @hoist.orders.first()
  claim every id in 0..start.baskets.size {
    if @hoist.slung == id {
      start.hoist.slung == id or next_order == Order.fetch(id) or start.next_for_cart() == id
    }
  }

  claim every id in start.baskets.size..@baskets.size {
    @hoist.slung == id and next_order == Order.fresh(@baskets[id].load)
  }

  // The rope follows the porter about, so its basket mustn't pass that on to any other.
  claim if @hoist.slung is some(id) {
    every contact in @contacts { not laws.involves(contact, bearing.first_basket_index + id) }
  }

  // No basket is held or falling without a reason.
  claim @has_fresh_footings()

  wanted = if @is_porter_frozen {
    reflex.stand_still(@porter)
  } else {
    reflex.respond(@porter, joints.weakest(@baskets))
  }

  moved_porter = @porter.after(wanted, @burden())
  wind = @wind()
  @sell()
  heft = @heft()
  @work_tools(heft)
  @blow(wind)
  spec steered = @braced_bodies(heft)
  @move_bodies(heft)

  // Only speeds have changed, so these are contacts between the outlines that it began with.
  prove every contact in @contacts {
    laws.joins_outlines(contact, start.bodies()) and laws.is_unglued(contact, start.bodies())
  } by {
    laws.contacts_go_by_outlines(contact, steered, start.bodies())
  }

  @porter = moved_porter
  @glide_hand()
  @mind_errand()
}

// The one that's under way, or else the last one.
spec fn Yard.latest_errand(self) -> Errand? { @errand else @outcome?.errand }

spec fn Yard.sales(self) -> [Load] {
  if @latest_errand() is some(trip) { trip.sold } else { [] }
}

// The errand is a tick further on, and has ended just if nothing is left to sell or time is up.
spec fn Yard.has_carried_on(self, trip: Errand) -> Bool {
  next = @latest_errand() else return false
  is_late = not next.has_arrived and next.ticks >= 60 * 240
  is_over = is_late or @count(:stacked) + @count(:held) + @count(:falling) == 0
  trip.leads_to(next, @porter) and @is_on_errand() == not is_over
}

fn after_sale(yard: Yard) -> Yard {
  var later = copy yard
  later.sell()
  later
}

// This says more than the Yard's claims, since a basket that's let go is held until the next tick.
spec fn Yard.has_fresh_footings(self) -> Bool {
  bearing.only_the_unsupported_fall(footings_of(@baskets), @contacts)
    and every id, one in @baskets {
      @hoist.slung == id
        or @hand?.id == id
        or bearing.is_borne_out(id, one.footing.on, one.seat, @contacts)
    }
}

// The finger, the rope and the hand.
fn Yard.work_tools(edit self, heft: F64) {
  claim laws.keeps_outlines(@bodies(), old @bodies())
  claim @baskets.size >= old @baskets.size
  claim every id, one in old @baskets { @baskets[id].load == one.load }
  claim every id, one in old @baskets {
    @hoist.slung == id or identical(@baskets[id].body, handled(one, id, old @hand, heft))
  }

  claim identical((@errand, @outcome), old (@errand, @outcome))
  claim every id in 0..old @baskets.size {
    if @hoist.slung == id {
      old @hoist.slung == id
        or old @hoist.orders.first() == Order.fetch(id)
        or old @next_for_cart() == id
    }
  }

  claim every id in old @baskets.size..@baskets.size {
    @hoist.slung == id and old @hoist.orders.first() == Order.fresh(@baskets[id].load)
  }

  @steer_finger()
  @work_hoist()
  @tug_held_basket(heft)
}

// A basket's body once it's off the rope, and has been tugged by the hand if it's in that.
spec fn handled(one: Basket, id: Int, hand: Hold?, heft: F64) -> Body {
  if hand is some(hold) and hold.id == id {
    tugged(one, hold.goal, heft)
  } else {
    Body { ..one.body, is_solid: true }
  }
}

fn tugged(one: Basket, goal: Vector, heft: F64) -> Body {
  var held = copy one
  held.draw_toward(goal, origin, tick, heft)
  held.body
}

// A basket's body a tick later. If it's in the hand, that takes its share of each impulse.
spec fn after_tick(start: Body, id: Int, hand: Hold?, heft: F64, contacts: [Contact]) -> Body {
  index = bearing.first_basket_index + id
  if hand is some(hold) and hold.id == id {
    laws.after_tick_in_hand(start, heft, index, contacts)
  } else {
    laws.after_tick(start, index, contacts)
  }
}

fn Yard.bodies(self) -> List<Body> { bearing.line_up(@porter.head(), @finger?.body, @baskets) }
fn Yard.burden(self) -> F64 { bearing.weight_on_head(@contacts) }

// How far a body is from his head or the nearest solid basket. It's negative if they overlap.
fn Yard.clearance(self, one: Body) -> F64 {
  var least = touch.clearance(one, @porter.head())
  for other in @baskets { least = min(least, touch.clearance(one, other.body)) }

  least
}

// A basket that turned solid with something inside it would be flung aside.
fn Yard.has_space_for(self, newcomer: Body) -> Bool {
  if @finger is some(tip) and touch.clearance(newcomer, tip.body) <= 0.0 { return false }
  @clearance(newcomer) > 0.0
}

fn Yard.move_bodies(edit self, heft: F64) {
  proved require 1.0 <= heft <= basket.greatest_heft
  spec before = old @braced_bodies(heft)
  claim @baskets.size == old @baskets.size
  claim every id, one in old @baskets { @baskets[id].load == one.load }
  claim every id, one in old @baskets {
    identical(@baskets[id].body, after_tick(one.body, id, old @hand, heft, @contacts))
  }

  // Whatever the porter does, a basket that isn't in contact with anything flies freely.
  claim every id, one in old @baskets {
    if laws.is_clear(before, bearing.first_basket_index + id) {
      identical(@baskets[id].body, laws.flown(one.body))
    }
  }

  claim every contact in @contacts {
    laws.is_real(contact, before) and laws.is_unglued(contact, before)
  }

  claim laws.are_all_found(@contacts, before, before.size)
  claim @has_fresh_footings()

  proof if @hand is some(hold) { basket.still_has_weight(@baskets[hold.id], heft) }

  var bodies = @braced_bodies(heft)
  contacts = physics.step(edit bodies, @contacts)
  if edit @finger is some(tip) { tip.body = bodies[bearing.finger_index] }
  footings = bearing.footings(bodies, contacts, @gripped())
  @contacts = contacts
  if @hand is some(hold) {
    bodies[bearing.first_basket_index + hold.id].unbrace(@baskets[hold.id].body)
  }

  for id in 0..@baskets.size {
    (footing, seat) = footings[id]
    @baskets[id] = Basket {
      ..@baskets[id],
      body: bodies[bearing.first_basket_index + id],
      footing,
      seat,
    }
  }
}

fn Yard.gripped(self) -> List<Size> { [@hoist.slung, @hand?.id].filter_map(id => id) }

// The porter, the baskets and the ground. This has what's always true of them, and what can be
// asked of them. Each tool, the errand and the tick have a part of their own.
import vectors { vec2 }
import ./basket { Basket, Load, footings_of }
import ./bearing
import ./body { Body, Vector, limited, origin }
import ./errand { Ending, Errand, Outcome, Weather }
import ./finger { Direction, Finger, Strength }
import ./joints
import ./laws
import ./physics { Contact, tick }
import ./places { Place }
import ./porter { Porter }
import ./reflex
import ./touch

part again, hand, hoist, prodding, sale, sending, ticking, ticking_laws

pub const most_baskets = 11

pub type Yard {
  pub readonly baskets: List<Basket> = [],
  pub readonly porter: Porter = Porter {},
  pub readonly finger: Finger? = none,
  pub readonly hand: Hold? = none,
  pub readonly hoist: Hoist = Hoist {},
  pub readonly errand: Errand? = none,
  // How the last errand ended, until the next one begins.
  pub readonly outcome: Outcome? = none,
  // How many times the person has prodded, loaded, picked up or restacked.
  pub readonly provocations: Int = 0,
  pub readonly is_porter_frozen: Bool = false,
  contacts: List<Contact> = [],
  next_serial: Int = 0,
}
  claim @baskets.size <= 11
  // There's room for every new basket that's on order, so the limit never cuts a tower short.
  claim @baskets.size + @hoist.fresh_orders() <= 11
  // No two baskets have the same serial, and none ever gets another.
  claim every id, one in @baskets {
    one.serial < @next_serial and every earlier in 0..id { @baskets[earlier].serial < one.serial }
  }
  claim every method except [advance, sell, clear] {
    every id, one in old @baskets { @baskets.get(id)?.serial == one.serial }
  }
  // The hand and the rope never both have the same basket.
  claim if @hand is some(hold) { hold.id < @baskets.size and @hoist.slung != hold.id }
  // Every basket is solid, apart from the one on the rope.
  claim every id, one in @baskets { one.body.is_solid == (@hoist.slung != id) }
  claim if @hoist.slung is some(id) { id < @baskets.size }
  // A basket is as heavy as the porter takes its load to be, and no stickier than wicker.
  claim every one in @baskets { one.is_true_to_load() }
  // A gripped basket is held.
  claim every id, one in @baskets {
    if @hoist.slung == id or @hand?.id == id { one.footing.on == :grip }
  }
  // Any other is in contact with what it's said to rest on.
  claim every id, one in @baskets {
    one.footing.on == :grip or bearing.is_borne_out(id, one.footing.on, one.seat, @contacts)
  }
  claim places.is_sound(footings_of(@baskets))
  // On an errand, the cart is his home, and nothing is in the person's hand or on order.
  claim @porter.is_home_fixed == (@errand is not none)
  claim if @errand is some(trip) {
    identical(@porter.home, trip.cart)
      and @hand is none
      and @hoist.orders.is_empty()
      and @outcome is none
      and (trip.has_arrived or @hoist.slung is none)
  }
  // Apart from Clear, only a sale removes a basket, and nothing else earns a coin.
  claim every method except [advance, sell, clear] { @baskets.size >= old @baskets.size }
  claim every method except [advance, sell, send] {
    @latest_errand()?.sold == old @latest_errand()?.sold
      and @latest_errand()?.unsold == old @latest_errand()?.unsold
  }
  // An errand never sells more baskets than he set off with.
  claim if @latest_errand() is some(trip) { trip.sold.size + trip.unsold.size <= trip.cargo.size }
  // The tower that he set off with is remembered until he's sent again.
  claim every method except [send] { @latest_errand()?.cargo == old @latest_errand()?.cargo }

// The one that's under way, or else the last one.
spec fn Yard.latest_errand(self) -> Errand? { @errand else @outcome?.errand }

// A yard in which the porter already carries these loads, from the bottom up.
pub fn Yard.new(loads: [Load]) -> Yard {
  var yard = Yard {}
  for level, load in loads {
    y = porter.height + F64(2 * level + 1) * basket.shape.half_height
    _ = yard.add(Basket(load, vec2(0.0, y)))
  }

  yard.advance()
  yard
}

// Returns the new basket's id, or none if there are too many.
fn Yard.add(edit self, new: Basket) -> Size? {
  proved require new.body.is_solid and new.footing.on == :air and new.is_true_to_load()
  proved require @room() > 0 or @hoist.orders.is_empty()
  claim (result is none) == (old @baskets.size == 11)

  if @baskets.size >= most_baskets { return none }
  @baskets.push(Basket { ..new, serial: @next_serial })
  @next_serial += 1
  @baskets.size - 1
}

pub fn Yard.places(self) -> List<Place> { places.all_places(footings_of(@baskets)) }
pub fn Yard.count(self, place: Place) -> Size { places.count_in(footings_of(@baskets), place) }

pub proof fn the_tally_adds_up(yard: Yard) {
  claim yard.count(:stacked) + yard.count(:held) + yard.count(:falling) + yard.count(:grounded)
    == yard.baskets.size
  claim every place: Place {
    yard.count(place) == yard.places().count(found => found == place)
  }
}

// The places that the page shows are those of the footings, which the Yard's claims tie to the
// world.
pub proof fn each_place_is_earned(yard: Yard, id: Size) {
  require id < yard.baskets.size
  claim if yard.hoist.slung == id or yard.hand?.id == id { yard.places()[id] == :held }
  claim yard.places()[id] == match yard.baskets[id].footing.on {
    :head => Place.stacked
    :grip => Place.held
    :air => Place.falling
    :ground => Place.grounded
    :basket(other) => yard.places()[other]
  }

  claim (yard.places()[id] == :falling) == (yard.baskets[id].footing.on == :air)

  places.only_the_airborne_fall(footings_of(yard.baskets), id)
}

// The ids of the baskets that are in a place.
fn Yard.ids_in(self, place: Place) -> List<Size> {
  claim result.all_distinct(id => id)

  found = @places()
  List.filled_by(found.size, id => Size(id)).filter(id => found[id] == place)
}

// The ids of the stacked baskets, from the bottom up.
pub fn Yard.tower(self) -> List<Size> {
  claim result.size == @count(:stacked)
  claim every id in 0..@baskets.size { result.has(id) == (@places()[id] == :stacked) }
  claim every at in 1..result.size {
    not (@baskets[result[at - 1]].body.position.y > @baskets[result[at]].body.position.y)
  }

  @ids_in(:stacked).sorted_by(id => @baskets[id].body.position.y)
}

pub fn Yard.tower_loads(self) -> List<Load> {
  claim result.size == @count(:stacked)
  claim every level, id in @tower() { result[level] == @baskets[id].load }

  @tower().map(id => @baskets[id].load)
}

fn Yard.tower_serials(self) -> List<Int> {
  claim result.size == @count(:stacked)
  claim every level, id in @tower() { result[level] == @baskets[id].serial }

  @tower().map(id => @baskets[id].serial)
}

// How many more baskets can be loaded, allowing for those that are on order.
pub fn Yard.room(self) -> Int { most_baskets - @baskets.size - @hoist.fresh_orders() }

pub fn Yard.is_on_errand(self) -> Bool { @errand is not none }
pub fn Yard.can_load(self) -> Bool { @room() > 0 and not @is_on_errand() }

fn Yard.is_idle(self) -> Bool {
  @count(:held) + @count(:falling) == 0 and @hoist.orders.is_empty() and not @is_on_errand()
}

pub fn Yard.set_porter_frozen(edit self, is_frozen: Bool) { @is_porter_frozen = is_frozen }

// Takes away all the baskets, including any that are on order, and calls off any errand.
pub fn Yard.clear(edit self) {
  claim @porter.moves_like(old @porter) and @errand is none
  claim if old @errand is some(trip) {
    identical(@outcome, some(Outcome { errand: trip, ending: :called_off }))
      and identical(@porter.home, @porter.x)
  } else {
    identical(@outcome, old @outcome) and identical(@porter, old @porter)
  }

  @end_errand(:called_off)
  self = Yard {
    porter: @porter,
    outcome: @outcome,
    is_porter_frozen: @is_porter_frozen,
    next_serial: @next_serial,
  }
}

// The nearest basket, if it's within `reach` of the point. One that's on the rope doesn't count.
pub fn Yard.basket_near(self, point: Vector, reach: F64) -> Size? {
  var nearest: Size? = none, least = reach
  for id, one in @baskets {
    if one.body.is_solid and one.distance_to(point) <= least {
      (nearest, least) = (id, one.distance_to(point))
    }
  }

  nearest
}

fn above_ground(point: Vector) -> Vector { vec2(point.x, max(point.y, basket.shape.half_height)) }

// How far a body is from his head or the nearest solid basket. It's negative if they overlap.
fn Yard.clearance(self, one: Body) -> F64 {
  var least = touch.clearance(one, @porter.head())
  for other in @baskets { least = min(least, touch.clearance(one, other.body)) }

  least
}

// A basket that turned solid with something inside it would be flung aside.
fn Yard.has_space_for(self, newcomer: Body) -> Bool {
  if @finger is some(tip) and touch.clearance(newcomer, tip.body) <= 0.0 { return false }
  @clearance(newcomer) > 0.0
}

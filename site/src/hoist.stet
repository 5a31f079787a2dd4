// The rope that brings baskets to the top of the tower, one at a time, and drops them there. At
// the end of an errand, it takes them off to the cart.
part of yard

// The rope is out of sight once it's wound up to here.
const loft_height = 7.0

// How far a basket falls once it's let go.
const drop_height = 0.08

pub type Order = fresh(Load) | fetch(Size)

pub data Hoist {
  orders: List<Order> = [],
  // The id of the basket that's on the rope.
  slung: Size? = none,
  hook: Vector = vec2(0.0, loft_height),
}

fn Hoist.fresh_orders(self) -> Size { @orders.count(order => order is :fresh(_)) }

fn Hoist.wind_up(edit self, seconds: F64) { @hook.y = min(@hook.y + 22.0 * seconds, loft_height) }

pub fn Hoist.is_wound_up(self) -> Bool { @hook.y >= loft_height }

pub fn Yard.order(edit self, load: Load) {
  claim identical(@baskets, old @baskets) and identical(@porter, old @porter)
  claim if old @is_on_errand() { identical(self, old self) }

  if not @can_load() { return }
  @hoist.orders.push(:fresh(load))
  @provocations += 1
}

// The baskets that have gone over. Any on the tower come first, since nothing would stand on those.
fn Yard.spilled(self) -> List<Size> { @ruin() + @ids_in(:grounded) }

// The ids in the tower, from its top down to the lowest basket that's overturned.
fn Yard.ruin(self) -> List<Size> {
  tower = @tower()
  standing = tower.find_where(id => @baskets[id].is_overturned()) else tower.size
  tower[standing..].reversed()
}

// The spilled baskets that the hoist hasn't been asked to fetch.
pub fn Yard.strays(self) -> List<Size> {
  @spilled().filter(id => not @hoist.orders.has(:fetch(id)))
}

pub fn Yard.restack(edit self) {
  claim identical(@baskets, old @baskets) and identical(@porter, old @porter)
  claim if old @is_on_errand() { identical(self, old self) }

  if @is_on_errand() or @strays().is_empty() { return }
  for id in @strays() { @hoist.orders.push(:fetch(id)) }

  @provocations += 1
}

// Moves the rope on by a tick.
fn Yard.work_hoist(edit self) {
  if @hoist.slung is some(id) {
    @hoist.hook = @baskets[id].body.position
    if @errand is some(trip) { @unload(id, trip) } else { @bring_to_tower(id) }
  } else {
    @hoist.wind_up(tick)
    if @hoist.is_wound_up() { @take_next() }
  }
}

fn Yard.take_next(edit self) {
  proved require @hoist.slung is none

  if not @hoist.orders.is_empty() {
    @sling(@hoist.orders.remove(0))
  } else if @next_for_cart() is some(top) {
    @hook_up(top)
  }
}

// The basket that the rope should take off him at the cart next. It waits if he has been driven
// away.
fn Yard.next_for_cart(self) -> Size? {
  claim if result is some(top) {
    @errand is some(trip)
      and trip.has_arrived
      and (@porter.x - trip.cart).abs() <= 1.5
      and top < @baskets.size
      and @places()[top] == :stacked
      and every id, one in @baskets {
        if @places()[id] == :stacked { not (one.body.position.y > @baskets[top].body.position.y) }
      }
  }

  trip = try @errand
  if trip.has_arrived and trip.is_near_cart(@porter) { @tower().last() } else { none }
}

fn Yard.sling(edit self, order: Order) {
  proved require @hoist.slung is none and @errand is none
  proved require if order is :fresh(_) { @room() > 0 }

  wanted: Size? = match order {
    :fresh(load) => @add(Basket(load, vec2(@porter.x, loft_height)))
    :fetch(id) if (@spilled() + @ids_in(:falling)).has(id) and @hand?.id != id => id
    :fetch(_) => none
  }

  if wanted is some(id) { @hook_up(id) }
}

// A basket on the rope passes in front of the tower, so it can't knock that over on its way.
fn Yard.hook_up(edit self, id: Size) {
  proved require @hoist.slung is none and id < @baskets.size and @hand?.id != id
  proved require if @errand is some(trip) { trip.has_arrived }

  @hoist.slung = id
  @baskets[id].body.is_solid = false
  @baskets[id].footing = places.in_grip
}

// Loads or restacks the basket that's on the rope.
fn Yard.bring_to_tower(edit self, id: Size) {
  proved require @hoist.slung == id and @errand is none

  summit = @tower().last().map(top => @baskets[top].body) else @porter.head()

  // While there's more to take off the tower, this basket is dropped beside him and fetched later.
  is_too_soon = @ruin().any(other => @hoist.orders.has(:fetch(other)))
  goal = if is_too_soon { beside(@porter.head()) } else { drop_point(summit, @porter.head()) }
  if @may_unhook(id, goal) {
    @unhook(id)
    if is_too_soon { @hoist.orders.push(:fetch(id)) }
  } else {
    @baskets[id].draw_toward(goal, summit.velocity, tick)
  }
}

// Where to let go over `summit`, the highest thing that the porter carries. It errs toward his
// head, which straightens a crooked tower.
fn drop_point(summit: Body, head: Body) -> Vector {
  var top = summit.position.y
  for corner in summit.corners() { top = max(top, corner.y) }

  x = summit.position.x + limited(head.position.x - summit.position.x, 0.03)
  vec2(x, top + basket.shape.half_height + drop_height)
}

// Where to let go of a basket so that it misses the tower.
fn beside(head: Body) -> Vector { head.position + vec2(1.0, 0.0) }

// Takes one of his own to the cart, where it hangs until it's sold. Any other is set down.
fn Yard.unload(edit self, id: Size, trip: Errand) {
  proved require @hoist.slung == id

  is_his = trip.may_sell(@baskets[id])
  rest = if is_his { trip.bed() } else { @free_roadside(trip) }
  if not is_his and @may_unhook(id, rest) {
    @unhook(id)
  } else {
    @baskets[id].draw_toward(over_and_down(@baskets[id].body, rest), origin, tick)
  }
}

// The first place by the road that has room for a basket.
fn Yard.free_roadside(self, trip: Errand) -> Vector {
  for place in 0..2 * most_baskets {
    if @has_space_for(Basket(:bread, trip.roadside(place)).body) { return trip.roadside(place) }
  }

  trip.roadside(2 * most_baskets)
}

// Where to pull a basket that's bound for the cart's bed or the ground. It rises until it's over
// that.
fn over_and_down(cargo: Body, rest: Vector) -> Vector {
  if (cargo.position.x - rest.x).abs() < 0.02 {
    rest
  } else {
    vec2(rest.x, max(cargo.position.y, rest.y) + 0.06)
  }
}

fn has_arrived(cargo: Basket, goal: Vector) -> Bool {
  (cargo.body.position - goal).length() < 0.015 and cargo.tilt().abs() < 0.02
}

fn Yard.may_unhook(self, id: Size, goal: Vector) -> Bool {
  has_arrived(@baskets[id], goal) and @has_space_for(@baskets[id].body)
}

fn Yard.unhook(edit self, id: Size) {
  proved require @hoist.slung == id

  @baskets[id].body.is_solid = true
  @hoist.slung = none
}

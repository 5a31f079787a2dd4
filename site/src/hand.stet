// The person's hand, which carries a basket with all that rides on it. A pointer puts it anywhere
// at once. The keys move in steps, each of which would be a jerk, so the hand glides along the way
// that they've laid out.
part of yard

// The most that a glide speeds up or slows down, in m/s². A pile tips more easily the taller it is,
// so across, this is divided by the number of riders.
const hardest_glide = 2.5

// Wicker is so springy that even gentle presses could rock a tall pile over, if they kept time with
// it. So the hand adds nothing to a sway that's this fast, in m/s for each rider.
const fastest_sway = 0.009

// It turns a corner once it's this near, and this slow.
const corner_reach = 0.02
const corner_speed = 0.1

pub data Hold {
  id: Size,
  goal: Vector,
  // Where each press of a key has led, from the one that the goal is gliding to.
  route: List<Vector> = [],
  velocity: Vector = origin,
}

pub fn Hold.destination(self) -> Vector { @route.last() else @goal }

pub fn Yard.pick_up(edit self, id: Size) {
  claim if old @is_on_errand() {
    identical(self, old self)
  } else if id < @baskets.size and @hoist.slung != id {
    @hand?.id == id
  }

  claim @baskets.size == old @baskets.size
  claim every other, one in old @baskets { identical(@baskets[other].body, one.body) }
  claim identical(@porter, old @porter)

  if id < @baskets.size and @hoist.slung != id and not @is_on_errand() {
    @hand = Hold { id, goal: @baskets[id].body.position }
    @baskets[id].footing = places.in_grip
    @provocations += 1
  }
}

// Puts a new basket in the person's hand. It returns false if there are too many, if something
// is in the way, or if he's on an errand.
pub fn Yard.pick_up_new(edit self, load: Load, point: Vector) -> Bool {
  claim @baskets.size == old @baskets.size + (if result { 1 } else { 0 })
  claim if result { @hand?.id == old @baskets.size }
  claim every other, one in old @baskets { identical(@baskets[other].body, one.body) }
  claim identical(@porter, old @porter)
  claim if old @is_on_errand() { identical(self, old self) }

  new = Basket(load, above_ground(point))
  if not @can_load() or not @has_space_for(new.body) { return false }
  id = @add(new) else return false
  @pick_up(id)
  true
}

pub fn Yard.move_hand(edit self, point: Vector) {
  claim identical(@baskets, old @baskets) and identical(@porter, old @porter)

  if edit @hand is some(hold) { hold = Hold { id: hold.id, goal: above_ground(point) } }
}

// Has the hand go on to the point, after any others that it has been led to, and gently.
pub fn Yard.lead_hand(edit self, point: Vector) {
  claim identical(@baskets, old @baskets) and identical(@porter, old @porter)

  if edit @hand is some(hold) { hold.route.push(above_ground(point)) }
}

pub fn Yard.let_go(edit self) {
  claim @hand is none
  claim identical(@baskets, old @baskets) and identical(@porter, old @porter)

  @hand = none
  if edit @finger is some(tip) and tip.stage is :following(_) { tip.withdraw() }
}

fn Yard.tug_held_basket(edit self, heft: F64) {
  if @hand is some(hold) { @baskets[hold.id].draw_toward(hold.goal, origin, tick, heft) }
}

// How many times heavier the basket in the hand is with its riders than without.
fn Yard.heft(self) -> F64 {
  claim 1.0 <= result <= basket.greatest_heft
  claim if @hand is some(hold) and joints.resting_on(@baskets, hold.id).size == 1 { result == 1.0 }

  hold = @hand else return 1.0
  kilos = joints.resting_on(@baskets, hold.id).sum(id => Int(@baskets[id].load.kilos))
  F64(kilos) / F64(@baskets[hold.id].load.kilos)
}

// The hand makes its basket as hard to shift as the whole pile, or the riders would twist it over.
fn Yard.braced_bodies(self, heft: F64) -> List<Body> {
  var bodies = @bodies()
  if @hand is some(hold) {
    bodies[bearing.first_basket_index + hold.id] = @baskets[hold.id].body.braced(heft)
  }

  bodies
}

fn Yard.glide_hand(edit self) {
  claim identical(self, Yard { ..old self, hand: @hand }) and @hand?.id == old @hand?.id

  var hold = @hand else return
  riders = joints.resting_on(@baskets, hold.id).filter(id => id != hold.id)
  hold.glide(@baskets[hold.id].body, riders.map(id => @baskets[id].body))
  @hand = hold
}

// Moves the goal on by a tick. A basket with no riders has nothing to spill, and needn't lag.
fn Hold.glide(edit self, held: Body, riders: [Body]) {
  claim @id == old @id

  if riders.is_empty() or @route.is_empty() {
    self = Hold { id: @id, goal: @destination() }
    return
  }

  while @route.size > 1 and @is_lined_up(@route[0], @route[1]) { _ = @route.remove(0) }

  (way, count) = (@route[0] - @goal, F64(riders.size))
  var across = urge(@velocity.x, way.x, hardest_glide / count)
  sway = (riders.sum(rider => rider.velocity.x) / count - held.velocity.x) / (fastest_sway * count)
  if across * sway < 0.0 { across *= max(1.0 - sway * sway, 0.0) }
  @velocity += vec2(across, urge(@velocity.y, way.y, hardest_glide)) * tick
  @goal += @velocity * tick
}

// Whether it's on the line of a press, so that to set off along that would cut no corner.
fn Hold.is_lined_up(self, from: Vector, to: Vector) -> Bool {
  step = (to - from).abs()
  aside = if step.x > step.y { vec2(0.0, 1.0) } else { vec2(1.0, 0.0) }
  (from - @goal).dot(aside).abs() < corner_reach and @velocity.dot(aside).abs() < corner_speed
}

// The acceleration that will stop it so far ahead. It plans to brake at half of `hardest`, and
// eases off over the last of the way, so as to neither overshoot nor stop with a jolt.
fn urge(speed: F64, way: F64, hardest: F64) -> F64 {
  briskness = min(5.0 * hardest, 8.0)
  wanted = limited(way * briskness, (hardest * way.abs()).sqrt())
  limited((wanted - speed) * 3.0 * briskness, hardest)
}

import ./helpers { distance, mixed_loads, rocking_tower, run, settled }

test "eleven baskets of anything stay where they are" {
  var yard = Yard(List.filled(11, each(Load.all)))
  run(edit yard, 10.0)
  expect yard.count(:stacked) == 11
  expect yard.baskets.all(one => one.body.position.x.abs() < 0.01)
}

test "a twelfth basket is refused" {
  var yard = Yard(mixed_loads)
  expect yard.add(Basket(:bread, vec2(2.0, 1.0))) is none
}

test "a dropped basket falls, and then is stacked or grounded" {
  (x, place) = each((0.1, Place.stacked), (0.22, Place.grounded), (1.0, Place.grounded))
  var yard = Yard([])
  _ = yard.add(Basket(:melons, vec2(x, 2.1)))
  run(edit yard, 0.1)
  expect yard.places() == [:falling]
  run(edit yard, 4.0)
  expect yard.places() == [place]
}

test "there's still ground after he has run for an hour" {
  var yard = Yard { porter: Porter { x: porter.top_speed * 3600.0 } }
  _ = yard.add(Basket(:bread, vec2(yard.porter.x + 1.0, 1.0)))
  run(edit yard, 2.0)
  expect yard.places() == [:grounded]
}

test "a basket lands the same anywhere that he could run to in a year" (way: i16, turn: u8) {
  far = F64(way) / 32768.0 * porter.top_speed * 365.0 * 86400.0
  var yard = Yard { porter: Porter { x: far } }
  _ = yard.add(Basket(:bread, vec2(far, 0.5)))
  yard.baskets[0].body.angle = F64(turn) / 400.0
  run(edit yard, 2.0)
  expect yard.places() == [:grounded] and yard.baskets[0].body.position.y.is_near(0.135, 0.001)
}

test "the porter's knees give under the weight" {
  yard = settled([:melons, :melons, :bread])
  expect yard.burden().is_near(196.2, 0.5)
  expect yard.porter.crouch.is_near(0.0234, 0.0005)
}

test "the weight that he judges by is the weight that presses on his head" {
  yard = settled(List.filled(3, each(Load.all)))
  joint = joints.all(yard.baskets)[0]
  expect yard.burden().is_near(F64(joint.kilos) * 9.81, 0.5)
}

// The joints after one more tick, with the porter and all the baskets going that much faster.
fn joints_at_speed(take yard: Yard, velocity: Vector) -> List<joints.Joint> {
  yard.porter.speed += velocity.x
  yard.porter.sinking -= velocity.y
  for edit one in yard.baskets { one.body.velocity += velocity }

  yard.advance()
  joints.all(yard.baskets)
}

test "a basket that's 1 cm inside the edge isn't tipping, even at a sprint" {
  var yard = Yard { is_porter_frozen: true }
  _ = yard.add(Basket(:bread, vec2(0.18, 1.795)))
  run(edit yard, 2.0)
  expect not joints_at_speed(yard, vec2(each(0.0, porter.top_speed), 0.0))[0].is_tipping()
}

test "a wobbling tower is judged the same, however fast he and it are going together" (
  loads: [Load; 5],
  level: u8,
  moment: u8,
  x: i8,
  y: i8,
) {
  var yard = Yard(loads)
  yard.prod(level % 5, :right, :shove)
  run(edit yard, F64(moment) / 240.0)
  yard.finger = none
  still = joints_at_speed(yard, origin)
  moving = joints_at_speed(yard, vec2(F64(x) / 40.0, F64(y) / 128.0))
  expect moving.map(joint => joint.basket) == still.map(joint => joint.basket)
  for at, joint in moving {
    expect joint.stray().is_near(still[at].stray(), 1e-6)
    expect joint.height().is_near(still[at].height(), 1e-6)
  }
}

test "what the porter does makes no difference to a basket in the air" {
  var calm = Yard([])
  _ = calm.add(Basket(:bread, vec2(0.0, 4.0)))
  var frantic = Yard { ..calm, porter: Porter { speed: 2.0, lean: 0.1, crouch: 0.3 } }
  run(edit calm, 0.5)
  run(edit frantic, 0.5)
  expect calm.baskets == frantic.baskets
}

test "what the porter does makes no difference to a pile that's toppling on the ground" {
  var calm = Yard(mixed_loads[..5])
  for level in 0..4 {
    _ = calm.add(Basket(:bread, vec2(0.15 * F64(level), 0.14 + 0.28 * F64(level))))
  }

  var busy = copy calm
  busy.prod(3, :right, :shove)
  run(edit calm, 1.5)
  run(edit busy, 1.5)
  expect busy.porter.x > calm.porter.x + 0.2 and calm.baskets[8].body.position.y < 0.6
  expect calm.baskets[5..] == busy.baskets[5..]
}

test "with no friction to pass it on, his run leaves the upper baskets where they were" {
  var yard = settled([:bread, :melons, :feathers])
  yard.baskets[1].body.friction = 0.0
  for _ in 0..24 {
    yard.porter = Porter { ..yard.porter, speed: 0.1, lean: 0.0, effort: porter.Effort {} }
    yard.advance()
  }

  expect yard.count(:stacked) == 3 and yard.baskets[0].body.velocity.x.is_near(0.1, 0.005)
  expect yard.baskets[1..].all(one => one.body.velocity.x.abs() < 0.002)
}

type Mischief =
  | order(Load)
  | prod(u8, Direction, Strength)
  | carry(u8, i8, u8)
  | bring(Load, i8, u8)
  | swipe(i8, u8, Strength)
  | let_go
  | restack
  | freeze

fn somewhere(yard: Yard, x: i8, y: u8) -> Vector {
  vec2(yard.porter.x + F64(x) / 60.0, F64(y) / 40.0 - 1.0)
}

fn commit(edit yard: Yard, mischief: Mischief) {
  match mischief {
    :order(load) => yard.order(load)
    :prod(id, direction, strength) => yard.prod(id % 12, direction, strength)
    :carry(id, x, y) => {
      yard.pick_up(id % 12)
      yard.move_hand(somewhere(yard, x, y))
    }
    :bring(load, x, y) => _ = yard.pick_up_new(load, somewhere(yard, x, y))
    :swipe(x, y, strength) =>
      yard.guide_finger(somewhere(yard, 0, y), somewhere(yard, x, y), :left, strength)
    :let_go => yard.let_go()
    :restack => yard.restack()
    :freeze => yard.set_porter_frozen(not yard.is_porter_frozen)
  }
}

test "after any mischief, every basket comes to rest on the porter or on the ground" (
  deeds: [Mischief; 12],
) {
  set_time_limit(300s)
  var yard = Yard(mixed_loads[..8])
  for mischief in deeds {
    commit(edit yard, mischief)
    run(edit yard, 0.4)
    expect yard.room() >= 0
    expect yard.baskets.all(one => one.body.position.y > 0.0 and one.body.velocity.length() < 30.0)
  }

  yard.let_go()
  run(edit yard, 3.0)
  var seconds = 0
  while yard.count(:held) + yard.count(:falling) + yard.hoist.orders.size > 0 {
    run(edit yard, 1.0)
    seconds += 1
    expect seconds < 30
  }
}

test "once he has run for 10 s, he stops within 5 more, through any mischief or a Clear" (
  deeds: [Mischief; 10],
  cleared_at: u8,
) {
  set_time_limit(300s)
  var yard = rocking_tower(), run_ticks = 0
  while run_ticks < 10 * 240 {
    yard.advance()
    run_ticks = if yard.porter.speed.abs() > 0.8 { run_ticks + 1 } else { 0 }
  }

  var ticks = 0
  while yard.porter.speed != 0.0 {
    if ticks % 24 == 0 { commit(edit yard, deeds[ticks / 24 % 10]) }
    if ticks == 400 - 2 * Int(cleared_at) { yard.clear() }
    yard.advance()
    ticks += 1
    expect ticks <= 5 * 240
  }
}

// Checks one tick against the world itself, and uses none of the contacts that the yard found.
fn audit_tick(edit yard: Yard) {
  start = copy yard
  yard.advance()
  found = yard.places()
  for id, one in start.baskets {
    if yard.hand?.id == id or yard.hoist.slung == id {
      expect found[id] == :held
      continue
    }

    gap = match yard.baskets[id].footing.on {
      :head => distance(one.body, start.porter.head())
      :ground => one.body.corners().map(corner => corner.y).min() else panic("it has corners")
      :grip => distance(one.body, start.finger?.body else panic("nothing grips it"))
      :basket(other) => distance(one.body, start.baskets[other].body)
      :air => {
        expect one.body.corners().all(corner => corner.y > 0.0)
        continue
      }
    }

    expect gap <= 0.03 + 1e-9
  }
}

test "all through any mischief, each basket is within 3 cm of what it's said to rest on" (
  deeds: [Mischief; 6],
) {
  set_time_limit(300s)
  var yard = Yard(mixed_loads[..5])
  for mischief in deeds {
    commit(edit yard, mischief)
    for _ in 0..80 { audit_tick(edit yard) }
  }
}

test "he goes after a top basket that's tipping, though the tower as a whole leans the other way" {
  side = each(-1.0, 1.0)
  var yard = Yard([])
  for level, (load, x) in [(Load.melons, 0.0), (Load.melons, -0.15), (Load.feathers, 0.1)] {
    _ = yard.add(Basket(load, vec2(side * x, 1.795 + 0.27 * F64(level))))
  }

  run(edit yard, 0.02)
  expect joints.all(yard.baskets)[0].stray() * side < -0.03
  expect joints.weakest(yard.baskets)?.basket == 2 and yard.porter.speed * side > 0.0
}

test "no basket in a wreck is left falling, even if it's wedged between others" {
  variation = each(0..66)
  var yard = settled(mixed_loads)
  yard.set_porter_frozen(variation % 2 == 0)
  yard.prod(variation % 11, :right, :wallop)
  run(edit yard, 0.3 + F64(variation) / 900.0)
  yard.prod(variation % 7, :left, :wallop)
  run(edit yard, 8.0)
  expect yard.count(:falling) == 0
}

// The force between two bodies in the last tick, in newtons.
fn force_between(yard: Yard, one: Int, other: Int) -> F64 {
  yard.contacts
    .filter(contact => (contact.first, contact.second) == (min(one, other), max(one, other)))
    .sum(contact => contact.impulses.sum(impulse => impulse.press) / tick)
}

test "in any heap that's at rest, each basket presses on what it's said to rest on" (
  drops: [(Load, i8, u8); 4],
) {
  set_time_limit(300s)
  var yard = Yard([])
  for level, (load, x, turn) in drops {
    _ = yard.add(Basket(load, vec2(3.0 + F64(x) / 400.0, 0.3 + 0.56 * F64(level))))
    yard.baskets[level].body.angle = F64(turn) / 40.0
  }

  run(edit yard, 4.0)
  if yard.baskets.any(one => one.body.velocity.length() > 0.001) { return }
  for id, one in yard.baskets {
    below = match one.footing.on {
      :ground => 0
      :basket(other) => bearing.first_basket_index + other
      else => panic("it's at rest, far from him")
    }

    expect force_between(yard, bearing.first_basket_index + id, below) > 0.0
  }
}

// Checks each body that has turned solid since `before`, at the place where it did so.
fn audit_arrivals(before: [Body], yard: Yard) {
  now = yard.bodies()
  for index, one in now {
    if not one.is_solid or before.get(index)?.is_solid == true { continue }

    // A body that exactly touches another isn't inside it, so this is a nanometer smaller.
    var inner = copy (before.get(index) else one)
    inner.shape.half_base -= 1e-9
    inner.shape.half_top -= 1e-9
    inner.shape.half_height -= 1e-9

    // Body 0 is the ground, which a new basket may be standing on.
    for other in 1..now.size {
      if other == index or not now[other].is_solid { continue }
      expect distance(inner, before.get(other) else now[other]) > 0.0
    }
  }
}

type Arrival = by_rope | by_hand | finger

test "nothing turns solid while it's inside something else" (arrivals: [(Arrival, i8, i8); 3]) {
  var yard = Yard([])
  for (arrival, x, y) in arrivals {
    // They all crowd around his head.
    point = vec2(F64(x) / 400.0, 1.8 + F64(y) / 400.0)
    var before = yard.bodies()
    match arrival {
      :by_rope => yard.order(:bread)
      :by_hand => _ = yard.pick_up_new(:bread, point)
      :finger => yard.guide_finger(point, point, :left, :nudge)
    }

    for _ in 0..200 {
      audit_arrivals(before, yard)
      before = yard.bodies()
      yard.advance()
    }
  }
}

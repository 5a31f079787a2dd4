import random
import ./helpers { has_ended, opening_loads, pile_up, run, run_until, sent, settled }

const three_loads: List<Load> = [:melons, :bread, :feathers]

fn loads_of(initials: Str) -> List<Load> {
  initials.bytes.filter_map(initial => Load.all.first_where(load => load.name[0] == initial))
}

fn called_off(loads: [Load]) -> Yard {
  var scene = sent(loads)
  scene.clear()
  scene
}

// Presses Same again as soon as that works, and then leaves him alone.
fn expect_again(edit scene: Yard, loads: [Load]) {
  run_until(edit scene, 5, now => now.can_load_again())
  outcome = copy scene.outcome
  scene.load_again()
  run_until(edit scene, 30, now => now.can_send())
  run(edit scene, 5.0)
  expect scene.tower_loads() == loads and scene.outcome == outcome
}

type Obstacle = no_errand | under_way | carrying | in_hand | on_order | on_rope | falling

test "Same again does nothing unless an errand has ended, his head is bare and all is at rest" {
  var scene = called_off(three_loads)
  expect scene.can_load_again()
  match each(Obstacle.all) {
    :no_errand => {
      scene = settled(three_loads)
      scene.clear()
    }
    :under_way => scene = sent(three_loads)
    :carrying => {
      scene.order(:bread)
      run(edit scene, 2.0)
    }
    :in_hand => expect scene.pick_up_new(:melons, vec2(2.0, 2.0))
    :on_order => scene.load_again()
    :on_rope => {
      scene.order(:melons)
      scene.advance()
    }
    :falling => {
      expect scene.pick_up_new(:melons, vec2(2.0, 2.0))
      scene.let_go()
      scene.advance()
    }
  }

  before = copy scene
  scene.load_again()
  expect scene == before and not scene.can_load_again()
}

test "an overhang isn't copied" {
  var scene = settled([:melons, :melons])
  expect scene.pick_up_new(:bread, vec2(0.15, 2.36))
  scene.let_go()
  run(edit scene, 2.0)
  expect scene.baskets[2].body.position.x - scene.baskets[1].body.position.x > 0.1
  scene.send(:breeze)
  scene.clear()
  expect_again(edit scene, [:melons, :melons, :bread])
  expect scene.baskets.all(one => one.body.position.x.is_near(scene.porter.x, 0.02))
}

test "after a spill, grounded baskets are fetched only once there's no room for new ones" {
  (size, left_lying) = each((5, 5), (7, 4), (11, 0))
  loads = List.filled(size, Load.feathers)
  var scene = sent(loads, weather: :gale)
  run_until(edit scene, 30, has_ended)
  expect scene.outcome?.ending == Ending.spilled
  expect_again(edit scene, loads)
  expect scene.count(:grounded) == left_lying
}

test "grounded baskets of other loads can leave no room, and then nothing is loaded until Clear" {
  loads = List.filled(8, Load.bread) + [Load.melons]
  var scene = called_off(loads)
  for at, load in [Load.melons, Load.feathers, Load.feathers, Load.feathers] {
    expect scene.can_load_again()
    expect pile_up(edit scene, [load], F64(at + 1))
    run(edit scene, 0.5)
  }

  before = copy scene
  scene.load_again()
  expect scene == before and not scene.can_load_again()
  scene.clear()
  expect_again(edit scene, loads)
}

test "a pile on the ground is taken from its top, so that it doesn't come down" {
  loads = List.filled(6, Load.bread)
  var scene = called_off(loads)
  expect pile_up(edit scene, List.filled(8, Load.bread), 4.2)
  run(edit scene, 4.0)
  expect_again(edit scene, loads)
  expect scene.baskets[..5].all(one => one.body.velocity.length() < 0.001)
  expect scene.places()[..5].all(place => place == :grounded)
}

test "Same again waits for a tower that has landed on its base, but is still coming down" {
  (initials, ticks, is_frozen) = each(("fffffffffff", 266, false), ("bmmfmmbfmff", 1242, true))
  loads = loads_of(initials)
  var scene = sent(loads)
  for _ in 0..ticks { scene.advance() }

  scene.prod(0, :left, :wallop)
  run_until(edit scene, 10, has_ended)
  scene.set_porter_frozen(is_frozen)
  expect scene.count(:grounded) == 11 and not scene.can_load_again()
  expect_again(edit scene, loads)
}

test "a pile within 4 m of him disables it, but not one that's below his head" {
  (height, x, is_enabled) = each(
    (8, 0.46, false),
    (8, -0.46, false),
    (5, 0.0, true),
    (6, 3.95, false),
    (6, -3.95, false),
    (8, 4.05, true),
    (8, -4.05, true),
  )
  var scene = called_off(three_loads)
  expect pile_up(edit scene, List.filled(height, Load.bread), x)
  run(edit scene, 2.0)
  expect scene.count(:grounded) == height and scene.can_load_again() == is_enabled
  if is_enabled { expect_again(edit scene, three_loads) }
}

// Either it's disabled and moves nothing, or he ends up with the whole tower.
fn expect_all_or_nothing(edit scene: Yard, loads: [Load]) {
  before = copy scene
  scene.load_again()
  if before.can_load_again() {
    run(edit scene, 40.0)
    expect scene.tower_loads() == loads
  } else {
    expect scene == before
  }
}

test "a tall pile that leans toward him doesn't leave him with part of the tower" {
  loads = loads_of("ffffffffmmm")
  var scene = called_off(loads)
  run(edit scene, 3.0)
  expect pile_up(edit scene, loads, each(1.15, 1.1, 0.9), lean: -0.01)
  run(edit scene, 40.0)
  expect scene.count(:grounded) == 11
  expect_all_or_nothing(edit scene, loads)
}

// Leaves him bareheaded and strolling back to his home, which is that way.
fn drive_from_home(edit scene: Yard, way: Direction) {
  for _ in 0..5 { scene.order(:melons) }

  run(edit scene, 5.0)
  scene.prod(2, if way == :left { :right } else { :left }, :wallop)
  run(edit scene, 1.5)
  scene.clear()
}

// Drawn numbers tend to be small, so these come from a seed. They favor the piles that are
// likeliest to come down on him: near, leaning his way, and with heavy loads on those that are
// fetched first.
test "it gives the whole tower or nothing, wherever a pile of its loads stands or falls" (
  seed: u64,
) {
  set_time_limit(600s)
  var rng = random.new(seed)
  var loads = List.filled_by(11, _ => Load.all[min(rng.below(5), 2)])
  if rng.below(4) > 0 { loads.sort_by(load => load.kilos) }
  side = Direction.all[rng.below(2)]
  var scene = called_off(loads)
  if rng.below(4) == 0 { drive_from_home(edit scene, side) }
  distance = if rng.below(2) == 0 { 0.7 + 0.8 * rng.float() } else { 7.0 * rng.float() }
  lean = 0.005 + 0.015 * rng.float()
  pile = loads[..min(4 + rng.below(20), 11)]
  _ = pile_up(edit scene, pile, scene.porter.x + side.sign * distance, lean: -side.sign * lean)

  // It's pressed as soon as it works.
  for _ in 0..200 {
    if not scene.can_load_again() { run(edit scene, 0.1) }
  }

  expect_all_or_nothing(edit scene, loads)
}

test "a pile within 4 m of the home that he's strolling to disables it too" {
  (x, looms) = each((3.9, true), (4.1, false))
  expect looms_over(Basket(:bread, vec2(x, 1.4)), Porter { x: -2.5, home: 0.0 }) == looms
}

test "the opening tower comes back after it has been walloped to the ground" {
  var scene = sent(opening_loads)
  direction = each(Direction.all)
  while not has_ended(scene) {
    if scene.tower().get(scene.count(:stacked) / 2) is some(id) {
      scene.prod(id, direction, :wallop)
    }

    run(edit scene, 0.6)
  }

  run(edit scene, 10.0)
  expect scene.count(:grounded) == 7 and scene.can_load_again()
  expect_again(edit scene, opening_loads)
}

test "any tower comes back whole, however its errand went" (
  loads: [Load; 11],
  height: u8,
  weather: Weather,
  wallops: [(u8, u8, Direction); 3],
  is_cleared: Bool,
  is_frozen: Bool,
) {
  set_time_limit(300s)
  tower = loads[..11 - height % 11]
  var scene = sent(tower, weather: weather)
  for (delay, level, direction) in wallops {
    run(edit scene, F64(delay) / 100.0)
    scene.prod(level % 11, direction, :wallop)
  }

  run(edit scene, 0.7)
  if not is_cleared { run_until(edit scene, 120, has_ended) }
  if is_cleared or scene.count(:stacked) > 0 { scene.clear() }
  scene.set_porter_frozen(is_frozen)
  expect_again(edit scene, tower)
}

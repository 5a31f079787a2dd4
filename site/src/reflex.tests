import random
import vectors { vec2 }
import ./basket { Load }
import ./finger { Direction, Strength }
import ./helpers { mixed_loads, run, settled }
import ./yard { Yard }

test "the porter saves a tower that falls if he stands still" {
  (direction, is_frozen) = (each(Direction.all), each(false, true))
  var yard = settled(mixed_loads[..7])
  yard.set_porter_frozen(is_frozen)
  yard.prod(3, direction, :shove)
  run(edit yard, 6.0)
  expect (yard.count(:stacked) == 7) == not is_frozen
}

test "he survives a nudge anywhere on a full tower" {
  var yard = settled(mixed_loads)
  yard.prod(each(0..11), :left, :nudge)
  run(edit yard, 5.0)
  expect yard.count(:stacked) == 11
}

test "he goes the way that the weight is going, leans with its swing, and bends his knees" {
  direction = each(Direction.all)
  var yard = settled(List.filled(7, Load.bread))
  resting_crouch = yard.porter.crouch
  yard.prod(3, direction, :shove)
  run(edit yard, 0.4)
  expect yard.porter.speed * direction.sign > 0.3
  expect yard.porter.lean * direction.sign < -0.005
  expect yard.porter.crouch > resting_crouch + 0.01
}

test "afterward he walks back and stands still" {
  var yard = settled(mixed_loads[..each(3, 7, 11)])
  yard.prod(2, :right, :shove)
  run(edit yard, 25.0)
  expect yard.count(:stacked) == yard.baskets.size
  expect yard.porter.x.abs() < 1.0 and yard.porter.speed.abs() < 0.02
}

// A straight tower, with one more basket set down on it `x` meters off center.
fn lopsided(loads: [Load], top: Load, x: F64) -> Yard {
  var scene = settled(loads)
  expect scene.pick_up_new(top, scene.baskets[loads.size - 1].body.position + vec2(x, 0.28))
  scene.let_go()
  scene
}

test "he doesn't run off for good with melons that overhang" {
  var scene = lopsided([:feathers], :melons, 0.2)
  run(edit scene, 60.0)
  expect scene.count(:stacked) == 2 and scene.porter.speed.abs() < 0.1
}

test "he keeps any short tower that stands by itself, and stays in the yard with it" (
  base: Load,
  top: Load,
  is_taller: Bool,
  x: i8,
) {
  set_time_limit(300s)
  var scene = lopsided(List.filled(if is_taller { 2 } else { 1 }, base), top, F64(x) / 560.0)
  run(edit scene, 30.0)
  expect scene.count(:stacked) == scene.baskets.size
  expect scene.porter.x.abs() < 5.0 and scene.porter.speed.abs() < stroll_speed
}

test "he doesn't drop a tower that barely stands, just to get home" {
  (middle, top) = (each(0.21, 0.23), each(0.32, 0.34, 0.36))
  side = each(-1.0, 1.0)
  var scene = Yard([])
  for level, x in [0.09, middle, top] {
    expect scene.pick_up_new(:melons, vec2(side * x, 1.8 + 0.275 * F64(level)))
  }

  scene.let_go()
  for _ in 0..60 * 240 {
    if not scene.porter.is_out_of_breath() { scene.advance() }
  }

  expect scene.count(:stacked) == 3

  // He can keep the most crooked of them only by running, and so only while his breath lasts.
  expect scene.porter.is_out_of_breath() == ((middle, top) == (0.23, 0.36))
}

test "he saves at least nine shoves in ten, on any height of tower" {
  var tries = 0, saves = 0
  for height in 2..=11 {
    still = settled(mixed_loads[..height])
    for id in 0..height {
      var yard = copy still
      yard.prod(id, :right, :shove)
      run(edit yard, 4.0)
      tries += 1
      if yard.count(:stacked) == height { saves += 1 }
    }
  }

  expect saves * 10 >= tries * 9
}

test "of 300 straight towers, he saves nearly all from a nudge or a shove, and most from a wallop" {
  set_time_limit(600s)
  (strength, fewest) = each((Strength.nudge, 299), (Strength.shove, 298), (Strength.wallop, 200))
  var saves = 0
  for seed in 0..300 {
    var dice = random.new(seed)
    height = 1 + dice.below(11)
    var yard = settled(List.filled_by(height, _ => Load.all[dice.below(3)]))
    yard.prod(dice.below(height), Direction.all[dice.below(2)], strength)
    run(edit yard, 8.0)
    if yard.count(:stacked) == height { saves += 1 }
  }

  expect saves >= fewest
}

test "once everything has fallen, he pulls up within a couple of strides" {
  var man = Porter { speed: porter.top_speed }
  while man.speed > 0.0 { man = man.after(respond(man, none), 0.0) }

  expect man.x < 1.5
}

type Halt = by_choice | frozen | out_of_breath

test "however he pulls up, he stays there if it's over 3 m from home, and otherwise goes back" (
  trips: [(i8, Halt); 3],
) {
  var man = Porter {}, home = 0.0
  for (way, halt) in trips {
    side = if way < 0 { -1.0 } else { 1.0 }
    dash = Effort { thrust: side * 2.0 }
    while man.speed * side < 0.5 or (man.x - home).abs() < F64(way).abs() / 30.0 {
      man = man.after(dash, 0.0)
    }

    while man.speed * side >= 0.02 {
      wanted = match halt {
        :by_choice => respond(man, none)
        :frozen => stand_still(man)
        :out_of_breath => dash
      }

      man = man.after(wanted, 0.0)
    }

    if (man.x - home).abs() > 3.0 { home = man.x }
    for _ in 0..20 * 240 { man = man.after(respond(man, none), 0.0) }

    expect man.x.is_near(home, 0.01) and man.speed.abs() < 0.02
  }
}

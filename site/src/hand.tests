import ./body { rotated, shortened }
import ./helpers { distance, run, run_until, settled }

// Moves the hand this far at a steady speed, a frame at a time, as a pointer would.
fn glide(edit scene: Yard, way: Vector, seconds: Int) {
  for _ in 0..seconds * 60 {
    scene.move_hand(hand_of(scene) + way / F64(seconds * 60))
    for _ in 0..4 { scene.advance() }
  }
}

fn hand_of(scene: Yard) -> Vector {
  scene.hand?.destination() else panic("the hand has a basket")
}

// A tower, two seconds after one of its baskets has been raised by 30 cm.
fn raised(loads: [Load], id: Size) -> Yard {
  var scene = settled(loads)
  scene.pick_up(id)
  glide(edit scene, vec2(0.0, 0.3), 1)
  run(edit scene, 2.0)
  scene
}

fn feathers_under(melons: Size) -> List<Load> {
  List.filled_by(melons + 1, level => if level == 0 { Load.feathers } else { Load.melons })
}

test "the hand lifts feathers from under four melons or ten, and sets them back" {
  melons = each(4, 10)
  var scene = raised(feathers_under(melons), 0)
  expect (scene.baskets[0].body.position - hand_of(scene)).length() < 0.05
  gap = distance(scene.baskets[0].body, scene.porter.head())
  expect gap > 0.1
  expect scene.count(:held) == melons + 1 and scene.count(:stacked) == 0

  // His knees have straightened, so it meets his head before it's back where it was.
  glide(edit scene, vec2(0.0, -each(gap, 0.3)), 2)
  scene.let_go()
  run(edit scene, 5.0)
  expect scene.count(:stacked) == melons + 1 and joints.weakest(scene.baskets) is not none
}

test "the hand lifts any basket of any tower, and carries it off with all its riders" (
  loads: [Load; 11],
  missing: u8,
  level: u8,
  is_by_keys: Bool,
) {
  set_time_limit(300s)
  height = 11 - missing % 11
  id = level % height
  var scene = settled(loads[..height])
  scene.pick_up(id)
  for (way, seconds) in [(vec2(0.0, 0.4), 2), (vec2(0.8, 0.0), 4)] {
    if is_by_keys {
      for _ in 0..seconds * 5 {
        scene.lead_hand(hand_of(scene) + way.normalize_or_zero() * 0.04)
        run(edit scene, 0.2)
      }
    } else {
      glide(edit scene, way, seconds)
    }

    run(edit scene, 2.0)
    expect (scene.baskets[id].body.position - hand_of(scene)).length() < 0.05
    expect scene.count(:held) == height - id and scene.count(:stacked) == id
  }
}

table Arrow | x: F64 | y: F64 {
  left      | -0.04  | 0.0
  right     | 0.04   | 0.0
  up        | 0.0    | 0.04
  down      | 0.0    | -0.04
}

// Presses each arrow once, that many ticks after the last. It leaves out any that would take the
// pile below where it began, and expects it to arrive as straight as it set out.
fn expect_keys_to_carry(loads: [Load], presses: [(Arrow, Int)]) {
  var scene = raised(loads, 0)
  start = hand_of(scene)
  var end = start
  for (arrow, ticks) in presses {
    for _ in 0..ticks { scene.advance() }

    if end.y + arrow.y < start.y - 0.01 { continue }
    end += vec2(arrow.x, arrow.y)
    scene.lead_hand(end)
  }

  run_until(edit scene, 60, now => (now.baskets[0].body.position - end).length() < 0.005)
  run(edit scene, 10.0)
  expect scene.count(:held) == loads.size and (scene.baskets[0].body.position - end).length() < 0.01

  // A tall pile may still be swaying, so each rider is measured along the rim that it stands on.
  for id in 1..loads.size {
    (rider, below) = (scene.baskets[id].body, scene.baskets[id - 1].body)
    expect rotated(rider.position - below.position, -below.angle).x.abs() < 0.005
  }
}

test "the keys carry any straight pile any way, at any pace, and leave it straight" (
  loads: [Load; 11],
  missing: u8,
  bursts: [(Arrow, u8, u8); 4],
) {
  set_time_limit(300s)

  // The presses of a burst are up to a second apart, and most come much faster.
  expect_keys_to_carry(
    loads[..11 - missing % 10],
    bursts.flat_map(
      ((arrow, count, pace)) => List.filled(count % 40 + 1, (arrow, Int(pace) * pace / 270))
    ),
  )
}

test "no rhythm of the keys sets a tall pile swaying off the hand" (
  loads: [Load; 11],
  missing: u8,
  beat: [Arrow; 2],
  count: u8,
  pause: u8,
) {
  set_time_limit(300s)
  bar = beat.flat_map(arrow => [(arrow, 2 * Int(pause))] + List.filled(count % 6, (arrow, 8)))
  expect_keys_to_carry(loads[..11 - missing % 10], List.filled(8, bar).flat_map(again => again))
}

test "presses that keep time with the sway of the heaviest piles don't rock them over" {
  set_time_limit(300s)
  loads = each(feathers_under(10), List.filled(5, Load.feathers) + List.filled(6, Load.melons))
  pause = each(200, 264, 330)
  bar = [Arrow.left, Arrow.right].flat_map(arrow => [(arrow, pause)] + List.filled(5, (arrow, 8)))
  expect_keys_to_carry(loads, List.filled(8, bar).flat_map(again => again))
}

test "a pile that lags behind the keys still goes the way that they went, and cuts no corner" {
  var scene = raised(feathers_under(each(1, 10)), 0)
  start = hand_of(scene)
  for way in List.filled(30, vec2(0.04, 0.0)) + List.filled(40, vec2(0.0, -0.04)) {
    scene.lead_hand(hand_of(scene) + way)
  }

  for _ in 0..10 * 240 {
    scene.advance()
    gone = scene.baskets[0].body.position - start
    expect gone.y.abs() < 0.01 or gone.x.is_near(1.2, 0.04)
  }

  expect (scene.baskets[0].body.position - start - vec2(1.2, -1.6)).length() < 0.01
}

test "a jerk spills the riders" {
  var scene = raised(feathers_under(each(1, 4, 10)), 0)
  scene.move_hand(hand_of(scene) + vec2(2.0, 0.0))
  run(edit scene, 4.0)
  expect scene.count(:held) < scene.baskets.size
}

test "a pile that's snatched straight up stops at the hand, and keeps its riders" {
  var scene = raised(feathers_under(each(4, 10)), 0)
  scene.move_hand(hand_of(scene) + vec2(0.0, 1.0))
  for _ in 0..3 * 240 {
    scene.advance()
    expect scene.baskets[0].body.position.y < hand_of(scene).y + 0.05
  }

  expect scene.count(:held) == scene.baskets.size
}

test "the hand can't use a heavy pile to crush him" {
  var scene = raised(feathers_under(10), 0)
  scene.move_hand(origin)
  run(edit scene, 4.0)

  // That's the riders' 80 kg, and the 280 N with which it would press the feathers alone.
  expect scene.porter.crouch.is_near((80.0 * 9.81 + 280.0) / 8400.0, 0.002)
}

test "a basket with nothing on it follows the hand at up to 12 m/s and 140 m/s², whatever its load" (
  load: Load,
  x: i8,
  y: u8,
) {
  var scene = Yard([]), position = vec2(5.0, 1.0), velocity = origin
  expect scene.pick_up_new(load, position)
  goal = position + vec2(F64(x), F64(y)) / 50.0
  scene.move_hand(goal)
  for _ in 0..240 {
    scene.advance()
    velocity += shortened(shortened((goal - position) * 16.0, 12.0) - velocity, 140.0 / 240.0)
    position += velocity / 240.0
    expect (scene.baskets[0].body.position - position).length() < 1e-9
  }
}

test "a basket is held as soon as it's picked up, and the porter stops allowing for it" {
  var yard = settled([:melons, :bread, :feathers])
  yard.pick_up(1)
  expect yard.places() == [:stacked, :held, :held]
  expect joints.weakest(yard.baskets)?.kilos == 8
  yard.let_go()
  yard.advance()
  expect yard.count(:stacked) == 3
}

import ./finger { Direction }
import ./helpers { rocking_tower, run, shoved_six_times }

// A pad that reported a speed that it didn't have would drag the baskets like a conveyor belt.
test "his head moves at just the speed that the baskets feel" (wishes: [(i8, i8, u8); 4]) {
  var man = Porter {}
  for (thrust, leaning, crouch) in wishes {
    wanted = Effort { thrust: F64(thrust), leaning: F64(leaning), crouch: F64(crouch) } * 0.1
    for _ in 0..50 {
      head = man.head()
      man = man.after(wanted, 300.0)
      expect (man.head().position - head.position - head.velocity * tick).length() < 1e-12
      expect man.head().angle.is_near(head.angle + head.spin * tick, 1e-12)
    }
  }
}

test "he gives up a tower that has been shoved six times, and stays by the spill" {
  var scene = shoved_six_times()
  run(edit scene, 35.0)
  expect scene.porter.speed.abs() < 0.02
  spot = scene.porter.x
  run(edit scene, 60.0)
  expect scene.porter.x.is_near(spot, 1.0)
  expect scene.baskets.any(one => one.body.position.x.is_near(spot, 2.0))
}

test "after a Clear and a save, he comes back to where he gave up" {
  var scene = shoved_six_times()
  run(edit scene, 35.0)
  spot = scene.porter.x
  scene.clear()
  for _ in 0..3 { scene.order(:bread) }

  run(edit scene, 5.0)
  scene.prod(1, each(Direction.all), :shove)
  run(edit scene, 25.0)
  expect scene.count(:stacked) == 3
  expect scene.porter.x.is_near(spot, 1.0) and scene.porter.speed.abs() < 0.02
}

test "he doesn't run on and on under a basket that keeps rocking" {
  var scene = rocking_tower(), run_ticks = 0
  for _ in 0..120 * 240 {
    scene.advance()
    run_ticks = if scene.porter.speed.abs() > 0.8 { run_ticks + 1 } else { 0 }
    expect run_ticks <= 15 * 240
  }
}

test "once he has stopped, he has the breath for another ten seconds" {
  var man = Porter { speed: top_speed }
  for _ in 0..3 {
    var run_ticks = 0
    while not man.is_out_of_breath() {
      man = man.after(Effort { thrust: 6.0 }, 0.0)
      if man.speed > 0.8 { run_ticks += 1 }
    }

    expect run_ticks == 10 * 240
    while man.speed > 0.0 { man = man.after(Effort { thrust: 6.0 }, 0.0) }
  }
}

test "whatever he wants, he stops within 5 s of running for 10, and only then is he held back" (
  is_leftward: Bool,
  wishes: [(i8, u8); 8],
) {
  side = if is_leftward { -1.0 } else { 1.0 }
  var man = Porter {}, run_ticks = 0, ticks_to_stop: Int? = none
  for (thrust, time) in wishes {
    for _ in 0..480 + 10 * Int(time) {
      speed = man.speed
      man = man.after(Effort { thrust: side * (0.5 + F64(thrust) / 16.0) }, 300.0)
      if ticks_to_stop is some(left) {
        expect left > 0
        ticks_to_stop = if man.speed == 0.0 { none } else { left - 1 }
      } else {
        expect man.speed == (speed + man.effort.thrust * tick).clamp(-3.5, 3.5)
      }

      run_ticks = if man.speed.abs() > 0.8 { run_ticks + 1 } else { 0 }
      if run_ticks == 10 * 240 { ticks_to_stop = 5 * 240 }
    }
  }
}

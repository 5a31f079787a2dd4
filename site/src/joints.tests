import vectors { vec2 }
import ./basket { Load }
import ./body { Body, Shape }
import ./physics

// A still tower on a head at height 0, from the bottom up. Each basket is given with its x.
fn tower(layers: [(Load, F64)]) -> List<Basket> {
  var baskets = List<Basket>(), rim = 0.0
  for level, (load, x) in layers {
    y = F64(level) * 0.27
    baskets.push(Basket {
      ..Basket(load, vec2(x, y + 0.135)),
      footing: places.Footing { on: if level == 0 { :head } else { :basket(level - 1) }, level },
      seat: Seat {
        left: vec2(max(x - 0.18, rim - 0.24), y),
        right: vec2(min(x + 0.18, rim + 0.24), y),
      },
    })

    rim = x
  }

  baskets
}

test "a straight tower is weakest at the bottom" {
  baskets = tower([(:bread, 0.0), (:melons, 0.0), (:feathers, 0.0)])
  expect all(baskets).map(joint => joint.kilos) == [14, 10, 2]

  // The centers are 0.3664, 0.189 and 0.135 m above seats that reach 0.18 m to each side.
  expect all(baskets).map(joint => joint.spare) == [2616, 4360, 5313]
  expect weakest(baskets)?.basket == 0
}

test "what's on top decides whether a joint far below it tips" {
  (top, tips) = each((Load.feathers, false), (Load.melons, true))
  baskets =
    tower([(:melons, 0.0), (:melons, -0.1), (:feathers, 0.05), (:feathers, 0.1), (top, 0.2)])
  joint = weakest(baskets) else panic("there are joints")
  expect joint.basket == 2 and joint.is_tipping() == tips
}

test "a straight tower that's swinging fast is already tipping" {
  // For each kilogram, going over takes 0.375 J. It has 0.41 J, or 0.34 J without its baskets'
  // spin.
  (spin, tips) = each((2.0, true), (0.0, false))
  direction = each(-1.0, 1.0)
  var baskets = tower([(:bread, 0.0), (:bread, 0.0), (:bread, 0.0)])
  for edit basket in baskets {
    basket.body.velocity.x = direction * 2.0 * basket.body.position.y
    basket.body.spin = -direction * spin
  }

  joint = weakest(baskets) else panic("there are joints")
  expect joint.is_tipping() == tips and (joint.heading * direction > 0.18) == tips
}

test "a tower that moves along with its seat is as safe as a still one" {
  still = tower([(:bread, 0.0), (:melons, 0.05)])
  var moving = copy still
  for edit basket in moving {
    (basket.body.velocity.x, basket.seat.velocity.x) = (3.0, 3.0)
  }

  expect weakest(moving)?.spare == weakest(still)?.spare
}

test "a basket that's held or falling has no joint, and adds no weight" {
  var baskets = tower([(:bread, 0.0), (:melons, 0.0)])
  baskets[1].footing.on = each(places.Support.grip, places.Support.air)
  expect all(baskets).map(joint => joint.kilos) == [4]
  expect weakest([]) is none
}

test "a sliding basket is heading as far as its speed would carry a pendulum" {
  var baskets = tower([(:melons, 0.0)])
  baskets[0].body.velocity.x = 1.0

  // For each kilogram, its inertia about the seat is 0.039, so it falls at a rate of 5.827 a
  // second. Once friction has stopped its base, it turns at 0.135 / 0.039 radians a second.
  expect all(baskets)[0].heading.is_near(0.135 / 0.039 * 0.135 / 5.827, 0.0001)
}

test "a basket's spin counts at its own joint and at each one below, but not above" {
  var baskets = tower([(:melons, 0.0), (:melons, 0.0), (:melons, 0.0)])
  baskets[1].body.spin = -3.0

  // For each kilogram, a basket's own inertia is 0.020775. The two piles that it's in have centers
  // 0.405 and 0.27 m up, and inertias of 0.7002 and 0.2238, so they fall at 4.126 and 4.865 a
  // second.
  swings = all(baskets).map(joint => joint.swing())
  expect swings[0].is_near(3.0 * 0.020775 / 0.7002 * 0.405 / 4.126, 0.00001)
  expect swings[1].is_near(3.0 * 0.020775 / 0.2238 * 0.27 / 4.865, 0.00001)
  expect swings[2] == 0.0
}

type Disturbance = shift | slide | spin

test "whatever moves a basket to the right does that to the joints below it, and to no others" (
  loads: [Load; 11],
  disturbance: Disturbance,
) {
  still = tower(loads.map(load => (load, 0.0)))
  for id in 0..11 {
    var baskets = copy still
    match disturbance {
      :shift => baskets[id].body.position.x = 0.05
      :slide => baskets[id].body.velocity.x = 0.5
      :spin => baskets[id].body.spin = -5.0
    }

    for joint in all(baskets) {
      expect if joint.basket <= id { joint.heading > 0.0 } else { joint.heading == 0.0 }
    }
  }
}

test "a still tower is tipping exactly where the lever rule says that it is" (
  layers: [(Load, i8); 6],
) {
  baskets = tower(layers.map(((load, x)) => (load, F64(x) / 700.0)))
  for joint in all(baskets) {
    (above, seat) = (baskets[joint.basket..], baskets[joint.basket].seat)
    to_left = above.sum(one => F64(one.load.kilos) * (seat.left.x - one.body.position.x))
    to_right = above.sum(one => F64(one.load.kilos) * (one.body.position.x - seat.right.x))
    overturning = max(to_left, to_right)
    expect if joint.is_tipping() { overturning > -1e-9 } else { overturning < 1e-9 }
  }
}

test "a tall load that's set rocking falls over just when it was judged to be tipping" {
  (spin, falls) = each((0.5, false), (0.55, true))
  direction = each(-1.0, 1.0)

  // One rigid post stands in for a tower of seven. It's turning about one end of its base.
  post = Shape { half_base: 0.18, half_top: 0.18, half_height: 0.945 }
  var baskets = tower([(:melons, 0.0)])
  baskets[0].body = Body {
    ..Body.loose(post, vec2(0.0, 0.945), 8.0),
    velocity: vec2(0.945 * direction, 0.18) * spin,
    spin: -spin * direction,
  }

  expect weakest(baskets)?.is_tipping() == falls

  floor = Shape { half_base: 9.0, half_top: 9.0, half_height: 1.0 }
  var bodies: List<Body> = [Body { shape: floor, position: vec2(0.0, -1.0) }, baskets[0].body]
  var contacts = List<physics.Contact>()
  for _ in 0..1200 { contacts = physics.step(edit bodies, contacts) }

  expect (bodies[1].angle.abs() > 1.0) == falls
}

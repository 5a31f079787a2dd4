import vectors { vec2 }
import ./basket { Load }

// A still tower on a head at height 0, from the bottom up. Each basket is given with its x.
fn tower(layers: [(Load, F64)]) -> List<Basket> {
  var baskets = List<Basket>(), rim = 0.0
  for level, (load, x) in layers {
    y = F64(level) * 0.27
    baskets.push(Basket {
      ..Basket(load, vec2(x, y + 0.135)),
      footing: places.Footing { on: if level == 0 { :head } else { :basket(level - 1) }, level },
      seat: Seat {
        left: vec2(max(x - 0.18, rim - 0.24), y),
        right: vec2(min(x + 0.18, rim + 0.24), y),
      },
    })

    rim = x
  }

  baskets
}

test "a straight tower is weakest at the bottom" {
  baskets = tower([(:bread, 0.0), (:melons, 0.0), (:feathers, 0.0)])
  expect all(baskets).map(joint => joint.kilos) == [14, 10, 2]

  // The centers are 0.3664, 0.189 and 0.135 m above seats that reach 0.18 m to each side.
  expect all(baskets).map(joint => joint.spare) == [2616, 4360, 5313]
  expect weakest(baskets)?.basket == 0
}

test "what's on top decides whether a joint far below it tips" {
  (top, tips) = each((Load.feathers, false), (Load.melons, true))
  baskets =
    tower([(:melons, 0.0), (:melons, -0.1), (:feathers, 0.05), (:feathers, 0.1), (top, 0.2)])
  joint = weakest(baskets) else panic("there are joints")
  expect joint.basket == 2 and joint.is_tipping() == tips
}

test "a straight tower that's swinging fast is already tipping" {
  direction = each(-1.0, 1.0)
  var baskets = tower([(:bread, 0.0), (:bread, 0.0), (:bread, 0.0)])
  for edit basket in baskets {
    basket.body.velocity.x = direction * 2.0 * basket.body.position.y
  }

  joint = weakest(baskets) else panic("there are joints")
  expect joint.is_tipping() and joint.heading * direction > 0.18
}

test "a tower that moves along with its seat is as safe as a still one" {
  still = tower([(:bread, 0.0), (:melons, 0.05)])
  var moving = copy still
  for edit basket in moving {
    (basket.body.velocity.x, basket.seat.velocity.x) = (3.0, 3.0)
  }

  expect weakest(moving)?.spare == weakest(still)?.spare
}

test "a basket that's held or falling has no joint, and adds no weight" {
  var baskets = tower([(:bread, 0.0), (:melons, 0.0)])
  baskets[1].footing.on = each(places.Support.grip, places.Support.air)
  expect all(baskets).map(joint => joint.kilos) == [4]
  expect weakest([]) is none
}

test "a sliding basket is heading as far as its speed would carry a pendulum" {
  var baskets = tower([(:melons, 0.0)])
  baskets[0].body.velocity.x = 1.0

  // For each kilogram, its inertia about the seat is 0.039, so it falls at a rate of 5.827 a
  // second.
  expect all(baskets)[0].heading.is_near(1.0 / 5.827, 0.0001)
}

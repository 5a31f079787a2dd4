import vectors { vec2 }
import ./basket
import ./body { Shape }
import ./helpers { distance }
import ./porter

fn crate(x: F64, y: F64, angle: F64 = 0.0) -> Body {
  Body {
    shape: Shape { half_base: 0.5, half_top: 0.5, half_height: 0.5 },
    position: vec2(x, y),
    angle,
  }
}

fn described(found: Touch?) -> Text {
  touch = found else return "apart"
  touch.ends.map(end => "x {end.point.x.to_fixed(2)} gap {end.gap.to_fixed(2)}").join(", ")
}

test "level bodies meet along the stretch that they share" {
  found = between(crate(0.0, 0.0), crate(0.3, 0.99))
  expect described(found) == "x -0.20 gap -0.01, x 0.50 gap -0.01"
  expect found?.normal == vec2(0.0, 1.0)
  expect between(crate(0.3, 0.99), crate(0.0, 0.0))?.normal == vec2(0.0, -1.0)
}

test "a rocking body has one end down and one up, in the same order whichever way it rocks" {
  expect described(between(crate(0.0, 0.0), crate(0.0, 1.05, angle: 0.1)))
    == "x -0.45 gap 0.00, x 0.50 gap 0.10"
  expect described(between(crate(0.0, 0.0), crate(0.6, 0.995, angle: -0.1)))
    == "x 0.05 gap 0.05, x 0.50 gap 0.00"
}

test "bodies that are apart, or not solid, don't touch" {
  expect between(crate(0.0, 0.0), crate(0.0, 1.04)) is none
  expect between(crate(0.0, 0.0), crate(1.02, 1.02)) is none
  expect between(crate(0.0, 0.0), Body { ..crate(0.0, 0.9), is_solid: false }) is none
}

test "bodies touch whenever a corner of one has just entered the other" (turn: u8, along: i8) {
  tilted = crate(0.0, 0.0, angle: F64(turn) / 40.0)
  lowest = tilted.corners().min_by(corner => corner.y) else panic("a body has corners")
  position = vec2(F64(along) / 280.0, 0.495) - lowest
  touch = between(crate(0.0, 0.0), Body { ..tilted, position }) else panic("they're apart")
  expect min(touch.ends[0].gap, touch.ends[1].gap).is_near(-0.005, 0.0001)
}

test "a basket touches just what a slow measurement says that it does" (
  x: i8,
  y: i8,
  turn: u8,
  other_turn: u8,
  is_head: Bool,
) {
  one = Body {
    shape: if is_head { porter.pad } else { basket.shape },
    position: vec2(0.0, 0.0),
    angle: F64(turn) / 40.0,
  }

  for step in 0..20 {
    position = vec2(F64(x) + 0.5, F64(y)).normalize_or_zero() * F64(step) * 0.031
    other = Body { shape: basket.shape, position, angle: F64(other_turn) / 40.0 }
    apart = distance(one, other)
    touch = between(one, other) else {
      expect apart > 0.0
      continue
    }

    expect apart <= 0.03 + 1e-9 and touch.normal.length().is_near(1.0, 1e-9)

    // A gap that's too small would let bodies push across the air.
    expect apart == 0.0 or touch.ends.all(end => end.gap >= apart - 1e-9)

    // A normal that points the wrong way would turn a push into a pull.
    expect distance(one, Body { ..other, position: position + touch.normal * 0.01 }) >= apart
  }
}

test "baskets touch when two corners overlap, though their sides nearly tie" {
  one = Body { shape: basket.shape, position: vec2(0.0, 0.0), angle: 0.125 }
  other = Body {
    shape: basket.shape,
    position: vec2(0.6, 0.8) * 0.031 * F64(each(0..20)),
    angle: 3.85,
  }

  expect distance(one, other) > 0.0 or between(one, other) is not none

  upright = Body { ..one, angle: 0.0 }
  expect between(upright, Body { ..one, position: vec2(-0.136813, -0.352337), angle: 2.407863 })
    is not none
}

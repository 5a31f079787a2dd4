fn window(width: F64, height: F64) -> Camera { Camera { width, height, ceiling: ceiling_for(0) } }

test "a pixel leads back to the point that's drawn there" (x: i8, y: i8) {
  camera = Camera { ..window(1280.0, 800.0), x: 1.5 }
  point = vec2(F64(x), F64(y)) / 10.0
  expect (camera.to_yard(camera.to_screen(point)) - point).length() < 1e-9
}

test "a full tower stays in view, however fast the porter runs" {
  var camera = each(window(1280.0, 800.0), window(390.0, 700.0), window(800.0, 360.0))
  for frame in 0..180 {
    x = porter.top_speed * F64(frame) / 60.0
    camera.follow(x, 11, 1.0 / 60.0)
    expect camera.to_screen(vec2(x + 0.6, 0.0)).x < camera.width
  }

  expect camera.to_screen(vec2(0.0, 1.66 + 11.0 * 0.27)).y > 20.0
}

test "on a phone, the place where baskets are sold comes into view as he stands by the cart" {
  (x, baskets) = (each(-0.5, 0.0, 1.5), each(1, 11))
  var camera = Camera { ..window(390.0, 800.0), x: x - 0.5 }
  for _ in 0..180 { camera.follow(x, baskets, 1.0 / 60.0, bound_for: 0.72) }

  for shown in [x - 0.35, x + 0.35, 0.72] {
    expect 0.0 < camera.to_screen(vec2(shown, 0.0)).x < 390.0
  }
}

import ./basket { Load }
import ./camera { ceiling_for }
import ./finger { Strength }
import ./joints

test "however he's prodded, the bubble is above his arms and inside the window" (
  loads: [Load; 11],
  size: u8,
  level: u8,
  direction: Direction,
  strength: Strength,
) {
  set_time_limit(180s)
  (width, height) = each((340.0, 620.0), (1280.0, 800.0))
  count = size % 11 + 1
  var scene = Yard(loads[..count]), limbs = Figure()
  var lens = Camera { width, height, ceiling: ceiling_for(count) }
  scene.prod(level % count, direction, strength)
  for _ in 0..600 {
    scene.advance()
    limbs.follow(scene.porter, joints.weakest(scene.baskets), 1.0 / 240.0)
    lens.follow(scene.porter.x, count, 1.0 / 240.0)
    place =
      Bubble(scene, limbs, lens, joints.weakest(scene.baskets).map(joint => Seam(scene, joint)))
    expect 0.0 <= place.corner.x + place.side.sign * place.width <= width + 1e-9

    // An arm is drawn up to 6 cm to each side of its bones.
    for arm in limbs.pose(scene.porter).arms {
      for joint in [arm.root, arm.bend, arm.end] {
        expect lens.to_screen(joint + vec2(0.0, 0.06)).y > place.corner.y
      }
    }
  }
}

import ./basket { Load }
import ./finger { Direction }
import ./helpers { run }

test "as any tower topples, no joint's line cuts a centimeter into the bodies on either side" (
  loads: [Load; 6],
  level: u8,
  direction: Direction,
  is_frozen: Bool,
) {
  set_time_limit(180s)
  var scene = Yard(loads)
  scene.set_porter_frozen(is_frozen)
  scene.prod(level % 6, direction, :wallop)
  for _ in 0..40 {
    run(edit scene, 0.04)
    for joint in joints.all(scene.baskets) {
      (line, upper) = (Seam(scene, joint), scene.baskets[joint.basket])
      lower = if upper.footing.on is :basket(id) {
        scene.baskets[id].body
      } else {
        scene.porter.head()
      }

      for one in [lower, upper.body] {
        heights = one.corners().map(corner => line.along.cross(corner - line.middle))
        expect heights.all(height => height > -0.01) or heights.all(height => height < 0.01)
      }
    }
  }
}

import ./helpers { after_two_seconds, distance, run }
import ./joints
import ./yard { Yard }

// Moves the hand this far at a steady speed, a frame at a time, as a pointer would.
fn glide(edit scene: Yard, way: Vector, seconds: Int) {
  for _ in 0..seconds * 60 {
    scene.move_hand(hand_of(scene) + way / F64(seconds * 60))
    for _ in 0..4 { scene.advance() }
  }
}

fn hand_of(scene: Yard) -> Vector { scene.hand?.goal else panic("the hand has a basket") }

// A tower, two seconds after one of its baskets has been raised by 30 cm.
fn raised(loads: [Load], id: Size) -> Yard {
  var scene = after_two_seconds(loads)
  scene.pick_up(id)
  glide(edit scene, vec2(0.0, 0.3), 1)
  run(edit scene, 2.0)
  scene
}

fn feathers_under(melons: Size) -> List<Load> {
  List.filled_by(melons + 1, level => if level == 0 { Load.feathers } else { Load.melons })
}

test "the hand lifts feathers from under four melons or ten, and sets them back" {
  melons = each(4, 10)
  var scene = raised(feathers_under(melons), 0)
  expect (scene.baskets[0].body.position - hand_of(scene)).length() < 0.05
  gap = distance(scene.baskets[0].body, scene.porter.head())
  expect gap > 0.1
  expect scene.count(:held) == melons + 1 and scene.count(:stacked) == 0

  // His knees have straightened, so it meets his head before it's back where it was.
  glide(edit scene, vec2(0.0, -each(gap, 0.3)), 2)
  scene.let_go()
  run(edit scene, 5.0)
  expect scene.count(:stacked) == melons + 1 and joints.weakest(scene.baskets) is not none
}

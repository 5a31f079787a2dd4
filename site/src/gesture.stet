// What one press of the pointer means. A tap prods. A drag carries the basket that it began on, or
// else pushes with the finger.
import ./basket { Load }
import ./body { Vector, origin }
import ./camera { Camera }
import ./finger { Direction, Strength }
import ./yard { Yard }

// A press that wanders fewer pixels than this is still a tap, or a click of its button.
const tap_slack = 8.0
const click_slack = 40.0

// A tap prods a basket from up to this many meters away.
const tap_reach = 0.7

pub type Gesture {
  pub readonly pointer: Int,
  // The load whose button was pressed, if it began on one.
  pub readonly offer: Load?,
  // The basket that it began on.
  pressed: Size?,
  // From the pointer to the middle of that basket, so that it doesn't jump when it's picked up.
  grip: Vector,
  start: Vector,
  pixel: Vector,
  pub readonly is_drag: Bool = false,
  is_carrying: Bool = false,
  // A press that an errand overlaps carries nothing even afterward, since its basket may be sold.
  may_carry: Bool = true,
}

pub fn Gesture.new(
  pointer: Int,
  pixel: Vector,
  offer: Load?,
  scene: Yard,
  lens: Camera,
) -> Gesture {
  pressed = if offer is none { scene.basket_near(lens.to_yard(pixel), 0.0) } else { none }
  grip = pressed.map(id => scene.baskets[id].body.position - lens.to_yard(pixel)) else origin
  Gesture { pointer, offer, pressed, grip, start: pixel, pixel }
}

pub fn Gesture.move_to(edit self, pixel: Vector) {
  @pixel = pixel
  slack = if @offer is none { tap_slack } else { click_slack }
  if (pixel - @start).length() > slack { @is_drag = true }
}

// This runs on every frame, since the view can move under a pointer that's still.
pub fn Gesture.act(edit self, edit scene: Yard, lens: Camera, strength: Strength) {
  if scene.is_on_errand() { @may_carry = false }
  if not @is_drag or not @may_carry and (@offer is not none or @pressed is not none) { return }

  point = lens.to_yard(@pixel)
  if @is_carrying {
    scene.move_hand(point + @grip)
  } else if @offer is some(load) {
    @is_carrying = scene.pick_up_new(load, point)
  } else if @pressed is some(id) {
    scene.pick_up(id)
    @is_carrying = true
  } else {
    @push(edit scene, lens, strength)
  }
}

// The finger sets out from where the press began, so that a quick swipe can't skip over the tower.
fn Gesture.push(self, edit scene: Yard, lens: Camera, strength: Strength) {
  tip = match scene.finger {
    some(guided) if guided.stage is :following(_) => guided.body.position
    else => lens.to_yard(@start)
  }

  direction = tap_target(scene, tip)?.1 else away_from(tip, scene.porter.x)
  scene.guide_finger(tip, lens.to_yard(@pixel), direction, strength)
}

pub fn Gesture.finish(self, edit scene: Yard, lens: Camera, strength: Strength) {
  scene.let_go()
  if @is_drag or @offer is not none { return }
  (id, direction) = tap_target(scene, lens.to_yard(@pixel)) else return
  scene.prod(id, direction, strength)
}

// The basket that a tap here would prod, and which way. That's away from the tap.
pub fn tap_target(scene: Yard, point: Vector) -> (Size, Direction)? {
  id = try scene.basket_near(point, tap_reach)
  (id, away_from(point, scene.baskets[id].body.position.x))
}

fn away_from(point: Vector, x: F64) -> Direction {
  if point.x < x { :right } else { :left }
}

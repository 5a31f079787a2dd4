// Where his speech bubble goes: beside the tower, and above his arms.
import vectors { vec2 }
import ./body { Vector }
import ./camera { Camera, drawn_reach }
import ./figure { Figure }
import ./finger { Direction }
import ./seam { Seam }
import ./yard { Yard }

// These are in meters, from the middle of the pad on his head. It rises as his arms fly out.
const above_shoulders = 0.08
const above_hands = 0.3

// These are in pixels.
const narrowest = 96.0
const widest = 240.0
const tallest = 80.0
const half_label = 18.0

// `corner` is the pixel at its bottom that's nearest to him. It may spread `width` from there.
pub data Bubble { side: Direction, corner: Vector, width: F64 }

// It's on his left, unless that's cramped and there's more room on his right. There it has to
// keep clear of the words at the end of the seam.
pub fn Bubble.new(scene: Yard, limbs: Figure, lens: Camera, seam: Seam?) -> Bubble {
  lift = above_shoulders + (above_hands - above_shoulders) * min(limbs.alarm * 4.0, 1.0)
  base = lens.to_screen(scene.porter.head().position + vec2(0.0, lift))
  var leftmost = base.x, rightmost = base.x
  for id in scene.tower() {
    pixel = lens.to_screen(scene.baskets[id].body.position)
    if pixel.y > base.y - tallest {
      (leftmost, rightmost) = (min(leftmost, pixel.x), max(rightmost, pixel.x))
    }
  }

  gap = drawn_reach * lens.pixels_per_meter()
  (left_room, right_room) = (leftmost - gap, lens.width - rightmost - gap)
  cramped = narrowest + lens.card_margin()
  if left_room >= min(cramped, right_room) {
    x = max(left_room, narrowest)
    Bubble {
      side: :left,
      corner: vec2(x, base.y),
      width: (x - lens.card_margin()).clamp(narrowest, widest),
    }
  } else {
    room = max(right_room, narrowest)
    label = seam.map(line => lens.to_screen(line.right_end()).y) else 0.0
    y = if label > base.y - tallest { min(base.y, label - half_label) } else { base.y }
    Bubble { side: :right, corner: vec2(lens.width - room, y), width: min(room, widest) }
  }
}

// Finds where two bodies meet, by looking for the side that best separates them.
import ./body { Body, Vector }

// Bodies that are closer than this are watched, though they push only once the gap closes.
pub const nearness = 0.03

// The gap is negative where the wicker is squashed.
pub data End { point: Vector, gap: F64 }

// The stretch along which two bodies face each other. The normal points from the first body to the
// second, and when it points up, the left end comes first.
pub data Touch { normal: Vector, ends: [End; 2] }

data Side { from: Vector, to: Vector, outward: Vector }

pub fn between(first: Body, second: Body) -> Touch? {
  claim if result is some(touch) {
    first.is_solid
      and second.is_solid
      and not (touch.ends[0].gap > 0.03 and touch.ends[1].gap > 0.03)
  }

  reach = first.shape.reach() + second.shape.reach() + nearness
  if not first.is_solid or not second.is_solid { return none }
  if (first.position - second.position).length_squared() > reach * reach { return none }

  (first_corners, second_corners) = (first.corners(), second.corners())
  (first_side, first_gap) = clearest_side(first_corners, second_corners)
  if first_gap > nearness { return none }
  (second_side, second_gap) = clearest_side(second_corners, first_corners)
  if second_gap > nearness { return none }

  // The first body wins a near tie, so that the choice doesn't flicker between level faces. But
  // where two corners meet, its side may have nothing opposite it.
  if second_gap <= first_gap + 0.001 {
    if facing_stretch(first_side, second_corners) is some(ends) {
      return Touch { normal: first_side.outward, ends }
    }

    if second_gap < first_gap { return none }
  }

  ends = try facing_stretch(second_side, first_corners)
  Touch { normal: -second_side.outward, ends: [ends[1], ends[0]] }
}

// A point on the side that best separates two bodies, and the way that it faces.
pub fn divide(first: Body, second: Body) -> (Vector, Vector) {
  (first_side, first_gap) = clearest_side(first.corners(), second.corners())
  (second_side, second_gap) = clearest_side(second.corners(), first.corners())
  side = if second_gap > first_gap { second_side } else { first_side }
  (side.from, side.outward)
}

fn side_of(corners: [Vector; 4], index: Size) -> Side {
  (from, to) = (corners[index % 4], corners[(index + 1) % 4])
  Side { from, to, outward: (from - to).perpendicular() / (from - to).length() }
}

fn Side.gap_to(self, point: Vector) -> F64 { (point - @from).dot(@outward) }

// The side of `own` that `other` stands farthest outside of, and how far that is.
fn clearest_side(own: [Vector; 4], other: [Vector; 4]) -> (Side, F64) {
  var best = 0, widest = -F64.infinity()
  for index in 0..4 {
    side = side_of(own, index)
    var gap = F64.infinity()
    for corner in other { gap = min(gap, side.gap_to(corner)) }
    if gap > widest { (best, widest) = (index, gap) }
  }

  (side_of(own, best), widest)
}

fn side_facing(direction: Vector, corners: [Vector; 4]) -> Side {
  var best = side_of(corners, 0)
  for index in 1..4 {
    side = side_of(corners, index)
    if side.outward.dot(direction) > best.outward.dot(direction) { best = side }
  }

  best
}

// The ends of the part of `other` that lies opposite `side`.
fn facing_stretch(side: Side, other: [Vector; 4]) -> [End; 2]? {
  facing = side_facing(-side.outward, other)
  along = (side.to - side.from) / (side.to - side.from).length_squared()

  // These measure along `side`, from 0 to 1. Sides that face each other run in opposite directions.
  (start, stop) = ((facing.from - side.from).dot(along), (facing.to - side.from).dot(along))
  if start < 0.0 or stop > 1.0 or start <= stop { return none }

  near = facing.from.mix(facing.to, (start - min(start, 1.0)) / (start - stop))
  far = facing.from.mix(facing.to, (start - max(stop, 0.0)) / (start - stop))
  if min(side.gap_to(near), side.gap_to(far)) > nearness { return none }
  [End { point: near, gap: side.gap_to(near) }, End { point: far, gap: side.gap_to(far) }]
}

// The gap that the first body would have to the second if it were solid, up to `nearness`.
pub fn clearance(first: Body, second: Body) -> F64 {
  touch = between(Body { ..first, is_solid: true }, second) else return nearness
  min(touch.ends[0].gap, touch.ends[1].gap)
}

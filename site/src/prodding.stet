// How the person's prods and drags move the finger in the yard.
part of yard

// There's only one finger, so this does nothing while that's being guided.
pub fn Yard.prod(edit self, id: Size, direction: Direction, strength: Strength) {
  claim identical(@baskets, old @baskets) and identical(@porter, old @porter)

  if @finger is some(tip) and tip.stage is :following(_) { return }
  target = @baskets.get(id) else return
  @finger = Finger.prodding(target.body, direction, strength)
  @provocations += 1
}

// Leads the finger toward `to`. If it isn't being guided yet, it appears at `from`.
pub fn Yard.guide_finger(
  edit self,
  from: Vector,
  to: Vector,
  direction: Direction,
  strength: Strength,
) {
  claim identical(@baskets, old @baskets) and identical(@porter, old @porter)

  goal = above_ground(to)
  if edit @finger is some(tip) and tip.stage is :following(_) {
    (tip.stage, tip.direction) = (:following(goal), direction)
  } else {
    @finger = Finger.guided(above_ground(from), direction, strength)
    @provocations += 1
  }
}

fn Yard.steer_finger(edit self) {
  var tip = @finger else return
  tip.advance(tick, @clearance(tip.body))
  @finger = if tip.is_gone() { none } else { tip }
}

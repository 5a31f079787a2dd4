import vectors { vec2 }
import ./basket { Load }
import ./body { Body, Vector }
import ./errand { Weather }
import ./joints
import ./patter { Patter }
import ./physics
import ./saves { Saves }
import ./yard { Yard }

pub const mixed_loads: List<Load> = [
  :melons, :bread, :melons, :feathers, :bread, :bread, :feathers, :melons, :bread, :feathers,
  :feathers,
]

pub const opening_loads: List<Load> = [
  :melons, :bread, :feathers, :bread, :melons, :bread, :feathers,
]

pub fn run(edit scene: Yard, seconds: F64) {
  for _ in 0..(seconds / physics.tick).to_int_clamped() { scene.advance() }
}

// A tower that has stood for two seconds.
pub fn settled(loads: [Load]) -> Yard {
  var scene = Yard(loads)
  run(edit scene, 2.0)
  scene
}

pub fn sent(loads: [Load], weather: Weather = :breeze) -> Yard {
  var scene = settled(loads)
  scene.send(weather)
  expect scene.is_on_errand()
  scene
}

// Runs until the condition holds, which it has to within that many seconds.
pub fn run_until(edit scene: Yard, seconds: Int, condition: fn(Yard) -> Bool) {
  var ticks = 0
  while not condition(scene) {
    scene.advance()
    ticks += 1
    expect ticks <= seconds * 240
  }
}

pub fn has_ended(scene: Yard) -> Bool { scene.outcome is not none }

// Stands the loads in a pile on the ground, with each `lean` to the right of the one below. No time
// passes. It returns false if any had to be left out, for want of room or space.
pub fn pile_up(edit scene: Yard, loads: [Load], x: F64, lean: F64 = 0.0) -> Bool {
  before = scene.baskets.size
  for level, load in loads {
    _ = scene.pick_up_new(load, vec2(x + lean * F64(level), 0.136 + 0.271 * F64(level)))
  }

  scene.let_go()
  scene.baskets.size == before + loads.size
}

// The opening tower, just as its bottom basket is shoved for the sixth time. He can't settle it.
pub fn shoved_six_times() -> Yard {
  var scene = settled(opening_loads)
  for shove in 0..6 {
    if shove > 0 { run(edit scene, 3.0) }
    scene.prod(0, :right, :shove)
  }

  scene
}

// A tower whose top basket has just been let go over the rim, where it goes on rocking.
pub fn rocking_tower() -> Yard {
  var scene = settled([:bread, :melons, :bread, :melons])
  expect scene.pick_up_new(:bread, vec2(scene.porter.x + 0.23, 2.91))
  scene.let_go()
  scene
}

// The porter's count of saves and his talk, joined as the page joins them.
pub data Mind { saves: Saves = Saves(), patter: Patter = Patter() }

pub fn Mind.follow(edit self, scene: Yard, seconds: F64) {
  news = @saves.follow(scene, joints.weakest(scene.baskets), seconds)
  @patter.follow(scene, news, seconds)
}

// Runs the yard for that many seconds, and returns what he says meanwhile.
pub fn Mind.listen(edit self, edit scene: Yard, seconds: Int) -> List<Text> {
  var said = List<Text>()
  for _ in 0..seconds * 20 {
    before = @patter.line()
    run(edit scene, 0.05)
    @follow(scene, 0.05)
    if @patter.line() is some(line) and before != line { said.push(line) }
  }

  said
}

// The shortest way from one body to the other, or 0 if they overlap. This is the slow model that
// touch.stet is checked against, so it shares none of that code.
pub fn distance(one: Body, other: Body) -> F64 {
  min(distance_from(edges(one), edges(other)), distance_from(edges(other), edges(one)))
}

type Edge = (Vector, Vector)

fn edges(one: Body) -> List<Edge> {
  (base, top, height) = (one.shape.half_base, one.shape.half_top, one.shape.half_height)
  (cos, sin) = (one.angle.cos(), one.angle.sin())
  corners = [(-base, -height), (base, -height), (top, height), (-top, height)].map(
    ((x, y)) => one.position + vec2(x * cos - y * sin, x * sin + y * cos)
  )
  List.filled_by(4, at => (corners[at], corners[(at + 1) % 4]))
}

fn is_left_of(edge: Edge, point: Vector) -> Bool { (edge.1 - edge.0).cross(point - edge.0) > 0.0 }

fn straddles(one: Edge, other: Edge) -> Bool {
  is_left_of(other, one.0) != is_left_of(other, one.1)
}

fn distance_from(these: [Edge], those: [Edge]) -> F64 {
  var least = F64.infinity()
  for edge in these {
    corner = edge.0
    if those.all(other => is_left_of(other, corner)) { return 0.0 }
    if those.any(other => straddles(edge, other) and straddles(other, edge)) { return 0.0 }
    for (from, to) in those {
      share = ((corner - from).dot(to - from) / (to - from).length_squared()).clamp(0.0, 1.0)
      least = min(least, (corner - from.mix(to, share)).length())
    }
  }

  least
}

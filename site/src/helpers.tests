import ./basket { Load }
import ./physics
import ./yard { Yard }

pub const mixed_loads: List<Load> = [
  :melons, :bread, :melons, :feathers, :bread, :bread, :feathers, :melons, :bread, :feathers,
  :feathers,
]

pub fn run(edit scene: Yard, seconds: F64) {
  for _ in 0..(seconds / physics.tick).to_int_clamped() { scene.advance() }
}

pub fn settled(loads: [Load]) -> Yard {
  var scene = Yard(loads)
  run(edit scene, 1.5)
  scene
}

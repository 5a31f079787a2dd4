// The page's state, and the clock that moves it on.
import ./basket { Load }
import ./camera { Camera, ceiling_for }
import ./figure { Figure }
import ./finger { Direction, Strength }
import ./joints
import ./physics { tick }
import ./yard { Yard }

const first_loads: List<Load> = [:melons, :bread, :feathers, :bread, :melons, :bread, :feathers]

pub var scene = Yard(first_loads)
pub var lens = Camera { width: 1280.0, height: 800.0, ceiling: ceiling_for(first_loads.size) }
pub var limbs = Figure()
pub var strength = Strength.shove

pub live weakest = joints.weakest(@scene.baskets)
pub live tower = @scene.tower()
pub live has_strays = not @scene.strays().is_empty()

// The basket that the buttons prod.
pub live aimed_at: Size? = @tower.get(@tower.size / 2)

pub fn order(load: Load) { @scene.order(load) }
pub fn restack() { @scene.restack() }
pub fn clear() { @scene.clear() }
pub fn choose_strength(choice: Strength) { @strength = choice }

pub fn prod(direction: Direction) {
  if @aimed_at is some(id) { @scene.prod(id, direction, @strength) }
}

task animate {
  var last_frame = await Window.next_frame(), owed = 0.0
  loop {
    now = await Window.next_frame()

    // A hidden tab gets no frames, so a long gap counts as a short one.
    seconds = min(now - last_frame, 100.0) / 1000.0
    last_frame = now
    owed += seconds
    watched = @weakest
    while owed >= tick / 2.0 {
      @scene.advance()
      @limbs.follow(@scene.porter, watched, tick)
      owed -= tick
    }

    @lens.follow(@scene.porter.x, @scene.baskets.size, seconds)
  }
}

task fit_window {
  loop {
    (width, height) = Window.size()
    (@lens.width, @lens.height) = (F64(width), F64(height))
    await Window.wait_for(["resize"])
  }
}

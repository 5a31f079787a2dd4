// The page's state, and the clock that moves it on.
import ./basket { Load }
import ./camera { Camera, ceiling_for }
import ./figure { Figure }
import ./joints
import ./physics { tick }
import ./yard { Yard }

const first_loads: List<Load> = [:melons, :bread, :feathers, :bread, :melons, :bread, :feathers]

pub var scene = Yard(first_loads)
pub var lens = Camera { width: 1280.0, height: 800.0, ceiling: ceiling_for(first_loads.size) }
pub var limbs = Figure()

pub live weakest = joints.weakest(@scene.baskets)

task animate {
  var last_frame = await Window.next_frame(), owed = 0.0
  loop {
    now = await Window.next_frame()

    // A hidden tab gets no frames, so a long gap counts as a short one.
    seconds = min(now - last_frame, 100.0) / 1000.0
    last_frame = now
    owed += seconds
    watched = @weakest
    while owed >= tick / 2.0 {
      @scene.advance()
      @limbs.follow(@scene.porter, watched, tick)
      owed -= tick
    }

    @lens.follow(@scene.porter.x, @scene.baskets.size, seconds)
  }
}

task fit_window {
  loop {
    (width, height) = Window.size()
    (@lens.width, @lens.height) = (F64(width), F64(height))
    await Window.wait_for(["resize"])
  }
}

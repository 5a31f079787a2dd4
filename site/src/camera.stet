// Which part of the yard the window shows.
import vectors { vec2 }
import ./basket
import ./body { Vector, limited }
import ./finger { Direction }
import ./porter

// A basket's picture reaches this far to each side of its middle, feathers and all.
pub const drawn_reach = 0.42

// The window's size is in pixels. `x` is the middle of the view and `ceiling` its top, in meters.
pub data Camera { width: F64, height: F64, x: F64 = 0.0, ceiling: F64 }

// Leaves room for a tower of this many baskets, and for one more to be dropped on it.
pub fn ceiling_for(baskets: Size) -> F64 {
  porter.height + F64(max(baskets, 3)) * 2.0 * basket.shape.half_height + 0.7
}

// The controls lie over the ground. On a narrow screen they need more rows, and the heading lies
// over the sky.
fn Camera.margins(self) -> (F64, F64) {
  if @height < 520.0 { (0.0, 124.0) } else if @width < 940.0 { (60.0, 250.0) } else { (0.0, 132.0) }
}

// How many pixels the heading and the readouts take at each side. On a narrow screen they're above
// the tower instead.
fn Camera.side_margin(self) -> F64 {
  if @height < 520.0 { 232.0 } else if @width < 940.0 { 0.0 } else { 304.0 }
}

// How many pixels the errand's card takes at the left. On a small screen it's over the ground.
pub fn Camera.card_margin(self) -> F64 {
  if @height < 520.0 { 0.0 } else { @side_margin() }
}

pub fn Camera.ground_line(self) -> F64 { @height - @margins().1 }

pub fn Camera.pixels_per_meter(self) -> F64 { max(@ground_line() - @margins().0, 50.0) / @ceiling }

// How many meters show on each side of the middle.
pub fn Camera.half_span(self) -> F64 { @width / 2.0 / @pixels_per_meter() }

// Whether x is past that edge of the window.
pub fn Camera.is_beyond(self, x: F64, side: Direction) -> Bool {
  (x - @x) * side.sign > @half_span()
}

pub fn Camera.to_screen(self, point: Vector) -> Vector {
  vec2(@width / 2.0, @ground_line()) + vec2(point.x - @x, -point.y) * @pixels_per_meter()
}

pub fn Camera.to_yard(self, pixel: Vector) -> Vector {
  vec2(@x, 0.0) + vec2(pixel.x - @width / 2.0, @ground_line() - pixel.y) / @pixels_per_meter()
}

// Keeps a basket at this x out from under the heading and the readouts.
fn Camera.keep_clear(edit self, x: F64) {
  room = @half_span() - @side_margin() / @pixels_per_meter() - drawn_reach
  @x = x - limited(x - @x, max(room, 0.0))
}

// The view lags behind the porter, so that he's seen to run, but never lets him reach its edge.
// On an errand it keeps up, and looks a little toward the x that he's bound for. `tower` has the
// x of each stacked basket from the bottom up, since those lean ahead of him in a run.
pub fn Camera.follow(
  edit self,
  x: F64,
  baskets: Size,
  seconds: F64,
  bound_for: F64? = none,
  tower: [F64] = [],
) {
  if bound_for is some(goal) {
    @x += (x + limited((goal - x) / 2.0, 0.6) - @x) * 2.0 * seconds
  }

  @x += (x - @x) * 0.3 * seconds
  for place in tower { @keep_clear(place) }

  @x = x - limited(x - @x, @half_span() * 0.45)
  @ceiling += (ceiling_for(baskets) - @ceiling) * 3.0 * seconds
}

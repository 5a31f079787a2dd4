// Which part of the yard the window shows.
import vectors { vec2 }
import ./basket
import ./body { Vector, limited }
import ./finger { Direction }
import ./porter

// A basket's picture reaches this far to each side of its middle, feathers and all.
pub const drawn_reach = 0.42

// However near the view comes, it shows this many meters across, so that words fit beside him.
const least_span = 2.0

// On its side, a phone has its heading and counts in the corners, down to this many pixels. His
// speech has to fit under them, and starts up to this many meters above the ground.
const corner_depth = 102.0
const speech_height = 2.0

// The window's size is in pixels. `x` is the middle of the view and `ceiling` its top, in meters.
pub data Camera { width: F64, height: F64, x: F64 = 0.0, ceiling: F64 }

// Leaves room for a tower of this many baskets, and for one more to be dropped on it.
pub fn ceiling_for(baskets: Size) -> F64 {
  porter.height + F64(max(baskets, 3)) * 2.0 * basket.shape.half_height + 0.7
}

// How style.css lays the page out, with the pixels that it takes at each edge. The controls lie
// over the ground. The heading and the readouts are beside the tower, or above it if the window is
// narrow.
table Layout    | top: F64 | bottom: F64 | side: F64 {
  wide          | 0.0      | 132.0       | 304.0
  upright       | 72.0     | 250.0       | 0.0
  short_upright | 72.0     | 200.0       | 0.0
  on_its_side   | 0.0      | 124.0       | 232.0
}

fn Camera.layout(self) -> Layout {
  if @height >= 520.0 {
    return if @width < 940.0 { :upright } else { :wide }
  }

  if @width < 568.0 and @height >= 450.0 { :short_upright } else { :on_its_side }
}

// How many pixels the errand's card takes at the left. On a small screen it's over the ground.
pub fn Camera.card_margin(self) -> F64 {
  if @layout() == :wide { @layout().side } else { 0.0 }
}

// The y of the highest pixel that's clear of the counts, for words that reach to this pixel's x.
pub fn Camera.below_counts(self, x: F64) -> F64 {
  if @layout() == :on_its_side and x > @width - @layout().side { corner_depth } else { 0.0 }
}

pub fn Camera.ground_line(self) -> F64 { @height - @layout().bottom }

pub fn Camera.pixels_per_meter(self) -> F64 {
  fitting = min(@scale_for(@ceiling, @layout().top), @width / least_span)
  if @layout() != :on_its_side { return fitting }
  min(fitting, @scale_for(speech_height, corner_depth + 18.0))
}

// The pixels per meter that put this height so far from the top of the window.
fn Camera.scale_for(self, meters: F64, pixels: F64) -> F64 {
  max(@ground_line() - pixels, 50.0) / meters
}

// How many meters show on each side of the middle.
pub fn Camera.half_span(self) -> F64 { @width / 2.0 / @pixels_per_meter() }

// Whether x is past that edge of the window.
pub fn Camera.is_beyond(self, x: F64, side: Direction) -> Bool {
  (x - @x) * side.sign > @half_span()
}

pub fn Camera.to_screen(self, point: Vector) -> Vector {
  vec2(@width / 2.0, @ground_line()) + vec2(point.x - @x, -point.y) * @pixels_per_meter()
}

pub fn Camera.to_yard(self, pixel: Vector) -> Vector {
  vec2(@x, 0.0) + vec2(pixel.x - @width / 2.0, @ground_line() - pixel.y) / @pixels_per_meter()
}

// Keeps a basket at this x out from under the heading and the readouts.
fn Camera.keep_clear(edit self, x: F64) {
  room = @half_span() - @layout().side / @pixels_per_meter() - drawn_reach
  @x = x - limited(x - @x, max(room, 0.0))
}

// The view lags behind the porter, so that he's seen to run, but never lets him reach its edge.
// On an errand it keeps up, and looks a little toward the x that he's bound for. `tower` has the
// x of each stacked basket from the bottom up, since those lean ahead of him in a run.
pub fn Camera.follow(
  edit self,
  x: F64,
  baskets: Size,
  seconds: F64,
  bound_for: F64? = none,
  tower: [F64] = [],
) {
  if bound_for is some(goal) {
    @x += (x + limited((goal - x) / 2.0, 0.6) - @x) * 2.0 * seconds
  }

  @x += (x - @x) * 0.3 * seconds
  for place in tower { @keep_clear(place) }

  @x = x - limited(x - @x, @half_span() * 0.45)
  @ceiling += (ceiling_for(baskets) - @ceiling) * 3.0 * seconds
}

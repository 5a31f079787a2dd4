// The porter's body, and the limits of what it can do. Of the world, this knows only the weight on
// his head.
import vectors { vec2 }
import ./body { Body, Shape, limited }
import ./physics { tick, ticks_a_second }

// This is the height of the pad on his head, when he stands up straight.
pub const height = 1.66
pub const pad = Shape { half_base: 0.13, half_top: 0.19, half_height: 0.04 }

pub const top_speed = 3.5
pub const deepest_crouch = 0.3
pub const widest_lean = 0.12

// Any harder than this, in m/s², and he would run out from under the baskets.
const hardest_thrust = 6.0
const fastest_lean = 1.0

// Anything faster than this is a run, and he has the breath for ten seconds of it.
const fastest_walk = 0.8
const full_breath = 10 * ticks_a_second
pub type Breath = Int where 0 <= it <= full_breath

// Out of breath, he slows by at least this much, in m/s². Much gentler, and he would keep a tower
// that he can't settle, only to run off with it again.
const winded_braking = 1.5

// He has pulled up if he's slower than this. His thrust is too weak to turn him round in one tick
// without that happening.
const standstill = 0.02

// If he pulls up farther than this from home, he makes his home there.
const longest_stroll = 3.0

// His muscles take about this many seconds to do what he wants.
const reaction_time = 0.04

// His legs are a spring, which gives a little when a load lands.
const sprung_kilos = 120.0
const knee_stiffness = 70.0
const knee_damping = 11.0

// What he's trying to do: speed up to the right, lean further to the left, and sink to a depth.
pub data Effort { thrust: F64 = 0.0, leaning: F64 = 0.0, crouch: F64 = 0.0 }
Effort is vector

pub data Porter {
  x: F64 = 0.0,
  speed: F64 = 0.0,
  lean: F64 = 0.0,
  crouch: F64 = 0.0,
  sinking: F64 = 0.0,
  effort: Effort = Effort {},
  // The x that he strolls back to.
  home: F64 = 0.0,
  // On an errand, his home stays at the cart wherever he pulls up.
  is_home_fixed: Bool = false,
  // How many more ticks he can run for.
  breath: Breath = full_breath,
}

pub fn Porter.is_out_of_breath(self) -> Bool { @breath == 0 }

pub fn Porter.set_off_for(edit self, cart: F64) { (@home, @is_home_fixed) = (cart, true) }
pub fn Porter.settle_here(edit self) { (@home, @is_home_fixed) = (@x, false) }

// The two differ in nothing but their homes.
pub spec fn Porter.moves_like(self, other: Porter) -> Bool {
  identical(self, Porter { ..other, home: @home, is_home_fixed: @is_home_fixed })
}

// The only part of him that the baskets can feel.
pub fn Porter.head(self) -> Body {
  Body {
    shape: pad,
    position: vec2(@x, height - pad.half_height - @crouch),
    angle: @lean,
    velocity: vec2(@speed, -@sinking),
    spin: @effort.leaning,
  }
}

// The porter a tick later. The burden is the force on his head, in newtons.
pub fn Porter.after(self, wanted: Effort, burden: F64) -> Porter {
  // Each tick of a run costs breath. A walk restores it, but once it has run out, only a stop does.
  claim if result.speed.abs() > 0.8 { result.breath == max(@breath - 1, 0) }
  claim if result.speed.abs() <= 0.8 {
    result.breath == if @breath > 0 or result.speed == 0.0 { 10 * 240 } else { 0 }
  }

  // Without breath he slows on every tick, at a rate that stops him from 3.5 m/s within 2.5 s.
  claim not (result.speed.abs() > 3.5)
  claim if @breath == 0 and @speed.abs() <= 3.5 and result.speed.abs() > 0.0 {
    result.speed.abs() <= @speed.abs() - 0.006
  }

  // Unless it's fixed, his home moves just when he pulls up over 3 m from it, to where he is.
  spec has_stopped_far_off = result.speed.abs() < 0.02 and (result.x - @home).abs() > 3.0
  claim identical(
    result.home,
    if has_stopped_far_off and not @is_home_fixed { result.x } else { @home },
  )
  claim result.is_home_fixed == @is_home_fixed

  effort = @effort + (@within_limits(wanted) - @effort) * (tick / reaction_time)
  sag = burden / sprung_kilos + knee_stiffness * (effort.crouch - @crouch) - knee_damping * @sinking
  x = @x + @speed * tick
  speed = limited(@speed + effort.thrust * tick, @speed_limit())
  is_tiring = speed.abs() > fastest_walk or @is_out_of_breath() and speed != 0.0
  is_stranded = speed.abs() < standstill and (x - @home).abs() > longest_stroll
  Porter {
    x,
    speed,
    lean: @lean + @effort.leaning * tick,
    crouch: @crouch + @sinking * tick,
    sinking: @sinking + sag * tick,
    effort,
    home: if is_stranded and not @is_home_fixed { x } else { @home },
    is_home_fixed: @is_home_fixed,
    breath: if is_tiring { max(@breath - 1, 0) } else { full_breath },
  }
}

fn Porter.speed_limit(self) -> F64 {
  if not @is_out_of_breath() { return top_speed }
  (@speed.abs() - winded_braking * tick).clamp(0.0, top_speed)
}

fn Porter.within_limits(self, wanted: Effort) -> Effort {
  // He slows as he nears his widest lean, since a sudden stop would throw the tower.
  (to_right, to_left) = (-widest_lean - @lean, widest_lean - @lean)
  Effort {
    thrust: limited(wanted.thrust, hardest_thrust),
    leaning: limited(wanted.leaning.clamp(to_right * 6.0, to_left * 6.0), fastest_lean),
    crouch: wanted.crouch.clamp(0.0, deepest_crouch),
  }
}

// `moments` has him at each tick of a run, and `causes` has what he wanted and bore at each. An
// errand may begin or end at any of them.
spec fn is_one_run(moments: [Porter], causes: [(Effort, F64)]) -> Bool {
  causes.size == moments.size
    and (every man in moments { man.speed.abs() > 0.8 })
    and every at in 1..moments.size {
      moments[at].moves_like(moments[at - 1].after(causes[at].0, causes[at].1))
    }
}

pub proof fn no_run_lasts_over_15_seconds(moments: [Porter], causes: [(Effort, F64)]) {
  require is_one_run(moments, causes)
  claim moments.size <= 15 * 240

  if moments.size > 15 * 240 { running_tires_him(moments, causes, 15 * 240) }
}

// Each tick of a run takes some of his breath, and when that's gone, some of his speed.
proof fn running_tires_him(moments: [Porter], causes: [(Effort, F64)], at: Int) {
  require is_one_run(moments, causes), 1 <= at < moments.size, at <= 15 * 240
  claim moments[at].breath <= max(full_breath - at, 0)
  claim moments[at].speed.abs() <= top_speed - 0.005 * F64(max(at - full_breath, 0))
  decreases at

  if at > 1 { running_tires_him(moments, causes, at - 1) }
}

pub proof fn he_leans_and_bends_the_same_without_breath(man: Porter, wanted: Effort, burden: F64) {
  spec fresh = man.after(wanted, burden)
  spec winded = Porter { ..man, breath: 0 }.after(wanted, burden)
  claim identical(
    (winded.lean, winded.crouch, winded.sinking, winded.effort),
    (fresh.lean, fresh.crouch, fresh.sinking, fresh.effort),
  )
}

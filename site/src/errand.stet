// One trip to the cart: its weather, its clock, what was sold, and how it ended.
import vectors { vec2 }
import ./basket { Basket, Load }
import ./body { Vector }
import ./finger { Direction }
import ./physics { ticks_a_second }
import ./porter { Porter }

pub table Weather | label: Str | newtons: F64 {
  breeze          | "Breeze"   | 6.0
  squall          | "Squall"   | 9.0
  gale            | "Gale"     | 14.0
}

pub table Ending | label: Str {
  delivered      | "Delivered"
  spilled        | "All spilled"
  too_late       | "Too late"
  called_off     | "Called off"
}

const time_allowed = 60 * ticks_a_second

const road_length = 10.0

// Baskets are set down this far from the foot of the cart's middle, so as not to be behind him.
const bed_offset: Vector = vec2(0.72, 0.8)

// He has arrived once he's this near the cart, and slower than this.
const cart_reach = 1.5
const arrival_speed = 0.1

// Each gust starts this many seconds after Send, and lasts for one.
const gusts: List<(Int, Direction)> = [(3, :left), (7, :right), (11, :left)]

// Its age is the seconds since it started, which is negative while it's on its way.
pub data Gust { direction: Direction, age: F64 }

pub data Errand {
  weather: Weather,
  // The x of the middle of the cart.
  cart: F64,
  // The loads that were stacked when he set off, from the bottom up.
  cargo: List<Load>,
  // The serials of those baskets, until each is sold. No other can be.
  unsold: List<Int> = [],
  // The time that he has spent on the road. It stops when he arrives.
  ticks: Size = 0,
  has_arrived: Bool = false,
  sold: List<Load> = [],
}

pub data Outcome { errand: Errand, ending: Ending }

pub fn Errand.new(
  weather: Weather,
  man: Porter,
  take cargo: List<Load>,
  take serials: List<Int>,
) -> Errand {
  Errand { weather, cart: man.x + road_length, cargo, unsold: serials }
}

pub fn Errand.may_sell(self, one: Basket) -> Bool { @unsold.has(one.serial) }

pub fn Errand.sell(edit self, one: Basket) {
  proved require @unsold.has(one.serial)
  claim identical(self, Errand { ..old self, sold: @sold, unsold: @unsold })
  claim @sold == old @sold + [one.load] and @unsold.size < old @unsold.size
  claim every serial: Int {
    @unsold.has(serial) == ((old @unsold).has(serial) and serial != one.serial)
  }

  @sold.push(one.load)
  @unsold = @unsold.filter(serial => serial != one.serial)
}

pub fn Errand.seconds_left(self) -> Int { (time_allowed - @ticks).ceil_div(ticks_a_second) }
pub fn Errand.is_near_cart(self, man: Porter) -> Bool { (man.x - @cart).abs() <= cart_reach }

pub fn Errand.bed(self) -> Vector { vec2(@cart, 0.0) + bed_offset }

// Where a basket that he didn't set off with may be set down. The places are in a row that leads
// back from the cart, so far apart that nothing is in the way of more than two.
pub fn Errand.roadside(self, place: Int) -> Vector {
  vec2(@cart - 1.4 - 0.6 * F64(place), basket.shape.half_height + 0.01)
}

pub fn Errand.coins(self) -> Size {
  claim result
    == @sold.count(load => load == :melons)
      + 2 * @sold.count(load => load == :bread)
      + 3 * @sold.count(load => load == :feathers)

  @sold.sum(load => Size(load.price))
}

// The force on each basket during the next tick, in newtons to the right.
pub fn Errand.wind(self) -> F64 {
  spec force = match @weather {
    :breeze => 6.0
    :squall => 9.0
    :gale => 14.0
  }

  claim result
    == if @has_arrived {
      0.0
    } else if 3 * 240 <= @ticks < 4 * 240 or 11 * 240 <= @ticks < 12 * 240 {
      -force
    } else if 7 * 240 <= @ticks < 8 * 240 {
      force
    } else {
      0.0
    }

  if @has_arrived { return 0.0 }
  (_, direction) =
    gusts.first_where(((start, _)) => start == @ticks / ticks_a_second) else return 0.0
  direction.sign * @weather.newtons
}

// The gust that's blowing, or that will be within a second.
pub fn Errand.gust_in_sight(self) -> Gust? {
  if @has_arrived { return none }
  second = @ticks / ticks_a_second
  (start, direction) = try gusts.first_where(((start, _)) => start - 1 <= second <= start)
  Gust { direction, age: F64(@ticks) / F64(ticks_a_second) - F64(start) }
}

// Counts a tick, which has left the porter as he's given.
pub fn Errand.advance(edit self, man: Porter) {
  claim (old self).leads_to(self, man)

  if @has_arrived { return }
  @ticks += 1
  @has_arrived = @is_near_cart(man) and man.speed.abs() < arrival_speed
}

// A tick on the road is counted, and may see him arrive. Nothing else changes.
pub spec fn Errand.leads_to(self, next: Errand, man: Porter) -> Bool {
  identical(next, Errand { ..self, ticks: next.ticks, has_arrived: next.has_arrived })
    and next.ticks == @ticks + (if @has_arrived { 0 } else { 1 })
    and next.has_arrived == (@has_arrived or (man.x - @cart).abs() <= 1.5 and man.speed.abs() < 0.1)
}

// How it ends, if it's over. `has_baskets` is whether any is stacked, held or falling.
pub fn Errand.ending(self, has_baskets: Bool) -> Ending? {
  if not has_baskets {
    return if @sold.is_empty() { Ending.spilled } else { Ending.delivered }
  }

  if not @has_arrived and @ticks >= time_allowed { Ending.too_late } else { none }
}

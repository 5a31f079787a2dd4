// The most coins that one finished errand has earned in each weather.
import json { Json }
import ./errand { Weather }

pub type Bests { breeze: Size = 0, squall: Size = 0, gale: Size = 0 }
  // A best never goes down.
  claim every method {
    every weather: Weather { @of(weather) >= (old self).of(weather) }
  }

pub Bests is Json

pub fn Bests.new() -> Bests { Bests {} }

pub fn Bests.of(self, weather: Weather) -> Size {
  match weather {
    :breeze => @breeze
    :squall => @squall
    :gale => @gale
  }
}

// Returns whether that beats the best.
pub fn Bests.record(edit self, weather: Weather, coins: Size) -> Bool {
  claim result == (coins > (old self).of(weather))
  claim every other: Weather {
    @of(other) == if other == weather and result { coins } else { (old self).of(other) }
  }

  if coins <= @of(weather) { return false }
  match weather {
    :breeze => @breeze = coins
    :squall => @squall = coins
    :gale => @gale = coins
  }

  true
}

pub fn Bests.take_in(edit self, other: Bests) {
  claim every weather: Weather {
    @of(weather) == max((old self).of(weather), other.of(weather))
  }

  (@breeze, @squall, @gale) =
    (max(@breeze, other.breeze), max(@squall, other.squall), max(@gale, other.gale))
}

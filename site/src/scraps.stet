// The crumbs, pips and fluff that a knock shakes out of a basket. They weigh nothing.
import vectors { vec2 }
import ./basket { Basket, Load }
import ./body { Vector, gravity, rotated }

const most_scraps = 60
const lifetime = 3.5

// A smaller change of speed than this within a frame isn't a knock.
const softest_knock = 0.7

pub data Knock { load: Load, position: Vector, speed: F64 }

pub data Scrap {
  key number: Int,
  load: Load,
  position: Vector,
  velocity: Vector,
  angle: F64,
  age: F64 = 0.0,
}

pub data Litter { scraps: List<Scrap> = [], made: Int = 0 }

pub fn knocks_between(before: [Basket], after: [Basket]) -> List<Knock> {
  var knocks = List<Knock>()
  for one in after {
    was = before.first_where(other => other.serial == one.serial) else continue
    speed = (one.body.velocity - was.body.velocity).length()
    if speed > softest_knock and one.footing.on is not :air | :grip {
      knocks.push(Knock { load: one.load, position: one.body.position, speed })
    }
  }

  knocks
}

pub fn Litter.shake_out(edit self, knock: Knock) {
  for _ in 0..min((knock.speed * 1.5).to_int_clamped(0, 7), most_scraps - @scraps.size) {
    // Turning by the golden angle spreads them evenly, with no need for chance.
    angle = F64(@made % 1000) * 2.4
    velocity = rotated(vec2(1.6, 0.0), angle) + vec2(0.0, 1.2 + knock.speed * 0.3)
    @scraps.push(Scrap {
      number: @made,
      load: knock.load,
      position: knock.position,
      velocity,
      angle,
    })

    @made += 1
  }
}

pub fn Litter.drift(edit self, seconds: F64) {
  for edit scrap in @scraps { scrap.drift(seconds) }

  @scraps.retain(scrap => scrap.age < lifetime)
}

fn Scrap.drift(edit self, seconds: F64) {
  @age += seconds
  if @position.y <= 0.0 { return }

  if @load == :feathers {
    flutter = (@age * 4.0 + F64(@number % 7)).sin()
    @velocity = @velocity.mix(vec2(0.6 * flutter, -0.45), 3.0 * seconds)
  } else {
    @velocity.y -= gravity * seconds
  }

  @position += @velocity * seconds
  @angle += @velocity.x * 4.0 * seconds
}

pub fn Scrap.opacity(self) -> F64 { min(lifetime - @age, 1.0) }

// What the keys do. The help sheet is made from the same list.
import vectors { vec2 }
import widgets/shortcuts { Command }
import ./basket { Load }
import ./finger { Direction, Strength }
import ./play

pub type Deed =
  | add(Load)
  | prod(Direction)
  | aim(Int)
  | choose(Strength)
  | carry
  | restack
  | send
  | same_again
  | next_weather
  | slow
  | freeze

pub const all: List<Command<Deed>> = [
  Command { id: :prod(:left), label: "Prod to the left", keys: "left" },
  Command { id: :prod(:right), label: "Prod to the right", keys: "right" },
  Command { id: :aim(1), label: "Aim higher", keys: "up" },
  Command { id: :aim(-1), label: "Aim lower", keys: "down" },
  Command { id: :carry, label: "Pick up or let go", keys: "c" },
  Command { id: :choose(:nudge), label: "Nudge", keys: "1" },
  Command { id: :choose(:shove), label: "Shove", keys: "2" },
  Command { id: :choose(:wallop), label: "Wallop", keys: "3" },
  Command { id: :add(:bread), label: "Add bread", keys: "b" },
  Command { id: :add(:melons), label: "Add melons", keys: "m" },
  Command { id: :add(:feathers), label: "Add feathers", keys: "f" },
  Command { id: :restack, label: "Restack", keys: "r" },
  Command { id: :send, label: "Send on an errand", keys: "e" },
  Command { id: :same_again, label: "Same again", keys: "a" },
  Command { id: :next_weather, label: "Change the weather", keys: "w" },
  Command { id: :slow, label: "Slow motion", keys: "s" },
  Command { id: :freeze, label: "Freeze the porter", keys: "z" },
]

pub fn run(deed: Deed) {
  match deed {
    :add(load) => play.order(load)
    :prod(direction) if play.keys_are_carrying => play.shift_hand(vec2(direction.sign, 0.0))
    :aim(change) if play.keys_are_carrying => play.shift_hand(vec2(0.0, F64(change)))
    :prod(direction) => play.prod(direction)
    :aim(change) => play.shift_aim(change)
    :choose(strength) => play.choose_strength(strength)
    :carry => play.toggle_carrying()
    :restack => play.restack()
    :send => play.send()
    :same_again => play.load_again()
    :next_weather => play.choose_next_weather()
    :slow => play.toggle_slow_motion()
    :freeze => play.toggle_freeze()
  }
}

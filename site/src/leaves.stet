// The leaves that show the wind. They weigh nothing, and cross the window wherever it's looking.
import math { tau }
import ./errand { Gust }
import ./play

const leaf_count = 28

pub view Leaves(gust: Gust) {
  // They drift for the second of warning, and then race.
  live travel = 0.2 * gust.age + 0.6 * max(gust.age, 0.0)

  <g class="leaves" opacity={min((1.05 - gust.age.abs()) * 5.0, 1.0).round_to(1)}>
    for leaf in 0..leaf_count {
      // Steps of irrational sizes scatter them evenly, with no need for chance.
      (start, level) = ((F64(leaf) * 0.7549).floor_mod(1.0), (F64(leaf) * 0.5698).floor_mod(1.0))
      pace = 0.8 + F64(leaf % 5) * 0.1
      flutter = (gust.age * 7.0 + start * tau).sin()
      x = (start + gust.direction.sign * pace * @travel).floor_mod(1.0) * (play.lens.width + 80.0)
        - 40.0
      y = (0.08 + 0.9 * level) * play.lens.ground_line() + 8.0 * flutter
      <g
        class="leaf"
        transform="translate({x.to_fixed(0)} {y.to_fixed(0)}) scale({gust.direction.sign} 1)"
      >
        <path class="streak" d={if gust.age < 0.0 { "M-14 0h-12" } else { "M-14 0h-36" }}/>
        <path d="M-9 0Q-1 -8 9 0Q-1 8 -9 0Z" transform="rotate({(flutter * 35.0).to_fixed(0)})"/>
      </g>
    }
  </g>
}

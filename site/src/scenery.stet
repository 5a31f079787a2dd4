// The market behind the porter. It goes on for as far as he runs.
import ./play

pub view Scenery() {
  <Layer pace={0.05} spacing={4000.0}>
    view tile(_) {
      <circle class="halo" cx="-118" cy="-228" r="50"/>
      <circle class="sun" cx="-118" cy="-228" r="32"/>
    }
  </Layer>
  <Layer pace={0.12} spacing={390.0}>
    view tile(number) { <Cloud number={number}/> }
  </Layer>
  <Layer pace={0.25} spacing={1100.0}>
    view tile(_) {
      <path
        class="hill far"
        d="M-551 0V-205C-400 -205 -380 -255 -260 -250S-90 -170 60 -175S250 -275 360 -265S470 -205 551 -205V0Z"
      />
      <path class="hill" d="M-551 0V-195C-380 -195 -250 -120 0 -120S380 -195 551 -195V0Z"/>
    }
  </Layer>
  <Layer pace={0.55} spacing={74.0}>
    view tile(number) { <House number={number}/> }
  </Layer>
  <Layer pace={1.0} spacing={1000.0}>
    view tile(_) { <Street/> }
  </Layer>
}

// A row of tiles, which slides past at a share of the ground's pace. Only those in view are drawn.
view Layer(pace: F64, spacing: F64, tile: view(Int)) {
  live middle = play.lens.x * 100.0
  live reach = play.lens.half_span() * 100.0 + 20.0
  live first = ((@middle * pace - @reach) / spacing).round().to_int_clamped()
  live last = ((@middle * pace + @reach) / spacing).round().to_int_clamped()

  <g class="layer" transform="translate({(@middle * (1.0 - pace)).to_fixed(1)} 0)">
    for number in @first..=@last {
      <g transform="translate({F64(number) * spacing} 0)">tile(number)</g>
    }
  </g>
}

// A number below `choices` that looks random, but is always the same for a tile.
fn pick(number: Int, choices: Int) -> Int {
  (number * number * 31 + number * 57).floor_mod(101) % choices
}

view Cloud(number: Int) {
  <path
    class="cloud"
    transform="translate(65 {-322 - 42 * pick(number, 4)})"
    d="M10 0a11 11 0 0 1 4 -22a23 23 0 0 1 43 -9a17 17 0 0 1 28 9a11 11 0 0 1 12 22Z"
  />
}

view House(number: Int) {
  live floors = 2 + pick(number, 3)
  live eaves = -58 - 30 * @floors + pick(number, 13)

  <g class="house tint-{pick(number, 5)}">
    <rect x="-37.5" y={@eaves} width="75" height={-@eaves}/>
    if pick(number, 2) == 0 {
      <path class="roof" d="M-41 {@eaves + 1}l10 -15h44v-9h8v9h10l10 15Z"/>
    } else {
      <path class="roof" d="M-41 {@eaves + 1}l41 -24l41 24Z"/>
    }
    for floor in 0..@floors {
      <path
        class="window"
        class.lit={pick(number + floor * 7, 3) == 0}
        d="M-25 {@eaves + 27 + 30 * floor}v-11a5 5 0 0 1 10 0v11zm20 0v-11a5 5 0 0 1 10 0v11zm20 0v-11a5 5 0 0 1 10 0v11z"
      />
    }
  </g>
}

view Street() {
  <rect class="wall" x="-501" y="-56" width="1002" height="36"/>
  <path class="coping" d="M-500 -56H500"/>
  <rect class="ground" x="-501" y="-24" width="1002" height="2000"/>
  for row in 0..14 {
    <path
      class="cobbles"
      d="M-495 {row * (13 + row) - 15}H495"
      stroke-width={2.0 + F64(row) * 0.7}
      stroke-dashoffset={row * 83}
    />
  }
  <g transform="translate(-300 -18)"><Stall has_melons={false}/></g>
  <g transform="translate(300 -18)"><Stall has_melons={true}/></g>
}

view Stall(has_melons: Bool) {
  <g class="stall" class.greengrocer={has_melons}>
    <rect class="backcloth" x="-62" y="-140" width="124" height="90"/>
    <path class="post" d="M-62 0V-140M62 0V-140"/>
    for slot in 0..9 {
      (x, y) = (slot * 11 - 44, -63 - slot % 2 * 16)
      if has_melons {
        <circle class="wares" cx={x} cy={y} r="10"/>
      } else {
        <path class="long-loaf" d="M{x} -54L{x * 11 / 10} {-76 - slot % 2 * 10}"/>
      }
    }
    <rect class="counter" x="-68" y="-56" width="136" height="46" rx="2"/>
    <path class="planks" d="M-68 -41H68M-68 -25H68"/>
    for stripe in 0..7 {
      <path
        class="awning"
        class.pale={stripe % 2 == 1}
        d="M{stripe * 18 - 63} -166h18L{stripe * 22 - 55} -136a11 10 0 0 1 -22 0Z"
      />
    }
  </g>
}

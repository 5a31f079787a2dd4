// The picture of the yard.
import vectors { vec2 }
import ./basket { Load }
import ./basket_view { Wicker }
import ./body { Vector, origin }
import ./cart_view { Cart }
import ./drawing { placed }
import ./finger { Direction, run_up }
import ./leaves { Leaves }
import ./play
import ./porter_view { Man }
import ./readouts { WeakestJoint }
import ./scenery { Scenery }

pub view Stage() {
  live corner = play.lens.to_screen(origin)
  live scale = play.lens.pixels_per_meter() / 100.0

  <svg
    class="stage"
    viewBox="0 0 {play.lens.width} {play.lens.height}"
    class.frozen={play.scene.is_porter_frozen}
    class.carrying={play.scene.hand is not none}
    role="img"
    aria-label="The porter and his baskets"
    on.pointerdown={play.pointer_down(event)}
    on.pointermove={
      play.hover(event)
      play.pointer_move(event)
    }
    on.pointerleave={play.stop_hovering()}
  >
    <g
      class="world"
      transform="translate({@corner.x.to_fixed(1)} {@corner.y.to_fixed(1)}) scale({@scale.to_fixed(4)})"
    >
      <Scenery/>
      if play.scene.errand is some(trip) { <Cart x={trip.cart} sold={trip.sold}/> }
      <Shadows/>
      <Man
        man={play.scene.porter}
        limbs={play.limbs}
        gaze={(play.weakest?.stray() else 0.0) * 10.0}
        is_glum={play.scene.count(:grounded) > play.scene.count(:stacked)}
      />
      if not play.scene.hoist.is_wound_up() { <Rope/> }
      <Baskets/>
      <Scraps/>
      if play.weakest is some(joint) and play.seam is some(line) {
        <WeakestJoint joint={joint} seam={line}/>
      }
      if play.chosen_level is not none
          and not play.keys_are_carrying
          and play.aimed_at is some(id) {
        <path
          class="aim"
          d="M-38 -5l5 5l-5 5M38 -5l-5 5l5 5"
          transform={placed(play.scene.baskets[id].body.position)}
        />
      }
      if play.preview is some((id, direction)) and play.scene.baskets.get(id) is some(target) {
        <g class="preview">
          <Glove
            tip={target.body.position - vec2(direction.sign * run_up, 0.0)}
            direction={direction}
          />
        </g>
      }
      if play.scene.finger is some(tip) {
        <g
          class="finger"
          opacity={if tip.stage == :leaving { max(1.0 - tip.age * 4.0, 0.0) } else { 1.0 }}
        >
          <Glove tip={tip.body.position} direction={tip.direction}/>
        </g>
      }
    </g>
    if play.scene.errand?.gust_in_sight() is some(gust) { <Leaves gust={gust}/> }
  </svg>
}

view Shadows() {
  <ellipse class="shadow" rx="46" ry="6" transform={placed(vec2(play.scene.porter.x, 0.0))}/>
  for id, basket in play.scene.baskets key id {
    size = max(1.0 - basket.body.position.y / 1.6, 0.0).round_to(2)
    <ellipse
      class="shadow"
      rx={size * 32.0}
      ry={size * 5.0}
      transform={placed(vec2(basket.body.position.x, 0.0))}
    />
  }
}

view Baskets() {
  live places = play.scene.places()

  // A load sticks up over its rim, so each basket is drawn after those below it.
  live order = List
    .filled_by(play.scene.baskets.size, id => id)
    .sorted_by(id => (play.scene.baskets[id].body.position.y * 10.0).to_int_clamped())

  for id in @order {
    basket = play.scene.baskets.get(id) else continue
    <g
      class="basket {basket.load.name} {@places[id].name}"
      data-id={id}
      transform={placed(basket.body.position, angle: basket.body.angle)}
    >
      <Wicker load={basket.load}/>
    </g>
  }
}

table outline(load: Load) -> Str {
  :bread    => "M-2 -1l3 -1l1.5 2.5l-3 1.5Z"
  :melons   => "M-2.5 0Q2.5 -3 2.5 0Q2.5 3 -2.5 0Z"
  :feathers => "M-7 0Q0 -5 8 -1Q1 5 -7 0Z"
}

view Scraps() {
  for scrap in play.litter.scraps {
    <path
      class="scrap {scrap.load.name}"
      d={outline(scrap.load)}
      opacity={scrap.opacity().round_to(1)}
      transform={placed(scrap.position, angle: scrap.angle)}
    />
  }
}

view Rope() {
  <path
    class="rope"
    d="M-22 -12L0 -48L22 -12M0 -48V-1000"
    transform={placed(play.scene.hoist.hook)}
  />
}

view Glove(tip: Vector, direction: Direction) {
  <g transform="{placed(tip)} scale({direction.sign} 1)">
    <path
      class="glove"
      d="M-42 -2Q-35 -9 -27 -9Q-20 -8 -21 -3H-0.5A3 3 0 0 1 -0.5 3H-17Q-12 6 -17 8.5Q-13 12 -18.5 13.5Q-16 18 -23 18Q-36 19 -42 13Z"
    />
    <path class="glove" d="M-17 3H-24M-17 8.5H-24M-18.5 13.5H-24"/>
    <rect class="cuff" x="-50" y="-5" width="9" height="21" rx="2"/>
  </g>
}

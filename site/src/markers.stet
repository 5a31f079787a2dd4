// Signs at the window's edges, for the cart and the grounded baskets that are out of view.
import icons { Icon }
import ./basket { Basket }
import ./cart_view { cart_half_length }
import ./finger { Direction }
import ./play

pub view Markers() {
  for side in Direction.all { <Edge side={side}/> }
}

view Edge(side: Direction) {
  live places = play.scene.places()
  live lying = List
    .filled_by(@places.size, id => id)
    .count(id => @places[id] == :grounded and is_hidden(play.scene.baskets[id], side))

  <div
    class="markers {side.name}"
    style.bottom="{(play.lens.height - play.lens.ground_line()).round()}px"
  >
    if play.scene.errand is some(trip)
        and play.lens.is_beyond(trip.cart - side.sign * cart_half_length, side) {
      <Marker side={side} kind="to-cart">
        <Icon name={icons.flag}/><span class="sr-only">"Cart "</span>
        <span class="figure">"{(trip.cart - play.scene.porter.x).abs().to_fixed(0)} m"</span>
      </Marker>
    }
    if @lying > 0 {
      <Marker side={side} kind="to-baskets">
        <Icon name={icons.shopping_basket}/><span class="sr-only">"Grounded baskets "</span>
        <span class="figure">{@lying}</span>
      </Marker>
    }
  </div>
}

fn is_hidden(one: Basket, side: Direction) -> Bool {
  one.body.corners().all(corner => play.lens.is_beyond(corner.x, side))
}

view Marker(side: Direction, kind: Literal, children: view()) {
  <p class="marker {kind}">children()<span class="sr-only">" to the {side.name}"</span></p>
}

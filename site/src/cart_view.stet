// The cart, drawn from the foot of its middle. Its bed is where errand.stet sets the baskets down.
import vectors { vec2 }
import ./basket { Load }
import ./basket_view { Goods }
import ./drawing { placed }

// This is in meters.
pub const cart_half_length = 1.05

// The x, y and tilt of each sale in turn. The heap is at the bed, so as not to be behind him.
const heap_spots: [(Int, Int, Int); 11] = [
  (80, -66, 4), (44, -66, -6), (64, -81, 3), (40, -84, -14), (82, -90, 16), (58, -98, 0),
  (40, -103, -20), (76, -108, 14), (52, -116, -8), (68, -124, 10), (56, -134, -4),
]

pub view Cart(x: F64, sold: List<Load>) {
  <g class="cart" transform={placed(vec2(x, 0.0))}>
    <ellipse class="shadow" rx="104" ry="6"/>
    <path class="pole" d="M-100 -66V-150M100 -66V-150"/>
    <path class="pennant" d="M-100 -150l26 9l-26 9ZM100 -150l-26 9l26 9Z"/>
    // Each lies behind the earlier ones, which hide its foot.
    for at, load in reverse sold key at {
      (across, down, tilt) = heap_spots[at]
      <g class="sold {load.name}" transform="translate({across} {down}) rotate({tilt})">
        <Goods load={load}/>
      </g>
    }
    <rect class="boards" x="-105" y="-66.5" width="210" height="26" rx="3"/>
    <path class="seam" d="M-104 -53.5H104"/>
    for side in [-1, 1] {
      <g class="wheel" transform="translate({side * 62} -27)">
        <circle r="24.5"/>
        <path d="M-24 0H24M0 -24V24M-17 -17L17 17M-17 17L17 -17"/>
      </g>
    }
  </g>
}

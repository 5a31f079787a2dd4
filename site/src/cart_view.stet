// The cart, drawn from the foot of its middle. Its bed is where errand.stet sets the baskets down.
import vectors { vec2 }
import ./drawing { placed }

// This is in meters.
pub const cart_half_length = 1.05

pub view Cart(x: F64) {
  <g class="cart" transform={placed(vec2(x, 0.0))}>
    <ellipse class="shadow" rx="104" ry="6"/>
    <path class="pole" d="M-100 -66V-150M100 -66V-150"/>
    <path class="pennant" d="M-100 -150l26 9l-26 9ZM100 -150l-26 9l26 9Z"/>
    <rect class="boards" x="-105" y="-66.5" width="210" height="26" rx="3"/>
    <path class="seam" d="M-104 -53.5H104"/>
    for side in [-1, 1] {
      <g class="wheel" transform="translate({side * 62} -27)">
        <circle r="24.5"/>
        <path d="M-24 0H24M0 -24V24M-17 -17L17 17M-17 17L17 -17"/>
      </g>
    }
  </g>
}

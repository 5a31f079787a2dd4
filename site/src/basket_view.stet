// A basket and its load, drawn around the origin. The colors are in style.css.
import ./basket { Load }

pub view Wicker(load: Load) {
  <path class="inside" d="M-23.5 -13H23.5L19 8H-19Z"/>
  <Goods load={load}/>
  <path class="stakes" d="M-23 -12L-20 1M-8.5 -12L-7.5 1M8.5 -12L7.5 1M23 -12L20 1"/>
  <path class="wicker" d="M-21.3 -1H21.3L18.4 12Q18 13.5 16 13.5H-16Q-18 13.5 -18.4 12Z"/>
  <path class="weave" d="M-19 4.4H19M-14.5 7.6H18.5M-17 10.8H17"/>
  <path class="band" d="M-20.5 0H20.5"/>
  <rect class="rim" x="-24.5" y="-13.5" width="49" height="3.6" rx="1.8"/>
  <path class="binding" d="M-21 -11.7H23"/>
}

pub view Goods(load: Load) {
  match load {
    :bread => <Loaves/>
    :melons => <Melons/>
    :feathers => <Feathers/>
  }
}

view Loaves() {
  for (x, tilt) in [(-13, -12), (13, 14), (0, 3)] key x {
    <g transform="translate({x} -6) rotate({tilt})">
      <rect class="loaf" x="-6.5" y="-15" width="13" height="27" rx="6.5"/>
      <path class="score" d="M-3 -9l6 -2.5M-3 -0.5l6 -2.5M-3 4l6 -2.5"/>
    </g>
  }
}

view Melons() {
  for (x, tilt) in [(-10, -20), (10, 15)] key x {
    <g transform="translate({x} -9) rotate({tilt})">
      <circle class="melon" r="11.5"/>
      <path class="stripe" d="M0 -11V11M-2 -10.5Q-12 0 -2 10.5M2 -10.5Q12 0 2 10.5"/>
    </g>
  }
}

view Feathers() {
  for (x, tilt) in [(-14, -48), (14, 52), (-9, -24), (9, 27), (-3, -9), (3, 8)] key x {
    <g transform="translate({x} 3) rotate({tilt})">
      <path class="feather" d="M0 0C-7 -7 -6 -19 1 -26C6 -18 7 -7 0 0Z"/>
      <path class="quill" d="M0 0Q-1 -12 0.5 -21"/>
    </g>
  }
}

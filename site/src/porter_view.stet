// The drawing of the porter.
import ./body { limited }
import ./drawing { line_through, placed }
import ./figure { Figure, Limb }
import ./porter { Porter }

// `gaze` runs from -1 to 1, as he looks up to the left or to the right.
pub view Man(man: Porter, limbs: Figure, gaze: F64, is_glum: Bool) {
  live pose = limbs.pose(man)

  <g class="porter">
    for i, leg in @pose.legs key i { <Leg leg={leg}/> }
    <g transform={placed(@pose.hips, angle: @pose.torso_angle)}><Torso/></g>
    for i, arm in @pose.arms key i { <Arm arm={arm}/> }
    <g class="head" transform={placed(man.head().position, angle: man.lean)}>
      <Face
        alarm={limbs.alarm.round_to(1)}
        gaze={limited(gaze, 1.0).round_to(1)}
        is_glum={is_glum}
      />
      <path class="pad" d="M-17 -4H17Q21 -3 18 2L13 7Q0 3 -13 7L-18 2Q-21 -3 -17 -4Z"/>
      <path class="twist" d="M-14 3l4 -5M-6 2.5l4 -4.5M2 2.5l4 -4.5M10 3l4 -5"/>
    </g>
  </g>
}

view Leg(leg: Limb) {
  <path class="skin-line" d={line_through([leg.bend, leg.end])}/>
  <path class="trouser" d={line_through([leg.root, leg.bend, leg.bend.mix(leg.end, 0.5)])}/>
  <path
    class="shoe"
    d="M-6 -2H3Q8 1 15 1Q19 2 17 6H-6Z"
    transform="{placed(leg.end)} scale({1.0.copysign(leg.facing)} 1)"
  />
}

view Arm(arm: Limb) {
  <path class="skin-line" d={line_through([arm.root, arm.bend, arm.end])}/>
  <path class="sleeve" d={line_through([arm.root, arm.root.mix(arm.bend, 0.6)])}/>
  <circle class="skin" r="5" transform={placed(arm.end)}/>
}

view Torso() {
  <path class="trouser" d="M-8 2H8"/>
  <path class="skin-line" d="M0 -46V-56"/>
  <path
    class="shirt"
    d="M-18 -47Q-10 -51 -6 -51L0 -43L6 -51Q10 -51 18 -47Q20 -20 16 -2H-16Q-20 -20 -18 -47Z"
  />
  <path
    class="vest"
    d="M-18 -48L-7 -52Q-5 -28 -10 -9H-18Q-21 -28 -18 -48ZM18 -48L7 -52Q5 -28 10 -9H18Q21 -28 18 -48Z"
  />
  <path class="sash" d="M-17 -10Q0 -7 17 -10L16 1Q0 4 -16 1ZM14 -1l6 14l-5 4l-7 -17Z"/>
}

view Face(alarm: F64, gaze: F64, is_glum: Bool) {
  <path class="hair" d="M-14 4Q-18 12 -14 19H14Q18 12 14 4Z"/>
  <path class="skin-line" d="M-12.5 19H12.5"/>
  <ellipse class="skin" cy="17.5" rx="13.5" ry="14.5"/>
  for side in [-1.0, 1.0] key side > 0.0 {
    <circle class="cheek" cx={side * 9.0} cy="21" r="2.6"/>
    <ellipse class="eye" cx={side * 5.2} cy="15" rx="3.2" ry={2.8 + alarm}/>
    <circle
      class="hair"
      cx={side * 5.2 + gaze * 1.5}
      cy={if is_glum { 16.0 } else { 14.0 - alarm }}
      r="1.6"
    />
    <path
      class="brow"
      d="M{side * 2.5} {if is_glum { 8.5 } else { 10.0 - alarm * 2.5 }}L{side * 8.5} 10.2"
    />
  }
  if alarm > 0.45 {
    <ellipse class="mouth" cy="27" rx="3" ry={alarm * 3.5}/>
  } else {
    <path class="lips" d="M-3.5 27.5Q0 {if is_glum { 25.5 } else { 30.0 }} 3.5 27.5"/>
  }
  <path
    class="hair"
    d="M0 21.5Q-5 20 -8 23Q-10 24 -12 22Q-10 28 0 24.5Q10 28 12 22Q10 24 8 23Q5 20 0 21.5Z"
  />
  <ellipse class="nose" cy="19.8" rx="2.8" ry="2.4"/>
}

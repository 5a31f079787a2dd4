// What the porter is watching, what he's doing about it, and where the baskets are.
import vectors { vec2 }
import ./bubble { Bubble }
import ./drawing { line_through, placed }
import ./joints { Joint }
import ./places { Place }
import ./play
import ./porter { deepest_crouch, top_speed, widest_lean }
import ./seam { Seam, half_line }

// These are in pixels.
const room_for_words = 100.0
const line_height = 15.0

// A faint line runs through the joint. Another runs from the center of the weight above it to where
// that's heading.
pub view WeakestJoint(joint: Joint, seam: Seam) {
  live middle = seam.middle
  live landing = vec2(joint.heading, @middle.y)

  // The words stay the same size on the screen, however far the view is zoomed out.
  live text_scale = (100.0 / play.lens.pixels_per_meter()).round_to(2)

  // They're at the end of the line, unless the window would cut them off or the counts cover them.
  live end = play.lens.to_screen(vec2(@middle.x + half_line, seam.right_end().y))
  live highest = play.lens.below_counts(@end.x + room_for_words) + line_height
  live label =
    play.lens.to_yard(vec2(min(@end.x, play.lens.width - room_for_words), max(@end.y, @highest)))

  <g class="weakest" class.tipping={joint.is_tipping()}>
    <path class="level" d={line_through([seam.left_end(), seam.right_end()])}/>
    <path class="plumb" d={line_through([joint.center, @landing])}/>
    <circle class="center" r="3" transform={placed(joint.center)}/>
    <path class="landing" d="M0 0l-3.5 -6h7Z" transform={placed(@landing)}/>
    <g transform="{placed(@label)} scale({@text_scale})">
      <text class="verdict" x="8" y="-2">
        if joint.is_tipping() { "Tipping!" } else { "{joint.degrees().to_fixed(0)}° to spare" }
      </text>
      <text x="8" y="13">"{joint.kilos} kg above"</text>
    </g>
  </g>
}

pub view Panel() {
  live man = play.scene.porter

  <aside class="panel">
    <dl class="tally">
      for place in Place.all {
        <div class.zero={play.scene.count(place) == 0}>
          <dt>{place.label}</dt><dd>{play.scene.count(place)}</dd>
        </div>
      }
    </dl>
    <dl class="gauges">
      <Gauge
        label="Lean"
        share={@man.lean.abs() / widest_lean}
        reading="{@man.lean.abs().to_degrees().to_fixed(1)}°"
      />
      <Gauge
        label="Knee bend"
        share={@man.crouch / deepest_crouch}
        reading="{(max(@man.crouch, 0.0) * 100.0).to_fixed(0)} cm"
      />
      <Gauge
        label="Run"
        share={@man.speed.abs() / top_speed}
        reading="{@man.speed.abs().to_fixed(1)} m/s"
      />
    </dl>
    <p class="saves">"{play.streak.count.with_noun("save", "saves")} in a row"</p>
  </aside>
}

view Gauge(label: Str, share: F64, reading: Str) {
  <div>
    <dt>{label}</dt>
    <dd class="bar"><span style.width="{(share * 100.0).to_int_clamped(0, 100)}%"></span></dd>
    <dd class="reading">{reading}</dd>
  </div>
}

pub view Speech() {
  live place = Bubble(play.scene, play.limbs, play.lens, play.seam)
  live left = @place.corner.x - (if @place.side == :left { @place.width } else { 0.0 })

  <div
    class="speech {@place.side.name}"
    role="status"
    style.left="{@left.round()}px"
    style.width="{@place.width.floor()}px"
    style.bottom="{(play.lens.height - @place.corner.y).round()}px"
  >
    if play.talk.line() is some(line) { <p>{line}</p> }
  </div>
}

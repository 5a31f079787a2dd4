// The thump of a basket. The page is silent until it's asked not to be.
import browser
import ./basket { Load }
import ./scraps { Knock }

pub var is_on = false

// A browser allows sound only after a click, so this is made when it's first switched on.
var audio: AudioContext? = none

pub fn toggle() {
  @is_on = not @is_on
  if @audio is none and window.supports("AudioContext") { @audio = AudioContext() }
}

table pitch(load: Load) -> F64 {
  :melons   => 130.0
  :bread    => 210.0
  :feathers => 340.0
}

pub fn thump(knock: Knock) {
  if not @is_on { return }
  context = @audio else return
  (start, end) = (context.current_time, context.current_time + 0.16)
  tone = OscillatorNode(context, type: :triangle)
  tone.frequency.set_value_at_time(pitch(knock.load), start)
  tone.frequency.exponential_ramp_to_value_at_time(pitch(knock.load) / 2.5, end)

  volume = GainNode(context)
  volume.gain.set_value_at_time(min(0.05 + 0.03 * knock.speed, 0.2), start)
  volume.gain.exponential_ramp_to_value_at_time(0.001, end)
  tone.connect(volume)
  volume.connect(context.destination)
  tone.start(start)
  tone.stop(end)
}

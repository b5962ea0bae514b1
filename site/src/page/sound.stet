// The clack of wheels over a rail joint, and the winner's whistle.
import browser
import icons { Icon }

var is_on = false

// A browser allows sound only after a click, so this is made when the sound is first turned on.
var audio: AudioContext? = none

pub fn clack() {
  for delay in [0.0, 0.08, 0.22, 0.3] { note(170.0 - 90.0 * delay, delay, 0.07, 0.25) }
}

pub fn whistle() {
  for pitch in [554.0, 659.0, 831.0] {
    note(pitch, 0.4, 0.3, 0.07)
    note(pitch, 0.7, 1.6, 0.07)
  }
}

fn note(pitch: F64, delay: F64, seconds: F64, loudness: F64) {
  if not @is_on { return }
  context = @audio else return
  start = context.current_time + delay
  tone = OscillatorNode(context, frequency: pitch, type: :triangle)
  volume = GainNode(context)
  volume.gain.set_value_at_time(0.0, start)
  volume.gain.linear_ramp_to_value_at_time(loudness, start + seconds * 0.1)
  volume.gain.linear_ramp_to_value_at_time(0.0, start + seconds)
  tone.connect(volume)
  volume.connect(context.destination)
  tone.start(start)
  tone.stop(start + seconds)
}

fn toggle() {
  if @audio is none and window.supports("AudioContext") { @audio = AudioContext() }
  @is_on = not @is_on
  clack()
}

pub view SoundButton() {
  <button
    class="icon"
    aria-label="Sound"
    data-tip="Sound"
    aria-pressed={@is_on}
    on.click={toggle()}
  >
    <Icon name={if @is_on { icons.volume_2 } else { icons.volume_x }}/>
  </button>
}

import browser
import icons { Icon }
import ../scene/calls { Call, call_for }
import ../state/watching

var is_on = false

// A browser allows sound only after a click, so this is made when the sound is first turned on.
var audio: AudioContext? = none

pub view SoundButton() {
  task sound_each_phase {
    run while @is_on
    restart on watching.playback

    playback = watching.playback else return
    if call_for(playback.meeting, playback.phase) is some(call) { play(call) }
  }

  <button class="ghost small" aria-label="Sound" aria-pressed={@is_on} on.click={toggle()}>
    <Icon name={if @is_on { icons.volume_2 } else { icons.volume_x }}/>
    <span class="wide-only">"Sound"</span>
  </button>
}

fn toggle() {
  if @audio is none and window.supports("AudioContext") { @audio = AudioContext() }
  @is_on = not @is_on
}

fn play(call: Call) {
  context = @audio else return
  start = context.current_time
  end = start + call.seconds

  voice = OscillatorNode(context, type: :triangle)
  voice.frequency.set_value_at_time(call.start, start)
  voice.frequency.exponential_ramp_to_value_at_time(call.peak, start + call.seconds * 0.35)
  voice.frequency.exponential_ramp_to_value_at_time(call.end, end)

  volume = GainNode(context)
  volume.gain.set_value_at_time(0.0, start)
  volume.gain.linear_ramp_to_value_at_time(0.14, start + 0.02)
  volume.gain.linear_ramp_to_value_at_time(0.0, end)

  voice.connect(volume)
  volume.connect(context.destination)
  voice.start(start)
  voice.stop(end)
}

// A thumb piano, which is silent until it's turned on.
import browser
import icons { Icon }
import ./life/tune
import ./play

var is_on = false

// A browser allows sound only after a click, so this is made when it's first turned on.
var audio: AudioContext? = none

fn toggle() {
  if @audio is none and window.supports("AudioContext") { @audio = AudioContext() }
  @is_on = not @is_on
}

task accompany {
  run while @is_on

  context = @audio else return
  var heard = tune.listen(play.world)
  loop {
    _ = await Window.next_frame()
    now = tune.listen(play.world)
    for i, note in tune.notes(heard, now) {
      pluck(context, note, context.current_time + 0.07 * F64(i))
    }

    heard = now
  }
}

fn pluck(context: AudioContext, note: Int, start: F64) {
  tine = OscillatorNode(context, frequency: tune.frequency(note), type: :triangle)
  volume = GainNode(context, gain: 0.0)
  volume.gain.set_value_at_time(0.0, start)
  volume.gain.linear_ramp_to_value_at_time(0.1, start + 0.005)
  volume.gain.exponential_ramp_to_value_at_time(0.001, start + 0.7)
  tine.connect(volume)
  volume.connect(context.destination)
  tine.start(start)
  tine.stop(start + 0.7)
}

pub view SoundButton() {
  <button class="icon" aria-label="Sound" aria-pressed={@is_on} on.click={toggle()}>
    <Icon name={if @is_on { icons.volume_2 } else { icons.volume_x }}/>
  </button>
}

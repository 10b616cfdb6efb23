// The warehouse's noises. They follow the game's state, so the game needn't know about them.
import browser
import icons { Icon }
import ./game
import ./saves

// A browser allows sound only after a click or a key press, so this is made for the first note.
var audio: AudioContext? = none

pub view SoundSwitch() {
  <button
    class="icon"
    aria-label="Sound"
    data-tip="Sound"
    aria-pressed={saves.is_sound_on}
    on.click={saves.keep_sound(not saves.is_sound_on)}
  >
    <Icon name={if saves.is_sound_on { icons.volume_2 } else { icons.volume_x }}/>
  </button>
}

task knock_when_gripped {
  run while game.grip is not none

  play(170.0, seconds: 0.08)
}

task creak_while_spinning {
  run while game.phase is :spinning(_)

  while game.phase is :spinning(degrees) {
    play(420.0 - (degrees - 360.0).abs() * 0.8, seconds: 0.1)
    await sleep(70ms)
  }
}

// The chimes keep time with the stars on the shipping label.
task chime_when_wrapped {
  run while game.phase == :wrapped

  await sleep(250ms)
  play(95.0, seconds: 0.25)
  await sleep(100ms)
  order = game.order else return
  for pitch in [523.25, 659.25, 783.99][..order.stars_for(game.report.spare)] {
    await sleep(200ms)
    play(pitch, seconds: 0.7)
  }
}

fn play(pitch: F64, seconds: F64) {
  if saves.is_sound_on { Speaker.sound(pitch, seconds) }
}

// This is a port so that a test can listen.
pub port Speaker {
  sound(pitch: F64, seconds: F64)
}

pub data WebAudio {}

pub WebAudio is Speaker {
  fn sound(self, pitch: F64, seconds: F64) { ring(pitch, seconds) }
}

fn ring(pitch: F64, seconds: F64) {
  if @audio is none and window.supports("AudioContext") { @audio = AudioContext() }
  context = @audio else return
  now = context.current_time
  tone = OscillatorNode(context, frequency: pitch, type: :triangle)
  volume = GainNode(context)
  volume.gain.set_value_at_time(0.15, now)
  volume.gain.exponential_ramp_to_value_at_time(0.001, now + seconds)
  tone.connect(volume)
  volume.connect(context.destination)
  tone.start(now)
  tone.stop(now + seconds)
}

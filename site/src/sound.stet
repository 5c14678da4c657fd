// The sounds of the course, which are all made from short tones.
import browser
import storage
import ./physics { Roll }

live muted = storage.slot("muted", false)
pub live is_muted = @muted.value

// A browser allows sound only after a click or a key press, so this is made for the first putt.
var audio: AudioContext? = none

pub fn toggle() { @muted.set(not @is_muted) }

pub fn strike() {
  if @audio is none and window.supports("AudioContext") { @audio = AudioContext() }
  tone(from: 700.0, to: 260.0, seconds: 0.07)
}

// Plays whatever happens to a ball after one step of its roll, up to and including another.
pub fn follow(rolled: Roll, after: Int, until: Int) {
  if rolled.knocks.any(step => after < step <= until) {
    tone(from: 340.0, to: 170.0, seconds: 0.06)
  }

  if until < rolled.path.size - 1 { return }

  match rolled.ending {
    :holed => for i, pitch in [523.3, 659.3, 784.0, 1046.5] {
      tone(from: pitch, to: pitch, seconds: 0.4, delay: 0.09 * F64(i))
    }
    :water => {
      tone(from: 420.0, to: 90.0, seconds: 0.2)
      tone(from: 180.0, to: 620.0, seconds: 0.14, delay: 0.16)
    }
    :green | :sand => {}
  }
}

fn tone(from: F64, to: F64, seconds: F64, delay: F64 = 0.0) {
  if @is_muted { return }
  context = @audio else return
  start = context.current_time + delay

  wave = OscillatorNode(context, type: :triangle)
  wave.frequency.set_value_at_time(from, start)
  wave.frequency.exponential_ramp_to_value_at_time(to, start + seconds)
  volume = GainNode(context)
  volume.gain.set_value_at_time(0.18, start)
  volume.gain.exponential_ramp_to_value_at_time(0.001, start + seconds)

  wave.connect(volume)
  volume.connect(context.destination)
  wave.start(start)
  wave.stop(start + seconds)
}

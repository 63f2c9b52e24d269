// The game's sounds, which are all made of short, fading tones.
import browser
import storage
import ./picture/frame { touchdown }
import ./picture/playback { Beat }

live muted = storage.slot("muted", false)

pub live is_muted = @muted.value

var audio: AudioContext? = none

pub fn toggle() { @muted.set(not @is_muted) }

// A browser only allows sound after a click or a key press, so those call this.
pub fn wake() {
  if @audio is none and window.supports("AudioContext") { @audio = AudioContext() }
}

// Plays the sound that goes with a beat that's just beginning.
pub fn accompany(beat: Beat) {
  match beat.act {
    :move(move) if beat.scene.pushed_by(move) is none => tone(170, 90, 0.08)
    :move(_) => {
      tone(420, 560, 0.12)
      tone(1320, 1300, 0.3, delay: 0.2)
    }
    :undo(_) => tone(240, 480, 0.1)
    :throw => tone(700, 70, beat.seconds())
    :fall => {
      tone(70, 500, beat.seconds())
      clatter(touchdown * beat.seconds())
    }
    :react => {}
  }
}

// Rings one rising note for each table whose order is ready.
pub fn chime(tables: Size) {
  for i, pitch in [659.3, 830.6, 987.8][..tables] {
    tone(pitch, pitch, 0.9, delay: 0.3 + 0.12 * F64(i))
  }
}

fn clatter(delay: F64) {
  for i, pitch in [900.0, 1150.0, 760.0, 1300.0, 980.0, 840.0, 1100.0] {
    tone(pitch, pitch / 3.0, 0.05, delay: delay + 0.04 * F64(i))
  }
}

// A tone that slides between two pitches, in hertz, as it dies away.
fn tone(from: F64, to: F64, seconds: F64, delay: F64 = 0.0) {
  if @is_muted { return }
  context = @audio else return
  start = context.current_time + delay
  oscillator = OscillatorNode(context, type: :triangle)
  oscillator.frequency.set_value_at_time(from, start)
  oscillator.frequency.exponential_ramp_to_value_at_time(to, start + seconds)
  volume = GainNode(context)
  volume.gain.set_value_at_time(0.12, start)
  volume.gain.exponential_ramp_to_value_at_time(0.001, start + seconds)
  oscillator.connect(volume)
  volume.connect(context.destination)
  oscillator.start(start)
  oscillator.stop(start + seconds)
}

// Each move rings a note for each twin, which is lower where his time is slower. So the twins sound
// in unison just when they're aging in step.
import browser
import storage
import ./rules/journey { Journey }
import ./rules/world { Who }
import ./saves/storage_keys

// A pentatonic scale in hertz, with a note for each rate from 0 to 4.
const scale: List<F64> = [220.0, 261.63, 329.63, 392.0, 440.0]
const fanfare: List<F64> = [523.25, 659.25, 783.99, 1046.5]

live setting = storage.slot(storage_keys.sound, true)
pub live is_on = @setting.value

// A browser allows sound only after a click or a key press, so this is made for the first note.
var audio: AudioContext? = none

pub fn toggle() { @setting.set(not @is_on) }

pub fn ring_for_move(journey: Journey) {
  if not @is_on { return }
  for who in Who.all {
    ring(scale[journey.last_gain(who)], delay: 0.07 * F64(Int(who)))
  }

  if journey.world.is_reunion() {
    for i, pitch in fanfare { ring(pitch, delay: 0.25 + 0.12 * F64(i), seconds: 1.2) }
  }
}

fn ring(pitch: F64, delay: F64 = 0.0, seconds: F64 = 0.4) {
  if @audio is none and window.supports("AudioContext") { @audio = AudioContext() }
  context = @audio else return
  start = context.current_time + delay
  tone = OscillatorNode(context, frequency: pitch, type: :sine)
  volume = GainNode(context, gain: 0.0)
  volume.gain.set_value_at_time(0.06, start)
  volume.gain.exponential_ramp_to_value_at_time(0.001, start + seconds)
  tone.connect(volume)
  volume.connect(context.destination)
  tone.start(start)
  tone.stop(start + seconds)
}

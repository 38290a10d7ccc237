// A mew for each cat and a woof for each dog, so that the mix can be heard as well as seen.
import browser
import ./rules/units { Species }

// A call's pitch goes from `first` up to `peak` and down to `last`, in hertz. Tones above
// `brightness` are muffled.
data Call { first: F64, peak: F64, last: F64, brightness: F64, seconds: F64, volume: F64 }

const mew = Call {
  first: 620.0,
  peak: 900.0,
  last: 680.0,
  brightness: 1700.0,
  seconds: 0.24,
  volume: 0.05,
}

const woof = Call {
  first: 190.0,
  peak: 260.0,
  last: 110.0,
  brightness: 650.0,
  seconds: 0.14,
  volume: 0.16,
}

pub var is_on = false

// A browser allows sound only after a click or a key press, so this is made when it's turned on.
var audio: AudioContext? = none

pub fn toggle() {
  if @audio is none and window.supports("AudioContext") { @audio = AudioContext() }
  @is_on = not @is_on
}

pub fn call(species: Species) {
  claim before play(_, voice) {
    identical(voice, if species == :cat { mew } else { woof })
  }

  claim play.calls.size <= 1

  if not @is_on { return }
  context = @audio else return
  pitch = 0.88 + F64(Random.below(25)) / 100.0
  play(context, if species == :cat { mew } else { woof }, pitch)
}

fn play(context: AudioContext, voice: Call, pitch: F64) {
  start = context.current_time
  (middle, end) = (start + voice.seconds * 0.3, start + voice.seconds)
  tone = OscillatorNode(context, type: :sawtooth)
  tone.frequency.set_value_at_time(voice.first * pitch, start)
  tone.frequency.linear_ramp_to_value_at_time(voice.peak * pitch, middle)
  tone.frequency.linear_ramp_to_value_at_time(voice.last * pitch, end)

  volume = GainNode(context)
  volume.gain.set_value_at_time(0.0, start)
  volume.gain.linear_ramp_to_value_at_time(voice.volume, middle)
  volume.gain.linear_ramp_to_value_at_time(0.0, end)

  muffler = BiquadFilterNode(context, frequency: voice.brightness, type: :lowpass)
  tone.connect(muffler)
  muffler.connect(volume)
  volume.connect(context.destination)
  tone.start(start)
  tone.stop(end)
}

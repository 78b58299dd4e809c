// The game's noises, all made from short sliding tones.
import browser
import storage

pub type Noise = rattle | nibble | snap | refusal | fanfare | lament

live setting = storage.slot("sound", true, shows_notice: false)
pub live is_on = @setting.value

// A browser allows sound only after a click or a key press, so this is made for the first noise.
var audio: AudioContext? = none

pub fn toggle() { @setting.set(not @is_on) }

// Times are in seconds, and the pitch is multiplied by `slide` as the tone dies away.
data Tone { delay: F64 = 0.0, length: F64, hertz: F64, slide: F64 = 1.0 }

fn tones(noise: Noise) -> List<Tone> {
  match noise {
    :rattle => phrase([620.0, 480.0, 700.0, 520.0, 430.0], 0.07, 0.04)
    :nibble => phrase([1500.0, 1250.0, 1600.0], 0.06, 0.03)
    :snap => [
      Tone { length: 0.07, hertz: 2200.0, slide: 0.2 },
      Tone { delay: 0.04, length: 0.5, hertz: 240.0, slide: 0.4 },
    ]
    :refusal => phrase([170.0, 150.0], 0.09, 0.1)
    :fanfare => phrase([392.0, 523.3, 659.3, 784.0, 1046.5], 0.13, 0.9)
    :lament => phrase([293.7, 261.6, 233.1, 196.0], 0.28, 0.8)
  }
}

fn phrase(pitches: [F64], beat: F64, length: F64) -> List<Tone> {
  List.filled_by(pitches.size, at => Tone { delay: beat * F64(at), length, hertz: pitches[at] })
}

pub fn make(noise: Noise) {
  if not @is_on { return }
  if @audio is none and window.supports("AudioContext") { @audio = AudioContext() }
  context = @audio else return
  for tone in tones(noise) { schedule(context, tone) }
}

fn schedule(context: AudioContext, tone: Tone) {
  start = context.current_time + tone.delay
  end = start + tone.length
  wave = OscillatorNode(context, type: :triangle)
  wave.frequency.set_value_at_time(tone.hertz, start)
  wave.frequency.exponential_ramp_to_value_at_time(tone.hertz * tone.slide, end)
  volume = GainNode(context)
  volume.gain.set_value_at_time(0.15, start)
  volume.gain.exponential_ramp_to_value_at_time(0.001, end)
  wave.connect(volume)
  volume.connect(context.destination)
  wave.start(start)
  wave.stop(end)
}

// A plain imitation of a guitar: a bright wave that fades and grows duller, as a string does.
import browser
import ./score { Pluck, hertz }

// A browser allows sound only after a click, so this is made for the first note.
var audio: AudioContext? = none

// Starts playing, and returns the node to disconnect to stop. It's none if the browser has no
// sound.
pub fn play(plucks: [Pluck], seconds_per_step: F64) -> GainNode? {
  if @audio is none and window.supports("AudioContext") { @audio = AudioContext() }
  context = try @audio
  output = GainNode(context, gain: 0.16)
  output.connect(context.destination)
  begins = context.current_time + 0.05
  for pluck in plucks {
    start = begins + F64(pluck.start) * seconds_per_step
    ringing = if pluck.technique == :muted { 0.04 } else { F64(pluck.length) * seconds_per_step }
    sound(context, output, pluck, start, start + ringing)
  }

  output
}

fn sound(context: AudioContext, output: GainNode, pluck: Pluck, start: F64, end: F64) {
  wave = OscillatorNode(context, frequency: hertz(pluck.pitch), type: :sawtooth)
  bend_pitch(wave, pluck, start)

  // A note that the pick doesn't strike is softer and duller.
  strength = if pluck.technique is :hammer_on | :pull_off | :slide { 0.6 } else { 1.0 }
  tone = BiquadFilterNode(context, type: :lowpass)
  tone.frequency.set_value_at_time(hertz(pluck.pitch) + 3500.0 * strength, start)
  tone.frequency.set_target_at_time(hertz(pluck.pitch) * 1.5, start, 0.15)

  volume = GainNode(context, gain: 0)
  volume.gain.set_target_at_time(strength, start, 0.002)
  volume.gain.set_target_at_time(0, start + 0.01, 0.55)
  volume.gain.set_target_at_time(0, end, 0.015)

  wave.connect(tone)
  tone.connect(volume)
  volume.connect(output)
  wave.start(start)
  wave.stop(end + 0.1)
}

// Detuning is in cents, of which a fret is 100.
fn bend_pitch(wave: OscillatorNode, pluck: Pluck, start: F64) {
  match pluck.technique {
    :slide => {
      wave.detune.set_value_at_time((pluck.from_pitch - pluck.pitch) * 100, start)
      wave.detune.linear_ramp_to_value_at_time(0, start + 0.08)
    }
    :bend => { wave.detune.set_target_at_time(200, start + 0.04, 0.06) }
    :vibrato => {
      for i in 1..=16 {
        wave.detune.set_target_at_time(i % 2 * 45, start + F64(i) * 0.09, 0.03)
      }
    }
    else => {}
  }
}

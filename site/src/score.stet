// Turns a tab into the sounds to make, and when.
import ../../share/tab { Tab, Technique, string_count }

// Times are in steps from the start of the tab, and pitches are MIDI numbers. `from_pitch` is that
// of the string's previous note, which is where a slide starts.
pub data Pluck { start: Int, length: Int, pitch: Int, from_pitch: Int, technique: Technique }

// How many steps the last notes ring on after the tab ends.
pub const ring_out = 3

pub fn step_count(tab: Tab) -> Int { tab.bars.size * tab.setup.meter.steps_per_bar() }

pub fn seconds_per_step(tab: Tab, tempo: F64) -> F64 {
  60.0 / tempo / F64(tab.setup.meter.steps_per_beat)
}

// A string rings until it's next played, as on a guitar.
pub fn plucks(tab: Tab) -> List<Pluck> {
  steps = tab.bars.flat_map(bar => copy bar.steps)
  var all = List<Pluck>()
  for string in 0..string_count {
    var on_string = List<Pluck>()
    for start, step in steps {
      note = step[string] else continue
      pitch = tab.setup.pitch_of(string, note)
      from_pitch = on_string.last()?.pitch else pitch - 2
      if edit on_string.last() is some(previous) { previous.length = start - previous.start }
      length = steps.size + ring_out - start
      on_string.push(Pluck { start, length, pitch, from_pitch, technique: note.technique })
    }

    all.append(on_string)
  }

  all
}

pub fn hertz(pitch: Int) -> F64 { 440.0 * F64(2).pow(F64(pitch - 69) / 12.0) }

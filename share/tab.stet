// Tablature: which strings and frets to play, on a grid of equal steps.

pub const string_count = 6
pub const max_bars = 8

pub type Fret = Int where 0 <= it <= 24
pub type Capo = Int where 0 <= it <= 12, "Put the capo on a fret from 1 to 12, or 0 for none."

// A hammer-on, a pull-off and a slide say how a note is reached from the one before it.
pub type Technique = picked | hammer_on | pull_off | slide | bend | vibrato | muted

// A muted string has no fret, so it's always saved with 0, and two of them are equal.
pub data Note { fret: Fret, technique: Technique = :picked } where technique != :muted or fret == 0

// What's played at one moment. The highest string comes first, as it does on the page.
pub type Step = [Note?; string_count]

pub data Bar { steps: List<Step> }

pub table Meter  | label: Str          | beats: Size | steps_per_beat: Size {
  four_four      | "4/4 in eighths"    | 4           | 2
  four_four_fine | "4/4 in sixteenths" | 4           | 4
  three_four     | "3/4"               | 3           | 2
  six_eight      | "6/8"               | 2           | 3
  twelve_eight   | "12/8"              | 4           | 3
}

pub fn Meter.steps_per_bar(self) -> Size { @beats * @steps_per_beat }

// Returns where a note on `step` goes when the time changes, or none if it has no step there.
pub fn Meter.step_in(self, other: Meter, step: Int) -> Int? {
  require 0 <= step < @steps_per_bar()
  claim if result is some(moved) { 0 <= moved < other.steps_per_bar() }

  match (self, other) {
    (:four_four, :four_four_fine) => 2 * step
    (:four_four_fine, :four_four) => if step % 2 == 0 { step / 2 } else { none }
    else => if step < other.steps_per_bar() { step } else { none }
  }
}

// So no two notes are ever put on one step.
pub proof fn changing_back_undoes_it(from: Meter, to: Meter, step: Int) {
  require 0 <= step < from.steps_per_bar()
  claim if from.step_in(to, step) is some(moved) { to.step_in(from, moved) == step }
}

// The pitches are the open strings' MIDI numbers, with the highest first.
pub table Tuning | label: Str       | pitches: [Int; string_count] {
  standard       | "Standard"       | [64, 59, 55, 50, 45, 40]
  half_step_down | "Half step down" | [63, 58, 54, 49, 44, 39]
  drop_d         | "Drop D"         | [64, 59, 55, 50, 45, 38]
  dadgad         | "DADGAD"         | [62, 57, 55, 50, 45, 38]
  open_g         | "Open G"         | [62, 59, 55, 50, 43, 38]
  open_d         | "Open D"         | [62, 57, 54, 50, 45, 38]
}

// What has to be known to read a tab's numbers.
pub data Setup { tuning: Tuning = :standard, capo: Capo = 0, meter: Meter = :four_four }

pub data Tab { setup: Setup, bars: List<Bar> }
  where 1 <= bars.size <= max_bars
    and bars.all(bar => bar.steps.size == setup.meter.steps_per_bar())

pub fn Bar.silent(meter: Meter) -> Bar {
  rest: Step = [none; string_count]
  Bar { steps: List.filled(meter.steps_per_bar(), rest) }
}

pub fn Bar.is_silent(self) -> Bool { @steps.all(step => step.all(note => note is none)) }

pub fn Tab.is_silent(self) -> Bool { @bars.all(bar => bar.is_silent()) }

// Returns the note's MIDI number. Frets count from the capo.
pub fn Setup.pitch_of(self, string: Int, note: Note) -> Int {
  @tuning.pitches[string] + @capo + note.fret
}

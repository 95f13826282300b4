// What a correction changes, in words.
import ../../share/comparison
import ../../share/revision { Revision }
import ../../share/tab { Bar, Meter, Note, Setup, Step, Tab, string_count }
import ../../share/tab_text

pub view Differences(revision: Revision) {
  live lines = describe(revision)

  <details>
    <summary>
      {@lines.size.with_noun("change", "changes")}
      if keeps_pitches(revision) { ": the same pitches, played another way" }
    </summary>
    <ul>
      for line in @lines { <li>{line}</li> }
    </ul>
  </details>
}

// What changes besides notes, from `comparison.other_changes`.
pub view OtherChanges(lines: [Text]) {
  if not lines.is_empty() {
    <ul class="other-changes" aria-label="Changes besides notes">
      for line in lines { <li>{line}</li> }
    </ul>
  }
}

// Returns a line for each change. Those to notes come last, in the order that they're played.
fn describe(revision: Revision) -> List<Text> {
  (before, after) = (revision.before.tab, revision.after)
  var lines = comparison.other_changes(revision)
  for j, source in revision.sources {
    i = source else continue
    bar: Text = if i == j { "Bar {j + 1}" } else { "Bar {j + 1} (was {i + 1})" }
    for (old_step, new_step) in paired_steps(before.setup.meter, after.setup.meter) {
      for string in 0..string_count {
        was = note_at(before.bars[i], old_step, string)
        change = cell_change(was, note_at(after.bars[j], new_step, string)) else continue

        // A step that the new time lacks can only be named as it was.
        setup = if new_step is none { before.setup } else { after.setup }
        step = new_step else old_step else panic("each step is in one of the two times")
        name = tab_text.string_name(setup.tuning, string)
        lines.push("{bar}, {count(setup.meter, step)}, string {string + 1} ({name}): {change}")
      }
    }
  }

  lines
}

// Each step of the time that has fewer is one of the other's too.
fn paired_steps(from: Meter, to: Meter) -> List<(Int?, Int?)> {
  if from.steps_per_bar() >= to.steps_per_bar() {
    List.filled_by(from.steps_per_bar(), step => (some(Int(step)), from.step_in(to, step)))
  } else {
    List.filled_by(to.steps_per_bar(), step => (to.step_in(from, step), some(Int(step))))
  }
}

fn note_at(bar: Bar, step: Int?, string: Int) -> Note? { bar.steps[try step][string] }

fn cell_change(was: Note?, now: Note?) -> Text? {
  if was == now { return none }
  earlier = was else return "add {tab_text.write_note(try now)}"
  later = now else return "remove {tab_text.write_note(earlier)}"
  "{tab_text.write_note(earlier)} becomes {tab_text.write_note(later)}"
}

// Names a step as it's counted aloud: "1 e and a, 2 e and a".
fn count(meter: Meter, step: Int) -> Text {
  (beat, part) = (step / meter.steps_per_beat + 1, step % meter.steps_per_beat)
  if part == 0 { return "beat {beat}" }
  syllables: [Str] = if meter.steps_per_beat == 4 { ["e", "and", "a"] } else { ["and", "a"] }
  "the “{syllables[part - 1]}” of {beat}"
}

// Many disputes are only about where on the neck to play.
fn keeps_pitches(revision: Revision) -> Bool {
  sounds(revision.before.tab) == sounds(revision.after)
}

// The pitch that a note starts from, and whether it's bent from there.
type Sound = (Int, Bool)

// Returns the sounds that begin at each twelfth of a beat, which suits the steps of every time.
fn sounds(tab: Tab) -> List<List<Sound>> {
  var ticks = List<List<Sound>>()
  for bar in tab.bars {
    for step in bar.steps {
      ticks.push(pitches(tab.setup, step))
      ticks.grow_by(12 / tab.setup.meter.steps_per_beat - 1, [])
    }
  }

  ticks
}

// A muted string is a sound with no pitch, which is written as 0.
fn pitches(setup: Setup, step: Step) -> List<Sound> {
  var found = List<Sound>()
  for string, cell in step {
    note = cell else continue
    pitch = if note.technique == :muted { 0 } else { setup.pitch_of(string, note) }
    found.push((pitch, note.technique == :bend))
  }

  found.sorted()
}

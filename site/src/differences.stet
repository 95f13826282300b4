// What a correction changes, in words.
import ../../share/revision { Revision }
import ../../share/tab { Meter, Note, Setup, Step, string_count }
import ../../share/tab_text

pub view Differences(revision: Revision) {
  live lines = describe(revision)

  <details>
    <summary>
      {@lines.size.with_noun("change", "changes")}
      if keeps_pitches(revision) { ": the same pitches, played another way" }
    </summary>
    <ul>
      for line in @lines { <li>{line}</li> }
    </ul>
  </details>
}

// Returns a line for each cell that changes, in the order that they're played.
fn describe(revision: Revision) -> List<Text> {
  setup = revision.before.tab.setup
  var lines = List<Text>()
  for bar, before in revision.before.tab.bars {
    for step, notes in before.steps {
      for string in 0..string_count {
        change =
          cell_change(notes[string], revision.after.bars[bar].steps[step][string]) else continue
        name = tab_text.string_name(setup.tuning, string)
        lines.push(
          "Bar {bar + 1}, {count(setup.meter, step)}, string {string + 1} ({name}): {change}"
        )
      }
    }
  }

  lines
}

fn cell_change(was: Note?, now: Note?) -> Text? {
  if was == now { return none }
  earlier = was else return "add {tab_text.write_note(try now)}"
  later = now else return "remove {tab_text.write_note(earlier)}"
  "{tab_text.write_note(earlier)} becomes {tab_text.write_note(later)}"
}

// Names a step as it's counted aloud: "1 e and a, 2 e and a".
fn count(meter: Meter, step: Int) -> Text {
  (beat, part) = (step / meter.steps_per_beat + 1, step % meter.steps_per_beat)
  if part == 0 { return "beat {beat}" }
  syllables: [Str] = if meter.steps_per_beat == 4 { ["e", "and", "a"] } else { ["and", "a"] }
  "the “{syllables[part - 1]}” of {beat}"
}

// Many disputes are only about where on the neck to play.
fn keeps_pitches(revision: Revision) -> Bool {
  (before, after) = (revision.before.tab, revision.after)
  before.bars.map(bar => bar.steps.map(step => pitches(before.setup, step)))
    == after.bars.map(bar => bar.steps.map(step => pitches(after.setup, step)))
}

// A muted string is a sound with no pitch, which is written as 0.
fn pitches(setup: Setup, step: Step) -> List<Int> {
  var found = List<Int>()
  for string, cell in step {
    note = cell else continue
    found.push(if note.technique == :muted { 0 } else { setup.pitch_of(string, note) })
  }

  found.sorted()
}

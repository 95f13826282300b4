import ../../share/edition { Edition }
import ../../share/revision { edition_of, planned, revision_of }
import ../../share/tab { Capo, Technique, on_steps, riff }
import ./score

// Moves the open top string to this fret of the B string.
fn moved_to_fret(fret: Int) -> Revision {
  var after = riff([0])
  (after.bars[0].steps[0][0], after.bars[0].steps[0][1]) = (none, Note { fret })
  Revision.in_place(edition_of([0]), after)
}

expect describe(revision_of([1, 2], [1, 9])) == ["Bar 2, beat 1, string 1 (e): 2 becomes 9"]

expect describe(moved_to_fret(5))
  == ["Bar 1, beat 1, string 1 (e): remove 0", "Bar 1, beat 1, string 2 (B): add 5"]

expect keeps_pitches(moved_to_fret(5))
expect not keeps_pitches(moved_to_fret(4))

fn retiming(from: Meter, steps: [Int], to: Meter, new_steps: [Int]) -> Revision {
  Revision.in_place(Edition.first(on_steps(from, steps)), on_steps(to, new_steps))
}

expect describe(planned(edition_of([1, 2]), "- 9"))
  == ["Bar 1 is removed", "Bar 1 (was 2), beat 1, string 1 (e): 2 becomes 9"]

expect describe(retiming(:four_four, [0, 7], :three_four, [0]))[1..]
  == ["Bar 1, the “and” of 4, string 1 (e): remove 5"]

expect describe(retiming(:four_four, [1], :four_four_fine, [2, 3]))[1..]
  == ["Bar 1, the “a” of 1, string 1 (e): add 5"]

test "a capo raises every pitch, unless the frets come down to match" {
  raised = planned(edition_of([1, 2, 3]), "= = =", Setup { capo: 2 })
  expect score.plucks(raised.before.tab).map(pluck => pluck.pitch) == [65, 66, 67]
  expect score.plucks(raised.after).map(pluck => pluck.pitch) == [67, 68, 69]
  expect not keeps_pitches(raised)
  expect keeps_pitches(planned(edition_of([2, 4, 5]), "0 2 3", Setup { capo: 2 }))
}

expect keeps_pitches(retiming(:four_four, [0, 1, 7], :four_four_fine, [0, 2, 14]))
expect not keeps_pitches(retiming(:three_four, [0, 1], :six_eight, [0, 1]))
expect not keeps_pitches(planned(edition_of([5, 5]), "= -"))

expect count(:four_four, 5) == "the “and” of 3"
expect count(:four_four_fine, 5) == "the “e” of 2"
expect count(:six_eight, 5) == "the “a” of 2"

// ## Bends

// Each text has the notes of one chord, from the top string down, with - for a silent string.
fn rewriting(before: Str, after: Str) -> Revision {
  Revision.in_place(Edition.first(chord(before)), chord(after))
}

fn chord(notes: Str) -> Tab {
  var bar = Bar.silent(:four_four)
  for string, text in notes.words().list() { bar.steps[0][string] = tab_text.read_note(text) }
  Tab { setup: Setup {}, bars: [bar] }
}

test "a bent note only matches a bent note that starts from the same pitch" {
  (before, after, changes, is_same) = each(
    ("7", "7b", 1, false),
    ("7b", "7", 1, false),
    ("7b", "9", 1, false),
    ("7", "7~", 1, true),
    ("7b", "- 12b", 2, true),
    ("7b", "- 12", 2, false),
    ("7b 8", "7 8b", 2, false),
  )
  revision = rewriting(before, after)
  expect describe(revision).size == changes and keeps_pitches(revision) == is_same
}

// There are few pitches and two steps, so two versions often have the same ones.
data Voice { is_high: Bool, is_late: Bool }
type Voices = List<(Voice, Technique, Technique)> where it.size <= 3

// Puts each voice on a string of its own, from `first_string` down.
fn arranged(voices: [(Voice, Technique)], first_string: Int, capo: Capo) -> Tab {
  setup = Setup { capo }
  var bar = Bar.silent(:four_four)
  for i, (voice, technique) in voices {
    string = first_string + i
    fret = (if voice.is_high { 69 } else { 67 }) - setup.pitch_of(string, Note { fret: 0 })
    note = Note { fret: if technique == :muted { 0 } else { fret }, technique }
    bar.steps[Int(voice.is_late)][string] = note
  }

  Tab { setup, bars: [bar] }
}

// Returns when each note is played, and the pitches that it starts from and is bent to.
fn as_played(tab: Tab) -> List<(Int, Int, Int)> {
  heard = score.plucks(tab).map(pluck => match pluck.technique {
    :muted => (pluck.start, 0, 0)
    :bend => (pluck.start, pluck.pitch, pluck.pitch + 2)
    else => (pluck.start, pluck.pitch, pluck.pitch)
  })

  heard.sorted()
}

test "versions have the same pitches just when each is played, and bent, alike" (
  voices: Voices,
  is_moved: Bool,
  has_capo: Bool,
) {
  before = arranged(voices.map(it => (it.0, it.1)), 0, 0)
  after = arranged(voices.map(it => (it.0, it.2)).reversed(), Int(is_moved), 2 * Int(has_capo))
  expect keeps_pitches(Revision.in_place(Edition.first(before), after))
    == (as_played(before) == as_played(after))
}

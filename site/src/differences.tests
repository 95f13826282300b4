import ../../share/revision { edition_of, revision_of }
import ../../share/tab { riff }

// Moves the open top string to this fret of the B string.
fn moved_to_fret(fret: Int) -> Revision {
  var after = riff([0])
  (after.bars[0].steps[0][0], after.bars[0].steps[0][1]) = (none, Note { fret })
  Revision.in_place(edition_of([0]), after)
}

expect describe(revision_of([1, 2], [1, 9])) == ["Bar 2, beat 1, string 1 (e): 2 becomes 9"]

expect describe(moved_to_fret(5))
  == ["Bar 1, beat 1, string 1 (e): remove 0", "Bar 1, beat 1, string 2 (B): add 5"]

expect keeps_pitches(moved_to_fret(5))
expect not keeps_pitches(moved_to_fret(4))

expect count(:four_four, 5) == "the “and” of 3"
expect count(:four_four_fine, 5) == "the “e” of 2"
expect count(:six_eight, 5) == "the “a” of 2"

import ./tab { riff }

// Each number is the first fret of a bar.
pub fn revision_of(before: [Int], after: [Int]) -> Revision {
  Revision { before: riff(before), after: riff(after) }
}

test "corrections to different bars can be accepted in either order" {
  (first, last) = (revision_of([1, 2, 3], [7, 2, 3]), revision_of([1, 2, 3], [1, 2, 9]))
  expect last.applied_to(first.after) == riff([7, 2, 9])
  expect first.applied_to(last.after) == riff([7, 2, 9])
  expect last.moved_to(first.after) == revision_of([7, 2, 3], [7, 2, 9])
}

test "a correction is overtaken once any bar that it changes has changed" {
  both = revision_of([1, 2, 3], [7, 8, 3])
  expect both.applied_to(riff(each([5, 2, 3], [1, 5, 3], [7, 8, 3]))) is none
}

test "a correction doesn't fit a tab of another length or tuning" {
  revision = revision_of([1, 2], [7, 2])
  expect not revision.fits(riff([1]))
  var retuned = riff([1, 2])
  retuned.setup.tuning = :drop_d
  expect not revision.fits(retuned)
}

expect revision_of([1, 2, 3], [1, 8, 9]).excerpt() == (1, revision_of([2], [8]))

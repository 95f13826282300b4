import ./edition { Edition }
import ./revision { edition_of, planned, revision_of }
import ./tab { on_steps, riff }

fn fates(revision: Revision) -> (List<Fate>, List<Fate>) {
  (before, after) = versions(revision)
  (before.bars.map(bar => bar.fate), after.bars.map(bar => bar.fate))
}

test "a bar that only moved isn't marked" {
  expect fates(planned(edition_of([1, 2, 3]), "- = +2 9"))
    == ([:removed, :unchanged, :corrected], [:unchanged, :inserted, :corrected])
}

test "a note that Time alone moved isn't marked, but one that had to go is" {
  eighths = Edition.first(on_steps(:four_four, [0, 1, 7]))
  expect fates(Revision.in_place(eighths, on_steps(:four_four_fine, [0, 2, 14]))).1 == [:unchanged]
  expect fates(Revision.in_place(eighths, on_steps(:twelve_eight, [0, 1, 7]))).1 == [:unchanged]
  expect fates(Revision.in_place(eighths, on_steps(:four_four_fine, [0, 1, 7]))).1 == [:corrected]
  expect fates(Revision.in_place(eighths, on_steps(:three_four, [0, 1]))).1 == [:corrected]
}

test "a card shows the first bar that's new, or else one that goes" {
  expect glimpse(revision_of([1, 2, 3], [1, 8, 9])).bars == [
    ShownBar { index: 1, notes: riff([8]).bars[0], against: riff([2]).bars[0], fate: :corrected },
  ]
  expect glimpse(planned(edition_of([1, 2, 3]), "= = -")).bars.map(bar => (bar.index, bar.fate))
    == [(2, :removed)]
}

test "all that changes besides notes is put in words" {
  setup = Setup { tuning: :drop_d, capo: 2, meter: :three_four }
  revision = Revision {
    before: edition_of([1, 2]),
    after: Tab { setup, bars: List.filled(2, Bar.silent(:three_four)) },
    sources: [none, 0],
  }

  expect other_changes(revision) == [
    "Tuning: Standard becomes Drop D",
    "Capo: none becomes 2",
    "Time: 4/4 in eighths becomes 3/4",
    "Bar 2 is removed",
    "Bar 1 is inserted",
  ]
}

test "the bars that change are paired in order, and the rest are left out" {
  pairs = changed_bars(planned(edition_of([1, 2, 3, 4]), "- = +2 +2 9 -"))
  indexes = pairs.map(
    ((was, now)) => (
      was.map(it => it.bars[0].index) else -1,
      now.map(it => it.bars[0].index) else -1,
    )
  )
  expect indexes == [(0, -1), (-1, 1), (-1, 2), (2, 3), (3, -1)]
}

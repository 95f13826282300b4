import ./tab { riff }

// Each number is the first fret of a bar.
pub fn revision_of(before: [Int], after: [Int]) -> Revision {
  Revision.in_place(edition_of(before), riff(after))
}

pub fn edition_of(frets: [Int]) -> Edition { Edition.first(riff(frets)) }

// `plan` has a word for each bar: "=" keeps it, "7" changes it to that fret, "-" removes it, and
// "+7" inserts one. The setup stays as it is unless one is given.
pub fn planned(before: Edition, plan: Str, setup: Setup? = none) -> Revision {
  var bars = List<tab.Bar>(), sources = List<Int?>(), next = 0
  for word in plan.words() {
    is_new = word.starts_with("+")
    if word != "-" {
      bars.push(
        if word.to_int() is some(fret) {
          copy riff([fret]).bars[0]
        } else {
          copy before.tab.bars[next]
        }
      )
      sources.push(if is_new { none } else { some(next) })
    }

    if not is_new { next += 1 }
  }

  Revision { before, after: Tab { setup: setup else before.tab.setup, bars }, sources }
}

fn accepted(revision: Revision, current: Edition) -> Edition {
  revision.applied_to(current) else panic("it's overtaken")
}

test "corrections to different bars can be accepted in either order" {
  (first, last) = (revision_of([1, 2, 3], [7, 2, 3]), revision_of([1, 2, 3], [1, 2, 9]))
  expect accepted(last, first.new_edition()).tab == riff([7, 2, 9])
  expect accepted(first, last.new_edition()).tab == riff([7, 2, 9])
  expect last.moved_to(first.new_edition()) == planned(first.new_edition(), "= = 9")
}

test "a correction is overtaken once any bar that it changes has changed" {
  both = revision_of([1, 2, 3], [7, 8, 3])
  expect both.applied_to(edition_of(each([5, 2, 3], [1, 5, 3], [7, 8, 3]))) is none
}

test "a correction outlasts the removal of another bar, but not a change of tuning" {
  revision = revision_of([1, 2], [7, 2])
  expect accepted(revision, planned(revision.before, "= -").new_edition()).tab == riff([7])
  drop_d = Setup { tuning: :drop_d }
  expect revision.obstacle(planned(revision.before, "= =", drop_d).new_edition())
    == :setup_changed(was: Setup {}, now: drop_d)
}

test "a removed bar never returns, even if one like it is inserted in its place" {
  revision = revision_of([5, 7], [5, 8])
  shorter = planned(revision.before, "= -").new_edition()
  alike = planned(shorter, "= +7").new_edition()
  expect alike.tab == riff([5, 7]) and revision.obstacle(alike) == :bar_removed(bar: 1)
  expect planned(revision.before, "+1 = =").obstacle(alike) == :bars_gained_or_lost
}

test "a bar that was corrected meanwhile is kept by an insertion, and stops its own removal" {
  seen = edition_of([1, 2])
  current = planned(seen, "= 9").new_edition()
  expect accepted(planned(seen, "- +4 ="), current).tab == riff([4, 9])
  expect planned(seen, "= -").obstacle(current) == :bar_corrected(bar: 1, now_at: 1)
  expect planned(seen, "= =", Setup { capo: 2 }).obstacle(current) == :notes_changed
}

expect are_in_order([none, 0, none, 2], 3)
expect not are_in_order([1, 0], 3) and not are_in_order([1, none, 1], 3)
expect not are_in_order([3], 3) and not are_in_order([-1], 3)

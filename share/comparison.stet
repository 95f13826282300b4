// A revision's two versions, bar against bar, as they're marked and described.
import ./revision { Revision }
import ./tab { Bar, Capo, Meter, Setup, Tab }

pub type Fate = unchanged | corrected | inserted | removed

// `index` is its place in its own version. `against` has the other version's notes, on its steps.
pub data ShownBar { index: Int, notes: Bar, against: Bar, fate: Fate }

// Some or all of one version's bars.
pub data Excerpt { setup: Setup, bars: List<ShownBar> }

pub fn Excerpt.unmarked(tab: Tab) -> Excerpt {
  bars = List.filled_by(tab.bars.size, index => {
    ShownBar { index, notes: tab.bars[index], against: tab.bars[index], fate: :unchanged }
  })

  Excerpt { setup: tab.setup, bars }
}

fn Excerpt.just(self, index: Int) -> Excerpt { Excerpt { setup: @setup, bars: [@bars[index]] } }

// Returns the whole of each version, before and then after.
pub fn versions(revision: Revision) -> (Excerpt, Excerpt) {
  var before = unmatched(revision.before.tab, :removed)
  var after = unmatched(revision.after, :inserted)
  (old_meter, new_meter) = (before.setup.meter, after.setup.meter)
  for j, source in revision.sources {
    i = source else continue
    edit was = before.bars[i]
    edit now = after.bars[j]
    was.against = retimed(now.notes, new_meter, old_meter)
    now.against = retimed(was.notes, old_meter, new_meter)
    was.fate = if was.notes == was.against and now.notes == now.against {
      :unchanged
    } else {
      :corrected
    }

    now.fate = was.fate
  }

  (before, after)
}

fn unmatched(tab: Tab, fate: Fate) -> Excerpt {
  against = Bar.silent(tab.setup.meter)
  bars = List.filled_by(tab.bars.size, index => ShownBar {
    index,
    notes: tab.bars[index],
    against,
    fate,
  })

  Excerpt { setup: tab.setup, bars }
}

// This leaves out any note that has no step in the new time.
fn retimed(bar: Bar, from: Meter, to: Meter) -> Bar {
  var moved = Bar.silent(to)
  for step, notes in bar.steps {
    if from.step_in(to, step) is some(new_step) { moved.steps[new_step] = notes }
  }

  moved
}

// Returns the one bar that a card shows: the first with anything new, or else the first to go.
pub fn glimpse(revision: Revision) -> Excerpt {
  (before, after) = versions(revision)
  if after.bars.find_where(bar => bar.fate != :unchanged) is some(j) { return after.just(j) }
  if before.bars.find_where(bar => bar.fate == :removed) is some(i) { return before.just(i) }
  after.just(0)
}

// Returns each bar that changes, in order, as it is before and after. One that's inserted or
// removed is in only one of the versions.
pub fn changed_bars(revision: Revision) -> List<(Excerpt?, Excerpt?)> {
  (before, after) = versions(revision)
  var pairs = List<(Excerpt?, Excerpt?)>(), i = 0, j = 0
  while i < before.bars.size or j < after.bars.size {
    if before.bars.get(i)?.fate == :removed {
      pairs.push((before.just(i), none))
      i += 1
    } else if after.bars[j].fate == :inserted {
      pairs.push((none, after.just(j)))
      j += 1
    } else {
      if after.bars[j].fate == :corrected { pairs.push((before.just(i), after.just(j))) }
      (i, j) = (i + 1, j + 1)
    }
  }

  pairs
}

// Returns a line for each change besides notes.
pub fn other_changes(revision: Revision) -> List<Text> {
  (was, now) = (revision.before.tab.setup, revision.after.setup)
  var lines = List<Text>()
  if was.tuning != now.tuning {
    lines.push("Tuning: {was.tuning.label} becomes {now.tuning.label}")
  }

  if was.capo != now.capo {
    lines.push("Capo: {capo_name(was.capo)} becomes {capo_name(now.capo)}")
  }

  if was.meter != now.meter {
    lines.push("Time: {was.meter.label} becomes {now.meter.label}")
  }

  for i in 0..revision.before.tab.bars.size {
    if not revision.sources.has(some(i)) { lines.push("Bar {i + 1} is removed") }
  }

  for j, source in revision.sources {
    if source is none { lines.push("Bar {j + 1} is inserted") }
  }

  lines
}

fn capo_name(capo: Capo) -> Text {
  if capo == 0 { "none" } else { "{capo}" }
}

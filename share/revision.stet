// What a correction does to a tab. It's applied a bar at a time, to the bars that its author chose,
// so corrections to different bars can be accepted in any order, and wherever those have moved.
import ./edition { BarId, Edition }
import ./tab { Setup, Tab }

// The passage as its author saw it, and what they made of it. For each bar of `after`, `sources`
// has its index in `before`, or none if it's inserted. A bar that's no one's source is removed.
pub data Revision { before: Edition, after: Tab, sources: List<Int?> }
  where sources.size == after.bars.size and are_in_order(sources, before.tab.bars.size)

fn are_in_order(sources: [Int?], bar_count: Int) -> Bool {
  claim result == every j, source in sources {
    if source is some(i) {
      0 <= i < bar_count and every k in 0..j {
        if sources[k] is some(earlier) { earlier < i }
      }
    }
  }

  for j, source in sources {
    i = source else continue
    if not (0 <= i < bar_count) { return false }
    if sources[..j].any(it => it is some(earlier) and earlier >= i) { return false }
  }

  true
}

// The sources of a revision that inserts and removes nothing.
pub fn unmoved(bar_count: Size) -> List<Int?> { List.filled_by(bar_count, i => some(Int(i))) }

pub fn Revision.in_place(before: Edition, after: Tab) -> Revision {
  Revision { before, after, sources: unmoved(before.tab.bars.size) }
}

pub fn Revision.inserts_or_removes(self) -> Bool {
  claim result == is_reshaping(self)

  if @sources.size != @before.tab.bars.size { return true }
  for j, source in @sources {
    if source != j { return true }
  }

  false
}

fn Revision.changes_or_removes(self, index: Int) -> Bool {
  claim result == is_chosen(self, index)

  j = @sources.find(some(index)) else return true
  @after.bars[j] != @before.tab.bars[index]
}

// ## Overtaking

// Why a correction is overtaken. `bar` is an index in the passage that its author saw.
pub type Obstacle =
  | bar_removed(bar: Int)
  | bar_corrected(bar: Int, now_at: Int)
  | setup_changed(was: Setup, now: Setup)
  | bars_gained_or_lost
  | notes_changed

// This finishes the sentence "It's overtaken, as …".
pub fn Obstacle.reason(self) -> Text {
  match self {
    :bar_removed(bar) => "its bar {bar + 1} was removed"
    :bar_corrected(bar, now_at) if bar == now_at => "its bar {bar + 1} has other notes"
    :bar_corrected(bar, now_at) => "its bar {bar + 1} (now bar {now_at + 1}) has other notes"
    :setup_changed(was, now) if was.tuning != now.tuning => "the tuning is now {now.tuning.label}"
    :setup_changed(was, now) if was.meter != now.meter => "the time is now {now.meter.label}"
    :setup_changed(_, now) if now.capo == 0 => "the capo was taken off"
    :setup_changed(_, now) => "the capo is now at fret {now.capo}"
    :bars_gained_or_lost => "the passage has gained or lost a bar"
    :notes_changed => "the passage has other notes"
  }
}

// A change of time rewrites every bar, so that's named ahead of a bar's notes.
pub fn Revision.obstacle(self, current: Edition) -> Obstacle? {
  claim (result is none) == not is_overtaken(self, current)

  for i, id in @before.bar_ids {
    if not current.bar_ids.has(id) and @changes_or_removes(i) { return :bar_removed(bar: i) }
  }

  seen = @before.tab
  if current.tab.setup != seen.setup {
    return :setup_changed(was: seen.setup, now: current.tab.setup)
  }

  for i, id in @before.bar_ids {
    invariant every done in 0..i {
      if is_chosen(self, done) { has_bar(current, @before.bar_ids[done], seen.bars[done]) }
    }

    now_at = current.bar_ids.find(id) else continue
    if @changes_or_removes(i) and current.tab.bars[now_at] != seen.bars[i] {
      return :bar_corrected(bar: i, now_at: now_at)
    }
  }

  changes_setup = @after.setup != seen.setup
  if current.bar_ids != @before.bar_ids and (changes_setup or @inserts_or_removes()) {
    return :bars_gained_or_lost
  }

  if changes_setup and current.tab.bars != seen.bars { return :notes_changed }
  none
}

pub fn Revision.fits(self, current: Edition) -> Bool {
  claim result == not is_overtaken(self, current)

  @obstacle(current) is none
}

// The four rules, in the order that NOTES.md has them.
spec fn is_overtaken(revision: Revision, current: Edition) -> Bool {
  seen = revision.before
  has_other_bars = current.bar_ids != seen.bar_ids
  (any i, id in seen.bar_ids {
    is_chosen(revision, i) and not has_bar(current, id, seen.tab.bars[i])
  })
    or current.tab.setup != seen.tab.setup
    or (is_reshaping(revision) and has_other_bars)
    or (revision.after.setup != seen.tab.setup
      and (has_other_bars or current.tab.bars != seen.tab.bars))
}

// Whether its author changed or removed the bar at this index.
spec fn is_chosen(revision: Revision, index: Int) -> Bool {
  not any j, source in revision.sources {
    source == index and revision.after.bars.get(j) == revision.before.tab.bars.get(index)
  }
}

spec fn is_reshaping(revision: Revision) -> Bool {
  revision.sources.size != revision.before.bar_ids.size
    or any j, source in revision.sources { source != j }
}

spec fn has_bar(passage: Edition, id: BarId, notes: tab.Bar) -> Bool {
  any k, other in passage.bar_ids { other == id and passage.tab.bars[k] == notes }
}

// ## Applying

// Returns the same change as one to `current`, or none if it has been overtaken.
pub fn Revision.moved_to(self, current: Edition) -> Revision? {
  claim (result is not none) == @fits(current)
  claim if result is some(moved) { moved.before == current }

  if not @fits(current) { return none }
  if not @inserts_or_removes() {
    bars = List.filled_by(current.bar_ids.size, k => {
      if @before.bar_ids.find(current.bar_ids[k]) is some(i)
          and @after.bars[i] != @before.tab.bars[i] {
        copy @after.bars[i]
      } else {
        copy current.tab.bars[k]
      }
    })

    return Revision.in_place(current, Tab { setup: @after.setup, bars })
  }

  // Such a correction only fits while no bar has moved.
  bars = List.filled_by(@sources.size, j => {
    if @sources[j] is some(i) and @after.bars[j] == @before.tab.bars[i] {
      copy current.tab.bars[i]
    } else {
      copy @after.bars[j]
    }
  })

  Revision { before: current, after: Tab { setup: @after.setup, bars }, sources: @sources }
}

// What `before` becomes. Ids are handed out in blocks, so that an inserted bar's index gives its
// id.
pub fn Revision.new_edition(self) -> Edition {
  bar_ids = List.filled_by(@sources.size, j => {
    if @sources[j] is some(i) { @before.bar_ids[i] } else { BarId(@before.next_id + j) }
  })

  Edition { tab: @after, bar_ids, next_id: @before.next_id + @sources.size }
}

// Returns the corrected passage, or none if another correction has overtaken this one.
pub fn Revision.applied_to(self, current: Edition) -> Edition? {
  claim (result is not none) == @fits(current)
  claim if current == @before { result?.tab == some(@after) }

  // The bars that were voted on come out as proposed, or are gone, wherever they had moved.
  claim if result is some(corrected) {
    corrected.tab.setup == @after.setup and every j, source in @sources {
      if source is some(i) and is_chosen(self, i) {
        has_bar(corrected, @before.bar_ids[i], @after.bars[j])
      }
    }
  }

  claim if result is some(corrected) {
    every i, id in @before.bar_ids {
      if not @sources.has(some(i)) { not corrected.bar_ids.has(id) }
    }
  }

  // Each inserted bar is between the bars that it was put between, and no other bar is added.
  claim if result is some(corrected) {
    if is_reshaping(self) {
      corrected.bar_ids.size == @sources.size and every j, source in @sources {
        if source is some(i) {
          corrected.bar_ids[j] == @before.bar_ids[i]
        } else {
          corrected.tab.bars[j] == @after.bars[j] and corrected.bar_ids[j] >= current.next_id
        }
      }
    } else {
      corrected.bar_ids == current.bar_ids
    }
  }

  // The rest are left alone.
  claim if result is some(corrected) {
    every k, id in current.bar_ids {
      has_bar(corrected, id, current.tab.bars[k])
        or any i, seen in @before.bar_ids { seen == id and is_chosen(self, i) }
    }
  }

  // No bar that was corrected or inserted meanwhile is overwritten or removed.
  claim if result is some(corrected) {
    every k, id in current.bar_ids {
      has_bar(@before, id, current.tab.bars[k]) or has_bar(corrected, id, current.tab.bars[k])
    }
  }

  (try @moved_to(current)).new_edition()
}

// ## What must never happen

spec fn has_lost(passage: Edition, id: BarId) -> Bool {
  id < passage.next_id and not passage.bar_ids.has(id)
}

pub proof fn a_removed_bar_never_returns(revision: Revision, current: Edition, id: BarId) {
  claim if revision.applied_to(current) is some(corrected) {
    if has_lost(current, id) or (current.bar_ids.has(id) and not corrected.bar_ids.has(id)) {
      has_lost(corrected, id)
    }
  }
}

// Notes only come under another tuning, capo or time if the author saw and wrote the whole tab.
pub proof fn notes_keep_their_setup(revision: Revision, current: Edition) {
  claim if revision.applied_to(current) is some(corrected) {
    corrected.tab.setup == revision.after.setup
      and (corrected.tab.setup == current.tab.setup
        or (current.tab == revision.before.tab and corrected.tab == revision.after))
  }
}

// A correction is saved as a change to the tab of the day that it's sent. From then on it's
// overtaken, or makes the same change, just as it would by the tab that its author saw.
pub proof fn saving_keeps_its_meaning(typed: Revision, sent_to: Edition, later: Edition) {
  claim if typed.moved_to(sent_to) is some(saved) { saved.moved_to(later) == typed.moved_to(later) }

  saved = typed.moved_to(sent_to) else return
  seen = typed.before
  prove saved.after.setup == typed.after.setup and sent_to.tab.setup == seen.tab.setup
  prove is_reshaping(saved) == is_reshaping(typed)
  if is_reshaping(typed) {
    prove saved.sources == typed.sources and sent_to.bar_ids == seen.bar_ids
    prove every i in 0..seen.bar_ids.size { is_chosen(saved, i) == is_chosen(typed, i) }
    prove every i in 0..seen.bar_ids.size {
      if is_chosen(typed, i) { sent_to.tab.bars[i] == seen.tab.bars[i] }
    }

    prove saved.fits(later) == typed.fits(later)
    prove saved.moved_to(later) == typed.moved_to(later)
  } else {
    prove every i in 0..seen.bar_ids.size {
      is_chosen(typed, i) == (typed.after.bars[i] != seen.tab.bars[i])
    }

    prove every k in 0..sent_to.bar_ids.size {
      is_chosen(saved, k) == (saved.after.bars[k] != sent_to.tab.bars[k])
    }

    prove every k, id in sent_to.bar_ids {
      if is_chosen(saved, k) {
        seen.bar_ids.find(id) is some(i)
          and is_chosen(typed, i)
          and sent_to.tab.bars[k] == seen.tab.bars[i]
          and saved.after.bars[k] == typed.after.bars[i]
      }
    }

    prove every i, id in seen.bar_ids {
      if is_chosen(typed, i) {
        sent_to.bar_ids.find(id) is some(k)
          and is_chosen(saved, k)
          and sent_to.tab.bars[k] == seen.tab.bars[i]
          and saved.after.bars[k] == typed.after.bars[i]
      }
    }

    prove saved.fits(later) == typed.fits(later)
    prove saved.moved_to(later) == typed.moved_to(later)
  }
}

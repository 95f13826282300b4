// A passage's tab at one point in its history. Riffs repeat and bars move, so a bar is known by an
// id, and not by its notes or its number.
import json { Json }
import ./tab { Tab }

pub type BarId = Size

// Every bar that the passage has ever had has an id below `next_id`, so none is used twice.
pub data Edition { tab: Tab, bar_ids: List<BarId>, next_id: BarId }
  where bar_ids.size == tab.bars.size and bar_ids.all(id => id < next_id) and are_distinct(bar_ids)

// An unsaved correction keeps one on its author's device.
pub Edition is Json { is_saved = true }

fn are_distinct(ids: [BarId]) -> Bool {
  claim result == every i, id in ids {
    every j in 0..i { ids[j] != id }
  }

  for i, id in ids {
    if ids[..i].has(id) { return false }
  }

  true
}

pub fn Edition.first(tab: Tab) -> Edition {
  Edition { tab, bar_ids: List.filled_by(tab.bars.size, i => BarId(i)), next_id: tab.bars.size }
}

// Whether it's as it was added, or as it was when its bars were first given ids. This is only here
// for the query `passages.first_tab`, and so for site/src/earlier_draft.stet.
pub fn Edition.is_first(self) -> Bool { self == Edition.first(@tab) }

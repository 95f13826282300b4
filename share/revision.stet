// What a correction does to a tab. It's applied a bar at a time, so corrections to different bars
// can be accepted in any order.
import ./tab { Tab }

// The tab that its author started from, and what they made of it.
pub data Revision { before: Tab, after: Tab }
  where before.setup == after.setup
    and before.bars.size == after.bars.size
    and before.bars != after.bars

pub fn Revision.changes_bar(self, index: Int) -> Bool { @before.bars[index] != @after.bars[index] }

// Whether each bar that this changes is still as its author found it.
pub fn Revision.fits(self, current: Tab) -> Bool {
  claim result
    == (current.setup == @before.setup
      and current.bars.size == @before.bars.size
      and every i in 0..current.bars.size {
        @before.bars[i] == @after.bars[i] or current.bars[i] == @before.bars[i]
      })

  if current.setup != @before.setup or current.bars.size != @before.bars.size { return false }
  for i, bar in current.bars {
    if @changes_bar(i) and bar != @before.bars[i] { return false }
  }

  true
}

// Returns the corrected tab, or none if another correction has overtaken this one.
pub fn Revision.applied_to(self, current: Tab) -> Tab? {
  claim (result is not none) == @fits(current)
  claim if current == @before { result == some(@after) }

  // The bars that were voted on come out as proposed, and the rest are left alone.
  claim if result is some(corrected) {
    corrected.setup == current.setup
      and corrected.bars.size == current.bars.size
      and every i in 0..current.bars.size {
        corrected.bars[i]
          == if @before.bars[i] == @after.bars[i] { current.bars[i] } else { @after.bars[i] }
      }
  }

  // No bar that was corrected meanwhile is overwritten.
  claim if result is some(corrected) {
    every i in 0..current.bars.size {
      if current.bars[i] != @before.bars[i] { corrected.bars[i] == current.bars[i] }
    }
  }

  if not @fits(current) { return none }
  bars = List.filled_by(current.bars.size, i => {
    if @changes_bar(i) { copy @after.bars[i] } else { copy current.bars[i] }
  })

  Tab { setup: current.setup, bars }
}

// Returns the same change as one to `current`, or none if it has been overtaken.
pub fn Revision.moved_to(self, current: Tab) -> Revision? {
  Revision { before: current, after: try @applied_to(current) }
}

// Returns the index of the first bar that this changes, and the change to just that bar.
pub fn Revision.excerpt(self) -> (Int, Revision) {
  for i, bar in @before.bars {
    if not @changes_bar(i) { continue }
    before = Tab { setup: @before.setup, bars: [bar] }
    return (i, Revision { before, after: Tab { ..before, bars: [@after.bars[i]] } })
  }

  panic("a revision changes something")
}

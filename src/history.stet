// The spec's rule in terms of the closed votes themselves, with no running totals. None of this is
// ever run. It's what the totals in records.stet are proved against.
import ../share/edition { Edition }
import ../share/voting { Votes }
import ./records
import ./rows { Correction }
import ./state { State }
import ./verdicts

// This is 1 if both took part and were on the same side, and otherwise 0.
pub spec fn agreement(votes: Votes, a: Text, b: Text) -> Int {
  if votes.has(a) and votes.has(b) and votes.get(a) == votes.get(b) { 1 } else { 0 }
}

pub spec fn disagreement(votes: Votes, a: Text, b: Text) -> Int {
  if votes.has(a) and votes.has(b) and votes.get(a) != votes.get(b) { 1 } else { 0 }
}

// A vote adds to a pair's record once it has closed, unless either of theirs was set aside.
spec fn counts_for(saved: Correction, a: Text, b: Text) -> Bool {
  saved.closing is some(closing) and not (closing.set_aside.has(a) or closing.set_aside.has(b))
}

spec fn times_agreed(db: State, a: Text, b: Text) -> Int {
  db.corrections.sum(it => if counts_for(it, a, b) { agreement(it.votes, a, b) } else { 0 })
}

spec fn times_disagreed(db: State, a: Text, b: Text) -> Int {
  db.corrections.sum(it => if counts_for(it, a, b) { disagreement(it.votes, a, b) } else { 0 })
}

// A new site's records are right, and `State.rules` proves that every change keeps them so.
pub spec fn matches_records(db: State) -> Bool {
  every a: Text {
    every b: Text {
      if a < b {
        (db.records.row((a, b))?.agreed else 0) == times_agreed(db, a, b)
          and (db.records.row((a, b))?.disagreed else 0) == times_disagreed(db, a, b)
      }
    }
  }
}

pub proof fn new_site_matches() { claim matches_records(State {}) }

spec fn is_enabled(db: State, id: Text) -> Bool { db.disabled.row(id) is none }

spec fn are_rivals(db: State, a: Text, b: Text) -> Bool {
  shared = times_agreed(db, a, b) + times_disagreed(db, a, b)
  a < b
    and shared >= 5
    and 2 * times_disagreed(db, a, b) > shared
    and is_enabled(db, a)
    and is_enabled(db, b)
}

// A correction needs a majority, plus two supporters who disagreed on most of at least five shared
// closed votes. While no such pair exists anywhere, a majority suffices. Those who are disabled
// count for neither side.
pub proof fn passes_as_specified(db: State, open: Correction) {
  require matches_records(db) and open.closing is none

  spec votes = open.votes
  spec has_majority = votes.count((id, side) => side == :support and is_enabled(db, id))
    > votes.count((id, side) => side == :oppose and is_enabled(db, id))
  spec has_rival_supporters = any a: Text {
    any b: Text {
      are_rivals(db, a, b) and votes.get(a) == :support and votes.get(b) == :support
    }
  }

  spec has_no_rivals = every a: Text {
    every b: Text { not are_rivals(db, a, b) }
  }

  claim verdicts.standing_of(db, open, records.rivals(db)).passes()
    == (has_majority and (has_rival_supporters or has_no_rivals))

  spec rivals = records.rivals(db)
  spec counted = verdicts.counted_in(db, open)
  prove every id: Text {
    counted.get(id) == if is_enabled(db, id) { votes.get(id) } else { none }
  }

  prove every pair in rivals { are_rivals(db, pair.first, pair.second) }
  prove rivals.is_empty() == has_no_rivals
  prove has_rival_supporters == any pair in rivals { pair.both_support(counted) }
  spec standing = verdicts.standing_of(db, open, rivals)
  prove standing.has_majority() == has_majority
  prove standing.needs_bridge == not has_no_rivals
  prove (standing.bridge is not none) == has_rival_supporters
}

// Disabled accounts can't carry a correction, and nor can they stop one that everyone else backs,
// unless two other people are rivals.
pub proof fn the_disabled_decide_nothing(db: State, open: Correction) {
  require open.closing is none

  spec standing = verdicts.standing_of(db, open, records.rivals(db))
  spec has_backer = any id, side in open.votes { side == :support and is_enabled(db, id) }
  spec has_objector = any id, side in open.votes { side == :oppose and is_enabled(db, id) }
  spec has_other_rivals = any a: Text {
    any b: Text {
      db.records.row((a, b))?.is_rivalry() == true and is_enabled(db, a) and is_enabled(db, b)
    }
  }

  claim if standing.passes() { has_backer }
  claim if has_backer and not has_objector and not has_other_rivals { standing.passes() }
  claim if standing.bridge is some(pair) {
    is_enabled(db, pair.first) and is_enabled(db, pair.second)
  }
}

// A closed vote is reported as it closed, whoever is disabled and whoever are rivals now.
pub proof fn a_closed_vote_reads_the_same(then: State, now: State, closed: Correction) {
  require closed.closing is not none
  claim verdicts.standing_of(then, closed, records.rivals(then))
    == verdicts.standing_of(now, closed, records.rivals(now))
  claim verdicts.set_aside_in(then, closed) == verdicts.set_aside_in(now, closed)
}

pub proof fn a_closed_vote_looks_the_same(then: Edition, now: Edition, closed: Correction) {
  require closed.closing is not none
  claim closed.shown(then) == closed.shown(now)
}

// Accepting a correction turns the tab that its page shows as it stands into the one that it shows
// as proposed.
pub proof fn voters_get_what_they_see(open: Correction, current: Edition) {
  require open.closing is none
  claim if open.proposal.revision.applied_to(current) is some(corrected) {
    open.shown(current).before == current and open.shown(current).after == corrected.tab
  }
}

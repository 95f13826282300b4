// The spec's rule in terms of the closed votes themselves, with no running totals. None of this is
// ever run. It's what the totals in records.stet are proved against.
import ../share/voting { Votes }
import ./records
import ./state { State }

// This is 1 if both took part and were on the same side, and otherwise 0.
pub spec fn agreement(votes: Votes, a: Text, b: Text) -> Int {
  if votes.has(a) and votes.has(b) and votes.get(a) == votes.get(b) { 1 } else { 0 }
}

pub spec fn disagreement(votes: Votes, a: Text, b: Text) -> Int {
  if votes.has(a) and votes.has(b) and votes.get(a) != votes.get(b) { 1 } else { 0 }
}

spec fn times_agreed(db: State, a: Text, b: Text) -> Int {
  db.corrections.sum(it => if it.closing is none { 0 } else { agreement(it.votes, a, b) })
}

spec fn times_disagreed(db: State, a: Text, b: Text) -> Int {
  db.corrections.sum(it => if it.closing is none { 0 } else { disagreement(it.votes, a, b) })
}

// A new site's records are right, and `State.rules` proves that every change keeps them so.
pub spec fn matches_records(db: State) -> Bool {
  every a: Text {
    every b: Text {
      if a < b {
        (db.records.row((a, b))?.agreed else 0) == times_agreed(db, a, b)
          and (db.records.row((a, b))?.disagreed else 0) == times_disagreed(db, a, b)
      }
    }
  }
}

pub proof fn new_site_matches() { claim matches_records(State {}) }

spec fn are_rivals(db: State, a: Text, b: Text) -> Bool {
  shared = times_agreed(db, a, b) + times_disagreed(db, a, b)
  a < b and shared >= 5 and 2 * times_disagreed(db, a, b) > shared
}

// A correction needs a majority, plus two supporters who disagreed on most of at least five shared
// closed votes. While no such pair exists anywhere, a majority suffices.
pub proof fn passes_as_specified(db: State, votes: Votes) {
  require matches_records(db)

  spec has_majority = 2 * votes.count((_, side) => side == :support) > votes.size
  spec has_rival_supporters = any a: Text {
    any b: Text {
      are_rivals(db, a, b) and votes.get(a) == :support and votes.get(b) == :support
    }
  }

  spec has_no_rivals = every a: Text {
    every b: Text { not are_rivals(db, a, b) }
  }

  claim voting.judge(votes, records.rivals(db)).passes()
    == (has_majority and (has_rival_supporters or has_no_rivals))
}

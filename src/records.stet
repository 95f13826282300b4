// Each pair's record, which is kept up to date as votes close so that nothing has to go through the
// site's whole history.
import ../share/voting { Pair, Record, Votes }
import ./history
import ./state { Records, State }

// Returns every pair of rivals on the site. Someone who is disabled is in none.
pub fn rivals(db: State) -> List<Pair> {
  claim every pair in result {
    db.records.row((pair.first, pair.second)) == pair.record
      and pair.record.is_rivalry()
      and db.disabled.row(pair.first) is none
      and db.disabled.row(pair.second) is none
  }

  claim every a: Text {
    every b: Text {
      if a < b
          and db.records.row((a, b)) is some(record)
          and record.is_rivalry()
          and db.disabled.row(a) is none
          and db.disabled.row(b) is none {
        result.has(Pair { first: a, second: b, record })
      }
    }
  }

  keys = db.records.all_with_key(it => it.rivals, state.rivalry).keys()
  prove every a: Text {
    every b: Text {
      if db.records.row((a, b)) is some(record) and record.is_rivalry() { keys.has((a, b)) }
    }
  }

  keys.filter_map(((first, second)) => {
    if first < second and are_enabled(db, first, second) {
      Pair { first, second, record: try db.records.get((first, second)) }
    } else {
      none
    }
  })
}

pub fn are_enabled(db: State, one_id: Str, other_id: Str) -> Bool {
  not (db.disabled.has(one_id) or db.disabled.has(other_id))
}

// A rivalry is suspended while either of the two is disabled. The table of pairs has this order.
pub type Relation = rivals | suspended | not_rivals

pub fn relation(record: Record, are_both_enabled: Bool) -> Relation {
  if not record.is_rivalry() {
    :not_rivals
  } else if are_both_enabled {
    :rivals
  } else {
    :suspended
  }
}

// Adds a vote that's closing to the record of each pair who took part in it.
pub fn count_vote(edit records: Records, votes: Votes) {
  claim every a: Text {
    every b: Text {
      if a < b { has_counted(old records, records, votes, a, b, true) }
    }
  }

  spec start = records
  for voter, side in votes {
    invariant every a: Text {
      every b: Text {
        if a < b { has_counted(start, records, votes, a, b, not _rest.has(a)) }
      }
    }

    count_voter(edit records, votes, voter, side)
  }
}

// Does that for the pairs in which this voter comes first.
fn count_voter(edit records: Records, votes: Votes, voter: Text, side: voting.Side) {
  proved require votes.get(voter) == side
  claim every a: Text {
    every b: Text {
      if a < b { has_counted(old records, records, votes, a, b, a == voter) }
    }
  }

  spec start = records
  for other, other_side in votes {
    invariant every a: Text {
      every b: Text {
        if a < b {
          has_counted(start, records, votes, a, b, a == voter and not _rest.has(b))
        }
      }
    }

    if other <= voter { continue }
    var record = records.get((voter, other)) else Record {}
    if side == other_side { record.agreed += 1 } else { record.disagreed += 1 }
    records.put((voter, other), record)
  }
}

// Whether the pair's record has had this vote added if `is_done`, and is as it was if not.
spec fn has_counted(
  before: Records,
  after: Records,
  votes: Votes,
  a: Text,
  b: Text,
  is_done: Bool,
) -> Bool {
  (was, now) = (before.row((a, b)) else Record {}, after.row((a, b)) else Record {})
  if not is_done { return now == was }
  now.agreed == was.agreed + history.agreement(votes, a, b)
    and now.disagreed == was.disagreed + history.disagreement(votes, a, b)
}

// Each pair's record, which is kept up to date as votes close so that nothing has to go through the
// site's whole history.
import ../share/voting { Pair, Record, Votes }
import ./state { State }

pub fn of_pair(db: State, first: Str, second: Str) -> Record {
  db.records.get((first, second)) else Record {}
}

// Returns every pair of rivals on the site.
pub fn rivals(db: State) -> List<Pair> {
  db.records.all_with_key(it => it.rivals, state.rivalry).to_list().filter_map(pair_from)
}

fn pair_from(row: ((Text, Text), Record)) -> Pair? {
  ((first, second), record) = row
  if first < second { Pair { first, second, record } } else { none }
}

// Adds a vote that's closing to the record of each pair who took part in it.
pub fn count_vote(edit db: State, votes: Votes) {
  for first, first_side in votes {
    for second, second_side in votes {
      if first >= second { continue }
      var record = of_pair(db, first, second)
      if first_side == second_side { record.agreed += 1 } else { record.disagreed += 1 }
      db.records.put((first, second), record)
    }
  }
}

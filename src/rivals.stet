// Who disagrees with whom, and the closed votes that show it.
import fields
import extra/data_table { Query, ServerPage }
import server/backend { User }
import ../share/voting { Outcome, Pair, Record, Side }
import ./access
import ./account { Contributor }
import ./pair_table { PairRow }
import ./records
import ./state { State }
import ./summaries { NamedPair }
import ./verdicts

// `fiercest` is as many pairs as fit in a drawing.
pub data Overview { my_id: Text, count: Int, fiercest: List<NamedPair>, mine: List<NamedPair> }

const max_drawn_pairs = 12

export query overview(user: User, db: State) -> Overview { overview_for(db, user.id) }

// A site can have millions of rivalries, so this keeps only those that it shows.
fn overview_for(db: State, my_id: Str) -> Overview {
  var count = 0, fiercest = List<Pair>(), mine = List<Pair>()
  for row in db.records.all_with_key(it => it.rivals, state.rivalry) {
    (first, second) = row.key()
    if not records.are_enabled(db, first, second) { continue }
    pair = Pair { first, second, record: row.value() }
    count += 1
    if pair.has(my_id) { mine.push(pair) }
    place = fiercest.partition_point(it => it.record.margin() >= pair.record.margin())
    fiercest.insert(place, pair)
    fiercest.truncate(max_drawn_pairs)
  }

  mine.sort_by(pair => -pair.record.margin())
  Overview {
    my_id,
    count,
    fiercest: fiercest.map(pair => summaries.named_pair(db, pair)),
    mine: mine.map(pair => summaries.named_pair(db, pair)),
  }
}

// Every pair who have shared a closed vote, or none if there are too many to list. Their number
// grows as the square of the voters', so the page gets them a few at a time.
export query pairs(_: User, db: State, query: Query) -> ServerPage<PairRow>? {
  pair_table.page_of_pairs(db, query)
}

pub data SharedVote {
  key id: Text,
  title: Text,
  song: Text,
  closed_at: Moment,
  outcome: Outcome,
  first_side: Side,
  second_side: Side,
}

pub SharedVote is fields.Fields

pub data PairPage {
  first: Contributor,
  second: Contributor,
  record: Record,
  is_suspended: Bool,
  votes: List<SharedVote>,
}

export query pair(user: User, db: State, first_id: Text, second_id: Text) -> PairPage {
  record = access.record(db, user, first_id, second_id)
  votes = access.closed_votes_of(db, user, first_id).filter_map(((id, saved)) => {
    closing = try saved.closing
    counted = verdicts.counted_in(db, saved)
    some(SharedVote {
      id,
      title: saved.proposal.title,
      song: verdicts.passage_of(db, saved).details.song,
      closed_at: closing.closed_at,
      outcome: closing.outcome,
      first_side: try counted.get(first_id),
      second_side: try counted.get(second_id),
    })
  })

  PairPage {
    first: account.contributor(db, first_id),
    second: account.contributor(db, second_id),
    record,
    is_suspended: records.relation(record, records.are_enabled(db, first_id, second_id))
      == :suspended,
    votes,
  }
}

// Who disagrees with whom, and the closed votes that show it.
import fields
import text_search
import extra/data_table { Query, ServerPage }
import server/backend { User }
import ../share/names { both }
import ../share/voting { Outcome, Pair, Record, Side }
import ./access
import ./account { Contributor }
import ./records
import ./state { State }
import ./summaries { NamedPair }
import ./verdicts

// `fiercest` is as many pairs as fit in a drawing.
pub data Overview { my_id: Text, count: Int, fiercest: List<NamedPair>, mine: List<NamedPair> }

const max_drawn_pairs = 12

export query overview(user: User, db: State) -> Overview { overview_for(db, user.id) }

fn overview_for(db: State, my_id: Str) -> Overview {
  rivals = records.rivals(db).sorted_by(pair => -pair.record.margin())
  drawn = rivals[..min(rivals.size, max_drawn_pairs)]
  Overview {
    my_id,
    count: rivals.size,
    fiercest: drawn.map(pair => summaries.named_pair(db, pair)),
    mine: rivals.filter(pair => pair.has(my_id)).map(pair => summaries.named_pair(db, pair)),
  }
}

// Whether their record would make them rivals, if one of them weren't disabled.
fn is_suspended(db: State, first_id: Str, second_id: Str, record: Record) -> Bool {
  record.is_rivalry() and not records.are_enabled(db, first_id, second_id)
}

pub data PairRow {
  first_id: Text,
  second_id: Text,
  names: Text,
  agreed: Size,
  disagreed: Size,
  is_suspended: Bool,
}

pub PairRow is fields.Fields

fn PairRow.record(self) -> Record { Record { agreed: @agreed, disagreed: @disagreed } }

// Every pair who have shared a closed vote. Their number grows as the square of the voters', so the
// page gets them a few at a time.
export query pairs(_: User, db: State, query: Query) -> ServerPage<PairRow> {
  page_of_pairs(db, query)
}

fn page_of_pairs(db: State, query: Query) -> ServerPage<PairRow> {
  words = query.search_words()
  all = db.records.all()
    .to_list()
    .map((((first, second), record)) => Pair { first, second, record })
  var found = all.map(pair => row_for(db, summaries.named_pair(db, pair)))
  found.retain(row => words.all(word => text_search.contains(row.names, word)))
  found.sort_by(row => text_search.fold(row.names))

  order = query.order("standing")
  match order.field {
    "agreed" => found.sort_by(row => row.agreed)
    "disagreed" => found.sort_by(row => row.disagreed)
    "standing" => found.sort_by(
      row => (not row.record().is_rivalry(), row.is_suspended, -row.record().margin())
    )
    else => {}
  }

  if order.is_descending { found.reverse() }
  query.page_of(found)
}

fn row_for(db: State, pair: NamedPair) -> PairRow {
  PairRow {
    first_id: pair.first.id,
    second_id: pair.second.id,
    names: both(pair.first.name, pair.second.name),
    agreed: pair.record.agreed,
    disagreed: pair.record.disagreed,
    is_suspended: is_suspended(db, pair.first.id, pair.second.id, pair.record),
  }
}

pub data SharedVote {
  key id: Text,
  title: Text,
  song: Text,
  closed_at: Moment,
  outcome: Outcome,
  first_side: Side,
  second_side: Side,
}

pub SharedVote is fields.Fields

pub data PairPage {
  first: Contributor,
  second: Contributor,
  record: Record,
  is_suspended: Bool,
  votes: List<SharedVote>,
}

export query pair(user: User, db: State, first_id: Text, second_id: Text) -> PairPage {
  record = access.record(db, user, first_id, second_id)
  votes = access.closed_votes_of(db, user, first_id).filter_map(((id, saved)) => {
    closing = try saved.closing
    counted = verdicts.counted_in(db, saved)
    some(SharedVote {
      id,
      title: saved.proposal.title,
      song: verdicts.passage_of(db, saved).details.song,
      closed_at: closing.closed_at,
      outcome: closing.outcome,
      first_side: try counted.get(first_id),
      second_side: try counted.get(second_id),
    })
  })

  PairPage {
    first: account.contributor(db, first_id),
    second: account.contributor(db, second_id),
    record,
    is_suspended: is_suspended(db, first_id, second_id, record),
    votes,
  }
}

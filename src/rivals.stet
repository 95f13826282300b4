// Who disagrees with whom, and the closed votes that show it.
import fields
import text_search
import extra/data_table { Query, ServerPage }
import server/backend { User }
import ../share/names { both }
import ../share/voting { Outcome, Pair, Record, Side }
import ./access
import ./account { Contributor }
import ./records
import ./state { State }
import ./summaries { NamedPair }
import ./verdicts

// `fiercest` is as many pairs as fit in a drawing.
pub data Overview { my_id: Text, count: Int, fiercest: List<NamedPair>, mine: List<NamedPair> }

const max_drawn_pairs = 12

export query overview(user: User, db: State) -> Overview { overview_for(db, user.id) }

// A site can have millions of rivalries, so this keeps only those that it shows.
fn overview_for(db: State, my_id: Str) -> Overview {
  var count = 0, fiercest = List<Pair>(), mine = List<Pair>()
  for row in db.records.all_with_key(it => it.rivals, state.rivalry) {
    (first, second) = row.key()
    if not records.are_enabled(db, first, second) { continue }
    pair = Pair { first, second, record: row.value() }
    count += 1
    if pair.has(my_id) { mine.push(pair) }
    place = fiercest.partition_point(it => it.record.margin() >= pair.record.margin())
    fiercest.insert(place, pair)
    fiercest.truncate(max_drawn_pairs)
  }

  mine.sort_by(pair => -pair.record.margin())
  Overview {
    my_id,
    count,
    fiercest: fiercest.map(pair => summaries.named_pair(db, pair)),
    mine: mine.map(pair => summaries.named_pair(db, pair)),
  }
}

// Whether their record would make them rivals, if one of them weren't disabled.
fn is_suspended(db: State, first_id: Str, second_id: Str, record: Record) -> Bool {
  record.is_rivalry() and not records.are_enabled(db, first_id, second_id)
}

pub data PairRow {
  first_id: Text,
  second_id: Text,
  names: Text,
  agreed: Size,
  disagreed: Size,
  is_suspended: Bool,
}

pub PairRow is fields.Fields

// Sorting many more than this would need more memory than a request may have.
const max_listed_pairs = 3_000_000

// Every pair who have shared a closed vote, or none if there are too many to list. Their number
// grows as the square of the voters', so the page gets them a few at a time.
export query pairs(_: User, db: State, query: Query) -> ServerPage<PairRow>? {
  page_of_pairs(db, query)
}

// Names are searched and sorted once for each person, and only written out for the rows that show.
fn page_of_pairs(db: State, query: Query, most: Int = max_listed_pairs) -> ServerPage<PairRow>? {
  if db.records.size() > most { return none }
  people = listed_people(db, query.search_words())
  var found = matching_pairs(db, people)
  found.sort_by_int(it => people[it.first].as_first * people.size + people[it.second].as_second)

  order = query.order("standing")
  match order.field {
    "agreed" => found.sort_by_int(it => it.record.agreed)
    "disagreed" => found.sort_by_int(it => it.record.disagreed)
    "standing" => {
      found.sort_by_int(it => -it.record.margin())
      found.sort_by_int(it => {
        is_disabled = people[it.first].is_disabled or people[it.second].is_disabled
        if not it.record.is_rivalry() { 2 } else if is_disabled { 1 } else { 0 }
      })
    }
    else => {}
  }

  if order.is_descending { found.reverse() }
  page = query.page_of(found)
  ServerPage {
    rows: page.rows.map(it => row_for(db, people[it.first].who, people[it.second].who, it.record)),
    total: page.total,
    query: page.query,
  }
}

// `as_first` and `as_second` are where their name sorts, at each end of "Ann and Bo". `has_words`
// says which of a search's words are in their part of that.
data ListedPerson {
  who: Contributor,
  is_disabled: Bool,
  as_first: Int,
  as_second: Int,
  has_words: List<Bool>,
}

// They're in the order in which a pair is named.
fn listed_people(db: State, words: [Text]) -> List<ListedPerson> {
  everyone = account.by_name(db, db.names.all().keys())
  leading = everyone.map(person => text_search.fold("{person.name} and "))
  (as_first, as_second) = (ranks(leading), ranks(everyone.map(it => text_search.fold(it.name))))
  List.filled_by(everyone.size, i => ListedPerson {
    who: everyone[i],
    is_disabled: db.disabled.has(everyone[i].id),
    as_first: as_first[i],
    as_second: as_second[i],
    has_words: words.map(word => text_search.contains(leading[i], word)),
  })
}

// Returns how many of the texts come before each one.
fn ranks(texts: [Text]) -> List<Int> {
  sorted = texts.sorted()
  texts.map(text => Int(sorted.partition_point(other => other < text)))
}

// The two are positions among the listed people.
data ListedPair { first: u32, second: u32, record: Record }

fn matching_pairs(db: State, people: [ListedPerson]) -> List<ListedPair> {
  var positions = Map<Text, u32>(), found = List<ListedPair>()
  for i, person in people { positions[person.who.id] = u32(i) }
  found.reserve(db.records.size())
  for row in db.records.all() {
    (one_id, other_id) = row.key()
    one = positions.get(one_id) else panic("every account has a name")
    other = positions.get(other_id) else panic("every account has a name")
    if have_all_words(people[one], people[other]) {
      found.push(ListedPair {
        first: min(one, other),
        second: max(one, other),
        record: row.value(),
      })
    }
  }

  found
}

fn have_all_words(one: ListedPerson, other: ListedPerson) -> Bool {
  for i, has_word in one.has_words {
    if not (has_word or other.has_words[i]) { return false }
  }

  true
}

fn row_for(db: State, first: Contributor, second: Contributor, record: Record) -> PairRow {
  PairRow {
    first_id: first.id,
    second_id: second.id,
    names: both(first.name, second.name),
    agreed: record.agreed,
    disagreed: record.disagreed,
    is_suspended: is_suspended(db, first.id, second.id, record),
  }
}

pub data SharedVote {
  key id: Text,
  title: Text,
  song: Text,
  closed_at: Moment,
  outcome: Outcome,
  first_side: Side,
  second_side: Side,
}

pub SharedVote is fields.Fields

pub data PairPage {
  first: Contributor,
  second: Contributor,
  record: Record,
  is_suspended: Bool,
  votes: List<SharedVote>,
}

export query pair(user: User, db: State, first_id: Text, second_id: Text) -> PairPage {
  record = access.record(db, user, first_id, second_id)
  votes = access.closed_votes_of(db, user, first_id).filter_map(((id, saved)) => {
    closing = try saved.closing
    counted = verdicts.counted_in(db, saved)
    some(SharedVote {
      id,
      title: saved.proposal.title,
      song: verdicts.passage_of(db, saved).details.song,
      closed_at: closing.closed_at,
      outcome: closing.outcome,
      first_side: try counted.get(first_id),
      second_side: try counted.get(second_id),
    })
  })

  PairPage {
    first: account.contributor(db, first_id),
    second: account.contributor(db, second_id),
    record,
    is_suspended: is_suspended(db, first_id, second_id, record),
    votes,
  }
}

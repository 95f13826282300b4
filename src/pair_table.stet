// The table of every pair under Rivals: searching it, sorting it and cutting out one page.
//
// Millions of pairs have to fit in the memory of one request. So a pair is held as a `ListedPair`,
// which has no text. Names are searched and ranked once for each person, and are only written out
// for the rows that show. The way that they're sorted is just for speed.
import fields
import text_search
import extra/data_table { Query, ServerPage }
import ../share/names { both }
import ../share/voting { Record }
import ./account { Contributor }
import ./records { Relation }
import ./state { State }

pub data PairRow {
  first_id: Text,
  second_id: Text,
  names: Text,
  agreed: Size,
  disagreed: Size,
  is_suspended: Bool,
}

pub PairRow is fields.Fields

// Sorting many more than this would need more memory than a request may have.
const max_listed_pairs = 3_000_000

// Returns none if the site has more than `most` pairs.
pub fn page_of_pairs(
  db: State,
  query: Query,
  most: Int = max_listed_pairs,
) -> ServerPage<PairRow>? {
  if db.records.size() > most { return none }
  people = listed_people(db, query.search_words())
  var found = matching_pairs(db, people)
  put_in_order(edit found, people, query.order("standing"))
  page = query.page_of(found)
  ServerPage { rows: page.rows.map(pair => pair.row(people)), total: page.total, query: page.query }
}

// ## People

// `as_first` and `as_second` are where their name sorts, at each end of "Ann and Bo". Those differ,
// as "Ann Adams and Bo" comes before "Ann and Bo". `has_words` says which of a search's words are
// in their part of that.
data ListedPerson {
  who: Contributor,
  is_disabled: Bool,
  as_first: Int,
  as_second: Int,
  has_words: List<Bool>,
}

// They're in the order in which a pair is named.
fn listed_people(db: State, words: [Text]) -> List<ListedPerson> {
  everyone = account.by_name(db, db.names.all().keys())
  leading = everyone.map(person => text_search.fold("{person.name} and "))
  (as_first, as_second) = (ranks(leading), ranks(everyone.map(it => text_search.fold(it.name))))
  List.filled_by(everyone.size, i => ListedPerson {
    who: everyone[i],
    is_disabled: db.disabled.has(everyone[i].id),
    as_first: as_first[i],
    as_second: as_second[i],
    has_words: words.map(word => text_search.contains(leading[i], word)),
  })
}

// Returns how many of the texts come before each one.
fn ranks(texts: [Text]) -> List<Int> {
  sorted = texts.sorted()
  texts.map(text => Int(sorted.partition_point(other => other < text)))
}

// ## Pairs

// The two are positions among the listed people.
data ListedPair { first: u32, second: u32, record: Record }

fn ListedPair.relation(self, people: [ListedPerson]) -> Relation {
  records.relation(@record, not (people[@first].is_disabled or people[@second].is_disabled))
}

// This sorts as the tuple `(as_first, as_second)` would, since a rank is less than `people.size`.
// Having one number for both saves a sort.
fn ListedPair.rank_by_names(self, people: [ListedPerson]) -> Int {
  people[@first].as_first * people.size + people[@second].as_second
}

fn ListedPair.row(self, people: [ListedPerson]) -> PairRow {
  (first, second) = (people[@first].who, people[@second].who)
  PairRow {
    first_id: first.id,
    second_id: second.id,
    names: both(first.name, second.name),
    agreed: @record.agreed,
    disagreed: @record.disagreed,
    is_suspended: @relation(people) == :suspended,
  }
}

fn matching_pairs(db: State, people: [ListedPerson]) -> List<ListedPair> {
  var positions = Map<Text, u32>(), found = List<ListedPair>()
  for i, person in people { positions[person.who.id] = u32(i) }
  found.reserve(db.records.size())  // so that it's never held twice, as it would be while it grew
  for row in db.records.all() {
    (one_id, other_id) = row.key()
    one = positions.get(one_id) else panic("every account has a name")
    other = positions.get(other_id) else panic("every account has a name")
    if have_all_words(people[one], people[other]) {
      found.push(ListedPair {
        first: min(one, other),
        second: max(one, other),
        record: row.value(),
      })
    }
  }

  found
}

fn have_all_words(one: ListedPerson, other: ListedPerson) -> Bool {
  for i, has_word in one.has_words {
    if not (has_word or other.has_words[i]) { return false }
  }

  true
}

// ## The order

// Pairs go by the chosen column, and then by their names. By standing, rivals come first, then
// suspended rivals and then the rest, each with the fiercest first. A descending order is the
// reverse of all that.
//
// These sorts are stable, so the last one decides, and each earlier one breaks the next one's ties.
// Together they're faster than one sort that compares tuples.
fn put_in_order(edit pairs: [ListedPair], people: [ListedPerson], order: data_table.Sort) {
  pairs.sort_by_int(pair => pair.rank_by_names(people))
  match order.field {
    "agreed" => pairs.sort_by_int(pair => pair.record.agreed)
    "disagreed" => pairs.sort_by_int(pair => pair.record.disagreed)
    "standing" => {
      pairs.sort_by_int(pair => -pair.record.margin())
      pairs.sort_by_int(pair => Int(pair.relation(people)))
    }
    else => {}
  }

  if order.is_descending { pairs.reverse() }
}

import ../share/voting { Side }

const ids: [Text] = ["a", "b", "c"]

// Counts again from the start, as the spec words it.
fn are_rivals(closed: [Votes], first: Str, second: Str) -> Bool {
  shared = closed.filter(votes => votes.has(first) and votes.has(second))
  shared.size >= 5
    and 2 * shared.count(votes => votes.get(first) != votes.get(second)) > shared.size
}

test "the running totals find the same rivals as a recount" (ballots: List<[Side?; 3]>) {
  var db = State {}, closed = List<Votes>()

  // Repeating the ballots makes five shared votes likely.
  for ballot in ballots + ballots + ballots {
    var votes = Votes()
    for i, choice in reverse ballot {
      if choice is some(side) { votes[ids[i]] = side }
    }

    count_vote(edit db.records, votes)
    closed.push(votes)
    expected = [("a", "b"), ("a", "c"), ("b", "c")].filter(((a, b)) => are_rivals(closed, a, b))
    expect rivals(db).map(pair => "{pair.first}{pair.second}") == expected.map(((a, b)) => "{a}{b}")
  }
}

test "disabling someone suspends their rivalries, and their votes meanwhile add to no record" (
  ballots: List<([Side; 3], u8)>,
) {
  var db = State {}, closed = List<Votes>()
  for (sides, absent) in ballots + ballots + ballots {
    // At most one of them is disabled, and half of the time none is.
    disabled = ids.filter(id => ids.get(Int(absent) % 6) == id)
    var votes = Votes(), enabled_votes = Votes()
    for i, id in ids {
      votes[id] = sides[i]
      if disabled.has(id) {
        db.disabled.put(id, ())
      } else {
        db.disabled.remove(id)
        enabled_votes[id] = sides[i]
      }
    }

    count_vote(edit db.records, voting.counted(votes, Set.of(disabled)))
    closed.push(enabled_votes)
    expected = [("a", "b"), ("a", "c"), ("b", "c")].filter(((a, b)) => {
      are_rivals(closed, a, b) and not disabled.has(a) and not disabled.has(b)
    })

    expect rivals(db).map(pair => "{pair.first}{pair.second}") == expected.map(((a, b)) => "{a}{b}")
  }
}

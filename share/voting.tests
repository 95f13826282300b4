// Each letter is a voter's id.
pub fn votes_of(supporters: Str, opponents: Str = "") -> Votes {
  var votes = Votes()
  for id in supporters.chars { votes["{id}"] = :support }
  for id in opponents.chars { votes["{id}"] = :oppose }
  votes
}

fn rivals(first: Str, second: Str, agreed: Size = 2, disagreed: Size = 3) -> Pair {
  Pair { first, second, record: Record { agreed, disagreed } }
}

test "rivals have shared five votes, and disagreed on more than half" {
  expect Record { agreed: 2, disagreed: 3 }.is_rivalry()
  expect not Record { agreed: 3, disagreed: 2 }.is_rivalry()
  expect not Record { agreed: 0, disagreed: 4 }.is_rivalry()
  expect not Record { agreed: 3, disagreed: 3 }.is_rivalry()
  expect not Record {}.is_rivalry()
}

test "while there are no rivals, a majority is enough, and a tie isn't one" {
  expect judge(votes_of("a"), []).passes()
  expect judge(votes_of("ab", "c"), []).passes()
  expect not judge(votes_of("a", "c"), []).passes()
  expect not judge(votes_of(""), []).passes()
}

test "once there are rivals, both of a pair have to support a correction" {
  pairs = [rivals("a", "b"), rivals("c", "d")]
  expect judge(votes_of("ab", "c"), pairs).passes()
  expect not judge(votes_of("acef", "b"), pairs).passes()
  expect not judge(votes_of("efg", "ab"), pairs).passes()
}

test "rivals who haven't voted still end the exception" {
  expect not judge(votes_of("efg"), [rivals("a", "b")]).passes()
}

test "rivals don't make up for a missing majority" {
  standing = judge(votes_of("ab", "cd"), [rivals("a", "b")])
  expect standing.bridge is not none and not standing.passes()
}

test "the bridge is the fiercest pair that supports the correction" {
  pairs = [rivals("a", "b"), rivals("a", "c", 1, 6), rivals("b", "c", 5, 7), rivals("a", "d", 0, 9)]
  expect judge(votes_of("abc", "d"), pairs).bridge == pairs[1]
}

test "a supporter's rivals could make a bridge, unless one is the author" {
  pairs = [rivals("a", "b"), rivals("b", "c"), rivals("b", "d"), rivals("a", "e")]
  expect could_bridge(votes_of("b", "a"), pairs, "d") == ["a", "c"]
  expect could_bridge(votes_of("", "b"), pairs, "z").is_empty()
}

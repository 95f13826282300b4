// The rule that the app is named for: who are rivals, and when a correction passes.
import json { Json }

pub const least_shared_votes = 5

pub type Side = support | oppose

// Each voter's side, by their id.
pub type Votes = Map<Text, Side>

// Returns the votes that count, given the ids of those whose votes are set aside.
pub fn counted(votes: Votes, set_aside: Set<Text>) -> Votes {
  claim every id: Text {
    result.get(id) == if set_aside.has(id) { none } else { votes.get(id) }
  }

  claim every chosen: Side {
    result.count((_, side) => side == chosen)
      == votes.count((id, side) => side == chosen and not set_aside.has(id))
  }

  var kept = copy votes
  kept.retain((id, _) => not set_aside.has(id))
  kept
}

// How two people have voted, over the closed votes in which both their votes counted.
pub data Record { agreed: Size = 0, disagreed: Size = 0 }

// A record is saved, and all of it is for everyone to see.
pub Record is Json

pub fn Record.shared(self) -> Int { Int(@agreed) + @disagreed }

// The larger this is, the fiercer the pair.
pub fn Record.margin(self) -> Int { Int(@disagreed) - @agreed }

pub fn Record.is_rivalry(self) -> Bool {
  // They disagreed on most of at least five shared votes.
  claim result == (@agreed + @disagreed >= 5 and 2 * @disagreed > @agreed + @disagreed)

  @shared() >= least_shared_votes and @disagreed > @agreed
}

// Two people's ids, and their record.
pub data Pair { first: Text, second: Text, record: Record } where first < second

pub fn Pair.has(self, person_id: Str) -> Bool { @first == person_id or @second == person_id }

pub fn Pair.both_support(self, votes: Votes) -> Bool {
  votes.get(@first) == :support and votes.get(@second) == :support
}

// How a correction stands. `bridge` is a pair of rivals who both support it, and `needs_bridge` is
// false while there are no rivals anywhere.
pub data Standing { supporters: Size, opponents: Size, bridge: Pair?, needs_bridge: Bool }

pub fn Standing.has_majority(self) -> Bool { @supporters > @opponents }

pub fn Standing.passes(self) -> Bool {
  @has_majority() and (@bridge is not none or not @needs_bridge)
}

// For the bridge and `passes` to be right, `rivals` has to be every pair of rivals on the site. The
// counts don't depend on it, so a caller who only asks `has_majority` can give none. If several
// pairs support the correction, the bridge is the one whose disagreements most outnumber their
// agreements.
pub fn judge(votes: Votes, rivals: [Pair]) -> Standing {
  spec in_favor = votes.count((_, side) => side == :support)
  spec is_bridged = any pair in rivals {
    votes.get(pair.first) == :support and votes.get(pair.second) == :support
  }

  claim result.passes() == (2 * in_favor > votes.size and (is_bridged or rivals.is_empty()))
  claim result.supporters == in_favor and result.supporters + result.opponents == votes.size
  claim result.opponents == votes.count((_, side) => side == :oppose)

  // Nobody is named as backing a correction that they didn't vote for.
  claim if result.bridge is some(pair) {
    rivals.has(pair) and votes.get(pair.first) == :support and votes.get(pair.second) == :support
  }

  // Nothing gets into a tab that nobody voted for.
  claim if result.passes() {
    any _, side in votes { side == :support }
  }

  supporters = votes.count((_, side) => side == :support)
  bridges = rivals.filter(pair => pair.both_support(votes))
  Standing {
    supporters,
    opponents: votes.size - supporters,
    bridge: bridges.max_by(pair => pair.record.margin()),
    needs_bridge: not rivals.is_empty(),
  }
}

// Returns the ids of those whose support would make a bridge, as a rival of theirs has given it.
pub fn could_bridge(votes: Votes, rivals: [Pair], author_id: Str) -> List<Text> {
  var ids = Set<Text>()
  for pair in rivals {
    if votes.get(pair.first) == :support { ids.add(pair.second) }
    if votes.get(pair.second) == :support { ids.add(pair.first) }
  }

  ids.keys().filter(id => id != author_id and votes.get(id) != :support)
}

// How a vote ends. A correction is overtaken if another has changed what it depends on: the bars
// that it changes, the setup, or for some the whole tab. `Revision.obstacle` has the four ways.
pub type Outcome = accepted | rejected | overtaken

pub fn outcome_of(standing: Standing, fits: Bool) -> Outcome {
  claim (result == :accepted) == (fits and standing.passes())
  claim (result == :overtaken) == (not fits)

  if not fits { :overtaken } else if standing.passes() { :accepted } else { :rejected }
}

// These tests break each rule in `State.rules` on purpose. The mutations never do, so nothing else
// would notice if a rule were weakened or removed.
import ../share/revision { revision_of }
import ../share/tab { riff }
import ../share/voting { votes_of }
import ./passages { details_of }
import ./rows { Proposal }

fn passage_by(author_id: Str) -> Passage {
  Passage {
    details: details_of("Low Tide"),
    tab: riff([1, 2]),
    author_id,
    added_at: Moment.epoch(),
  }
}

// Changes the first bar of the passage "tide". Each letter is a voter's id.
fn correction_by(author_id: Str, supporters: Str = "", opponents: Str = "") -> Correction {
  proposal = Proposal {
    passage_id: "tide",
    revision: revision_of([1, 2], [7, 2]),
    title: "It's a 7",
    reason: "",
    author_id,
    proposed_at: Moment.epoch(),
  }

  Correction { proposal, votes: votes_of(supporters, opponents) }
}

// Returns whether the rules let `user_id` make this edit. The user "mod" is a moderator.
fn is_allowed(user_id: Str, make_edit: fn(edit State)) -> Bool {
  var before = State {}
  before.passages.insert("tide", passage_by("ann"))
  before.corrections.insert("liked", correction_by("ann", "ab", "c"))
  before.corrections.insert("new", correction_by("ann"))
  role: Role = if user_id == "mod" { :moderator } else { :contributor }
  var after = copy before, tx = saved_state.fake_tx(user_id, Moment.epoch(), role.rank())
  make_edit(edit after)
  saved_state.run_rules(before, after, edit tx)
  tx.broken_rule is none
}

test "only a moderator can set someone else's name" {
  expect is_allowed(each("ann", "mod"), db => db.names.put("ann", "Ann"))
  expect not is_allowed("bo", db => db.names.put("ann", "Ann"))
}

test "nobody adds a passage in someone else's name" {
  expect is_allowed("bo", db => db.passages.put("road", passage_by("bo")))
  expect not is_allowed("bo", db => db.passages.put("road", passage_by("ann")))
}

test "a correction is its author's, and is never reworded" {
  expect is_allowed("bo", db => db.corrections.put("more", correction_by("bo")))
  expect not is_allowed("bo", db => db.corrections.put("more", correction_by("ann")))

  var reworded = correction_by("ann", "ab", "c")
  reworded.proposal.revision = revision_of([1, 2], [9, 2])
  expect not is_allowed(each("ann", "mod"), db => db.corrections.put("liked", reworded))
}

test "only a voter can cast or change their vote" {
  for (voter, supporters, opponents) in [("d", "abd", "c"), ("c", "abc", ""), ("b", "a", "c")] {
    changed = correction_by("ann", supporters, opponents)
    expect is_allowed(voter, db => db.corrections.put("liked", changed))
    expect not is_allowed(each("a", "ann", "mod"), db => db.corrections.put("liked", changed))
  }

  expect not is_allowed("bo", db => db.corrections.put("more", correction_by("bo", "a")))
  expect not is_allowed(each("ann", "mod"), db => db.corrections.remove("liked"))
}

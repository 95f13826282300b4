// These tests break each rule in `State.rules` on purpose. The mutations never do, so nothing else
// would notice if a rule were weakened or removed.
import ../share/tab { riff }
import ./passages { details_of }

fn passage_by(author_id: Str) -> Passage {
  Passage {
    details: details_of("Low Tide"),
    tab: riff([1, 2]),
    author_id,
    added_at: Moment.epoch(),
  }
}

// Returns whether the rules let `user_id` make this edit. The user "mod" is a moderator.
fn is_allowed(user_id: Str, make_edit: fn(edit State)) -> Bool {
  var before = State {}
  before.passages.insert("tide", passage_by("ann"))
  role: Role = if user_id == "mod" { :moderator } else { :contributor }
  var after = copy before, tx = saved_state.fake_tx(user_id, Moment.epoch(), role.rank())
  make_edit(edit after)
  saved_state.run_rules(before, after, edit tx)
  tx.broken_rule is none
}

test "only a moderator can set someone else's name" {
  expect is_allowed(each("ann", "mod"), db => db.names.put("ann", "Ann"))
  expect not is_allowed("bo", db => db.names.put("ann", "Ann"))
}

test "nobody adds a passage in someone else's name" {
  expect is_allowed("bo", db => db.passages.put("road", passage_by("bo")))
  expect not is_allowed("bo", db => db.passages.put("road", passage_by("ann")))
}

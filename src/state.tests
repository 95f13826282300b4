// These tests break each rule in `State.rules` on purpose. The mutations never do, so nothing else
// would notice if a rule were weakened or removed.
import ../share/revision { revision_of }
import ../share/voting { Outcome, votes_of }
import ./rows { Closing, Details }
import ./helpers/library { details_of }
import ./helpers/plain_rows { comment_by, correction_by, passage_by }

fn sample_state() -> State {
  var db = State {}
  db.passages.insert("tide", passage_by("ann"))
  db.corrections.insert("liked", correction_by("ann", "ab", "c"))
  db.corrections.insert("new", correction_by("ann"))
  db.comments.insert(("new", "1"), comment_by("bo"))
  db
}

// Returns the name of a rule that stops `user_id` from making this edit, or none if they may. The
// user "mod" is a moderator.
fn broken_rule(before: State, user_id: Str, make_edit: fn(edit State)) -> Text? {
  role: Role = if user_id == "mod" { :moderator } else { :contributor }
  var after = copy before, tx = saved_state.fake_tx(user_id, Moment.epoch(), role.rank())
  make_edit(edit after)
  saved_state.run_rules(before, after, edit tx)
  tx.broken_rule.map(rule => "{rule.text()}")
}

fn is_allowed(user_id: Str, make_edit: fn(edit State)) -> Bool {
  broken_rule(sample_state(), user_id, make_edit) is none
}

// Closes a vote with any outcome, as if there were no rivals.
fn force_close(
  edit db: State,
  id: Str,
  outcome: Outcome,
  moderator_id: Str = "mod",
  set_aside: Str = "",
) {
  saved = db.corrections.get(id) else panic("it's in the sample")
  ids = Set.of(votes_of(set_aside).keys())
  standing = voting.judge(voting.counted(saved.votes, ids), [])
  closing = Closing { outcome, standing, moderator_id, closed_at: Moment.epoch(), set_aside: ids }
  db.corrections.put(id, Correction { ..saved, closing })
  if outcome == :accepted { force_tab(edit db, [7, 2], id) }
}

fn force_tab(edit db: State, frets: [Int], correction_id: Str) {
  db.passages.put("tide", Passage {
    ..passage_by("ann"),
    edition: revision_of([1, 2], frets).new_edition(),
    last_accepted: Text(correction_id),
  })
}

test "only a moderator can set someone else's name" {
  expect is_allowed(each("ann", "mod"), db => db.names.put("ann", "Ann"))
  expect not is_allowed("bo", db => db.names.put("ann", "Ann"))
}

test "someone counts as disabled only as their account says" {
  expect not is_allowed(each("ann", "mod"), db => db.disabled.put("bo", ()))
}

test "a passage stays in the name of whoever added it" {
  expect is_allowed("bo", db => db.passages.put("road", passage_by("bo")))
  expect not is_allowed("bo", db => db.passages.put("road", passage_by("ann")))
  expect not is_allowed(each("ann", "mod"), db => db.passages.put("tide", passage_by("mod")))
}

test "a correction is its author's, and is never reworded" {
  expect is_allowed("bo", db => db.corrections.put("more", correction_by("bo")))
  expect not is_allowed("bo", db => db.corrections.put("more", correction_by("ann")))

  var reworded = correction_by("ann", "ab", "c")
  reworded.proposal.revision = revision_of([1, 2], [9, 2])
  expect not is_allowed(each("ann", "mod"), db => db.corrections.put("liked", reworded))
}

test "only a moderator removes a correction that has votes, or is someone else's" {
  rule = "only a moderator removes a correction that has votes, or is someone else's"
  var before = sample_state()
  before.corrections.put("bare", correction_by("d"))
  expect broken_rule(before, each("d", "mod"), db => db.corrections.remove("bare")) is none

  // Ann added the passage, which gives her no say over its corrections.
  expect broken_rule(before, each("ann", "bo", ""), db => db.corrections.remove("bare")) == rule

  // Neither its author nor its only voter can remove it, even if that vote is set aside.
  before.corrections.put("bare", correction_by("d", "", "c"))
  if each(true, false) { before.disabled.put("c", ()) }
  expect broken_rule(before, each("d", "c"), db => db.corrections.remove("bare")) == rule
  expect broken_rule(before, "mod", db => db.corrections.remove("bare")) is none
}

test "a correction that passes is never removed, unless it's overtaken" {
  var before = sample_state()
  expect broken_rule(before, "mod", db => db.corrections.remove("liked"))
    == "a correction that passes is never removed"

  match each(0..3) {
    0 => force_tab(edit before, [9, 2], "other")
    1 => before.disabled.put("a", ())
    else => before.records.put(("a", "c"), Record { disagreed: 5 })
  }

  expect broken_rule(before, "mod", db => db.corrections.remove("liked")) is none
}

test "only a voter can cast or change their vote" {
  for (voter, supporters, opponents) in [("d", "abd", "c"), ("c", "abc", ""), ("b", "a", "c")] {
    changed = correction_by("ann", supporters, opponents)
    expect is_allowed(voter, db => db.corrections.put("liked", changed))
    expect not is_allowed(each("a", "ann", "mod"), db => db.corrections.put("liked", changed))
  }

  expect not is_allowed("bo", db => db.corrections.put("more", correction_by("bo", "a")))
  expect not is_allowed(each("ann", "mod"), db => db.corrections.remove("liked"))
  expect not is_allowed("mod", db => db.corrections.put("liked", correction_by("ann")))
}

test "nobody votes on their own correction" {
  rule = "nobody votes on their own correction"
  (supporters, opponents) = each(("d", ""), ("", "d"))
  own_vote = correction_by("d", supporters, opponents)
  var before = sample_state()
  expect broken_rule(before, "d", db => db.corrections.put("more", own_vote)) == rule

  before.corrections.put("more", correction_by("d"))
  expect broken_rule(before, "d", db => db.corrections.put("more", own_vote)) == rule
}

test "a closed vote never changes" {
  var before = sample_state()
  force_close(edit before, "new", :rejected)
  rule = "a closed vote never changes"
  expect broken_rule(before, "mod", db => db.corrections.remove("new")) == rule
  expect broken_rule(before, "mod", db => db.corrections.put("new", correction_by("ann"))) == rule
}

test "only a moderator closes a vote, in their own name" {
  expect is_allowed("mod", db => force_close(edit db, "liked", :accepted))
  expect not is_allowed("bo", db => force_close(edit db, "liked", :accepted, each("bo", "mod")))
  expect not is_allowed("mod", db => force_close(edit db, "liked", :accepted, "bo"))
}

test "the votes decide how a vote closes" {
  expect is_allowed("mod", db => force_close(edit db, "new", :rejected))
  expect not is_allowed("mod", db => force_close(edit db, "new", :accepted))
  expect not is_allowed("mod", db => force_close(edit db, "liked", each(:rejected, :overtaken)))

  var with_rivals = sample_state()
  with_rivals.records.put(("a", "c"), Record { disagreed: 5 })
  expect broken_rule(with_rivals, "mod", db => force_close(edit db, "liked", :accepted))
    == "the votes decide how a vote closes"
}

test "just the votes of those who are disabled are set aside at the close" {
  rule = "the votes decide how a vote closes"
  var before = sample_state()
  expect broken_rule(before, "mod", db => force_close(edit db, "liked", :rejected, set_aside: "a"))
    == rule

  before.disabled.put("a", ())
  expect broken_rule(before, "mod", db => force_close(edit db, "liked", :rejected, set_aside: "a"))
    is none
  expect broken_rule(before, "mod", db => force_close(edit db, "liked", :accepted)) == rule
}

test "a vote closes with the two versions that it showed" {
  var before = sample_state()
  force_tab(edit before, [1, 9], "other")
  expect broken_rule(before, "mod", db => force_close(edit db, "new", :rejected))
    == "a vote closes with the two versions that it showed"
}

test "not even a bar's id changes without a vote" {
  var swapped = passage_by("ann")
  swapped.edition.bar_ids = [1, 0]
  expect broken_rule(sample_state(), "mod", db => db.passages.put("tide", swapped))
    == "a tab changes only by an accepted correction"
}

test "an accepted correction goes into the tab just as it was proposed" {
  expect not is_allowed("mod", db => {
    force_close(edit db, "liked", :accepted)
    force_tab(edit db, each([1, 2], [7, 9]), "liked")
  })
}

test "a tab changes only by an accepted correction" {
  expect not is_allowed(each("ann", "mod"), db => force_tab(edit db, [7, 2], "liked"))

  var before = sample_state()
  force_close(edit before, "liked", :accepted)
  expect broken_rule(before, "mod", db => force_tab(edit db, [9, 2], "liked"))
    == "a tab changes only by an accepted correction"
}

test "a comment is its author's, and is never reworded" {
  expect is_allowed("cy", db => db.comments.put(("new", "2"), comment_by("cy")))
  expect not is_allowed("mod", db => db.comments.put(("new", "2"), comment_by("cy")))
  expect not is_allowed(
    each("bo", "mod"),
    db => db.comments.put(("new", "1"), comment_by("bo", "No.")),
  )
  expect is_allowed(each("bo", "mod"), db => db.comments.remove(("new", "1")))
  expect not is_allowed("ann", db => db.comments.remove(("new", "1")))
}

test "only its author or a moderator changes a passage" {
  var before = State {}
  before.passages.insert("tide", passage_by("ann"))
  renamed = Passage { ..passage_by("ann"), details: details_of("High Tide") }
  expect broken_rule(before, each("ann", "mod"), db => db.passages.put("tide", renamed)) is none
  expect broken_rule(before, "bo", db => db.passages.put("tide", renamed)) is not none
}

test "only a moderator retitles a passage that has corrections" {
  var retitled = passage_by("ann"), slower = passage_by("ann")
  details = details_of("Low Tide")
  retitled.details = each(
    Details { ..details, song: "New" },
    Details { ..details, artist: "New" },
    Details { ..details, section: "New" },
  )
  slower.details.tempo = 60
  expect is_allowed("mod", db => db.passages.put("tide", retitled))
  expect broken_rule(sample_state(), "ann", db => db.passages.put("tide", retitled))
    == "only a moderator retitles a passage that has corrections"
  expect is_allowed("ann", db => db.passages.put("tide", slower))
}

test "a contributor keeps to the daily limits" {
  rule = "a contributor keeps to the daily limits"
  var before = sample_state()
  for i in 0..200 { before.comments.put(("new", "c{i}"), comment_by("d")) }
  for i in 0..50 {
    before.passages.put("p{i}", passage_by("d"))
    before.corrections.put("c{i}", correction_by("d"))
  }

  expect broken_rule(before, "d", db => db.passages.put("more", passage_by("d"))) == rule
  expect broken_rule(before, "d", db => db.corrections.put("more", correction_by("d"))) == rule
  expect broken_rule(before, "d", db => db.comments.put(("new", "more"), comment_by("d"))) == rule

  backdated = Passage { ..passage_by("bo"), added_at: Moment.epoch() - 24h }
  expect broken_rule(before, "bo", db => db.passages.put("more", backdated)) == rule
}

test "no correction is left without its passage, and no comment without its correction" {
  expect not is_allowed("ann", db => db.passages.remove("tide"))
  expect not is_allowed(each("ann", "mod"), db => db.corrections.remove("new"))
  expect not is_allowed("bo", db => db.comments.put(("nowhere", "1"), comment_by("bo")))

  var stray = correction_by("bo")
  stray.proposal.passage_id = "nowhere"
  expect not is_allowed("bo", db => db.corrections.put("more", stray))
}

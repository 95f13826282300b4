// Proposing a correction, voting on one, and taking one away.
import calls { Seen }
import server/backend { Tx, User }
import server/store
import ../share/revision { Obstacle, Revision }
import ../share/voting { Side, Votes }
import ./access
import ./account { Contributor }
import ./records
import ./roles { Role }
import ./rows { Correction, Proposal }
import ./state { State }
import ./summaries { Summary }
import ./verdicts

pub type Title = rows.Title
pub type Reason = rows.Reason

pub data CorrectionPage {
  summary: Summary,
  reason: Text,
  revision: Revision,
  tempo: Int,
  supporters: List<Contributor>,
  opponents: List<Contributor>,
  set_aside: List<(Contributor, Side)>,

  // Whether there are rivals, but the author is one of every pair.
  is_author_in_every_pair: Bool,
  could_bridge: List<Contributor>,
  may_close: Bool,
  may_withdraw: Bool,
  removal: Removal?,  // only for a moderator, who can't use it while the correction passes
}

export query get(user: User, db: State, id: Text) -> CorrectionPage {
  saved = access.correction(db, user, id, :read)
  passage = verdicts.passage_of(db, saved)
  (rivals, author_id) = (records.rivals(db), saved.proposal.author_id)
  counted = verdicts.counted_in(db, saved)
  way_to_delete = access.way_to_delete(user, saved)
  CorrectionPage {
    summary: summaries.summarize(db, user, id, saved, rivals),
    reason: saved.proposal.reason,
    revision: saved.shown(passage.edition),
    tempo: passage.details.tempo,
    supporters: voters(db, counted, :support),
    opponents: voters(db, counted, :oppose),
    set_aside: uncounted(db, saved.votes, counted),
    is_author_in_every_pair: not rivals.is_empty() and rivals.all(pair => pair.has(author_id)),
    could_bridge: account.by_name(db, voting.could_bridge(saved.votes, rivals, author_id)),
    may_close: access.correction_refusal(user, saved, :close) is none,
    may_withdraw: way_to_delete == :withdraw,
    removal: if way_to_delete == :remove { removal_of(id, saved) } else { none },
  }
}

fn voters(db: State, votes: Votes, side: Side) -> List<Contributor> {
  account.by_name(db, votes.keys().filter(id => votes.get(id) == side))
}

fn uncounted(db: State, votes: Votes, counted: Votes) -> List<(Contributor, Side)> {
  people = account.by_name(db, votes.keys().filter(id => not counted.has(id)))
  people.map(person => (copy person, votes[person.id]))
}

// Returns the new correction's id. `edited` starts from the tab that its author saw, which may have
// been corrected since.
export mutation propose(
  user: User,
  edit db: State,
  edit tx: Tx,
  passage_id: Text,
  edited: Revision,
  title: Title,
  reason: Reason,
) -> Text {
  claim succeeds
    == ((old db).passages.row(passage_id) is some(passage)
      and edited.moved_to(passage.edition) is some(revision)
      and revision.after != passage.edition.tab
      and not is_up_for_a_vote(old db, passage_id, revision)
      and access.may_add(old db, user, :correction, (old tx).now))

  // It's saved as the change that was sent, made to today's tab, and it begins with no votes.
  claim if succeeds {
    (old db).passages.row(passage_id) is some(passage)
      and (old db).corrections.row(result) is none
      and db.corrections.row(result) is some(saved)
      and saved.proposal.passage_id == passage_id
      and saved.proposal.title == title
      and saved.proposal.reason == reason
      and saved.proposal.revision.before == passage.edition
      and saved.proposal.revision == edited.moved_to(passage.edition)
      and saved.votes.is_empty()
      and saved.closing is none
  }

  current = access.passage(db, user, passage_id, :read).edition
  if edited.obstacle(current) is some(obstacle) { fail calls.invalid(refusal_for(obstacle)) }
  revision = edited.moved_to(current) else panic("it hasn't been overtaken")
  if revision.after == current.tab { fail calls.invalid("That changes nothing in the tab.") }
  check_is_new(db, user, passage_id, revision)
  access.check_may_add(db, user, :correction, tx.now)

  id = tx.new_id()
  proposal = Proposal {
    passage_id,
    revision,
    title,
    reason,
    author_id: user.id,
    proposed_at: tx.now,
  }

  db.corrections.insert(id, Correction { proposal })
  id
}

fn refusal_for(obstacle: Obstacle) -> Text {
  if obstacle is :bar_corrected(_, _) {
    return "A bar that you changed has been corrected since you began."
  }

  "Your correction has been overtaken since you began, as {obstacle.reason()}."
}

// Two copies of one correction would split its votes.
fn check_is_new(db: State, user: User, passage_id: Str, revision: Revision) {
  claim fails == is_up_for_a_vote(db, passage_id, revision)

  for (_, other) in access.corrections_to(db, user, passage_id) {
    if other.is_open()
        and other.proposal.revision.moved_to(revision.before)?.after == revision.after {
      fail calls.invalid("That change is already up for a vote, as “{other.proposal.title}”.")
    }
  }
}

spec fn is_up_for_a_vote(db: State, passage_id: Str, revision: Revision) -> Bool {
  any id: Text {
    db.corrections.row(id) is some(other)
      and other.proposal.passage_id == passage_id
      and other.closing is none
      and other.proposal.revision.moved_to(revision.before)?.after == revision.after
  }
}

// A side of none takes the user's vote back.
export mutation vote(user: User, edit db: State, id: Text, side: Side?) {
  spec was = (old db).corrections.row(id)
  claim never panics except [store.panic_key_has_wrong_type]  // which is the store's own check
  claim succeeds
    == (was is some(voted_on)
      and voted_on.closing is none
      and voted_on.proposal.author_id != user.id)

  // The vote is saved as it was sent, and nothing else changes.
  claim if succeeds {
    db.corrections.row(id) is some(now)
      and now.votes.get(user.id) == side
      and (every other: Text {
        other == user.id or now.votes.get(other) == was?.votes.get(other)
      })
      and now.proposal == was?.proposal
      and now.closing is none
      and db.corrections.differs_only_at((old db).corrections, id)
  }

  claim identical(db, State { ..old db, corrections: db.corrections })

  var saved = access.correction(db, user, id, :vote)
  if side is some(chosen) {
    saved.votes[user.id] = chosen
  } else {
    _ = saved.votes.swap_remove(user.id)
  }

  db.corrections.put(id, saved)
}

// A correction is never reworded, so there's no stale screen to check for.
export mutation withdraw(user: User, edit db: State, id: Text) {
  claim succeeds
    == ((old db).corrections.row(id) is some(was)
      and was.closing is none
      and was.votes.is_empty()
      and (was.proposal.author_id == user.id or access.is_moderator(user)))

  claim if succeeds {
    db.corrections.row(id) is none and db.corrections.differs_only_at((old db).corrections, id)
  }

  _ = access.correction(db, user, id, :withdraw)
  delete(edit db, id)
}

// What a moderator is told will go. The count includes the votes that are set aside.
pub data Removal { key id: Text, vote_count: Int }

fn removal_of(id: Str, saved: Correction) -> Removal {
  Removal { id, vote_count: saved.votes.size }
}

export mutation remove(user: User, edit db: State, seen: Seen<Removal>) {
  spec id = seen.value.id

  // Any moderator can remove any open correction that wouldn't be accepted, if it has as many votes
  // as they were told.
  claim succeeds
    == (user.role >= Role.moderator.rank()
      and (old db).corrections.row(id) is some(was)
      and was.closing is none
      and verdicts.verdict_on(old db, id, was, records.rivals(old db)).outcome != :accepted
      and was.votes.size == seen.value.vote_count)

  // Nothing of it is left, and nothing else changes.
  claim if succeeds {
    db.corrections.row(id) is none and db.corrections.differs_only_at((old db).corrections, id)
  }

  claim if succeeds {
    every key: (Text, Text) {
      db.comments.row(key) == if key.0 == id { none } else { (old db).comments.row(key) }
    }
  }

  claim identical(db, State { ..old db, corrections: db.corrections, comments: db.comments })

  saved = access.correction(db, user, seen.value.id, :remove)
  if verdicts.verdict_on(db, seen.value.id, saved, records.rivals(db)).outcome == :accepted {
    fail calls.forbidden("This correction passes, so it can't be removed.")
  }

  seen.check_unchanged(
    removal_of(seen.value.id, saved),
    message: "The vote has changed since you saw it. Look again first.",
  )
  delete(edit db, seen.value.id)
}

// Its votes are in its own row, and aren't in anyone's record while it's open.
fn delete(edit db: State, id: Str) {
  db.corrections.remove(id)
  _ = db.comments.remove_range(:under(id))
}

// Proposing a correction, and voting on one.
import calls
import server/backend { Tx, User }
import ../share/revision { Revision }
import ../share/voting { Side }
import ./access
import ./account { Contributor }
import ./records
import ./rows { Correction, Proposal }
import ./state { State }
import ./verdicts { Verdict }

pub type Title = rows.Title
pub type Reason = rows.Reason

pub data CorrectionPage {
  title: Text,
  reason: Text,
  revision: Revision,
  supporters: List<Contributor>,
  opponents: List<Contributor>,
  verdict: Verdict,
  may_close: Bool,
  may_vote: Bool,
  may_withdraw: Bool,
}

export query get(user: User, db: State, id: Text) -> CorrectionPage {
  saved = access.correction(db, user, id, :read)
  CorrectionPage {
    title: saved.proposal.title,
    reason: saved.proposal.reason,
    revision: saved.proposal.revision,
    supporters: voters(db, saved, :support),
    opponents: voters(db, saved, :oppose),
    verdict: verdicts.verdict_on(db, id, saved, records.rivals(db)),
    may_close: access.correction_refusal(user, saved, :close) is none,
    may_vote: access.correction_refusal(user, saved, :vote) is none,
    may_withdraw: access.correction_refusal(user, saved, :withdraw) is none,
  }
}

fn voters(db: State, saved: Correction, side: Side) -> List<Contributor> {
  ids = saved.votes.keys().filter(id => saved.votes.get(id) == side)
  ids.map(id => account.contributor(db, id)).sorted_by(voter => voter.name.lower_ascii())
}

// Returns the new correction's id. `edited` starts from the tab that its author saw, which may have
// been corrected since.
export mutation propose(
  user: User,
  edit db: State,
  edit tx: Tx,
  passage_id: Text,
  edited: Revision,
  title: Title,
  reason: Reason,
) -> Text {
  current = access.passage(db, user, passage_id).tab
  revision = edited.moved_to(current)
    else fail calls.invalid("A bar that you changed has been corrected since you began.")
  check_is_new(db, user, passage_id, revision)

  id = tx.new_id()
  proposal = Proposal {
    passage_id,
    revision,
    title,
    reason,
    author_id: user.id,
    proposed_at: tx.now,
  }

  db.corrections.insert(id, Correction { proposal })
  id
}

// Two copies of one correction would split its votes.
fn check_is_new(db: State, user: User, passage_id: Str, revision: Revision) {
  for (_, other) in access.corrections_to(db, user, passage_id) {
    if other.is_open() and other.proposal.revision.moved_to(revision.before) == revision {
      fail calls.invalid("That change is already up for a vote, as “{other.proposal.title}”.")
    }
  }
}

// A side of none takes the user's vote back.
export mutation vote(user: User, edit db: State, id: Text, side: Side?) {
  var saved = access.correction(db, user, id, :vote)
  if side is some(chosen) {
    saved.votes[user.id] = chosen
  } else {
    _ = saved.votes.swap_remove(user.id)
  }

  db.corrections.put(id, saved)
}

// A correction is never reworded, so there's no stale screen to check for.
export mutation withdraw(user: User, edit db: State, id: Text) {
  _ = access.correction(db, user, id, :withdraw)
  db.corrections.remove(id)
}

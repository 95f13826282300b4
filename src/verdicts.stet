// Closing a vote. A moderator chooses when, and the votes choose how it ends.
import calls { Seen }
import server/backend { Tx, User }
import ../share/voting { Outcome, Pair, Standing }
import ./access
import ./records
import ./rows { Closing, Correction, Passage }
import ./state { State }

// How a vote ended, or how it would end if it were closed now. A moderator's page passes this back,
// so they never close a vote on a count that they didn't see.
pub data Verdict { key id: Text, outcome: Outcome, supporters: Int, opponents: Int }

pub fn standing_of(saved: Correction, rivals: [Pair]) -> Standing {
  saved.closing?.standing else voting.judge(saved.votes, rivals)
}

pub fn verdict_on(db: State, id: Str, saved: Correction, rivals: [Pair]) -> Verdict {
  standing = standing_of(saved, rivals)
  fits = saved.proposal.revision.fits(passage_of(db, saved).tab)
  outcome = saved.closing?.outcome else voting.outcome_of(standing, fits)
  Verdict { id, outcome, supporters: standing.supporters, opponents: standing.opponents }
}

pub fn passage_of(db: State, saved: Correction) -> Passage {
  db.passages.get(saved.proposal.passage_id) else panic("a passage with corrections is kept")
}

export mutation close(user: User, edit db: State, edit tx: Tx, seen: Seen<Verdict>) {
  spec was = (old db).corrections.row(seen.value.id)

  // Any moderator can close an open vote, unless it has changed since they saw it.
  claim succeeds
    == (access.is_moderator(user)
      and was is some(open)
      and open.closing is none
      and seen.value == verdict_on(old db, seen.value.id, open, records.rivals(old db)))

  // It closes as they saw it, with the count that they saw.
  claim if succeeds {
    db.corrections.row(seen.value.id) is some(closed)
      and closed.closing?.outcome == seen.value.outcome
      and closed.votes.count((_, side) => side == :support) == seen.value.supporters
      and closed.votes.count((_, side) => side == :oppose) == seen.value.opponents
      and db.corrections.differs_only_at((old db).corrections, seen.value.id)
  }

  id = seen.value.id
  saved = access.correction(db, user, id, :close)
  rivals = records.rivals(db)
  verdict = verdict_on(db, id, saved, rivals)
  seen.check_unchanged(verdict, message: "The vote has changed since you saw it. Look again first.")

  closing = Closing {
    outcome: verdict.outcome,
    standing: standing_of(saved, rivals),
    moderator_id: user.id,
    closed_at: tx.now,
  }

  if verdict.outcome == :accepted { apply(edit db, id, saved) }
  records.count_vote(edit db.records, saved.votes)
  db.corrections.put(id, Correction { ..saved, closing })
}

fn apply(edit db: State, id: Str, accepted: Correction) {
  passage = passage_of(db, accepted)
  tab = accepted.proposal.revision.applied_to(passage.tab) else panic("it hasn't been overtaken")
  db.passages.put(accepted.proposal.passage_id, Passage { ..passage, tab, last_accepted: Text(id) })
}

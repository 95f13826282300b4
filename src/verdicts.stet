// Closing a vote. A moderator chooses when, and the votes choose how it ends.
import calls { Seen }
import server/backend { Tx, User }
import ../share/voting { Outcome, Pair, Standing, Votes }
import ./access
import ./records
import ./rows { Closing, Correction, Passage }
import ./state { State }

// How a vote ended, or how it would end if it were closed now. A moderator's page passes this back,
// so they never close a vote on a count that they didn't see.
pub data Verdict { key id: Text, outcome: Outcome, supporters: Int, opponents: Int }

// Returns the ids of those whose votes are set aside.
pub fn set_aside_in(db: State, saved: Correction) -> Set<Text> {
  claim if saved.closing is some(closing) {
    result == closing.set_aside
  } else {
    every id: Text {
      result.has(id) == (saved.votes.has(id) and db.disabled.row(id) is not none)
    }
  }

  if saved.closing is some(closing) { return closing.set_aside }
  Set.of(saved.votes.keys().filter(id => db.disabled.has(id)))
}

pub fn counted_in(db: State, saved: Correction) -> Votes {
  voting.counted(saved.votes, set_aside_in(db, saved))
}

// `rivals` is as for `voting.judge`. A closed vote has its saved standing instead.
pub fn standing_of(db: State, saved: Correction, rivals: [Pair]) -> Standing {
  claim if saved.closing is none {
    result.supporters
        == saved.votes.count((voter, side) => side == :support and db.disabled.row(voter) is none)
      and result.opponents
        == saved.votes.count((voter, side) => side == :oppose and db.disabled.row(voter) is none)
  }

  saved.closing?.standing else voting.judge(counted_in(db, saved), rivals)
}

pub fn verdict_on(db: State, id: Str, saved: Correction, rivals: [Pair]) -> Verdict {
  standing = standing_of(db, saved, rivals)
  fits = saved.proposal.revision.fits(passage_of(db, saved).edition)
  outcome = saved.closing?.outcome else voting.outcome_of(standing, fits)
  Verdict { id, outcome, supporters: standing.supporters, opponents: standing.opponents }
}

pub fn passage_of(db: State, saved: Correction) -> Passage {
  db.passages.get(saved.proposal.passage_id) else panic("a passage with corrections is kept")
}

export mutation close(user: User, edit db: State, edit tx: Tx, seen: Seen<Verdict>) {
  spec was = (old db).corrections.row(seen.value.id)

  // Any moderator can close an open vote, unless it has changed since they saw it.
  claim succeeds
    == (access.is_moderator(user)
      and was is some(open)
      and open.closing is none
      and seen.value == verdict_on(old db, seen.value.id, open, records.rivals(old db)))

  // It closes as they saw it, with the count that they saw, which leaves out those who are
  // disabled.
  claim if succeeds {
    db.corrections.row(seen.value.id) is some(closed)
      and closed.closing?.outcome == seen.value.outcome
      and closed.votes.count((voter, side) => side == :support and db.disabled.row(voter) is none)
        == seen.value.supporters
      and closed.votes.count((voter, side) => side == :oppose and db.disabled.row(voter) is none)
        == seen.value.opponents
      and db.corrections.differs_only_at((old db).corrections, seen.value.id)
  }

  id = seen.value.id
  saved = access.correction(db, user, id, :close)
  rivals = records.rivals(db)
  verdict = verdict_on(db, id, saved, rivals)
  seen.check_unchanged(verdict, message: "The vote has changed since you saw it. Look again first.")

  shown = saved.shown(passage_of(db, saved).edition)
  closing = Closing {
    outcome: verdict.outcome,
    standing: standing_of(db, saved, rivals),
    moderator_id: user.id,
    closed_at: tx.now,
    set_aside: set_aside_in(db, saved),
    shown: if shown == saved.proposal.revision { none } else { shown },
  }

  if verdict.outcome == :accepted { apply(edit db, id, saved) }
  records.count_vote(edit db.records, voting.counted(saved.votes, closing.set_aside))
  db.corrections.put(id, Correction { ..saved, closing })
}

fn apply(edit db: State, id: Str, accepted: Correction) {
  passage = passage_of(db, accepted)
  edition =
    accepted.proposal.revision.applied_to(passage.edition) else panic("it hasn't been overtaken")
  db.passages.put(accepted.proposal.passage_id, Passage {
    ..passage,
    edition,
    last_accepted: Text(id),
  })
}

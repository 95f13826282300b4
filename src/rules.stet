// The rules that every change has to keep, by subject. `State.rules` runs them all. Those
// about how saved rows agree with each other are in `State.invariants`.
//
// Each is a sentence and a test. `keeps_rule` checks it on every save, and the line after has it
// proved for every mutation. In a test of one row, `was` is none if the row is being added, and
// `now` is none if it's being removed.
import server/saved_state { Tx }
import ../share/voting { Votes }
import ./limits { Addition }
import ./records
import ./roles { Role }
import ./rows { Comment, Correction, Passage }
import ./state { State }
import ./verdicts

fn is_moderator(tx: Tx) -> Bool { tx.role >= Role.moderator.rank() }

// ## People

pub fn for_people(before: State, after: State, edit tx: Tx) {
  var kept = tx.keeps_rule(
    "only a moderator can set someone else's name",
    is_moderator(tx) or after.names.all_changes(before.names, (id, _, _) => id == tx.user_id),
  )
  proved require kept

  kept = tx.keeps_rule(
    "someone counts as disabled only as their account says",
    after.disabled.all_changes(before.disabled, (id, _, now) => {
      (now is not none) == (tx.members.get(id)?.disabled == true)
    }),
  )
  proved require kept
}

// ## Passages

pub fn for_passages(before: State, after: State, edit tx: Tx) {
  var kept = tx.keeps_rule(
    "a passage stays in the name of whoever added it",
    after.passages.all_changes(before.passages, (_, was, now) => {
      now is none or now?.author_id == (was?.author_id else tx.user_id)
    }),
  )
  proved require kept

  kept = tx.keeps_rule(
    "only its author or a moderator changes a passage",
    after.passages.all_changes(before.passages, (_, was, _) => {
      was is none or was?.author_id == tx.user_id or is_moderator(tx)
    }),
  )
  proved require kept

  kept = tx.keeps_rule(
    "only a moderator retitles a passage that has corrections",
    after.passages.all_changes(before.passages, (id, was, now) => {
      is_moderator(tx)
        or keeps_titles(was, now)
        or after.corrections.count_by(it => it.passage, id) == 0
    }),
  )
  proved require kept
}

fn keeps_titles(was: Passage?, now: Passage?) -> Bool {
  (some(earlier), some(later)) = (was, now) else return true
  later.details.has_titles_of(earlier.details)
}

// ## Proposing, withdrawing and removing a correction

pub fn for_corrections(before: State, after: State, edit tx: Tx) {
  var kept = tx.keeps_rule(
    "a correction is its author's, and is never reworded",
    after.corrections.all_changes(before.corrections, (_, was, now) => {
      keeps_proposal(was, now, tx.user_id)
    }),
  )
  proved require kept

  kept = tx.keeps_rule(
    "only a moderator removes a correction that has votes, or is someone else's",
    after.corrections.all_changes(before.corrections, (_, was, now) => {
      is_moderator(tx) or removes_only_own_without_votes(was, now, tx.user_id)
    }),
  )
  proved require kept

  kept = tx.keeps_rule(
    "a correction that passes is never removed",
    after.corrections.all_changes(before.corrections, (_, was, now) => {
      keeps_what_passes(before, was, now)
    }),
  )
  proved require kept
}

fn keeps_proposal(was: Correction?, now: Correction?, user_id: Str) -> Bool {
  saved = now else return true
  earlier = was else return saved.proposal.author_id == user_id
  saved.proposal == earlier.proposal
}

fn removes_only_own_without_votes(was: Correction?, now: Correction?, user_id: Str) -> Bool {
  (some(removed), none) = (was, now) else return true
  removed.votes.is_empty() and removed.proposal.author_id == user_id
}

fn keeps_what_passes(before: State, was: Correction?, now: Correction?) -> Bool {
  (some(removed), none) = (was, now) else return true
  passage = before.passages.get(removed.proposal.passage_id) else return true

  // A site can have very many rivals, so they're only gone through if there's a majority.
  not (removed.is_open()
    and verdicts.standing_of(before, removed, []).has_majority()
    and verdicts.standing_of(before, removed, records.rivals(before)).passes()
    and removed.proposal.revision.fits(passage.edition))
}

// ## Voting, and closing a vote

pub fn for_votes(before: State, after: State, edit tx: Tx) {
  var kept = tx.keeps_rule(
    "only a voter can cast or change their vote",
    after.corrections.all_changes(before.corrections, (_, was, now) => {
      // A moderator can only take away other people's votes along with the whole correction.
      (now is none and is_moderator(tx)) or keeps_others_votes(was, now, tx.user_id)
    }),
  )
  proved require kept

  kept = tx.keeps_rule(
    "a closed vote never changes",
    after.corrections.all_old_rows(before.corrections, was => was.closing is none),
  )
  proved require kept

  kept = tx.keeps_rule(
    "only a moderator closes a vote",
    after.corrections.all_new_values(
      before.corrections,
      it => it.closing?.moderator_id,
      id => id is none or (id == tx.user_id and is_moderator(tx)),
    ),
  )
  proved require kept

  kept = tx.keeps_rule(
    "the votes decide how a vote closes",
    after.corrections.all_changes(before.corrections, (_, was, now) => {
      closes_by_the_votes(before, was, now)
    }),
  )
  proved require kept

  kept = tx.keeps_rule(
    "a vote closes with the two versions that it showed",
    after.corrections.all_changes(before.corrections, (_, _, now) => closes_as_shown(before, now)),
  )
  proved require kept
}

fn keeps_others_votes(was: Correction?, now: Correction?, user_id: Str) -> Bool {
  (earlier, later) = (was?.votes else Votes(), now?.votes else Votes())
  earlier.all((id, side) => id == user_id or later.get(id) == side)
    and later.all((id, _) => id == user_id or earlier.has(id))
}

// The rivals are those from before the change, so a vote's own disagreements don't help it pass.
fn closes_by_the_votes(before: State, was: Correction?, now: Correction?) -> Bool {
  closed = now else return true
  closing = closed.closing else return true
  passage = before.passages.get(closed.proposal.passage_id) else return false
  standing = voting.judge(voting.counted(closed.votes, closing.set_aside), records.rivals(before))
  was?.votes == closed.votes
    and closed.votes.all((id, _) => closing.set_aside.has(id) == before.disabled.has(id))
    and closing.standing == standing
    and closing.outcome
      == voting.outcome_of(standing, closed.proposal.revision.fits(passage.edition))
}

fn closes_as_shown(before: State, now: Correction?) -> Bool {
  closed = now else return true
  if closed.is_open() { return true }
  passage = before.passages.get(closed.proposal.passage_id) else return false
  closed.shown(passage.edition) == Correction { ..closed, closing: none }.shown(passage.edition)
}

// ## How a tab changes

pub fn for_tabs(before: State, after: State, edit tx: Tx) {
  var kept = tx.keeps_rule(
    "an accepted correction goes into the tab",
    after.corrections.all_changes(before.corrections, (_, _, now) => {
      is_applied_if_accepted(before, after, now)
    }),
  )
  proved require kept

  kept = tx.keeps_rule(
    "a tab changes only by an accepted correction",
    after.passages.all_changes(before.passages, (id, was, now) => {
      changes_tab_by_vote(before, after, id, was, now)
    }),
  )
  proved require kept
}

fn is_applied_if_accepted(before: State, after: State, now: Correction?) -> Bool {
  closed = now else return true
  if closed.closing?.outcome != :accepted { return true }
  earlier = before.passages.get(closed.proposal.passage_id) else return false
  later = after.passages.get(closed.proposal.passage_id) else return false
  closed.proposal.revision.applied_to(earlier.edition) == later.edition
}

// `is_applied_if_accepted` says what the tab changes to.
fn changes_tab_by_vote(
  before: State,
  after: State,
  passage_id: Str,
  was: Passage?,
  now: Passage?,
) -> Bool {
  (some(earlier), some(later)) = (was, now) else return true
  if later.edition == earlier.edition { return true }
  id = later.last_accepted else return false
  accepted = after.corrections.get(id) else return false
  before.corrections.get(id) is some(proposed)
    and proposed.closing is none
    and accepted.closing?.outcome == :accepted
    and accepted.proposal.passage_id == passage_id
}

// ## Comments

pub fn for_comments(before: State, after: State, edit tx: Tx) {
  kept = tx.keeps_rule(
    "a comment is its author's, and is never reworded",
    after.comments.all_changes(before.comments, ((correction_id, _), was, now) => {
      may_remove_any = is_moderator(tx) or not after.corrections.has(correction_id)
      keeps_others_comments(was, now, tx.user_id, may_remove_any)
    }),
  )
  proved require kept
}

fn keeps_others_comments(was: Comment?, now: Comment?, user_id: Str, may_remove_any: Bool) -> Bool {
  earlier = was else return now?.author_id == user_id
  now is none and (earlier.author_id == user_id or may_remove_any)
}

// ## Daily limits

pub fn for_daily_limits(before: State, after: State, edit tx: Tx) {
  kept = tx.keeps_rule(
    "a contributor keeps to the daily limits",
    is_moderator(tx) or keeps_daily_limits(before, after, tx.user_id, tx.now),
  )
  proved require kept
}

// Each new row is dated now, and its author had room for it.
fn keeps_daily_limits(before: State, after: State, user_id: Text, now: Moment) -> Bool {
  after.passages.all_changes(before.passages, (_, was, saved) => {
    was is not none or (saved?.added_at == now and has_room(before, :passage, user_id, now))
  })
    and after.corrections.all_changes(before.corrections, (_, was, saved) => {
      was is not none
        or (saved?.proposal.proposed_at == now and has_room(before, :correction, user_id, now))
    })
    and after.comments.all_changes(before.comments, (_, was, saved) => {
      was is not none or (saved?.posted_at == now and has_room(before, :comment, user_id, now))
    })
}

fn has_room(db: State, addition: Addition, user_id: Text, now: Moment) -> Bool {
  limits.added_lately(db, addition, user_id, now) < addition.most
}

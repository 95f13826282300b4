// How one row may change, for `State.rules`. `was` is none for a row that's being added, and `now`
// is none for one that's being removed.
import ../share/voting { Votes }
import ./limits { Addition }
import ./records
import ./rows { Comment, Correction, Passage }
import ./state { State }
import ./verdicts

pub fn keeps_titles(was: Passage?, now: Passage?) -> Bool {
  (some(earlier), some(later)) = (was, now) else return true
  later.details.has_titles_of(earlier.details)
}

pub fn keeps_proposal(was: Correction?, now: Correction?, user_id: Str) -> Bool {
  saved = now else return true
  earlier = was else return saved.proposal.author_id == user_id
  saved.proposal == earlier.proposal
}

pub fn removes_only_own_without_votes(was: Correction?, now: Correction?, user_id: Str) -> Bool {
  (some(removed), none) = (was, now) else return true
  removed.votes.is_empty() and removed.proposal.author_id == user_id
}

pub fn keeps_what_passes(before: State, was: Correction?, now: Correction?) -> Bool {
  (some(removed), none) = (was, now) else return true
  passage = before.passages.get(removed.proposal.passage_id) else return true

  // A site can have very many rivals, so they're only gone through if there's a majority.
  not (removed.is_open()
    and verdicts.standing_of(before, removed, []).has_majority()
    and verdicts.standing_of(before, removed, records.rivals(before)).passes()
    and removed.proposal.revision.fits(passage.edition))
}

pub fn keeps_others_votes(was: Correction?, now: Correction?, user_id: Str) -> Bool {
  (earlier, later) = (was?.votes else Votes(), now?.votes else Votes())
  earlier.all((id, side) => id == user_id or later.get(id) == side)
    and later.all((id, _) => id == user_id or earlier.has(id))
}

// The rivals are those from before the change, so a vote's own disagreements don't help it pass.
pub fn closes_by_the_votes(before: State, was: Correction?, now: Correction?) -> Bool {
  closed = now else return true
  closing = closed.closing else return true
  passage = before.passages.get(closed.proposal.passage_id) else return false
  standing = voting.judge(voting.counted(closed.votes, closing.set_aside), records.rivals(before))
  was?.votes == closed.votes
    and closed.votes.all((id, _) => closing.set_aside.has(id) == before.disabled.has(id))
    and closing.standing == standing
    and closing.outcome
      == voting.outcome_of(standing, closed.proposal.revision.fits(passage.edition))
}

pub fn closes_as_shown(before: State, now: Correction?) -> Bool {
  closed = now else return true
  if closed.is_open() { return true }
  passage = before.passages.get(closed.proposal.passage_id) else return false
  closed.shown(passage.edition) == Correction { ..closed, closing: none }.shown(passage.edition)
}

pub fn is_applied_if_accepted(before: State, after: State, now: Correction?) -> Bool {
  closed = now else return true
  if closed.closing?.outcome != :accepted { return true }
  earlier = before.passages.get(closed.proposal.passage_id) else return false
  later = after.passages.get(closed.proposal.passage_id) else return false
  closed.proposal.revision.applied_to(earlier.edition) == later.edition
}

// `is_applied_if_accepted` says what the tab changes to.
pub fn changes_tab_by_vote(
  before: State,
  after: State,
  passage_id: Str,
  was: Passage?,
  now: Passage?,
) -> Bool {
  (some(earlier), some(later)) = (was, now) else return true
  if later.edition == earlier.edition { return true }
  id = later.last_accepted else return false
  accepted = after.corrections.get(id) else return false
  before.corrections.get(id) is some(proposed)
    and proposed.closing is none
    and accepted.closing?.outcome == :accepted
    and accepted.proposal.passage_id == passage_id
}

pub fn keeps_others_comments(
  was: Comment?,
  now: Comment?,
  user_id: Str,
  may_remove_any: Bool,
) -> Bool {
  earlier = was else return now?.author_id == user_id
  now is none and (earlier.author_id == user_id or may_remove_any)
}

// Each new row is dated now, and its author had room for it.
pub fn keeps_daily_limits(before: State, after: State, user_id: Text, now: Moment) -> Bool {
  after.passages.all_changes(before.passages, (_, was, saved) => {
    was is not none or (saved?.added_at == now and has_room(before, :passage, user_id, now))
  })
    and after.corrections.all_changes(before.corrections, (_, was, saved) => {
      was is not none
        or (saved?.proposal.proposed_at == now and has_room(before, :correction, user_id, now))
    })
    and after.comments.all_changes(before.comments, (_, was, saved) => {
      was is not none or (saved?.posted_at == now and has_room(before, :comment, user_id, now))
    })
}

fn has_room(db: State, addition: Addition, user_id: Text, now: Moment) -> Bool {
  limits.added_lately(db, addition, user_id, now) < addition.most
}

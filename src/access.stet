// Who may do what. Queries and mutations get their rows from these functions, and don't test the
// user themselves. Anyone who has signed in may read everything here.
import calls
import server/backend { User }
import server/store
import ../share/voting { Record }
import ./limits { Addition }
import ./roles { Role }
import ./rows { Comment, Correction, Passage }
import ./state { State }

pub fn is_moderator(user: User) -> Bool { user.role >= Role.moderator.rank() }

pub fn may_add(db: State, user: User, addition: Addition, now: Moment) -> Bool {
  spec most = if addition == :comment { 200 } else { 50 }
  claim result
    == (user.role >= Role.moderator.rank()
      or limits.added_lately(db, addition, user.id, now) < most)

  is_moderator(user) or limits.added_lately(db, addition, user.id, now) < addition.most
}

pub fn check_may_add(db: State, user: User, addition: Addition, now: Moment) {
  if not may_add(db, user, addition, now) {
    fail calls.forbidden(
      "You can add at most {addition.most} {addition.plural} in 24 hours. Try again later."
    )
  }
}

// ## Passages

// Each comes with its id.
pub fn passages(db: State, _reader: User) -> List<(Text, Passage)> { db.passages.all().to_list() }

pub type PassageAction = read | update | retitle | remove

// Returns why `user` may not do `action`, or none if they may. The page is sent these answers, so
// it offers only what the server would allow.
pub fn passage_refusal(
  db: State,
  user: User,
  id: Str,
  saved: Passage,
  action: PassageAction,
) -> Str? {
  match action {
    :read => none
    _ if saved.author_id != user.id and not is_moderator(user) => "That isn't your passage."
    :retitle if not is_moderator(user) and db.corrections.count_by(it => it.passage, id) > 0 =>
      "This passage has corrections, so only a moderator can change its song, artist or section."
    :remove if db.corrections.count_by(it => it.passage, id) > 0 =>
      "This passage has corrections, so it has to stay."
    else => none
  }
}

pub fn passage(db: State, user: User, id: Str, action: PassageAction) -> Passage {
  saved = db.passages.get(id)
    else fail calls.not_found("That passage isn't here. It may have been removed.")
  if passage_refusal(db, user, id, saved, action) is some(reason) { fail calls.forbidden(reason) }
  saved
}

// ## Corrections

pub type CorrectionAction = read | vote | withdraw | remove | close

pub fn correction_refusal(user: User, saved: Correction, action: CorrectionAction) -> Str? {
  // Everyone but the author may vote while it's open, and only a moderator may close or remove it.
  spec is_open = saved.closing is none
  claim if action is :vote {
    (result is none) == (is_open and saved.proposal.author_id != user.id)
  }

  claim if action is :close | :remove {
    (result is none) == (is_open and user.role >= Role.moderator.rank())
  }

  is_author = saved.proposal.author_id == user.id
  match action {
    :read => none
    :close if not is_moderator(user) => "Only a moderator can close a vote."
    :remove if not is_moderator(user) => "Only a moderator can remove a correction."
    _ if not saved.is_open() => "This vote has closed, and a closed vote never changes."
    :vote if is_author => "You can't vote on your own correction."
    :withdraw if not is_author and not is_moderator(user) => "That isn't your correction."
    :withdraw if not saved.votes.is_empty() => "People have voted on this, so it has to stay."
    else => none
  }
}

// The page offers only one way to take a correction away, which for its author is to withdraw it
// while they can.
pub fn way_to_delete(user: User, saved: Correction) -> CorrectionAction? {
  if saved.proposal.author_id == user.id and correction_refusal(user, saved, :withdraw) is none {
    return :withdraw
  }

  if correction_refusal(user, saved, :remove) is none { :remove } else { none }
}

pub fn correction(db: State, user: User, id: Str, action: CorrectionAction) -> Correction {
  saved = db.corrections.get(id)
    else fail calls.not_found("That correction isn't here. It may have been withdrawn or removed.")
  if correction_refusal(user, saved, action) is some(reason) { fail calls.forbidden(reason) }
  saved
}

// The newest comes first, and each has its id.
pub fn corrections_to(db: State, _reader: User, passage_id: Str) -> List<(Text, Correction)> {
  claim every (id, saved) in result {
    db.corrections.row(id) == saved and saved.proposal.passage_id == passage_id
  }

  claim every id: Text {
    if db.corrections.row(id) is some(saved) and saved.proposal.passage_id == passage_id {
      result.has((id, saved))
    }
  }

  db.corrections.all_with_key(it => it.passage, passage_id).reversed().to_list()
}

// Anyone can propose any number of corrections, so a screen gets them a page at a time. The first
// page's cursor is "".
pub type CorrectionsPage = store.Page<(Text, Correction)>

const page_size = 24

// The newest comes first.
pub fn open_corrections(
  db: State,
  _reader: User,
  cursor: Str,
  is_wanted: fn(Str, Correction) -> Bool,
) -> CorrectionsPage {
  db.corrections.all_by(it => it.open_since).reversed().page(cursor, page_size, (id, saved) => {
    if is_wanted(id, saved) { some((copy id, copy saved)) } else { none }
  })
}

pub fn count_open(db: State, _reader: User, is_wanted: fn(Str, Correction) -> Bool) -> Int {
  var count = 0
  for row in db.corrections.all_by(it => it.open_since) {
    if is_wanted(row.key(), row.value()) { count += 1 }
  }

  count
}

// The latest to close comes first.
pub fn closed_corrections(db: State, _reader: User, cursor: Str) -> CorrectionsPage {
  latest_first = db.corrections.all_by(it => it.closed_at).reversed()
  latest_first.page(cursor, page_size, (id, saved) => some((copy id, copy saved)))
}

// The newest comes first.
pub fn passage_corrections(
  db: State,
  _reader: User,
  passage_id: Str,
  cursor: Str,
  are_open: Bool,
) -> CorrectionsPage {
  newest_first = db.corrections.all_with_key(it => it.passage, passage_id).reversed()
  newest_first.page(cursor, page_size, (id, saved) => {
    if saved.is_open() == are_open { some((copy id, copy saved)) } else { none }
  })
}

pub fn closed_votes_of(db: State, _reader: User, voter_id: Str) -> List<(Text, Correction)> {
  db.corrections.all_with_key(it => it.closed_voter, voter_id).to_list()
}

// ## Comments

// The oldest comes first, and each has its key.
pub fn comments_on(db: State, _reader: User, correction_id: Str) -> List<((Text, Text), Comment)> {
  db.comments.all().under(correction_id).to_list()
}

pub fn may_remove_comment(user: User, saved: Comment) -> Bool {
  saved.author_id == user.id or is_moderator(user)
}

pub fn comment_to_remove(db: State, user: User, correction_id: Str, id: Str) -> Comment {
  saved =
    db.comments.get((correction_id, id)) else fail calls.not_found("That comment has been removed.")
  if not may_remove_comment(user, saved) { fail calls.forbidden("That isn't your comment.") }
  saved
}

// ## Pairs

// The two ids may come in either order.
pub fn record(db: State, _reader: User, one_id: Str, other_id: Str) -> Record {
  db.records.get((one_id, other_id))
    else db.records.get((other_id, one_id))
    else fail calls.not_found("Those two haven't shared a closed vote.")
}

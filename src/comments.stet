// The argument over a correction.
import server/backend { Tx, User }
import ../share/voting { Side }
import ./access
import ./account
import ./rows { Comment }
import ./state { State }
import ./verdicts

pub type CommentText = rows.CommentText

// `side` is how its author's vote stands now.
pub data ShownComment {
  key id: Text,
  author: Text,
  side: Side?,
  is_set_aside: Bool,
  text: Text,
  posted_at: Moment,
  may_remove: Bool,
}

export query list(user: User, db: State, correction_id: Text) -> List<ShownComment> {
  correction = access.correction(db, user, correction_id, :read)
  set_aside = verdicts.set_aside_in(db, correction)
  access.comments_on(db, user, correction_id).map((((_, id), saved)) => ShownComment {
    id,
    author: account.name_of(db, saved.author_id),
    side: correction.votes.get(saved.author_id),
    is_set_aside: set_aside.has(saved.author_id),
    text: saved.text,
    posted_at: saved.posted_at,
    may_remove: access.may_remove_comment(user, saved),
  })
}

export mutation add(
  user: User,
  edit db: State,
  edit tx: Tx,
  correction_id: Text,
  text: CommentText,
) {
  claim succeeds
    == ((old db).corrections.row(correction_id) is not none
      and access.may_add(old db, user, :comment, (old tx).now))
  claim if succeeds {
    any id: Text {
      (old db).comments.row((correction_id, id)) is none
        and db.comments.row((correction_id, id))?.text == text
    }
  }

  _ = access.correction(db, user, correction_id, :read)
  access.check_may_add(db, user, :comment, tx.now)
  comment = Comment { text, author_id: user.id, posted_at: tx.now }
  db.comments.insert((correction_id, tx.new_id()), comment)
}

// A comment is never edited, so there's no stale screen to check for.
export mutation remove(user: User, edit db: State, correction_id: Text, id: Text) {
  _ = access.comment_to_remove(db, user, correction_id, id)
  db.comments.remove((correction_id, id))
}

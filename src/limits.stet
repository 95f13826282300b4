// How much one contributor may add in a day. The rows themselves are counted, so what has been
// removed or withdrawn doesn't count.
import ./state { State }

pub table Addition | plural: Str   | most: Int {
  passage          | "passages"    | 50
  correction       | "corrections" | 50
  comment          | "comments"    | 200
}

// Returns how many they've added in the 24 hours before `now`.
pub fn added_lately(db: State, addition: Addition, author_id: Text, now: Moment) -> Int {
  since = (author_id, now - 24h)
  match addition {
    :passage => db.passages.all_by(it => it.added).under(author_id).after(since).count()
    :correction => db.corrections.all_by(it => it.added).under(author_id).after(since).count()
    :comment => db.comments.all_by(it => it.added).under(author_id).after(since).count()
  }
}

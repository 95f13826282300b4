// How one row may change, for `State.rules`. `was` is none for a row that's being added, and `now`
// is none for one that's being removed.
import ../share/voting { Votes }
import ./rows { Correction }

pub fn keeps_proposal(was: Correction?, now: Correction?, user_id: Str) -> Bool {
  saved = now else return true
  earlier = was else return saved.proposal.author_id == user_id
  saved.proposal == earlier.proposal
}

pub fn keeps_others_votes(was: Correction?, now: Correction?, user_id: Str) -> Bool {
  (earlier, later) = (was?.votes else Votes(), now?.votes else Votes())
  earlier.all((id, side) => id == user_id or later.get(id) == side)
    and later.all((id, _) => id == user_id or earlier.has(id))
}

// The library of passages.
import calls { Edit, Seen }
import fields
import server/backend { Tx, User }
import ../share/edition { Edition }
import ../share/tab { Tab }
import ./access
import ./account { Contributor }
import ./rows { Passage }
import ./state { State }

pub type Details = rows.Details
pub type Tempo = rows.Tempo

pub data ListedPassage {
  key id: Text,
  song: Text,
  artist: Text,
  section: Text,
  tuning: Text,
  open_votes: Int,
}

pub ListedPassage is fields.Fields

export query list(user: User, db: State) -> List<ListedPassage> {
  access.passages(db, user).map(((id, passage)) => ListedPassage {
    id,
    song: passage.details.song,
    artist: passage.details.artist,
    section: passage.details.section,
    tuning: passage.edition.tab.setup.tuning.label,
    open_votes: db.corrections.count_by(it => it.open_passage, id),
  })
}

pub data PassagePage {
  key id: Text,
  details: Details,
  edition: Edition,
  author: Contributor,
  added_at: Moment,
  may_edit: Bool,
  may_retitle: Bool,
  may_remove: Bool,
}

export query get(user: User, db: State, id: Text) -> PassagePage {
  saved = access.passage(db, user, id, :read)
  PassagePage {
    id,
    details: saved.details,
    edition: saved.edition,
    author: account.contributor(db, saved.author_id),
    added_at: saved.added_at,
    may_edit: access.passage_refusal(db, user, id, saved, :update) is none,
    may_retitle: access.passage_refusal(db, user, id, saved, :retitle) is none,
    may_remove: access.passage_refusal(db, user, id, saved, :remove) is none,
  }
}

// Returns the tab as it was at the upgrade that let bars move, or as it was added if that's later.
// This is only here for site/src/earlier_draft.stet, which needs the tab that a draft began on.
export query first_tab(user: User, db: State, id: Text) -> Tab {
  current = access.passage(db, user, id, :read).edition
  if current.is_first() { return current.tab }

  // Every vote from before the upgrade shows a first edition too, so it's the latest that counts.
  replaced = access.corrections_to(db, user, id).filter_map(((_, saved)) => {
    closing = try saved.closing
    before = saved.shown(current).before
    if closing.outcome != :accepted or not before.is_first() { return none }
    (closing.closed_at, copy before.tab)
  })

  replaced.max_by(it => it.0)?.1 else panic("only an accepted correction makes a new edition")
}

// Returns the new passage's id.
export mutation add(user: User, edit db: State, edit tx: Tx, tab: Tab, details: Details) -> Text {
  claim succeeds == (not tab.is_silent() and access.may_add(old db, user, :passage, (old tx).now))
  claim if succeeds {
    db.passages.row(result) is some(saved) and saved.edition.tab == tab and saved.details == details
  }

  if tab.is_silent() { fail calls.invalid("Write at least one note in the tab.") }
  access.check_may_add(db, user, :passage, tx.now)

  id = tx.new_id()
  db.passages.insert(id, Passage {
    details,
    edition: Edition.first(tab),
    author_id: user.id,
    added_at: tx.now,
  })

  id
}

export mutation update(user: User, edit db: State, id: Text, change: Edit<Details>) -> Details {
  saved = access.passage(db, user, id, :update)
  details = change.over(saved.details)
  if not details.has_titles_of(saved.details) { _ = access.passage(db, user, id, :retitle) }
  db.passages.put(id, Passage { ..saved, details })
  details
}

export mutation remove(user: User, edit db: State, id: Text, seen: Seen<Details>) {
  seen.check_unchanged(access.passage(db, user, id, :remove).details)
  db.passages.remove(id)
}

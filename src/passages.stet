// The library of passages.
import calls
import fields
import server/backend { Tx, User }
import ../share/tab { Tab }
import ./access
import ./account { Contributor }
import ./rows { Passage }
import ./state { State }

pub type Details = rows.Details
pub type Tempo = rows.Tempo

pub data ListedPassage { key id: Text, song: Text, artist: Text, section: Text, tuning: Text }

pub ListedPassage is fields.Fields

export query list(user: User, db: State) -> List<ListedPassage> {
  access.passages(db, user).map(((id, passage)) => ListedPassage {
    id,
    song: passage.details.song,
    artist: passage.details.artist,
    section: passage.details.section,
    tuning: passage.tab.setup.tuning.label,
  })
}

pub data PassagePage {
  key id: Text,
  details: Details,
  tab: Tab,
  author: Contributor,
  added_at: Moment,
}

export query get(user: User, db: State, id: Text) -> PassagePage {
  saved = access.passage(db, user, id)
  PassagePage {
    id,
    details: saved.details,
    tab: saved.tab,
    author: account.contributor(db, saved.author_id),
    added_at: saved.added_at,
  }
}

// Returns the new passage's id.
export mutation add(user: User, edit db: State, edit tx: Tx, tab: Tab, details: Details) -> Text {
  if tab.is_silent() { fail calls.invalid("Write at least one note in the tab.") }

  id = tx.new_id()
  db.passages.insert(id, Passage { details, tab, author_id: user.id, added_at: tx.now })
  id
}

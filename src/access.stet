// Who may do what. Queries and mutations get their rows from these functions, and don't test the
// user themselves.
import server/backend { User }
import ./rows { Passage }
import ./state { State }

// Anyone who has signed in may read every passage. Each comes with its id.
pub fn passages(db: State, _reader: User) -> List<(Text, Passage)> { db.passages.all().to_list() }

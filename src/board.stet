// Lists of corrections.
import server/backend { User }
import ../share/comparison { Excerpt }
import ../share/voting { Pair }
import ./access { CorrectionsPage }
import ./records
import ./rows { Correction }
import ./state { State }
import ./summaries { Summary }
import ./verdicts

pub data Card {
  summary: Summary,
  excerpt: Excerpt,
  other_changes: List<Text>,
  could_i_bridge: Bool,
}

// `next` is the cursor for the following page, if there is one.
pub data CardPage { cards: List<Card>, next: Text? }

pub type Shelf = open | waiting | ready | closed

// The counts are of whole shelves, and not just of this page.
pub data Board {
  page: CardPage,
  open_count: Int,
  waiting_count: Int,
  ready_count: Int,
  rivalry_count: Int,
}

export query get(user: User, db: State, shelf: Shelf, cursor: Text?) -> Board {
  rivals = records.rivals(db)
  page = if shelf == :closed {
    access.closed_corrections(db, user, cursor else "")
  } else {
    access.open_corrections(db, user, cursor else "", (id, saved) => {
      shelf.holds(db, user, id, saved, rivals)
    })
  }

  Board {
    page: cards_for(db, user, page, rivals),
    open_count: Shelf.open.count(db, user, rivals),
    waiting_count: Shelf.waiting.count(db, user, rivals),
    ready_count: Shelf.ready.count(db, user, rivals),
    rivalry_count: rivals.size,
  }
}

fn Shelf.count(self, db: State, user: User, rivals: [Pair]) -> Int {
  access.count_open(db, user, (id, saved) => @holds(db, user, id, saved, rivals))
}

fn Shelf.holds(self, db: State, user: User, id: Str, saved: Correction, rivals: [Pair]) -> Bool {
  match self {
    :open => saved.is_open()
    :waiting => summaries.awaits_vote(db, user, saved)
    :ready => saved.is_open() and is_ready(db, id, saved, rivals)
    :closed => not saved.is_open()
  }
}

// A site can have very many rivals, so they're only gone through if there's a majority.
fn is_ready(db: State, id: Str, saved: Correction, rivals: [Pair]) -> Bool {
  verdicts.standing_of(db, saved, []).has_majority()
    and verdicts.verdict_on(db, id, saved, rivals).outcome == :accepted
}

pub data PassageVotes { open: CardPage, closed: CardPage }

export query for_passage(
  user: User,
  db: State,
  passage_id: Text,
  open_cursor: Text?,
  closed_cursor: Text?,
) -> PassageVotes {
  rivals = records.rivals(db)
  open = access.passage_corrections(db, user, passage_id, open_cursor else "", are_open: true)
  closed = access.passage_corrections(db, user, passage_id, closed_cursor else "", are_open: false)
  PassageVotes {
    open: cards_for(db, user, open, rivals),
    closed: cards_for(db, user, closed, rivals),
  }
}

fn cards_for(db: State, user: User, page: CorrectionsPage, rivals: [Pair]) -> CardPage {
  my_rivals = rivals.filter(pair => pair.has(user.id))
  cards = page.items.map(((id, saved)) => {
    summary = summaries.summarize(db, user, id, saved, rivals)
    shown = saved.shown(verdicts.passage_of(db, saved).edition)
    could_i_bridge = summary.awaits_my_vote
      and summary.bridge is none
      and voting.could_bridge(saved.votes, my_rivals, saved.proposal.author_id).has(user.id)
    Card {
      summary,
      excerpt: comparison.glimpse(shown),
      other_changes: comparison.other_changes(shown),
      could_i_bridge,
    }
  })

  CardPage { cards, next: page.next }
}

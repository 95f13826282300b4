// Lists of corrections.
import server/backend { User }
import ../share/revision { Revision }
import ../share/voting
import ./access
import ./records
import ./rows { Correction }
import ./state { State }
import ./summaries { Summary }

// `excerpt` is the first bar that the correction changes, whose index is `bar`.
pub data Card { summary: Summary, excerpt: Revision, bar: Int, could_i_bridge: Bool }

pub data OpenVotes { cards: List<Card>, rivalry_count: Int }

// `next` is the cursor for the following page, if there is one.
pub data ClosedVotes { cards: List<Card>, next: Text? }

export query open(user: User, db: State) -> OpenVotes {
  OpenVotes {
    cards: cards_for(db, user, access.open_corrections(db, user)),
    rivalry_count: records.rivals(db).size,
  }
}

export query closed(user: User, db: State, cursor: Text?) -> ClosedVotes {
  page = access.closed_corrections(db, user, cursor else "")
  ClosedVotes { cards: cards_for(db, user, page.items), next: page.next }
}

export query for_passage(user: User, db: State, passage_id: Text) -> List<Card> {
  cards_for(db, user, access.corrections_to(db, user, passage_id))
}

fn cards_for(db: State, user: User, corrections: [(Text, Correction)]) -> List<Card> {
  rivals = records.rivals(db)
  my_rivals = rivals.filter(pair => pair.has(user.id))
  corrections.map(((id, saved)) => {
    summary = summaries.summarize(db, user, id, saved, rivals)
    (bar, excerpt) = saved.proposal.revision.excerpt()
    could_i_bridge = summary.awaits_my_vote
      and summary.bridge is none
      and voting.could_bridge(saved.votes, my_rivals, saved.proposal.author_id).has(user.id)
    Card { summary, excerpt, bar, could_i_bridge }
  })
}

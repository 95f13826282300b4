// Saved data as the release before bars could move left it.
import server/rules
import server/saved_state
import server/store
import ../../share/tab { riff }
import ../../share/voting { Votes, votes_of }
import ../rows { Closing, PassageV1, ProposalV1, RevisionV1 }
import ../state
import ./library { details_of }

data EarlierCorrection { proposal: ProposalV1, votes: Votes, closing: Closing? = none }

type EarlierState {
  passages: store.Table<Text, PassageV1> = store.Table(),
  corrections: store.Table<Text, EarlierCorrection> = store.Table(),
}

EarlierState is store.Tables

EarlierState is saved_state.Stored {
  keeps_members = true
  keeps_jobs = true

  fn rules(_before: EarlierState, _after: EarlierState, edit _tx: saved_state.Tx) {}
}

fn earlier_correction(frets: [Int], closing: Closing? = none) -> EarlierCorrection {
  proposal = ProposalV1 {
    passage_id: "tide",
    revision: RevisionV1 { before: riff([5, 5, 3]), after: riff(frets) },
    title: "A fix",
    reason: "",
    author_id: "a",
    proposed_at: Moment.epoch(),
  }

  EarlierCorrection { proposal, votes: votes_of("b"), closing }
}

// The passage "tide" was 5 5 3 until the correction "seven". Two more are open, and one is
// overtaken.
pub fn save_before_bars_moved() {
  database = saved_state.Database<EarlierState>.new()
  standing = voting.judge(votes_of("b"), [])
  closing = Closing { outcome: :accepted, standing, moderator_id: "c", closed_at: Moment.epoch() }
  with saved_state.Store = database.open(state.store_options) {
    database.change(rules.no_caller(), (db, _) => {
      db.passages.insert("tide", PassageV1 {
        details: details_of("Low Tide"),
        tab: riff([5, 5, 7]),
        author_id: "a",
        added_at: Moment.epoch(),
        last_accepted: "seven",
      })

      db.corrections.insert("seven", earlier_correction([5, 5, 7], closing))
      db.corrections.insert("six", earlier_correction([5, 6, 3]))
      db.corrections.insert("four", earlier_correction([5, 5, 4]))
    })
  }
}

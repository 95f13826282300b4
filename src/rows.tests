import server/rules
import server/saved_state
import server/scenarios
import ../share/tab { riff }
import ../share/voting { votes_of }
import ./account { joined, signed_in }
import ./corrections { put_forward }
import ./main { play_after_upgrade }
import ./passages { details_of }
import ./state
import ./verdicts { Verdict, accept, settle }

data EarlierCorrection { proposal: ProposalV1, votes: Votes, closing: Closing? = none }

type EarlierState {
  passages: store.Table<Text, PassageV1> = store.Table(),
  corrections: store.Table<Text, EarlierCorrection> = store.Table(),
}

EarlierState is store.Tables

EarlierState is saved_state.Stored {
  keeps_members = true
  keeps_jobs = true

  fn rules(_before: EarlierState, _after: EarlierState, edit _tx: saved_state.Tx) {}
}

fn earlier_correction(frets: [Int], closing: Closing? = none) -> EarlierCorrection {
  proposal = ProposalV1 {
    passage_id: "tide",
    revision: RevisionV1 { before: riff([5, 5, 3]), after: riff(frets) },
    title: "A fix",
    reason: "",
    author_id: "a",
    proposed_at: Moment.epoch(),
  }

  EarlierCorrection { proposal, votes: votes_of("b"), closing }
}

// The passage "tide" was 5 5 3 until the correction "seven". Two more are open, and one is
// overtaken.
pub fn save_before_bars_moved() {
  database = saved_state.Database<EarlierState>.new()
  standing = voting.judge(votes_of("b"), [])
  closing = Closing { outcome: :accepted, standing, moderator_id: "c", closed_at: Moment.epoch() }
  with saved_state.Store = database.open(state.store_options) {
    database.change(rules.no_caller(), (db, _) => {
      db.passages.insert("tide", PassageV1 {
        details: details_of("Low Tide"),
        tab: riff([5, 5, 7]),
        author_id: "a",
        added_at: Moment.epoch(),
        last_accepted: "seven",
      })

      db.corrections.insert("seven", earlier_correction([5, 5, 7], closing))
      db.corrections.insert("six", earlier_correction([5, 6, 3]))
      db.corrections.insert("four", earlier_correction([5, 5, 4]))
    })
  }
}

test "votes from before bars could move keep their standing, and then follow their bars"
    with scenarios {
  play_after_upgrade(() => {
    (admin, ann) = (signed_in("admin"), joined("ann"))
    pages = ["seven", "six", "four"].map(id => ann.send(Server.corrections.get(id)))
    expect pages.map(page => copy page.revision.before.tab)
      == [riff([5, 5, 3]), riff([5, 5, 7]), riff([5, 5, 3])]
    expect pages.map(page => copy page.revision.after)
      == [riff([5, 5, 7]), riff([5, 6, 7]), riff([5, 5, 4])]
    expect pages.map(page => page.summary.closed is none) == [false, true, true]
    for page in pages {
      id = page.summary.id
      outcome: Outcome = if id == "four" { :overtaken } else { :accepted }
      expect page.summary.verdict == Verdict { id, outcome, supporters: 1, opponents: 0 }
    }

    _ = accept(admin, put_forward(ann, "tide", "+5 = = ="))
    expect accept(admin, "six") == riff([5, 5, 6, 7])
    expect ann.send(Server.corrections.get("seven")) == pages[0]
  })
}

test "a passage's tab at the upgrade is still known after it has been corrected" with scenarios {
  play_after_upgrade(() => {
    (admin, ann) = (signed_in("admin"), joined("ann"))
    first_tab = Server.passages.first_tab("tide")
    expect ann.send(first_tab) == riff([5, 5, 7])
    expect accept(admin, "six") == riff([5, 6, 7])
    expect ann.send(first_tab) == riff([5, 5, 7])

    // This closes later, and shows a tab from before the upgrade.
    expect settle(admin, "four") == :overtaken
    expect accept(admin, put_forward(ann, "tide", "+1 = = -")) == riff([1, 5, 6])
    expect ann.send(first_tab) == riff([5, 5, 7])
  })
}

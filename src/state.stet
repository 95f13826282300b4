// What the server saves, and the rules that it follows. Rows are held in memory, and each change is
// synced to a log on disk before the reply is sent.
import server/members
import server/saved_state
import server/store
import ./roles { Role }
import ./rows { Correction, Passage, UserName }
import ./rules

// Every contributor may see all of these rows, so none is private. Email addresses and passwords
// are kept apart, with the accounts.
pub type State {
  // By user id. Show these to others, and not email addresses.
  pub names: store.Table<Text, UserName> = store.Table(),
  pub passages: store.Table<Text, Passage> = store.Table(),
  pub corrections: store.Table<Text, Correction, store.InMemory, CorrectionIndexes> = store.Table(),
}

pub State is store.Tables

pub data CorrectionIndexes { passage: store.Index<Text> }

pub CorrectionIndexes is store.Indexes<Text, Correction> {
  fn add_keys(edit self, _id: Text, correction: Correction) {
    @passage.add(correction.proposal.passage_id)
  }
}

pub const database = saved_state.Database<State>.new()

// Users sign in with an email address that they've shown is theirs. Their session is in a cookie.
pub const store_options: saved_state.Options = saved_state.Options {
  members: members.Options {
    token_transport: :cookie,
    names: :confirmed_emails,
    // This lets one admin remove another who has left.
    top_role: Role.admin.rank(),
  },
}

pub State is saved_state.Stored {
  keeps_members = true
  keeps_jobs = true
  staff_role = Role.moderator.rank()  // The lowest rank for an export that takes `Staff`.

  // This runs after every change, whichever mutation, job or sign-up made it. If a rule is broken,
  // nothing is saved.
  fn rules(before: State, after: State, edit tx: saved_state.Tx) {
    // A new table won't compile until it's listed here.
    State { names, passages, corrections } = after

    only_own_name = names.all_changes(before.names, (member_id, _, _) => member_id == tx.user_id)
    tx.guard_rule(
      "only a moderator can set someone else's name",
      only_own_name or tx.role >= Role.moderator.rank(),
    )

    is_author = passages.all_new_values(before.passages, it => it.author_id, id => id == tx.user_id)
    tx.guard_rule("nobody adds a passage in someone else's name", is_author)

    only_own_proposals = corrections.all_changes(before.corrections, (_, was, now) => {
      rules.keeps_proposal(was, now, tx.user_id)
    })

    kept_proposals =
      tx.keeps_rule("a correction is its author's, and is never reworded", only_own_proposals)
    proved require kept_proposals

    only_own_votes = corrections.all_changes(before.corrections, (_, was, now) => {
      rules.keeps_others_votes(was, now, tx.user_id)
    })

    kept_votes = tx.keeps_rule("only a voter can cast or change their vote", only_own_votes)
    proved require kept_votes
  }
}

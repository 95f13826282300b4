// What the server saves, and the rules that it follows. Rows are held in memory, and each change is
// synced to a log on disk before the reply is sent.
import server/members
import server/saved_state
import server/store
import ../share/voting { Record }
import ./history
import ./roles { Role }
import ./rows { Comment, Correction, Passage, UserName }
import ./rules

// Every contributor may see all of these rows, so none is private. Email addresses and passwords
// are kept apart, with the accounts.
pub type State {
  // By user id. Show these to others, and not email addresses.
  pub names: store.Table<Text, UserName> = store.Table(),
  pub passages: store.Table<Text, Passage, store.InMemory, PassageIndexes> = store.Table(),
  pub corrections: store.Table<Text, Correction, store.InMemory, CorrectionIndexes> = store.Table(),

  // Under the correction's id.
  pub comments: store.Table<(Text, Text), Comment, store.InMemory, CommentIndexes> = store.Table(),

  // Running totals of the closed votes, by two people's ids with the lesser first.
  pub records: Records = store.Table(),

  // The ids of the disabled accounts. The accounts themselves say so too, but a query can't read
  // those along with these tables.
  pub disabled: store.Table<Text, ()> = store.Table(),
}

pub State is store.Tables

// Here and below, `added` has a row's author and when they added it.
pub data PassageIndexes { added: store.Index<(Text, Moment)> }

pub PassageIndexes is store.Indexes<Text, Passage> {
  fn add_keys(edit self, _id: Text, passage: Passage) {
    @added.add((passage.author_id, passage.added_at))
  }
}

pub data CommentIndexes { added: store.Index<(Text, Moment)> }

pub CommentIndexes is store.Indexes<(Text, Text), Comment> {
  fn add_keys(edit self, _ids: (Text, Text), comment: Comment) {
    @added.add((comment.author_id, comment.posted_at))
  }
}

pub data CorrectionIndexes {
  added: store.Index<(Text, Moment)>,
  passage: store.Index<Text>,
  open_passage: store.Index<Text>,
  open_since: store.Index<Moment>,
  closed_at: store.Index<Moment>,
  closed_voter: store.Index<Text>,
}

pub CorrectionIndexes is store.Indexes<Text, Correction> {
  fn add_keys(edit self, _id: Text, correction: Correction) {
    claim every id: Text {
      @passage.has(id) == ((old @passage).has(id) or id == correction.proposal.passage_id)
    }

    @added.add((correction.proposal.author_id, correction.proposal.proposed_at))
    @passage.add(correction.proposal.passage_id)
    match correction.closing {
      some(closing) => {
        @closed_at.add(closing.closed_at)
        for voter_id, _ in correction.votes { @closed_voter.add(voter_id) }
      }
      none => {
        @open_passage.add(correction.proposal.passage_id)
        @open_since.add(correction.proposal.proposed_at)
      }
    }
  }
}

pub type Records = store.Table<(Text, Text), Record, store.InMemory, RecordIndexes>

// The pairs who are rivals all have the key `rivalry`, and the rest have none.
pub data RecordIndexes { rivals: store.Index<Int> }

pub const rivalry = 1

pub RecordIndexes is store.Indexes<(Text, Text), Record> {
  fn add_keys(edit self, _ids: (Text, Text), record: Record) {
    if record.is_rivalry() { @rivals.add(rivalry) }
  }
}

pub const database = saved_state.Database<State>.new()

// Users sign in with an email address that they've shown is theirs. Their session is in a cookie.
pub const store_options: saved_state.Options = saved_state.Options {
  members: members.Options {
    token_transport: :cookie,
    names: :confirmed_emails,
    // This lets one admin remove another who has left.
    top_role: Role.admin.rank(),
  },
}

pub State is saved_state.Stored {
  keeps_members = true
  keeps_jobs = true
  staff_role = Role.moderator.rank()  // The lowest rank for an export that takes `Staff`.

  // This runs after every change, whichever mutation, job or sign-up made it. If a rule is broken,
  // nothing is saved.
  fn rules(before: State, after: State, edit tx: saved_state.Tx) {
    // A new table won't compile until it's listed here, as a reminder to give it rules.
    State { names: _, passages: _, corrections: _, comments: _, records: _, disabled: _ } = after

    rules.for_people(before, after, edit tx)
    rules.for_passages(before, after, edit tx)
    rules.for_corrections(before, after, edit tx)
    rules.for_votes(before, after, edit tx)
    rules.for_tabs(before, after, edit tx)
    rules.for_comments(before, after, edit tx)
    rules.for_daily_limits(before, after, edit tx)

    // The running totals are what the closed votes add up to. Only a test can skip a proof.
    if not tx.skips_proof {
      proved require if history.matches_records(before) { history.matches_records(after) }
    }
  }

  // A release also tests these on the rows that it starts with.
  fn invariants(before: State, after: State, edit checks: saved_state.Checks) {
    State { passages, corrections, comments, .. } = after

    // This isn't a `where` on Correction. A mutation that broke one would panic and save nothing,
    // so the proof would pass with the mistake still there.
    no_own_votes = corrections.all_new_values(
      before.corrections,
      it => it.votes.has(it.proposal.author_id),
      has_own_vote => not has_own_vote,
    )
    kept_own_votes = checks.keeps_rule("nobody votes on their own correction", no_own_votes)
    proved require kept_own_votes

    has_passage = corrections.all_new_values(
      before.corrections,
      it => it.proposal.passage_id,
      id => passages.has(id),
    )
    keeps_passage = passages.all_changes(before.passages, (id, _, now) => {
      now is not none or corrections.count_by(it => it.passage, id) == 0
    })

    kept_passage = checks.keeps_rule("a correction's passage exists", has_passage and keeps_passage)
    proved require kept_passage

    has_correction = comments.all_changes(before.comments, ((id, _), _, now) => {
      now is none or corrections.has(id)
    })

    keeps_correction = corrections.all_changes(before.corrections, (id, _, now) => {
      now is not none or comments.keys_in(:under(id)).is_empty()
    })

    kept_correction =
      checks.keeps_rule("a comment's correction exists", has_correction and keeps_correction)
    proved require kept_correction
  }
}

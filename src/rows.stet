// The rows that the server saves. A form shows the message that follows each `where`.
import server/store
import ../share/edition { Edition }
import ../share/revision { Revision }
import ../share/tab { Tab }
import ../share/voting { Outcome, Standing, Votes }

pub type UserName = Text
  where not it.is_blank() and it.char_count() <= 100, "Enter a name of up to 100 characters."

pub type Title = Text
  where not it.is_blank() and it.char_count() <= 100, "Fill this in, with up to 100 characters."

pub type Reason = Text where it.char_count() <= 2_000, "Keep this to 2,000 characters."

pub type CommentText = Text
  where not it.is_blank() and it.char_count() <= 2_000, "Write a comment of up to 2,000 characters."

pub type Tempo = Int where 30 <= it <= 240, "Choose a tempo from 30 to 240."

// All of a passage that can be changed without a vote.
pub data Details { song: Title, artist: Title, section: Title, tempo: Tempo }

pub fn Details.has_titles_of(self, other: Details) -> Bool {
  claim result == (Details { ..self, tempo: other.tempo } == other)

  @song == other.song and @artist == other.artist and @section == other.section
}

pub data Passage {
  details: Details,
  edition: Edition,
  author_id: Text,
  added_at: Moment,
  last_accepted: Text? = none,  // the id of the correction that last changed the tab
}

pub Passage is store.Row {
  version = 2

  fn upgrade(take old: PassageV1) -> Passage {
    Passage {
      details: old.details,
      edition: Edition.first(old.tab),
      author_id: old.author_id,
      added_at: old.added_at,
      last_accepted: old.last_accepted,
    }
  }
}

// What people vote on.
pub data Proposal {
  passage_id: Text,
  revision: Revision,
  title: Title,
  reason: Reason,
  author_id: Text,
  proposed_at: Moment,
}

pub Proposal is store.Row {
  version = 2

  fn upgrade(take old: ProposalV1) -> Proposal {
    Proposal {
      passage_id: old.passage_id,
      revision: Revision.in_place(Edition.first(old.revision.before), old.revision.after),
      title: old.title,
      reason: old.reason,
      author_id: old.author_id,
      proposed_at: old.proposed_at,
    }
  }
}

// The standing is saved, since rivalries go on changing and a closed vote doesn't. So are the ids
// of the voters who were disabled at the time.
pub data Closing {
  outcome: Outcome,
  standing: Standing,
  moderator_id: Text,
  closed_at: Moment,
  set_aside: Set<Text> = Set(),
  shown: Revision? = none,  // as it was last shown, unless that's just as it was proposed
}

pub data Correction { proposal: Proposal, votes: Votes = Map(), closing: Closing? = none }

pub fn Correction.is_open(self) -> Bool { @closing is none }

// An open correction is shown against today's tab, so that its other bars and their numbers are up
// to date. One that's overtaken can only be shown as it was proposed.
pub fn Correction.shown(self, current: Edition) -> Revision {
  if @closing is some(closing) { return closing.shown else @proposal.revision }
  @proposal.revision.moved_to(current) else @proposal.revision
}

pub data Comment { text: CommentText, author_id: Text, posted_at: Moment }

// ## Rows from before bars could move

// No bar had moved then, so each one's index serves as its id.
pub data PassageV1 {
  details: Details,
  tab: Tab,
  author_id: Text,
  added_at: Moment,
  last_accepted: Text? = none,
}

pub data ProposalV1 {
  passage_id: Text,
  revision: RevisionV1,
  title: Title,
  reason: Reason,
  author_id: Text,
  proposed_at: Moment,
}

pub data RevisionV1 { before: Tab, after: Tab }
  where before.setup == after.setup
    and before.bars.size == after.bars.size
    and before.bars != after.bars

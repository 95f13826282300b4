// Rows for a test that builds a State itself, with no server.
import ../../share/edition { Edition }
import ../../share/revision { revision_of }
import ../../share/tab { riff }
import ../../share/voting { votes_of }
import ../rows { Comment, Correction, Passage, Proposal }
import ./library { details_of }

pub fn passage_by(author_id: Str) -> Passage {
  Passage {
    details: details_of("Low Tide"),
    edition: Edition.first(riff([1, 2])),
    author_id,
    added_at: Moment.epoch(),
  }
}

// Changes the first bar of the passage "tide". Each letter is a voter's id.
pub fn correction_by(author_id: Str, supporters: Str = "", opponents: Str = "") -> Correction {
  proposal = Proposal {
    passage_id: "tide",
    revision: revision_of([1, 2], [7, 2]),
    title: "It's a 7",
    reason: "",
    author_id,
    proposed_at: Moment.epoch(),
  }

  Correction { proposal, votes: votes_of(supporters, opponents) }
}

pub fn comment_by(author_id: Str, text: Str = "I hear it too.") -> Comment {
  Comment { text, author_id, posted_at: Moment.epoch() }
}

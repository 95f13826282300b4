// What's shown of a correction wherever it appears.
import server/backend { User }
import ../share/revision { Obstacle }
import ../share/voting { Pair, Record, Side, Standing }
import ./access
import ./account { Contributor }
import ./rows { Correction }
import ./state { State }
import ./verdicts { Verdict }

pub data NamedPair { first: Contributor, second: Contributor, record: Record }

pub data Closed { moderator: Text, at: Moment }

pub data Summary {
  key id: Text,
  title: Text,
  passage_id: Text,
  passage_title: Text,
  author: Contributor,
  proposed_at: Moment,
  closed: Closed?,
  verdict: Verdict,
  obstacle: Obstacle?,  // only while it's open, since a closed vote doesn't follow its passage
  standing: Standing,
  bridge: NamedPair?,
  my_side: Side?,
  is_mine_set_aside: Bool,
  may_vote: Bool,
  awaits_my_vote: Bool,
}

// The two are in the order of their names.
pub fn named_pair(db: State, pair: Pair) -> NamedPair {
  people = account.by_name(db, [pair.first, pair.second])
  NamedPair { first: people[0], second: people[1], record: pair.record }
}

// An overtaken correction can be voted on, but nobody is asked to.
pub fn awaits_vote(db: State, user: User, saved: Correction) -> Bool {
  access.correction_refusal(user, saved, :vote) is none
    and not saved.votes.has(user.id)
    and saved.proposal.revision.fits(verdicts.passage_of(db, saved).edition)
}

pub fn summarize(db: State, user: User, id: Str, saved: Correction, rivals: [Pair]) -> Summary {
  passage = verdicts.passage_of(db, saved)
  details = passage.details
  standing = verdicts.standing_of(db, saved, rivals)
  verdict = verdicts.verdict_on(db, id, saved, rivals)
  Summary {
    id,
    title: saved.proposal.title,
    passage_id: saved.proposal.passage_id,
    passage_title: "{details.song}: {details.section}",
    author: account.contributor(db, saved.proposal.author_id),
    proposed_at: saved.proposal.proposed_at,
    closed: saved.closing.map(closing => Closed {
      moderator: account.name_of(db, closing.moderator_id),
      at: closing.closed_at,
    }),
    verdict,
    obstacle: if saved.is_open() {
      saved.proposal.revision.obstacle(passage.edition)
    } else {
      none
    },
    standing,
    bridge: standing.bridge.map(pair => named_pair(db, pair)),
    my_side: saved.votes.get(user.id),
    is_mine_set_aside: verdicts.set_aside_in(db, saved).has(user.id),
    may_vote: access.correction_refusal(user, saved, :vote) is none,
    awaits_my_vote: awaits_vote(db, user, saved),
  }
}

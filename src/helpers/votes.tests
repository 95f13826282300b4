// Proposing corrections, voting on them and closing them, through the server.
import calls { Seen }
import server/scenarios { TestClient }
import ../../share/edition { Edition }
import ../../share/revision { planned }
import ../../share/tab { Setup, Tab }
import ../../share/voting { Outcome, Side }
import ../corrections { Removal }
import ../passages
import ../verdicts { Verdict }
import ./library { add_passage }

// Proposes a change, which is written as for `planned`, and returns the correction's id. It's a
// change to today's tab, unless its author has only `seen` an older one.
pub fn suggest(
  author: TestClient,
  passage_id: Str,
  plan: Str,
  title: Str = "A fix",
  setup: Setup? = none,
  seen: Edition? = none,
) -> Text {
  before = seen else author.send(Server.passages.get(passage_id)).edition
  author.send(Server.corrections.propose(passage_id, planned(before, plan, setup), title, ""))
}

pub fn cast(voter: TestClient, id: Str, side: Side?) {
  voter.send(Server.corrections.vote(id, side))
}

// Has a moderator remove a correction, which they've been told has this many votes.
pub fn take_down(moderator: TestClient, id: Str, votes: Int) {
  moderator.send(Server.corrections.remove(Seen.of(Removal { id, vote_count: votes })))
}

// Returns the voters' names, as in "bo cy / di", and then any that aren't counted, as in " (ed)".
pub fn sides(reader: TestClient, id: Str) -> Text {
  page = reader.send(Server.corrections.get(id))
  set_aside = page.set_aside.map(((person, _)) => " ({person.name})").join("")
  "{page.supporters.map(it => it.name).join(" ")} / {page.opponents.map(it => it.name).join(" ")}{set_aside}"
}

pub fn verdict(reader: TestClient, id: Str) -> Verdict {
  reader.send(Server.corrections.get(id)).summary.verdict
}

// Closes the vote as it stands, and returns how it ended.
pub fn settle(moderator: TestClient, id: Str) -> Outcome {
  moderator.send(Server.verdicts.close(Seen.of(verdict(moderator, id))))
  verdict(moderator, id).outcome
}

// Has a moderator vote for a correction and accept it, and returns the passage's new tab.
pub fn accept(moderator: TestClient, id: Str) -> Tab {
  cast(moderator, id, :support)
  expect settle(moderator, id) == :accepted
  passage_id = moderator.send(Server.corrections.get(id)).summary.passage_id
  moderator.send(Server.passages.get(passage_id)).edition.tab
}

// Has `author` propose a correction to a new passage, has the others vote, and returns its id.
pub fn open_vote(
  author: TestClient,
  supporters: [TestClient],
  opponents: [TestClient],
  title: Str = "A fix",
) -> Text {
  id = suggest(author, add_passage(author), "7 = =", title)
  for voter in supporters { cast(voter, id, :support) }
  for voter in opponents { cast(voter, id, :oppose) }
  id
}

// Closes `times` votes in which the two take opposite sides.
pub fn quarrel(moderator: TestClient, one: TestClient, other: TestClient, times: Int = 5) {
  for _ in 0..times {
    _ = settle(moderator, open_vote(moderator, [copy one], [copy other]))
  }
}

import tasks
import server/scenarios { TestClient, anonymous }
import ../share/revision { revision_of }
import ./account { joined, signed_in }
import ./main { play }
import ./passages { add_passage }

with scenarios

// Proposes these frets for a passage from `add_passage`, and returns the correction's id.
pub fn suggest(author: TestClient, passage_id: Str, frets: [Int], title: Str = "A fix") -> Text {
  author.send(Server.corrections.propose(passage_id, revision_of([1, 2, 3], frets), title, ""))
}

pub fn cast(voter: TestClient, id: Str, side: Side?) {
  voter.send(Server.corrections.vote(id, side))
}

// Returns the voters' names, as in "bo cy / di".
fn sides(reader: TestClient, id: Str) -> Text {
  page = reader.send(Server.corrections.get(id))
  "{page.supporters.map(it => it.name).join(" ")} / {page.opponents.map(it => it.name).join(" ")}"
}

test "each person has one vote, which they can change or take back" {
  play(() => {
    (ann, bo, cy) = (joined("ann"), joined("bo"), joined("cy"))
    id = suggest(ann, add_passage(ann), [7, 2, 3])
    for voter in [copy cy, copy bo, copy bo] { cast(voter, id, :support) }
    expect sides(ann, id) == "bo cy / "
    cast(bo, id, :oppose)
    expect sides(ann, id) == "cy / bo"
    cast(cy, id, none)
    expect sides(ann, id) == " / bo"
  })
}

test "nobody votes on their own correction, even a moderator, and a visitor can't vote" {
  play(() => {
    for author in [joined("ann"), signed_in("admin")] {
      id = suggest(author, add_passage(author), [7, 2, 3])
      expect not author.send(Server.corrections.get(id)).summary.may_vote
      expect cast(author, id, :support) fails e
        and e.message == "You can't vote on your own correction."
      expect cast(anonymous(), id, :support) fails e and e.kind is :signed_out
    }
  })
}

test "people who vote at the same moment are all counted" {
  play(() => {
    ann = joined("ann")
    id = suggest(ann, add_passage(ann), [7, 2, 3])
    voters = ["bo", "cy", "di", "ed"].map(joined)
    simulate(only: [], () => {
      _ = tasks.map_index(4, i => {
        voters[i].post_call(Server.corrections.vote(id, if i < 3 { :support } else { :oppose }))
      })

      expect sides(ann, id) == "bo cy di / ed"
    })
  })
}

test "a correction can't repeat an open one, or be to a passage that isn't there" {
  play(() => {
    (ann, bo) = (joined("ann"), joined("bo"))
    passage_id = add_passage(ann)
    _ = suggest(ann, passage_id, [7, 2, 3], "Seven")
    expect suggest(bo, passage_id, [7, 2, 3]) fails e
      and e.message == "That change is already up for a vote, as “Seven”."
    _ = suggest(bo, passage_id, [7, 8, 3])
    expect suggest(bo, "nowhere", [7, 2, 3]) fails e and e.kind is :not_found
  })
}

test "its author or a moderator can withdraw a correction, until someone votes" {
  play(() => {
    (ann, bo, admin) = (joined("ann"), joined("bo"), signed_in("admin"))
    passage_id = add_passage(ann)
    for remover in [copy ann, admin] {
      id = suggest(ann, passage_id, [7, 2, 3])
      withdraw = Server.corrections.withdraw(id)
      expect bo.send(withdraw) fails e and e.message == "That isn't your correction."
      cast(bo, id, :oppose)
      expect remover.send(withdraw) fails e and e.message.starts_with("People have voted")
      cast(bo, id, none)
      remover.send(withdraw)
      expect cast(bo, id, :oppose) fails e and e.message.contains("may have been withdrawn")
    }
  })
}

// A moderator removes a correction, whoever has voted on it.
import calls { Seen }
import tasks
import server/scenarios { TestClient, anonymous, kill, start, stored_rows }
import ./account { joined, signed_in }
import ./corrections { Removal, cast, sides, suggest, take_down }
import ./main { play }
import ./passages { add_passage, change_details, details_of }
import ./people { invited, set_enabled }
import ./verdicts { accept, open_vote, quarrel, verdict }
import ./board
import ./comments

with scenarios

const not_here = "That correction isn't here. It may have been withdrawn or removed."
const it_passes = "This correction passes, so it can't be removed."

fn moderator(name: Str) -> TestClient { invited(name, :moderator).0 }

fn comments_on(reader: TestClient, id: Str) -> List<Text> {
  reader.send(Server.comments.list(id)).map(comment => copy comment.text)
}

// Lists every row of the app's own tables, as they are on the disk.
fn saved_rows() -> List<Text> {
  tables: [Str] = ["names", "passages", "corrections", "comments", "records", "disabled"]
  tables.flat_map(name => stored_rows(name).map(row => Text("{name} {row.key} {row.value}")))
}

test "a removal leaves the site as it was before the correction, even after a restart" {
  set_time_limit(2m)
  play(() => {
    (mo, ann, bo, cy, di) =
      (moderator("mo"), joined("ann"), joined("bo"), joined("cy"), joined("di"))
    quarrel(mo, bo, cy, times: 1)
    passage_id = add_passage(bo)
    _ = suggest(bo, passage_id, [1, 5, 3])
    (rows, first_screen) = (saved_rows(), di.send(Server.board.get(:open, none)))

    id = suggest(ann, passage_id, [9, 2, 3], "Cheap strings here")
    for voter in [copy bo, copy cy] { cast(voter, id, :oppose) }
    bo.send(Server.comments.add(id, "That's an advert."))
    with_spam = di.send(Server.board.get(:open, none))
    expect (with_spam.open_count, with_spam.waiting_count) == (2, 2)

    take_down(mo, id, votes: 2)
    expect di.send(Server.board.get(:open, none)) == first_screen
    kill()
    start([])
    expect saved_rows() == rows and di.send(Server.board.get(:open, none)) == first_screen
    expect not stored_rows().any(row => row.value.contains("Cheap") or row.value.contains("advert"))
    expect verdict(di, id) fails e and e.message == not_here
    expect cast(di, id, :oppose) fails e and e.message == not_here
    expect di.send(Server.comments.add(id, "Spam.")) fails e and e.message == not_here
  })
}

test "neither its author, a voter nor a visitor can remove a correction" {
  play(() => {
    (ann, bo) = (joined("ann"), joined("bo"))
    id = open_vote(ann, [], [copy bo])
    for contributor in [copy ann, bo] {
      expect take_down(contributor, id, votes: 1) fails e
        and e.message == "Only a moderator can remove a correction."
    }

    expect take_down(anonymous(), id, votes: 1) fails e and e.kind is :signed_out
    expect ann.send(Server.corrections.withdraw(id)) fails e
      and e.message == "People have voted on this, so it has to stay."
    expect sides(ann, id) == " / bo"
  })
}

test "a vote that's set aside goes too, and enabling its voter brings nothing back" {
  play(() => {
    mo = moderator("mo")
    id = open_vote(joined("ann"), [joined("cy")], [joined("bo")])
    set_enabled(mo, "cy", false)
    expect take_down(mo, id, votes: 1) fails e and e.message.starts_with("The vote has changed")
    take_down(mo, id, votes: 2)
    set_enabled(mo, "cy", true)
    expect verdict(signed_in("cy"), id) fails e and e.message == not_here
    expect stored_rows("corrections").is_empty() and stored_rows("records").is_empty()
  })
}

test "another correction keeps its vote and its comment, and the change can be proposed again" {
  play(() => {
    (ann, bo, cy, di) = (joined("ann"), joined("bo"), joined("cy"), joined("di"))
    passage_id = add_passage(ann)
    (nine, five) = (suggest(ann, passage_id, [9, 2, 3]), suggest(bo, passage_id, [1, 5, 3]))
    cast(cy, nine, :oppose)
    cast(cy, five, :support)
    cy.send(Server.comments.add(nine, "No."))
    cy.send(Server.comments.add(five, "Yes."))
    expect suggest(di, passage_id, [9, 2, 3]) fails e
      and e.message.contains("already up for a vote")

    take_down(moderator("mo"), nine, votes: 1)
    expect sides(di, five) == "cy / " and comments_on(di, five) == ["Yes."]
    again = suggest(di, passage_id, [9, 2, 3])
    expect sides(di, again) == " / " and comments_on(di, again).is_empty()
  })
}

test "once its only correction is removed, a passage can be retitled and removed" {
  play(() => {
    bo = joined("bo")
    passage_id = add_passage(bo)
    id = suggest(joined("ann"), passage_id, [9, 2, 3])
    cast(bo, id, :oppose)
    take_down(moderator("mo"), id, votes: 1)
    change_details(bo, passage_id, it => it.song = "Ebb")
    bo.send(Server.passages.remove(passage_id, Seen.of(details_of("Ebb"))))
  })
}

test "a correction can't be removed while it passes, though a majority alone doesn't protect it" {
  set_time_limit(2m)
  play(() => {
    (mo, ann, sam, sue) = (moderator("mo"), joined("ann"), joined("sam"), joined("sue"))
    id = open_vote(ann, [copy sam], [])
    expect take_down(mo, id, votes: 1) fails e and e.message == it_passes
    quarrel(mo, sam, sue)
    cast(sue, id, :support)
    expect take_down(mo, id, votes: 2) fails e and e.message == it_passes
    cast(sue, id, none)
    take_down(mo, id, votes: 1)
  })
}

test "a correction that has the votes can be removed once it's overtaken" {
  play(() => {
    (mo, ann) = (moderator("mo"), joined("ann"))
    passage_id = add_passage(ann)
    id = suggest(ann, passage_id, [9, 2, 3])
    cast(joined("bo"), id, :support)
    _ = accept(mo, suggest(ann, passage_id, [8, 2, 3]))
    take_down(mo, id, votes: 1)
  })
}

test "when two removals, a vote and a comment race, either all of it goes or the vote stops both" {
  play(() => {
    (mo, max, di) = (moderator("mo"), moderator("max"), joined("di"))
    id = open_vote(joined("ann"), [], [joined("bo")])
    remove = Server.corrections.remove(Seen.of(Removal { id, vote_count: 1 }))
    simulate(only: [], () => {
      statuses = tasks.map_index(4, i => match i {
        0 => di.post_call(Server.corrections.vote(id, :oppose)).status()
        1 => di.post_call(Server.comments.add(id, "Spam.")).status()
        2 => mo.post_call(remove).status()
        else => max.post_call(remove).status()
      })

      if statuses[0] == 200 {
        expect statuses == [200, 200, 400, 400]
        expect sides(di, id) == " / bo di" and comments_on(di, id) == ["Spam."]
      } else {
        expect statuses[0] == 404 and statuses[2..].sorted() == [200, 404]
        expect stored_rows("corrections").is_empty() and stored_rows("comments").is_empty()
      }
    })
  })
}

test "when a removal and a closing race, just one of them is saved" {
  play(() => {
    (mo, max) = (moderator("mo"), moderator("max"))
    id = open_vote(joined("ann"), [], [joined("bo"), joined("cy")])
    close = Server.verdicts.close(Seen.of(verdict(max, id)))
    remove = Server.corrections.remove(Seen.of(Removal { id, vote_count: 2 }))
    simulate(only: [], () => {
      statuses = tasks.map_index(2, i => {
        if i == 0 { mo.post_call(remove).status() } else { max.post_call(close).status() }
      })

      if statuses[0] == 200 {
        expect statuses[1] == 404 and stored_rows("records").is_empty()
      } else {
        expect statuses == [403, 200] and sides(mo, id) == " / bo cy"
      }
    })
  })
}

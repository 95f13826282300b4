// A moderator removes a correction, whoever has voted on it.
import calls { Seen }
import tasks
import test_tabs { BrowserTab, css }
import server/scenarios { TestClient, anonymous, kill, start, stored_rows, wait }
import ./board
import ./comments
import ./corrections { Removal }
import ./main { play }
import ./passages
import ./verdicts
import ./helpers/library { add_passage, change_details, details_of }
import ./helpers/screens { frets_in }
import ./helpers/users { invited, joined, set_enabled, signed_in }
import ./helpers/votes {
  accept, cast, open_vote, quarrel, settle, sides, suggest, take_down, verdict,
}

with scenarios

const not_here = "That correction isn't here. It may have been withdrawn or removed."
const it_passes = "This correction passes, so it can't be removed."

fn moderator(name: Str) -> TestClient { invited(name, :moderator).0 }

fn comments_on(reader: TestClient, id: Str) -> List<Text> {
  reader.send(Server.comments.list(id)).map(comment => copy comment.text)
}

// Lists every row of the app's own tables, as they are on the disk.
fn saved_rows() -> List<Text> {
  tables: [Str] = ["names", "passages", "corrections", "comments", "records", "disabled"]
  tables.flat_map(name => stored_rows(name).map(row => Text("{name} {row.key} {row.value}")))
}

test "a removal leaves the site as it was before the correction, even after a restart" {
  set_time_limit(2m)
  play(() => {
    (mo, ann, bo, cy, di) =
      (moderator("mo"), joined("ann"), joined("bo"), joined("cy"), joined("di"))
    quarrel(mo, bo, cy, times: 1)
    passage_id = add_passage(bo)
    _ = suggest(bo, passage_id, "= 5 =")
    (rows, first_screen) = (saved_rows(), di.send(Server.board.get(:open, none)))

    id = suggest(ann, passage_id, "9 = =", "Cheap strings here")
    for voter in [copy bo, copy cy] { cast(voter, id, :oppose) }
    bo.send(Server.comments.add(id, "That's an advert."))
    with_spam = di.send(Server.board.get(:open, none))
    expect (with_spam.open_count, with_spam.waiting_count) == (2, 2)

    take_down(mo, id, votes: 2)
    expect di.send(Server.board.get(:open, none)) == first_screen
    kill()
    start([])
    expect saved_rows() == rows and di.send(Server.board.get(:open, none)) == first_screen
    expect not stored_rows().any(row => row.value.contains("Cheap") or row.value.contains("advert"))
    expect verdict(di, id) fails e and e.message == not_here
    expect cast(di, id, :oppose) fails e and e.message == not_here
    expect di.send(Server.comments.add(id, "Spam.")) fails e and e.message == not_here
  })
}

test "neither its author, a voter nor a visitor can remove a correction" {
  play(() => {
    (ann, bo) = (joined("ann"), joined("bo"))
    id = open_vote(ann, [], [copy bo])
    for contributor in [copy ann, bo] {
      expect take_down(contributor, id, votes: 1) fails e
        and e.message == "Only a moderator can remove a correction."
    }

    expect take_down(anonymous(), id, votes: 1) fails e and e.kind is :signed_out
    expect ann.send(Server.corrections.withdraw(id)) fails e
      and e.message == "People have voted on this, so it has to stay."
    expect sides(ann, id) == " / bo"
  })
}

test "a vote that's set aside goes too, and enabling its voter brings nothing back" {
  play(() => {
    mo = moderator("mo")
    id = open_vote(joined("ann"), [joined("cy")], [joined("bo")])
    set_enabled(mo, "cy", false)
    expect take_down(mo, id, votes: 1) fails e and e.message.starts_with("The vote has changed")
    take_down(mo, id, votes: 2)
    set_enabled(mo, "cy", true)
    expect verdict(signed_in("cy"), id) fails e and e.message == not_here
    expect stored_rows("corrections").is_empty() and stored_rows("records").is_empty()
  })
}

test "another correction keeps its vote and its comment, and the change can be proposed again" {
  play(() => {
    (ann, bo, cy, di) = (joined("ann"), joined("bo"), joined("cy"), joined("di"))
    passage_id = add_passage(ann)
    (nine, five) = (suggest(ann, passage_id, "9 = ="), suggest(bo, passage_id, "= 5 ="))
    cast(cy, nine, :oppose)
    cast(cy, five, :support)
    cy.send(Server.comments.add(nine, "No."))
    cy.send(Server.comments.add(five, "Yes."))
    expect suggest(di, passage_id, "9 = =") fails e and e.message.contains("already up for a vote")

    take_down(moderator("mo"), nine, votes: 1)
    expect sides(di, five) == "cy / " and comments_on(di, five) == ["Yes."]
    again = suggest(di, passage_id, "9 = =")
    expect sides(di, again) == " / " and comments_on(di, again).is_empty()
  })
}

test "once its only correction is removed, a passage can be retitled and removed" {
  play(() => {
    bo = joined("bo")
    passage_id = add_passage(bo)
    id = suggest(joined("ann"), passage_id, "9 = =")
    cast(bo, id, :oppose)
    take_down(moderator("mo"), id, votes: 1)
    change_details(bo, passage_id, it => it.song = "Ebb")
    bo.send(Server.passages.remove(passage_id, Seen.of(details_of("Ebb"))))
  })
}

test "a correction can't be removed while it passes, though a majority alone doesn't protect it" {
  set_time_limit(2m)
  play(() => {
    (mo, ann, sam, sue) = (moderator("mo"), joined("ann"), joined("sam"), joined("sue"))
    id = open_vote(ann, [copy sam], [])
    expect take_down(mo, id, votes: 1) fails e and e.message == it_passes
    quarrel(mo, sam, sue)
    cast(sue, id, :support)
    expect take_down(mo, id, votes: 2) fails e and e.message == it_passes
    cast(sue, id, none)
    take_down(mo, id, votes: 1)
  })
}

test "a correction that has the votes can be removed once it's overtaken" {
  play(() => {
    (mo, ann) = (moderator("mo"), joined("ann"))
    passage_id = add_passage(ann)
    id = suggest(ann, passage_id, "9 = =")
    cast(joined("bo"), id, :support)
    _ = accept(mo, suggest(ann, passage_id, "8 = ="))
    take_down(mo, id, votes: 1)
  })
}

test "when two removals, a vote and a comment race, either all of it goes or the vote stops both" {
  play(() => {
    (mo, max, di) = (moderator("mo"), moderator("max"), joined("di"))
    id = open_vote(joined("ann"), [], [joined("bo")])
    remove = Server.corrections.remove(Seen.of(Removal { id, vote_count: 1 }))
    simulate(only: [], () => {
      statuses = tasks.map_index(4, i => match i {
        0 => di.post_call(Server.corrections.vote(id, :oppose)).status()
        1 => di.post_call(Server.comments.add(id, "Spam.")).status()
        2 => mo.post_call(remove).status()
        else => max.post_call(remove).status()
      })

      if statuses[0] == 200 {
        expect statuses == [200, 200, 400, 400]
        expect sides(di, id) == " / bo di" and comments_on(di, id) == ["Spam."]
      } else {
        expect statuses[0] == 404 and statuses[2..].sorted() == [200, 404]
        expect stored_rows("corrections").is_empty() and stored_rows("comments").is_empty()
      }
    })
  })
}

test "when a removal and a closing race, just one of them is saved" {
  play(() => {
    (mo, max) = (moderator("mo"), moderator("max"))
    id = open_vote(joined("ann"), [], [joined("bo"), joined("cy")])
    close = Server.verdicts.close(Seen.of(verdict(max, id)))
    remove = Server.corrections.remove(Seen.of(Removal { id, vote_count: 2 }))
    simulate(only: [], () => {
      statuses = tasks.map_index(2, i => {
        if i == 0 { mo.post_call(remove).status() } else { max.post_call(close).status() }
      })

      if statuses[0] == 200 {
        expect statuses[1] == 404 and stored_rows("records").is_empty()
      } else {
        expect statuses == [403, 200] and sides(mo, id) == " / bo cy"
      }
    })
  })
}

// ## Through the page

// Returns the buttons for taking a correction away that its page shows.
fn offered(reader: TestClient, id: Str) -> List<Text> {
  tab = reader.open_tab("/corrections/{id}")
  labels: List<Text> = ["Withdraw correction", "Remove correction"]
  shown = labels.filter(label => tab.is_visible(label))
  tab.close()
  shown
}

fn asks(tab: BrowserTab, text: Str) -> Bool { tab.has_text(css("dialog"), text) }

test "a moderator is told how many votes will go, cancels, and then removes it" with test_tabs {
  set_time_limit(2m)
  play(() => {
    (ann, bo, di) = (joined("ann"), joined("bo"), joined("di"))
    passage_id = add_passage(ann)
    id = suggest(ann, passage_id, "9 = =", "Cheap strings here")
    for voter in [copy bo, joined("cy")] { cast(voter, id, :oppose) }
    bo.send(Server.comments.add(id, "That's an advert."))
    (tab, shelves) = (moderator("mo").open_tab("/corrections/{id}"), di.open_tab("/"))
    rows = saved_rows()
    tab.click("Remove correction")
    expect asks(tab, "2 votes will go with it.")
    tab.click("Cancel")
    expect saved_rows() == rows and tab.address() == "/corrections/{id}"
    expect shelves.texts(css("[role=tab] .badge")) == ["1", "1", "0"]

    tab.click("Remove correction")
    tab.click("Remove")
    wait(2s)
    expect tab.address() == "/passages/{passage_id}" and frets_in(tab, "The tab") == "1 2 3"
    expect tab.is_visible("Nobody disputes this passage at the moment.")
    expect shelves.texts(css("[role=tab] .badge")) == ["0", "0", "0"]
    shelves.visit("/corrections/{id}")
    expect shelves.texts(css("h1")) == [not_here]
  })
}

test "each person is offered at most one way to take a correction away" with test_tabs {
  set_time_limit(3m)
  play(() => {
    (mo, ann, bo) = (moderator("mo"), joined("ann"), joined("bo"))
    (anns, mos) = (open_vote(ann, [], []), open_vote(mo, [], []))
    expect offered(ann, anns) == ["Withdraw correction"] and offered(bo, anns).is_empty()
    expect offered(mo, anns) == ["Remove correction"]
      and offered(mo, mos) == ["Withdraw correction"]

    for id in [copy anns, copy mos] { cast(bo, id, :oppose) }
    for reader in [copy ann, copy bo, anonymous()] { expect offered(reader, anns).is_empty() }
    for id in [copy anns, copy mos] { expect offered(mo, id) == ["Remove correction"] }

    _ = settle(mo, mos)
    cast(bo, anns, :support)
    expect offered(mo, mos).is_empty() and offered(mo, anns).is_empty()
    expect mo.open_tab("/corrections/{anns}").is_visible("It can't be removed while it passes.")
  })
}

test "a moderator removes a correction that has no votes, or one that's set aside" with test_tabs {
  set_time_limit(2m)
  play(() => {
    (mo, ann) = (moderator("mo"), joined("ann"))
    cases: List<(Text, Str)> = [
      (open_vote(ann, [], []), "0 votes will go with it."),
      (
        open_vote(ann, [joined("cy")], [joined("bo")]),
        "2 votes will go with it, including 1 set aside.",
      ),
    ]

    set_enabled(mo, "cy", false)
    for (id, question) in cases {
      tab = mo.open_tab("/corrections/{id}")
      tab.click("Remove correction")
      expect asks(tab, question)
      tab.click("Remove")
      expect tab.address().starts_with("/passages/")
    }

    expect stored_rows("corrections").is_empty()
  })
}

test "a vote that comes while the moderator is being asked stops the removal once" with test_tabs {
  set_time_limit(2m)
  play(() => {
    (ann, cy) = (joined("ann"), joined("cy"))
    id = open_vote(ann, [], [joined("bo")])
    tab = moderator("mo").open_tab("/corrections/{id}")
    tab.click("Remove correction")
    cast(cy, id, :oppose)
    wait(2s)
    expect asks(tab, "1 vote will go with it.")
    tab.click("Remove")
    expect tab.has_text(css("body"), "The vote has changed") and sides(ann, id) == " / bo cy"
    tab.click("Remove correction")
    expect asks(tab, "2 votes will go with it.")
    tab.click("Remove")
    expect stored_rows("corrections").is_empty()
  })
}

test "the moderator lands on the passage, even if the reply is late or lost" with test_tabs {
  set_time_limit(3m)
  is_lost = each(true, false)
  play(() => {
    id = open_vote(joined("ann"), [], [joined("bo")])
    tab = moderator("mo").open_tab("/corrections/{id}")
    tab.click("Remove correction")
    tab.set_network(if is_lost { :lost_reply(1) } else { :late_reply(5s) })
    tab.click("Remove")
    wait(20s)
    expect tab.texts(css("h1")) == ["Low Tide: Intro"]
  })
}

test "whoever still has its page open is told that it isn't here, and saves nothing"
    with test_tabs {
  set_time_limit(5m)
  (button, hears_of_it) = (each("Vote against", "Comment", "Remove"), each(true, false))
  play(() => {
    mo = moderator("mo")
    id = open_vote(joined("ann"), [], [joined("bo")])
    reader = if button == "Remove" { moderator("max") } else { joined("di") }
    tab = reader.open_tab("/corrections/{id}")
    if button == "Comment" { tab.type("Your comment", "Spam.") }
    if button == "Remove" { tab.click("Remove correction") }
    if not hears_of_it { tab.set_network(:offline) }
    take_down(mo, id, votes: 1)
    rows = saved_rows()

    // A page that has heard has nothing left to press.
    if not hears_of_it { tab.click(button) }
    tab.set_network(:ok)
    wait(20s)
    expect tab.has_text(css("body"), not_here) and saved_rows() == rows
  })
}

test "someone who had scrolled down to comment can see that it isn't here" with test_tabs {
  set_time_limit(2m)
  play(() => {
    id = open_vote(joined("ann"), [], [joined("bo")])
    tab = joined("di").open_tab("/corrections/{id}")
    tab.resize(390, 800)
    tab.type("Your comment", "Spam.")
    take_down(moderator("mo"), id, votes: 1)
    wait(2s)
    header = tab.bounding_box(css(".shell > header"))
    expect tab.bounding_box(css("h1", text: not_here)).y >= header.y + header.height
  })
}

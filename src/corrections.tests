import tasks
import test_tabs { css, open_blank_tab }
import server/scenarios { anonymous }
import ../share/revision { edition_of }
import ../share/tab { on_steps }
import ./board
import ./main { play }
import ./passages
import ./helpers/library { add_passage, details_of }
import ./helpers/screens { drawn }
import ./helpers/users { joined, signed_in }
import ./helpers/votes { cast, sides, suggest }

with scenarios

test "each person has one vote, which they can change or take back" {
  play(() => {
    (ann, bo, cy) = (joined("ann"), joined("bo"), joined("cy"))
    id = suggest(ann, add_passage(ann), "7 = =")
    for voter in [copy cy, copy bo, copy bo] { cast(voter, id, :support) }
    expect sides(ann, id) == "bo cy / "
    cast(bo, id, :oppose)
    expect sides(ann, id) == "cy / bo"
    cast(cy, id, none)
    expect sides(ann, id) == " / bo"
  })
}

test "nobody votes on their own correction, even a moderator, and a visitor can't vote" {
  play(() => {
    for author in [joined("ann"), signed_in("admin")] {
      id = suggest(author, add_passage(author), "7 = =")
      expect not author.send(Server.corrections.get(id)).summary.may_vote
      expect cast(author, id, :support) fails e
        and e.message == "You can't vote on your own correction."
      expect cast(anonymous(), id, :support) fails e and e.kind is :signed_out
    }
  })
}

test "people who vote at the same moment are all counted" {
  play(() => {
    ann = joined("ann")
    id = suggest(ann, add_passage(ann), "7 = =")
    voters = ["bo", "cy", "di", "ed"].map(joined)
    simulate(only: [], () => {
      _ = tasks.map_index(4, i => {
        voters[i].post_call(Server.corrections.vote(id, if i < 3 { :support } else { :oppose }))
      })

      expect sides(ann, id) == "bo cy di / ed"
    })
  })
}

test "a correction can't repeat an open one, or be to a passage that isn't there" {
  play(() => {
    (ann, bo) = (joined("ann"), joined("bo"))
    passage_id = add_passage(ann)
    _ = suggest(ann, passage_id, "7 = =", "Seven")
    expect suggest(bo, passage_id, "7 = =") fails e
      and e.message == "That change is already up for a vote, as “Seven”."
    _ = suggest(bo, passage_id, "7 8 =")
    expect suggest(bo, "nowhere", "7 = =", seen: edition_of([1, 2, 3])) fails e
      and e.kind is :not_found
  })
}

test "its author or a moderator can withdraw a correction, until someone votes" {
  play(() => {
    (ann, bo, admin) = (joined("ann"), joined("bo"), signed_in("admin"))
    passage_id = add_passage(ann)
    for remover in [copy ann, admin] {
      id = suggest(ann, passage_id, "7 = =")
      withdraw = Server.corrections.withdraw(id)
      expect bo.send(withdraw) fails e and e.message == "That isn't your correction."
      cast(bo, id, :oppose)
      expect remover.send(withdraw) fails e and e.message.starts_with("People have voted")
      cast(bo, id, none)
      remover.send(withdraw)
      expect cast(bo, id, :oppose) fails e and e.message.contains("may have been withdrawn")
    }
  })
}

test "when a vote and a withdrawal race, just one of them is saved" {
  play(() => {
    (ann, bo) = (joined("ann"), joined("bo"))
    id = suggest(ann, add_passage(ann), "7 = =")
    simulate(only: [], () => {
      statuses = tasks.map_index(2, i => {
        if i == 0 {
          bo.post_call(Server.corrections.vote(id, :support)).status()
        } else {
          ann.post_call(Server.corrections.withdraw(id)).status()
        }
      })

      if statuses[0] == 200 {
        expect statuses[1] == 403 and sides(ann, id) == "bo / "
      } else {
        expect statuses == [404, 200]
          and bo.send(Server.board.get(:open, none)).page.cards.is_empty()
      }
    })
  })
}

// ## Through the page

test "a contributor edits a passage, and puts the change to a vote" with test_tabs {
  play(() => {
    tab = joined("bo").open_tab("/passages/{add_passage(joined("ann"))}")
    tab.click("Propose a correction")
    tab.type("In a few words", "It slides")
    tab.type("Make your case", "Listen at 0:12.")
    tab.click("Put it to a vote")
    expect tab.is_visible("That changes nothing in the tab.")

    tab.type("Bar 2, step 1, string 1", "/4")
    tab.type("Bar 3, step 1, string 1", "")
    tab.click("Rivals")  // The page asks before it leaves, and a test's tab says no.
    expect tab.count(css("input.changed")) == 2
    tab.click("Put it to a vote")
    expect tab.texts(css("h1, blockquote, summary"))
      == ["It slides", "Listen at 0:12.", "2 changes"]
    expect drawn(tab, "After", bar: 2, string: 1) == "/4 - - - - - - -"
    expect drawn(tab, "After", bar: 3, string: 1) == "- - - - - - - -"
  })
}

test "the form offers neither no bars nor nine" with test_tabs {
  set_time_limit(2m)
  play(() => {
    ann = joined("ann")
    tab = ann.open_tab("/passages/{add_passage(ann, [1])}/correct")
    expect tab.is_disabled("Remove bar 1")
    tab.visit("/passages/{add_passage(ann, [1; 8])}/correct")
    expect tab.is_disabled("Insert a bar before bar 8") and tab.is_disabled("Add a bar at the end")
  })
}

test "a bar's buttons fit above it, even where it's narrowest" with test_tabs {
  set_time_limit(2m)
  has_touch = each(true, false)  // Buttons are taller on a touch screen.
  play(() => {
    tab = open_blank_tab()
    if has_touch { tab.add_touch_screen() }
    tab.visit("/passages/{add_passage(joined("ann"))}/correct")
    tab.type("Email", "ann@example.com")
    tab.type("Password", "a-password")
    tab.press("enter")
    tab.type("Time", "3/4")
    tab.click("Insert a bar before bar 1")
    tab.resize(470, 800)
    bar = tab.bounding_box(css(".bar:first-child"))
    boxes =
      [css(".fate"), "Insert a bar before bar 1", "Remove bar 1"].map(it => tab.bounding_box(it))
    expect bar.width < 195 and boxes[2].x + boxes[2].width <= bar.x + bar.width
    for i in 0..2 { expect boxes[i].x + boxes[i].width < boxes[i + 1].x }
    expect boxes[1].y + boxes[1].height <= tab.bounding_box("Bar 1, step 4, string 1").y
  })
}

test "the form says that its bars scroll sideways, just when they do" with test_tabs {
  set_time_limit(2m)
  play(() => {
    ann = joined("ann")
    tab = ann.open_tab("/passages/{add_passage(ann)}/correct")
    cases: List<(Int, Str, Int?)> = [
      (390, "4/4 in sixteenths", 16),
      (390, "12/8", 12),
      (390, "4/4 in eighths", none),
      (320, "4/4 in eighths", 8),
      (320, "3/4", none),
      (620, "4/4 in sixteenths", none),
    ]

    for (width, time, steps) in cases {
      tab.resize(width, 800)
      tab.type("Time", time)
      expect tab.texts(css(".scroll-hint")).first()
        == steps.map(count => Text("Scroll sideways for all {count} steps of each bar"))
      expect tab.overflows_horizontally(css(".editor")) == (steps is not none)
      expect not tab.overflows_horizontally(css("html"))
    }
  })
}

test "choosing a time moves the notes, or is refused and changes nothing" with test_tabs {
  set_time_limit(2m)
  play(() => {
    ann = joined("ann")
    passage_id =
      ann.send(Server.passages.add(on_steps(:four_four, [0, 1, 7]), details_of("Low Tide")))
    tab = ann.open_tab("/passages/{passage_id}/correct")
    tab.type("Time", "4/4 in sixteenths")
    expect [1, 3, 15].all(step => tab.value("Bar 1, step {step}, string 1") == "5")
    expect tab.count(css("input.filled")) == 3 and tab.count(css("input.changed")) == 0

    tab.type("Bar 1, step 4, string 1", "7")
    tab.type("Time", "4/4 in eighths")
    expect tab.has_text(
      css(".alert"),
      "Bar 1 has a note that would have no step in 4/4 in eighths.",
    )
    expect tab.value("Time") == "four_four_fine" and tab.value("Bar 1, step 4, string 1") == "7"

    tab.click("Start over")
    tab.type("Time", "3/4")
    expect tab.has_text(css(".alert"), "no step in 3/4.") and tab.value("Time") == "four_four"
    tab.type("Bar 1, step 8, string 1", "")
    tab.type("Time", "3/4")
    tab.type("In a few words", "A waltz")
    tab.click("Put it to a vote")
    expect drawn(tab, "Before", bar: 1, string: 1) == "5 5 - - - - - 5"
    expect drawn(tab, "After", bar: 1, string: 1) == "5 5 - - - -"
    expect tab.texts(css(".changed")) == ["5"]
  })
}

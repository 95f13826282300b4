// These scenes read a correction's screen as each kind of person.
import test_tabs { css }
import server/scenarios { becomes_true, wait }
import ./corrections
import ./main { play }
import ./helpers/library { add_passage }
import ./helpers/screens { drawn, standing_on }
import ./helpers/users { joined, signed_in }
import ./helpers/votes { accept, cast, open_vote, quarrel, settle, suggest, verdict }

with scenarios, test_tabs

test "a voter compares the two versions, votes, and changes their mind" {
  play(() => {
    (ann, bo) = (joined("ann"), joined("bo"))
    tab = bo.open_tab("/corrections/{suggest(ann, add_passage(ann), "= 9 =")}")
    expect drawn(tab, "Before", bar: 2, string: 1) == "2 - - - - - - -"
    expect tab.texts(css(".before .changed")) == ["2"]
      and tab.texts(css(".after .changed")) == ["9"]
    expect not tab.is_visible("Close without accepting")
      and not tab.is_visible("Withdraw correction")

    tab.click("Vote for")
    expect standing_on(tab)
      == ["Ready to accept", "1 for, 0 against", "Not needed while the site has no rivals."]
    tab.click("Vote against")
    expect standing_on(tab)[..2] == ["Needs a majority", "0 for, 1 against"]
    expect tab.texts(css("[aria-label=Against] li")) == ["bo"]
    expect tab.texts(css("[aria-pressed=true]")) == ["Vote against"]
    tab.click("Take back my vote")
    expect standing_on(tab)[1] == "0 for, 0 against"
  })
}

test "the screen follows a correction as it wins over a pair of rivals" {
  play(() => {
    (admin, bo, cy) = (signed_in("admin"), joined("bo"), joined("cy"))
    quarrel(admin, bo, cy)
    id = open_vote(admin, [], [])
    tab = admin.open_tab("/corrections/{id}")
    expect not tab.is_visible("Vote for") and tab.has_text(css("aside"), "you can't vote on it")
    expect standing_on(tab)[2] == "No two of its supporters are rivals yet."

    cast(cy, id, :support)
    wait(2s)
    expect standing_on(tab)
      == ["Needs rivals", "1 for, 0 against", "Support from bo would make a pair."]
    expect tab.texts(css(".conditions b")) == ["A majority (met)", "Two rivals in favor (not met)"]

    cast(bo, id, :support)
    wait(2s)
    expect standing_on(tab) == [
      "Ready to accept",
      "2 for, 0 against",
      "bo and cy both back this, though they've disagreed on 5 of 5 shared votes.",
    ]

    tab.click("Accept correction")
    tab.click("Close the vote")
    expect standing_on(tab) == [
      "Accepted",
      "2 for, 0 against",
      "bo and cy both backed this, though they had disagreed on 5 of 5 shared votes.",
    ]

    tab.click("Low Tide: Intro")
    expect drawn(tab, "The tab", bar: 1, string: 1) == "7 - - - - - - -"
  })
}

test "an author who is one of the only rivals is told why their correction is stuck" {
  play(() => {
    (admin, bo, cy) = (signed_in("admin"), joined("bo"), joined("cy"))
    quarrel(admin, bo, cy)
    tab = bo.open_tab("/corrections/{open_vote(bo, [admin, cy], [])}")
    expect standing_on(tab)[0] == "Needs rivals"
    expect standing_on(tab)[2].starts_with("Every pair of rivals includes the author")
  })
}

test "a vote that comes in while a moderator is confirming stops the closing" {
  play(() => {
    (admin, bo, cy) = (signed_in("admin"), joined("bo"), joined("cy"))
    id = open_vote(bo, [], [])
    tab = admin.open_tab("/corrections/{id}")
    tab.click("Close without accepting")
    cast(cy, id, :support)
    wait(2s)
    tab.click("Close the vote")
    expect tab.has_text(css("body"), "changed since")
    expect standing_on(tab)[0] == "Ready to accept"
  })
}

test "someone whose vote arrives after the closing is told so" {
  play(() => {
    (admin, bo) = (signed_in("admin"), joined("bo"))
    id = open_vote(admin, [], [])
    tab = bo.open_tab("/corrections/{id}")
    tab.set_network(:late_request(2s))
    tab.click("Vote for")
    _ = settle(admin, id)
    expect becomes_true(10s, () => tab.has_text(css("body"), "This vote has closed"))
    expect becomes_true(10s, () => standing_on(tab)[..2] == ["Not accepted", "0 for, 0 against"])
  })
}

test "an overtaken correction says so, and its author can withdraw it" {
  play(() => {
    (admin, bo) = (signed_in("admin"), joined("bo"))
    passage_id = add_passage(admin)
    (winner, loser) = (suggest(admin, passage_id, "7 = ="), suggest(bo, passage_id, "8 = ="))
    cast(bo, winner, :support)
    _ = settle(admin, winner)
    tab = bo.open_tab("/corrections/{loser}")
    expect standing_on(tab)[0] == "Overtaken" and tab.is_visible("As it stood")
    tab.click("Withdraw correction")
    tab.click("Withdraw")
    expect tab.address() == "/passages/{passage_id}"
    expect verdict(bo, loser) fails e and e.kind is :not_found
  })
}

test "an overtaken correction that has the votes isn't ready, and can be closed as overtaken" {
  set_time_limit(2m)
  play(() => {
    (admin, ann, bo) = (signed_in("admin"), joined("ann"), joined("bo"))
    passage_id = add_passage(ann)
    id = suggest(bo, passage_id, "8 = =")
    cast(joined("cy"), id, :support)
    _ = accept(admin, suggest(ann, passage_id, "7 = ="))
    tab = admin.open_tab("/")
    expect tab.texts(css("[role=tab]:nth-child(3)")) == ["Ready 0"]

    tab.visit("/corrections/{id}")
    expect tab.is_visible("Remove correction")
    tab.click("Close as overtaken")
    expect tab.has_text(
      css("dialog"),
      "The tab stays as it is. The vote closes for good, at 1 for and 0 against.",
    )
    tab.click("Close the vote")
    expect standing_on(tab)[0] == "Overtaken" and not tab.is_visible("Remove correction")
    expect tab.is_visible(
      "Another correction was accepted first, so this one couldn't be, whatever its votes."
    )
  })
}

test "a closed vote says whether it needed rivals then, whoever are rivals now" {
  set_time_limit(2m)
  play(() => {
    (admin, bo, cy) = (signed_in("admin"), joined("bo"), joined("cy"))
    early = open_vote(admin, [copy bo], [])
    _ = settle(admin, early)
    quarrel(admin, bo, cy)
    tab = cy.open_tab("/corrections/{early}")
    expect standing_on(tab)
      == ["Accepted", "1 for, 0 against", "Not needed, as the site had no rivals."]

    late = open_vote(admin, [bo, joined("di")], [])
    _ = settle(admin, late)
    tab.visit("/corrections/{late}")
    expect standing_on(tab)
      == ["Not accepted", "2 for, 0 against", "No two of its supporters were rivals."]
  })
}

test "one version plays at a time, with a marker that keeps the tempo" {
  set_time_limit(2m)
  play(() => {
    ann = joined("ann")
    tab = ann.open_tab("/corrections/{suggest(ann, add_passage(ann), "= 9 =")}")

    // At 120 beats a minute, the second bar begins after two seconds.
    tab.click("Play as it stands")
    wait(2100ms)
    expect tab.texts(css(".playing b")) == ["2"]
    tab.click("Half speed")
    tab.click("Play as proposed")
    wait(4200ms)
    expect tab.texts(css(".playing b")) == ["9"]
    wait(10s)
    expect tab.count(css(".playing")) == 0 and not tab.is_visible("Stop")

    tab.click("Play as proposed")
    expect tab.is_visible("Stop")
    tab.click("Low Tide: Intro")
    tab.back()
    expect tab.is_visible("Play as proposed") and not tab.is_visible("Stop")
  })
}

test "a vote that closes while it's playing doesn't set off the next one's player" {
  set_time_limit(2m)
  play(() => {
    (admin, bo) = (signed_in("admin"), joined("bo"))
    (id, _) = (open_vote(bo, [], [], "First"), open_vote(bo, [], [], "Second"))
    tab = bo.open_tab("/corrections/{id}")
    tab.click("Play as it stands")
    _ = settle(admin, id)
    wait(2s)
    tab.click("Votes")
    tab.click("Second")
    expect tab.is_visible("Play as it stands") and not tab.is_visible("Stop")
  })
}

type Interruption = nothing | closed | overtaken | withdrawn

test "whatever happens to a version while it plays, nothing starts without a click" {
  set_time_limit(3m)
  (button, interruption) = (each("Play as it stands", "Play as proposed"), each(Interruption.all))
  play(() => {
    (admin, bo) = (signed_in("admin"), joined("bo"))
    passage_id = add_passage(bo)
    ids = ["7 = =", "8 = ="].map(plan => suggest(bo, passage_id, plan))
    _ = open_vote(bo, [], [], "Next")
    cast(admin, ids[1], :support)
    tab = bo.open_tab("/corrections/{ids[0]}")
    tab.click(button)
    match interruption {
      :nothing => {}
      :closed => _ = settle(admin, ids[0])
      :overtaken => _ = settle(admin, ids[1])
      :withdrawn => admin.send(Server.corrections.withdraw(ids[0]))
    }

    wait(2s)
    tab.click("Votes")
    tab.click("Next")
    expect tab.is_visible(button) and not tab.is_visible("Stop")
  })
}

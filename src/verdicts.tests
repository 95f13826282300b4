import tasks
import test_tabs { css }
import server/scenarios { TestClient, anonymous, kill, start, wait }
import ../share/revision { edition_of }
import ../share/tab { Setup, riff }
import ../share/tab_text
import ./board
import ./corrections
import ./main { play, set_disabled_earlier }
import ./passages
import ./people
import ./rivals
import ./helpers/library { add_passage }
import ./helpers/screens { standing_on }
import ./helpers/users { id_of, joined, set_enabled, signed_in }
import ./helpers/votes {
  accept, cast, open_vote, quarrel, settle, sides, suggest, take_down, verdict,
}

with scenarios

test "a majority is enough until a fifth shared vote makes two people rivals" {
  play(() => {
    (admin, bo, cy, di) = (signed_in("admin"), joined("bo"), joined("cy"), joined("di"))
    quarrel(admin, bo, cy, times: 4)
    (fifth, waiting) = (open_vote(admin, [copy bo, copy di], [copy cy]), open_vote(admin, [di], []))
    expect verdict(admin, waiting).outcome == :accepted
    expect settle(admin, fifth) == :accepted

    expect verdict(admin, waiting).outcome == :rejected
    cast(bo, waiting, :support)
    expect verdict(admin, waiting).outcome == :rejected
    cast(cy, waiting, :support)
    expect settle(admin, waiting) == :accepted
    expect verdict(admin, fifth).outcome == :accepted
  })
}

test "rivals who come to agree stop being rivals, even across a restart" {
  play(() => {
    (admin, bo, cy) = (signed_in("admin"), joined("bo"), joined("cy"))
    quarrel(admin, bo, cy, times: 3)
    for _ in 0..2 { _ = settle(admin, open_vote(admin, [], [copy bo, copy cy])) }
    kill()
    start([])
    lonely = open_vote(admin, [copy bo], [])
    expect verdict(admin, lonely).outcome == :rejected
    expect settle(admin, open_vote(admin, [copy bo, cy], [])) == :accepted
    expect verdict(admin, lonely).outcome == :accepted
  })
}

test "accepting a correction overtakes those to the same bar, and no others" {
  play(() => {
    (admin, bo) = (signed_in("admin"), joined("bo"))
    passage_id = add_passage(admin)
    ids = ["7 = =", "8 = =", "= = 9"].map(plan => suggest(admin, passage_id, plan))
    for id in ids { cast(bo, id, :support) }
    expect ids.map(id => settle(admin, id)) == [:accepted, :overtaken, :accepted]

    seen = edition_of([1, 2, 3])
    expect suggest(bo, passage_id, "5 = =", seen: seen) fails e
      and e.message.contains("corrected since")
    middle = suggest(bo, passage_id, "= 5 =", seen: seen)
    expect bo.send(Server.corrections.get(middle)).revision.after == riff([7, 5, 9])
  })
}

test "an open correction is shown against today's tab, and an overtaken one asks for no votes" {
  play(() => {
    (admin, bo) = (signed_in("admin"), joined("bo"))
    passage_id = add_passage(admin)
    ids = ["7 = =", "8 = =", "= = 9"].map(plan => suggest(admin, passage_id, plan))
    cast(bo, ids[0], :support)
    _ = settle(admin, ids[0])
    pages = ids.map(id => bo.send(Server.corrections.get(id)))
    expect pages.map(page => page.summary.awaits_my_vote) == [false, false, true]
    expect pages[0].revision.before.tab == riff([1, 2, 3])
      and pages[2].revision.after == riff([7, 2, 9])
  })
}

test "a change that wasn't accepted can be proposed again" {
  play(() => {
    admin = signed_in("admin")
    passage_id = add_passage(admin)
    expect settle(admin, suggest(admin, passage_id, "7 = =")) == :rejected
    _ = suggest(admin, passage_id, "7 = =")
  })
}

test "only a moderator closes a vote, and they can't choose how it ends" {
  play(() => {
    (admin, bo, cy) = (signed_in("admin"), joined("bo"), joined("cy"))
    id = open_vote(bo, [cy], [])
    seen = verdict(bo, id)
    expect not bo.send(Server.corrections.get(id)).may_close
    expect settle(bo, id) fails e and e.message == "Only a moderator can close a vote."
    expect anonymous().send(Server.verdicts.close(Seen.of(seen))) fails e and e.kind is :signed_out

    forged = Verdict { ..seen, outcome: :rejected }
    expect admin.send(Server.verdicts.close(Seen.of(forged))) fails e
      and e.code == "changed_elsewhere"
    cast(admin, id, :oppose)
    expect admin.send(Server.verdicts.close(Seen.of(seen))) fails e
      and e.message == "The vote has changed since you saw it. Look again first."
  })
}

test "a closed vote can't be voted on, closed again, withdrawn or removed" {
  play(() => {
    (admin, bo) = (signed_in("admin"), joined("bo"))
    id = open_vote(admin, [copy bo], [])
    _ = settle(admin, id)
    refusal = "This vote has closed, and a closed vote never changes."
    expect cast(bo, id, :oppose) fails e and e.message == refusal
    expect cast(bo, id, none) fails e and e.message == refusal
    expect settle(admin, id) fails e and e.message == refusal
    expect admin.send(Server.corrections.withdraw(id)) fails e and e.message == refusal
    expect take_down(admin, id, votes: 1) fails e and e.message == refusal
  })
}

test "when a vote and its closing race, just one of them is saved" {
  play(() => {
    (admin, bo, cy) = (signed_in("admin"), joined("bo"), joined("cy"))
    id = open_vote(admin, [bo], [])
    close = Server.verdicts.close(Seen.of(verdict(admin, id)))
    simulate(only: [], () => {
      replies = tasks.map_index(3, i => {
        if i == 0 {
          cy.post_call(Server.corrections.vote(id, :oppose))
        } else {
          admin.post_call(close)
        }
      })

      expect replies.count(reply => reply.status() == 200) == 1
      was_first = replies[0].status() == 200
      expect verdict(admin, id).outcome == if was_first { :rejected } else { :accepted }
    })
  })
}

test "a vote is counted once, even if the server crashes while closing it" {
  play(() => {
    (admin, bo, cy) = (signed_in("admin"), joined("bo"), joined("cy"))
    quarrel(admin, bo, cy, times: 3)
    close = Server.verdicts.close(Seen.of(verdict(admin, open_vote(admin, [copy bo], [copy cy]))))
    same_call = admin.with_header("idempotency-key", "the-fourth")
    _ = simulate(() => same_call.post_call(close))
    same_call.send(close)

    lonely = open_vote(admin, [copy bo], [])
    expect verdict(admin, lonely).outcome == :accepted
    quarrel(admin, bo, cy, times: 1)
    expect verdict(admin, lonely).outcome == :rejected
  })
}

// ## Disabled accounts

data Cast { admin: TestClient, ann: TestClient, bo: TestClient, sam: TestClient, sue: TestClient }

// Sam and Sue are the only rivals, and have disagreed on all five of the closed votes.
fn site_with_rivals() -> Cast {
  (admin, sam, sue) = (signed_in("admin"), joined("sam"), joined("sue"))
  quarrel(admin, sam, sue)
  Cast { admin, ann: joined("ann"), bo: joined("bo"), sam, sue }
}

// Returns how often two people agreed and disagreed, and how many votes their screen lists.
fn record_of(admin: TestClient, one: Str, other: Str) -> (Int, Int, Int) {
  page = admin.send(Server.rivals.pair(id_of(admin, one), id_of(admin, other)))
  (page.record.agreed, page.record.disagreed, page.votes.size)
}

test "a vote is set aside while its voter is disabled, and everyone sees that" with test_tabs {
  set_time_limit(2m)
  play(() => {
    Cast { admin, ann, bo, sam, sue } = site_with_rivals()
    id = open_vote(ann, [copy sam, copy sue], [copy bo])
    (seen, tab) = (verdict(admin, id), bo.open_tab("/corrections/{id}"))
    expect standing_on(tab)[..2] == ["Ready to accept", "2 for, 1 against"]

    set_enabled(admin, "sam", false)
    wait(2s)
    expect standing_on(tab)
      == ["Needs a majority", "1 for, 1 against", "Not needed while the site has no rivals."]
    expect tab.texts(css("[aria-label=For] li")) == ["sue"]
    expect tab.texts(css("[aria-label='Not counted'] li")) == ["sam (for)"]
    board = bo.send(Server.board.get(:ready, none))
    expect board.rivalry_count == 0 and board.ready_count == 0
    expect admin.send(Server.verdicts.close(Seen.of(seen))) fails e
      and e.code == "changed_elsewhere"

    set_enabled(admin, "sam", true)
    wait(2s)
    expect standing_on(tab)[..2] == ["Ready to accept", "2 for, 1 against"]
    expect not tab.is_visible("Not counted")
      and bo.send(Server.board.get(:ready, none)).rivalry_count == 1
  })
}

test "a vote that's set aside at the close stays so, and adds to no record" {
  play(() => {
    Cast { admin, ann, bo, sam, sue } = site_with_rivals()
    id = open_vote(ann, [copy sam, copy sue], [copy bo])
    set_enabled(admin, "sam", false)
    expect settle(admin, id) == :rejected
    set_enabled(admin, "sam", true)
    kill()
    start([])

    expect verdict(bo, id) == Verdict { id, outcome: :rejected, supporters: 1, opponents: 1 }
    expect sides(bo, id) == "sue / bo (sam)"
    expect record_of(admin, "sue", "bo") == (0, 1, 1)
    expect record_of(admin, "sam", "sue") == (0, 5, 5)
      and record_of(admin, "sue", "sam") == (0, 5, 5)
    expect record_of(admin, "sam", "bo") fails e and e.kind is :not_found
  })
}

test "a vote that closed before its voter was disabled stays as it was" {
  play(() => {
    Cast { admin, ann, bo, sam, sue } = site_with_rivals()
    id = open_vote(ann, [copy sam, copy sue], [copy bo])
    expect settle(admin, id) == :accepted
    before = bo.send(Server.corrections.get(id))
    set_enabled(admin, "sam", false)
    expect bo.send(Server.corrections.get(id)) == before and sides(bo, id) == "sam sue / bo"
    expect record_of(admin, "sam", "sue") == (1, 5, 6)
  })
}

test "someone who is disabled is nobody's rival, even if an earlier release disabled them" {
  is_earlier = each(false, true)
  play(() => {
    Cast { admin, ann, bo, sue, .. } = site_with_rivals()
    id = open_vote(ann, [copy sue, copy bo], [])
    page = bo.send(Server.corrections.get(id))
    expect page.summary.verdict.outcome == :rejected
      and page.could_bridge.map(it => it.name) == ["sam"]

    if is_earlier {
      set_disabled_earlier(id_of(admin, "sam"), true)
    } else {
      set_enabled(admin, "sam", false)
    }

    expect bo.send(Server.corrections.get(id)).could_bridge.is_empty()
    expect settle(admin, id) == :accepted
  })
}

test "a correction whose only votes are set aside can be closed, but not withdrawn" {
  play(() => {
    (admin, ann) = (signed_in("admin"), joined("ann"))
    id = open_vote(ann, [joined("sam")], [])
    set_enabled(admin, "sam", false)
    for remover in [copy ann, copy admin] {
      expect remover.send(Server.corrections.withdraw(id)) fails e
        and e.message.starts_with("People have voted")
    }

    expect settle(admin, id) == :rejected and sides(ann, id) == " /  (sam)"
  })
}

test "when disabling a voter races a closing, the vote only closes as the moderator saw it" {
  play(() => {
    (admin, ann) = (signed_in("admin"), joined("ann"))
    id = open_vote(ann, [joined("sam")], [])
    close = Server.verdicts.close(Seen.of(verdict(admin, id)))
    disable = Server.people.set_disabled(id_of(admin, "sam"), true)
    simulate(only: [], () => {
      replies = tasks.map_index(2, i => if i == 0 {
        admin.post_call(close)
      } else {
        admin.post_call(disable)
      })

      (was_first, summary) =
        (replies[0].status() == 200, ann.send(Server.corrections.get(id)).summary)
      expect replies[1].status() == 200 and (summary.closed is not none) == was_first
      expect sides(ann, id) == if was_first { "sam / " } else { " /  (sam)" }
    })
  })
}

// ## Bars that move, and setups that change

const repeat_refusal = "That change is already up for a vote, as “A fix”."

test "a new capo passes by the same votes as new notes, and can't be proposed twice" {
  play(() => {
    Cast { admin, ann, bo, sam, sue } = site_with_rivals()
    passage_id = add_passage(ann)
    id = suggest(ann, passage_id, "= = =", setup: Setup { capo: 2 })
    expect suggest(bo, passage_id, "= = =", setup: Setup { capo: 2 }) fails e
      and e.message == repeat_refusal
    cast(sam, id, :support)
    expect verdict(admin, id).outcome == :rejected
    cast(sue, id, :support)
    expect settle(admin, id) == :accepted
    expect tab_text.write(bo.send(Server.passages.get(passage_id)).edition.tab)
      .starts_with("Capo 2\n")
  })
}

test "an open correction follows its bar, and keeps its votes, across a restart" {
  play(() => {
    (admin, ann, bo) = (signed_in("admin"), joined("ann"), joined("bo"))
    passage_id = add_passage(ann, [5, 5, 7])
    (six, inserted) = (suggest(ann, passage_id, "= 6 ="), suggest(bo, passage_id, "+5 = = ="))
    cast(joined("cy"), six, :support)
    expect accept(admin, inserted) == riff([5, 5, 5, 7])
    kill()
    start([])
    expect sides(bo, six) == "cy / "
    expect bo.send(Server.corrections.get(six)).revision.after == riff([5, 5, 6, 7])
    expect accept(admin, six) == riff([5, 5, 6, 7])
  })
}

test "a correction whose bar is removed doesn't land on another with the same notes" {
  play(() => {
    (admin, ann) = (signed_in("admin"), joined("ann"))
    passage_id = add_passage(ann, [5, 5, 7])
    ids = ["6 = =", "= = 8", "- = ="].map(plan => suggest(ann, passage_id, plan))
    expect suggest(joined("di"), passage_id, "= - =") fails e and e.message == repeat_refusal
    expect accept(admin, ids[2]) == riff([5, 7])
    expect verdict(ann, ids[0]).outcome == :overtaken
    expect accept(admin, ids[1]) == riff([5, 8])
    expect accept(admin, suggest(ann, passage_id, "+5 = =")) == riff([5, 5, 8])
    expect verdict(ann, ids[0]).outcome == :overtaken
  })
}

test "inserting or removing a bar is overtaken just while the passage has other bars" {
  play(() => {
    (admin, ann) = (signed_in("admin"), joined("ann"))
    passage_id = add_passage(ann, [1, 2, 3, 4, 5, 6, 7])
    plans: [Str] = ["= = = = = = = +9", "+0 = = = = = = =", "= = = - = = ="]
    ids = plans.map(plan => suggest(ann, passage_id, plan))
    _ = accept(admin, ids[0])
    expect ids[1..].all(id => verdict(ann, id).outcome == :overtaken)
    _ = accept(admin, suggest(ann, passage_id, "= = = = = = = -"))
    expect ids[1..].all(id => verdict(ann, id).outcome == :rejected)
    expect accept(admin, ids[1]) == riff([0, 1, 2, 3, 4, 5, 6, 7])
  })
}

test "a correction that would give today's tab is refused" {
  play(() => {
    ann = joined("ann")
    passage_id = add_passage(ann, [1, 2])
    for plan in ["= - +2", "= ="] {
      expect suggest(ann, passage_id, plan) fails e
        and e.message == "That changes nothing in the tab."
    }
  })
}

test "a new tuning and a new note overtake each other, until the tuning is put back" {
  play(() => {
    (admin, ann, drop_d) = (signed_in("admin"), joined("ann"), Setup { tuning: :drop_d })
    first = add_passage(ann)
    late_tuning = suggest(ann, first, "= = =", setup: drop_d)
    _ = accept(admin, suggest(ann, first, "4 = ="))
    expect verdict(ann, late_tuning).outcome == :overtaken

    second = add_passage(ann)
    late_note = suggest(ann, second, "4 = =")
    _ = accept(admin, suggest(ann, second, "= = =", setup: drop_d))
    expect verdict(ann, late_note).outcome == :overtaken
    _ = accept(admin, suggest(ann, second, "= = =", setup: Setup {}))
    expect accept(admin, late_note) == riff([4, 2, 3])
  })
}

test "a closed vote keeps the versions and the card that it closed with" {
  play(() => {
    (admin, ann) = (signed_in("admin"), joined("ann"))
    passage_id = add_passage(ann, [5, 5, 7])
    plans: [Str] = ["+5 = = =", "= 6 =", "= = 8", "= 9 ="]
    ids = plans.map(plan => suggest(ann, passage_id, plan))
    for id in ids[..2] { cast(admin, id, :support) }
    pages = ids.map(id => {
      shown = ann.send(Server.corrections.get(id)).revision
      _ = settle(admin, id)
      page = ann.send(Server.corrections.get(id))
      expect page.revision == shown
      page
    })

    expect pages.map(page => page.summary.verdict.outcome)
      == [:accepted, :accepted, :rejected, :overtaken]
    expect pages.map(page => copy page.revision.after)
      == [riff([5, 5, 5, 7]), riff([5, 5, 6, 7]), riff([5, 5, 6, 8]), riff([5, 9, 7])]
    cards = ann.send(Server.board.get(:closed, none)).page.cards

    // This puts back the bar that the last of them changed.
    _ = accept(admin, suggest(ann, passage_id, "- = 5 ="))
    kill()
    start([])
    expect ids.map(id => ann.send(Server.corrections.get(id))) == pages
    expect ann.send(Server.board.get(:closed, none)).page.cards[1..] == cards
  })
}

test "when closings race, each correction that's accepted lands on its own bar" {
  play(() => {
    (admin, ann) = (signed_in("admin"), joined("ann"))
    passage_id = add_passage(ann, [5, 5, 7])
    ids = ["= 6 =", "+5 = = =", "- = ="].map(plan => suggest(ann, passage_id, plan))
    for id in ids { cast(admin, id, :support) }
    seen = ids.map(id => verdict(admin, id))
    simulate(only: [], () => {
      are_closed = tasks.map_index(
        3,
        i => admin.post_call(Server.verdicts.close(Seen.of(seen[i]))).status() == 200,
      )
      expect are_closed[0] and are_closed[1] != are_closed[2]
      expect ann.send(Server.passages.get(passage_id)).edition.tab
        == if are_closed[1] { riff([5, 5, 6, 7]) } else { riff([6, 7]) }
    })
  })
}

import tasks
import server/scenarios { anonymous, kill, start }
import ../share/revision { edition_of }
import ../share/tab { riff }
import ./corrections
import ./main { play }
import ./helpers/library { add_passage }
import ./helpers/users { joined, signed_in }
import ./helpers/votes { cast, open_vote, quarrel, settle, suggest, take_down, verdict }

with scenarios

test "a majority is enough until a fifth shared vote makes two people rivals" {
  play(() => {
    (admin, bo, cy, di) = (signed_in("admin"), joined("bo"), joined("cy"), joined("di"))
    quarrel(admin, bo, cy, times: 4)
    (fifth, waiting) = (open_vote(admin, [copy bo, copy di], [copy cy]), open_vote(admin, [di], []))
    expect verdict(admin, waiting).outcome == :accepted
    expect settle(admin, fifth) == :accepted

    expect verdict(admin, waiting).outcome == :rejected
    cast(bo, waiting, :support)
    expect verdict(admin, waiting).outcome == :rejected
    cast(cy, waiting, :support)
    expect settle(admin, waiting) == :accepted
    expect verdict(admin, fifth).outcome == :accepted
  })
}

test "rivals who come to agree stop being rivals, even across a restart" {
  play(() => {
    (admin, bo, cy) = (signed_in("admin"), joined("bo"), joined("cy"))
    quarrel(admin, bo, cy, times: 3)
    for _ in 0..2 { _ = settle(admin, open_vote(admin, [], [copy bo, copy cy])) }
    kill()
    start([])
    lonely = open_vote(admin, [copy bo], [])
    expect verdict(admin, lonely).outcome == :rejected
    expect settle(admin, open_vote(admin, [copy bo, cy], [])) == :accepted
    expect verdict(admin, lonely).outcome == :accepted
  })
}

test "accepting a correction overtakes those to the same bar, and no others" {
  play(() => {
    (admin, bo) = (signed_in("admin"), joined("bo"))
    passage_id = add_passage(admin)
    ids = ["7 = =", "8 = =", "= = 9"].map(plan => suggest(admin, passage_id, plan))
    for id in ids { cast(bo, id, :support) }
    expect ids.map(id => settle(admin, id)) == [:accepted, :overtaken, :accepted]

    seen = edition_of([1, 2, 3])
    expect suggest(bo, passage_id, "5 = =", seen: seen) fails e
      and e.message.contains("corrected since")
    middle = suggest(bo, passage_id, "= 5 =", seen: seen)
    expect bo.send(Server.corrections.get(middle)).revision.after == riff([7, 5, 9])
  })
}

test "an open correction is shown against today's tab, and an overtaken one asks for no votes" {
  play(() => {
    (admin, bo) = (signed_in("admin"), joined("bo"))
    passage_id = add_passage(admin)
    ids = ["7 = =", "8 = =", "= = 9"].map(plan => suggest(admin, passage_id, plan))
    cast(bo, ids[0], :support)
    _ = settle(admin, ids[0])
    pages = ids.map(id => bo.send(Server.corrections.get(id)))
    expect pages.map(page => page.summary.awaits_my_vote) == [false, false, true]
    expect pages[0].revision.before.tab == riff([1, 2, 3])
      and pages[2].revision.after == riff([7, 2, 9])
  })
}

test "a change that wasn't accepted can be proposed again" {
  play(() => {
    admin = signed_in("admin")
    passage_id = add_passage(admin)
    expect settle(admin, suggest(admin, passage_id, "7 = =")) == :rejected
    _ = suggest(admin, passage_id, "7 = =")
  })
}

test "only a moderator closes a vote, and they can't choose how it ends" {
  play(() => {
    (admin, bo, cy) = (signed_in("admin"), joined("bo"), joined("cy"))
    id = open_vote(bo, [cy], [])
    seen = verdict(bo, id)
    expect not bo.send(Server.corrections.get(id)).may_close
    expect settle(bo, id) fails e and e.message == "Only a moderator can close a vote."
    expect anonymous().send(Server.verdicts.close(Seen.of(seen))) fails e and e.kind is :signed_out

    forged = Verdict { ..seen, outcome: :rejected }
    expect admin.send(Server.verdicts.close(Seen.of(forged))) fails e
      and e.code == "changed_elsewhere"
    cast(admin, id, :oppose)
    expect admin.send(Server.verdicts.close(Seen.of(seen))) fails e
      and e.message == "The vote has changed since you saw it. Look again first."
  })
}

test "a closed vote can't be voted on, closed again, withdrawn or removed" {
  play(() => {
    (admin, bo) = (signed_in("admin"), joined("bo"))
    id = open_vote(admin, [copy bo], [])
    _ = settle(admin, id)
    refusal = "This vote has closed, and a closed vote never changes."
    expect cast(bo, id, :oppose) fails e and e.message == refusal
    expect cast(bo, id, none) fails e and e.message == refusal
    expect settle(admin, id) fails e and e.message == refusal
    expect admin.send(Server.corrections.withdraw(id)) fails e and e.message == refusal
    expect take_down(admin, id, votes: 1) fails e and e.message == refusal
  })
}

test "when a vote and its closing race, just one of them is saved" {
  play(() => {
    (admin, bo, cy) = (signed_in("admin"), joined("bo"), joined("cy"))
    id = open_vote(admin, [bo], [])
    close = Server.verdicts.close(Seen.of(verdict(admin, id)))
    simulate(only: [], () => {
      replies = tasks.map_index(3, i => {
        if i == 0 {
          cy.post_call(Server.corrections.vote(id, :oppose))
        } else {
          admin.post_call(close)
        }
      })

      expect replies.count(reply => reply.status() == 200) == 1
      was_first = replies[0].status() == 200
      expect verdict(admin, id).outcome == if was_first { :rejected } else { :accepted }
    })
  })
}

test "a vote is counted once, even if the server crashes while closing it" {
  play(() => {
    (admin, bo, cy) = (signed_in("admin"), joined("bo"), joined("cy"))
    quarrel(admin, bo, cy, times: 3)
    close = Server.verdicts.close(Seen.of(verdict(admin, open_vote(admin, [copy bo], [copy cy]))))
    same_call = admin.with_header("idempotency-key", "the-fourth")
    _ = simulate(() => same_call.post_call(close))
    same_call.send(close)

    lonely = open_vote(admin, [copy bo], [])
    expect verdict(admin, lonely).outcome == :accepted
    quarrel(admin, bo, cy, times: 1)
    expect verdict(admin, lonely).outcome == :rejected
  })
}

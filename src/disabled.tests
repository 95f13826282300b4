// What becomes of the votes and the rivalries of someone who is disabled.
import calls { Seen }
import tasks
import test_tabs { css }
import server/scenarios { TestClient, kill, start, wait }
import ./board
import ./corrections
import ./main { play, set_only_account_disabled }
import ./people
import ./rivals
import ./verdicts { Verdict }
import ./helpers/sample { SmallSite, site_with_rivals }
import ./helpers/screens { standing_on }
import ./helpers/users { id_of, joined, set_enabled, signed_in }
import ./helpers/votes { open_vote, settle, sides, verdict }

with scenarios

// Returns how often two people agreed and disagreed, and how many votes their screen lists.
fn record_of(admin: TestClient, one: Str, other: Str) -> (Int, Int, Int) {
  page = admin.send(Server.rivals.pair(id_of(admin, one), id_of(admin, other)))
  (page.record.agreed, page.record.disagreed, page.votes.size)
}

test "a vote is set aside while its voter is disabled, and everyone sees that" with test_tabs {
  set_time_limit(2m)
  play(() => {
    SmallSite { admin, ann, bo, sam, sue } = site_with_rivals()
    id = open_vote(ann, [copy sam, copy sue], [copy bo])
    (seen, tab) = (verdict(admin, id), bo.open_tab("/corrections/{id}"))
    expect standing_on(tab)[..2] == ["Ready to accept", "2 for, 1 against"]

    set_enabled(admin, "sam", false)
    wait(2s)
    expect standing_on(tab)
      == ["Needs a majority", "1 for, 1 against", "Not needed while the site has no rivals."]
    expect tab.texts(css("[aria-label=For] li")) == ["sue"]
    expect tab.texts(css("[aria-label='Not counted'] li")) == ["sam (for)"]
    board = bo.send(Server.board.get(:ready, none))
    expect board.rivalry_count == 0 and board.ready_count == 0
    expect admin.send(Server.verdicts.close(Seen.of(seen))) fails e
      and e.code == "changed_elsewhere"

    set_enabled(admin, "sam", true)
    wait(2s)
    expect standing_on(tab)[..2] == ["Ready to accept", "2 for, 1 against"]
    expect not tab.is_visible("Not counted")
      and bo.send(Server.board.get(:ready, none)).rivalry_count == 1
  })
}

test "a vote that's set aside at the close stays so, and adds to no record" {
  play(() => {
    SmallSite { admin, ann, bo, sam, sue } = site_with_rivals()
    id = open_vote(ann, [copy sam, copy sue], [copy bo])
    set_enabled(admin, "sam", false)
    expect settle(admin, id) == :rejected
    set_enabled(admin, "sam", true)
    kill()
    start([])

    expect verdict(bo, id) == Verdict { id, outcome: :rejected, supporters: 1, opponents: 1 }
    expect sides(bo, id) == "sue / bo (sam)"
    expect record_of(admin, "sue", "bo") == (0, 1, 1)
    expect record_of(admin, "sam", "sue") == (0, 5, 5)
      and record_of(admin, "sue", "sam") == (0, 5, 5)
    expect record_of(admin, "sam", "bo") fails e and e.kind is :not_found
  })
}

test "a vote that closed before its voter was disabled stays as it was" {
  play(() => {
    SmallSite { admin, ann, bo, sam, sue } = site_with_rivals()
    id = open_vote(ann, [copy sam, copy sue], [copy bo])
    expect settle(admin, id) == :accepted
    before = bo.send(Server.corrections.get(id))
    set_enabled(admin, "sam", false)
    expect bo.send(Server.corrections.get(id)) == before and sides(bo, id) == "sam sue / bo"
    expect record_of(admin, "sam", "sue") == (1, 5, 6)
  })
}

test "someone who is disabled is nobody's rival, even if a release changed only their account" {
  is_only_on_account = each(false, true)
  play(() => {
    SmallSite { admin, ann, bo, sue, .. } = site_with_rivals()
    id = open_vote(ann, [copy sue, copy bo], [])
    page = bo.send(Server.corrections.get(id))
    expect page.summary.verdict.outcome == :rejected
      and page.could_bridge.map(it => it.name) == ["sam"]

    if is_only_on_account {
      set_only_account_disabled(id_of(admin, "sam"), true)
    } else {
      set_enabled(admin, "sam", false)
    }

    expect bo.send(Server.corrections.get(id)).could_bridge.is_empty()
    expect settle(admin, id) == :accepted
  })
}

test "a correction whose only votes are set aside can be closed, but not withdrawn" {
  play(() => {
    (admin, ann) = (signed_in("admin"), joined("ann"))
    id = open_vote(ann, [joined("sam")], [])
    set_enabled(admin, "sam", false)
    for remover in [copy ann, copy admin] {
      expect remover.send(Server.corrections.withdraw(id)) fails e
        and e.message.starts_with("People have voted")
    }

    expect settle(admin, id) == :rejected and sides(ann, id) == " /  (sam)"
  })
}

test "when disabling a voter races a closing, the vote only closes as the moderator saw it" {
  play(() => {
    (admin, ann) = (signed_in("admin"), joined("ann"))
    id = open_vote(ann, [joined("sam")], [])
    close = Server.verdicts.close(Seen.of(verdict(admin, id)))
    disable = Server.people.set_disabled(id_of(admin, "sam"), true)
    simulate(only: [], () => {
      replies = tasks.map_index(2, i => if i == 0 {
        admin.post_call(close)
      } else {
        admin.post_call(disable)
      })

      (was_first, summary) =
        (replies[0].status() == 200, ann.send(Server.corrections.get(id)).summary)
      expect replies[1].status() == 200 and (summary.closed is not none) == was_first
      expect sides(ann, id) == if was_first { "sam / " } else { " /  (sam)" }
    })
  })
}

// Votes on corrections whose bars move, or whose tuning or capo changes.
import calls { Seen }
import tasks
import server/scenarios { kill, start }
import ../share/tab { Setup, riff }
import ../share/tab_text
import ./board
import ./corrections
import ./main { play }
import ./passages
import ./verdicts
import ./helpers/library { add_passage }
import ./helpers/sample { SmallSite, site_with_rivals }
import ./helpers/users { joined, signed_in }
import ./helpers/votes { accept, cast, settle, sides, suggest, verdict }

with scenarios

const repeat_refusal = "That change is already up for a vote, as “A fix”."

test "a new capo passes by the same votes as new notes, and can't be proposed twice" {
  play(() => {
    SmallSite { admin, ann, bo, sam, sue } = site_with_rivals()
    passage_id = add_passage(ann)
    id = suggest(ann, passage_id, "= = =", setup: Setup { capo: 2 })
    expect suggest(bo, passage_id, "= = =", setup: Setup { capo: 2 }) fails e
      and e.message == repeat_refusal
    cast(sam, id, :support)
    expect verdict(admin, id).outcome == :rejected
    cast(sue, id, :support)
    expect settle(admin, id) == :accepted
    expect tab_text.write(bo.send(Server.passages.get(passage_id)).edition.tab)
      .starts_with("Capo 2\n")
  })
}

test "an open correction follows its bar, and keeps its votes, across a restart" {
  play(() => {
    (admin, ann, bo) = (signed_in("admin"), joined("ann"), joined("bo"))
    passage_id = add_passage(ann, [5, 5, 7])
    (six, inserted) = (suggest(ann, passage_id, "= 6 ="), suggest(bo, passage_id, "+5 = = ="))
    cast(joined("cy"), six, :support)
    expect accept(admin, inserted) == riff([5, 5, 5, 7])
    kill()
    start([])
    expect sides(bo, six) == "cy / "
    expect bo.send(Server.corrections.get(six)).revision.after == riff([5, 5, 6, 7])
    expect accept(admin, six) == riff([5, 5, 6, 7])
  })
}

test "a correction whose bar is removed doesn't land on another with the same notes" {
  play(() => {
    (admin, ann) = (signed_in("admin"), joined("ann"))
    passage_id = add_passage(ann, [5, 5, 7])
    ids = ["6 = =", "= = 8", "- = ="].map(plan => suggest(ann, passage_id, plan))
    expect suggest(joined("di"), passage_id, "= - =") fails e and e.message == repeat_refusal
    expect accept(admin, ids[2]) == riff([5, 7])
    expect verdict(ann, ids[0]).outcome == :overtaken
    expect accept(admin, ids[1]) == riff([5, 8])
    expect accept(admin, suggest(ann, passage_id, "+5 = =")) == riff([5, 5, 8])
    expect verdict(ann, ids[0]).outcome == :overtaken
  })
}

test "inserting or removing a bar is overtaken just while the passage has other bars" {
  play(() => {
    (admin, ann) = (signed_in("admin"), joined("ann"))
    passage_id = add_passage(ann, [1, 2, 3, 4, 5, 6, 7])
    plans: [Str] = ["= = = = = = = +9", "+0 = = = = = = =", "= = = - = = ="]
    ids = plans.map(plan => suggest(ann, passage_id, plan))
    _ = accept(admin, ids[0])
    expect ids[1..].all(id => verdict(ann, id).outcome == :overtaken)
    _ = accept(admin, suggest(ann, passage_id, "= = = = = = = -"))
    expect ids[1..].all(id => verdict(ann, id).outcome == :rejected)
    expect accept(admin, ids[1]) == riff([0, 1, 2, 3, 4, 5, 6, 7])
  })
}

test "a correction that would give today's tab is refused" {
  play(() => {
    ann = joined("ann")
    passage_id = add_passage(ann, [1, 2])
    for plan in ["= - +2", "= ="] {
      expect suggest(ann, passage_id, plan) fails e
        and e.message == "That changes nothing in the tab."
    }
  })
}

test "a new tuning and a new note overtake each other, until the tuning is put back" {
  play(() => {
    (admin, ann, drop_d) = (signed_in("admin"), joined("ann"), Setup { tuning: :drop_d })
    first = add_passage(ann)
    late_tuning = suggest(ann, first, "= = =", setup: drop_d)
    _ = accept(admin, suggest(ann, first, "4 = ="))
    expect verdict(ann, late_tuning).outcome == :overtaken

    second = add_passage(ann)
    late_note = suggest(ann, second, "4 = =")
    _ = accept(admin, suggest(ann, second, "= = =", setup: drop_d))
    expect verdict(ann, late_note).outcome == :overtaken
    _ = accept(admin, suggest(ann, second, "= = =", setup: Setup {}))
    expect accept(admin, late_note) == riff([4, 2, 3])
  })
}

test "a closed vote keeps the versions and the card that it closed with" {
  play(() => {
    (admin, ann) = (signed_in("admin"), joined("ann"))
    passage_id = add_passage(ann, [5, 5, 7])
    plans: [Str] = ["+5 = = =", "= 6 =", "= = 8", "= 9 ="]
    ids = plans.map(plan => suggest(ann, passage_id, plan))
    for id in ids[..2] { cast(admin, id, :support) }
    pages = ids.map(id => {
      shown = ann.send(Server.corrections.get(id)).revision
      _ = settle(admin, id)
      page = ann.send(Server.corrections.get(id))
      expect page.revision == shown
      page
    })

    expect pages.map(page => page.summary.verdict.outcome)
      == [:accepted, :accepted, :rejected, :overtaken]
    expect pages.map(page => copy page.revision.after)
      == [riff([5, 5, 5, 7]), riff([5, 5, 6, 7]), riff([5, 5, 6, 8]), riff([5, 9, 7])]
    cards = ann.send(Server.board.get(:closed, none)).page.cards

    // This puts back the bar that the last of them changed.
    _ = accept(admin, suggest(ann, passage_id, "- = 5 ="))
    kill()
    start([])
    expect ids.map(id => ann.send(Server.corrections.get(id))) == pages
    expect ann.send(Server.board.get(:closed, none)).page.cards[1..] == cards
  })
}

test "when closings race, each correction that's accepted lands on its own bar" {
  play(() => {
    (admin, ann) = (signed_in("admin"), joined("ann"))
    passage_id = add_passage(ann, [5, 5, 7])
    ids = ["= 6 =", "+5 = = =", "- = ="].map(plan => suggest(ann, passage_id, plan))
    for id in ids { cast(admin, id, :support) }
    seen = ids.map(id => verdict(admin, id))
    simulate(only: [], () => {
      are_closed = tasks.map_index(
        3,
        i => admin.post_call(Server.verdicts.close(Seen.of(seen[i]))).status() == 200,
      )
      expect are_closed[0] and are_closed[1] != are_closed[2]
      expect ann.send(Server.passages.get(passage_id)).edition.tab
        == if are_closed[1] { riff([5, 5, 6, 7]) } else { riff([6, 7]) }
    })
  })
}

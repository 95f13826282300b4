import calls { Seen }
import tasks
import test_tabs { css }
import server/scenarios { kill, start, wait }
import ../share/tab { riff }
import ./comments
import ./corrections
import ./main { play }
import ./passages
import ./helpers/library { add_passage, details_of }
import ./helpers/plain_rows { comment_by, correction_by, passage_by }
import ./helpers/screens { fill_in_details }
import ./helpers/users { invited, joined, signed_in }
import ./helpers/votes { cast, settle, suggest, take_down }

// One id begins with another, and an age of less than 0 comes of a clock that was set back.
table Author | id: Str {
  an         | "an"
  ann        | "ann"
  bo         | "bo"
}

table Age      | time: Duration {
  future       | -1h
  new          | 0s
  almost_a_day | 24h - 1ms
  a_day        | 24h
  older        | 25h
}

test "just an author's own rows of the last 24 hours are counted" (
  added: List<(Addition, Author, Age)>,
) {
  var db = State {}
  now = Moment.epoch() + 100h
  for i, (addition, author, age) in added {
    var passage = passage_by(author.id)
    var correction = correction_by(author.id)
    var comment = comment_by(author.id)
    at = now - age.time
    (passage.added_at, correction.proposal.proposed_at, comment.posted_at) = (at, at, at)
    match addition {
      :passage => db.passages.insert("{i}", passage)
      :correction => db.corrections.insert("{i}", correction)
      :comment => db.comments.insert(("any", "{i}"), comment)
    }
  }

  for addition in Addition.all {
    for author in Author.all {
      recent =
        added.count(it => it.0 == addition and it.1 == author and it.2 is not :a_day | :older)
      expect added_lately(db, addition, author.id, now) == recent
    }
  }
}

test "a 51st passage is refused and stays in the form, until there's room"
    with scenarios, test_tabs {
  set_time_limit(3m)
  play(() => {
    (ann, bo) = (joined("ann"), joined("bo"))
    ids = List.filled_by(50, _ => add_passage(ann))
    tab = ann.open_tab("/new-passage")
    fill_in_details(tab)
    tab.type("Bar 1, step 1, string 1", "7")
    tab.click("Add passage")
    expect tab.is_visible("You can add at most 50 passages in 24 hours. Try again later.")
    expect tab.value("Song") == "Low Tide" and tab.value("Bar 1, step 1, string 1") == "7"

    ann.send(Server.comments.add(suggest(ann, ids[0], "7 = ="), "It's a 7."))
    cast(ann, suggest(bo, add_passage(bo), "7 = ="), :support)

    ann.send(Server.passages.remove(ids[1], Seen.of(details_of("Low Tide"))))
    tab.click("Add passage")
    expect tab.is_visible("Low Tide: Intro")
    tab.close()

    kill()
    start([])
    wait(23h + 55m)
    expect add_passage(ann) fails e and e.message.contains("at most 50 passages")
    wait(10m)
    _ = add_passage(ann)
  })
}

test "a closed correction counts toward the limit, and a withdrawn one doesn't"
    with scenarios, test_tabs {
  set_time_limit(3m)
  play(() => {
    ann = joined("ann")
    passage_id = add_passage(ann)
    ids = List.filled_by(50, i => suggest(ann, passage_id, "{i % 25} {i / 25} 9"))
    _ = settle(signed_in("admin"), ids[0])
    tab = ann.open_tab("/passages/{passage_id}/correct")
    tab.type("Bar 1, step 1, string 1", "7")
    tab.type("In a few words", "One more")
    tab.click("Put it to a vote")
    expect tab.is_visible("You can add at most 50 corrections in 24 hours. Try again later.")
    expect tab.value("In a few words") == "One more" and tab.value("Bar 1, step 1, string 1") == "7"

    ann.send(Server.corrections.withdraw(ids[1]))
    tab.click("Put it to a vote")
    expect tab.texts(css("h1")) == ["One more"]
  })
}

test "a correction that a moderator has removed doesn't count toward the limit" with scenarios {
  set_time_limit(3m)
  play(() => {
    (ann, bo) = (joined("ann"), joined("bo"))
    passage_id = add_passage(bo)
    ids = List.filled_by(50, i => suggest(ann, passage_id, "{i % 25} {i / 25} 9"))
    cast(bo, ids[0], :oppose)
    expect suggest(ann, passage_id, "7 = =") fails e and e.message.contains("at most 50")
    take_down(signed_in("admin"), ids[0], votes: 1)
    _ = suggest(ann, passage_id, "7 = =")
    expect suggest(ann, passage_id, "8 = =") fails e and e.message.contains("at most 50")
  })
}

test "a 201st comment is refused and kept, until one is removed or goes with its correction"
    with scenarios, test_tabs {
  set_time_limit(3m)
  play(() => {
    (ann, bo) = (joined("ann"), joined("bo"))
    passage_id = add_passage(bo)
    (busy, quiet) = (suggest(bo, passage_id, "7 = ="), suggest(bo, passage_id, "8 = ="))
    for _ in 0..200 { ann.send(Server.comments.add(busy, "No.")) }
    tab = ann.open_tab("/corrections/{quiet}")
    tab.type("Your comment", "Nor this.")
    tab.click("Comment")
    expect tab.is_visible("You can add at most 200 comments in 24 hours. Try again later.")
    expect tab.value("Your comment") == "Nor this."

    ann.send(Server.comments.remove(busy, ann.send(Server.comments.list(busy))[0].id))
    tab.click("Comment")
    expect tab.texts(css("[aria-label=Comments] p")) == ["Nor this."]
    expect ann.send(Server.comments.add(quiet, "Again.")) fails e and e.kind is :forbidden
    bo.send(Server.corrections.withdraw(busy))
    ann.send(Server.comments.add(quiet, "Again."))
  })
}

test "a moderator has no limits, and nor has voting" with scenarios {
  set_time_limit(3m)
  play(() => {
    ((mod, _), bo) = (invited("mod", :moderator), joined("bo"))
    ids = List.filled_by(51, _ => suggest(mod, add_passage(mod), "7 = ="))
    for i in 0..201 {
      mod.send(Server.comments.add(ids[0], "Yes."))
      cast(bo, ids[i % 51], :support)
    }
  })
}

test "of several passages that race for the last place, just one is saved" with scenarios {
  set_time_limit(3m)
  play(() => {
    ann = joined("ann")
    for _ in 0..49 { _ = add_passage(ann) }
    simulate(only: [], () => {
      statuses = tasks.map_index(3, i => {
        ann.post_call(Server.passages.add(riff([1]), details_of("Song {i}"))).status()
      })

      expect statuses.sorted() == [200, 403, 403] and ann.send(Server.passages.list()).size == 50
    })
  })
}

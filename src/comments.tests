import test_tabs { css }
import server/scenarios { anonymous, wait }
import ./corrections
import ./main { play }
import ./helpers/users { joined, set_enabled, signed_in }
import ./helpers/votes { open_vote, settle }

with scenarios

test "people argue under a correction, and each comment shows its author's vote" with test_tabs {
  play(() => {
    (ann, bo) = (joined("ann"), joined("bo"))
    (id, other_id) = (open_vote(ann, [], [copy bo]), open_vote(ann, [], []))
    tab = bo.open_tab("/corrections/{id}")
    tab.type("Your comment", "That's the bass player.")
    tab.click("Comment")
    ann.send(Server.comments.add(id, "There's no bass on this track."))
    ann.send(Server.comments.add(other_id, "This one is elsewhere."))
    wait(2s)
    expect tab.texts(css("[aria-label=Comments] :is(b, .badge, p)"))
      == ["bo", "Against", "That's the bass player.", "ann", "There's no bass on this track."]
    expect tab.value("Your comment") == "" and not tab.is_visible("Remove ann's comment")

    tab.click("Remove bo's comment")
    tab.click("Remove")
    expect tab.texts(css("[aria-label=Comments] b")) == ["ann"]
  })
}

test "a comment, and its author's card, say that their vote wasn't counted" with test_tabs {
  set_time_limit(2m)
  play(() => {
    (admin, bo) = (signed_in("admin"), joined("bo"))
    id = open_vote(admin, [], [copy bo])
    bo.send(Server.comments.add(id, "No."))
    set_enabled(admin, "bo", false)
    _ = settle(admin, id)
    set_enabled(admin, "bo", true)
    tab = signed_in("bo").open_tab("/?show=closed")
    expect tab.texts(css(".count, .remark")) == ["0 for, 0 against", "Your vote wasn't counted"]
    tab.click("A fix")
    expect tab.texts(css("[aria-label=Comments] .badge")) == ["Against", "Not counted"]
    expect tab.texts(css("[aria-label='Not counted'] li")) == ["bo (against)"]
  })
}

test "only its author or a moderator removes a comment, even after the vote has closed" {
  play(() => {
    (ann, bo, admin) = (joined("ann"), joined("bo"), signed_in("admin"))
    id = open_vote(ann, [], [])
    _ = settle(admin, id)
    bo.send(Server.comments.add(id, "Good riddance."))
    remove = Server.comments.remove(id, bo.send(Server.comments.list(id))[0].id)
    expect ann.send(remove) fails e and e.message == "That isn't your comment."
    expect anonymous().send(Server.comments.list(id)) fails e and e.kind is :signed_out
    admin.send(remove)
    expect bo.send(remove) fails e and e.message == "That comment has been removed."
  })
}

test "a correction that has comments can be withdrawn, and then takes no more" {
  play(() => {
    (ann, bo) = (joined("ann"), joined("bo"))
    id = open_vote(ann, [], [])
    bo.send(Server.comments.add(id, "Did you mean bar 2?"))
    ann.send(Server.corrections.withdraw(id))
    expect bo.send(Server.comments.add(id, "Hello?")) fails e and e.kind is :not_found
  })
}

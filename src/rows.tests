import server/scenarios
import ../share/tab { riff }
import ./corrections
import ./main { play_after_upgrade }
import ./passages
import ./verdicts { Verdict }
import ./helpers/users { joined, signed_in }
import ./helpers/votes { accept, settle, suggest }

test "votes from before bars could move keep their standing, and then follow their bars"
    with scenarios {
  play_after_upgrade(() => {
    (admin, ann) = (signed_in("admin"), joined("ann"))
    pages = ["seven", "six", "four"].map(id => ann.send(Server.corrections.get(id)))
    expect pages.map(page => copy page.revision.before.tab)
      == [riff([5, 5, 3]), riff([5, 5, 7]), riff([5, 5, 3])]
    expect pages.map(page => copy page.revision.after)
      == [riff([5, 5, 7]), riff([5, 6, 7]), riff([5, 5, 4])]
    expect pages.map(page => page.summary.closed is none) == [false, true, true]
    for page in pages {
      id = page.summary.id
      outcome: Outcome = if id == "four" { :overtaken } else { :accepted }
      expect page.summary.verdict == Verdict { id, outcome, supporters: 1, opponents: 0 }
    }

    _ = accept(admin, suggest(ann, "tide", "+5 = = ="))
    expect accept(admin, "six") == riff([5, 5, 6, 7])
    expect ann.send(Server.corrections.get("seven")) == pages[0]
  })
}

test "a passage's tab at the upgrade is still known after it has been corrected" with scenarios {
  play_after_upgrade(() => {
    (admin, ann) = (signed_in("admin"), joined("ann"))
    first_tab = Server.passages.first_tab("tide")
    expect ann.send(first_tab) == riff([5, 5, 7])
    expect accept(admin, "six") == riff([5, 6, 7])
    expect ann.send(first_tab) == riff([5, 5, 7])

    // This closes later, and shows a tab from before the upgrade.
    expect settle(admin, "four") == :overtaken
    expect accept(admin, suggest(ann, "tide", "+1 = = -")) == riff([1, 5, 6])
    expect ann.send(first_tab) == riff([5, 5, 7])
  })
}

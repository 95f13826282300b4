import test_tabs { css, wait }
import server/scenarios
import ./account { joined, signed_in }
import ./main { play }
import ./people { set_enabled }
import ./sample { sample_site }
import ./verdicts { open_vote, quarrel, settle }

with scenarios, test_tabs

test "the rivals' screen draws each rivalry, and lists the reader's own" {
  set_time_limit(2m)
  play(() => {
    _ = sample_site()
    tab = signed_in("Jonas").open_tab("/rivals")
    expect tab.texts(css("figure text")).sorted() == ["Ines", "Jonas", "Mara", "Theo"]
    expect tab.texts(css("figure .me")) == ["Jonas"] and tab.count(css("figure a")) == 4
    expect tab.attribute(css("figure a:first-of-type"), "aria-label")
      == "Mara and Theo disagreed on 6 of 7 shared votes"
    expect tab.texts(css("[aria-label='Your rivals'] a")).sorted() == ["Ines", "Mara"]
  })
}

test "the table has every pair's record, with the rivals first" {
  set_time_limit(2m)
  play(() => {
    tab = sample_site().admin.open_tab("/rivals")
    expect tab.count(css("tbody tr")) == 14  // Priya and Wes have never shared a closed vote.
    expect tab.texts(css(".pair-badge"))[..5]
      == ["Rivals", "Rivals", "Rivals", "Rivals", "2 votes short of five"]

    tab.visit("/rivals?search=mara&sort=names")
    expect tab.texts(css("tbody tr")) == [
      "Ines and Mara 1 5 Mostly agree",
      "Jonas and Mara 4 1 Rivals",
      "Mara and Priya 0 3 2 votes short of five",
      "Mara and Theo 6 1 Rivals",
      "Mara and Wes 0 3 2 votes short of five",
    ]

    tab.visit("/rivals?search=mara&sort=-agreed")
    expect tab.texts(css("tbody a"))[0] == "Ines and Mara"
    tab.visit("/rivals?search=mara&sort=-disagreed")
    expect tab.texts(css("tbody a"))[..2] == ["Mara and Theo", "Jonas and Mara"]
  })
}

test "a pair's screen has the closed votes that both took part in, and no others" {
  set_time_limit(2m)
  play(() => {
    (admin, bo, cy) = (signed_in("admin"), joined("bo"), joined("cy"))
    tab = cy.open_tab("/rivals")
    expect tab.has_text(css("main"), "Nobody is anybody's rival yet.")
    quarrel(admin, bo, cy, times: 3)
    for _ in 0..3 {
      wait(1m)
      _ = settle(admin, open_vote(admin, [copy bo, copy cy], [], "Agreed"))
    }

    _ = settle(admin, open_vote(admin, [copy bo], [], "Alone"))
    _ = open_vote(admin, [copy cy], [copy bo], "Still open")
    wait(2s)
    tab.click("bo and cy")
    expect tab.texts(css("hgroup p, .pair-badge"))
      == ["They've disagreed on 3 of 6 shared votes. Only closed votes count.", "Evenly split"]
    expect tab.texts(css("tbody a")) == ["Agreed", "Agreed", "Agreed", "A fix", "A fix", "A fix"]
    expect tab.texts(css("tbody tr:last-child .badge")) == ["For", "Against"]

    tab.visit("/rivals/nobody/else")
    expect tab.is_visible("Those two haven't shared a closed vote.")
  })
}

test "no screen calls a disabled person a rival, though their records stay" {
  set_time_limit(2m)
  play(() => {
    site = sample_site()
    set_enabled(site.admin, "Mara", false)
    tab = signed_in("Jonas").open_tab("/rivals")
    expect tab.texts(css("figure text")).sorted() == ["Ines", "Jonas", "Theo"]
    expect tab.texts(css("[aria-label='Your rivals'] a")) == ["Ines"]
    expect tab.texts(css("tbody tr"))[..4] == [
      "Ines and Jonas 4 1 Rivals",
      "Ines and Theo 4 2 Rivals",
      "Mara and Theo 6 1 Not rivals while one is disabled",
      "Jonas and Mara 4 1 Not rivals while one is disabled",
    ]

    tab.click("Mara and Theo")
    expect tab.texts(css(".pair-badge")) == ["Not rivals while one is disabled"]
    set_enabled(site.admin, "Mara", true)
    wait(2s)
    expect tab.texts(css(".pair-badge")) == ["Rivals"]
  })
}

import calls { Edit }
import test_tabs { BrowserTab, css }
import server/scenarios
import ../share/edition { Edition }
import ../share/revision { Revision }
import ../share/tab { Bar, Note, Setup, Step, Tab }
import ./account
import ./comments
import ./corrections
import ./main { play }
import ./passages { Details }
import ./helpers/library { add_passage }
import ./helpers/sample { sample_site }
import ./helpers/users { joined, signed_in }
import ./helpers/votes { cast, open_vote, settle, suggest }

with scenarios, test_tabs

fn titles(tab: BrowserTab) -> List<Text> { tab.texts(css(".cards h3")) }

fn choose(tab: BrowserTab, position: Int) { tab.click(css("[role=tab]:nth-child({position})")) }

test "a new site has no votes, and says that a majority is enough" {
  play(() => {
    tab = joined("ann").open_tab("/")
    expect tab.has_text(css(".rule"), "a correction only needs a majority")
    expect tab.has_text(css(".empty"), "Nothing is in dispute.")
  })
}

test "the board shows how each open correction stands, and which wait for this person" {
  set_time_limit(2m)
  play(() => {
    _ = sample_site()
    tab = signed_in("Theo").open_tab("/")
    expect tab.texts(css(".rule a")) == ["4 pairs of them"]
    expect tab.texts(css("[role=tab] .badge")) == ["3", "0", "1"]
    expect tab.texts(css(".status-badge"))
      == ["Needs a majority", "Needs rivals", "Ready to accept"]
    expect tab.texts(css(".count")) == ["1 for, 2 against", "3 for, 1 against", "3 for, 1 against"]
    expect tab.texts(css(".remark")) == ["You voted against", "You voted against", "You voted for"]
    expect tab.texts(css(".bar-number")) == ["2", "1", "4"]
    expect tab.texts(css(".changed b")) == ["3", "2", "5"]
    expect tab.attribute(css(".cards li:first-child .for"), "style") == "flex-grow: 1;"
    expect tab.attribute(css(".cards li:first-child .against"), "style") == "flex-grow: 2;"
    choose(tab, 3)
    expect titles(tab) == ["The melody note is on the B string"]

    jonas = signed_in("Jonas").open_tab("/?show=waiting", browser: "phone")
    expect titles(jonas) == ["There's an F# in the run"]
    expect jonas.texts(css(".remark")) == ["A rival of yours backs this"]
  })
}

test "a passage lists just its own corrections, with the open ones first" {
  play(() => {
    site = sample_site()
    tab = site.admin.open_tab("/passages/{site.passage_ids[1]}")
    expect tab.texts(css("[aria-label='Open votes'] h3")) == ["There's an F# in the run"]
    expect tab.texts(css("[aria-label='Closed votes'] h3"))
      == ["Slide into the chord", "No pull-off here, it's picked"]
  })
}

test "closed votes come in pages, in the order that they closed" {
  play(() => {
    admin = signed_in("admin")
    ids = List.filled_by(26, i => open_vote(admin, [], [], "Fix {i}"))
    for id in ids.reversed() {
      _ = settle(admin, id)
      test_tabs.wait(1s)
    }

    tab = admin.open_tab("/")
    choose(tab, 4)
    expect titles(tab) == List.filled_by(24, i => Text("Fix {i}"))
    tab.click("Older votes")
    expect titles(tab) == ["Fix 24", "Fix 25"]
  })
}

test "open votes come in pages too, and the tabs count them all" {
  set_time_limit(2m)
  play(() => {
    (ann, bo) = (joined("ann"), joined("bo"))
    for _ in 0..26 { _ = open_vote(ann, [], []) }
    tab = bo.open_tab("/")
    expect titles(tab).size == 24
    expect tab.texts(css("[role=tab] .badge")) == ["26", "26", "0"]

    tab.click("Older votes")
    expect titles(tab).size == 2
    choose(tab, 2)
    expect titles(tab).size == 24
  })
}

// Follows `link` to the last page, and returns the titles in the list that's called `label`.
fn paged_titles(tab: BrowserTab, label: Str, link: Str) -> List<Text> {
  var found = List<Text>()
  loop {
    shown = tab.texts(css("[aria-label='{label}'] h3"))
    expect 1 <= shown.size <= 24
    found.append(shown)
    if not tab.is_visible(link) { return found }
    tab.click(link)
  }
}

test "each list of cards has just its own corrections, newest first and a page at a time" {
  set_time_limit(3m)
  play(() => {
    (admin, ann, bo) = (signed_in("admin"), joined("ann"), joined("bo"))
    passage_id = add_passage(ann)

    // They take turns to be closed, voted against by Bo, and ready without him.
    for i in 0..78 {
      id = suggest(ann, passage_id, "{i % 25} {i / 25} 9", "Fix {i}")
      match i % 3 {
        0 => _ = settle(admin, id)
        1 => cast(bo, id, :oppose)
        else => cast(admin, id, :support)
      }

      test_tabs.wait(30m)  // which keeps Ann under the daily limit
    }

    tab = bo.open_tab("/")
    lists: [(Text, Str, Str, List<Int>)] = [
      ("/", "Open", "Older votes", [1, 2]),
      ("/?show=waiting", "Needs my vote", "Older votes", [2]),
      ("/?show=ready", "Ready", "Older votes", [2]),
      ("/?show=closed", "Closed", "Older votes", [0]),
      ("/passages/{passage_id}", "Open votes", "Older open votes", [1, 2]),
      ("/passages/{passage_id}", "Closed votes", "Older closed votes", [0]),
    ]

    for (address, label, link, turns) in lists {
      tab.visit(address)
      numbers = List.filled_by(78, i => 77 - i).filter(i => turns.has(i % 3))
      expect paged_titles(tab, label, link) == numbers.map(i => Text("Fix {i}"))
    }
  })
}

test "the screens fit a phone, even with the widest tab and the longest names" {
  set_time_limit(2m)
  play(() => {
    (ann, long_name) = (joined("ann"), "W".repeat(100))
    _ = ann.send(Server.account.rename(Edit.of("ann", long_name)))
    before = widest_tab(12)
    details = Details { song: long_name, artist: long_name, section: long_name, tempo: 240 }
    passage_id = ann.send(Server.passages.add(before, details))
    revision = Revision.in_place(Edition.first(before), widest_tab(24))
    id = ann.send(Server.corrections.propose(passage_id, revision, long_name, long_name))
    ann.send(Server.comments.add(id, long_name))

    tab = ann.open_tab("/")
    tab.resize(390, 800)
    passage = "/passages/{passage_id}"
    for address in ["/", "/passages", passage, "{passage}/correct", "/corrections/{id}"] {
      tab.visit(address)
      expect tab.has_text(css("main"), long_name) and not tab.overflows_horizontally(css("html"))
    }

    // Long names wrap, but a note stays on its own string.
    note = css("[aria-label=After] .bar:first-child .string:first-of-type .cell:first-of-type b")
    expect tab.bounding_box(note).height < 20
  })
}

fn widest_tab(fret: Int) -> Tab {
  chord: Step = [Note { fret, technique: :hammer_on }; 6]
  bars = List.filled(8, Bar { steps: List.filled(16, chord) })
  Tab { setup: Setup { meter: :four_four_fine }, bars }
}

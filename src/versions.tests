// How a correction's two versions are shown, on its page and on its card.
import test_tabs { css }
import server/scenarios
import ../share/revision { Revision, edition_of, revision_of }
import ../share/tab { Setup, Tab, on_steps, riff }
import ./corrections
import ./main { play }
import ./passages
import ./helpers/library { add_passage, details_of }
import ./helpers/screens { frets_in, other_changes }
import ./helpers/users { joined, signed_in }
import ./helpers/votes { accept, sides, suggest }

with scenarios, test_tabs

test "a new capo and tuning are put in words, mark no note, and are each version's own" {
  play(() => {
    ann = joined("ann")
    _ = suggest(ann, add_passage(ann), "= = =", setup: Setup { tuning: :drop_d, capo: 2 })
    tab = ann.open_tab("/")
    words: List<Text> = ["Tuning: Standard becomes Drop D", "Capo: none becomes 2"]
    expect other_changes(tab) == words and tab.count(css(".changed")) == 0
    tab.click("A fix")
    expect other_changes(tab) == words and tab.count(css(".changed")) == 0
    expect tab.texts(css("summary")) == ["2 changes"]
    expect tab.texts(css(".before .setup li"))[..2] == ["Standard tuning", "4/4 in eighths"]
    expect tab.texts(css(".after .setup li"))[..2] == ["Drop D tuning", "Capo 2"]
    expect tab.texts(css(".bar:first-child .string:last-child .string-name")) == ["E", "D"]
  })
}

test "just an inserted or a removed bar is marked, and an open correction is renumbered" {
  set_time_limit(2m)
  play(() => {
    (admin, ann) = (signed_in("admin"), joined("ann"))
    passage_id = add_passage(ann, [5, 5, 7])
    ids = ["= 6 =", "+5 = = =", "= = -"].map(plan => suggest(ann, passage_id, plan))
    tab = ann.open_tab("/corrections/{ids[2]}")
    expect tab.texts(css("[aria-label=Before] .bar-heading :is(span, b)"))
      == ["1", "2", "3", "Removed"]
    expect tab.count(css("[aria-label=After] :is(.changed, .fate)")) == 0

    _ = accept(admin, ids[1])
    tab.visit("/corrections/{ids[1]}")
    expect (frets_in(tab, "Before"), frets_in(tab, "After")) == ("5 5 7", "5 5 5 7")
    expect tab.texts(css("[aria-label=After] .bar-heading :is(span, b)"))
      == ["1", "Inserted", "2", "3", "4"]
    expect tab.count(css(":is([aria-label=Before], [aria-label=After]) .changed")) == 1

    tab.visit("/corrections/{ids[0]}")
    tab.click(css("summary"))
    expect tab.texts(css("details li")) == ["Bar 3, beat 1, string 1 (e): 5 becomes 6"]
    tab.visit("/passages/{passage_id}")
    expect tab.texts(css(".cards .bar-number")) == ["3", "3", "1"]
    expect other_changes(tab) == ["Bar 3 is removed", "Bar 1 is inserted"]
  })
}

test "an overtaken correction says why, on its card and on its page" {
  set_time_limit(2m)
  play(() => {
    (admin, ann, capo) = (signed_in("admin"), joined("ann"), Setup { capo: 2 })
    tab = ann.open_tab("/")
    cases: List<(Str, Setup, Str, Setup, Str)> = [
      ("6 = =", Setup {}, "- = =", Setup {}, "its bar 1 was removed"),
      ("= 6 =", Setup {}, "+1 = 9 =", Setup {}, "its bar 2 (now bar 3) has other notes"),
      ("6 = =", Setup {}, "= = =", capo, "the capo is now at fret 2"),
      ("= = -", Setup {}, "+1 = = =", Setup {}, "the passage has gained or lost a bar"),
      ("= = =", capo, "4 = =", Setup {}, "the passage has other notes"),
    ]

    for (plan, setup, winner, winning_setup, reason) in cases {
      passage_id = add_passage(ann, [5, 5, 7])
      id = suggest(ann, passage_id, plan, setup: setup)
      _ = accept(admin, suggest(ann, passage_id, winner, setup: winning_setup))
      tab.visit("/passages/{passage_id}")
      expect tab.is_visible("Overtaken, as {reason}.")
      tab.visit("/corrections/{id}")
      expect tab.has_text(css(".alert"), "This is overtaken, as {reason}.")
    }
  })
}

test "taking the capo off, or a new time, is given as the reason for overtaking" {
  set_time_limit(2m)
  play(() => {
    (admin, ann) = (signed_in("admin"), joined("ann"))
    with_capo = Tab { ..riff([1, 2, 3]), setup: Setup { capo: 2 } }
    first = ann.send(Server.passages.add(with_capo, details_of("Dew")))
    _ = suggest(ann, first, "7 = =")
    _ = accept(admin, suggest(ann, first, "= = =", setup: Setup {}))
    tab = ann.open_tab("/passages/{first}")
    expect tab.texts(css("[aria-label='Closed votes'] .other-changes li"))
      == ["Capo: 2 becomes none"]
    tab.click(css("[aria-label='Open votes'] h3 a"))
    expect tab.has_text(css(".alert"), "overtaken, as the capo was taken off.")

    second = add_passage(ann, [5])
    id = suggest(ann, second, "7")
    waltz = Revision.in_place(edition_of([5]), on_steps(:three_four, [0]))
    _ = accept(admin, ann.send(Server.corrections.propose(second, waltz, "A waltz", "")))
    tab.visit("/corrections/{id}")
    expect tab.has_text(css(".alert"), "overtaken, as the time is now 3/4.")
  })
}

test "a phone shows the bar that changes, and the vote buttons, without scrolling" {
  set_time_limit(2m)
  play(() => {
    (ann, frets) = (joined("ann"), [1, 2, 3, 4, 5, 6, 7, 8])
    revision = revision_of(frets, [1, 2, 3, 4, 5, 6, 7, 9])
    id = ann.send(
      Server.corrections.propose(
        add_passage(ann, frets),
        revision,
        "It ends on a 9",
        "Listen at 0:12.",
      )
    )
    tab = joined("bo").open_tab("/")
    tab.resize(390, 800)
    tab.visit("/corrections/{id}")
    labels: [Str] = ["Bar 8, as it stands", "Bar 8, as proposed"]
    expect labels.map(label => frets_in(tab, label)) == ["8", "9"]

    // Each is wholly above the next, and the last is the nav at the foot of the screen.
    targets: List<Text> = [
      css("[aria-label='{labels[0]}']"),
      css("[aria-label='{labels[1]}']"),
      css(".choices"),
      css(".shell nav"),
    ]
    boxes = targets.map(target => tab.bounding_box(target))
    expect boxes[0].y > 0 and boxes[3].y < 800
    for i in 0..3 { expect boxes[i].y + boxes[i].height <= boxes[i + 1].y }
    tab.click("Vote for")
    expect sides(ann, id) == "bo / "

    expect (frets_in(tab, "Before"), frets_in(tab, "After"))
      == ("1 2 3 4 5 6 7 8", "1 2 3 4 5 6 7 9")
    expect tab.is_visible("Play as it stands") and tab.is_visible("Play as proposed")
  })
}

test "a bend isn't called the same pitches, in the form, while it's open or once it's closed" {
  set_time_limit(2m)
  play(() => {
    (admin, ann) = (signed_in("admin"), joined("ann"))
    tab = ann.open_tab("/passages/{add_passage(ann, [7])}/correct")
    tab.type("Bar 1, step 1, string 1", "7~")
    expect tab.texts(css("summary")) == ["1 change: the same pitches, played another way"]
    tab.type("Bar 1, step 1, string 1", "7b")
    expect tab.texts(css("summary")) == ["1 change"]
    tab.type("In a few words", "It's bent")
    tab.click("Put it to a vote")
    expect tab.texts(css("h1, summary")) == ["It's bent", "1 change"]
    _ = accept(admin, tab.address().trim_prefix("/corrections/"))
    tab.reload()
    expect tab.texts(css(".status-badge, summary")) == ["Accepted", "1 change"]
  })
}

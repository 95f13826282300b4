import test_tabs { BrowserTab, css }
import server/scenarios { anonymous, wait }
import ../share/tab { Bar, Note, Setup, riff }
import ../share/tab_text { c_then_g, on_g_string, power_chords, row_of }
import ./corrections
import ./main { play }
import ./helpers/library { add_passage, change_details, details_of }
import ./helpers/screens { drawn, fill_in_details, paste }
import ./helpers/users { joined, signed_in }
import ./helpers/votes { settle, suggest }

test "a passage's screen draws each note in its place, and copies as text"
    with scenarios, test_tabs {
  play(() => {
    var written = riff([1, 2])
    written.setup = Setup { tuning: :drop_d, capo: 2 }
    written.bars[1].steps[6][4] = Note { fret: 12, technique: :hammer_on }
    _ = joined("ann").send(Server.passages.add(written, details_of("Low Tide")))
    tab = joined("bo").open_tab("/passages")
    tab.click("Low Tide")
    expect drawn(tab, "The tab", bar: 1, string: 1) == "1 - - - - - - -"
    expect drawn(tab, "The tab", bar: 2, string: 5) == "- - - - - - h12 -"
    expect tab.texts(css(".bar:first-child .string-name")) == ["e", "B", "G", "D", "A", "D"]
    expect tab.texts(css(".setup li")) == ["Drop D tuning", "Capo 2", "4/4 in eighths", "120 bpm"]
    tab.click("Copy as text")
    expect tab.copied() == tab_text.write(written)
  })
}

test "the library lists everyone's passages by song" with scenarios, test_tabs {
  play(() => {
    (ann, bo) = (joined("ann"), joined("bo"))
    tab = bo.open_tab("/passages")
    expect tab.has_text(css("main"), "No passages yet")
    road = add_passage(ann, song: "Winter Road")
    _ = ["7 = =", "8 = ="].map(plan => suggest(bo, road, plan))
    _ = settle(signed_in("admin"), suggest(bo, road, "9 = ="))
    _ = add_passage(bo, song: "Low Tide")
    tab.reload()
    expect tab.texts(css("tbody tr"))
      == ["Low Tide Intro The Capos Standard 0", "Winter Road Intro The Capos Standard 2"]
  })
}

test "a contributor types a passage, and is told of a mistake in it" with scenarios, test_tabs {
  play(() => {
    tab = joined("ann").open_tab("/passages")
    tab.click("Add a passage")
    fill_in_details(tab)
    tab.click("Add passage")
    expect tab.is_visible("Write at least one note in the tab.")

    tab.type("Time", "3/4")
    tab.type("Capo", "Fret 3")
    tab.type("Bar 1, step 6, string 1", "5")
    tab.press("right")
    tab.press("down")
    expect tab.is_focused("Bar 2, step 1, string 2")
    tab.type("Bar 2, step 1, string 2", "99")
    tab.click("Add passage")
    expect tab.is_visible("“99” in bar 2 isn't a note. Use a fret from 0 to 24.")

    tab.type("Bar 2, step 1, string 2", "9b")
    tab.click("Add passage")
    expect drawn(tab, "The tab", bar: 1, string: 1) == "- - - - - 5"
    expect drawn(tab, "The tab", bar: 2, string: 2) == "9b - - - - -"
    expect tab.texts(css(".setup li")) == ["Standard tuning", "Capo 3", "3/4", "100 bpm"]

    tab.visit("/new-passage")
    expect tab.count(css("input.filled")) == 0 and tab.value("Capo") == "0"
  })
}

test "in a new passage, Time and Length hide notes, and don't move or clear them"
    with scenarios, test_tabs {
  set_time_limit(2m)
  play(() => {
    tab = joined("ann").open_tab("/new-passage")
    cells: [Str] = ["Bar 1, step 1, string 1", "Bar 1, step 8, string 1", "Bar 2, step 1, string 1"]
    for i, fret in ["3", "5", "7"] { tab.type(cells[i], fret) }
    tab.type("Time", "4/4 in sixteenths")
    expect cells.map(cell => tab.value(cell)) == ["3", "5", "7"]

    tab.type("Time", "3/4")
    tab.type("Length", "1 bar")
    expect tab.value(cells[0]) == "3" and tab.count(css("input.filled")) == 1

    tab.type("Time", "4/4 in eighths")
    tab.type("Length", "2 bars")
    expect cells.map(cell => tab.value(cell)) == ["3", "5", "7"]
    expect tab.count(css("input.filled")) == 3
  })
}

test "a contributor pastes a passage, and a lost reply doesn't add it twice"
    with scenarios, test_tabs {
  set_time_limit(2m)
  play(() => {
    ann = joined("ann")
    tab = ann.open_tab("/new-passage")
    tab.click("Paste a tab")
    tab.type("Tab as text", "Em G D")
    tab.click("Use this tab")
    expect tab.has_text(css("dialog"), "A tab needs six lines")
    tab.type("Tab as text", tab_text.write(riff([4, 5, 6])))
    tab.click("Use this tab")
    expect tab.value("Bar 3, step 1, string 1") == "6"

    fill_in_details(tab)
    tab.set_network(:lost_reply(1))
    tab.click("Add passage")
    wait(45s)
    expect drawn(tab, "The tab", bar: 3, string: 1) == "6 - - - - - - -"
    expect ann.send(Server.passages.list()).size == 1
  })
}

// Reads back a step of the editor from the top string down, as in "0 1 0 2 3 -".
fn chord_at(tab: BrowserTab, bar: Int, step: Int) -> Text {
  cells = List.filled_by(6, i => tab.value("Bar {bar}, step {step}, string {i + 1}"))
  cells.map(cell => if cell.is_empty() { Text("-") } else { copy cell }).join(" ")
}

test "a pasted tab keeps a first bar that has no | before it" with scenarios, test_tabs {
  set_time_limit(2m)
  play(() => {
    tab = joined("ann").open_tab("/new-passage")
    paste(tab, row_of("e B G D A E", "", c_then_g))
    expect chord_at(tab, bar: 1, step: 3) == "0 1 0 2 3 -"
    expect chord_at(tab, bar: 2, step: 3) == "3 0 0 0 2 3"
    expect tab.value("Length") == "2" and tab.count(css("input.filled")) == 11
  })
}

test "a pasted tab sets the tuning, and a refused one changes nothing" with scenarios, test_tabs {
  set_time_limit(2m)
  play(() => {
    tab = joined("ann").open_tab("/new-passage")
    paste(tab, row_of("e B G D A D", "|", power_chords))
    expect tab.value("Tuning") == "drop_d"

    refused = row_of("D A F C G C", "|", c_then_g)
    paste(tab, refused)
    expect tab.has_text(css("dialog"), "The strings are named D A F C G C")
    expect tab.value("Tab as text") == refused
    tab.click("Cancel")
    expect tab.value("Tuning") == "drop_d" and tab.count(css("input.filled")) == 6
    expect chord_at(tab, bar: 1, step: 1) == "- - - 0 0 0"
    expect chord_at(tab, bar: 1, step: 5) == "- - - 3 3 3"

    fill_in_details(tab)
    tab.click("Add passage")
    expect tab.texts(css(".setup li")) == ["Drop D tuning", "4/4 in eighths", "100 bpm"]
    expect tab.texts(css(".string-name")) == ["e", "B", "G", "D", "A", "D"]
  })
}

test "a tab with plain names keeps the chosen tuning and capo" with scenarios, test_tabs {
  set_time_limit(2m)
  play(() => {
    tab = joined("ann").open_tab("/new-passage")
    tab.type("Tuning", "Half step down")
    tab.type("Capo", "Fret 2")
    paste(tab, row_of("e B G D A E", "|", power_chords))
    expect chord_at(tab, bar: 1, step: 5) == "- - - 3 3 3"
    expect tab.value("Tuning") == "half_step_down" and tab.value("Capo") == "2"
  })
}

test "a passage that's copied as text is pasted with its tuning" with scenarios, test_tabs {
  set_time_limit(2m)
  play(() => {
    ann = joined("ann")
    var written = riff([1, 2, 3])
    written.setup.tuning = :open_d
    written.bars[2].steps[6][2] = Note { fret: 12, technique: :slide }
    tab = ann.open_tab("/passages/{ann.send(Server.passages.add(written, details_of("Dew")))}")
    tab.click("Copy as text")
    copied = tab.copied() else panic("the tab was copied")
    tab.visit("/new-passage")
    paste(tab, copied)
    expect tab.value("Tuning") == "open_d" and tab.value("Length") == "3"

    fill_in_details(tab)
    tab.click("Add passage")
    expect tab.is_visible("Low Tide: Intro")
    expect ann.send(Server.passages.get(tab.address().trim_prefix("/passages/"))).edition.tab
      == written
  })
}

test "a passage's capo is copied with it, and a pasted one sets Capo" with scenarios, test_tabs {
  set_time_limit(3m)
  play(() => {
    ann = joined("ann")
    written = Tab { ..riff([1]), setup: Setup { tuning: :drop_d, capo: 2 } }
    tab = ann.open_tab("/passages/{ann.send(Server.passages.add(written, details_of("Dew")))}")
    tab.click("Copy as text")
    copied = tab.copied() else panic("the tab was copied")
    expect copied.lines()[0] == "Capo 2"
    tab.visit("/new-passage")
    paste(tab, copied)
    expect tab.value("Tuning") == "drop_d" and tab.value("Capo") == "2"

    paste(tab, copied.replace("Capo 2", "CAPO 5"))
    expect tab.value("Capo") == "5"
    paste(tab, copied.replace("Capo 2", "Capo 13"))
    expect tab.has_text(css("dialog"), "A capo goes on a fret up to 12")
    tab.click("Cancel")
    expect tab.value("Capo") == "5"

    tab.type("Capo", "Fret 3")
    paste(tab, copied.replace("Capo 2\n", ""))
    expect tab.value("Capo") == "3"
  })
}

test "a pasted bend and slide come out as they're played" with scenarios, test_tabs {
  set_time_limit(2m)
  play(() => {
    tab = joined("ann").open_tab("/new-passage")
    paste(tab, on_g_string("7b(9)---5s7-----"))
    fill_in_details(tab)
    tab.click("Add passage")
    expect drawn(tab, "The tab", bar: 1, string: 3) == "7b - - - 5 /7 - -"
  })
}

test "a visitor can't read or add passages, and nobody adds an empty one" with scenarios {
  play(() => {
    expect anonymous().send(Server.passages.list()) fails e and e.kind is :signed_out
    expect add_passage(anonymous()) fails e and e.kind is :signed_out

    silence = Tab { setup: Setup {}, bars: [Bar.silent(:four_four)] }
    expect joined("ann").send(Server.passages.add(silence, details_of("4′33\u{2033}"))) fails e
      and e.message == "Write at least one note in the tab."
  })
}

test "its author retitles a passage, and then removes it" with scenarios, test_tabs {
  play(() => {
    ann = joined("ann")
    tab = ann.open_tab("/passages/{add_passage(ann)}")
    tab.click("More")
    tab.click("Edit details")
    tab.type("Song", "High Tide")
    tab.type("Tempo (bpm)", "500")
    tab.click("Save")
    expect tab.is_visible("Choose a tempo from 30 to 240.")
    tab.type("Tempo (bpm)", "80")
    tab.click("Save")
    expect tab.is_visible("High Tide: Intro") and tab.is_visible("80 bpm")

    tab.click("More")
    tab.click("Remove passage")
    tab.click("Remove")
    expect tab.address() == "/passages" and tab.has_text(css("main"), "No passages yet")
  })
}

test "nobody else changes a passage but a moderator, and one with corrections stays"
    with scenarios {
  play(() => {
    (ann, bo, admin) = (joined("ann"), joined("bo"), signed_in("admin"))
    id = add_passage(ann)
    retitle = Server.passages.update(id, Edit.of(details_of("Low Tide"), details_of("High Tide")))
    remove = Server.passages.remove(id, Seen.of(details_of("High Tide")))
    expect not bo.send(Server.passages.get(id)).may_edit
    expect bo.send(retitle) fails e and e.message == "That isn't your passage."
    expect bo.send(remove) fails e and e.message == "That isn't your passage."
    _ = admin.send(retitle)

    _ = suggest(bo, id, "7 = =")
    expect not ann.send(Server.passages.get(id)).may_remove
    expect admin.send(remove) fails e
      and e.message == "This passage has corrections, so it has to stay."
  })
}

const titles_reason =
  "This passage has corrections, so only a moderator can change its song, artist or section."

test "while a passage has any correction, only a moderator changes its titles" with scenarios {
  play(() => {
    (ann, bo, admin) = (joined("ann"), joined("bo"), signed_in("admin"))
    id = add_passage(ann)
    change_details(ann, id, it => it.song = "High Tide")

    correction_id = suggest(bo, id, "7 = =")
    expect change_details(ann, id, it => it.song = "Ebb") fails e and e.message == titles_reason
    expect change_details(ann, id, it => it.artist = "Ebb") fails e and e.message == titles_reason
    expect change_details(ann, id, it => it.section = "Ebb") fails e and e.message == titles_reason
    change_details(ann, id, it => it.tempo = 80)
    change_details(admin, id, it => it.song = "Neap Tide")

    bo.send(Server.corrections.withdraw(correction_id))
    change_details(ann, id, it => it.song = "Ebb")
    _ = settle(admin, suggest(bo, id, "7 = ="))
    expect change_details(ann, id, it => it.song = "Flood") fails e and e.message == titles_reason
  })
}

test "someone who is retitling a passage as its first correction comes can still save its tempo"
    with scenarios, test_tabs {
  set_time_limit(2m)
  play(() => {
    ann = joined("ann")
    id = add_passage(ann)
    tab = ann.open_tab("/passages/{id}")
    tab.click("More")
    tab.click("Edit details")
    tab.type("Song", "High Tide")
    _ = suggest(joined("bo"), id, "7 = =")
    wait(2s)
    tab.click("Save")
    expect tab.has_text(css("dialog"), titles_reason) and tab.value("Song") == "High Tide"

    tab.type("Song", "Low Tide")
    expect tab.count(css("dialog [readonly]")) == 3
    tab.type("Tempo (bpm)", "80")
    tab.click("Save")
    expect tab.is_visible("Low Tide: Intro") and tab.is_visible("80 bpm")
  })
}

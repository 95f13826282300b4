import test_tabs { BrowserTab, css }
import server/scenarios { TestClient, anonymous }
import ../share/tab { Bar, Note, Setup, riff }
import ../share/tab_text
import ./account { joined }
import ./main { play }

pub fn details_of(song: Str) -> Details {
  Details { song, artist: "The Capos", section: "Intro", tempo: 120 }
}

// Adds a passage of three bars, which begin with the frets 1, 2 and 3, and returns its id.
pub fn add_passage(author: TestClient, song: Str = "Low Tide") -> Text {
  author.send(Server.passages.add(riff([1, 2, 3]), details_of(song)))
}

// Reads back what's drawn on a string of a bar, as in "5 - h7 -". Both count from 1.
pub fn drawn(tab: BrowserTab, staff: Str, bar: Int, string: Int) -> Text {
  line = "[aria-label='{staff}'] .bar:nth-child({bar}) .string:nth-of-type({string}) .cell"
  tab.texts(css(line)).map(cell => if cell.is_empty() { Text("-") } else { copy cell }).join(" ")
}

test "a passage's screen draws each note in its place, and copies as text"
    with scenarios, test_tabs {
  play(() => {
    var written = riff([1, 2])
    written.setup = Setup { tuning: :drop_d, capo: 2 }
    written.bars[1].steps[6][4] = Note { fret: 12, technique: :hammer_on }
    _ = joined("ann").send(Server.passages.add(written, details_of("Low Tide")))
    tab = joined("bo").open_tab("/")
    tab.click("Low Tide")
    expect drawn(tab, "The tab", bar: 1, string: 1) == "1 - - - - - - -"
    expect drawn(tab, "The tab", bar: 2, string: 5) == "- - - - - - h12 -"
    expect tab.texts(css(".bar:first-child .string-name")) == ["e", "B", "G", "D", "A", "D"]
    expect tab.texts(css(".setup li")) == ["Drop D tuning", "Capo 2", "4/4 in eighths", "120 bpm"]
    tab.click("Copy as text")
    expect tab.copied() == tab_text.write(written)
  })
}

test "the library lists everyone's passages by song" with scenarios, test_tabs {
  play(() => {
    (ann, bo) = (joined("ann"), joined("bo"))
    tab = bo.open_tab("/")
    expect tab.has_text(css("main"), "No passages yet")
    _ = add_passage(ann, "Winter Road")
    _ = add_passage(bo, "Low Tide")
    tab.reload()
    expect tab.texts(css("tbody .song")) == ["Low Tide", "Winter Road"]
  })
}

test "a visitor can't read or add passages, and nobody adds an empty one" with scenarios {
  play(() => {
    expect anonymous().send(Server.passages.list()) fails e and e.kind is :signed_out
    expect add_passage(anonymous()) fails e and e.kind is :signed_out

    silence = Tab { setup: Setup {}, bars: [Bar.silent(:four_four)] }
    expect joined("ann").send(Server.passages.add(silence, details_of("4′33\u{2033}"))) fails e
      and e.message == "Write at least one note in the tab."
  })
}

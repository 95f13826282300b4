import test_tabs { css }
import server/scenarios { TestClient, anonymous }
import ../share/tab { Bar, Note, Setup, riff }
import ./account { joined }
import ./main { play }

pub fn details_of(song: Str) -> Details {
  Details { song, artist: "The Capos", section: "Intro", tempo: 120 }
}

// Adds a passage of three bars, which begin with the frets 1, 2 and 3, and returns its id.
pub fn add_passage(author: TestClient, song: Str = "Low Tide") -> Text {
  author.send(Server.passages.add(riff([1, 2, 3]), details_of(song)))
}

test "the library lists everyone's passages by song" with scenarios, test_tabs {
  play(() => {
    (ann, bo) = (joined("ann"), joined("bo"))
    tab = bo.open_tab("/")
    expect tab.has_text(css("main"), "No passages yet")
    _ = add_passage(ann, "Winter Road")
    _ = add_passage(bo, "Low Tide")
    tab.reload()
    expect tab.texts(css("tbody .song")) == ["Low Tide", "Winter Road"]
  })
}

test "a visitor can't read or add passages, and nobody adds an empty one" with scenarios {
  play(() => {
    expect anonymous().send(Server.passages.list()) fails e and e.kind is :signed_out
    expect add_passage(anonymous()) fails e and e.kind is :signed_out

    silence = Tab { setup: Setup {}, bars: [Bar.silent(:four_four)] }
    expect joined("ann").send(Server.passages.add(silence, details_of("4′33\u{2033}"))) fails e
      and e.message == "Write at least one note in the tab."
  })
}

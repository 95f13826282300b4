// Adding passages, and changing their details.
import calls { Edit }
import server/scenarios { TestClient }
import ../../share/tab { riff }
import ../passages { Details }

pub fn details_of(song: Str) -> Details {
  Details { song, artist: "The Capos", section: "Intro", tempo: 120 }
}

// Adds a passage of three bars, which begin with the frets 1, 2 and 3, and returns its id.
pub fn add_passage(author: TestClient, song: Str = "Low Tide") -> Text {
  author.send(Server.passages.add(riff([1, 2, 3]), details_of(song)))
}

pub fn add_riff(author: TestClient, frets: [Int]) -> Text {
  author.send(Server.passages.add(riff(frets), details_of("Low Tide")))
}

// Saves a change to the details as they stand.
pub fn change_details(editor: TestClient, id: Str, make_change: fn(edit Details)) {
  before = editor.send(Server.passages.get(id)).details
  var after = copy before
  make_change(edit after)
  _ = editor.send(Server.passages.update(id, Edit.of(before, after)))
  expect editor.send(Server.passages.get(id)).details == after
}

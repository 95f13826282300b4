// Adding passages, and changing their details.
import calls { Edit }
import server/scenarios { TestClient }
import ../../share/tab { riff }
import ../passages { Details }

pub fn details_of(song: Str) -> Details {
  Details { song, artist: "The Capos", section: "Intro", tempo: 120 }
}

// Adds a passage with a bar for each fret, and returns its id.
pub fn add_passage(author: TestClient, frets: [Int] = [1, 2, 3], song: Str = "Low Tide") -> Text {
  author.send(Server.passages.add(riff(frets), details_of(song)))
}

// Saves a change to the details as they stand.
pub fn change_details(editor: TestClient, id: Str, make_change: fn(edit Details)) {
  before = editor.send(Server.passages.get(id)).details
  var after = copy before
  make_change(edit after)
  _ = editor.send(Server.passages.update(id, Edit.of(before, after)))
  expect editor.send(Server.passages.get(id)).details == after
}

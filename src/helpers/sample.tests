// Sites with a history, for scenes and screenshots. The songs and the people are made up.
import server/scenarios { TestClient, wait }
import ../../share/revision { Revision }
import ../../share/tab { Setup }
import ../../share/tab_text
import ../corrections
import ../passages
import ../rows { Details }
import ./users { joined, signed_in }
import ./votes { cast, quarrel, settle }

pub data Sample { admin: TestClient, people: List<TestClient>, passage_ids: List<Text> }

const names: [Str] = ["Mara", "Theo", "Ines", "Jonas", "Priya", "Wes"]

const picking = """
  e|--------0-------|--------0-----3-|--------2-------|0~--------------|
  B|----0-------0---|----1-------1---|----3-------3p0-|0-------x---7b--|
  G|------0-------0-|------0---------|------2---------|0-------x-------|
  D|--2-------2-----|--2-------2-----|0-0-------0h2---|2---------------|
  A|----------------|3---------------|----------------|2---------------|
  E|0---------------|----------------|----------------|0---------------|
  """

const lick = """
  e|------------12--|15b-----12------|
  B|--------12h15---|------------15--|
  G|12h14-----------|----------------|
  D|----14----------|--------------14|
  A|----------------|----------------|
  E|----------------|----------------|
  """

// Each has a title, and then a character for each name: + is for, - is against, and A is the
// author. So Mara and Theo disagree on 6 of 7, Ines and Jonas on 4 of 5, Mara and Jonas on 4 of 5,
// and Theo and Ines on 4 of 6.
const closed_votes: [(Str, Str)] = [
  ("Open B, not the G string at 4", "+-+-+A"),
  ("The bass note is a low G", "-+-+A-"),
  ("No pull-off here, it's picked", "+-+-A+"),
  ("A ghost note before beat three", "-+-+-A"),
  ("The top note rings over", "+--A+ "),
  ("Slide into the chord", "++++ A"),
  ("It's a full bend", "-+A  -"),
]

const open_votes: [(Str, Str)] = [
  ("The melody note is on the B string", "++A-+ "),
  ("There's an F# in the run", "+-+ A+"),
  ("Second note is a fret higher", "A-+-  "),
]

pub fn sample_site() -> Sample {
  var site = Sample { admin: signed_in("admin"), people: names.map(joined), passage_ids: [] }
  site.add_song("Low Tide", "The Capos", "Intro", picking, Setup { capo: 2 })
  site.add_song("Winter Road", "Hollis Grey", "Solo at 2:14", lick, Setup {})
  site.add_song("Paper Lanterns", "June Okafor", "Verse", picking, Setup { tuning: :dadgad })
  for i, (title, votes) in closed_votes {
    id = site.hold_vote(i, title, votes)
    wait(9h)
    _ = settle(site.admin, id)
  }

  for i, (title, votes) in open_votes {
    _ = site.hold_vote(closed_votes.size + i, title, votes)
    wait(2h)
  }

  site
}

fn Sample.add_song(edit self, song: Str, artist: Str, section: Str, text: Str, setup: Setup) {
  written = tab_text.read(text, setup) catch _ { panic("the sample's tabs can be read") }
  details = Details { song, artist, section, tempo: 92 }
  @passage_ids.push(@people[@passage_ids.size].send(Server.passages.add(written, details)))
}

// Moves one note down a string, in a passage and at a step that depend on `number`.
fn Sample.hold_vote(self, number: Int, title: Str, votes: Str) -> Text {
  (author, passage_id) = (@people[votes.find('A') else 0], @passage_ids[(number + 2) % 3])
  before = author.send(Server.passages.get(passage_id)).edition
  var after = copy before.tab
  edit step = after.bars[number % before.tab.bars.size].steps[(number + 5) % 8]
  (step[0], step[1]) = (none, tab.Note { fret: number % 4 + 2 })
  reason = "Slow the record to half speed and listen to the tone. In the live video, her hand never leaves that position."
  id = author.send(
    Server.corrections.propose(passage_id, Revision.in_place(before, after), title, reason)
  )
  for i, mark in votes.bytes {
    if mark is '+' | '-' {
      cast(@people[i], id, if mark == '+' { :support } else { :oppose })
    }
  }

  id
}

// ## A small site

pub data SmallSite {
  admin: TestClient,
  ann: TestClient,
  bo: TestClient,
  sam: TestClient,
  sue: TestClient,
}

// Sam and Sue are the only rivals, and have disagreed on all five of the closed votes.
pub fn site_with_rivals() -> SmallSite {
  (admin, sam, sue) = (signed_in("admin"), joined("sam"), joined("sue"))
  quarrel(admin, sam, sue)
  SmallSite { admin, ann: joined("ann"), bo: joined("bo"), sam, sue }
}

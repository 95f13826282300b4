// The rows that the server saves. A form shows the message that follows each `where`.
import ../share/tab { Tab }

pub type UserName = Text
  where not it.is_blank() and it.char_count() <= 100, "Enter a name of up to 100 characters."

pub type Title = Text
  where not it.is_blank() and it.char_count() <= 100, "Fill this in, with up to 100 characters."

pub type Tempo = Int where 30 <= it <= 240, "Choose a tempo from 30 to 240."

// All of a passage that can be changed without a vote.
pub data Details { song: Title, artist: Title, section: Title, tempo: Tempo }

pub data Passage { details: Details, tab: Tab, author_id: Text, added_at: Moment }

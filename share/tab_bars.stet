// Reads the notes in one bar of a pasted tab.
import ./tab { Bar, Fret, Meter, Note, Step, Technique, string_count }
import ./tab_text { Unreadable }

const silence: Step = [none; string_count]

fn is_played(step: Step) -> Bool { step != silence }

// `lines` has the bar's text for each string, and `number` is for a refusal to name it by.
pub fn read_bar(lines: [Text], meter: Meter, number: Int) -> Bar {
  require lines.size == string_count

  columns = lined_up(read_columns(lines))
  if columns.count(is_played) > meter.steps_per_bar() {
    fail Unreadable { reason: "Bar {number} has more notes than fit in {meter.label}." }
  }

  Bar { steps: spread(columns, meter.steps_per_bar()) }
}

// ## From columns of text to steps

// Returns the notes that begin in each column.
fn read_columns(lines: [Text]) -> List<Step> {
  require lines.size == string_count

  var columns = List.filled(lines.map(line => line.size).max() else 0, silence)
  for string, line in lines {
    for column in 0..line.size {
      if not begins_note(line, column) { continue }
      note = note_at(line, column)
        else fail Unreadable { reason: "There's no fret {fret_at(line, column).utf8_lossy()}." }
      columns[column][string] = note
    }
  }

  columns
}

// People line a 9 up with either digit of a 10 in the same chord. But a note stays under the second
// digit if its string has another under the first.
fn lined_up(columns: [Step]) -> List<Step> {
  var moved = columns.list()
  for column in 1..columns.size {
    if not columns[column - 1].any(cell => cell is some(note) and note.fret >= 10) { continue }
    for string in 0..string_count {
      if moved[column - 1][string] is none {
        moved[column - 1][string] = moved[column][string]
        moved[column][string] = none
      }
    }
  }

  moved
}

// Text has no exact rhythm, so each chord goes on the step that's nearest to its place in the bar.
fn spread(columns: [Step], step_count: Size) -> List<Step> {
  require columns.count(is_played) <= step_count

  var steps = List.filled(step_count, silence), next_free = 0, left = columns.count(is_played)
  for column, chord in columns {
    if not is_played(chord) { continue }

    // A chord moves aside if its own step is taken, or if the chords after it need the room.
    step = min(max(column * step_count / columns.size, next_free), step_count - left)
    steps[step] = chord
    next_free = step + 1
    left -= 1
  }

  steps
}

// ## Notes and their marks

const digits = ascii_set("0123456789")

// In "7b9" and "7b(9)", the 9 is where the bend goes, and isn't a note.
fn begins_note(line: [u8], column: Int) -> Bool {
  match (line.get(column - 2), line.get(column - 1), line.get(column)) {
    (_, _, some('x' | 'X')) => true
    (_, some('0'..='9' | 'b' | 'B'), _) | (some('b' | 'B'), some('('), _) => false
    (_, _, here) => here is some('0'..='9')
  }
}

fn fret_at(line: [u8], column: Int) -> [u8] { line[column..line.skip(column, digits)] }

// Reads the note that begins in this column. It's none if the guitar has no such fret.
fn note_at(line: [u8], column: Int) -> Note? {
  if line[column] is 'x' | 'X' { return Note { fret: 0, technique: :muted } }
  number = fret_at(line, column)
  fret = try Fret.of(try number.parse_digits(10))
  Note { fret, technique: technique_between(line[..column], line.get(column + number.size)) }
}

// A note has one mark, and the one before its fret wins.
fn technique_between(before: [u8], after: u8?) -> Technique {
  if ends_in_slide(before) { return :slide }
  match (before.last(), after) {
    (some('h' | 'H'), _) => :hammer_on
    (some('p' | 'P'), _) => :pull_off
    (some('/' | '\\'), _) => :slide
    (_, some('b' | 'B')) => :bend
    (_, some('~')) => :vibrato
    else => :picked
  }
}

// Says whether the text ends in a fret and then an s. Either fret of a slide may be in brackets,
// and the first may have a mark of its own.
fn ends_in_slide(text: [u8]) -> Bool {
  marked = text.trim_end_chars("(")
  before = marked.strip_suffix("s") else marked.strip_suffix("S") else return false
  before.trim_end_chars(ascii_set(")~bB")).last() is some('0'..='9')
}

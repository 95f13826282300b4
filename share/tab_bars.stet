// Reads the notes in one bar of a pasted tab.
part proofs/tab_bars

import ./tab { Bar, Fret, Meter, Note, Step, Technique, string_count }
import ./tab_lines
import ./tab_text { Unreadable }

const silence: Step = [none; string_count]

fn is_played(step: Step) -> Bool { step != silence }

// The note that begins in this column, if any does.
spec fn cell_in(line: [u8], column: Int) -> Note? {
  if 0 <= column < line.size and begins_note(line, column) { note_at(line, column) } else { none }
}

pub spec fn notes_in(line: [u8]) -> [Note] {
  range_list(0, line.size).filter_map(column => cell_in(line, column))
}

pub spec fn notes_on(steps: [Step], string: Int) -> [Note] {
  require 0 <= string < string_count

  steps.filter_map(step => step[string])
}

// A line has a column for each character, and a sign outside ASCII is neither a note nor a mark.
pub spec fn as_drawn(text: [u8]) -> [u8] {
  claim result.size <= text.size by { chars_fit_in_bytes(text) }

  utf8_chars(text).map(c => if 0 <= c < 128 { u8(c) } else { '?' })
}

// Each string plays the notes that are on its line, in their order, and no others.
pub spec fn has_notes_of(bar: Bar, lines: [Text]) -> Bool {
  lines.size == string_count and every string in 0..string_count {
    notes_on(bar.steps, string) == notes_in(as_drawn(lines[string]))
  }
}

// How "Copy as text" draws a string at one step: a mark, the fret from the second column, a mark.
pub spec fn cell_text(cell: Note?) -> [u8] {
  note = cell else return "----"
  if note.technique == :muted { return "-x--" }
  lead: u8 = match note.technique {
    :hammer_on => 'h'
    :pull_off => 'p'
    :slide => '/'
    else => '-'
  }

  trail: u8 = match note.technique {
    :bend => 'b'
    :vibrato => '~'
    else => '-'
  }

  (tens, ones) = (u8('0' + note.fret / 10), u8('0' + note.fret % 10))
  if note.fret < 10 { [lead, ones, trail, '-'] } else { [lead, tens, ones, trail] }
}

pub spec fn is_copy_of(line: [u8], bar: Bar, string: Int) -> Bool {
  0 <= string < string_count
    and line.size == 4 * bar.steps.size
    and every at, step in bar.steps { line[4 * at..4 * at + 4] == cell_text(step[string]) }
}

pub spec fn are_copies_of(lines: [Text], bar: Bar) -> Bool {
  lines.size == string_count and every string, line in lines { is_copy_of(line, bar, string) }
}

// `texts` has the bar's text for each string, and `number` is for a refusal to name it by.
pub fn read_bar(texts: [Text], meter: Meter, number: Int) -> Bar {
  require texts.size == string_count
  claim never panics
  claim if succeeds {
    result.steps.size == meter.steps_per_bar() and has_notes_of(result, texts)
  }

  // A bar that was copied comes back with each note on its own step.
  claim every bar: Bar {
    if are_copies_of(texts, bar) and bar.steps.size == meter.steps_per_bar() {
      succeeds and result == bar
    }
  }

  lines = texts.map(in_columns)
  prove every bar: Bar {
    if are_copies_of(texts, bar) {
      lines == texts and every line in lines { is_plain(line) }
    }
  } by {
    copy_is_in_columns(texts, bar)
  }

  prove every bar: Bar {
    if are_copies_of(lines, bar) { has_only_frets(lines) }
  } by {
    copy_has_only_frets(lines, bar)
  }

  if has_other_bar_line(lines) { tab_lines.fail_for_signs() }
  written = read_columns(lines)
  prove every bar: Bar {
    if are_copies_of(lines, bar) { is_spaced_from(written, bar) }
  } by {
    copy_is_spaced(lines, bar, written)
  }

  columns = lined_up(without_indent(written, lines))
  proof spacing_leaves_room(columns, 0)
  if columns.count(is_played) > meter.steps_per_bar() {
    fail Unreadable { reason: "Bar {number} has more notes than fit in {meter.label}." }
  }

  steps = spread(columns, meter.steps_per_bar())
  prove every string in 0..string_count { notes_on(steps, string) == notes_in(lines[string]) } by {
    columns_have_notes(written, lines[string], string)
    silence_has_no_notes(columns, string)
    silence_has_no_notes(steps, string)
  }

  Bar { steps }
}

// ## From columns of text to steps

// Gives each character one byte, so that a mark such as ½ doesn't push along the notes after it.
fn in_columns(text: Str) -> Text {
  claim result == as_drawn(text)
  claim if text.is_ascii() { result == text }

  prove if text.is_ascii() { as_drawn(text) == text } by { ascii_is_as_drawn(text) }
  if text.is_ascii() { return text }
  var narrow = ""
  for c in text.chars {
    narrow.push_char(if c.utf8_size() == 1 { c } else { '?' })
  }

  narrow
}

// ? is what `in_columns` makes of a sign such as │.
const other_bar_lines = ascii_set(":!I+?")

// Whether a sign such as : runs down all six lines, with dashes on both sides. At either end of a
// bar it's only a repeat sign.
fn has_other_bar_line(lines: [Text]) -> Bool {
  require lines.size == string_count
  claim if is_plain(lines[0]) { not result }

  for column in 0..lines[0].size {
    if lines.all(line => divides(line, column)) { return true }
  }

  false
}

fn divides(line: [u8], column: Size) -> Bool {
  sign = line.get(column) else return false
  is_bar_line = other_bar_lines.has(sign) or (sign == ']' and line.get(column + 1) == '[')
  is_bar_line and line[..column].has('-') and line[column..].has('-')
}

spec fn has_only_frets(lines: [Text]) -> Bool {
  every line in lines {
    every column in 0..line.size {
      not begins_note(line, column) or note_at(line, column) is not none
    }
  }
}

spec fn are_columns_of(columns: [Step], lines: [Text]) -> Bool {
  lines.size == string_count
    and (every line in lines { line.size <= columns.size })
    and (any line in lines { line.size == columns.size })
    and every column, chord in columns {
      every string in 0..string_count { chord[string] == cell_in(lines[string], column) }
    }
}

// As in a copied bar, there are four columns to a step, and notes begin only in the second.
spec fn is_spaced(columns: [Step]) -> Bool {
  columns.size % 4 == 0 and every column, chord in columns { column % 4 == 1 or chord == silence }
}

// Returns the notes that begin in each column.
fn read_columns(lines: [Text]) -> List<Step> {
  require lines.size == string_count
  claim succeeds == has_only_frets(lines)
  claim if succeeds { are_columns_of(result, lines) }

  width = lines.map(line => line.size).max() else 0
  var columns = List.filled(width, silence)
  for string, line in lines {
    invariant columns.size == width and is_read_up_to(columns, lines, string, 0)

    for column in 0..line.size {
      invariant columns.size == width and is_read_up_to(columns, lines, string, column)

      if not begins_note(line, column) { continue }
      note = note_at(line, column)
        else fail Unreadable { reason: "There's no fret {fret_at(line, column).utf8_lossy()}." }
      columns[column][string] = note
    }
  }

  columns
}

const blanks = ascii_set(" \t")

// Spaces that all six lines begin with only pad the bar. Any others take their time, as dashes do.
fn without_indent(columns: [Step], lines: [Text]) -> [Step] {
  proved require are_columns_of(columns, lines)
  claim has_same_notes(result, columns)
  claim if lines[0].get(0) is some(first) and not blanks.has(first) { result == columns }

  indent = lines.map(line => line.bytes.skip(0, blanks)).min() else 0
  prove every line in lines { indent <= line.bytes.skip(0, blanks) }
  prove every column in 0..indent { columns[column] == silence }
  prove has_same_notes(columns[indent..], columns) by { indent_has_no_notes(columns, indent) }
  columns[indent..]
}

// People line a 9 up with either digit of a 10 in the same chord. But a note stays under the second
// digit if its string has another under the first.
fn lined_up(columns: [Step]) -> List<Step> {
  claim has_same_notes(result, columns)
  claim if is_spaced(columns) { result == columns }

  var moved = columns.list()
  for column in 1..columns.size {
    invariant moved.size == columns.size and has_same_notes(moved, columns)
    invariant if is_spaced(columns) { moved == columns }

    if not columns[column - 1].any(cell => cell is some(note) and note.fret >= 10) { continue }
    spec before = moved
    for string in 0..string_count {
      invariant is_moved_up_to(before, moved, column, string)

      if moved[column - 1][string] is none {
        moved[column - 1][string] = moved[column][string]
        moved[column][string] = none
      }
    }

    prove has_same_notes(moved, before) by { moving_keeps_notes(before, moved, column) }
  }

  moved
}

// Text has no exact rhythm, so each chord goes on the step that's nearest to its place in the bar.
fn spread(columns: [Step], step_count: Size) -> List<Step> {
  require columns.count(is_played) <= step_count
  claim result.size == step_count
  claim result.filter(is_played) == columns.filter(is_played)
  spec is_even = is_spaced(columns) and columns.size == 4 * step_count
  claim if is_even {
    every step, chord in result { chord == columns[4 * step + 1] }
  }

  var steps = List.filled(step_count, silence), next_free = 0, left = columns.count(is_played)
  for column, chord in columns {
    invariant left == columns[column..].count(is_played) and 0 <= next_free <= step_count - left
    invariant steps.size == step_count
      and every step in next_free..step_count { steps[step] == silence }
    invariant steps[..next_free].filter(is_played) == columns[..column].filter(is_played)

    invariant if is_even {
      next_free <= (column + 2) / 4
        and every step in 0..(column + 2) / 4 { steps[step] == columns[4 * step + 1] }
    }

    if not is_played(chord) { continue }

    // A chord moves aside if its own step is taken, or if the chords after it need the room.
    step = min(max(column * step_count / columns.size, next_free), step_count - left)
    prove if is_even { step == column / 4 } by { spacing_leaves_room(columns, column) }
    spec before = steps
    steps[step] = chord
    proof silence_is_skipped(before[..step], next_free)
    prove steps[..step + 1] == before[..step] + [chord]
    next_free = step + 1
    left -= 1
  }

  proof silence_is_skipped(steps, next_free)
  steps
}

// ## Notes and their marks

const digits = ascii_set("0123456789")

fn begins_note(line: [u8], column: Size) -> Bool {
  claim never panics

  match (line.get(column - 1), line.get(column)) {
    (_, some('x' | 'X')) => true
    (some('0'..='9'), _) => false
    (_, some('0'..='9')) => not (is_bend_target(line, column) or is_in_bend_size(line, column))
    else => false
  }
}

// In "7b9", "7b(9)" and "7pb9", the 9 is where the bend goes. But in "pb7", the 7 is the fret.
fn is_bend_target(line: [u8], column: Int) -> Bool {
  require 0 <= column <= line.size

  marked = line[..column].trim_end_chars("(")
  if not ends_in_pre_bend(marked) { return marked.last() is some('b' | 'B') }
  marked[..marked.size - 2].trim_end_chars(")").last() is some('0'..='9')
}

fn ends_in_pre_bend(text: [u8]) -> Bool { text is [.., 'p' | 'P', 'b' | 'B'] }

// In "7b1/2" and "7b(1/2)", both the 1 and the 2 say how far the bend goes.
fn is_in_bend_size(line: [u8], column: Int) -> Bool {
  require 0 <= column < line.size

  start = if line.get(column - 1) == '/' { column - 2 } else { column }
  mark = line.get(if line.get(start - 1) is some('(' | '[') { start - 2 } else { start - 1 })
  if mark is not some('b' | 'B') or line.get(start + 3) is some('0'..='9') { return false }
  line[start..] is ['1', '/', '2' | '4', ..] | ['3', '/', '4', ..]
}

fn fret_at(line: [u8], column: Int) -> [u8] { line[column..line.skip(column, digits)] }

// Reads the note that begins in this column. It's none if the guitar has no such fret.
fn note_at(line: [u8], column: Int) -> Note? {
  require 0 <= column < line.size
  claim never panics

  if line[column] is 'x' | 'X' { return Note { fret: 0, technique: :muted } }
  number = fret_at(line, column)
  if number.size > 2 { return none }
  fret = try Fret.of(try number.parse_digits(10))
  Note { fret, technique: technique_between(line[..column], line[column + number.size..]) }
}

// The claims above find notes with these two functions, so they wouldn't notice a slip in either.
pub proof fn a_number_is_its_fret(line: [u8], column: Int, end: Int) {
  require 0 <= column < end <= line.size and line[column..end].all(c => c.is_digit())
  require line.get(column - 1) is none | some('-') and line.get(end) is not some('0'..='9')
  claim begins_note(line, column)
  claim every at in column + 1..end { not begins_note(line, at) }
  claim if note_at(line, column) is some(note) {
    note.fret == value_of_digits(line[column..end], 10) and note.technique != :muted
  }

  // No fret has three digits, so those are several notes, and one note can't stand for them.
  claim if end - column > 2 { note_at(line, column) is none }
}

pub proof fn an_x_is_a_muted_note(line: [u8], column: Int) {
  require line.get(column) is some('x' | 'X')
  claim cell_in(line, column) == Note { fret: 0, technique: :muted }
}

// A note has one mark, and the one before its fret wins.
fn technique_between(before: [u8], after: [u8]) -> Technique {
  if ends_in_slide(before) { return :slide }
  if ends_in_pre_bend(before.trim_end_chars("(")) { return :bend }
  match before.last() {
    some('h' | 'H') => :hammer_on
    some('p' | 'P') => :pull_off
    some('/' | '\\') => :slide
    _ if after.trim_start_chars(")") is ['b' | 'B', ..] | ['p' | 'P', 'b' | 'B', ..] => :bend
    _ if after.starts_with("~") => :vibrato
    else => :picked
  }
}

// Says whether the text ends in a fret and then an s. Either fret of a slide may be in brackets,
// and the first may have a mark of its own.
fn ends_in_slide(text: [u8]) -> Bool {
  marked = text.trim_end_chars("(")
  before = marked.strip_suffix("s") else marked.strip_suffix("S") else return false
  before.trim_end_chars(ascii_set(")]~bBpP")).last() is some('0'..='9')
}

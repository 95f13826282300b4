// Finds the strings in pasted text, and cuts each into its name and its bars.
part proofs/tab_lines

import unicode
import ./tab { string_count }
import ./tab_text { Unreadable }

// `drawing` is all that follows the name and its colon, which with any spaces took `start` columns.
// `blanks` has the number of bars that come before each stretch of only spaces, dots or the like.
pub type Line {
  pub readonly name: Text?,
  start: Size,
  drawing: Text,
  pub readonly bars: List<Text>,
  blanks: List<Int>,
}
  claim if @name is some(name) { name.get(0) is some('a'..='h' | 'A'..='H') }

  // Whatever else counts as a bar, each stretch between the bar lines that has a dash does.
  claim @bars.filter(bar => bar.has('-')) == dashed_parts(without_remark(@drawing).parts('|'))
  claim if is_tidy_drawing(@drawing) { @bars == enclosed_parts(@drawing) and @blanks.is_empty() }

spec fn dashed_parts(parts: [[u8]]) -> [[u8]] {
  parts.filter(part => part.has('-')).map(part => part.trim_end())
}

pub spec fn is_even(row: [Line]) -> Bool {
  row.size == string_count and every line in row { line.bars.size == row[0].bars.size }
}

// Returns rows of six lines, all of which have the same number of bars.
pub fn rows_in(texts: [Str]) -> List<List<Line>> {
  claim if succeeds {
    every row in result { is_even(row) }
  }

  claim if succeeds { are_rows_of(result, strings_among(cut_lines(texts))) }
  claim if is_tidy(texts) { succeeds and are_tidy_rows(result, texts) }

  lines = cut_lines(texts)
  prove if is_tidy(texts) {
    are_plain(lines)
      and are_tidy_strings(with_both_signs(lines), texts)
      and are_whole_rows(with_both_signs(lines))
  } by {
    blank_lines_are_skipped(lines, texts)
  }

  rows = rows_of(strings_among(lines))
  if has_wordy_row(lines) { fail_for_wordy_bar() }
  rows
}

// Each six strings make a row, in their order.
spec fn are_rows_of(rows: [List<Line>], strings: [Line]) -> Bool {
  rows.size * string_count == strings.size and every r, row in rows {
    row.size == string_count
      and every string, line in row { lacks_only_margin(line, strings[r * string_count + string]) }
  }
}

fn rows_of(strings: [Line]) -> List<List<Line>> {
  require strings.size % string_count == 0
  claim if succeeds {
    are_rows_of(result, strings) and every row in result { is_even(row) }
  }

  claim if are_whole_rows(strings) { succeeds }

  if strings.any(line => line.is_drawn_with_other_signs()) { fail_for_signs() }

  rows = strings.chunks(string_count).list().map(without_margin)
  prove are_rows_of(rows, strings)
  prove if are_whole_rows(strings) {
    every row in rows {
      is_even(row) and every line in row { is_tidy_drawing(line.drawing) }
    }
  } by {
    whole_rows_are_even(rows, strings)
  }

  if rows.any(row => row.any(line => line.bars.size != row[0].bars.size)) {
    fail Unreadable { reason: "Each of the six lines needs the same number of bars." }
  }

  if rows.any(has_blank_bar) { fail_for_blank_bar() }
  for r, row in rows {
    if has_wordy_bar(row, r == 0, r == rows.size - 1) { fail_for_wordy_bar() }
  }

  rows
}

fn fail_for_lines() {
  fail Unreadable { reason: "A tab needs six lines, one for each string, such as e|--3--5--|." }
}

pub fn fail_for_signs() {
  fail Unreadable { reason: "Draw the strings with - and the bar lines with |." }
}

fn fail_for_blank_bar() {
  fail Unreadable {
    reason: "A bar has only spaces, dots, / or %. Write out its notes, or draw it with -.",
  }
}

// ## Bars with no notes or dashes

// On fewer than six lines, spaces may only make room for a remark or a repeat sign. But a % is
// often on just one.
fn has_blank_bar(row: [Line]) -> Bool {
  require row.size == string_count
  claim if every line in row { is_tidy_drawing(line.drawing) } { not result }

  row[0].blanks.any(place => row.all(line => line.blanks.has(place)))
    or row.any(line => line.has_percent_bar())
}

fn Line.has_percent_bar(self) -> Bool {
  claim if is_tidy_drawing(@drawing) { not result }

  parts = @drawing.split('|').list()
  prove if is_tidy_drawing(@drawing) {
    every part in parts { part == "" or part.has('-') }
  } by {
    tidy_parts(@drawing)
  }

  parts.any(part => not part.has('-') and part.trim_start().starts_with("%"))
}

// A row with no other bars wouldn't be taken for strings.
fn has_blank_row(lines: [Line]) -> Bool {
  claim if are_plain(lines) { not result }

  var count = 0
  for line in lines {
    invariant if are_plain(lines) { count == 0 }

    if line.drawing.is_empty() { continue }
    count = if line.has_only_blanks() { count + 1 } else { 0 }
    if count == string_count { return true }
  }

  false
}

fn Line.has_only_blanks(self) -> Bool {
  (drawn, some(_)) = @drawing.cut_last('|') else return false
  not (@drawing.has('-') or @blanks.is_empty() or has_words(drawn)) and @bars.is_empty()
}

const blank_signs = ascii_set(" \t./%")

// At either end of a line, one dot is only padding, and a remark may follow.
fn is_blank_bar(part: Str, is_enclosed: Bool) -> Bool {
  plain = part.replace("…", "...")
  signs = plain.span(blank_signs)
  if is_enclosed { 0 < signs.size == plain.size } else { signs.trim().size > 1 }
}

// ## Bars of only words

fn fail_for_wordy_bar() {
  fail Unreadable { reason: "A bar has only words. Write out its notes, or draw it with -." }
}

// Words before a tab's first bar, or after its last, are a label or a remark. At the end of any
// other row they may be too, unless all six lines make room for them.
fn has_wordy_bar(row: [Line], is_first: Bool, is_last: Bool) -> Bool {
  claim if every line in row { is_tidy_drawing(line.drawing) } { not result }

  for line in row {
    (places, bar_count) = line.wordy_places()
    for place in places {
      is_inside_tab = (place > 0 or not is_first) and (place < bar_count or not is_last)
      if 0 < place < bar_count { return true }
      if is_inside_tab and row.all(it => it.blanks.has(place) or it.wordy_places().0.has(place)) {
        return true
      }
    }
  }

  false
}

// Returns how many bars of music come before each stretch of only words, and how many there are.
fn Line.wordy_places(self) -> (List<Int>, Int) {
  claim if is_tidy_drawing(@drawing) { result.0.is_empty() }

  parts = without_remark(@drawing).split('|').list()
  prove if is_tidy_drawing(@drawing) {
    every part in parts { part == "" or part.has('-') }
  } by {
    tidy_parts(@drawing)
  }

  var places = List<Int>(), played = 0
  for i, part in parts {
    invariant if is_tidy_drawing(@drawing) { places.is_empty() }

    is_enclosed = 0 < i < parts.size - 1
    if is_enclosed and is_only_words(part) {
      if places.last() != played { places.push(played) }
    } else if is_bar(part, is_enclosed) {
      played += 1
    }
  }

  (places, played)
}

// "rest 2 bars" counts, as it would be skipped, and so does "sax", whose x is no muted note.
fn is_only_words(part: Str) -> Bool {
  if part.is_empty() or part.has('-') { return false }
  if not part.chars.any(c => unicode.is_letter(c) and c is not 'x' | 'X') { return false }
  words = part.bytes.lower_ascii().split_where(c => not letters.has(c)).map(word => word.list())
  has_muted_note = words.any(word => not word.is_empty() and word.all(c => c == 'x'))
  not is_bar(part, true)
    or (has_words(part) and not has_muted_note and not part.bytes.any(c => c.is_digit()))
}

// A row with no other bars wouldn't be taken for strings. Its names tell it from a chord chart.
fn has_wordy_row(lines: [Line]) -> Bool {
  claim if are_plain(lines) { not result }

  var count = 0, has_wordy_line = false, is_after_music = false, is_found = false
  for line in lines {
    invariant if are_plain(lines) { not is_found }

    if line.drawing.is_empty() { continue }
    is_wordy = not line.drawing.has('-') and not line.wordy_places().0.is_empty()
    if line.name is not none and (is_wordy or line.has_only_blanks()) {
      (count, has_wordy_line) = (count + 1, has_wordy_line or is_wordy)
      if count == string_count and has_wordy_line and is_after_music { is_found = true }
      continue
    }

    (count, has_wordy_line) = (0, false)
    if line.is_surely_a_string() or (line.is_dashed() and has_note(line.drawing)) {
      if is_found { return true }
      is_after_music = true
    }
  }

  false
}

// ## Which lines are strings

// Every line that has a | and a - is a string, and they stay in their order.
fn strings_among(lines: [Line]) -> List<Line> {
  claim if succeeds {
    result.size > 0
      and result.size % string_count == 0
      and with_both_signs(result) == with_both_signs(lines)
      and every line in result { lines.has(line) }
  }

  claim if are_plain(lines) { succeeds and result == with_both_signs(lines) }

  drawn = lines.split_where(line => not line.looks_drawn())
  prove every block in drawn {
    every line in block { lines.has(line) and line.looks_drawn() }
  }

  blocks = drawn.map(strings_in)
  strings = blocks.flatten()
  prove every block in blocks {
    every line in block { lines.has(line) and line.looks_drawn() }
  }

  prove every line in strings { lines.has(line) and line.looks_drawn() }
  proof splitting_keeps_strings(lines)
  proof blocks_keep_strings(drawn, blocks)
  prove if are_plain(lines) { strings == with_both_signs(strings) } by {
    filter_all(strings, line => line.drawing.has('|') and line.drawing.has('-'))
  }

  if has_blank_row(lines) { fail_for_blank_bar() }
  if strings.is_empty() or strings.size % string_count != 0 or blocks.any(is_broken_row) {
    fail_for_lines()
  }

  if skips_a_row(lines, strings) { fail_for_signs() }
  strings
}

// Whatever made them look like headings, six dashed lines in a row with a note among them are
// likelier to be music, which mustn't vanish.
fn skips_a_row(lines: [Line], strings: [Line]) -> Bool {
  claim if are_plain(lines) { not result }

  if lines.all(line => line.drawing.is_empty() or line.has_both_signs()) { return false }
  kept = Set.of(strings.map(line => line.drawing[..]))
  texts = lines.map(line => line.drawing[..]).filter(text => not text.is_empty())
  runs = texts.split_where(text => kept.has(text) or text.bytes.count(c => c == '-') < 2)
  runs.any(run => run.size >= string_count and looks_like_music(run.join("\n").replace(" ", "")))
}

// A list of chords has no dashes side by side, and a list of marks is mostly words.
fn looks_like_music(text: Str) -> Bool {
  has_note(text) and text.contains("--") and 3 * text.bytes.count(c => c == '-') > text.size
}

spec fn with_both_signs(lines: [Line]) -> [Line] {
  lines.filter(line => line.drawing.has('|') and line.drawing.has('-'))
}

// A block is a run of lines that look drawn. A few of them may be dividers or a count of the beats,
// but if there are enough for a row, or the row is short without them, they're strings.
fn strings_in(block: [Line]) -> List<Line> {
  claim if succeeds {
    with_both_signs(result) == with_both_signs(block) and every line in result { block.has(line) }
  }

  claim if every line in block { line.has_both_signs() } { succeeds }

  certain = block.filter(line => line.is_surely_a_string())
  proof no_string_is_in_doubt(block)
  if certain.size % string_count != 0 or block.size - certain.size >= string_count {
    return block.list()
  }

  has_stray_notes = block.any(line => line.is_dashed() and has_note(line.first_word()))
  if certain.is_empty() and has_stray_notes { fail_for_lines() }
  certain
}

// Short rows mustn't be run together. But some sites put a blank line after every line, and lines
// with names can be joined, since those then have to spell a tuning.
fn is_broken_row(block: [Line]) -> Bool {
  block.size > 1 and block.size % string_count != 0 and block.any(line => line.name is none)
}

fn Line.has_both_signs(self) -> Bool { @drawing.has('|') and @drawing.has('-') }

fn Line.first_word(self) -> Str { @drawing.words().first() else "" }

fn Line.is_dashed(self) -> Bool { @first_word().contains("--") and not has_words(@drawing) }

fn Line.is_surely_a_string(self) -> Bool {
  @has_both_signs() or (@name is not none and (@drawing.starts_with("|") or @is_dashed()))
}

// This is false of titles, lyrics, chord names, and lists such as "b - bend" or "G 320003".
fn Line.looks_drawn(self) -> Bool {
  claim never panics
  claim if @drawing.has('|') and @drawing.has('-') { result }
  claim if @drawing.is_empty() { not result }

  if @has_both_signs() { return true }
  if @bars.is_empty() { return false }
  if @drawing.has('|') { return not has_words(@drawing.cut_last('|').0) }
  word = @first_word()
  if word.contains("--") and has_note(word) { return true }
  is_stretch_of_string(word) and not has_words(word)
}

// Such a line's bars, or the columns of its notes, would come out wrong.
fn Line.is_drawn_with_other_signs(self) -> Bool {
  claim if is_tidy_drawing(@drawing) { not result }

  prove if is_tidy_drawing(@drawing) {
    @has_both_signs() and every bar in @bars { bar.is_ascii() }
  } by {
    tidy_parts(@drawing)
  }

  if @has_both_signs() { return @bars.any(has_long_dash) }
  @bars.any(bar => not bar.is_ascii() or bar.has(':') or bar.has('!'))
}

// ## Names and bars

const letters = ascii_set_where(c => c is 'a'..='z' | 'A'..='Z')
const mark_letters = ascii_set("bhprstvxX")
const note_signs = ascii_set(`0123456789bhprstvxX/\() `)

// What a string is drawn with, between its notes.
const strokes: [Str] = ["-", "~", "=", "_", "–", "—", "−", "─"]

fn has_stroke(text: Str) -> Bool { strokes.any(stroke => text.contains(stroke)) }

// An editor puts one of these in place of one dash or of several, so its width is unknown.
fn has_long_dash(text: Str) -> Bool {
  not text.is_ascii() and strokes.any(stroke => not stroke.is_ascii() and text.contains(stroke))
}

fn is_stretch_of_string(word: Str) -> Bool {
  word.size > 1 and (has_stroke(word) or word.trim_chars("x").is_empty())
}

fn has_words(text: Str) -> Bool {
  text.bytes.any(c => letters.has(c) and not mark_letters.has(c))
}

fn has_note(text: Str) -> Bool { text.bytes.any(c => c is '0'..='9' | 'x' | 'X') }

fn cut_lines(texts: [Str]) -> List<Line> {
  claim result.size == texts.size
  claim every i, line in result {
    is_cut_from(line, texts[i]) and is_cut_tidily(line, texts[i])
  }

  texts.map(cut_line)
}

// The drawing is the whole line, apart from a start that has no bar line, dash or fret.
spec fn is_cut_from(line: Line, text: Str) -> Bool {
  whole = text.bytes.replace("\u{a0}", " ").trim()
  start = whole.size - line.drawing.size
  start >= 0
    and line.drawing == whole[start..]
    and (every at in 0..start { whole[at] is not '|' | '-' | '0'..='9' })
    and if line.name is some(name) { name.size <= start and name == whole[..name.size] }
}

fn cut_line(text: Str) -> Line {
  claim is_cut_from(result, text) and is_cut_tidily(result, text)

  spaced = text.replace("\u{a0}", " ")  // Web pages often have no-break spaces.
  prove if is_tidy_line(text) { spaced.trim() == text }
  (name, rest) = cut_name(spaced.trim())
  drawing = rest.trim_start().trim_prefix(":").trim_start()
  Line.of(name, spaced.trim_end().trim_suffix(drawing).char_count(), drawing)
}

fn Line.of(name: Text?, start: Size, drawing: Str) -> Line {
  proved require if name is some(text) { text.get(0) is some('a'..='h' | 'A'..='H') }
  claim result.name == name and result.drawing == drawing

  drawn = without_remark(drawing)
  parts = drawn.split('|').list()
  spec is_tidy = is_tidy_drawing(drawing)
  prove if is_tidy { parts == [""] + enclosed_parts(drawing) + [""] } by { tidy_parts(drawing) }
  prove if is_tidy {
    every part in parts { part.trim_end() == part }
  } by {
    tidy_parts(drawing)
  }

  var bars = List<Text>(), blanks = List<Int>()
  for i, part in parts {
    invariant if is_tidy {
      bars == enclosed_parts(drawing)[..min(max(i - 1, 0), parts.size - 2)] and blanks.is_empty()
    }

    invariant bars.filter(bar => bar.has('-')) == dashed_parts(drawn.parts('|')[..i])

    is_enclosed = 0 < i < parts.size - 1
    if is_bar(part, is_enclosed) {
      bars.push(part.trim_end())
    } else if is_blank_bar(part, is_enclosed) {
      blanks.push(bars.size)
    }
  }

  Line { name, start, drawing, bars, blanks }
}

// A remark follows a space, and has nothing more of a string in it. It's a count such as "x2" or
// "3 times", or else its first word has a sign that no note is written with.
spec fn is_only_a_remark(end: [u8]) -> Bool {
  text = end.trim().lower_ascii()
  (first, second) = (text.word_list().first() else "", text.word_list().get(1) else "")
  is_count = spells_count(text) or spells_count(first) or second.starts_with("time")
  is_wordy = any c in first {
    c is ':' | 128..=255
      or (c is 'a'..='z' and c is not 'b' | 'h' | 'p' | 'r' | 's' | 't' | 'v' | 'x')
  }

  end.first() is some(space)
    and space.is_space()
    and (every c in end { c is not '-' | '|' })
    and (is_count or is_wordy)
}

// A number and an x, with nothing else but spaces and brackets.
spec fn spells_count(text: [u8]) -> Bool {
  (any c in text { c is 'x' | 'X' })
    and (any c in text { c is '0'..='9' })
    and every c in text { c is 'x' | 'X' | '0'..='9' | ' ' | '(' | ')' | '[' | ']' }
}

// With no | after the last bar, a remark such as "x2" is only set off from it by a space.
fn without_remark(drawing: Str) -> Str {
  claim drawing.starts_with(result)
  claim result == drawing or is_only_a_remark(drawing.bytes[result.size..])

  last_part = (drawing.cut_last('|').1 else drawing).trim_start()
  word = last_part.words().first() else return drawing
  rest = last_part.trim_prefix(word)
  may_end_line = is_stretch_of_string(word) or is_repeat_count(word)
  if may_end_line and is_set_off(rest) and is_remark(rest) {
    drawing.trim_suffix(rest)
  } else {
    drawing
  }
}

// Text that begins with a note is more of the bar, unless it's a count such as "3 times".
fn is_remark(text: Str) -> Bool {
  lower = text.trim().lower_ascii()
  words = lower.words().list()
  (first, second) = (words.first() else "", words.get(1) else "")
  is_count = is_repeat_count(lower) or is_repeat_count(first) or second.starts_with("time")
  is_count or (not is_bend(first) and (has_words(first) or first.has(':') or not first.is_ascii()))
}

// Its size may be any sign, or a word in brackets, as in "7b½" and "7b(full)". But "90bpm" is none.
fn is_bend(word: Str) -> Bool {
  (fret, some(size)) = word.cut('b') else return false
  has_note(fret) and not has_words(fret) and size.span(letters).is_empty()
}

// Whether this begins with a space, and has nothing more of a string in it.
fn is_set_off(rest: [u8]) -> Bool {
  rest.first() is some(c) and c.is_space() and not (rest.has('-') or rest.has('|'))
}

fn cut_name(line: Str) -> (Text?, Str) {
  is_hammer_on = line.bytes is ['h' | 'H', '0'..='9', ..]
  if is_hammer_on or line.get(0) is not some('a'..='h' | 'A'..='H') { return (none, line) }
  sign = ["#", "b", "B", "♯", "♭"].first_where(it => line[1..].starts_with(it)) else ""
  (name, rest) = (line[..1 + sign.size], line[1 + sign.size..])

  // A note may come right after the name, but the C of "Chorus" is no name.
  marks = rest.span(letters)
  is_name = marks is "pb" | "PB" or marks.all(c => c is 'x' | 'X' | 'h' | 'p')
  if is_name { (name, rest) } else { (none, line) }
}

// The parts that aren't bars are labels, repeat signs, and remarks such as "x2".
fn is_bar(part: Str, is_enclosed: Bool) -> Bool {
  if part.has('-') { return true }
  if not (has_note(part) or has_stroke(part)) { return false }
  is_spaced = part[0].is_space()
  is_wordy = has_words(part) or is_repeat_count(part)
  if is_enclosed { return not (is_spaced and is_wordy) }
  not (is_spaced or is_wordy) and (has_stroke(part) or part.trim_chars(note_signs).is_empty())
}

fn is_repeat_count(part: Str) -> Bool {
  claim if result { spells_count(part) }

  signs = part.bytes.lower_ascii().filter(c => c != ' ')
  count = signs.trim_chars(ascii_set("()[]"))
  number = count.strip_prefix("x") else count.strip_suffix("x") else ""
  1 <= number.size <= 2 and number.all(c => c.is_digit())
}

// What comes before the first | is no bar if it only pads the names with a dash, as in "D-|" above
// "F#|", or numbers the strings or their octaves, as in "1|" or "E4|".
fn without_margin(row: [Line]) -> List<Line> {
  claim result.size == row.size and every i, line in result { lacks_only_margin(line, row[i]) }

  heads = row.map(line => line.drawing.cut('|').0.trim_chars(padding))
  is_margin = row.all(line => line.drawing.has('|'))
    and (heads.all(head => head is "" | "-") or heads == string_numbers or heads == octaves)
  if not is_margin { return from_one_column(row) }
  row.map(line => {
    Line.of(line.name, line.start, line.drawing[line.drawing.bytes.find_or_end('|')..])
  })
}

const padding = ascii_set(" ()")
const string_numbers: [Str] = ["1", "2", "3", "4", "5", "6"]
const octaves: [Str] = ["4", "3", "3", "3", "2", "2"]

// Where names differ in length, as in "D---0-|" above "F#--0-|", a row's first bars begin in
// different columns. If it's drawn to line up, they're all given dashes back to the earliest.
fn from_one_column(row: [Line]) -> List<Line> {
  claim result.size == row.size and every i, line in result { gains_only_dashes(line, row[i]) }

  if not is_lined_up(row) { return row.list() }
  earliest = row.map(line => line.start).min() else 0
  row.map(line => line.begun_at(earliest))
}

// Whether they all reach their first | in one column, or have none and end in one column, with or
// without their remarks.
fn is_lined_up(row: [Line]) -> Bool {
  if row.all(line => line.drawing.has('|') and line.first_stop() == row[0].first_stop()) {
    return true
  }

  row.all(line => not line.drawing.has('|'))
    and (row.all(line => line.first_stop() == row[0].first_stop())
      or row.all(line => line.end_of_music() == row[0].end_of_music()))
}

// The column of its first |, or else of its end.
fn Line.first_stop(self) -> Int { Int(@start) + @drawing.cut('|').0.char_count() }

fn Line.end_of_music(self) -> Int { Int(@start) + without_remark(@drawing).char_count() }

fn Line.begun_at(self, column: Size) -> Line {
  claim gains_only_dashes(result, self)

  head = without_remark(@drawing).cut('|').0
  has_bar_first = not @drawing.starts_with("|") and is_bar(head, false)
  if @start <= column or not has_bar_first { return self }
  Line.of(@name, @start, "-".repeat(@start - column) + @drawing)
}

// Dashes may be put in front of its first bar, but never in front of a |.
spec fn gains_only_dashes(kept: Line, whole: Line) -> Bool {
  added = kept.drawing.size - whole.drawing.size
  kept == whole
    or (kept.name == whole.name
      and added > 0
      and kept.drawing[added..] == whole.drawing
      and (every at in 0..added { kept.drawing[at] == '-' })
      and not whole.drawing.starts_with("|"))
}

// All that's left out is one sign before the first |, with any spaces or brackets around it. A line
// that loses none may gain dashes.
spec fn lacks_only_margin(kept: Line, whole: Line) -> Bool {
  first_bar_line = whole.drawing.bytes.find_or_end('|')
  gains_only_dashes(kept, whole)
    or (kept.name == whole.name
      and kept.drawing == whole.drawing[first_bar_line..]
      and whole.drawing[..first_bar_line].trim_chars(padding).size <= 1)
}

// ## Tidy text, such as "Copy as text" writes

// Rows of six lines with as many bars as each other, and one empty line between the rows.
pub spec fn is_tidy(lines: [Str]) -> Bool {
  lines.size % 7 == 6 and every i, line in lines {
    if i % 7 == 6 {
      line == ""
    } else {
      is_tidy_line(line) and tidy_bars(line).size == tidy_bars(lines[i - i % 7]).size
    }
  }
}

// A name in two columns, and then the drawing, as in "e |--3-|-5--|".
pub spec fn is_tidy_line(line: [u8]) -> Bool {
  line.size > 2
    and line[0] is 'a'..='g' | 'A'..='G'
    and line[1] is ' ' | '#' | 'b'
    and is_tidy_drawing(line[2..])
}

pub spec fn is_tidy_drawing(drawing: [u8]) -> Bool {
  drawing.size >= 2
    and drawing[0] == '|'
    and drawing[drawing.size - 1] == '|'
    and (every c in drawing { ' ' < c < 128 })
    and every part in enclosed_parts(drawing) { part.has('-') }
}

pub spec fn enclosed_parts(drawing: [u8]) -> [[u8]] {
  if drawing.size < 2 { [] } else { drawing[1..drawing.size - 1].parts('|') }
}

pub spec fn tidy_name(line: [u8]) -> [u8] {
  if line.size < 2 { line } else if line[1] == ' ' { line[..1] } else { line[..2] }
}

pub spec fn tidy_bars(line: [u8]) -> [[u8]] { enclosed_parts(line[min(line.size, 2)..]) }

pub spec fn are_tidy_rows(rows: [List<Line>], lines: [Str]) -> Bool {
  7 * rows.size == lines.size + 1 and every r, row in rows {
    row.size == string_count and every string, line in row {
      line.name == tidy_name(lines[7 * r + string])
        and line.bars == tidy_bars(lines[7 * r + string])
    }
  }
}

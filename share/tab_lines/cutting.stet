// Cuts one line of text into its name, its bars and any remark.
part of tab_lines

// `drawing` is all that follows the name and its colon, which with any spaces took `start` columns.
pub type Line {
  pub readonly name: Text?,
  start: Size,
  drawing: Text,
  pub readonly bars: List<Text>,
  gaps: Gaps,
}
  claim if @name is some(name) { name.get(0) is some('a'..='h' | 'A'..='H') }

  // Whatever else counts as a bar, each stretch between the bar lines that has a dash does.
  claim @bars.filter(bar => bar.has('-')) == dashed_parts(without_remark(@drawing).parts('|'))
  claim if is_tidy_drawing(@drawing) {
    @bars == enclosed_parts(@drawing) and @gaps.found.is_empty()
  }

spec fn dashed_parts(parts: [[u8]]) -> [[u8]] {
  parts.filter(part => part.has('-')).map(part => part.trim_end())
}

fn cut_lines(texts: [Str]) -> List<Line> {
  claim result.size == texts.size
  claim every i, line in result {
    is_cut_from(line, texts[i]) and is_cut_tidily(line, texts[i])
  }

  texts.map(cut_line)
}

// The drawing is the whole line, apart from a start that has no bar line, dash or fret.
spec fn is_cut_from(line: Line, text: Str) -> Bool {
  whole = text.bytes.replace("\u{a0}", " ").trim()
  start = whole.size - line.drawing.size
  start >= 0
    and line.drawing == whole[start..]
    and (every at in 0..start { whole[at] is not '|' | '-' | '0'..='9' })
    and if line.name is some(name) { name.size <= start and name == whole[..name.size] }
}

fn cut_line(text: Str) -> Line {
  claim is_cut_from(result, text) and is_cut_tidily(result, text)

  spaced = text.replace("\u{a0}", " ")  // Web pages often have no-break spaces.
  prove if is_tidy_line(text) { spaced.trim() == text }
  (name, rest) = cut_name(spaced.trim())
  drawing = rest.trim_start().trim_prefix(":").trim_start()
  Line.of(name, spaced.trim_end().trim_suffix(drawing).char_count(), drawing)
}

fn Line.of(name: Text?, start: Size, drawing: Str) -> Line {
  proved require if name is some(text) { text.get(0) is some('a'..='h' | 'A'..='H') }
  claim result.name == name and result.drawing == drawing

  drawn = without_remark(drawing)
  parts = drawn.split('|').list()
  spec is_tidy = is_tidy_drawing(drawing)
  prove if is_tidy { parts == [""] + enclosed_parts(drawing) + [""] } by { tidy_parts(drawing) }
  prove if is_tidy {
    every part in parts { part.trim_end() == part }
  } by {
    tidy_parts(drawing)
  }

  var bars = List<Text>(), gaps = Gaps {}
  for i, part in parts {
    invariant if is_tidy {
      bars == enclosed_parts(drawing)[..min(max(i - 1, 0), parts.size - 2)]
        and gaps.found.is_empty()
    }

    invariant bars.filter(bar => bar.has('-')) == dashed_parts(drawn.parts('|')[..i])

    is_enclosed = 0 < i < parts.size - 1
    is_kept = is_bar(part, is_enclosed)
    gaps.note(part, is_enclosed, is_kept, bars.size)
    if is_kept { bars.push(part.trim_end()) }
  }

  Line { name, start, drawing, bars, gaps }
}

fn cut_name(line: Str) -> (Text?, Str) {
  is_hammer_on = line.bytes is ['h' | 'H', '0'..='9', ..]
  if is_hammer_on or line.get(0) is not some('a'..='h' | 'A'..='H') { return (none, line) }
  sign = ["#", "b", "B", "♯", "♭"].first_where(it => line[1..].starts_with(it)) else ""
  (name, rest) = (line[..1 + sign.size], line[1 + sign.size..])

  // A note may come right after the name, but the C of "Chorus" is no name.
  marks = rest.span(letters)
  is_name = marks is "pb" | "PB" or marks.all(c => c is 'x' | 'X' | 'h' | 'p')
  if is_name { (name, rest) } else { (none, line) }
}

// The parts that aren't bars are labels, repeat signs, and remarks such as "x2".
fn is_bar(part: Str, is_enclosed: Bool) -> Bool {
  if part.has('-') { return true }
  if not (has_note(part) or has_stroke(part)) { return false }
  is_spaced = part[0].is_space()
  is_wordy = has_words(part) or is_repeat_count(part)
  if is_enclosed { return not (is_spaced and is_wordy) }
  not (is_spaced or is_wordy) and (has_stroke(part) or part.trim_chars(note_signs).is_empty())
}

// ## Remarks

// A remark follows a space, and has nothing more of a string in it. It's a count such as "x2" or
// "3 times", or else its first word has a sign that no note is written with.
spec fn is_only_a_remark(end: [u8]) -> Bool {
  text = end.trim().lower_ascii()
  (first, second) = (text.word_list().first() else "", text.word_list().get(1) else "")
  is_count = spells_count(text) or spells_count(first) or second.starts_with("time")
  is_wordy = any c in first {
    c is ':' | 128..=255
      or (c is 'a'..='z' and c is not 'b' | 'h' | 'p' | 'r' | 's' | 't' | 'v' | 'x')
  }

  end.first() is some(space)
    and space.is_space()
    and (every c in end { c is not '-' | '|' })
    and (is_count or is_wordy)
}

// A number and an x, with nothing else but spaces and brackets.
spec fn spells_count(text: [u8]) -> Bool {
  (any c in text { c is 'x' | 'X' })
    and (any c in text { c is '0'..='9' })
    and every c in text { c is 'x' | 'X' | '0'..='9' | ' ' | '(' | ')' | '[' | ']' }
}

// With no | after the last bar, a remark such as "x2" is only set off from it by a space.
fn without_remark(drawing: Str) -> Str {
  claim drawing.starts_with(result)
  claim result == drawing or is_only_a_remark(drawing.bytes[result.size..])

  last_part = (drawing.cut_last('|').1 else drawing).trim_start()
  word = last_part.words().first() else return drawing
  rest = last_part.trim_prefix(word)
  may_end_line = is_stretch_of_string(word) or is_repeat_count(word)
  if may_end_line and is_set_off(rest) and is_remark(rest) {
    drawing.trim_suffix(rest)
  } else {
    drawing
  }
}

// Text that begins with a note is more of the bar, unless it's a count such as "3 times".
fn is_remark(text: Str) -> Bool {
  lower = text.trim().lower_ascii()
  words = lower.words().list()
  (first, second) = (words.first() else "", words.get(1) else "")
  is_count = is_repeat_count(lower) or is_repeat_count(first) or second.starts_with("time")
  is_count or (not is_bend(first) and (has_words(first) or first.has(':') or not first.is_ascii()))
}

// Its size may be any sign, or a word in brackets, as in "7b½" and "7b(full)". But "90bpm" is none.
fn is_bend(word: Str) -> Bool {
  (fret, some(size)) = word.cut('b') else return false
  has_note(fret) and not has_words(fret) and size.span(letters).is_empty()
}

// Whether this begins with a space, and has nothing more of a string in it.
fn is_set_off(rest: [u8]) -> Bool {
  rest.first() is some(c) and c.is_space() and not (rest.has('-') or rest.has('|'))
}

fn is_repeat_count(part: Str) -> Bool {
  claim if result { spells_count(part) }

  signs = part.bytes.lower_ascii().filter(c => c != ' ')
  count = signs.trim_chars(ascii_set("()[]"))
  number = count.strip_prefix("x") else count.strip_suffix("x") else ""
  1 <= number.size <= 2 and number.all(c => c.is_digit())
}

// ## What a stretch of text is made of

const letters = ascii_set_where(c => c is 'a'..='z' | 'A'..='Z')
const mark_letters = ascii_set("bhprstvxX")
const note_signs = ascii_set(`0123456789bhprstvxX/\() `)

// What a string is drawn with, between its notes.
const strokes: [Str] = ["-", "~", "=", "_", "–", "—", "−", "─"]

fn has_stroke(text: Str) -> Bool { strokes.any(stroke => text.contains(stroke)) }

// An editor puts one of these in place of one dash or of several, so its width is unknown.
fn has_long_dash(text: Str) -> Bool {
  not text.is_ascii() and strokes.any(stroke => not stroke.is_ascii() and text.contains(stroke))
}

fn is_stretch_of_string(word: Str) -> Bool {
  word.size > 1 and (has_stroke(word) or word.trim_chars("x").is_empty())
}

fn has_words(text: Str) -> Bool {
  text.bytes.any(c => letters.has(c) and not mark_letters.has(c))
}

fn has_note(text: Str) -> Bool { text.bytes.any(c => c is '0'..='9' | 'x' | 'X') }

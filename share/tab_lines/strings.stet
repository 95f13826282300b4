// Tells the strings from the titles, chords and dividers around them.
part of tab_lines

// Returns the strings in each block. Every line that has a | and a - is one, and they stay in their
// order.
fn strings_by_block(lines: [Line]) -> List<List<Line>> {
  claim if succeeds {
    with_both_signs(joined(result)) == with_both_signs(lines)
      and every line in joined(result) { lines.has(line) }
  }

  claim if are_plain(lines) {
    succeeds and joined(result) == with_both_signs(lines) and not result.any(is_broken_row)
  }

  drawn = lines.split_where(line => not line.looks_drawn())
  prove every block in drawn {
    every line in block { lines.has(line) and line.looks_drawn() }
  }

  blocks = drawn.map(strings_in)
  spec strings = joined(blocks)
  prove every block in blocks {
    every line in block { lines.has(line) and line.looks_drawn() }
  }

  prove every line in strings { lines.has(line) and line.looks_drawn() }
  proof splitting_keeps_strings(lines)
  proof blocks_keep_strings(drawn, blocks)
  prove if are_plain(lines) { strings == with_both_signs(strings) } by {
    filter_all(strings, line => line.drawing.has('|') and line.drawing.has('-'))
  }

  blocks
}

spec fn joined(blocks: [List<Line>]) -> [Line] { blocks.flat_map(block => block) }

// Whatever made them look like headings, six dashed lines in a row with a note among them are
// likelier to be music, which mustn't vanish.
fn skips_a_row(lines: [Line], strings: [Line]) -> Bool {
  claim if are_plain(lines) { not result }

  if lines.all(line => line.drawing.is_empty() or line.has_both_signs()) { return false }
  kept = Set.of(strings.map(line => line.drawing[..]))
  texts = lines.map(line => line.drawing[..]).filter(text => not text.is_empty())
  runs = texts.split_where(text => kept.has(text) or text.bytes.count(c => c == '-') < 2)
  runs.any(run => run.size >= string_count and looks_like_music(run.join("\n").replace(" ", "")))
}

// A list of chords has no dashes side by side, and a list of marks is mostly words.
fn looks_like_music(text: Str) -> Bool {
  has_note(text) and text.contains("--") and 3 * text.bytes.count(c => c == '-') > text.size
}

spec fn with_both_signs(lines: [Line]) -> [Line] {
  lines.filter(line => line.drawing.has('|') and line.drawing.has('-'))
}

// A block is a run of lines that look drawn. A few of them may be dividers or a count of the beats,
// but if there are enough for a row, or the row is short without them, they're strings.
fn strings_in(block: [Line]) -> List<Line> {
  claim if succeeds {
    with_both_signs(result) == with_both_signs(block) and every line in result { block.has(line) }
  }

  claim if every line in block { line.has_both_signs() } { succeeds }

  certain = block.filter(line => line.is_surely_a_string())
  proof no_string_is_in_doubt(block)
  if certain.size % string_count != 0 or block.size - certain.size >= string_count {
    return block.list()
  }

  has_stray_notes = block.any(line => line.is_dashed() and has_note(line.first_word()))
  if certain.is_empty() and has_stray_notes { fail_for_lines() }
  certain
}

// Short rows mustn't be run together. But some sites put a blank line after every line, and lines
// with names can be joined, since those then have to spell a tuning.
fn is_broken_row(block: [Line]) -> Bool {
  block.size > 1 and block.size % string_count != 0 and block.any(line => line.name is none)
}

fn Line.has_both_signs(self) -> Bool { @drawing.has('|') and @drawing.has('-') }

fn Line.first_word(self) -> Str { @drawing.words().first() else "" }

fn Line.is_dashed(self) -> Bool { @first_word().contains("--") and not has_words(@drawing) }

fn Line.is_surely_a_string(self) -> Bool {
  @has_both_signs() or (@name is not none and (@drawing.starts_with("|") or @is_dashed()))
}

// This is false of titles, lyrics, chord names, and lists such as "b - bend" or "G 320003".
fn Line.looks_drawn(self) -> Bool {
  claim never panics
  claim if @drawing.has('|') and @drawing.has('-') { result }
  claim if @drawing.is_empty() { not result }

  if @has_both_signs() { return true }
  if @bars.is_empty() { return false }
  if @drawing.has('|') { return not has_words(@drawing.cut_last('|').0) }
  word = @first_word()
  if word.contains("--") and has_note(word) { return true }
  is_stretch_of_string(word) and not has_words(word)
}

// Such a line's bars, or the columns of its notes, would come out wrong.
fn Line.is_drawn_with_other_signs(self) -> Bool {
  claim if is_tidy_drawing(@drawing) { not result }

  prove if is_tidy_drawing(@drawing) {
    @has_both_signs() and every bar in @bars { bar.is_ascii() }
  } by {
    tidy_parts(@drawing)
  }

  if @has_both_signs() { return @bars.any(has_long_dash) }
  @bars.any(bar => not bar.is_ascii() or bar.has(':') or bar.has('!'))
}

// Finds the gaps, which are bars with no music. They're refused, since they would vanish.
part of tab_lines

// Blanks are spaces, dots or the like. One stretch may be filled in two ways, as "  %  " is.
type Filling = blanks | percent_sign | words

// `place` is the number of bars before it on its line.
data Gap { filling: Filling, place: Int }

// A line's gaps, and how many of its bars have music. Words such as "sax" can pass for a bar, but
// they're left out of that count, and of the place of any other words.
data Gaps { found: List<Gap> = [], played_count: Int = 0 }

// Looks at a line's next stretch between bar lines, which comes after `bar_count` bars.
fn Gaps.note(edit self, part: Str, is_enclosed: Bool, is_kept_as_bar: Bool, bar_count: Int) {
  claim if part == "" or part.has('-') { @found == old @found }

  if part.has('-') { @played_count += 1 }
  if part.has('-') or part.is_empty() { return }

  if is_enclosed and is_only_words(part, is_kept_as_bar) {
    @add(:words, @played_count)
  } else if is_kept_as_bar {
    @played_count += 1
  } else if is_blank_bar(part, is_enclosed) {
    @add(:blanks, bar_count)
  }

  if part.trim_start().starts_with("%") { @add(:percent_sign, bar_count) }
}

fn Gaps.add(edit self, filling: Filling, place: Int) {
  gap = Gap { filling, place }
  if @found.last_where(it => it.filling == filling) != gap { @found.push(gap) }
}

fn Gaps.has(self, gap: Gap) -> Bool { @found.has(gap) }

fn Gaps.has_any(self, filling: Filling) -> Bool { @found.any(gap => gap.filling == filling) }

const blank_signs = ascii_set(" \t./%")

// At either end of a line, one dot is only padding, and a remark may follow.
fn is_blank_bar(part: Str, is_enclosed: Bool) -> Bool {
  plain = part.replace("…", "...")
  signs = plain.span(blank_signs)
  if is_enclosed { 0 < signs.size == plain.size } else { signs.trim().size > 1 }
}

// "rest 2 bars" counts, as it would be skipped, and so does "sax", whose x is no muted note.
fn is_only_words(part: Str, is_kept_as_bar: Bool) -> Bool {
  if not part.chars.any(c => unicode.is_letter(c) and c is not 'x' | 'X') { return false }
  if not is_kept_as_bar { return true }
  words = part.bytes.lower_ascii().split_where(c => not letters.has(c)).map(word => word.list())
  has_muted_note = words.any(word => not word.is_empty() and word.all(c => c == 'x'))
  has_words(part) and not has_muted_note and not part.bytes.any(c => c.is_digit())
}

// ## Gaps in a row of strings

// On fewer than six lines, spaces may only make room for a remark or a repeat sign. But a % is
// often on just one.
fn has_blank_bar(row: [Line]) -> Bool {
  require row.size == string_count
  claim if every line in row { is_tidy_drawing(line.drawing) } { not result }

  row[0].gaps.found.any(gap => gap.filling == :blanks and row.all(line => line.gaps.has(gap)))
    or row.any(line => line.gaps.has_any(:percent_sign))
}

// Words before a tab's first bar, or after its last, are a label or a remark. At the end of any
// other row they may be too, unless all six lines make room for them.
fn has_wordy_bar(row: [Line], is_first: Bool, is_last: Bool) -> Bool {
  claim if every line in row { is_tidy_drawing(line.drawing) } { not result }

  for line in row {
    for gap in line.gaps.found {
      if gap.filling != :words { continue }
      (has_music_before, has_music_after) = (gap.place > 0, gap.place < line.gaps.played_count)
      if has_music_before and has_music_after { return true }
      is_inside_tab = (has_music_before or not is_first) and (has_music_after or not is_last)
      room = Gap { ..gap, filling: :blanks }
      if is_inside_tab and row.all(it => it.gaps.has(gap) or it.gaps.has(room)) { return true }
    }
  }

  false
}

// ## Rows of nothing but gaps

// Such a row has no dashes and isn't taken for strings, so it's looked for among all the lines.
fn has_row_of_gaps(lines: [Line], filling: Filling) -> Bool {
  claim if every line in lines { line.drawing == "" or line.drawing.has('-') } { not result }

  var count = 0, has_filling = false
  for line in lines {
    if line.drawing.is_empty() { continue }
    if not line.suits_row_of(filling) {
      (count, has_filling) = (0, false)
      continue
    }

    (count, has_filling) = (count + 1, has_filling or line.gaps.has_any(filling))
    if count == string_count and has_filling { return true }
  }

  false
}

// A row's words may be on just one of its lines. Its names tell it from a chord chart.
fn Line.suits_row_of(self, filling: Filling) -> Bool {
  if @drawing.has('-') { return false }
  if filling != :words { return @has_only_blanks() }
  @name is not none and (@gaps.has_any(:words) or @has_only_blanks())
}

fn Line.has_only_blanks(self) -> Bool {
  (drawn, some(_)) = @drawing.cut_last('|') else return false
  @bars.is_empty() and @gaps.has_any(:blanks) and not has_words(drawn)
}

// Returns the lines from the first that has music to the last. Words outside those are no bar.
fn among_music(lines: [Line]) -> [Line] {
  claim every line in result { lines.has(line) }

  first = lines.find_where(line => line.has_music()) else return []
  last = lines.find_last_where(line => line.has_music()) else first
  lines[first..=last]
}

fn Line.has_music(self) -> Bool {
  not @suits_row_of(:words) and (@is_surely_a_string() or (@is_dashed() and has_note(@drawing)))
}

// Finds the gaps, which are bars with no music. They're refused, since they would vanish.
part of tab_lines

// Blanks are spaces, dots or the like. One stretch may be filled in two ways, as "  %  " is.
type Filling = blanks | percent_sign | words

// `place` is the number of bars before it on its line.
data Gap { filling: Filling, place: Int }

// Returns the gaps among the stretches between a line's bar lines, and how many bars have music.
// Words such as "sax" can pass for a bar, but they aren't counted in the place of other words.
fn gaps_in(parts: [Str]) -> (List<Gap>, Int) {
  spec are_dashed = every part in parts { part == "" or part.has('-') }
  claim if are_dashed { result.0.is_empty() }

  var gaps = Set<Gap>(), bar_count = 0, played_count = 0
  for i, part in parts {
    invariant if are_dashed { gaps.is_empty() }

    is_enclosed = 0 < i < parts.size - 1
    is_wordy = is_enclosed and is_only_words(part)
    if is_wordy { gaps.add(Gap { filling: :words, place: played_count }) }
    if is_percent_bar(part) { gaps.add(Gap { filling: :percent_sign, place: bar_count }) }
    if is_bar(part, is_enclosed) {
      bar_count += 1
      if not is_wordy { played_count += 1 }
    } else if is_blank_bar(part, is_enclosed) {
      gaps.add(Gap { filling: :blanks, place: bar_count })
    }
  }

  (gaps.keys(), played_count)
}

const blank_signs = ascii_set(" \t./%")

// At either end of a line, one dot is only padding, and a remark may follow.
fn is_blank_bar(part: Str, is_enclosed: Bool) -> Bool {
  plain = part.replace("…", "...")
  signs = plain.span(blank_signs)
  if is_enclosed { 0 < signs.size == plain.size } else { signs.trim().size > 1 }
}

fn is_percent_bar(part: Str) -> Bool { not part.has('-') and part.trim_start().starts_with("%") }

// "rest 2 bars" counts, as it would be skipped, and so does "sax", whose x is no muted note.
fn is_only_words(part: Str) -> Bool {
  if part.is_empty() or part.has('-') { return false }
  if not part.chars.any(c => unicode.is_letter(c) and c is not 'x' | 'X') { return false }
  words = part.bytes.lower_ascii().split_where(c => not letters.has(c)).map(word => word.list())
  has_muted_note = words.any(word => not word.is_empty() and word.all(c => c == 'x'))
  not is_bar(part, true)
    or (has_words(part) and not has_muted_note and not part.bytes.any(c => c.is_digit()))
}

fn Line.has_gap(self, filling: Filling) -> Bool { @gaps.any(gap => gap.filling == filling) }

// ## Gaps in a row of strings

// On fewer than six lines, spaces may only make room for a remark or a repeat sign. But a % is
// often on just one.
fn has_blank_bar(row: [Line]) -> Bool {
  require row.size == string_count
  claim if every line in row { is_tidy_drawing(line.drawing) } { not result }

  row[0].gaps.any(gap => gap.filling == :blanks and row.all(line => line.gaps.has(gap)))
    or row.any(line => line.has_gap(:percent_sign))
}

// Words before a tab's first bar, or after its last, are a label or a remark. At the end of any
// other row they may be too, unless all six lines make room for them.
fn has_wordy_bar(row: [Line], is_first: Bool, is_last: Bool) -> Bool {
  claim if every line in row { is_tidy_drawing(line.drawing) } { not result }

  for line in row {
    for gap in line.gaps {
      if gap.filling != :words { continue }
      (has_music_before, has_music_after) = (gap.place > 0, gap.place < line.played_count)
      if has_music_before and has_music_after { return true }
      is_inside_tab = (has_music_before or not is_first) and (has_music_after or not is_last)
      room = Gap { ..gap, filling: :blanks }
      if is_inside_tab and row.all(it => it.gaps.has(gap) or it.gaps.has(room)) { return true }
    }
  }

  false
}

// ## Rows of nothing but gaps

// Such a row has no dashes and isn't taken for strings, so it's looked for among all the lines.
fn has_row_of_gaps(lines: [Line], filling: Filling) -> Bool {
  claim if every line in lines { line.drawing == "" or line.drawing.has('-') } { not result }

  var count = 0, has_filling = false
  for line in lines {
    if line.drawing.is_empty() { continue }
    if not line.suits_row_of(filling) {
      (count, has_filling) = (0, false)
      continue
    }

    (count, has_filling) = (count + 1, has_filling or line.has_gap(filling))
    if count == string_count and has_filling { return true }
  }

  false
}

// A row's words may be on just one of its lines. Its names tell it from a chord chart.
fn Line.suits_row_of(self, filling: Filling) -> Bool {
  if @drawing.has('-') { return false }
  if filling != :words { return @has_only_blanks() }
  @name is not none and (@has_gap(:words) or @has_only_blanks())
}

fn Line.has_only_blanks(self) -> Bool {
  (drawn, some(_)) = @drawing.cut_last('|') else return false
  @bars.is_empty() and @has_gap(:blanks) and not has_words(drawn)
}

// Returns the lines from the first that has music to the last. Words outside those are no bar.
fn among_music(lines: [Line]) -> [Line] {
  claim every line in result { lines.has(line) }

  first = lines.find_where(line => line.has_music()) else return []
  last = lines.find_last_where(line => line.has_music()) else first
  lines[first..=last]
}

fn Line.has_music(self) -> Bool {
  not @suits_row_of(:words) and (@is_surely_a_string() or (@is_dashed() and has_note(@drawing)))
}

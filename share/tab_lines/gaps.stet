// Finds the bars that have no music. They're refused, since they would vanish.
part of tab_lines

// ## Bars with no notes or dashes

// On fewer than six lines, spaces may only make room for a remark or a repeat sign. But a % is
// often on just one.
fn has_blank_bar(row: [Line]) -> Bool {
  require row.size == string_count
  claim if every line in row { is_tidy_drawing(line.drawing) } { not result }

  row[0].blanks.any(place => row.all(line => line.blanks.has(place)))
    or row.any(line => line.has_percent_bar())
}

fn Line.has_percent_bar(self) -> Bool {
  claim if is_tidy_drawing(@drawing) { not result }

  parts = @drawing.split('|').list()
  prove if is_tidy_drawing(@drawing) {
    every part in parts { part == "" or part.has('-') }
  } by {
    tidy_parts(@drawing)
  }

  parts.any(part => not part.has('-') and part.trim_start().starts_with("%"))
}

// A row with no other bars wouldn't be taken for strings.
fn has_blank_row(lines: [Line]) -> Bool {
  claim if are_plain(lines) { not result }

  var count = 0
  for line in lines {
    invariant if are_plain(lines) { count == 0 }

    if line.drawing.is_empty() { continue }
    count = if line.has_only_blanks() { count + 1 } else { 0 }
    if count == string_count { return true }
  }

  false
}

fn Line.has_only_blanks(self) -> Bool {
  (drawn, some(_)) = @drawing.cut_last('|') else return false
  not (@drawing.has('-') or @blanks.is_empty() or has_words(drawn)) and @bars.is_empty()
}

const blank_signs = ascii_set(" \t./%")

// At either end of a line, one dot is only padding, and a remark may follow.
fn is_blank_bar(part: Str, is_enclosed: Bool) -> Bool {
  plain = part.replace("…", "...")
  signs = plain.span(blank_signs)
  if is_enclosed { 0 < signs.size == plain.size } else { signs.trim().size > 1 }
}

// ## Bars of only words

// Words before a tab's first bar, or after its last, are a label or a remark. At the end of any
// other row they may be too, unless all six lines make room for them.
fn has_wordy_bar(row: [Line], is_first: Bool, is_last: Bool) -> Bool {
  claim if every line in row { is_tidy_drawing(line.drawing) } { not result }

  for line in row {
    (places, bar_count) = line.wordy_places()
    for place in places {
      is_inside_tab = (place > 0 or not is_first) and (place < bar_count or not is_last)
      if 0 < place < bar_count { return true }
      if is_inside_tab and row.all(it => it.blanks.has(place) or it.wordy_places().0.has(place)) {
        return true
      }
    }
  }

  false
}

// Returns how many bars of music come before each stretch of only words, and how many there are.
fn Line.wordy_places(self) -> (List<Int>, Int) {
  claim if is_tidy_drawing(@drawing) { result.0.is_empty() }

  parts = without_remark(@drawing).split('|').list()
  prove if is_tidy_drawing(@drawing) {
    every part in parts { part == "" or part.has('-') }
  } by {
    tidy_parts(@drawing)
  }

  var places = List<Int>(), played = 0
  for i, part in parts {
    invariant if is_tidy_drawing(@drawing) { places.is_empty() }

    is_enclosed = 0 < i < parts.size - 1
    if is_enclosed and is_only_words(part) {
      if places.last() != played { places.push(played) }
    } else if is_bar(part, is_enclosed) {
      played += 1
    }
  }

  (places, played)
}

// "rest 2 bars" counts, as it would be skipped, and so does "sax", whose x is no muted note.
fn is_only_words(part: Str) -> Bool {
  if part.is_empty() or part.has('-') { return false }
  if not part.chars.any(c => unicode.is_letter(c) and c is not 'x' | 'X') { return false }
  words = part.bytes.lower_ascii().split_where(c => not letters.has(c)).map(word => word.list())
  has_muted_note = words.any(word => not word.is_empty() and word.all(c => c == 'x'))
  not is_bar(part, true)
    or (has_words(part) and not has_muted_note and not part.bytes.any(c => c.is_digit()))
}

// A row with no other bars wouldn't be taken for strings. Its names tell it from a chord chart.
fn has_wordy_row(lines: [Line]) -> Bool {
  claim if are_plain(lines) { not result }

  var count = 0, has_wordy_line = false, is_after_music = false, is_found = false
  for line in lines {
    invariant if are_plain(lines) { not is_found }

    if line.drawing.is_empty() { continue }
    is_wordy = not line.drawing.has('-') and not line.wordy_places().0.is_empty()
    if line.name is not none and (is_wordy or line.has_only_blanks()) {
      (count, has_wordy_line) = (count + 1, has_wordy_line or is_wordy)
      if count == string_count and has_wordy_line and is_after_music { is_found = true }
      continue
    }

    (count, has_wordy_line) = (0, false)
    if line.is_surely_a_string() or (line.is_dashed() and has_note(line.drawing)) {
      if is_found { return true }
      is_after_music = true
    }
  }

  false
}

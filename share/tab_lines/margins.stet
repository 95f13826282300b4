// Has a row's six lines begin together, so that a chord's notes are in one column.
part of tab_lines

fn with_even_start(row: [Line]) -> List<Line> {
  claim result.size == row.size and every i, line in result { differs_only_at_start(line, row[i]) }

  if not has_margin(row) { return from_one_column(row) }
  row.map(line => line.without_margin())
}

spec fn differs_only_at_start(kept: Line, whole: Line) -> Bool {
  lacks_only_margin(kept, whole) or gains_only_dashes(kept, whole)
}

// ## Dropping a margin

const padding = ascii_set(" ()")
const string_numbers: [Str] = ["1", "2", "3", "4", "5", "6"]
const octaves: [Str] = ["4", "3", "3", "3", "2", "2"]

// What comes before the first | is no bar if it only pads the names with a dash, as in "D-|" above
// "F#|", or numbers the strings or their octaves, as in "1|" or "E4|".
fn has_margin(row: [Line]) -> Bool {
  heads = row.map(line => line.drawing.cut('|').0.trim_chars(padding))
  row.all(line => line.drawing.has('|'))
    and (heads.all(head => head is "" | "-") or heads == string_numbers or heads == octaves)
}

fn Line.without_margin(self) -> Line {
  Line.of(@name, @start, @drawing[@drawing.bytes.find_or_end('|')..])
}

// All that's left out is one sign before the first |, with any spaces or brackets around it.
spec fn lacks_only_margin(kept: Line, whole: Line) -> Bool {
  first_bar_line = whole.drawing.bytes.find_or_end('|')
  kept.name == whole.name
    and kept.drawing == whole.drawing[first_bar_line..]
    and whole.drawing[..first_bar_line].trim_chars(padding).size <= 1
}

// ## Adding dashes to line up

// Where names differ in length, as in "D---0-|" above "F#--0-|", a row's first bars begin in
// different columns. If it's drawn to line up, they're all given dashes back to the earliest.
fn from_one_column(row: [Line]) -> List<Line> {
  claim result.size == row.size and every i, line in result { gains_only_dashes(line, row[i]) }

  if not is_lined_up(row) { return row.list() }
  earliest = row.map(line => line.start).min() else 0
  row.map(line => line.begun_at(earliest))
}

// Whether they all reach their first | in one column, or have none and end in one column, with or
// without their remarks.
fn is_lined_up(row: [Line]) -> Bool {
  if row.all(line => line.drawing.has('|') and line.first_stop() == row[0].first_stop()) {
    return true
  }

  row.all(line => not line.drawing.has('|'))
    and (row.all(line => line.first_stop() == row[0].first_stop())
      or row.all(line => line.end_of_music() == row[0].end_of_music()))
}

// The column of its first |, or else of its end.
fn Line.first_stop(self) -> Int { Int(@start) + @drawing.cut('|').0.char_count() }

fn Line.end_of_music(self) -> Int { Int(@start) + without_remark(@drawing).char_count() }

fn Line.begun_at(self, column: Size) -> Line {
  claim gains_only_dashes(result, self)

  head = without_remark(@drawing).cut('|').0
  has_bar_first = not @drawing.starts_with("|") and is_bar(head, false)
  if @start <= column or not has_bar_first { return self }
  Line.of(@name, @start, "-".repeat(@start - column) + @drawing)
}

// Dashes may be put in front of its first bar, but never in front of a |.
spec fn gains_only_dashes(kept: Line, whole: Line) -> Bool {
  added = kept.drawing.size - whole.drawing.size
  kept == whole
    or (kept.name == whole.name
      and added > 0
      and kept.drawing[added..] == whole.drawing
      and (every at in 0..added { kept.drawing[at] == '-' })
      and not whole.drawing.starts_with("|"))
}

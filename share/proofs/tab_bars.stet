part of tab_bars

// ## No note is lost

proof fn chars_fit_in_bytes(text: [u8]) {
  decreases text.size
  claim utf8_chars(text).size <= text.size

  if text.size > 0 and utf8_whole(text, 0) { chars_fit_in_bytes(text[utf8_width(text[0])..]) }
}

proof fn ascii_is_as_drawn(text: [u8]) {
  require every c in text { c < 128 }
  claim as_drawn(text) == text

  if text.size > 0 { ascii_is_as_drawn(text[1..]) }
}

// The strings above `string` have been read, and so has this one before `column`.
spec fn is_read_up_to(columns: [Step], lines: [Text], string: Int, column: Int) -> Bool {
  lines.size == string_count and every at, chord in columns {
    every other in 0..string_count {
      chord[other]
        == if other < string or (other == string and at < column) {
          cell_in(lines[other], at)
        } else {
          none
        }
    }
  }
}

proof fn columns_have_notes(columns: [Step], line: [u8], string: Int) {
  require 0 <= string < string_count and line.size <= columns.size
  require every column, chord in columns { chord[string] == cell_in(line, column) }
  claim notes_on(columns, string) == notes_in(line)

  first_columns_have_notes(columns, line, string, columns.size)
}

proof fn first_columns_have_notes(columns: [Step], line: [u8], string: Int, count: Int) {
  require 0 <= string < string_count and 0 <= count <= columns.size
  require every column, chord in columns { chord[string] == cell_in(line, column) }
  claim notes_on(columns[..count], string)
    == range_list(0, min(count, line.size)).filter_map(column => cell_in(line, column))

  if count > 0 { first_columns_have_notes(columns, line, string, count - 1) }
}

spec fn has_same_notes(one: [Step], other: [Step]) -> Bool {
  every string in 0..string_count { notes_on(one, string) == notes_on(other, string) }
}

// The first `strings` strings have had their note in `column` moved back, if there was room.
spec fn is_moved_up_to(before: [Step], after: [Step], column: Int, strings: Int) -> Bool {
  after.size == before.size
    and 1 <= column < before.size
    and (every at in 0..before.size { column - 1 <= at <= column or after[at] == before[at] })
    and every string in 0..string_count {
      if string < strings and before[column - 1][string] is none {
        after[column - 1][string] == before[column][string] and after[column][string] is none
      } else {
        after[column - 1][string] == before[column - 1][string]
          and after[column][string] == before[column][string]
      }
    }
}

proof fn moving_keeps_notes(before: [Step], after: [Step], column: Int) {
  require is_moved_up_to(before, after, column, string_count)
  claim has_same_notes(after, before)

  prove after[..column - 1] == before[..column - 1] and after[column + 1..] == before[column + 1..]
  prove every string in 0..string_count { notes_on(after, string) == notes_on(before, string) } by {
    notes_around(before, column, string)
    notes_around(after, column, string)
  }
}

proof fn notes_around(steps: [Step], column: Int, string: Int) {
  require 0 <= string < string_count and 1 <= column < steps.size
  claim notes_on(steps, string)
    == notes_on(steps[..column - 1], string)
      + (if steps[column - 1][string] is some(note) { [note] } else { [] })
      + (if steps[column][string] is some(note) { [note] } else { [] })
      + notes_on(steps[column + 1..], string)

  notes_join(steps[..column + 1], steps[column + 1..], string)
}

proof fn notes_join(first: [Step], second: [Step], string: Int) {
  require 0 <= string < string_count
  claim notes_on(first + second, string) == notes_on(first, string) + notes_on(second, string)

  if second.size > 0 { notes_join(first, second[..second.size - 1], string) }
}

proof fn silence_is_skipped(steps: [Step], from: Int) {
  require 0 <= from <= steps.size and every step in from..steps.size { steps[step] == silence }
  claim steps.filter(is_played) == steps[..from].filter(is_played)

  if steps.size > from { silence_is_skipped(steps[..steps.size - 1], from) }
}

proof fn silence_has_no_notes(steps: [Step], string: Int) {
  require 0 <= string < string_count
  claim notes_on(steps.filter(is_played), string) == notes_on(steps, string)

  if steps.size > 0 { silence_has_no_notes(steps[..steps.size - 1], string) }
}

proof fn indent_has_no_notes(columns: [Step], indent: Int) {
  require 0 <= indent <= columns.size and every column in 0..indent { columns[column] == silence }
  claim has_same_notes(columns[indent..], columns)

  silence_is_skipped(columns[..indent], 0)
  prove columns == columns[..indent] + columns[indent..]
  prove every string in 0..string_count {
    notes_on(columns[indent..], string) == notes_on(columns, string)
  } by {
    silence_has_no_notes(columns[..indent], string)
    notes_join(columns[..indent], columns[indent..], string)
  }
}

// ## A copied bar reads back

spec fn is_spaced_from(columns: [Step], bar: Bar) -> Bool {
  is_spaced(columns)
    and columns.size == 4 * bar.steps.size
    and every at, step in bar.steps { columns[4 * at + 1] == step }
}

proof fn spacing_leaves_room(columns: [Step], from: Int) {
  require 0 <= from <= columns.size
  decreases columns.size - from
  claim if is_spaced(columns) {
    columns[from..].count(is_played) <= columns.size / 4 - (from + 2) / 4
  }

  if from < columns.size { spacing_leaves_room(columns, from + 1) }
}

proof fn cell_reads_back(line: [u8], start: Int, cell: Note?) {
  require 0 <= start <= line.size - 4 and line[start..start + 4] == cell_text(cell)
  require line.get(start - 1) is not some('0'..='9')
  claim not (begins_note(line, start)
    or begins_note(line, start + 2)
    or begins_note(line, start + 3))
  claim begins_note(line, start + 1) == (cell is not none)
  claim if cell is not none { note_at(line, start + 1) == cell }

  prove every at in 0..4 { line[start + at] == cell_text(cell)[at] }

  if cell is some(note) and note.technique != :muted {
    prove line.skip(start + 1, digits) == if note.fret < 10 { start + 2 } else { start + 3 }
    prove fret_at(line, start + 1).parse_digits(10) == note.fret
    prove not ends_in_slide(line[..start + 1])
  }
}

proof fn column_reads_back(line: [u8], bar: Bar, string: Int, column: Int) {
  require is_copy_of(line, bar, string) and 0 <= column < line.size
  claim cell_in(line, column) == if column % 4 == 1 { bar.steps[column / 4][string] } else { none }
  claim if begins_note(line, column) { note_at(line, column) is not none }

  step = column / 4
  prove if step > 0 {
    line[4 * step - 1] == cell_text(bar.steps[step - 1][string])[3]
  }

  cell_reads_back(line, 4 * step, bar.steps[step][string])
}

// A copy is drawn in dashes, frets and their marks, with no spaces.
spec fn is_plain(line: [u8]) -> Bool {
  every c in line { c is '-' | '0'..='9' | 'h' | 'p' | '/' | 'b' | '~' | 'x' }
}

proof fn copy_is_plain(line: [u8], bar: Bar, string: Int) {
  require is_copy_of(line, bar, string)
  claim is_plain(line)

  prove every column in 0..line.size {
    line[column] == cell_text(bar.steps[column / 4][string])[column % 4]
  }
}

proof fn copy_is_in_columns(lines: [Text], bar: Bar) {
  require are_copies_of(lines, bar)
  claim every line in lines { is_plain(line) and in_columns(line) == line }

  prove every string, line in lines { is_plain(line) } by { copy_is_plain(line, bar, string) }
}

proof fn copy_has_only_frets(lines: [Text], bar: Bar) {
  require are_copies_of(lines, bar)
  claim has_only_frets(lines)

  prove every string, line in lines {
    every column in 0..line.size {
      not begins_note(line, column) or note_at(line, column) is not none
    }
  } by {
    column_reads_back(line, bar, string, column)
  }
}

proof fn copy_is_spaced(lines: [Text], bar: Bar, columns: [Step]) {
  require are_copies_of(lines, bar) and are_columns_of(columns, lines)
  claim is_spaced_from(columns, bar)

  prove columns.size == 4 * bar.steps.size
  prove every column, chord in columns {
    every string in 0..string_count {
      chord[string] == if column % 4 == 1 { bar.steps[column / 4][string] } else { none }
    }
  } by {
    column_reads_back(lines[string], bar, string, column)
  }
}

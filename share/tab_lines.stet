// Finds the rows of six strings in pasted text, or refuses it.
part tab_lines/cutting, tab_lines/strings, tab_lines/margins, tab_lines/gaps, tab_lines/tidy
part proofs/tab_lines

import unicode
import ./tab { string_count }
import ./tab_text { Unreadable }

pub spec fn is_even(row: [Line]) -> Bool {
  row.size == string_count and every line in row { line.bars.size == row[0].bars.size }
}

// Returns rows of six lines, all of which have the same number of bars.
pub fn rows_in(texts: [Str]) -> List<List<Line>> {
  claim if succeeds {
    result.size > 0 and every row in result { is_even(row) }
  }

  claim if succeeds {
    are_rows_of(result, joined(strings_by_block(cut_lines(texts))))
  }

  claim if is_tidy(texts) { succeeds and are_tidy_rows(result, texts) }

  lines = cut_lines(texts)
  prove if is_tidy(texts) {
    are_plain(lines)
      and are_tidy_strings(with_both_signs(lines), texts)
      and are_whole_rows(with_both_signs(lines))
  } by {
    blank_lines_are_skipped(lines, texts)
  }

  // Text with several faults is refused for the first that's found.
  blocks = strings_by_block(lines)
  strings = blocks.flatten()
  if has_row_of_gaps(lines, :blanks) { fail_for_blank_bar() }
  if strings.is_empty() or strings.size % string_count != 0 or blocks.any(is_broken_row) {
    fail_for_lines()
  }

  if skips_a_row(lines, strings) { fail_for_signs() }
  rows = rows_of(strings)
  if has_row_of_gaps(among_music(lines), :words) { fail_for_wordy_bar() }
  rows
}

// Each six strings make a row, in their order.
spec fn are_rows_of(rows: [List<Line>], strings: [Line]) -> Bool {
  rows.size * string_count == strings.size and every r, row in rows {
    row.size == string_count and every string, line in row {
      differs_only_at_start(line, strings[r * string_count + string])
    }
  }
}

fn rows_of(strings: [Line]) -> List<List<Line>> {
  require strings.size % string_count == 0
  claim if succeeds {
    are_rows_of(result, strings) and every row in result { is_even(row) }
  }

  claim if are_whole_rows(strings) { succeeds }

  if strings.any(line => line.is_drawn_with_other_signs()) { fail_for_signs() }

  rows = strings.chunks(string_count).list().map(with_even_start)
  prove are_rows_of(rows, strings)
  prove if are_whole_rows(strings) {
    every row in rows {
      is_even(row) and every line in row { is_tidy_drawing(line.drawing) }
    }
  } by {
    whole_rows_are_even(rows, strings)
  }

  if rows.any(row => row.any(line => line.bars.size != row[0].bars.size)) {
    fail Unreadable { reason: "Each of the six lines needs the same number of bars." }
  }

  if rows.any(has_blank_bar) { fail_for_blank_bar() }
  for r, row in rows {
    if has_wordy_bar(row, r == 0, r == rows.size - 1) { fail_for_wordy_bar() }
  }

  rows
}

// ## Refusals

fn fail_for_lines() {
  fail Unreadable { reason: "A tab needs six lines, one for each string, such as e|--3--5--|." }
}

pub fn fail_for_signs() {
  fail Unreadable { reason: "Draw the strings with - and the bar lines with |." }
}

fn fail_for_blank_bar() {
  fail Unreadable {
    reason: "A bar has only spaces, dots, / or %. Write out its notes, or draw it with -.",
  }
}

fn fail_for_wordy_bar() {
  fail Unreadable { reason: "A bar has only words. Write out its notes, or draw it with -." }
}

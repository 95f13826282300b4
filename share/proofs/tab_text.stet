part of tab_text

// ## What `write` writes

spec fn is_whole_copy(lines: [Str], tab: Tab) -> Bool {
  if tab.setup.capo == 0 { return is_copy(lines, tab) }
  lines.size > 0 and lines[0] == "Capo {tab.setup.capo}" and is_copy(lines[1..], tab)
}

spec fn is_copy(lines: [Str], tab: Tab) -> Bool {
  lines.size == 7 * tab.bars.size.ceil_div(2) - 1 and begins_copy(lines, tab)
}

spec fn begins_copy(lines: [[u8]], tab: Tab) -> Bool {
  every i, line in lines {
    if i % 7 == 6 {
      line == ""
    } else {
      is_copied_line(line, tab.setup.tuning, row_bars(tab, i / 7), i % 7)
    }
  }
}

spec fn row_bars(tab: Tab, row: Int) -> [Bar] {
  if 0 <= 2 * row < tab.bars.size { tab.bars[2 * row..min(2 * row + 2, tab.bars.size)] } else { [] }
}

spec fn is_copied_line(line: [u8], tuning: Tuning, bars: [Bar], string: Int) -> Bool {
  0 <= string < string_count
    and tab_lines.is_tidy_line(line)
    and pitch_class(tab_lines.tidy_name(line)) == tuning.pitches[string] % 12
    and are_copied_bars(tab_lines.tidy_bars(line), bars, string)
}

spec fn are_copied_bars(parts: [[u8]], bars: [Bar], string: Int) -> Bool {
  parts.size == bars.size and every i, part in parts { tab_bars.is_copy_of(part, bars[i], string) }
}

proof fn bar_has_plain_signs(part: [u8], bar: Bar, string: Int) {
  require tab_bars.is_copy_of(part, bar, string) and bar.steps.size > 0
  claim part.has('-') and every c in part { ' ' < c < 128 and c != '|' }

  prove every at, c in part { c == tab_bars.cell_text(bar.steps[at / 4][string])[at % 4] } by {
    prove part[4 * (at / 4)..4 * (at / 4) + 4] == tab_bars.cell_text(bar.steps[at / 4][string])
  }

  prove part[0] == '-' or part[2] == '-' or part[3] == '-'
}

proof fn joined_parts_split(parts: [[u8]]) {
  require parts.size > 0 and every part in parts {
    every c in part { ' ' < c < 128 and c != '|' }
  }

  claim parts.join("|").parts('|') == parts
  claim every c in parts.join("|") { ' ' < c < 128 }

  (earlier, last) = (parts[..parts.size - 1], parts[parts.size - 1])
  parts_join(earlier.join("|"), '|', last)
  if earlier.size > 0 { joined_parts_split(earlier) }
}

proof fn drawing_has_its_parts(drawing: [u8], parts: [[u8]], bars: [Bar], string: Int) {
  require bars.size > 0 and every bar in bars { bar.steps.size > 0 }
  require are_copied_bars(parts, bars, string) and drawing == "|" + parts.join("|") + "|"
  claim tab_lines.is_tidy_drawing(drawing) and tab_lines.enclosed_parts(drawing) == parts

  prove every i, part in parts {
    part.has('-') and every c in part { ' ' < c < 128 and c != '|' }
  } by {
    bar_has_plain_signs(part, bars[i], string)
  }

  joined_parts_split(parts)
  prove drawing[1..drawing.size - 1] == parts.join("|")
}

proof fn joined_lines_split(lines: [[u8]]) {
  require lines.size > 0 and lines[lines.size - 1].size > 0
  require every line in lines {
    every c in line { ' ' <= c }
  }

  claim lines.join("\n").line_list() == lines

  if lines.size > 1 {
    join_from_front(lines)
    joined_lines_split(lines[1..])
    text = lines.join("\n")
    prove text[lines[0].size] == '\n' and every at in 0..lines[0].size { ' ' <= text[at] }
    prove text.find_or_end('\n') == lines[0].size
    prove text[lines[0].size + 1..] == lines[1..].join("\n") and text[..lines[0].size] == lines[0]
  }
}

proof fn join_from_front(lines: [[u8]]) {
  require lines.size > 1
  claim lines.join("\n") == lines[0] + "\n" + lines[1..].join("\n")

  if lines.size > 2 {
    join_from_front(lines[..lines.size - 1])
    prove lines[1..][..lines.size - 2] == lines[..lines.size - 1][1..]
  }
}

proof fn copy_has_its_lines(text: Str, all_lines: [[u8]], lines: [[u8]], tab: Tab) {
  require lines.size == 7 * tab.bars.size.ceil_div(2) - 1 and begins_copy(lines, tab)
  require all_lines == if tab.setup.capo == 0 { lines } else { ["Capo {tab.setup.capo}"] + lines }
  require text == all_lines.join("\n")
  claim text.lines() == all_lines

  prove every line in lines { line == "" or tab_lines.is_tidy_line(line) }
  prove every line in lines {
    every at, c in line { ' ' <= c }
  } by {
    if at >= 2 { prove c == line[2..][at - 2] }
  }

  prove tab_lines.is_tidy_line(lines[0]) and tab_lines.is_tidy_line(lines[lines.size - 1])

  joined_lines_split(all_lines)
}

// ## What `read` makes of it

spec fn are_copied_rows(rows: [List<Line>], tab: Tab) -> Bool {
  every string in 0..string_count { are_copied_bars(bars_on(rows, string), tab.bars, string) }
}

proof fn replacing_keeps(text: [u8], part: [u8], sign: u8) {
  require part.size > 0 and not part.has(sign)
  decreases text.size
  claim if text.has(sign) { text.replace(part, " ").has(sign) }

  if text.find_bytes(part) is some(at) { replacing_keeps(text[at + part.size..], part, sign) }
}

proof fn capo_reads_back(line: Str, capo: Capo) {
  require line == "Capo {capo}"
  claim capo_on(line) is some(number) and value_of_digits(number, 10) == capo by { cases capo }
}

proof fn rows_give_no_capo(lines: [Str], tab: Tab) {
  require is_copy(lines, tab)
  claim every line in lines { capo_on(line) is none }
  claim lines.filter(line => capo_on(line) is none) == lines

  prove every line in lines { line == "" or tab_lines.is_tidy_line(line) }
  prove every line in lines { line == "" or line[2] == '|' }
  prove every line in lines { capo_on(line) is none }

  filter_all(lines, line => capo_on(line) is none)
}

proof fn copy_has_its_capo(lines: [Str], rest: [Str]) {
  require rest == lines.filter(line => capo_on(line) is none)
  claim every tab: Tab {
    if is_whole_copy(lines, tab) {
      is_copy(rest, tab) and every chosen: Capo {
        has_capo_of(lines, chosen, if tab.setup.capo == 0 { chosen } else { tab.setup.capo })
      }
    }
  } by {
    if tab.setup.capo == 0 {
      rows_give_no_capo(lines, tab)
    } else {
      capo_reads_back(lines[0], tab.setup.capo)
      rows_give_no_capo(lines[1..], tab)
      prove lines == [lines[0]] + lines[1..]
      prove rest == lines[1..]
    }
  }
}

proof fn copy_is_tidy(lines: [Str]) {
  claim every tab: Tab {
    if is_copy(lines, tab) { tab_lines.is_tidy(lines) }
  } by {
    prove every i, line in lines {
      if i % 7 != 6 { tab_lines.tidy_bars(line).size == row_bars(tab, i / 7).size }
    }
  }
}

proof fn copy_has_its_rows(lines: [Str], rows: [List<Line>]) {
  claim every tab: Tab {
    if is_copy(lines, tab) and tab_lines.are_tidy_rows(rows, lines) {
      are_copied_rows(rows, tab)
        and rows.size > 0
        and every row in rows { spells(row, tab.setup.tuning) }
    }
  } by {
    prove every r in 0..rows.size {
      every string in 0..string_count {
        is_copied_line(lines[7 * r + string], tab.setup.tuning, row_bars(tab, r), string)
      }
    } by {
      prove (7 * r + string) / 7 == r and (7 * r + string) % 7 == string
    }

    prove every string in 0..string_count {
      are_copied_bars(bars_on(rows, string), tab.bars, string)
    } by {
      rows_have_first_bars(rows, tab, string)
    }
  }
}

proof fn rows_have_first_bars(rows: [List<Line>], tab: Tab, string: Int) {
  require 0 <= string < string_count and 2 * rows.size <= tab.bars.size + 1
  require every r, row in rows {
    row.size == string_count and are_copied_bars(row[string].bars, row_bars(tab, r), string)
  }

  claim are_copied_bars(
    bars_on(rows, string),
    tab.bars[..min(2 * rows.size, tab.bars.size)],
    string,
  )

  if rows.size > 0 { rows_have_first_bars(rows[..rows.size - 1], tab, string) }
}

proof fn copy_has_its_bars(rows: [List<Line>], texts: [List<Text>]) {
  require are_texts_of(texts, rows)
  claim every tab: Tab {
    if are_copied_rows(rows, tab) {
      texts.size == tab.bars.size
        and every i, lines in texts { tab_bars.are_copies_of(lines, tab.bars[i]) }
    }
  } by {
    prove bars_on(rows, 0).size == texts.size
  }
}

proof fn names_leave_no_choice(rows: [List<Line>], chosen: Tuning, tuning: Tuning) {
  require is_tuned_by(rows, chosen, tuning)
  claim every named: Tuning {
    if rows.size > 0 and every row in rows { spells(row, named) } {
      tuning == if named == :standard { chosen } else { named }
    }
  } by {
    names_spell_one_tuning(rows[0], named, tuning)
    names_spell_one_tuning(rows[0], named, :standard)
  }
}

proof fn names_spell_one_tuning(row: [Line], one: Tuning, other: Tuning) {
  require spells(row, one)
  claim has_all_names(row) and spells(row, other) == (one == other)

  if spells(row, other) {
    prove every string in 0..string_count {
      one.pitches[string] % 12 == other.pitches[string] % 12
    } by {
      prove row[string].name is some(name) and pitch_class(name) == one.pitches[string] % 12
    }
  }
}

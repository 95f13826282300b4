part of tab_lines

// ## No string is lost

proof fn splitting_keeps_strings(lines: [Line]) {
  claim with_both_signs(lines.split_where(line => not line.looks_drawn()).flat_map(block => block))
    == with_both_signs(lines)

  if lines.find_where(line => not line.looks_drawn()) is some(end) {
    splitting_keeps_strings(lines[end + 1..])
    flat_map_join(
      [lines[..end]],
      lines[end + 1..].split_where(line => not line.looks_drawn()),
      block => block,
    )
    prove lines == lines[..end] + [lines[end]] + lines[end + 1..]
  }
}

proof fn no_string_is_in_doubt(block: [Line]) {
  claim with_both_signs(block.filter(line => line.is_surely_a_string())) == with_both_signs(block)

  if block.size > 0 { no_string_is_in_doubt(block[..block.size - 1]) }
}

proof fn blocks_keep_strings(blocks: [[Line]], kept: [[Line]]) {
  require kept.size == blocks.size
  require every i, block in blocks { with_both_signs(kept[i]) == with_both_signs(block) }
  claim with_both_signs(kept.flat_map(block => block))
    == with_both_signs(blocks.flat_map(block => block))

  if blocks.size > 0 {
    blocks_keep_strings(blocks[..blocks.size - 1], kept[..kept.size - 1])
  }
}

// ## Tidy text is read as it's written

spec fn is_cut_tidily(line: Line, text: [u8]) -> Bool {
  (if text == "" { line.drawing == "" })
    and if is_tidy_line(text) { line.name == tidy_name(text) and line.drawing == text[2..] }
}

// There's no doubt which of these are strings, and they make whole rows.
spec fn are_plain(lines: [Line]) -> Bool {
  with_both_signs(lines).size > 0
    and with_both_signs(lines).size % string_count == 0
    and every line in lines {
      line.drawing == ""
        or (line.name is not none and line.drawing.has('|') and line.drawing.has('-'))
    }
}

spec fn are_whole_rows(strings: [Line]) -> Bool {
  every i, line in strings {
    is_tidy_drawing(line.drawing) and line.bars.size == strings[i - i % 6].bars.size
  }
}

spec fn are_tidy_strings(strings: [Line], texts: [Str]) -> Bool {
  strings.size == texts.size - texts.size / 7 and every i, line in strings {
    is_tidy_line(texts[i + i / 6]) and is_cut_tidily(line, texts[i + i / 6])
  }
}

proof fn tidy_parts(drawing: [u8]) {
  require is_tidy_drawing(drawing)
  claim drawing.parts('|') == [""] + enclosed_parts(drawing) + [""]
  claim every part in drawing.parts('|') { part.trim_end() == part }
  claim drawing.has('-') and every part in enclosed_parts(drawing) { part.is_ascii() }

  inner = drawing[1..drawing.size - 1]
  prove drawing == "|" + (inner + "|")
  parts_join([], '|', inner + "|")
  parts_join(inner, '|', [])
  parts_have_no_more(drawing)
  parts_have_no_more(inner)
  prove inner.parts('|')[0].has('-')
}

proof fn parts_have_no_more(text: [u8]) {
  decreases text.size
  claim every part in text.parts('|') {
    every c in part { text.has(c) }
  }

  end = text.find_or_end('|')
  if end < text.size { parts_have_no_more(text[end + 1..]) }
}

proof fn blank_lines_are_skipped(lines: [Line], texts: [Str]) {
  require is_tidy(texts) and lines.size == texts.size
  require every i, line in lines { is_cut_tidily(line, texts[i]) }
  claim are_plain(lines) and are_tidy_strings(with_both_signs(lines), texts)
  claim are_whole_rows(with_both_signs(lines))

  prove every i, line in lines {
    (line.drawing.has('|') and line.drawing.has('-')) == (i % 7 != 6)
  } by {
    if i % 7 != 6 { tidy_parts(line.drawing) }
  }

  every_seventh_is_skipped(lines)
}

proof fn every_seventh_is_skipped(lines: [Line]) {
  require every i, line in lines {
    (line.drawing.has('|') and line.drawing.has('-')) == (i % 7 != 6)
  }

  claim with_both_signs(lines).size == lines.size - lines.size / 7
  claim every i, line in with_both_signs(lines) { line == lines[i + i / 6] }

  if lines.size > 0 { every_seventh_is_skipped(lines[..lines.size - 1]) }
}

proof fn whole_rows_are_even(rows: [List<Line>], strings: [Line]) {
  require are_whole_rows(strings) and are_rows_of(rows, strings)
  claim every row in rows {
    is_even(row) and every line in row { is_tidy_drawing(line.drawing) }
  }

  prove every r, row in rows {
    every string, line in row {
      line.drawing == strings[r * string_count + string].drawing
        and line.bars == strings[r * string_count + string].bars
    }
  }
}

// Describes text such as "Copy as text" writes, for the proof that a copy reads back.
part of tab_lines

// Rows of six lines with as many bars as each other, and one empty line between the rows.
pub spec fn is_tidy(lines: [Str]) -> Bool {
  lines.size % 7 == 6 and every i, line in lines {
    if i % 7 == 6 {
      line == ""
    } else {
      is_tidy_line(line) and tidy_bars(line).size == tidy_bars(lines[i - i % 7]).size
    }
  }
}

// A name in two columns, and then the drawing, as in "e |--3-|-5--|".
pub spec fn is_tidy_line(line: [u8]) -> Bool {
  line.size > 2
    and line[0] is 'a'..='g' | 'A'..='G'
    and line[1] is ' ' | '#' | 'b'
    and is_tidy_drawing(line[2..])
}

pub spec fn is_tidy_drawing(drawing: [u8]) -> Bool {
  drawing.size >= 2
    and drawing[0] == '|'
    and drawing[drawing.size - 1] == '|'
    and (every c in drawing { ' ' < c < 128 })
    and every part in enclosed_parts(drawing) { part.has('-') }
}

pub spec fn enclosed_parts(drawing: [u8]) -> [[u8]] {
  if drawing.size < 2 { [] } else { drawing[1..drawing.size - 1].parts('|') }
}

pub spec fn tidy_name(line: [u8]) -> [u8] {
  if line.size < 2 { line } else if line[1] == ' ' { line[..1] } else { line[..2] }
}

pub spec fn tidy_bars(line: [u8]) -> [[u8]] { enclosed_parts(line[min(line.size, 2)..]) }

pub spec fn are_tidy_rows(rows: [List<Line>], lines: [Str]) -> Bool {
  7 * rows.size == lines.size + 1 and every r, row in rows {
    row.size == string_count and every string, line in row {
      line.name == tidy_name(lines[7 * r + string])
        and line.bars == tidy_bars(lines[7 * r + string])
    }
  }
}

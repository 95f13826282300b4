part of tab_lines

// ## No string is lost

proof fn splitting_keeps_strings(lines: [Line]) {
  claim with_both_signs(lines.split_where(line => not line.looks_drawn()).flat_map(block => block))
    == with_both_signs(lines)

  if lines.find_where(line => not line.looks_drawn()) is some(end) {
    splitting_keeps_strings(lines[end + 1..])
    flat_map_join(
      [lines[..end]],
      lines[end + 1..].split_where(line => not line.looks_drawn()),
      block => block,
    )
    prove lines == lines[..end] + [lines[end]] + lines[end + 1..]
  }
}

proof fn blocks_keep_strings(blocks: [[Line]], kept: [[Line]]) {
  require kept.size == blocks.size
  require every i, block in blocks { with_both_signs(kept[i]) == with_both_signs(block) }
  claim with_both_signs(kept.flat_map(block => block))
    == with_both_signs(blocks.flat_map(block => block))

  if blocks.size > 0 {
    blocks_keep_strings(blocks[..blocks.size - 1], kept[..kept.size - 1])
  }
}

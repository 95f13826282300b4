// Showing someone's name so that it can't change how the text around it reads.

// Leaves out the invisible characters that set a direction, and makes a space of any line break.
// Either could reach past a <bdi>. The server sends everyone's name to others in this form.
pub fn plain(name: Str) -> Text {
  var kept = ""
  for c in name.chars {
    if not c.is_unsafe_to_print() { kept.push_char(c) } else if c.is_space() { kept.push(' ') }
  }

  kept.trim()  // A space that ends a right-to-left name would be drawn on its other side.
}

// Does for a plain name what <bdi> does, where there's no markup, as in a title or a tooltip.
// Otherwise a right-to-left name would swap places with a number or another name beside it.
pub fn isolated(name: Str) -> Text {
  if name.chars.any(is_right_to_left) { "\u{2068}{name}\u{2069}" } else { Text(name) }
}

pub fn both(first: Str, second: Str) -> Text { "{isolated(first)} and {isolated(second)}" }

// Unicode keeps these blocks for right-to-left scripts.
fn is_right_to_left(c: Char) -> Bool {
  c is '\u{590}'..='\u{8ff}' | '\u{fb1d}'..='\u{fdff}' | '\u{fe70}'..='\u{feff}'
    | '\u{10800}'..='\u{10fff}' | '\u{1e800}'..='\u{1efff}'
}

expect plain("Ed\nJones \u{202e}\u{200f}") == "Ed Jones"
expect isolated("José") == "José" and isolated("שרה") == "\u{2068}שרה\u{2069}"

// Persian needs the invisible U+200C between some letters.
expect plain("علی\u{200c}رضا") == "علی\u{200c}رضا"

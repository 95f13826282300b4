// Tabs as plain text, which is how guitarists pass them around.
part proofs/tab_text

import ./tab { Bar, Capo, Fret, Meter, Note, Setup, Tab, Tuning, max_bars, string_count }
import ./tab_bars { read_bar }
import ./tab_lines { Line }

// ## Notes

pub fn write_note(note: Note) -> Text {
  match note.technique {
    :picked => "{note.fret}"
    :hammer_on => "h{note.fret}"
    :pull_off => "p{note.fret}"
    :slide => "/{note.fret}"
    :bend => "{note.fret}b"
    :vibrato => "{note.fret}~"
    :muted => "x"
  }
}

// Reads one note, such as "7", "h9", "12b" or "x".
pub fn read_note(text: Str) -> Note? {
  typed = text.trim().lower_ascii().replace("\\", "/")
  if typed == "x" { return Note { fret: 0, technique: :muted } }
  if typed.strip_prefix("h") is some(fret) { return on_fret(fret, :hammer_on) }
  if typed.strip_prefix("p") is some(fret) { return on_fret(fret, :pull_off) }
  if typed.strip_prefix("/") is some(fret) { return on_fret(fret, :slide) }
  if typed.strip_suffix("b") is some(fret) { return on_fret(fret, :bend) }
  if typed.strip_suffix("~") is some(fret) { return on_fret(fret, :vibrato) }
  on_fret(typed, :picked)
}

// The editor keeps each note as text, so this is what stops it from changing one.
pub proof fn note_reads_back(note: Note) {
  claim read_note(write_note(note)) == note by { cases note.technique }
}

fn on_fret(number: Str, technique: tab.Technique) -> Note? {
  require technique != :muted

  Note { fret: try Fret.of(try number.parse_digits(10)), technique }
}

// ## Writing

const pitch_names: [Str] = ["C", "C#", "D", "Eb", "E", "F", "F#", "G", "Ab", "A", "Bb", "B"]

// The top string is in lower case, as in "e B G D A E".
pub fn string_name(tuning: Tuning, string: Int) -> Text {
  require 0 <= string < string_count
  claim pitch_class(result) == tuning.pitches[string] % 12
  claim result.get(0) is some('a'..='g' | 'A'..='G')
    and result.size <= 2
    and result.get(1) is none | some('#' | 'b')

  name = pitch_names[tuning.pitches[string].floor_mod(12)]
  if string == 0 { name.lower_ascii() } else { Text(name) }
}

// Writes the capo, if there is one, and then two bars to a row, with a blank line between the rows.
pub fn write(tab: Tab) -> Text {
  claim is_whole_copy(result.lines(), tab)

  var lines = List<Text>()
  for row in 0..tab.bars.size.ceil_div(2) {
    invariant lines.size == max(7 * row - 1, 0) and begins_copy(lines, tab)

    if row > 0 { lines.push("") }
    bars = tab.bars[2 * row..min(2 * row + 2, tab.bars.size)]
    for string in 0..string_count {
      invariant lines.size == 7 * row + string and begins_copy(lines, tab)

      lines.push(write_line(tab.setup.tuning, bars, string))
    }
  }

  spec rows = lines
  if tab.setup.capo > 0 { lines.insert(0, "Capo {tab.setup.capo}") }
  text = lines.join("\n")
  proof copy_has_its_lines(text, lines, rows, tab)
  text
}

fn write_line(tuning: Tuning, bars: [Bar], string: Int) -> Text {
  require 0 <= string < string_count
  proved require bars.size > 0 and every bar in bars { bar.steps.size > 0 }
  claim is_copied_line(result, tuning, bars, string)

  parts = bars.map(bar => write_bar(bar, string))
  (name, drawing) = (string_name(tuning, string), "|{parts.join("|")}|")
  proof drawing_has_its_parts(drawing, parts, bars, string)
  line = name.pad_end(2) + drawing
  prove line.bytes[2..] == drawing and tab_lines.tidy_name(line) == name
  line
}

fn write_bar(bar: Bar, string: Int) -> Text {
  require 0 <= string < string_count
  claim tab_bars.is_copy_of(result, bar, string)

  var line = ""
  for at, step in bar.steps {
    invariant line.size == 4 * at
    invariant every done in 0..at {
      line.bytes[4 * done..4 * done + 4] == tab_bars.cell_text(bar.steps[done][string])
    }

    line += write_cell(step[string])
  }

  line
}

// The fret always begins in the second of four columns, so that a chord's numbers line up.
fn write_cell(cell: Note?) -> Text {
  claim result == tab_bars.cell_text(cell)

  note = cell else return "----"
  lead = if note.technique is :hammer_on | :pull_off | :slide { "" } else { "-" }
  "{lead}{write_note(note)}".pad_end(4, fill: '-')
}

// ## Reading

// The reason is a sentence for the person who pasted the text.
pub data Unreadable { reason: Text }

// Reads rows of six lines, and skips any titles or chord names between them. Text has no exact
// rhythm, so each note goes on the step that's nearest to its place in the bar.
pub fn read(text: Str, setup: Setup) -> Tab {
  claim never panics
  claim terminates
  claim if succeeds {
    result.setup.meter == setup.meter and has_capo_of(text.lines(), setup.capo, result.setup.capo)
  }

  claim if succeeds {
    has_bars_of(result.bars, tab_lines.rows_in(without_capo(text.lines())))
  }

  claim if succeeds {
    is_tuned_by(tab_lines.rows_in(without_capo(text.lines())), setup.tuning, result.setup.tuning)
  }

  // A copy is never refused, and it reads back in any form that has the same time.
  claim every tab: Tab {
    if is_whole_copy(text.lines(), tab) and tab.setup.meter == setup.meter {
      succeeds
        and result.bars == tab.bars
        and result.setup.tuning
          == (if tab.setup.tuning == :standard { setup.tuning } else { tab.setup.tuning })
        and result.setup.capo == if tab.setup.capo == 0 { setup.capo } else { tab.setup.capo }
    }
  }

  lines = without_capo(text.lines())
  proof copy_has_its_capo(text.lines(), lines)
  capo = capo_of(text.lines(), setup.capo)
  proof copy_is_tidy(lines)
  rows = tab_lines.rows_in(lines)
  proof copy_has_its_rows(lines, rows)
  bars = read_bars(rows, setup.meter)
  if not (1 <= bars.size <= max_bars) {
    fail Unreadable { reason: "That has {bars.size} bars, and a passage has 1 to {max_bars}." }
  }

  tuning = tuning_of(rows, setup.tuning)
  proof names_leave_no_choice(rows, setup.tuning, tuning)
  Tab { setup: Setup { ..setup, tuning, capo }, bars }
}

// A string's bars, from the first row to the last.
spec fn bars_on(rows: [List<Line>], string: Int) -> [Text] {
  rows.flat_map(row => if 0 <= string < row.size { row[string].bars } else { [] })
}

// Every bar arrives, in order, with the notes that are written in it.
spec fn has_bars_of(bars: [Bar], rows: [List<Line>]) -> Bool {
  every string in 0..string_count {
    bars_on(rows, string).size == bars.size and every i, bar in bars {
      tab_bars.notes_on(bar.steps, string)
        == tab_bars.notes_in(tab_bars.as_drawn(bars_on(rows, string)[i]))
    }
  }
}

fn read_bars(rows: [List<Line>], meter: Meter) -> List<Bar> {
  proved require every row in rows { tab_lines.is_even(row) }
  claim if succeeds {
    has_bars_of(result, rows) and every bar in result { bar.steps.size == meter.steps_per_bar() }
  }

  claim every tab: Tab {
    if are_copied_rows(rows, tab) and tab.setup.meter == meter { succeeds and result == tab.bars }
  }

  texts = bar_texts(rows)
  proof copy_has_its_bars(rows, texts)
  var bars = List<Bar>()
  for i, lines in texts {
    invariant every tab: Tab {
      if are_copied_rows(rows, tab) and tab.setup.meter == meter { bars == tab.bars[..i] }
    }

    bars.push(read_bar(lines, meter, i + 1))
  }

  bars
}

// Returns each bar's six lines.
fn bar_texts(rows: [List<Line>]) -> List<List<Text>> {
  proved require every row in rows { tab_lines.is_even(row) }
  claim are_texts_of(result, rows)

  var texts = List<List<Text>>()
  for r, row in rows {
    invariant are_texts_of(texts, rows[..r])

    texts.append(List.filled_by(row[0].bars.size, i => row.map(line => copy line.bars[i])))
  }

  texts
}

spec fn are_texts_of(texts: [List<Text>], rows: [List<Line>]) -> Bool {
  (every lines in texts { lines.size == string_count }) and every string in 0..string_count {
    bars_on(rows, string).size == texts.size
      and every i, lines in texts { lines[string] == bars_on(rows, string)[i] }
  }
}

// A tab that's copied as text, and pasted into a fresh form with the same time, comes back with the
// same notes, tuning and capo.
pub proof fn copy_reads_back(tab: Tab) {
  claim read(write(tab), Setup { meter: tab.setup.meter }) == tab
}

// ## The capo

// Returns the digits of a line that says just "Capo 2", in either case.
fn capo_on(line: Str) -> Text? {
  // No line of music is taken for one.
  claim if line.has('|') or line.has('-') { result is none }

  spaced = line.replace("\u{a0}", " ")
  proof replacing_keeps(line, "\u{a0}", '|')
  proof replacing_keeps(line, "\u{a0}", '-')
  plain = spaced.trim().lower_ascii()
  prove if spaced.has('|') or spaced.has('-') { plain.has('|') or plain.has('-') }
  rest = try plain.strip_prefix("capo")
  number = rest.trim_start()
  if number.size == rest.size or not number.bytes.all(c => c.is_digit()) { return none }
  Text(number)
}

fn without_capo(lines: [Str]) -> List<Str> { lines.filter(line => capo_on(line) is none) }

// Every line that gives a capo gives this one. If none does, it stays as it was chosen.
spec fn has_capo_of(lines: [Str], chosen: Int, capo: Int) -> Bool {
  (every line in lines {
    if capo_on(line) is some(number) { value_of_digits(number, 10) == capo }
  }) and (capo == chosen or any line in lines { capo_on(line) is not none })
}

fn capo_of(lines: [Str], chosen: Capo) -> Capo {
  claim if succeeds { has_capo_of(lines, chosen, result) }
  claim every capo: Capo {
    if has_capo_of(lines, chosen, capo) { succeeds and result == capo }
  }

  var found: Capo? = none
  for i, line in lines {
    invariant (found is none) == every earlier in lines[..i] { capo_on(earlier) is none }
    invariant every earlier in lines[..i] {
      if capo_on(earlier) is some(number) {
        found is some(fret) and value_of_digits(number, 10) == fret
      }
    }

    number = capo_on(line) else continue
    capo = capo_at(number) else fail Unreadable {
      reason: "A capo goes on a fret up to 12, and that says Capo {number}.",
    }

    if found is some(earlier) and earlier != capo {
      fail Unreadable { reason: "The lines give different capos: {earlier}, and then {capo}." }
    }

    found = capo
  }

  found else chosen
}

fn capo_at(number: Str) -> Capo? { Capo.of(try number.parse_digits(10)) }

// ## Tunings

spec fn has_all_names(row: [Line]) -> Bool {
  every line in row { line.name is not none }
}

// The semitones above C, within the octave.
spec fn pitch_class(name: [u8]) -> Int? {
  natural = match try name.first() {
    'c' | 'C' => 0
    'd' | 'D' => 2
    'e' | 'E' => 4
    'f' | 'F' => 5
    'g' | 'G' => 7
    'a' | 'A' => 9
    'b' | 'B' | 'h' | 'H' => 11
    else => return none
  }

  sign = name[1..]
  if sign == "" { return natural }
  if sign == "#" or sign == "♯" { (natural + 1) % 12 } else { (natural + 11) % 12 }
}

spec fn spells(row: [Line], tuning: Tuning) -> Bool {
  row.size == string_count and every string, line in row {
    line.name is some(name) and pitch_class(name) == tuning.pitches[string] % 12
  }
}

// The rows that have all six names spell one tuning. That's the tab's, unless it's plain
// "e B G D A E", which people write whatever the tuning. Otherwise it stays as it was chosen.
spec fn is_tuned_by(rows: [List<Line>], chosen: Tuning, tuning: Tuning) -> Bool {
  if every row in rows { not has_all_names(row) or spells(row, :standard) } {
    tuning == chosen
  } else {
    every row in rows { not has_all_names(row) or spells(row, tuning) }
  }
}

fn tuning_of(rows: [List<Line>], chosen: Tuning) -> Tuning {
  proved require every row in rows { row.size == string_count }
  claim if succeeds { is_tuned_by(rows, chosen, result) }
  claim succeeds == any tuning: Tuning {
    every row in rows { not has_all_names(row) or spells(row, tuning) }
  }

  named = rows.filter(row => row.all(line => line.name is not none))
  prove every row in named { rows.has(row) and has_all_names(row) }
  tunings = named.map(row => tuning_spelled(row))
  first = tunings.first() else return chosen
  if tunings.find_where(tuning => tuning != first) is some(i) {
    prove every tuning: Tuning { not (spells(named[0], tuning) and spells(named[i], tuning)) }
    (earlier, later) = (names_in(named[0]), names_in(named[i]))
    fail Unreadable { reason: "The rows name different tunings: {earlier}, and then {later}." }
  }

  if first == :standard { chosen } else { first }
}

fn names_in(row: [Line]) -> Text { row.filter_map(line => copy line.name).join(" ") }

fn tuning_spelled(row: [Line]) -> Tuning {
  proved require row.size == string_count and has_all_names(row)
  claim every tuning: Tuning { spells(row, tuning) == (succeeds and result == tuning) }

  pitches = row.map(line => pitch_named(line.name else panic("it has all six")).floor_mod(12))
  prove every tuning: Tuning {
    spells(row, tuning) == (tuning.pitches.map(pitch => pitch.floor_mod(12)) == pitches)
  }

  found = Tuning.all.first_where(it => it.pitches.map(pitch => pitch.floor_mod(12)) == pitches)
  found else fail Unreadable {
    reason: "The strings are named {names_in(row)}, which isn't one of this site's tunings.",
  }
}

// Returns the semitones above C. A name is a letter and perhaps a sharp or a flat, and H is the
// German name for B.
fn pitch_named(name: Str) -> Int {
  claim pitch_class(name) == result.floor_mod(12)

  letter = name[..1].upper_ascii().replace("H", "B")
  natural = pitch_names.find(letter) else panic("a name begins with a note's letter")
  match name[1..] {
    "" => natural
    "#" | "♯" => natural + 1
    else => natural - 1
  }
}

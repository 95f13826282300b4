// Lists a bar's notes as "step:string:note", counting from 0.
fn notes_in(bar: Bar) -> Text {
  var found = List<Text>()
  for at, step in bar.steps {
    for string, cell in step {
      if cell is some(note) { found.push("{at}:{string}:{write_note(note)}") }
    }
  }

  found.join(" ")
}

// Reads a bar in which only the top two strings are played.
fn read_two(top: Str, second: Str = "-") -> Text {
  notes_in(read("e|{top}|\nB|{second}|\nG|-|\nD|-|\nA|-|\nE|-|", Setup {}).bars[0])
}

// Puts a name and then `margin` before each of six lines, or just the margin if there are no names.
pub fn row_of(names: Str, margin: Str, lines: [Str]) -> Text {
  words = names.words().list()
  List.filled_by(lines.size, i => "{words.get(i) else ""}{margin}{lines[i]}\n").join("")
}

fn bars_in(text: Str) -> List<Text> { read(text, Setup {}).bars.map(notes_in) }

pub const c_then_g: [Str] = [
  "--0-----|--3-----|",
  "--1-----|--0-----|",
  "--0-----|--0-----|",
  "--2-----|--0-----|",
  "--3-----|--2-----|",
  "--------|--3-----|",
]

pub const power_chords: [Str] = [
  "--------|",
  "--------|",
  "--------|",
  "0---3---|",
  "0---3---|",
  "0---3---|",
]

pub fn on_g_string(line: Str) -> Text {
  rest = "-".repeat(line.size)
  row_of("e B G D A E", "|", [rest, rest, line, rest, rest, rest]).replace("\n", "|\n")
}

expect read_note(" H12 ") == Note { fret: 12, technique: :hammer_on }
expect read_note("\\3") == Note { fret: 3, technique: :slide }
expect read_note(each("", "25", "h", "-1", "+1", "h5b", "hx", "99999999999999999999")) is none

expect List.filled_by(6, string => string_name(:dadgad, string)).join(" ") == "d A G D A D"
expect string_name(:half_step_down, 5) == "Eb"

test "a tab is written with its strings' names, and its chords lined up" {
  var bar = Bar.silent(:three_four)
  bar.steps[1][0] = Note { fret: 12, technique: :hammer_on }
  bar.steps[1][5] = Note { fret: 10, technique: :bend }
  lines = write(Tab { setup: Setup { tuning: :drop_d, meter: :three_four }, bars: [bar] })
  expect lines.lines()[0] == "e |----h12-----------------|"
  expect lines.lines()[5] == "D |-----10b----------------|"
}

test "what's written reads back the same, in a fresh form with the same time" (
  tuning: Tuning,
  capo: Capo,
  meter: Meter,
  bar_count: u8,
  notes: List<(u8, u8, Note)>,
) {
  var bars = List.filled(Int(bar_count) % max_bars + 1, Bar.silent(meter))
  steps = meter.steps_per_bar()
  for (at, string, note) in notes {
    bars[Int(at) / steps % bars.size].steps[Int(at) % steps][Int(string) % string_count] = note
  }

  written = Tab { setup: Setup { tuning, capo, meter }, bars }
  expect read(write(written), Setup { meter }) == written
}

test "the fullest tab reads back the same" {
  setup = Setup { tuning: each(Tuning.all), meter: :four_four_fine }
  techniques: [tab.Technique] = [:bend, :slide, :vibrato, :hammer_on, :picked, :pull_off]
  var bars = List.filled(max_bars, Bar.silent(setup.meter))
  for i, edit bar in bars {
    for at, edit step in bar.steps {
      for string in 0..string_count {
        step[string] = Note {
          fret: (i * 7 + at + string) % 25,
          technique: techniques[(i + at) % 6],
        }
      }
    }
  }

  expect read(write(Tab { setup, bars }), Setup { meter: setup.meter }) == Tab { setup, bars }
}

test "notes keep their place in the bar, and crowded ones move aside" {
  expect read_two("0-------3-----5-") == "0:0:0 4:0:3 7:0:5"
  expect read_two("5h7p5---------------------------") == "0:0:5 1:0:h7 2:0:p5"
  expect read_two("---------------------------5/7~-") == "6:0:5 7:0:/7"
}

test "a bend's target isn't a note, and a chord may line up on either digit" {
  expect read_two("7b9-----x-------") == "0:0:7b 4:0:x"
  expect read_two("10------12------", "-9------8-------") == "0:0:10 0:1:9 4:0:12 4:1:8"
}

test "a chord stays together after spaces, or after a mark such as ½" {
  expect read_two("3---5---", "    5---") == "0:0:3 4:0:5 4:1:5"
  expect read_two("7b½---3-", "------3-") == "0:0:7b 6:0:3 6:1:3"
}

test "a line keeps its muted note beside a mark such as ½" {
  expect read_two("7b½---x-", "--------") == "0:0:7b 6:0:x"
}

test "open strings that are run together aren't read as one note" {
  digits = each("000", "0000", "022", "010")
  expect read_two("-{digits}---") fails e and e.reason == "There's no fret {digits}."
}

test "two notes under the digits of one fret both arrive" {
  expect read_two("10------", "xx------") == "0:0:10 0:1:x 1:1:x"
  expect read_two("10------", "x5------") == "0:0:10 0:1:x 1:1:5"
}

test "a bend's target isn't a note in brackets either, and an s between frets is a slide" {
  expect bars_in(on_g_string("7b(9)---5s7-----")) == ["0:2:7b 4:2:5 5:2:/7"]
  expect bars_in(on_g_string("7B9-----5S7-----")) == ["0:2:7b 4:2:5 5:2:/7"]
  expect bars_in(on_g_string("5s(7)---5sx-----")) == ["0:2:5 1:2:/7 4:2:5 5:2:x"]
  expect bars_in(on_g_string("7b------(5)-----")) == ["0:2:7b 4:2:5"]
}

test "the size of a bend isn't a note" {
  line = each("--7b1/2---5-----", "--7b(1/4)-5-----", "--7B[3/4]-5-----")
  expect bars_in(on_g_string(line)) == ["1:2:7b 5:2:5"]
}

test "a pre-bend is a bend, with its mark before the fret or after it" {
  expect bars_in(on_g_string("--pb7-----5-----")) == ["2:2:7b 5:2:5"]
  expect bars_in(on_g_string("--7pb9----5-----")) == ["1:2:7b 5:2:5"]
}

test "a pre-bend may come straight after its string's name" {
  pasted = read(row_of("e B G D A D", "", ["pb7-----|"; 6]), Setup {})
  expect pasted.setup.tuning == :drop_d
    and pasted.bars[0].steps[2][0] == Note { fret: 7, technique: :bend }
}

test "marks that text can't settle leave a plain note" {
  expect read_two("-s7-----5s------") == "1:0:7 4:0:5"
  expect read_two("7b(9)r7-<12>--t5") == "0:0:7b 3:0:7 4:0:12 7:0:5"
}

test "titles, chord names and remarks are skipped" {
  row = "e|0-|--| x2\r\nB|--|--|\r\nG|--|--|\r\nD|--|--|\r\nA|--|--|\r\nE|--|3-|\r\n"
  expect read("[Intro]\n  Em  G\n{row}\n{row}", Setup {}).bars.map(notes_in)
    == ["0:0:0", "0:5:3", "0:0:0", "0:5:3"]
}

test "a line needn't have a | before its first bar" {
  (names, margin) = each(("e B G D A E", ""), ("e B G D A E", ":"), ("", ""))
  expect bars_in(row_of(names, margin, c_then_g))
    == ["2:0:0 2:1:1 2:2:0 2:3:2 2:4:3", "2:0:3 2:1:0 2:2:0 2:3:0 2:4:2 2:5:3"]
}

const open_d = """
  D---0---5---7---|
  A---0---5---7---|
  F#--0---5---7---|
  D---0---5---7---|
  A---0---5---7---|
  D---0---5---7---|
  """

fn barre(fret: Fret) -> tab.Step { [some(Note { fret }); 6] }

fn chords_in(bar: Bar) -> List<tab.Step> {
  bar.steps.filter(step => step.any(note => note is not none))
}

test "a chord in one column stays whole, though one string has a longer name" {
  pasted = read(open_d.replace("F#", each("F#", "Gb", "F♯")).replace("|", each("|", "")), Setup {})
  expect pasted.setup.tuning == :open_d
  expect pasted.bars.map(chords_in) == [[barre(0), barre(5), barre(7)]]
}

test "a lined-up row keeps its chords with a capo line, a second bar and a remark" {
  text = """
    Capo 2
    D---0---5---|7-------| x2
    A---0---5---|7-------|
    F#--0---5---|7-------|
    D---0---5---|7-------|
    A---0---5---|7-------|
    D---0---5---|7-------|
    """
  var bars = List.filled(2, Bar.silent(:four_four))
  (bars[0].steps[2], bars[0].steps[5], bars[1].steps[0]) = (barre(0), barre(5), barre(7))
  expect read(text, Setup {}) == Tab { setup: Setup { tuning: :open_d, capo: 2 }, bars }
}

test "lines of different lengths are each read from the end of their name" {
  ragged = open_d.replace("D-", "D").replace("A-", "A").replace("|", each("|", ""))
  steps = read(ragged, Setup {}).bars[0].steps
  expect [steps[1], steps[3], steps[5]] == [barre(0), barre(5), barre(7)]
}

test "a row with no | at all, and a bar with no dash in it, are bars too" {
  first = row_of("e B G D A E", "|", ["--0-----|"; 6])
  second = row_of("e B G D A E", "", [each("3-------", "|3~~~~~~~|"); 6])
  expect read("{first}\n{second}", Setup {}).bars.map(bar => bar.steps[0][5]?.fret) == [none, 3]
}

test "a row with no | arrives whatever its marks" {
  first = row_of("e B G D A E", "|", ["--0-----|"; 6])
  line = each("3---7H9-", "3---7(AH)-", "3---7b(full)-")
  lines = each([line; 6], ["--------", "--------", "--------", "--------", "--------", line])
  second = row_of(each("e B G D A E", ""), "", lines)
  expect read("{first}\n{second}", Setup {}).bars.map(bar => bar.steps[0][5]?.fret) == [none, 3]
}

test "rows that can't be read are refused, and aren't skipped or run together" {
  first = row_of("e B G D A E", "|", ["--0-----|"; 6])
  second = row_of("e B G D A E", "", [each("|––3–––––|", "│--3--│--5--│", ":--3--:--5--:"); 6])
  expect bars_in("{first}\n{second}") fails e
    and e.reason == "Draw the strings with - and the bar lines with |."
  expect bars_in("{row_of("", "|", ["--0-----|"; 4])}\n".repeat(3)) fails e
    and e.reason.starts_with("A tab needs six")
}

test "other signs are refused on a line that has a | and a - too" {
  line = each("--3--:--5--|", "--3--!--5--!", "--3--│--5--|", "—-3---5---|")
  expect bars_in(row_of("e B G D A E", "|", [line; 6])) fails e
    and e.reason == "Draw the strings with - and the bar lines with |."
}

test "repeat signs and marks down all six lines don't divide a bar" {
  line = each(":--3----:|", "--[3]----|", "--3+|", "--3~-----|")
  expect read(row_of("e B G D A E", "|", [line; 6]), Setup {}).bars.size == 1
}

test "a row that isn't recognized is refused, though another row is" {
  first = row_of("e B G D A E", "|", ["--0-----|"; 6])
  second = each(
    row_of("e B G D A E", " ", ["- - 3 - 5 - -"; 6]),
    row_of("1 2 3 4 5 6", " ", ["--3--5--"; 6]),
    row_of("e B G D A E", " I ", ["--3--5--"; 6]),
  )
  expect bars_in("{first}\n{second}") fails e
    and e.reason == "Draw the strings with - and the bar lines with |."
}

const blank_reason = "A bar has only spaces, dots, / or %. Write out its notes, or draw it with -."

test "a bar of only spaces, dots or % is refused, and || is one bar line" {
  line = each("--3--|  %  |--5--|", "--3--|     |--5--|", "--3--|.....|--5--|")
  expect bars_in(row_of(each("e B G D A E", ""), "|", [line; 6])) fails e
    and e.reason == blank_reason
  expect bars_in(row_of("", "|", ["--3--||--5--|"; 6])).size == 2
}

test "spaces beside a repeat sign or a remark are no bar, and nor are stems or a chord chart" {
  plain = row_of("e B G D A E", "|", ["--3--|"; 6])
  signs: [Str] = [" |--3--| x2 |", " |--3--|    |", ":|--3--|    |"]
  expect bars_in(row_of("e B G D A E", "|", [0, 1, 2, 2, 1, 1].map(i => signs[i])))
    == bars_in(plain)
  expect bars_in(row_of("e B G D A E", ".|", ["--3--|"; 6])) == bars_in(plain)
  around = each("  |   |   |\n".repeat(3), "| Am |  %  |\n".repeat(6), "....\n".repeat(6))
  expect bars_in("{around}{plain}{around}") == bars_in(plain)
}

const wordy_reason = "A bar has only words. Write out its notes, or draw it with -."

test "a bar of only words is refused between two others, and words after the last are a remark" {
  names = each("e B G D A E", "")
  expect bars_in(row_of(names, "|", ["--3--| rest |--5--|"; 6])) fails e
    and e.reason == wordy_reason
  line = each(
    "--3--|--5--| let ring",
    "--3--|--5--| let ring |",
    " Verse |--3--|--5--|",
    "--3--| x2 |--5--|",
  )
  expect bars_in(row_of(names, "|", [line; 6])) == bars_in(row_of("", "|", ["--3--|--5--|"; 6]))
}

test "a bar of only words is refused in any row's middle or end, on one line or on six" {
  words = each(" rest ", "tacet", " N.C. ", " rest 2 bars ", " пауза ")
  pattern = each("--3--|W|--5--|", "--3--|W|", "W|--5--|", "W|")
  others = each(words, "     ")
  lines =
    List.filled_by(6, string => pattern.replace("W", if string == 2 { words } else { others }))
  plain = row_of("e B G D A E", "|", ["--0--|"; 6])
  row = row_of("e B G D A E", "|", lines.map(line => line[..]))
  expect bars_in("{plain}\n{row}\n{plain}") fails e and e.reason == wordy_reason
}

test "a row with both a bar of words and a bar of % is refused for the %" {
  expect bars_in(row_of("e B G D A E", "|", ["--3--| rest |  %  |--5--|"; 6])) fails e
    and e.reason == blank_reason
}

test "an x in a word doesn't make a bar of words a muted note" {
  expect bars_in(row_of("", "|", ["--3--|sax|--5--|"; 6])) fails e and e.reason == wordy_reason
  expect bars_in(row_of("", "|", ["--3--|x(PM)|--5--|"; 6])).size == 3
}

test "a remark at the end of one line, or a chord chart between rows, is no bar of words" {
  plain = row_of("e B G D A E", "|", ["--3--|"; 6])
  first = each(plain.replace_first("\n", " let ring |\n"), plain + "| Am | G |\n".repeat(6))
  expect bars_in(first + plain) == bars_in(plain + plain)
}

test "what's in the margin isn't a bar" {
  names = each("e- B- G- D- A- E-", "D- A- F# D- A- D-", "E4 B3 G3 D3 A2 E2", "1 2 3 4 5 6", "Gtr1")
  expect bars_in(row_of(names, "|", c_then_g)) == bars_in(row_of("", "|", c_then_g))
}

test "a remark after the last bar isn't a bar" {
  remark = each("x2", "(4X)", "×2", "\t2", "\u{a0}2", " x2 |", "0:45", "2nd time", "x2 x2")
  row = row_of("e B G D A E", "|", c_then_g)
  expect bars_in(row.replace_first("\n", "{remark}\n")) == bars_in(row)
  expect bars_in(row.replace("\n", "{remark}\n")) == bars_in(row)
}

test "a remark isn't played when the last bar has no | after it" {
  remark = each(" x2", "  (play 4 times)", "\t2nd time", " ×2", " 0:45")
  row = row_of("e B G D A E", each("|", ""), c_then_g).replace("|\n", "\n")
  expect bars_in(row.replace_first("\n", "{remark}\n")) == bars_in(row)
  expect bars_in(row.replace("\n", "{remark}\n")) == bars_in(row)
}

test "a tab character sets off a remark as a space does" {
  first = row_of("", "|", ["--0-----|"; 6])
  second = row_of("", "", ["xxxxxxxx"; 6])
  expect bars_in(first + second.replace_first("\n", "\t(4X)\n")) == bars_in(first + second)
}

test "a note that follows a space in an unclosed bar is no remark" {
  row = row_of("", "|", [each("--3-- 5~", "- 3 - 5~"), "-", "-", "-", "-", "-"])
  expect bars_in(row) == ["2:0:3 6:0:5~"]
}

test "a note in brackets, after a space in an unclosed bar, is no remark" {
  expect bars_in(row_of("e B G D A E", "|", ["--3-- (5)", "-", "-", "-", "-", "-"]))
    == ["1:0:3 6:0:5"]
}

test "a bend after a space is no remark, with its size or with a tab character and a remark" {
  line = each("--3-- 5b½", "--3-- 5b(full)", "--3-- 5b\tlet ring")
  steps = read(row_of("", "|", [line, "-", "-", "-", "-", "-"]), Setup {}).bars[0].steps
  expect steps.filter_map(step => step[0]) == [Note { fret: 3 }, Note { fret: 5, technique: :bend }]
}

test "a note after a space is no remark, even with an unknown mark or with words after it" {
  line = each("--3-- <5>", "--3-- 5 (hold)", "-3- ~ 5 let ring")
  steps = read(row_of("", "|", [line, "-", "-", "-", "-", "-"]), Setup {}).bars[0].steps
  expect steps.filter_map(step => step[0]?.fret) == [3, 5]
}

test "a first bar may begin with a note, and be as short as one chord" {
  expect bars_in(row_of("ex B1 G0 Dh2 A3 E-", "|", ["----|"; 6]))
    == ["0:0:x 0:1:1 0:2:0 0:4:3 4:3:h2", ""]
  expect bars_in(row_of("3 0 0 0 2 3", "|", ["----|"; 6]))
    == ["0:0:3 0:1:0 0:2:0 0:3:0 0:4:2 0:5:3", ""]
  expect bars_in(row_of("h7", "------|", [""; 6])) == ["1:0:h7"]
}

test "dividers, triplets and lists of chords aren't strings, and blank lines do no harm" {
  row = row_of("e B G D A E", "|", c_then_g)
  around = each("-----------\n", "   --3--\n", "E-A-D-G-B-e\n", "G 320003\n".repeat(6))
  expect bars_in("x -- mute\n".repeat(6) + row) == bars_in(row)
  expect bars_in("Am7 - x-0-2-0-1-0\n".repeat(6) + row) == bars_in(row)
  expect bars_in("{around}{row}{around}") == bars_in(row)
  expect bars_in("--Solo2--\n\nA -- verse\n\nE------ A------\n{row}") == bars_in(row)
  expect bars_in(row.replace("\n", "\n\n")) == bars_in(row)
  expect bars_in(row.replace("\nD", "\n\nD")) == bars_in(row)
}

test "the strings' names set the tuning" {
  (names, tuning) = each(
    ("e B G D A D", Tuning.drop_d),
    ("Eb Bb Gb Db Ab Eb", Tuning.half_step_down),
    ("d# A# F# C# G# D#", Tuning.half_step_down),
    ("e♭ B♭ F♯ D♭ G♯ E♭", Tuning.half_step_down),
    ("E4 B3 G3 D3 A2 D2", Tuning.drop_d),
    ("e H G D A D", Tuning.drop_d),
  )
  pasted = read(row_of(names, "|", power_chords), Setup {})
  expect pasted.setup == Setup { tuning }
  expect pasted.bars.map(notes_in) == ["0:3:0 0:4:0 0:5:0 4:3:3 4:4:3 4:5:3"]
}

test "plain names, or fewer than six, leave the tuning as it was chosen" {
  chosen = Setup { tuning: :half_step_down, capo: 2 }
  names = each("e B G D A E", "E B G D A E", "D A G D A", "")
  expect read(row_of(names, "|", power_chords), chosen).setup == chosen
}

test "names that spell no tuning, or two, are refused" {
  expect bars_in(row_of("D A F C G C", "|", power_chords)) fails e
    and e.reason == "The strings are named D A F C G C, which isn't one of this site's tunings."
  rows = ["e B G D A D", "e B G D A E"].map(names => row_of(names, "|", power_chords))
  expect bars_in(rows.join("\n")) fails e
    and e.reason == "The rows name different tunings: e B G D A D, and then e B G D A E."
}

test "a line that says just Capo and a fret sets the capo" {
  (row, chosen) = (row_of("e B G D A D", "|", power_chords), Setup { capo: 3 })
  (line, capo) = each(
    ("Capo 2", 2),
    ("CAPO 5", 5),
    ("  capo  12 ", 12),
    ("Capo\u{a0}1", 1),
    ("Capo 0", 0),
    ("Capo 2\r\nIntro\r\ncapo 2", 2),
    ("", 3),
    ("Capo", 3),
    ("Capo: 2", 3),
    ("Capo 2nd fret", 3),
    ("Capo 2 or 4", 3),
    ("No capo 2", 3),
  )
  pasted = read(each("{line}\n{row}", "{row}{line}"), chosen)
  expect pasted == Tab { setup: Setup { tuning: :drop_d, capo }, bars: read(row, chosen).bars }
}

test "a capo above 12, or two that differ, are refused" {
  (row, fret) = (row_of("e B G D A E", "|", power_chords), each("13", "99999999999999999999"))
  expect bars_in("Capo {fret}\n{row}") fails e
    and e.reason == "A capo goes on a fret up to 12, and that says Capo {fret}."
  expect bars_in("Capo 2\n{row}capo 4\n{row}") fails e
    and e.reason == "The lines give different capos: 2, and then 4."
}

test "a copy begins with its capo, if it has one" {
  bars: List<Bar> = [Bar.silent(:four_four)]
  expect write(Tab { setup: Setup { capo: 2 }, bars })
    == "Capo 2\n{write(Tab { setup: Setup {}, bars })}"
  expect write(Tab { setup: Setup {}, bars }).starts_with("e |")
}

test "text that isn't a tab is explained" {
  expect read(each("", "e|--3--|"), Setup {}) fails e and e.reason.starts_with("A tab needs six")
  expect read_two("-|-") fails e and e.reason.contains("the same number of bars")
  expect read_two("-31-") fails e and e.reason == "There's no fret 31."
  expect read_two("1-2-3-4-5-6-7-8-9") fails e
    and e.reason == "Bar 1 has more notes than fit in 4/4 in eighths."
  expect read("e|-|-|-|-|-|-|-|-|-|\n".repeat(6), Setup {}) fails e
    and e.reason == "That has 9 bars, and a passage has 1 to 8."
}

test "no text makes the reader panic" (top: List<u8>, second: Text) {
  marks = "--0129xhpb/~| ".bytes
  line = top.map(byte => marks[Int(byte) % marks.size]).utf8_lossy()
  _ = read_two(line, second) catch _ { return }
}

test "no start of a line makes the reader panic" (starts: [List<u8>; 6], is_closed: Bool) {
  signs: [Str] = ["-", "|", ":", " ", "e", "B", "h", "b", "s", "x", "♯", "–", "(", ")", "1", "2"]
  lines = starts.map(start => start.map(byte => Text(signs[Int(byte) % signs.size])).join(""))
  _ = read(
    lines.map(line => "{line}{if is_closed { "|-|" } else { "" }}\n").join(""),
    Setup {},
  ) catch _ {
    return
  }
}

// ## Tabs as people lay them out

table Opening     | text: Str {
  nothing         | ""
  colon           | ":"
  bar_line        | "|"
  spaced_bar_line | " |"
  repeat_sign     | "|:|"
}

table Closing     | text: Str {
  nothing         | ""
  bar_line        | "|"
  double_bar_line | "||"
  repeat_count    | "|x2"
}

table Remark   | text: Str {
  nothing      | ""
  repeat_count | " x2"
  in_brackets  | "\t(4X)"
  words        | " 3 times, let ring"
  time         | "  0:45"
}

table Heading | text: Str {
  nothing     | ""
  blank       | "\n"
  title       | "Chorus - slower\n"
  rule        | "\nBridge-------\n-------------\n\n"
  chords      | "| Am | G7 |\n"
  beats       | "\n|1 + 2 + 3 + 4 +|\n\n"
  legend      | "b - bend\nh - hammer on\np - pull off\n/ - slide\nx - muted\n~ - vibrato\n"
}

type Digit = Int where 0 <= it <= 9
type StepNumber = Int where 0 <= it < 8
type Part = rest | once(StepNumber, Digit) | held(Digit) | scratched
type Playing = strummed(Part) | picked([Part; 6])

data Layout {
  heading: Heading,
  is_named: Bool,
  opening: Opening,
  closing: Closing,
  remarks: [Remark; 6],
}

data DrawnRow { layout: Layout, bars: List<Playing> } where 1 <= bars.size <= 2
type DrawnRows = List<DrawnRow> where 1 <= it.size <= 4

fn Playing.part(self, string: Int) -> Part {
  match self {
    :strummed(part) => part
    :picked(parts) => parts[string]
  }
}

// A column is a step, so there's no doubt where each note belongs.
fn Part.text(self) -> Text {
  match self {
    :rest => "--------"
    :once(step, fret) => "{"-".repeat(step)}{fret}".pad_end(8, fill: '-')
    :held(fret) => "{fret}~~~~~~~"
    :scratched => "xxxxxxxx"
  }
}

fn Part.note_at(self, step: Int) -> Note? {
  match self {
    :once(at, fret) if at == step => Note { fret }
    :held(fret) if step == 0 => Note { fret, technique: :vibrato }
    :scratched => Note { fret: 0, technique: :muted }
    else => none
  }
}

fn DrawnRow.text(self, names: Str) -> Text {
  lines = List.filled_by(6, string => {
    bars = @bars.map(bar => bar.part(string).text()).join("|")
    "{bars}{@layout.closing.text}{@layout.remarks[string].text}"
  })

  shown = if @layout.is_named { names } else { "" }
  "{@layout.heading.text}{row_of(shown, @layout.opening.text, lines.map(line => line[..]))}"
}

test "every bar arrives, in order, however the rows are laid out" (rows: DrawnRows) {
  played = rows.flat_map(row => copy row.bars)
  bars = read(rows.map(row => row.text("e B G D A E")).join(""), Setup {}).bars
  expect bars.size == played.size
  for i, bar in bars {
    for step in 0..8 {
      for string in 0..6 {
        expect bar.steps[step][string] == played[i].part(string).note_at(step)
      }
    }
  }
}

test "a row that lacks a string is refused, however many rows do" (rows: DrawnRows, kept: u8) {
  short_rows = rows.map(row => {
    var named = copy row
    named.layout = Layout { ..row.layout, heading: :nothing, opening: :bar_line }
    named.text("e B G D A E").lines()[..Int(kept) % 4 + 2].join("\n")
  })

  expect read(short_rows.join("\n\n"), Setup {}) fails _
}

table Blank   | text: Str {
  space       | " "
  spaces      | "     "
  dots        | "...."
  spaced_dots | ". . ."
  ellipsis    | "……"
  percent     | "  %  "
  slashed     | " ./. "
}

type Place = first | between | last | alone

test "wherever a bar without notes or dashes is drawn, it doesn't vanish" (
  before: DrawnRow,
  row: DrawnRow,
  blanks: [Blank; 6],
  is_same_on_all: Bool,
  place: Place,
) {
  drawn = List.filled_by(6, string => blanks[if is_same_on_all { 0 } else { string }].text)
  var layout = copy row.layout

  // Spaces only show as a bar if they have a bar line on both sides.
  if place == :alone or (drawn.any(it => it.is_blank()) and not drawn.any(it => it.has('%'))) {
    (layout.opening, layout.closing) = (:bar_line, :bar_line)
  }

  lines = List.filled_by(6, string => {
    (played, blank) = (row.bars.map(bar => bar.part(string).text()).join("|"), drawn[string])
    bars: Text = match place {
      :first => "{blank}|{played}"
      :between => "{played}|{blank}|{played}"
      :last => "{played}|{blank}"
      :alone => "{blank}"
    }

    "{bars}{layout.closing.text}{layout.remarks[string].text}"
  })

  names = if layout.is_named { "e B G D A E" } else { "" }
  text = row_of(names, layout.opening.text, lines.map(line => line[..]))
  expect read("{before.text("e B G D A E")}{layout.heading.text}{text}", Setup {}) fails e
    and e.reason == blank_reason
}

table Label | text: Str {
  nothing   | ""
  number    | "1 "
  word      | "Gtr "
  brackets  | "[e] "
  quoted    | "> "
  letter_i  | "I"
}

type Stroke = tight | spaced | double_spaced

test "however a row without | is drawn, its bar arrives or the paste is refused" (
  usual: DrawnRow,
  label: Label,
  stroke: Stroke,
  parts: [Part; 6],
  played: (StringNumber, StepNumber, Digit),
) {
  (string, step, fret) = played
  var lines = parts.map(part => if part is :once(_, _) { part.text() } else { Part.rest.text() })
  lines[string] = Part.once(step, fret).text()
  drawn = lines.map(line => "{label.text}{line}\n").join("")
  odd_row = match stroke {
    :tight => drawn
    :spaced => drawn.replace("-", "- ")
    :double_spaced => drawn.replace("\n", "\n\n")
  }

  pasted = read("{usual.text("e B G D A E")}\n{odd_row}", Setup {}) catch _ { return }
  expect pasted.bars.size == usual.bars.size + 1
}

table Divider | text: Str {
  colon       | ":"
  exclamation | "!"
  letter_i    | "I"
  plus        | "+"
  brackets    | "]["
  box         | "│"
  double_box  | "║"
  broken      | "¦"
  wide        | "｜"
}

test "whatever sign divides two bars, they aren't run into one" (
  row: DrawnRow,
  divider: Divider,
  last_bar: Playing,
) {
  lines = List.filled_by(6, string => {
    bars = row.bars.map(bar => bar.part(string).text()).join("|")
    "{bars}-{divider.text}-{last_bar.part(string).text()}{row.layout.closing.text}"
  })

  text = row_of("e B G D A E", row.layout.opening.text, lines.map(line => line[..]))
  setup = Setup { meter: :four_four_fine }
  expect read(text, setup) fails _
  expect read(text.replace("-{divider.text}-", "-|-"), setup).bars.size == row.bars.size + 1
}

// Each takes one column on the screen, and from one to four bytes.
table Filler | text: Str {
  dash       | "-"
  space      | " "
  hard_space | "\u{a0}"
  dot        | "."
  half       | "½"
  arrow      | "↑"
  clef       | "𝄞"
}

type Indent = Int where 0 <= it <= 3

test "a note goes on the step that it's drawn at, whatever fills the columns around it" (
  fillers: [[Filler; 8]; 6],
  notes: [(StepNumber, Digit); 6],
  indent: Indent,
) {
  lines = List.filled_by(6, string => {
    // The top string is all dashes, which shows where the bar begins and ends.
    var columns = fillers[string].map(it => Text(if string == 0 { "-" } else { it.text }))
    (step, fret) = notes[string]
    columns[step] = "{fret}"
    columns[if step == 7 { 6 } else { 7 }] = "-"
    padding = " ".repeat(indent)
    "{padding}{columns.join("")}{padding}|"
  })

  bar = read(row_of("e B G D A E", "|", lines.map(line => line[..])), Setup {}).bars[0]
  for string, (step, fret) in notes { expect bar.steps[step][string] == Note { fret } }
}

// ## Tunings as people spell them

table spelling(tuning: Tuning, uses_flats: Bool) -> Str {
  :standard       | _     => "e B G D A E"
  :half_step_down | true  => "eb Bb Gb Db Ab Eb"
  :half_step_down | false => "d# A# F# C# G# D#"
  :drop_d         | _     => "e B G D A D"
  :dadgad         | _     => "d A G D A D"
  :open_g         | _     => "d B G D G D"
  :open_d         | true  => "d A Gb D A D"
  :open_d         | false => "d A F# D A D"
}

type StringNumber = Int where 0 <= it < 6
type Case = usual | lower | upper

// No tuning of the site's has a string in C, so `detuned` spells none of them.
type Naming = spelled(Tuning) | short_of_a_name(Tuning) | detuned(Tuning, StringNumber) | unnamed

data NamedRow { naming: Naming, uses_flats: Bool, case: Case, opening: Opening }
type NamedRows = List<NamedRow> where 1 <= it.size <= 3

fn NamedRow.names(self) -> Text {
  names = match @naming {
    :spelled(tuning) => Text(spelling(tuning, @uses_flats))
    :short_of_a_name(tuning) => Text(spelling(tuning, @uses_flats).cut_last(' ').0)
    :detuned(tuning, string) => {
      var words = spelling(tuning, @uses_flats).words().list()
      words[string] = "C"
      words.map(word => Text(word)).join(" ")
    }
    :unnamed => Text("")
  }

  match @case {
    :usual => names
    :lower => names.lower_ascii()
    :upper => names.upper_ascii()
  }
}

test "the names alone settle the tuning, and they change no capo or time" (
  rows: NamedRows,
  chosen: Setup,
) {
  text = rows.map(row => row_of(row.names(), row.opening.text, power_chords)).join("\n")
  spelled = rows.filter_map(row => if row.naming is :spelled(tuning) { some(tuning) } else { none })
  if rows.first_where(row => row.naming is :detuned(_, _)) is some(row) {
    expect read(text, chosen) fails e and e.reason.contains(row.names())
  } else if spelled.any(tuning => tuning != spelled[0]) {
    expect read(text, chosen) fails e and e.reason.starts_with("The rows name different tunings")
  } else {
    tuning = spelled.first_where(it => it != :standard) else chosen.tuning
    bars = read(row_of("", "|", power_chords).repeat(rows.size), chosen).bars
    expect read(text, chosen) == Tab { setup: Setup { ..chosen, tuning }, bars }
  }
}

// The ways of filling the four columns that come before the music.
type Lead = dashes | spaces | space_and_dashes | colon_and_dashes | colon_and_spaces | indented

fn Lead.text(self, name: Str) -> Text {
  room = 4 - name.char_count()
  match self {
    :dashes => "{name}{"-".repeat(room)}"
    :spaces => "{name}{" ".repeat(room)}"
    :space_and_dashes => "{name} {"-".repeat(room - 1)}"
    :colon_and_dashes => "{name}:{"-".repeat(room - 1)}"
    :colon_and_spaces => "{name}:{" ".repeat(room - 1)}"
    :indented => "{" ".repeat(room)}{name}"
  }
}

test "in a row that's lined up, each column is one chord, whatever comes before the music" (
  tuning: Tuning,
  uses_flats: Bool,
  leads: [Lead; 6],
  columns: [[Digit?; 6]; 4],
  closing: Closing,
  remarks: [Remark; 6],
) {
  names =
    spelling(tuning, uses_flats).replace("#", each("#", "♯")).words().map(it => Text(it)).list()
  lines = List.filled_by(6, string => {
    music = columns.map(chord => "{chord[string].map(fret => Text("{fret}")) else "-"}---").join("")
    "{leads[string].text(names[string])}{music}{closing.text}{remarks[string].text}"
  })

  drawn = columns.map(chord => chord.map(fret => fret.map(it => Note { fret: it })))
  played = chords_in(read(lines.join("\n"), Setup {}).bars[0])
  expect played.map(step => step.list()) == drawn.filter(chord => chord.any(it => it is not none))
}

// ## Marks as people write them

// In the pattern, F is the fret that's played, T is where a bend goes, and Z is its size.
table Writing         | pattern: Str | technique: tab.Technique {
  plain               | "-F"         | :picked
  in_brackets         | "-(F)"       | :picked
  hammer_on           | "hF"         | :hammer_on
  pull_off            | "pF"         | :pull_off
  slide_up            | "/F"         | :slide
  slide_down          | `\F`         | :slide
  slide_by_letter     | "sF"         | :slide
  bend                | "-Fb"        | :bend
  bend_to             | "-FbT"       | :bend
  bend_to_bracket     | "-Fb(T)"     | :bend
  bend_by             | "-FbZ"       | :bend
  bend_by_bracket     | "-Fb(Z)"     | :bend
  bend_by_square      | "-Fb[Z]"     | :bend
  bend_by_sign        | "-Fb½"       | :bend
  bend_by_word        | "-Fb(full)"  | :bend
  bracket_bend_to     | "-(F)bT"     | :bend
  pre_bend            | "-pbF"       | :bend
  pre_bend_bracket    | "-pb(F)"     | :bend
  pre_bend_after      | "-Fpb"       | :bend
  pre_bend_to         | "-FpbT"      | :bend
  pre_bend_to_bracket | "-Fpb(T)"    | :bend
  pre_bend_by         | "-FpbZ"      | :bend
  bracket_pre_bend    | "-(F)pbT"    | :bend
  vibrato             | "-F~"        | :vibrato
  muted               | "-x"         | :muted
}

table BendSize   | text: Str {
  quarter        | "1/4"
  half           | "1/2"
  three_quarters | "3/4"
}

data Written { writing: Writing, fret: Fret, target: Digit, size: BendSize, is_upper_case: Bool }
type Lick = List<Written> where it.size <= 16

fn Written.text(self) -> Text {
  pattern = @writing.pattern.replace("Z", @size.text)
  text = pattern.replace("F", "{@fret}").replace("T", "{@fret + @target}")
  if @is_upper_case { text.upper_ascii() } else { text }
}

test "a lick has just the notes that are played, each with its mark" (lick: Lick) {
  var line = "-", played = List<Note>()
  for written in lick {
    is_after_size_in_words = line.ends_with("½") or line.lower_ascii().ends_with("(full)")
    line += written.text()

    // A 1 after a b, and then a slide to 2, spell a size. Neither is a note, even in pb1/2.
    is_size = BendSize.all.any(size => line.lower_ascii().ends_with("b{size.text}"))
    if written.writing == :slide_up and is_size {
      if line[..line.size - 3].lower_ascii().ends_with("-pb") { _ = played.pop() }
      continue
    }

    follows_a_fret =
      played.last() is some(last) and last.technique != :muted and not is_after_size_in_words
    is_lone_s = written.writing == :slide_by_letter and not follows_a_fret
    technique = if is_lone_s { tab.Technique.picked } else { written.writing.technique }
    played.push(Note { fret: if technique == :muted { 0 } else { written.fret }, technique })
  }

  steps = read(on_g_string(line), Setup { meter: :four_four_fine }).bars[0].steps
  expect steps.filter_map(step => step[2]) == played

  // A sign outside ASCII changes nothing else on its line.
  marked = read(on_g_string("{line}-↑"), Setup { meter: :four_four_fine }).bars[0].steps
  expect marked.filter_map(step => step[2]) == played
}

test "however a line's last note is written, a space before it doesn't make it a remark" (
  last: Written,
) {
  note = last.text().trim_prefix("-")
  after = each("", " let ring", "\tlet ring")
  (spaced, dashed) = ("--3-- {note}{after}", "--3---{note}")
  notes = [spaced, dashed].map(line => {
    bar = read(row_of("", "|", [line, "-", "-", "-", "-", "-"]), Setup {}).bars[0]
    bar.steps.filter_map(step => step[0])
  })

  expect notes[0].size == 2 and notes[0] == notes[1]
}

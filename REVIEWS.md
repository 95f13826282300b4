# Reviews

## 2027-01-09, at 77af5a6
Four bugs, and none of them in voting, closing or removal.

### What was tried
- 12,600 random steps on the built server, with restarts, against a separate model of the rules:
  proposing from stale tabs, moving bars, voting, disabling, closing, withdrawing and removing, by
  people who may and may not. Every answer, count, tab and closed vote matched.
- The page in Chromium: late and lost replies, reloads, Back, a vote that changes or closes under a
  dialog, being disabled while typing, drafts whose passage is corrected, copying and pasting every
  mark, and a phone's width.
- About 100 pastes, in odd layouts and notations.
- Up to 2,000 contributors, 10,000 of the largest passages and 5,000 closed votes.

### Bugs, worst first
**1. A pasted Open D tab has every chord split, with no warning.** Paste this into a fresh form:

    D---0---5---7---|
    A---0---5---7---|
    F#--0---5---7---|
    D---0---5---7---|
    A---0---5---7---|
    D---0---5---7---|

- Right: three chords of six notes. Each is drawn in one column, and README.md says that a line needs
  no | before its first bar.
- Seen: the F# string's notes are saved on steps 2, 4 and 6, and the other five strings' on steps 3, 5
  and 7. With a space after each one-letter name, as in `D --0`, the chords are whole.

**2. The Rivals screen stops opening, for everyone and for good, as the site's history grows.** Take
1,500 contributors, and close 55 votes with 200 of them picked at random for each.
- Right: the screen opens, with its first 25 pairs. README.md allows about 1,000 voters on a vote, and
  gives no limit on contributors or pairs.
- Seen: it shows only "Something went wrong.", without the map or "Your rivals". `rivals/pairs` answers
  507, for needing more memory than a request may have, even with a search and after a restart. It
  last worked with 697,232 pairs, and closed votes can't be removed to get back under that.

**3. Voters are told that adding a bend keeps the pitches.** On a passage with one note, `7`, propose `7b`.
- Right: just "1 change". By NOTES.md the label is for versions whose pitches sound at the same moments,
  and the app plays a bend two semitones up.
- Seen: "1 change: the same pitches, played another way".

**4. A pasted bend that's written before its fret loses the note, with no warning.** Paste
`e|--b7----5-------|`, with only dashes on the other five strings.
- Right: a note at 7, and then the 5. No fret comes before this `b`, so it isn't README.md's `7b9`, and
  the number beside any other mark is said to be kept.
- Seen: only the 5 is saved. The last 7 of `7b9rb7` goes too, though that of `7b9r7` stays.

### For the owner to decide
Each of these was seen. All but the last three are named in README.md or NOTES.md.
- **Spam that passes can't be removed,** though the ticket asks for removal however many have voted.
  While there are no rivals, two more accounts of the spammer's outvote the moderator, who then has to
  disable them or find other voters.
- **Spam that's closed stays for good,** and so does its passage. "Close without accepting" is just
  above "Remove correction", and its question doesn't say that.
- **Comments can keep a correction's page from opening,** and that page has the button that removes it.
  It took 18,000 comments of 2,000 emoji, which 90 accounts can post in a day. 16,000 were still sent.
- **A vote with 1,500 voters can't be closed.** If it passes, it can't be removed either.
- **A paste can gain notes that nobody plays.** `7b1.5` gains a 5, `7b+1` a 1, and `--3--x2--` a muted
  note and a 2. Strings that are numbered `1-|` to `6-|` gain a first bar with the chord 1 2 3 4 5 6.
  A tab under the line `Capo 2.` or `Capo II` gets no capo.
- **Changing Time in a new passage drops notes, with no warning.** Paste a bar of eight notes, choose
  3/4 and add the passage, and six are saved. The form for a correction refuses that choice.
- **Start over, a bar's Remove, and Paste replace typed notes with no question and no undo.** A bar
  that's removed by mistake and typed in again is put to the vote as one removed and one inserted.
- **The first screen slows down as rivals and open votes multiply.** With 220,000 pairs of rivals, from
  1,000 people who voted at random, it took 1 s with 300 open corrections that had a majority, and 5 s
  with 2,000.

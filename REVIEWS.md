# Reviews

Bugs 1, 2, 3, 5 and 6 have since been fixed. Bugs 4 and 7 are open.

## 2027-01-09, at 77af5a6
Four bugs, and none of them in voting, closing or removal.

### What was tried
- 12,600 random steps on the built server, with restarts, against a separate model of the rules:
  proposing from stale tabs, moving bars, voting, disabling, closing, withdrawing and removing, by
  people who may and may not. Every answer, count, tab and closed vote matched.
- The page in Chromium: late and lost replies, reloads, Back, a vote that changes or closes under a
  dialog, being disabled while typing, drafts whose passage is corrected, copying and pasting every
  mark, and a phone's width.
- About 100 pastes, in odd layouts and notations.
- Up to 2,000 contributors, 10,000 of the largest passages and 5,000 closed votes.

### Bugs, worst first
**1. A pasted Open D tab has every chord split, with no warning.** Paste this into a fresh form:

    D---0---5---7---|
    A---0---5---7---|
    F#--0---5---7---|
    D---0---5---7---|
    A---0---5---7---|
    D---0---5---7---|

- Right: three chords of six notes. Each is drawn in one column, and README.md says that a line needs
  no | before its first bar.
- Seen: the F# string's notes are saved on steps 2, 4 and 6, and the other five strings' on steps 3, 5
  and 7. With a space after each one-letter name, as in `D --0`, the chords are whole.

**2. The Rivals screen stops opening, for everyone and for good, as the site's history grows.** Take
1,500 contributors, and close 55 votes with 200 of them picked at random for each.
- Right: the screen opens, with its first 25 pairs. README.md allows about 1,000 voters on a vote, and
  gives no limit on contributors or pairs.
- Seen: it shows only "Something went wrong.", without the map or "Your rivals". `rivals/pairs` answers
  507, for needing more memory than a request may have, even with a search and after a restart. It
  last worked with 697,232 pairs, and closed votes can't be removed to get back under that.

**3. Voters are told that adding a bend keeps the pitches.** On a passage with one note, `7`, propose `7b`.
- Right: just "1 change". By NOTES.md the label is for versions whose pitches sound at the same moments,
  and the app plays a bend two semitones up.
- Seen: "1 change: the same pitches, played another way".

**4. A pasted bend that's written before its fret loses the note, with no warning.** Paste
`e|--b7----5-------|`, with only dashes on the other five strings.
- Right: a note at 7, and then the 5. No fret comes before this `b`, so it isn't README.md's `7b9`, and
  the number beside any other mark is said to be kept.
- Seen: only the 5 is saved. The last 7 of `7b9rb7` goes too, though that of `7b9r7` stays.

### For the owner to decide
Each of these was seen. All but the last three are named in README.md or NOTES.md.
- **Spam that passes can't be removed,** though the ticket asks for removal however many have voted.
  While there are no rivals, two more accounts of the spammer's outvote the moderator, who then has to
  disable them or find other voters.
- **Spam that's closed stays for good,** and so does its passage. "Close without accepting" is just
  above "Remove correction", and its question doesn't say that.
- **Comments can keep a correction's page from opening,** and that page has the button that removes it.
  It took 18,000 comments of 2,000 emoji, which 90 accounts can post in a day. 16,000 were still sent.
- **A vote with 1,500 voters can't be closed.** If it passes, it can't be removed either.
- **A paste can gain notes that nobody plays.** `7b1.5` gains a 5, `7b+1` a 1, and `--3--x2--` a muted
  note and a 2. Strings that are numbered `1-|` to `6-|` gain a first bar with the chord 1 2 3 4 5 6.
  A tab under the line `Capo 2.` or `Capo II` gets no capo.
- **Changing Time in a new passage drops notes, with no warning.** Paste a bar of eight notes, choose
  3/4 and add the passage, and six are saved. The form for a correction refuses that choice.
- **Start over, a bar's Remove, and Paste replace typed notes with no question and no undo.** A bar
  that's removed by mistake and typed in again is put to the vote as one removed and one inserted.
- **The first screen slows down as rivals and open votes multiply.** With 220,000 pairs of rivals, from
  1,000 people who voted at random, it took 1 s with 300 open corrections that had a majority, and 5 s
  with 2,000.

## 2027-01-09, at 9c681f7
A second look at the same code, where the first didn't go. Three more bugs, all in the page. They're
numbered on from those above, which weren't tried again.

### What was tried
- About 2,500 random steps in the form for a correction, in Chromium: typing, Insert, Remove, Time,
  Capo and Start over, among reloads, closed tabs and other people's accepted corrections.
- Accounts: joining, resets, invitations that are repeated, disabled or withdrawn, two admins who
  demote each other at once, a role that changes under an open page, odd names and addresses, and a
  mail relay that's down across a restart or refuses one address.
- Double clicks, two tabs with a draft each, two accounts on one device, Edit details, the pitches and
  times that are played, the tables' sorting and search, and odd addresses of screens.
- An upgrade from the build at af8ffd9, before bars could move, with 80 corrections. Nothing changed.
- Up to 30,000 closed votes, each on its own passage of eight bars in sixteenths.

### Bugs, worst first
**5. An unsaved correction comes back under another tuning, or on other bars, and can crash its form.**
On `[1 2 3]` in Standard, Ann opens the form, types a 9 and presses Start over, which leaves the tab as
it was. Typing the old note back has the same effect. While her form is open, another correction is
accepted. She then changes the 2 to 7, gives a title, and reloads.
- Right, by NOTES.md: her draft waits for "Continue here", and shows the bars that she began from. Notes
  written for one tuning never land under another, and a change follows its bar.
- Seen, if the other correction chose Open G: before the reload she's told that hers is overtaken. After
  it, Tuning is Open G, with no warning and no "Continue here". Her 7 was proposed and accepted there.
- Seen, if it inserted a first bar, giving `[20 1 2 3]`: her one change comes back as four, which would
  give `[1 7 3]` and an empty bar. Following a link and going Back, or a new tab, does that too.
  "Put it to a vote" then panics with "it's only ever set to a whole edition". The editor vanishes, and
  she's shown "Something went wrong." and "Sheet cells: This changed while you were editing". After
  either "Keep mine" or "Use theirs", a reload or a new tab has no form, and only lists her draft.
- If she takes the form's advice, and presses Start over again before changing the 2, the draft comes
  back right. But sending it is refused, with that same question about "Original" and "Sheet cells".

**6. A contributor can appear under People with someone else's email address.** Ed Jones joins as
`ed.jones@example.com`. A stranger joins with that address backwards, `moc.elpmaxe@senoj.de`, and sets
their name to "Ed Jones", a space, and the invisible character U+202E.
- Right: each row shows its own address. Names needn't be unique, so the address is all that an admin
  has to go by, and the mailed code is there so that nobody passes for its owner.
- Seen: both rows read "Ed Jones (ed.jones@example.com)", and look just alike. One press of "Make admin"
  on the second made the stranger an admin, who can then disable the others. The stranger needs a mailbox
  at the reversed address, so this only works where that's a domain which they can get.

**7. A double click on a bar's Remove removes two bars.** In the form for a correction to `[1 2 3]`,
double-click Remove above bar 1.
- Right: `[2 3]`, as only bar 1 was chosen. A double click on Delete under People takes just one row.
- Seen: `[3]`, with "Bar 1 is removed" and "Bar 2 is removed". Only Start over brings bar 2 back, and
  that discards every other change to the tab.

### For the owner to decide
Each of these was seen. The first three are named in README.md or NOTES.md.
- **One person with spare addresses can decide what passes.** ann+1@ and ann+2@ took opposite sides in
  five closed votes, on a site with no rivals. A correction with 10 for and none against then didn't
  pass, while one from ann+3@ passed on those two votes alone.
- **A moderator can reverse a vote.** One at 2 for and 3 against was accepted, by disabling the three,
  closing it and enabling them. Its page lists them as not counted, but it can't be undone.
- **A moderator can't tell namesakes apart.** A correction, vote or comment shows only a name, and doesn't
  lead to its account. So a spammer who takes a regular's name can get the regular disabled. Nor can a
  moderator change an insulting name, which stays on closed votes after its account is disabled.
- **Two more screens stop opening on a very large site,** with the 507 of bug 2. A pair's screen did
  once the first of them had 14,000 closed votes, and Passages did at 30,000 passages. They still
  answered at 12,000 and 28,000. All were eight bars in sixteenths.
- **A paste with a palm-mute line, `PM----|`, is refused** with "A tab needs six lines", which doesn't
  say which line to take out.

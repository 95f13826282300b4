# When Rival Ears Agree

A web app in which guitar transcribers settle disputed passages. They write a few bars of tab,
propose corrections, listen to both versions, argue and vote. From the closed votes, the app works
out who are *rivals*: two people who disagreed on most of at least five shared votes. A correction
passes with a majority and the support of two rivals, or with just a majority while there are no
rivals anywhere. A moderator then closes the vote, or removes the correction if it's spam. While an
account is disabled, its open votes are set aside and it's nobody's rival. NOTES.md has all the rules.

## Starting it
It needs Stet, and Node 22.15 or later.

    ADMIN_EMAIL=you@example.com ADMIN_PASSWORD=… stet run --watch    # http://127.0.0.1:8081
    stet prove && stet test --scripts                                # checks it

Anyone can join, with a code that's mailed to them, and `stet run` prints that mail. The two
settings add an admin, who can close votes and appoints moderators under People. Without them the
app runs, but nobody can close a vote. Any admin can demote or disable another.

## Pasting a tab
A tab is rows of six lines, with the highest string on top and | between the bars. A line may begin
with its string's name, the name and a colon, or no name, and needs no | before its first bar or
after its last. Titles, chord names, dividers and remarks such as `x2` are skipped, so a repeat
isn't written out. With no | after the last bar, a remark has to follow a space and have no dash, or
its numbers are read as notes. Text has no exact rhythm, so each note goes on the step nearest to its
place.

When a row's six lines reach their first | in the same column, or have none and end in the same column,
notes drawn in one column are one chord, however long the strings' names are.

| Mark, in either case | It's read as |
|-|-|
| `7`, `(7)` | A picked note |
| `h7`, `p5` | A hammer-on, a pull-off |
| `/7`, `\7`, `5s7` | A slide to 7. An `s` counts only between two frets |
| `7b`, `7b9`, `7b(9)` | A bend at 7. The 9 is where it goes, and isn't played or kept |
| `7b1/2`, `7b(1/2)` | A bend at 7. Its size, which can also be `1/4` or `3/4`, isn't kept |
| `pb7`, `7pb9` | A pre-bend, which is kept as a bend at 7 |
| `7~` | Vibrato |
| `x` | A muted string |

A note has one mark, so `/7~` keeps the one before it. Any other mark is dropped with no warning, and
the number beside it is a picked note, as with a release (`r7`), a tap (`t12`) or a harmonic (`<12>`).

The strings' names, read from the top, choose the tuning. Letter case doesn't matter, a sharp equals
its flat, and H is B.
- Names that spell Half step down, Drop D, DADGAD, Open G or Open D set Tuning to that.
- Plain e B G D A E leaves Tuning as it was chosen, and so does a tab in which no row has all six.
- Names that spell any other tuning are refused, and so are rows that name different tunings.

A line that says just `Capo 2`, in either case, sets Capo, and the copy of a passage with a capo
begins with one. A capo above 12 is refused, and so are two that differ. With no such line, Capo stays
as it was chosen.

A paste is also refused if a row lacks a string, its lines differ in their number of bars, it's drawn
with other signs than - and |, it has three digits together, or it doesn't fit a passage. So is one
with a bar that has only spaces, dots, / or % on all six lines, though || is one bar line, or with a bar
of only words between two others. The text then stays in the dialog, and the form stays as it was.
Pasting never changes Time.

## Limits
- In any 24 hours, a contributor can add 50 passages, 50 corrections and 200 comments. What has been
  removed or withdrawn doesn't count. Voting has no limit, and nor do moderators.
- A vote can have about 1,000 voters. Closing it updates every pair of them, and with 1,500 that
  needs more memory than a request may have, so the vote can't be closed.
- Rivals lists up to 3 million pairs. With more, a sentence takes the table's place, and the map and
  "Your rivals" still show. The largest table that was tried had 2.94 million pairs, of whom 498,000 were
  rivals, and a page of it took about a second. The largest site that was tried had 4.1 million pairs.
- A correction may remove a passage's last note, though a new passage needs one.
- Nothing stops one person from making themselves a pair of rivals, with two addresses such as ann+1@
  and ann+2@, apart from votes being public. Disabling either suspends the rivalry, and sets aside
  that account's open votes. Votes that have closed stay as they are.
- A moderator can disable a correction's opponents, close the vote, and enable them again. The closed
  vote names the moderator, and lists those votes as not counted.
- A correction can't be removed while it's ready to accept, or once its vote has closed, so remove spam
  rather than close it. A moderator can disable a correction's backers and then remove it, and no page
  shows that afterwards.
- A removed correction stays in older backups, and for a while in the store's log. A refusal that
  quoted its title is also kept briefly, in case that request is sent again.
- Only people's names are kept from changing the direction of the text around them. A song or a title
  can still do that to the rest of its line, apart from any name there.
- An earlier release could store an unsaved correction against the wrong tab, if its author undid all
  their typing as its passage was corrected. Such a draft doesn't say what it was written for, so it
  still comes back wrong, and may fail to send, until Start over or Discard.
- A correction's comments are sent whole. With too many, its page won't open, and that page has the
  button that removes it. 16,000 comments of 2,000 emoji can be sent, but 18,000 can't.

In a paste:
- In a row whose lines don't reach their first |, or their end, in one column, each line is read from
  the end of its own name. So a longer name, such as F#, can split that row's chords with no warning.
  Any bar after a | is read from its own line's |, and a tab character counts as one column.
- `pb1/2` gives no note, and `7b1 1/2` and `pb7(1/2)` gain a 1 and a slide to 2.
- With no | after it, `--3-- 5↑` loses its 5, which looks like a remark.
- `03` and `00` are one note each, since some tabs pad their frets.
- `--5--x2`, with no space or | before the remark, gains a muted note and a 2.
- Names that are written as `(D)`, `|D|` or `1D` aren't found, so they don't set the tuning.
- A row named e B G D A E beside one that names another tuning is refused. A row without all six names
  differs from none.
- The dash in `e-|` is padding and not a first bar, and the digits in `1|` to `6|` and `E4|` to `E2|`
  are part of the names. Two dashes are a bar, and so is any other number, as in `E5|` or `E4-|`.

## What's proved
The server's proofs are about what it saves. They rely on Stet's store, and on Stet to say who sent each
request. What the page shows is only tested.

### What always holds
- A correction is accepted only if it has a majority, and either two supporters who are rivals or no
  rivals anywhere. One that has all that isn't turned down or removed, unless it's overtaken, by the
  four rules in NOTES.md.
- Someone on the server's list of disabled accounts counts for neither side, and is nobody's rival.
  Closing a vote sets aside their votes, and no others. The list only changes to match the accounts,
  but that it always keeps up with them is only tested.
- Each pair's record, which decides whether they're rivals, equals a recount of the closed votes.
  Votes that were set aside are left out.
- Only a moderator closes a vote, and a closed vote is never changed or removed. It keeps its count,
  the votes that were set aside, and the two versions of the tab that it closed with.
- Nobody votes on their own correction, or casts or changes someone else's vote. A vote is only taken
  away by its voter, or with its whole correction.
- A correction is proposed in its author's own name, and is never reworded. Only a moderator removes
  one that has votes, counted or not, or that's someone else's. No comment outlasts its correction.
- A passage's tab changes only when a correction is accepted. Its bars are then changed, inserted and
  removed as proposed, wherever they have moved. The other bars keep their notes and their order, and
  a removed bar never returns.
- A correction that changes the tuning, capo or time is accepted only while the whole tab is as its
  author saw it. Any other is accepted only under the tuning, capo and time that it was written for.
- A passage stays in the name of whoever added it. Only they or a moderator change or remove it. While
  it has corrections, nobody removes it, and only a moderator changes its song, artist or section.
- A comment is posted in its author's own name, and is never reworded. Only they or a moderator
  remove it, unless its correction is withdrawn or removed.
- Only a moderator sets someone else's name.
- A contributor who has reached a daily limit adds no more of that kind. Counting what they've added
  in the last 24 hours is only tested.

All but the pairs' records are also checked on every save. Data from another release is checked at a
start, but only for an author's own vote, and for a missing passage or correction.

### What the server accepts
A server that refused everything would keep those rules, so these say what it has to take:
- A vote is taken exactly when the correction is open and isn't the voter's own. It's saved as it was
  sent, or taken back, and nothing else changes.
- A proposal is taken exactly when its passage exists, it isn't overtaken, it changes today's tab, it
  repeats no open correction, and its author is under the limit. It's saved as the change that was
  sent, even if the passage has been corrected since its author began.
- Its author or a moderator can withdraw any open correction that has no votes.
- A moderator can remove a correction exactly when it's open, isn't ready to accept, and has as many
  votes as they were told. It goes with its votes and all of its comments, and nothing else changes.
- A moderator can close an open vote exactly when its count and outcome are as they saw them, and it
  closes with that count and outcome.
- A passage that has a note, and a comment on a correction that exists, are saved as they were sent,
  if their author is under the limit. Telling whether a tab has a note is only tested.

Any of these can still fail by being too large (see Limits, above), and any but a vote by a panic.
Nothing is saved then.

### Pasting and copying
Reading any text ends with a tab or a reason for refusing it, and never changes Time. If it gives a tab:
- Every line that has a | and a - is read as a string, and every stretch between its bar lines that
  has a dash arrives as a bar, in order. Such a line can lose only three things: a start with no dash
  or digit, such as its name; one sign before its first |; and a remark at its end. A remark follows a
  space and has no dash or |. It's a count such as `x2`, or its first word has a colon, a sign outside
  ASCII or a letter that isn't a mark. It can gain only dashes at its start, which line it up.
- In each bar, each string plays the notes that were found on its line, in order, and no others. A
  number that follows a dash is found as that fret, and an x as a muted note. Three digits are never
  taken for one note.
- The rows in which six names were found all spell one tuning, and the tab gets that. If it's Standard,
  or there's no such row, Tuning stays as it was chosen.
- The tab gets the capo from the Capo lines that were found, or keeps the chosen one if there are none.
  No line with a | or a - is taken for one.

That goes string by string, and doesn't say that the tab is what its writer meant. These are only
tested, and REVIEWS.md has pastes that get some of them wrong:
- That a chord's notes stay together, and which step each note goes on.
- Reading marks, and finding a number that follows one, as in `h7`.
- That nothing is added, such as a note or a bar made from a label or a remark.
- Finding the strings' names and the Capo line.
- Lines that lack a | or a -, bars with no dash, and refusing bars that another sign divides.

For any passage:
- Its copy as text is never refused by a fresh form with the same Time, and comes back with the same
  tuning and capo, and the same notes and marks on the same steps.
- A tab that's put in the editor, and left alone, comes out unchanged. That doesn't cover typing,
  Insert, Remove, or a change of Time or Length.

## What's only tested
- That a request reaches its function once, and its change lasts, across races, lost replies and
  crashes.
- That an allowed edit or removal of a passage, removal of a comment or change of name goes through.
- Accounts, roles and invitations.
- That visitors see nothing, and only moderators see email addresses. Each is tested by comparing
  the replies to an outsider on two sites that differ only in the secret. Everything else is open to
  all contributors, so no table is private.
- All that the queries report and the page shows, such as the votes that aren't counted and whom to
  win over. So are typing in the editor, that Insert and Remove act on the right bar, keeping an
  unsaved tab or a refused form, and that the Copy and Paste buttons use the proved functions. The
  pitches and timing of playback are tested, but not how it sounds.
- That an unsaved correction comes back on the tab that it was written for. That test draws runs of
  typing, undoing, reloading and other people's corrections.
- That each row under People shows its own address, and that no name changes the text around it.
- Who is offered Withdraw or Remove, the number of votes in the question, and that a removed correction
  leaves every list and count.
- Where a change of Time puts each note, which bars and notes are marked, and the words for what a
  correction changes and why it's overtaken, including "the same pitches".
- That passages, votes and unsaved corrections from before bars could move carry on. The tests write
  those as that release did, and its own build's were tried by hand.
- The parts of pasting that are named above, and that an ordinary tab which isn't a copy is accepted.
  Those tests draw tabs in many layouts, but telling a string from a title or a divider goes by its
  looks.
- Size: test/large_site.py runs 60 voters, and test/many_pairs.py searches, sorts and pages 738,000
  pairs, in about 0.25 s each time. The rest was measured by hand. Closing a vote took
  about 0.2 s with 300 voters and 2 s with 1,000. The first screen's query took 0.1 s with 20,000 open
  corrections. Removing a correction took 0.4 s with 300 votes and 60,000 long comments. The library is
  sent whole. REVIEWS.md has sizes at which the first screen is slow, and Passages and a pair's
  screen don't open.

## Reading the code
- share/ has the rules as plain functions. Start with voting.stet, and then revision.stet for what a
  correction does. For pasting, start with `read` in tab_text.stet, which finds the rows with
  tab_lines.stet and their notes with tab_bars.stet.
- src/ is the server. state.stet has the tables and what every change must obey, history.stet has
  the spec's rule as it's proved, and access.stet says who may do what.
- site/ is the page, which starts in site/src/app.stet.
- A module's lemmas are in the folder proofs/ beside it.

The page uses Stet's look, data tables, dialogs, drafts, menus, tabs, toasts, tooltips and code
field. It leaves extra/diff_view, which compares lines of text where a tab has to be compared note by
note, and extra/undo, since a cell is a plain field with the browser's own undo. The editor is drawn
as a staff, so it isn't extra/data_table's grid.

## Putting it online
Stet's pages are experimental.

Take a backup before upgrading from a release in which bars couldn't move, since that release won't
start on the upgraded data.

For a hosting service, run `stet release --verify --target x86_64-linux-gnu` and then `stet deploy docker`, which adds a Dockerfile and out/backup. Ship everything in out/, and give it these settings. `stet doc DEPLOY BACKUPS` has the rest.
- HOST=0.0.0.0 serves other machines, and PORT is 8080 by default. HOSTS lists the names that people call it by, separated by commas, such as notes.example.com or a router's nas.lan or nas.fritz.box. The server refuses any other, apart from an address or a local name such as localhost.
- STET_BEHIND_PROXY=https says that a proxy in front of it handles TLS. With no proxy, as on a local network, set it to `none`. Passwords and cookies then travel unencrypted.
- DATA is the folder that it saves in, which has to be on a disk that lasts. After the first start, set DATA_THERE=1, so that it won't start empty if that disk is missing. Back it up with `out/backup --from FOLDER --to NEW_FOLDER`, and never with cp.
- ADMIN_EMAIL and ADMIN_PASSWORD add an admin. Use an address that's yours, since its mail can reset the password. If no admin can sign in, a new address adds another.
- SMTP is the mail relay's HOST:PORT, and SMTP_LOGIN is user:password@HOST if it needs a login. MAIL_FROM is the sender's address, and SITE_URL is where a mail's links lead.

# When Rival Ears Agree

This is a web app in which guitar transcribers settle disputed passages. Someone adds a few bars of
tab, someone else proposes a correction, and the others listen to both versions and vote.

A majority isn't enough, because a correction also has to win over both sides. From the closed votes,
the app works out who are *rivals*, which means two people who disagreed on most of at least five
shared votes. A correction passes when it has a majority and two rivals both support it. While the
site has no rivals, a majority will do. A moderator then closes the vote, and a correction that passes
goes into the tab, unless a clashing one got there first and has *overtaken* it. NOTES.md has the
exact rules.

## Running it
You need Stet, and Node 22.15 or later. This starts the app with one admin, and saves in data/.

    ADMIN_EMAIL=admin@example.com ADMIN_PASSWORD=a-long-password stet run

Nobody can vote on their own correction, so the example takes two people.

1. Open http://127.0.0.1:8080, and sign in with that address and password.
2. Choose **Passages**, **Add a passage** and **Paste a tab**. Paste this, and press **Use this tab**.

       e|--0-----|--3-----|
       B|--1-----|--0-----|
       G|--0-----|--0-----|
       D|--2-----|--0-----|
       A|--3-----|--2-----|
       E|--------|--3-----|

3. Enter "Low Tide" as the song, "The Capos" as the artist and "Intro" as the section. Press
   **Add passage**, and then **Sign out**.
4. Press **Create an account**, enter bo@example.com, the name Bo and a password, and press **Join**.
   The terminal prints the mail "Your code to join". Enter its code, and press **Join** again.
5. Choose **Passages**, **Low Tide** and **Propose a correction**. In bar 2, change the 0 on the B
   string to 3. Under **In a few words**, write "The G chord has a D". Press **Put it to a vote**, and
   then **Sign out**.
6. Sign in as the admin again, open **The G chord has a D**, and press **Vote for**. A new site has no
   rivals, so that one vote makes it "Ready to accept".
7. Press **Accept correction**, and then **Close the vote**. Follow **Low Tide: Intro** to the passage,
   whose second chord now has the 3.

Anyone can join in that way. An admin appoints moderators under **People**.

## What's proved
`stet prove` checks the proofs. Those about the server cover what it saves, and rely on Stet's store
and on Stet to say who sent each request.

**Every change to the data keeps these rules.**
- A correction is accepted only if it passes. One that passes isn't turned down or removed, unless
  it's overtaken.
- Someone on the server's list of disabled accounts counts for neither side, and is nobody's rival.
  Closing a vote sets aside just their votes. The list only changes to match the accounts.
- Each pair's record, which decides whether they're rivals, equals a recount of the closed votes,
  without the votes that were set aside.
- Only a moderator closes a vote. It's then never changed or removed, and keeps its count and the two
  versions that it showed.
- Nobody votes on their own correction, or casts or changes someone else's vote. A vote is only taken
  away by its voter, or with its whole correction.
- A tab changes only when a correction is accepted, and then just as proposed, wherever its bars have
  moved. The other bars keep their notes and their order, and a removed bar never returns.
- A correction is accepted only under the tuning, capo and time that it was written for. If it changes
  those, the whole tab has to be as its author saw it.
- Passages, corrections and comments stay in their authors' names, and the last two are never reworded.
- Only its author or a moderator changes or removes a passage. While it has corrections, nobody removes
  it, and only a moderator retitles it.
- Only a moderator removes a correction that has votes or is someone else's. A comment goes with its
  correction, and otherwise only its author or a moderator removes it.
- Only a moderator sets someone else's name.
- A contributor who has reached a daily limit adds no more of that kind.

All but the pairs' records are also checked on every save. Data that another release saved is only
checked for an author's own vote, and for a missing passage or correction.

**The server accepts what it should.** Any of these can still fail by being too large, and any but a
vote by a panic. Nothing is saved then.
- A vote is taken exactly when the correction is open and isn't the voter's own.
- A correction is taken exactly when its passage exists, it isn't overtaken, it changes today's tab, it
  repeats no open correction, and its author is under the limit.
- A passage with a note, and a comment on a correction that exists, are taken if their author is under
  the limit. They, and votes and corrections, are saved as they were sent.
- Its author or a moderator can withdraw any open correction that has no votes.
- A moderator can remove an open correction exactly when it isn't ready to accept and has as many votes
  as they were told. Its votes and comments go too, and nothing else changes.
- A moderator can close an open vote exactly when its count and outcome are as they saw them, and it
  closes with those.

**Pasting ends with a tab or a reason for refusing it, and never changes Time.** These go string by
string, and don't say that the tab is what its writer meant.
- Every line with a | and a - is read as a string, and every stretch of it that has a dash arrives as a
  bar, in order. A line can lose only a start with no dash or digit, one sign before its first |, and
  a remark at its end. It can gain only dashes at its start.
- Each string plays just the notes that were found on its line, in order. A number after a dash is
  found as that fret, an x is found as a muted note, and three digits are never one note.
- The tuning and the capo follow the names and the Capo lines that were found, as described below.
- Any passage's copy comes back the same in a fresh form with the same Time.
- A tab that's put in the editor, and left alone, comes out unchanged.

## What's only tested
These are tested, by `stet test --scripts`, but not proved.
- The queries report, and the page shows, the right things. That includes editing a tab, keeping
  unsaved work, the words for what a correction changes, and the pitches and timing of playback.
- Accounts, roles and invitations work. Visitors see nothing, and only moderators see email addresses.
- The example above runs as it's written.
- A request takes effect once, and its change lasts, across races, lost replies and crashes.
- The list of disabled accounts keeps up with the accounts. Counting toward a daily limit, and telling
  whether a tab has a note, are right.
- An allowed edit or removal of a passage, removal of a comment or change of name goes through.
- Passages, votes and unsaved corrections from before bars could move carry on.
- In a paste, the tests cover telling strings from titles, finding names and Capo lines, reading marks,
  keeping chords together, choosing each note's step, refusing a bar with no music, and adding nothing.
  Some pastes get those wrong, as Limits says.
- The scripts run the built server with 60 voters and with 738,000 pairs. The other sizes under Limits
  were measured by hand.

## Pasting a tab
A tab is rows of six lines, with the highest string on top and | between the bars. A line may begin
with its string's name, with or without a colon, and needs no | before its first bar or after its last.
Titles, chord names, dividers and remarks such as `x2` are skipped, so a repeat isn't written out.
With no | after the last bar, a remark has to follow a space and have no dash. It's a count, or its
first word has a colon, a sign outside ASCII or a letter that isn't a mark.

Text has no exact rhythm, so each note goes on the step nearest to its place. Notes in one column are
one chord if the row is *lined up*. That means that its lines reach their first | in one column, or have
none and end in one column, with or without their remarks. A note under either digit of a two-digit
fret joins that chord, but if a string has one under each, the second comes after it.

| Mark, in either case | It's read as |
|-|-|
| `7`, `07`, `(7)` | A picked note |
| `h7`, `p5` | A hammer-on, a pull-off |
| `/7`, `\7`, `5s7` | A slide to 7. An `s` counts only between two frets |
| `7b`, `7b9`, `7b(9)`, `7b1/2`, `7b(1/2)` | A bend at 7. Where it goes, or its size of 1/4, 1/2 or 3/4, isn't kept |
| `pb7`, `7pb9` | A pre-bend, which is kept as a bend at 7 |
| `7~` | Vibrato |
| `x` | A muted string |

A note has one mark, so `/7~` keeps the one before it. Any other mark, as in `r7`, `t12` or `<12>`, is
dropped and leaves a picked note.

The strings' names set Tuning if they spell Half step down, Drop D, DADGAD, Open G or Open D. Letter
case doesn't matter, a sharp equals its flat, and H is B. Plain e B G D A E leaves Tuning as it was
chosen, and a row without all six names is ignored. A line that says just `Capo 2`, in either case,
sets Capo, and `Capo 0` takes it off. With no such line, Capo stays as it was chosen. The copy of a
passage that has a capo begins with one.

A refused paste stays in its dialog, and the form stays as it was. These are refused:
- A row lacks a string, or its lines differ in their number of bars.
- It's drawn with other signs than - and |, has three digits together, or doesn't fit a passage.
- A bar has only spaces, dots or / on all six lines, or % on any, though || is one bar line.
- A bar of only words is between two other bars, even those of other rows.
- The names spell any other tuning, or two rows name different ones, even if one is e B G D A E.
- The capo is above 12, or two Capo lines differ.

## Limits
**Editing**
- A double click on a bar's Remove acts twice. Start over, Remove and Paste have no undo.
- In a new passage, notes that a shorter Time hides aren't saved.
- The form once stored a draft against the wrong tab, if its author undid all their typing as the
  passage was corrected. Such a draft still comes back wrong, and may fail to send, until Start over or
  Discard.

**Pastes that go wrong with no warning**
- Some lose a note: `b7`, the last 7 of `7b9rb7`, `pb1/2`, and the 5 of `--3-- 5↑` with no | after it.
- Some gain notes: `7b1.5`, `7b+1`, `7b1 1/2`, `pb7(1/2)`, and `--5--x2` with no space before the `x2`.
- Before the first |, one dash is padding, and `1|` to `6|` and `E4|` to `E2|` are names. Two dashes or
  any other number make a bar, as in `E5|`, `E4-|` or `1-|`.
- In a row that isn't lined up, each line is read from the end of its own name, so F# can split a chord.
  Any later bar is read from its own line's |, and a tab character counts as one column.
- Names such as `(D)`, `|D|` or `1D` aren't found, and nor are `Capo: 2`, `Capo II` or `Capo 2nd fret`.

A palm-mute line such as `PM---|` counts as a seventh string, so its paste is refused.

**Moderating**
- Names needn't be unique, and a moderator can't tell which namesake wrote something, or change a name.
- One person with two addresses can make a pair of rivals. Only the public votes give that away.
- A moderator can disable a correction's opponents, close the vote and enable them again. The closed
  vote lists those votes as not counted. They can also disable its backers and remove it, which no
  page shows afterwards.
- Spam whose vote has closed stays for good, so remove it instead. A removed correction is still in
  older backups, and briefly in the store's log and in any refusal that quoted its title.
- A song or a title can reverse the direction of the rest of its line, though not of a name.

**Size**
- A vote can have about 1,000 voters, and then takes 2 s to close. With 1,500 it can't be closed.
- With 220,000 pairs of rivals, the first screen took 1 s when 300 open corrections had a majority, and
  5 s when 2,000 did.
- Rivals lists up to 3 million pairs, at up to a second a page. With more, a sentence replaces the
  table, and the rest still shows. The most that were tried were 4.1 million.
- With the largest tabs, Passages opens with 28,000 passages but not 30,000. A pair's screen opens when
  the first of them has 12,000 closed votes, but not 14,000.
- A correction's page, which has the button that removes it, opens with 16,000 of the longest comments
  but not 18,000.

## Putting it online
Stet's pages are experimental. Take a backup before upgrading from a release in which bars couldn't
move, since that release won't start on the upgraded data.

For a hosting service, run `stet release --verify --target x86_64-linux-gnu` and then
`stet deploy docker`, which adds a Dockerfile and out/backup. Ship everything in out/, and give it
these settings. `stet doc DEPLOY BACKUPS` has the rest.
- HOST=0.0.0.0 serves other machines, and PORT is 8080 by default. HOSTS lists the names that people
  call it by, separated by commas, such as notes.example.com or a router's nas.lan or nas.fritz.box.
  The server refuses any other, apart from an address or a local name such as localhost.
- STET_BEHIND_PROXY=https says that a proxy in front of it handles TLS. With no proxy, as on a local
  network, set it to `none`. Passwords and cookies then travel unencrypted.
- DATA is the folder that it saves in, which has to be on a disk that lasts. After the first start,
  set DATA_THERE=1, so that it won't start empty if that disk is missing. Back it up with
  `out/backup --from FOLDER --to NEW_FOLDER`, and never with cp.
- ADMIN_EMAIL and ADMIN_PASSWORD add an admin, without whom nobody can close a vote. Use an address
  that's yours, since its mail can reset the password. If no admin can sign in, a new address adds
  another.
- SMTP is the mail relay's HOST:PORT, and SMTP_LOGIN is user:password@HOST if it needs a login.
  MAIL_FROM is the sender's address, and SITE_URL is where a mail's links lead.

## Working on it
AGENTS.md has the layout of the code. The page uses Stet's look, data tables, dialogs, drafts, menus,
tabs, toasts, tooltips and code field. It leaves extra/diff_view, which compares lines of text where a
tab has to be compared note by note, and extra/undo, since a cell is a plain field with the browser's
own undo. The editor is drawn as a staff, so it isn't extra/data_table's grid.

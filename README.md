# When Rival Ears Agree

A web app in which guitar transcribers settle disputed passages. They write a few bars of tab,
propose corrections, listen to both versions, argue and vote. From the closed votes, the app works
out who are *rivals*: two people who disagreed on most of at least five shared votes. A correction
passes with a majority and the support of two rivals, or with just a majority while there are no
rivals anywhere. A moderator then closes the vote. NOTES.md has all the rules.

## Starting it
It needs Stet, and Node 22.15 or later.

    ADMIN_EMAIL=you@example.com ADMIN_PASSWORD=… stet run --watch    # http://127.0.0.1:8081
    stet prove && stet test --scripts                                # checks it

Anyone can join, with a code that's mailed to them, and `stet run` prints that mail. The two
settings add an admin, who can close votes and appoints moderators under People. Without them the
app runs, but nobody can close a vote. Any admin can demote or disable another.

## Pasting a tab
A tab is rows of six lines, with the highest string on top and | between the bars. A line may begin
with its string's name, the name and a colon, or no name, and needs no | before its first bar or
after its last. Titles, chord names, dividers and remarks such as `x2` are skipped, so a repeat
isn't written out. Text has no exact rhythm, so each note goes on the step nearest to its place.

| Mark, in either case | It's read as |
|-|-|
| `7`, `(7)` | A picked note |
| `h7`, `p5` | A hammer-on, a pull-off |
| `/7`, `\7`, `5s7` | A slide to 7. An `s` counts only between two frets |
| `7b`, `7b9`, `7b(9)` | A bend at 7. The 9 is where it goes, and isn't played or kept |
| `7~` | Vibrato |
| `x` | A muted string |

A note has one mark, so `/7~` keeps the one before it. Any other mark is dropped with no warning, and
the number beside it is a picked note, as with a release (`r7`), a tap (`t12`) or a harmonic (`<12>`).

The strings' names, read from the top, choose the tuning. Letter case doesn't matter, a sharp equals
its flat, and H is B.
- Names that spell Half step down, Drop D, DADGAD, Open G or Open D set Tuning to that.
- Plain e B G D A E leaves Tuning as it was chosen, and so does a tab in which no row has all six.
- Names that spell any other tuning are refused, and so are rows that name different tunings.

A paste is also refused if a row lacks a string, its lines differ in their number of bars, it's drawn
with other signs than - and |, or it doesn't fit a passage. The text then stays in the dialog, and
the form stays as it was. Pasting never changes Capo or Time.

## What's proved
These hold for every change that the server can make, given that Stet's store works as it says:
- A correction is accepted only if it has a majority, and either two supporters who are rivals or no
  rivals anywhere. One that has all that isn't turned down, unless another correction has changed
  the same bar first.
- The running totals that rivals are found from always equal a recount of the closed votes.
- Only a moderator closes a vote, and a closed vote is never changed or removed.
- Nobody casts, changes or removes someone else's vote, and a correction is never reworded.
- A passage's tab changes only when a correction is accepted. The bars that it changes then come out
  as proposed, and the others stay as they were.

The function that decides who may vote is proved to allow everyone but the author, while the vote is
open. A correction that has its author's vote also can't be saved, which is checked on every save.

The function that reads a pasted tab is proved to keep the capo and the time that it's given.

## What's only tested
- That an allowed vote, proposal or closing is saved as it was sent, including across races, lost
  replies and crashes.
- Who may change passages and comments, which is also checked on every save, and who may withdraw a
  correction.
- That visitors see nothing, and only moderators see email addresses. Everything else is open to all
  contributors, so no table is private.
- All that the page shows, and the editor. The pitches and timing of playback are tested, but not how
  it sounds.
- The rest of pasting: that every bar arrives, how marks and tunings are read, and that a copied
  passage comes back the same. Those tests draw tabs in many layouts, but telling a string from a
  title or a divider goes by its looks.
- Size: test/large_site.py runs 60 voters. Closing a vote updates every pair of its voters, which
  took about 0.2 s with 300 of them. It hasn't been tried with thousands.

Nothing stops one person with two email addresses from making themselves a pair of rivals, apart
from votes being public and moderators being able to disable accounts.

## Reading the code
- share/ has the rules as plain functions. Start with voting.stet.
- src/ is the server. state.stet has the tables and what every change must obey, history.stet has
  the spec's rule as it's proved, and access.stet says who may do what.
- site/ is the page, which starts in site/src/app.stet.

The page uses Stet's look, data tables, dialogs, menus, tabs, toasts, tooltips and code field. It
leaves extra/diff_view, which compares lines of text where a tab has to be compared note by note,
and extra/undo, since a cell is a plain field with the browser's own undo. The editor is drawn as a
staff, so it isn't extra/data_table's grid.

## Putting it online
Stet's pages are experimental.

For a hosting service, run `stet release --verify --target x86_64-linux-gnu` and then `stet deploy docker`, which adds a Dockerfile and out/backup. Ship everything in out/, and give it these settings. `stet doc DEPLOY BACKUPS` has the rest.
- HOST=0.0.0.0 serves other machines, and PORT is 8080 by default. HOSTS lists the names that people call it by, separated by commas, such as notes.example.com or a router's nas.lan or nas.fritz.box. The server refuses any other, apart from an address or a local name such as localhost.
- STET_BEHIND_PROXY=https says that a proxy in front of it handles TLS. With no proxy, as on a local network, set it to `none`. Passwords and cookies then travel unencrypted.
- DATA is the folder that it saves in, which has to be on a disk that lasts. After the first start, set DATA_THERE=1, so that it won't start empty if that disk is missing. Back it up with `out/backup --from FOLDER --to NEW_FOLDER`, and never with cp.
- ADMIN_EMAIL and ADMIN_PASSWORD add an admin. Use an address that's yours, since its mail can reset the password. If no admin can sign in, a new address adds another.
- SMTP is the mail relay's HOST:PORT, and SMTP_LOGIN is user:password@HOST if it needs a login. MAIL_FROM is the sender's address, and SITE_URL is where a mail's links lead.

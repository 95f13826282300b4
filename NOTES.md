# Notes

## Open questions about the spec
- **Should a disabled account's open votes and rivalries still count?** They do. So after a moderator
  disables one person's two accounts, a correction that those carried can still only be accepted or
  left open. If they were the only rivals, no honest majority passes until another pair forms. The
  alternative is to leave out both, though not their closed votes.
- **May a passage's song, artist and section change once it has corrections?** They may, so whoever
  added it can make an open or a closed vote appear to be about another song. The alternative is to
  let only a moderator change them from then on.
- **Should one account be limited in what it adds?** It isn't. One added 20,000 passages and as many
  corrections in 90 seconds, which took 760 MB of the server's memory. They bury the real votes, and
  moderators remove them one at a time. The alternative is a daily limit.
- **Will one vote ever have more than 1,000 voters?** We assume not. One with 1,500 can't be closed,
  and lifting that means finding rivals without saving a record for every pair.
- **May a correction remove a passage's last note?** It may, though a new passage needs one.
- **Should a copied tab give its capo?** It doesn't, so it sounds lower once it's pasted.
- **Should these pastes be read differently, or refused?** Each is accepted with no warning.
  - `03` and `00` are one note, since some tabs pad their frets. They may be two.
  - `pb7` gives no note, and `7b1/2` gains a slide to 2.
  - `--5--x2`, with no space or | before the remark, gains a muted note and a 2.
  - A bar that has only spaces, dots or `%` on all six lines isn't taken for a bar, and is left out.
  - Names that are written as `|D|`, `(D)` or `1D` aren't found, so they don't set the tuning.
- **Does a row named e B G D A E differ from a row that names another tuning?** We read it as yes, and
  refuse the paste, since a passage's tuning can't be mended. A row without all six names differs
  from none.
- **Is the dash in `e-|--3--|` a first bar?** Read as if a | came after the name, it would be an empty
  one. We take it as padding, as we take the digits in `1|` to `6|` and `E4|` to `E2|` as part of the
  names. Two dashes are a bar, and so is any other number, as in `E5|` or `E4-|`.

## Rules that must always hold
Who may see and do what:
- A visitor sees nothing but the forms for signing in and joining.
- A contributor sees every passage, correction, comment and vote, with the voter's name. They add
  passages, propose corrections, vote and comment, and only ever in their own name.
- A moderator also closes votes, removes what shouldn't be there, and invites or disables
  contributors. Only moderators see email addresses.
- An admin is a moderator who also gives out roles.

Votes:
- Nobody votes on their own correction.
- Each person has one vote on a correction. Only they can cast it, change it or take it back.
- A correction is never reworded, so a vote is always for what its voter saw.
- Only its author, or a moderator, can withdraw a correction, and only while it's open and has no
  votes. Its comments go with it.
- Only a moderator closes a vote. Moderators may vote too, and may close the vote on their own
  correction. Each closed vote shows who closed it.
- A closed vote never changes, and is never removed.

Rivals:
- Two people are rivals when they both took part in at least five closed votes, and took opposite
  sides in more than half of those.
- Every closed vote counts once toward that, however it ended. An open vote never counts, so a
  correction can't create the rivals that it needs.

Passing:
- A correction needs more votes for it than against it. A tie isn't a majority. There's no quorum and
  no least time for voting, so one vote for and none against is a majority.
- It also needs two supporters who are rivals of each other, unless there are no rivals anywhere. A
  pair counts even if it includes the author or someone who has left, so if every pair does, the
  correction can't pass until another forms. The page says so when the author is the reason.
- A correction is accepted only if it passes. One that passes, and hasn't been overtaken, is never
  turned down. A moderator chooses when a vote closes, and the votes choose how.
- If two corrections change the same bar and one is accepted, the other is *overtaken*. It can only
  be closed, whatever its votes, since it would undo a correction that its voters never saw.
- A passage's tab changes only when a correction is accepted, and only in the bars that it corrects.

Pasting:
- Every bar of a pasted tab arrives, in order, or the paste is refused with a reason.
- A passage that's copied as text, and pasted into a fresh form with the same Time, comes back with
  the same notes and the same tuning.

## Other rules that a user would notice
- A passage has 1 to 8 bars for a six-string guitar, with frets up to 24. Its tuning, capo, time and
  number of bars are fixed when it's added.
- Whoever added a passage, or a moderator, can edit its titles and tempo, and can remove it while it
  has no corrections.
- In a pasted tab, a note under either digit of a two-digit fret joins that chord. If a string has a
  note under each digit, the second comes after the chord.
- An unsaved passage or correction stays on the device, for that account, until it's saved or
  discarded. If its passage has been corrected or removed meanwhile, it's only listed to copy from.
- Lists of corrections come 24 at a time, with the latest first.
- A correction has to change something, and can't repeat one that's still open.
- A moderator's decision is refused if the count has changed since they saw it.
- A closed vote keeps the rivals who backed it, with their record as it stood then.
- Rivalry isn't permanent. A pair who go on to agree stop being rivals, and if they were the last
  pair, a majority is enough again.
- An overtaken correction can still be voted on, and is back in the running if its bars are put back.
- The votes of someone who has been disabled still count.
- Anyone can change their own name, which then shows on their past votes too. Names needn't be unique.
- Comments can go on after a vote closes. Their author, or a moderator, can remove one.

# Notes

## Rules that must always hold
Who may see and do what:
- A visitor sees nothing but the forms for signing in and joining.
- A contributor sees every passage, correction, comment and vote, with the voter's name. They add
  passages, propose corrections, vote and comment, and only ever in their own name.
- A moderator also closes votes, even on their own corrections, removes what shouldn't be there, and
  invites or disables contributors. Only moderators see email addresses.
- An admin is a moderator who also gives out roles, and can demote or disable another admin.
- While a passage has any correction, open or closed, only a moderator can change its song, artist or
  section.
- In any 24 hours, a contributor adds at most 50 passages, 50 corrections and 200 comments. What has
  been removed or withdrawn doesn't count. Voting has no limit, and nor do moderators.
- No name changes how the text around it reads, on any screen. Under People, each row shows its own
  address on a line of its own.

Votes:
- Each person has one vote on a correction, and none on their own. Only they can cast it, change it or
  take it back.
- A correction is never reworded, so a vote is always for what its voter saw.
- An open correction can be withdrawn by its author while it has no votes, not even one that's set
  aside. A moderator can remove any open one, unless it passes and hasn't been overtaken. Either way,
  its votes and comments go with it, and no tab or other correction changes.
- A closed vote never changes, and is never removed. It shows for good who closed it, its count, the
  votes that were set aside, the two versions and bar numbers that it closed with, and any rivals who
  backed it, with their record as it stood then.
- While an account is disabled, its votes on open corrections are *set aside*. They decide nothing and
  make no rivals, and everyone sees them listed by name as not counted. Enabling the account restores
  those that are still open.

Rivals and passing:
- Two people are rivals just while both their votes were counted in at least five closed votes, they
  took opposite sides in more than half of those, and neither is disabled. Every closed vote counts
  once, however it ended. An open one never does, so a correction can't create the rivals that it needs.
- A correction passes with more votes for it than against it, even one to none, and two supporters who
  are rivals of each other, unless there are no rivals anywhere. If every pair includes its author, it
  can't pass until another forms, and the page says so.
- A moderator chooses when a vote closes, and the votes choose how. A correction is accepted exactly if
  it then passes and hasn't been overtaken.

Corrections:
- A passage's tab changes only when a correction is accepted. Tuning, capo and time are part of the tab.
- An accepted correction does just what its voters were shown, to the very bars that its author chose,
  wherever they've moved. Every other bar keeps its notes and its order.
- Two bars with the same notes are different bars, and a removed bar never returns.
- Notes written for one tuning, capo or time never land under another, unless the correction that
  changes it showed those notes to its voters.
- An *overtaken* correction can't be accepted, whatever its votes, or proposed if it's unsaved. Compared
  with the passage that its author saw, a correction is overtaken just while any of these is so:
  1. A bar that it changes or removes is gone, or has other notes.
  2. The tuning, capo or time is different.
  3. It inserts or removes bars, and the passage has gained or lost any bar.
  4. It changes the tuning, capo or time, and the passage has gained or lost any bar, or any note is
     different.
- An unsaved correction keeps the tuning, capo, time and bars that it was written for, under today's bar
  numbers, even if all its typing is undone. Start over brings in today's tab, and keeps the title and
  the reason.
- Two versions have "the same pitches" only if those sound at the same moments, and both last as long.
  A bent note matches only one that's bent from the same pitch, and a muted one only a muted one. No
  other mark matters.

Pasting:
- Every bar of a pasted tab arrives, in order, or the paste is refused with a reason.
- A passage that's copied as text, and pasted into a fresh form with the same Time, comes back with
  the same notes, tuning and capo.

## Other rules that a user would notice
Passages and editing:
- A passage has 1 to 8 bars for a six-string guitar, with frets up to 24. A new one needs a note, though
  a correction may remove its last.
- Whoever added a passage, or a moderator, can always change its tempo, and can remove it while it has
  no corrections.
- One correction can change notes, Tuning, Capo and Time, and insert and remove bars. An inserted bar
  starts empty, and may stay so. Choosing a tuning or a capo leaves the fret numbers alone.
- In a correction, a note keeps its moment in the bar between the two kinds of 4/4, and its step's
  number in any other change of Time. A choice that would leave anything typed with no step is refused,
  naming the first such bar.
- Where a bar is too wide for the screen, the editor says that it scrolls sideways.
- Unsaved work stays on the device, for that account, until it's saved or discarded. A correction whose
  passage has been corrected meanwhile waits for "Continue here", and one whose passage has been removed
  is only listed to copy from.
- An unsaved correction from before bars could move is put back once the form has no other. If its
  passage was corrected between its beginning and that upgrade, it's only listed to copy from.
- Something stops counting toward a daily limit exactly 24 hours after it was added. One too many is
  refused with the reason, and what was typed stays in the form.

Corrections and votes:
- An overtaken correction gives no tab, so it doesn't stop another from being proposed as a repeat.
  While it's open it can still be voted on, and says why it's overtaken, with a bar's new number too.
  It's drawn as it was proposed.
- A bar that only moved isn't marked, and nor is a note that Time alone moved. That goes by the two
  versions' times, so notes that end up elsewhere by way of a third time are marked.
- A removed bar has its number from before the correction, and an inserted one its number after it.
- A moderator is offered "Remove correction" in place of "Withdraw correction", except on their own
  while it has no votes, or is told why it can't be removed. It asks first, says how many votes will go,
  including those set aside, and then leads to the passage.
- The change in a withdrawn or removed correction can be proposed again. Whoever opens the old one,
  votes or comments is told that it isn't here.
- A vote that closed before bars could move shows the tab as it was when it was proposed.
- Lists of corrections come 24 at a time, or fewer if they're very large, with the latest first.
- Comments can go on after a vote closes.

People:
- Someone who is disabled is never suggested as a rival to win over. Under Rivals, a pair who would
  otherwise be rivals keep their record, and everyone sees that one of them is disabled.
- Anyone can change their own name, which then shows on their past votes too. It can be in any script,
  and is shown without the invisible characters that set a direction, and with a space for a line break.

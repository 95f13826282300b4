# Notes

## Open questions about the spec
None.

## Rules that must always hold
Who may see and do what:
- A visitor sees nothing but the forms for signing in and joining.
- A contributor sees every passage, correction, comment and vote, with the voter's name. They add
  passages, propose corrections, vote and comment, and only ever in their own name.
- A moderator also closes votes, removes what shouldn't be there, and invites or disables
  contributors. Only moderators see email addresses.
- An admin is a moderator who also gives out roles.
- Under People, each row shows its own address on a line of its own, whatever the name.
- No name changes how the text around it reads, on any screen.
- While a passage has any correction, open or closed, only a moderator can change its song, artist or
  section.
- In any 24 hours, a contributor adds at most 50 passages, 50 corrections and 200 comments. What has
  been removed or withdrawn doesn't count. Voting has no limit, and nor do moderators.

Votes:
- Nobody votes on their own correction.
- Each person has one vote on a correction. Only they can cast it, change it or take it back, though
  it goes with its correction if that's removed.
- A correction is never reworded, so a vote is always for what its voter saw.
- Only its author, or a moderator, can withdraw a correction, and only while it's open and has no
  votes, not even one that's set aside. Its comments go with it.
- Only a moderator removes a correction that has votes. They can remove any that's open, however many
  people have voted, counted or not, unless it passes and hasn't been overtaken. So spam that passes
  can be removed once it no longer does, and spam whose vote has closed stays.
- A removal leaves nothing of that correction behind, and changes no tab and no other correction.
- Only a moderator closes a vote. Moderators may vote too, and may close the vote on their own
  correction. Each closed vote shows who closed it.
- "The same pitches" is never said of versions that bend different pitches.
- A closed vote never changes, whoever is disabled or enabled afterwards, and is never removed. It shows
  the same two versions, bar numbers and count for good, whatever happens to its passage.

Disabled accounts:
- While an account is disabled, its votes on open corrections are *set aside*, and it's nobody's
  rival. Enabling it restores its rivalries, and its votes on corrections that are still open.
- A vote that's set aside decides nothing and makes no rivals, and is never hidden. Everyone sees it
  listed by name as not counted.
- A vote that's set aside at the close stays so for good. Earlier closed votes, and the records made
  from them, stay as they are.

Rivals:
- Two people are rivals when both their votes were counted in at least five closed votes, they took
  opposite sides in more than half of those, and neither is disabled.
- Every closed vote counts once toward that, however it ended. An open vote never counts, so a
  correction can't create the rivals that it needs.

Passing:
- A correction needs more votes for it than against it. A tie isn't a majority. There's no quorum and
  no least time for voting, so one vote for and none against is a majority.
- It also needs two supporters who are rivals of each other, unless there are no rivals anywhere. A
  pair counts even if it includes the author, so if every pair does, the correction can't pass until
  another forms, and the page says so.
- A correction is accepted only if it passes. One that passes, and hasn't been overtaken, is never
  turned down. A moderator chooses when a vote closes, and the votes choose how.

Corrections:
- A passage's tab changes only when a correction is accepted. Tuning, capo and time are part of the tab.
- An accepted correction does just what its voters were shown, to the very bars that its author chose,
  wherever they've moved. Every other bar keeps its notes and its order.
- Two bars with the same notes are different bars, and a removed bar never returns.
- Notes written for one tuning, capo or time never land under another, unless the correction that
  changes it showed those notes to its voters.
- An unsaved correction comes back with the tuning, capo, time and bars that it was written for,
  whatever was typed and undone before.
- An *overtaken* correction can't be accepted, whatever its votes, or proposed if it's unsaved. Compared
  with the passage that its author saw, a correction is overtaken just while any of these is so:
  1. A bar that it changes or removes is gone, or has other notes.
  2. The tuning, capo or time is different.
  3. It inserts or removes bars, and the passage has gained or lost any bar.
  4. It changes the tuning, capo or time, and the passage has gained or lost any bar, or any note is
     different.

Pasting:
- Every bar of a pasted tab arrives, in order, or the paste is refused with a reason.
- A passage that's copied as text, and pasted into a fresh form with the same Time, comes back with
  the same notes, tuning and capo.

## Other rules that a user would notice
- A passage has 1 to 8 bars for a six-string guitar, with frets up to 24.
- One correction can change notes, Tuning, Capo and Time, and insert and remove bars. An inserted bar
  starts empty, and may stay so. Choosing a tuning or a capo leaves the fret numbers alone.
- In a correction, a note keeps its moment in the bar between the two kinds of 4/4, and its step's
  number in any other change of Time. A choice that would leave a note, or anything else that's typed,
  with no step is refused, naming the first such bar.
- A bar that only moved isn't marked, and nor is a note that Time alone moved. That goes by the two
  versions' times, so notes that end up elsewhere by way of a third time are marked.
- A removed bar has its number from before the correction, and an inserted one its number after it.
- Two versions have "the same pitches" if those sound at the same moments, and both last as long. A bent
  note matches only a bent note that starts from the same pitch, and a muted one only a muted one.
  Other marks make no difference.
- Whoever added a passage, or a moderator, can always change its tempo, and can remove it while it
  has no corrections.
- Something stops counting toward a daily limit exactly 24 hours after it was added. One too many is
  refused with the reason, and what was typed stays in the form.
- A pasted `Capo 0` takes the capo off. `Capo: 2` and `Capo 2nd fret` are skipped like any title.
- A pasted bar of only words is refused if it's between two other bars, even those of other rows.
- A pasted row with no | is lined up if its lines end in one column, either with their remarks or
  without them.
- In a pasted tab, a note under either digit of a two-digit fret joins that chord. If a string has a
  note under each digit, the second comes after the chord.
- An unsaved passage or correction stays on the device, for that account, until it's saved or
  discarded. If its passage has been corrected meanwhile, it waits for "Continue here". If that has been
  removed, it's only listed to copy from.
- An unsaved correction from before bars could move is put back in the form, and follows its bars. If
  the form has another, it's listed until that's sent or discarded. If its passage was corrected between
  its beginning and the upgrade, it's only listed to copy from, as it was then.
- An unsaved correction goes on showing the bars that its author began from, under today's numbers,
  even if they undo all their typing. Start over brings in today's tab, and keeps the title and reason.
- Where a bar is too wide for the screen, the editor in either form says that it scrolls sideways.
- Lists of corrections come 24 at a time, or fewer if they're very large, with the latest first.
- A correction is refused if it would give today's tab, or the same tab as an open correction would.
  One that's overtaken gives no tab, so it stops no other.
- A moderator is offered "Remove correction" in place of "Withdraw correction", except on their own
  while it has no votes. It asks first, says how many votes will go, including those set aside, and
  then leads to the passage. While a correction is ready to accept, they're told why it can't be removed.
- A removed correction is like a withdrawn one. Its change can be proposed again, and whoever opens it,
  votes or comments is told that it isn't here, and may have been withdrawn or removed.
- A moderator's decision is refused if the count has changed since they saw it. For a removal, that's
  the number of votes that will go.
- A closed vote keeps the two versions that it showed as it closed, so a correction whose bar had moved
  from 2 to 3 says bar 3 for good. Those closed before bars could move show the tab as it was when they
  were proposed.
- A closed vote keeps the rivals who backed it, with their record as it stood then.
- Rivalry isn't permanent. A pair who go on to agree stop being rivals, and if they were the last
  pair, a majority is enough again.
- An overtaken correction can still be voted on, and says why it's overtaken while it's open. It's
  drawn as it was proposed, with those numbers, and the reason gives a bar's new number too.
- Someone who is disabled is never suggested as a rival to win over. Under Rivals, a pair who would
  otherwise be rivals keep their record, and everyone sees that one of them is disabled.
- Anyone can change their own name, which then shows on their past votes too. Names needn't be unique.
- A name can be in any script. It's saved as it was typed, but shown without the invisible characters
  that set a direction, and with a space for any line break.
- Comments can go on after a vote closes. Their author, or a moderator, can remove one.

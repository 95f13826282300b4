# Notes

## Open questions about the spec
- **Should anything stop a moderator from steering a vote by disabling its voters?** Nothing does. They
  can disable a correction's opponents, close the vote, and enable them again. It's in plain sight,
  since the closed vote names the moderator and lists those votes as not counted.
- **Should these pastes be read differently, or refused?** Each is accepted with no warning.
  - A bar of only words, as in `|--3--| rest |--5--|`, is skipped as a remark.
  - `pb1/2` gives no note, since 1/2 after a b is a size. It could be a pre-bend at 1 and a slide.
  - `7b1 1/2` and `pb7(1/2)` gain a 1 and a slide to 2, since the size isn't straight after the b.
  - With no | after it, `--3-- 5↑` loses its 5, which looks like a remark such as `2×`.

## Rules that must always hold
Who may see and do what:
- A visitor sees nothing but the forms for signing in and joining.
- A contributor sees every passage, correction, comment and vote, with the voter's name. They add
  passages, propose corrections, vote and comment, and only ever in their own name.
- A moderator also closes votes, removes what shouldn't be there, and invites or disables
  contributors. Only moderators see email addresses.
- An admin is a moderator who also gives out roles.
- While a passage has any correction, open or closed, only a moderator can change its song, artist or
  section.
- In any 24 hours, a contributor adds at most 50 passages, 50 corrections and 200 comments. What has
  been removed or withdrawn doesn't count. Voting has no limit, and nor do moderators.

Votes:
- Nobody votes on their own correction.
- Each person has one vote on a correction. Only they can cast it, change it or take it back.
- A correction is never reworded, so a vote is always for what its voter saw.
- Only its author, or a moderator, can withdraw a correction, and only while it's open and has no
  votes, not even one that's set aside. Its comments go with it.
- Only a moderator closes a vote. Moderators may vote too, and may close the vote on their own
  correction. Each closed vote shows who closed it.
- A closed vote never changes, whoever is disabled or enabled afterwards, and is never removed.

Disabled accounts:
- While an account is disabled, its votes on open corrections are *set aside*, and it's nobody's
  rival. Enabling it restores its rivalries, and its votes on corrections that are still open.
- A vote that's set aside decides nothing and makes no rivals, and is never hidden. Everyone sees it
  listed by name as not counted.
- A vote that's set aside at the close stays so for good. Earlier closed votes, and the records made
  from them, stay as they are.

Rivals:
- Two people are rivals when both their votes were counted in at least five closed votes, they took
  opposite sides in more than half of those, and neither is disabled.
- Every closed vote counts once toward that, however it ended. An open vote never counts, so a
  correction can't create the rivals that it needs.

Passing:
- A correction needs more votes for it than against it. A tie isn't a majority. There's no quorum and
  no least time for voting, so one vote for and none against is a majority.
- It also needs two supporters who are rivals of each other, unless there are no rivals anywhere. A
  pair counts even if it includes the author, so if every pair does, the correction can't pass until
  another forms, and the page says so.
- A correction is accepted only if it passes. One that passes, and hasn't been overtaken, is never
  turned down. A moderator chooses when a vote closes, and the votes choose how.
- If two corrections change the same bar and one is accepted, the other is *overtaken*. It can only
  be closed, whatever its votes, since it would undo a correction that its voters never saw.
- A passage's tab changes only when a correction is accepted, and only in the bars that it corrects.

Pasting:
- Every bar of a pasted tab arrives, in order, or the paste is refused with a reason.
- A passage that's copied as text, and pasted into a fresh form with the same Time, comes back with
  the same notes, tuning and capo.

## Other rules that a user would notice
- A passage has 1 to 8 bars for a six-string guitar, with frets up to 24. Its tuning, capo, time and
  number of bars are fixed when it's added.
- Whoever added a passage, or a moderator, can always change its tempo, and can remove it while it
  has no corrections.
- Something stops counting toward a daily limit exactly 24 hours after it was added. One too many is
  refused with the reason, and what was typed stays in the form.
- A pasted `Capo 0` takes the capo off. `Capo: 2` and `Capo 2nd fret` are skipped like any title.
- In a pasted tab, a note under either digit of a two-digit fret joins that chord. If a string has a
  note under each digit, the second comes after the chord.
- An unsaved passage or correction stays on the device, for that account, until it's saved or
  discarded. If its passage has been corrected or removed meanwhile, it's only listed to copy from.
- Lists of corrections come 24 at a time, with the latest first.
- A correction has to change something, and can't repeat one that's still open.
- A moderator's decision is refused if the count has changed since they saw it.
- A closed vote keeps the rivals who backed it, with their record as it stood then.
- Rivalry isn't permanent. A pair who go on to agree stop being rivals, and if they were the last
  pair, a majority is enough again.
- An overtaken correction can still be voted on, and is back in the running if its bars are put back.
- Someone who is disabled is never suggested as a rival to win over. Under Rivals, a pair who would
  otherwise be rivals keep their record, and everyone sees that one of them is disabled.
- Anyone can change their own name, which then shows on their past votes too. Names needn't be unique.
- Comments can go on after a vote closes. Their author, or a moderator, can remove one.

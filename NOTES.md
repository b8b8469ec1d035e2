# Notes

## Open questions
- **Should the notice of a lapsed claim outlast the next claim?** It doesn't. Whoever claims that corner has been shown it, but it's gone while they bury, and doesn't come back if they say "Never mind". It could stay until someone feeds or checks the corner.

## Rules that always hold

### Who may see and do what
- A visitor can only sign in, ask to join, or reset a password.
- Someone who has asked to join sees nothing of the bin, and changes nothing in it, until a keeper lets them in.
- A housemate sees the board, the history and the diary. They claim a corner, record a feeding, report what's under the lid, and correct the amount of their own feeding.
- A keeper does all that too. Only a keeper sees the list of lingering and unchecked corners, sets when a corner counts as either, calls or lifts a pause, corrects someone else's amount, sees email addresses, and lets people in or out.
- Nobody gets in by an invitation whose sender has since stopped being a keeper.

### The bin
- A corner reopens only after someone sees that its food is gone, however much time has passed.
- A report about an earlier feeding never reopens a corner that has been fed since.
- Only someone who was shown a corner's latest report can change what it says, so a choice that's saved late doesn't overturn a newer one.
- Food in an open corner is taken for the earlier feeding only when its reporter says so, and a feeding never counts as finished while it's in the bin.
- Nobody feeds or claims a corner that still has food in it.
- The open corner that was fed longest ago is always suggested first, unless someone has claimed it.
- Two housemates never hold the same corner, and nobody feeds a corner that someone else holds.
- Nobody feeds or claims a corner during a pause, and only a keeper calls or lifts one.
- Nobody feeds, claims or reports under someone else's account.
- A pause ends only when a keeper chooses to lift it.
- Each feeding, lid check, correction, pause and end of a pause gets one diary entry, which says just what happened.
- A feeding that's replaced stays in the history as it was, and the history has no feeding that didn't happen.
- The diary, and the feedings that are over and have been replaced, are never rewritten.

## Other rules
- A corner that has never been fed counts as fed longest ago. Ties go clockwise from the back left.
- A claim holds its corner for 30 minutes, and then lapses.
- Each person holds one corner at a time, so claiming another lets go of the first. A pause ends every claim.
- Someone whose claim has lapsed is asked whether they fed that corner, and can still record it if the corner is free. They can also claim any free corner, including the one that's next. Someone who holds a corner isn't shown another as next.
- Everyone else is told, on that corner and in an invitation to it, whose claim lapsed and to look before they bury. The corner is still suggested in its turn. The notice goes when its holder says "Never mind" or claims again, when anyone claims the corner or records food in it, and at a pause.
- A feeding or a lid check is dated when it's recorded.
- A lid check may leave corners out, and is allowed during a pause. If any part of it is refused, none of it is saved. A choice that disagrees with a report that has come in since has to be made again, or left out.
- Saying "gone" of a corner that's open already goes in the diary, but doesn't count as that corner's latest report.
- Food that's reported in an open corner closes it. If the corner has had a feeding, the lid check describes that and asks whether this is the earlier food or new food. Neither is chosen at first, and without an answer none of the check is saved. The clock plays no part.
- The earlier food is back with its own feeder, date and amount, and no longer counts as finished. New food is a feeding of unknown size, dated when it was found, and the earlier one stays finished. Food in a corner that has never been fed is new.
- The diary says whether food in an open corner was the earlier food or new food. Older entries say neither.
- Nobody can report food in a corner that someone else holds, since it's probably theirs and about to be recorded.
- The suggested amount tops the bin up to one week's food. Untouched food counts in full, partly eaten food as half, and food of unknown size as one cup. A week's food is taken to be at least one cup. With a week's food in the bin already, the board says that the worms are well fed, and suggests half a cup.
- A week's food is the weekly average of the cups that were seen gone in the last three weeks.
- The average goes back to the earliest burial among the feedings that it counts, but over no fewer than 7 days and no more than 21, and is rounded down to a half cup. Food counts as finished on the day that it's seen gone.
- A feeding of unknown size is left out of the average, both its cups and its days, until it's given an amount.
- A corner is lingering once its food is 10 days old, and unchecked once it has had food for 3 days with no report. A keeper can change both numbers. The keeper's banner names the lingering corners and the unchecked ones apart, and a corner can be both.
- From two days on, a corner's ages are given in whole days of 24 hours, rounded down, as they are for lingering.
- An amount can be corrected, from the history, until its corner is fed again.
- The chart's weeks are counted back from now, and aren't calendar weeks.
- A feeding's amount can be picked from a list, or stepped by half a cup.
- On a phone, "Save what I saw" stays in view throughout a lid check.
- Each diary entry shows its date and time, in the reader's time zone.
- When a keeper is disabled or loses the role, each invitation of theirs that hasn't been accepted ends, as if withdrawn, and stays ended if they come back. An invitation belongs to the keeper who sent it last. One that was sent before senders were recorded belongs to nobody, until it's sent again.

### Settled by the owner
- Two people may share a name.
- A reload drops unsaved choices: a lid check starts empty, and a feeding goes back to the suggested amount.
- Neither a feeding nor found food can be taken back. Its amount can be corrected.
- Any open corner may be fed, with any amount from ½ to 20 cups.
- There's one bin for each server, with four corners.

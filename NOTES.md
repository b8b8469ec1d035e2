# Notes

## Open questions
- **Should a holder's form drop its amount when the food behind it turns out to have been taken out?** It doesn't, since a form keeps the amount that it appeared with. So someone who claimed after a wrong "gone" of 20 cups still has 20 chosen, while the board's figures say 1.

## Rules that always hold

### Who may see and do what
- A visitor can only sign in, ask to join, or reset a password.
- Someone who has asked to join sees nothing of the bin, and changes nothing in it, until a keeper lets them in.
- A housemate sees the board, the history and the diary. They claim a corner, record a feeding, report what's under the lid, including signs of trouble, and correct the amount of their own feeding.
- A keeper does all that too. Only a keeper sees the list of lingering and unchecked corners, sets when a corner counts as either, sets the range for a week's food, clears a sign of trouble, calls or lifts a pause, corrects someone else's amount, sees email addresses, and lets people in or out.
- Nobody gets in by an invitation whose sender has since stopped being a keeper.

### The bin
- A corner reopens only after someone sees that its food is gone, or says that it was taken out, however much time has passed.
- Food that's reported taken out never counts as eaten, even if it was reported gone first. Only a later report that it's still there undoes that.
- Beyond the token half cup, the board never suggests an amount that takes the last seven days past the keeper's most.
- A sign of trouble stays until a keeper who has seen its latest report clears it.
- A report about an earlier feeding never reopens a corner that has been fed since.
- Only someone who was shown a corner's latest report can change what it says, so a choice that's saved late doesn't overturn a newer one.
- Food in an open corner is taken for the earlier feeding only when its reporter says so, and a feeding never counts as finished while it's in the bin.
- A claim never stops someone from saying that the earlier food is still there.
- Nobody feeds or claims a corner that still has food in it.
- The open corner that was fed longest ago is always suggested first, unless someone has claimed it.
- Two housemates never hold the same corner, and nobody feeds a corner that someone else holds.
- Nobody feeds or claims a corner during a pause, and only a keeper calls or lifts one.
- Nobody feeds, claims or reports under someone else's account.
- A pause ends only when a keeper chooses to lift it.
- Every figure goes by when the food was buried, and the diary goes by when it was recorded.
- Each feeding, lid check, correction, change of the range, clearing of a sign, pause and end of a pause gets one diary entry, which says just what happened.
- A feeding that's replaced stays in the history as it was, and the history has no feeding that didn't happen.
- The diary, and the feedings that are over and have been replaced, are never rewritten.

## Other rules
- A corner that has never been fed counts as fed longest ago. Ties go clockwise from the back left.
- A claim holds its corner for 30 minutes, and then lapses.
- Each person holds one corner at a time, so claiming another lets go of the first. A pause ends every claim.
- Someone whose claim has lapsed is asked whether they fed that corner, and can still record it if the corner is free. They can also claim any free corner, including the one that's next. Someone who holds a corner isn't shown another as next.
- Everyone else is told, on that corner and in an invitation to it, whose claim lapsed and to look before they bury. The corner is still suggested in its turn. The notice goes when its holder says "Never mind" or claims again, when anyone claims the corner or records food in it, and at a pause.
- A feeding was buried "Just now", or from 1 to 7 whole days ago, and anything else is refused. Each day is 24 hours, counted back from when it's saved. That's its date everywhere but in the diary, and it can't be corrected.
- Every new claim's form starts at "Just now" and the present suggestion, in every tab, also after Back. Claiming a corner again after a lapse is a new claim, but a claim that merely lapses keeps what was entered. A refused feeding saves nothing, and its form says why and keeps what was entered.
- A pause, or someone else's claim on its corner, removes a feeding's form, along with what was entered.
- Whatever its date, a feeding needs a corner that's open and that nobody else holds, and no pause, when it's recorded. An earlier date is also refused if it's before the corner last reopened, or if feeding was paused then. Past claims play no part.
- A feeding's diary entry is dated when it's recorded. Unless it was "Just now", the entry says how many days earlier the food was buried.
- A lid check is dated when it's recorded.
- A lid check may leave corners out, and is allowed during a pause. If any part of it is refused, none of it is saved. A choice that disagrees with a report that has come in since has to be made again, or left out. So does any choice in a corner that has closed since, and its maker is only told of new food if some went in.
- Saying "gone" of a corner that's open already goes in the diary, but doesn't count as that corner's latest report.
- "Taken out" reopens a corner that has food, which keeps its turn. It disagrees with "gone", so whichever of them is saved late is refused.
- While an open corner's last feeding is recorded as gone, anyone who was shown that can say that it was taken out. That becomes its latest report. The corner stays open, and keeps its turn and any claim. "Taken out" is refused in any other open corner.
- Such food still left the bin when it was reported gone. The history counts its days up to then, and the next feeding can be dated back to then.
- A feeding that was taken out counts as buried, but never as finished. It's left out of the average, both its cups and its days, even if its open corner is then reported gone. The picture, the history and the diary say that it was taken out.
- Food that's reported in an open corner closes it. If the corner has had a feeding, the lid check describes that and asks whether this is the earlier food or new food. Neither is chosen at first, and without an answer none of the check is saved. The clock plays no part.
- The earlier food is back with its own feeder, date and amount, and no longer counts as finished or taken out. New food is a feeding of unknown size, dated when it was found, and the earlier one stays as it ended. Food in a corner that has never been fed is new.
- The diary says whether food in an open corner was the earlier food or new food. Older entries say neither.
- Nobody can report new food in a corner that someone else holds, since it's probably theirs and about to be recorded. The earlier food is accepted there, and ends the claim.
- While that food is there, for the rest of the claim's 30 minutes, the holder's board says why it ended, and not to bury there. That's so during a pause too, and if they reported the food themselves. Nobody else sees it, and it goes for good when they make another claim.
- A lid check can report any of three signs of trouble: a bad smell, too wet, and flies. A sign alone is enough for a check.
- Each open sign shows once on everyone's board and on the keeper's round, with who last reported it and when. Clearing it is refused if it isn't open, or has been reported again since the keeper was shown it. Time, later checks and pauses clear nothing, and claims and feedings go on.
- The keeper's range is a least and an optional most for a week's food, each from 1 to 40 cups in half cups. The most is never below the least. Every bin starts with a least of 1 cup and no most.
- A change of the range is refused if it has been changed meanwhile, even if it was changed back. Saving the range as it is gets no diary entry.
- The range and the day limits are saved apart, and each button and its message names what it saves.
- After a reload, or on returning from another screen, the forms for the range, the day limits and one's name show what's saved. After another screen, a notice quotes any text that was typed and dropped.
- A week's food is the average, raised to the least or lowered to the most. While any sign is open, that's halved, once, and rounded down to a half cup, even below the least.
- The room is a week's food less what's in the bin. Untouched food counts in full, partly eaten food as half, and food of unknown size as one cup.
- The room is never more than the most less everything that was buried under 7 days ago, whatever became of it, with unknown sizes as one cup. It's never below nothing.
- The board suggests the room, from ½ to 20 cups. With no room, it says that the worms are well fed, but it only says that they have a week's food already when that's in the bin. While there's trouble, it says to go easy in place of hungry or well fed.
- The board tells everyone whenever the least, the most, the last seven days or trouble has changed its figures.
- A feeding's form keeps the amount that was suggested when it appeared, unless that would now go past the most. It then drops to the present suggestion, and says so. An amount that someone picked never changes.
- The average is the cups that were seen gone in the last three weeks, per week.
- The average goes back to the earliest burial among the feedings that it counts, in whole days of 24 hours, rounded down. It's over no fewer than 7 days and no more than 21, and is rounded down to a half cup. Food counts as finished on the day that it's seen gone.
- A feeding of unknown size is left out of the average, both its cups and its days, until it's given an amount.
- A corner is lingering once its food is 10 days old, and unchecked once it has had food for 3 days with no report. A keeper can change both numbers. The keeper's banner names the lingering corners and the unchecked ones apart, and a corner can be both.
- From two days on, a corner's ages are given in whole days of 24 hours, rounded down, as they are for lingering.
- An amount can be corrected, from the history, until its corner is fed again.
- The chart's weeks are counted back from now, and aren't calendar weeks. On a phone each week is a row, so that every number can be read by itself, from 320 pixels wide and up to 99½ cups.
- A feeding's amount can be picked from a list, or stepped by half a cup.
- On a phone, "Save what I saw" stays in view throughout a lid check, and the "earlier food" and "new food" buttons are brought into view when they're asked for.
- On a short phone, the worm is hidden while a feeding's form is open, so that its button shows.
- Each diary entry shows its date and time, in the reader's time zone.
- When a keeper is disabled or loses the role, each invitation of theirs that hasn't been accepted ends, as if withdrawn, and stays ended if they come back. An invitation belongs to the keeper who sent it last. One that was sent before senders were recorded belongs to nobody, until it's sent again.

### Settled by the owner
- Two people may share a name.
- A second "taken out" is refused. A second "gone" is accepted.
- A claim holds back none of the most, so two people who claim at once can each be offered all that it leaves.
- The notice of a lapsed claim doesn't outlast the next claim on its corner.
- A reload drops unsaved choices: a lid check starts empty, and a feeding goes back to "Just now" and the suggested amount.
- A feeding can't be dated before its corner reopened, even if the old food was only reported gone days late.
- A feeding can't be dated inside a pause, even one that has since been lifted.
- Neither a feeding nor found food can be taken back. Its amount can be corrected.
- Any open corner may be fed, with any amount from ½ to 20 cups.
- There's one bin for each server, with four corners.

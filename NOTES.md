# Notes

## Rules that always hold

### Who may see and do what
- A visitor can only sign in, ask to join, or reset a password. Someone who has asked to join sees nothing of the bin, and changes nothing in it, until a keeper lets them in.
- A housemate sees the board, the history and the diary. They claim, feed and report, never under someone else's account, and correct the amounts of their own feedings.
- A keeper does all that too. Only a keeper sees the keeper's round and email addresses, sets the day limits and the range, clears a sign, calls or lifts a pause, corrects someone else's amount, and lets people in or out.
- Nobody gets in by an invitation whose sender has since stopped being a keeper.

### The bin
- A corner reopens only when someone says that its present food is gone or was taken out, however much time has passed. A report about an earlier feeding never reopens it.
- Only someone who was shown a corner's latest report can change what it says.
- Food that's reported taken out never counts as eaten, even if it's reported gone before or after. Only a later report that it's still there undoes that.
- Food in an open corner is taken for the earlier feeding only when its reporter says so, and no claim stops them. A feeding never counts as finished while it's in the bin.
- Nobody feeds or claims a corner that has food in it or that someone else holds, or any corner during a pause.
- The open corner that was fed longest ago is always suggested first, unless someone has claimed it.
- Beyond the token half cup, the board never suggests an amount that takes the last seven days past the keeper's most.
- A pause ends only when a keeper lifts it. A sign of trouble stays until a keeper who has seen its latest report clears it.
- Every figure goes by when the food was buried. The diary and lid checks go by when they were recorded.
- Each feeding, lid check, correction, change of the range, clearing of a sign, pause and end of a pause gets one diary entry, which says just what happened.
- The history has no feeding that didn't happen. The diary, and the feedings that have been replaced, are never rewritten.

## Other rules

### Claims
- A corner that has never been fed counts as fed longest ago. Ties go clockwise from the back left.
- Each person holds one corner at a time, and isn't shown another as next. Claiming another lets go of the first, and a pause ends every claim.
- A claim lapses after 30 minutes, and its holder is then asked whether they fed that corner. They can still record it if it's free, or claim any free corner.
- Everyone else is told, on that corner and in an invitation to it, whose claim lapsed and to look before they bury. It's still suggested in its turn. The notice goes when its holder says "Never mind" or claims again, when anyone claims the corner or records food in it, and at a pause.

### Feedings
- Any open corner may be fed, with ½ to 20 cups in half cups, and its scraps described in up to 80 characters.
- A feeding was buried "Just now", or 1 to 7 days of 24 hours before it's saved, and its diary entry says how many. An earlier date is refused if it's before the corner last reopened, even if the old food was reported gone late, or if it's inside a pause that has since been lifted. Past claims play no part.
- Neither a feeding nor found food can be taken back or given another date. Its amount can be corrected, from the history, until its corner is fed again. Found food belongs to whoever found it.

### Lid checks
- A lid check may leave corners out, may have only signs of trouble, and is allowed during a pause. If any part of it is refused, none of it is saved.
- A choice has to be made again, or left out, if its corner has closed since, or if it disagrees with a report that has come in since. "Gone" and "taken out" disagree. Its maker is only told of new food if some went in.
- "Gone" in an open corner goes in the diary, but isn't that corner's latest report.
- "Taken out" is accepted where there's food, or where the last feeding is recorded as gone, and is refused anywhere else. It becomes the latest report, and the corner keeps its turn and any claim. The food counts as buried but never as finished, and the picture, the history and the diary say that it was taken out. If it was reported gone first, that's when it left the bin, both for the history and for the next feeding's date.
- Food that's reported in an open corner closes it. If the corner has had a feeding, the lid check describes that and asks whether this is the earlier food or new food, with neither chosen. It's refused without an answer, whatever the clock says. The diary gives the answer, except in older entries.
- The earlier food is back with its own feeder, date and amount, and no longer counts as finished or taken out. It overrules any claim on that corner. While that food is there, for the rest of the claim's 30 minutes, only the holder's board says why the claim ended, and not to bury there. That's so during a pause too, and if they reported it themselves, and it ends for good at their next claim.
- New food is a feeding of unknown size, dated when it was found, and the earlier one stays as it ended. Food in a corner that has never been fed is new. It's refused in a corner that someone else holds, since it's probably theirs.
- Each open sign shows once on everyone's board and on the keeper's round, with who last reported it and when. Claims and feedings go on. Clearing a sign that isn't open is refused.

### The suggested amount
- The average is the cups that were seen gone in the last 21 days, per week, rounded down to a half cup. Food is finished when it's seen gone. The average goes back to the earliest burial among those feedings, in whole days rounded down, from 7 to 21. A feeding that was taken out, or whose size is unknown, adds neither cups nor days.
- The keeper's range is a least and an optional most, each from 1 to 40 cups in half cups, and the most is never below the least. A new bin has a least of 1 cup and no most.
- A week's food is the average, raised to the least or lowered to the most. While any sign is open, that's halved, once, and rounded down to a half cup, even below the least.
- The room is a week's food less what's in the bin, where partly eaten food counts as half. It's never more than the most less all that was buried under 7 days ago, whatever became of it, and never below nothing. Food of unknown size counts as one cup in both. A claim holds back none of the room.
- The board suggests the room, from ½ to 20 cups. With no room, it says that the worms are well fed, but it only says that they have a week's food already when that's in the bin. While there's trouble, it says to go easy in place of hungry or well fed.
- The board tells everyone whenever the least, the most, the last seven days or trouble has changed its figures.

### What a form keeps
- Every new claim's form starts at "Just now" and the present suggestion, in every tab, also after Back. Claiming again after a lapse is a new claim. The amount is picked from a list, or stepped by half a cup.
- That form keeps what was entered through a lapse, and through a refusal, which it explains. A pause, or someone else's claim on its corner, removes it along with what was entered.
- It keeps the amount that it appeared with, since the holder may have buried that already, even if the food behind that amount turns out to have been taken out. If that would now go past the most, it drops to the present suggestion, and says so. An amount that someone picked never changes.
- A reload drops unsaved choices: a lid check starts empty, and a feeding goes back to "Just now" and the suggested amount. The forms for the range, the day limits and one's name show what's saved after a reload or another screen. After another screen, a notice quotes any text that was dropped.

### The keeper and people
- A corner is lingering once its food is 10 days old, and unchecked once it has had food for 3 days with no report. A keeper can change both day limits. The keeper's banner names the two kinds apart, and a corner can be both.
- The range and the day limits are saved apart, and each button and its message names what it saves. A change of the range is refused if it has been changed meanwhile, even back again. Saving a range or an amount as it is gets no diary entry.
- An invitation belongs to the keeper who sent it last. If they're disabled or lose the role before it's accepted, it ends as if withdrawn, and stays ended if they come back. One from before senders were recorded belongs to nobody, until it's sent again.
- Two people may share a name.

### The screens
- From two days on, a corner's ages are in whole days of 24 hours, rounded down. Each diary entry shows its date and time, in the reader's time zone.
- The chart's weeks are counted back from now, and aren't calendar weeks. On a phone each week is a row, so that every number can be read by itself, from 320 pixels wide and up to 99½ cups.
- On a phone, "Save what I saw" stays in view throughout a lid check, and "Earlier food" and "New food" are brought into view when they're asked for. On a short phone, the worm is hidden while a feeding's form is open, so that its button shows.

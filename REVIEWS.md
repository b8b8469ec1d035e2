# Reviews

## 2027-01-09, at d83d8d2

### Bugs
One was found. It's small, and takes two tabs or devices.

**1. The form for a new claim can start with an earlier claim's date and amount.**
- Input, in a new bin:
  1. On a laptop, Ann claims the back left, and picks 3 cups and "4 days ago". She doesn't save, and the tab goes into the background (`tab.hide()`).
  2. She records that feeding on her phone instead. A day later, Bo reports it gone.
  3. Five days after that, she claims the back left again on her phone, and goes back to the laptop's tab (`tab.show()`).
- Right answer: "Just now" and the suggested 2 cups, as the phone shows. NOTES.md says that every new form starts at "Just now", and the ticket that it "should take no extra tap".
- What it did: the laptop has the new claim, with "4 days ago" and 3 cups chosen, and no notice. One tap saves today's scraps as "Fed by Ann, 4 days ago", and a date can't be corrected. The old choices also come back if she left the laptop on History and presses Back. A tab that stayed in view starts at "Just now".

### For the owner to decide
Each of these was seen. They follow NOTES.md or look deliberate, but could hurt someone. The first four get likelier now that people record days later.

1. **Once a corner has been used, an honest earlier date is often refused** (the first open question in NOTES.md). Ann lifts the lid, sees that the old food is gone, and buries more. Three days later she reports it gone, and records hers as "3 days ago". That's refused, and only "Just now" works, which is the wrong date that the ticket set out to end. Even if she reports it gone on the spot, "1 day ago" is refused 14 hours later.
2. **If a lid check finds the scraps first, their feeder can't put the record right.** Ann buries 8 cups, and Bo finds them two days later. Ann can't record them ("has food in it. Choose another.") or correct the amount, since it's now Bo's feeding. They count as 1 cup until Bo or a keeper corrects that, and keep the date when they were found.
3. **A pause can leave scraps unrecorded, and their corner suggested.** Ann claims the back left, buries, and forgets. A pause ends her lapsed claim, and nothing can be recorded during it, even as buried before it. Once it's lifted, she isn't asked again, and everyone is invited to the back left with no warning.
4. **The keeper can be told "Nobody has looked at it since" when someone has.** Bo reports the open back left gone. A day later, Ann records 4 cups there as 6 days ago. The round says that, and "Unchecked", though the diary has Bo's check. The cups count as still in the bin until someone looks again.
5. **A feeding that's refused for a pause, or for someone else's claim, loses its form.** The reason comes as a notice, and the amount and date are gone. NOTES.md says of any refused feeding that its form "keeps what was entered". That held for 81 characters of scraps.
6. **The average counts whole days, rounded down, so it can be up to a seventh too high.** 20 cups that were buried 7 days and 23 hours ago, and then seen gone, make a week's food 20 cups. An hour later it's 17½. NOTES.md doesn't give this rounding.

### What was tried, and held
- In scenes: feeding with a double press, lost replies, a late request and no network; a reload, Back, links and a day's wait with the form open; dates around a reopening and a pause; a "gone" that's sent again after the next feeding; a correction after the next feeding; the edges of the range and the limits; searching and sorting the history; someone who hasn't been let in, and a housemate at the keeper's calls.
- Accounts, in scenes: withdrawing an accepted invitation, joining over an open one, removing a keeper whose invitation is expired or disabled or has a reset link, addresses in capitals, and ADMIN_EMAIL naming an invited or disabled account.
- The built server: a visitor, `days_ago` of the wrong type or out of range, 16 callers feeding one corner at once, and `kill -9` with 5,000 feedings, after which every reply was the same. No query took over 10 ms.
- In Chromium: a board left open for three minutes, the history of those 5,000, and five screens at 360 pixels wide, with the longest name and scraps, and with markup in the scraps.

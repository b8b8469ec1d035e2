# Reviews

## 2027-01-09, at d83d8d2

### Bugs
One was found. It's small, and takes two tabs or devices.

**1. The form for a new claim can start with an earlier claim's date and amount.**
- Input, in a new bin:
  1. On a laptop, Ann claims the back left, and picks 3 cups and "4 days ago". She doesn't save, and the tab goes into the background (`tab.hide()`).
  2. She records that feeding on her phone instead. A day later, Bo reports it gone.
  3. Five days after that, she claims the back left again on her phone, and goes back to the laptop's tab (`tab.show()`).
- Right answer: "Just now" and the suggested 2 cups, as the phone shows. NOTES.md says that every new form starts at "Just now", and the ticket that it "should take no extra tap".
- What it did: the laptop has the new claim, with "4 days ago" and 3 cups chosen, and no notice. One tap saves today's scraps as "Fed by Ann, 4 days ago", and a date can't be corrected. The old choices also come back if she left the laptop on History and presses Back. A tab that stayed in view starts at "Just now".

### For the owner to decide
Each of these was seen. They follow NOTES.md or look deliberate, but could hurt someone. The first four get likelier now that people record days later.

1. **Once a corner has been used, an honest earlier date is often refused** (the first open question in NOTES.md). Ann lifts the lid, sees that the old food is gone, and buries more. Three days later she reports it gone, and records hers as "3 days ago". That's refused, and only "Just now" works, which is the wrong date that the ticket set out to end. Even if she reports it gone on the spot, "1 day ago" is refused 14 hours later.
2. **If a lid check finds the scraps first, their feeder can't put the record right.** Ann buries 8 cups, and Bo finds them two days later. Ann can't record them ("has food in it. Choose another.") or correct the amount, since it's now Bo's feeding. They count as 1 cup until Bo or a keeper corrects that, and keep the date when they were found.
3. **A pause can leave scraps unrecorded, and their corner suggested.** Ann claims the back left, buries, and forgets. A pause ends her lapsed claim, and nothing can be recorded during it, even as buried before it. Once it's lifted, she isn't asked again, and everyone is invited to the back left with no warning.
4. **The keeper can be told "Nobody has looked at it since" when someone has.** Bo reports the open back left gone. A day later, Ann records 4 cups there as 6 days ago. The round says that, and "Unchecked", though the diary has Bo's check. The cups count as still in the bin until someone looks again.
5. **A feeding that's refused for a pause, or for someone else's claim, loses its form.** The reason comes as a notice, and the amount and date are gone. NOTES.md says of any refused feeding that its form "keeps what was entered". That held for 81 characters of scraps.
6. **The average counts whole days, rounded down, so it can be up to a seventh too high.** 20 cups that were buried 7 days and 23 hours ago, and then seen gone, make a week's food 20 cups. An hour later it's 17½. NOTES.md doesn't give this rounding.

### What was tried, and held
- In scenes: feeding with a double press, lost replies, a late request and no network; a reload, Back, links and a day's wait with the form open; dates around a reopening and a pause; a "gone" that's sent again after the next feeding; a correction after the next feeding; the edges of the range and the limits; searching and sorting the history; someone who hasn't been let in, and a housemate at the keeper's calls.
- Accounts, in scenes: withdrawing an accepted invitation, joining over an open one, removing a keeper whose invitation is expired or disabled or has a reset link, addresses in capitals, and ADMIN_EMAIL naming an invited or disabled account.
- The built server: a visitor, `days_ago` of the wrong type or out of range, 16 callers feeding one corner at once, and `kill -9` with 5,000 feedings, after which every reply was the same. No query took over 10 ms.
- In Chromium: a board left open for three minutes, the history of those 5,000, and five screens at 360 pixels wide, with the longest name and scraps, and with markup in the scraps.

## 2027-01-09, at 05a7f9c
This looked where the review above didn't, and doesn't repeat what that found. The code hasn't changed since.

### Bugs
Two were found, and both are small. Neither damages what's saved.

**1. After a reload, the keeper's screen shows an unsaved range or limit as if it were in force.**
- Input, in a new bin:
  1. Ann records 10 cups, and Bo reports them gone four days later.
  2. On the keeper's round, the keeper sets "The most" to 4 cups, and "Lingering" to 5. They press the "Save" at the foot of the screen, which only saves the second. It says "Saved."
  3. They reload, to make sure.
- Right answer: "The most" is back at "No most", which is what's saved. NOTES.md has "A reload drops unsaved choices" as settled by the owner. Its examples are a lid check and a feeding, but the owner's words in that ticket had no such limit.
- What it did: it still shows 4 cups, with no notice, and in Chromium it did after a second reload too. So the keeper believes that there's a most, while Ann is told "Bury about 10 cups". An unsaved "Lingering" comes back in the same way. So does a most that the keeper meant to drop by reloading, and the next "Save the range" then saves it.

**2. On a phone, the chart's numbers run together.** This is only cosmetic.
- Input: record 10½ cups, report them gone, and open History at 375 pixels wide.
- Right answer: two numbers that can be read apart. README.md says that the screens fit a phone.
- What it did: the two overlap, as "10½10½". At 320 pixels, 32 and 31½ read as "3231½". A week's two bars are level whenever the worms keep up.

### For the owner to decide
Each of these was seen. They follow NOTES.md, or are gaps that it or README.md names.

1. **A mistaken "gone" can't be taken back once someone claims the corner.** Bo reports Ann's 20 cups gone by mistake, and Ann claims that corner. Bo's "Untouched" and "Earlier food" is refused, with "Someone is feeding the back left corner, so leave that one out". Ann isn't warned, and her form offers 20 cups. Once she records a feeding, the old 20 are "Gone in 1 day" for good, and a week's food is 20 cups.
2. **Food that was dug out counts as eaten if someone else reports the empty corner first.** The keeper takes out 20 cups, and Bo sees nothing there and says "gone". The keeper's "Taken out" is then refused, or isn't offered, and the board says "Bury about 20 cups". The figures come right if the keeper reports the earlier food as untouched, and then as taken out, but nothing says so, and it puts a false report in the diary.
3. **A lid check that was left unsaved is later recorded as a fresh look.** Bo picks "Back left: Untouched", and puts his phone away. Five days later he reports another corner from the same tab, and the old choice goes with it. The back left loses its "Unchecked", and the keeper reads "Bo saw it untouched under a day ago".
4. **Very slow food makes the worms look quicker than they are.** 20 cups that took eight weeks are 2½ a week. The board says "They finished 20 cups in the last 21 days", and suggests 6½.
5. **A feeding form's amount can go back up with no notice.** The range is 8 to 10, and Ann's form has 8 cups. Bo records 20 by mistake, so hers drops to ½, and says so. He corrects his to 2, and hers is 8 again, though the board has room for 6.
6. **A new name changes who the diary says did things.** Bo buries 20 cups and renames himself "Keeper". The entry then reads "Keeper buried 20 cups", and nothing records the change. The owner has settled that names may be shared, but may not have meant this.
7. **An invitation from before senders were recorded still lets a removed keeper back in.** On the build at 1055600, Bo invites a second address as a keeper. After the upgrade he's disabled, and that link still makes a keeper. This only matters in the week after such an upgrade.

Two more things are only untidy. On a phone, each toast covers the bottom bar for its five seconds, so a tap on "Lid check" does nothing. On a phone held sideways, at 844 pixels, a keeper's header cuts off the app's title and a name as long as "Margaret Thompson", though its links all work.

### What was tried, and held
- Upgrades: bins that were filled by the builds at 1055600, 7d15a10 and efa1d18 kept their figures, history and diary. Tabs that were left open on the old page either worked or asked for a reload. Going back to efa1d18 after an earlier feeding is refused at the start, and loses nothing.
- The built server: a second one on the same data, and a journal that was cut short, are both refused. README.md's local network setup works over plain HTTP, with a mail relay, from joining to feeding. Someone who's waiting hears nothing on the live connection as the bin changes.
- In Chromium: double taps on "Clear" and "Disable", a held Enter, presses before the script has loaded, another account signing in beside an open lid check, four time zones, dark mode, and widths from 320 to 1,024 pixels.
- In scenes: the correction dialog across corners, a reload and the next feeding; outages of up to three hours and an ended session with a form open; a keeper who's demoted or disabled on each screen; odd limits, reasons, addresses and diary links; an expired code to join; a mail relay that's down for two days; and a clock that's set back.

# Are the Worms Hungry?

A status board for one household's worm bin. It says whether the worms can take scraps, in which corner, and how much, from how earlier feedings are disappearing.

- **Housemates** claim the suggested corner, bury their scraps, and record the cups, at once or up to seven days later. Whoever lifts the lid reports each corner as untouched, partly eaten, gone or taken out, and is asked whether food in an open corner is the earlier feeding or a new one. They can also report a bad smell, wet bedding or flies, which halves a week's food. There's a history with a weekly chart, and a diary of who did what.
- **The keeper** also sees which corners are lingering or unchecked, sets the least and the most for a week's food, clears signs of trouble, calls and lifts a pause, and lets people in.

A mistaken "gone" is put right in a lid check, even if someone has claimed the corner. Report the food as "Earlier food" if it's still there, or as "Taken out" if it was dug out. Neither mistake can be put right once the corner is fed again, or new food is reported there.

NOTES.md has the rules, and what the owner has settled.

## Starting it

    ADMIN_EMAIL=you@example.com ADMIN_PASSWORD=… stet run --watch

Open http://127.0.0.1:8081 and sign in with those, as the keeper. Housemates create their own accounts and wait to be let in, or you invite them under People. `stet run` prints the mail that it would send. The server also starts with no settings, but then it has no keeper to let anyone in.

`stet test` runs the tests, and `stet prove` the proofs. The tests and `--watch` need Node 22.15 or later.

## What's proved
These are proved of every change, and checked again on each save (`State.rules` in src/state.stet, with src/bin_rules.stet and src/record_rules.stet):

- A feeding only goes in an open corner. So does a claim, which lasts 30 minutes at most unless its holder makes it again.
- A feeding is dated when it's recorded, or 1 to 7 whole days earlier. An earlier date is never before its corner reopened, or inside a pause that the diary tells of. Food that's found is dated when it's reported.
- While someone's claim lasts, nobody else can take it over or close that corner, unless feeding has been paused or the corner's earlier food is back. A claim ends with a pause, with food in its corner, or with its holder's next claim.
- Only a keeper calls or lifts a pause, sets the limits or the range, or clears a sign. During a pause, nobody records a feeding or makes a claim.
- Someone who hasn't been let in can't change the bin. Nobody feeds, claims, reports or writes in the diary under someone else's account. The page shows only names, though, and two accounts can have the same one.
- Only its feeder or a keeper corrects a feeding's amount. For food that a lid check found, the feeder is whoever found it.
- Each change to the food, the pause, the range or the signs gets one diary entry, and each entry says just what happened to them, and when. That includes which food was seen in an open corner. An entry is dated when it's recorded, and a feeding's says how many days earlier it was buried, unless that was just now.
- When a corner gets new food, its last feeding is filed once, just as it was. Nothing else is filed. Filed feedings and diary entries are never edited or removed.

These are proved of the calls that change the bin, from what the caller sent to what's saved:

- A corner reopens only by a lid check whose caller said that its present food is gone or was taken out, however much time has passed. Each corner ends up as it was reported, and one that was left out is left alone. So is an open one that's reported gone, so food that was taken out stays that way, unless someone reports that it's still there.
- A housemate who was shown a corner's latest report can always say that its last feeding is still there, or was taken out if nobody has said so yet. No claim or pause stops that.
- Food that's reported taken out isn't finished, even if it was reported gone first. In that case only its latest report changes, and the corner keeps its turn, its claim and the time when it reopened.
- A lid check only ends a claim by closing its corner. A claim that the earlier food ends is kept, to warn its holder. New food in that corner drops it, and so does its holder's next claim, but not anyone else's.
- A lid check only contradicts a corner's latest report if its caller says that they were shown that report.
- Food in an open corner that has had a feeding is taken for the earlier food, or for new food, only when the caller says which. The earlier food is then back as it was buried, and isn't finished. New food has no size, and is dated now.
- A housemate's lid check is refused just when it's empty, was made before its corner last closed, disagrees with a report that they hadn't been shown, finds new food in a corner that someone else holds, takes out food that was never there or is out already, or doesn't say which food is in an open corner that has had a feeding.
- A lid check opens each sign that it names, under its caller and its time, and leaves the others alone. A sign stays until a keeper asks to clear it and names its latest report, and that's always accepted.
- A range is saved as it was typed. It's accepted just when a keeper sends it who saw the latest change.
- A pause ends only when a keeper asks to lift it, having seen that very pause. A keeper can always do that, or call a pause if there's none.
- Outside a pause, a housemate can claim or feed any open corner that nobody else holds. The one exception is a feeding that's dated before the corner reopened, or inside an earlier pause.
- A feeding closes its corner, and is saved with the amount, the scraps and the day that were chosen. Each day back is 24 hours.
- Claiming or letting go leaves other people's claims alone, even lapsed ones, apart from a lapsed one on the corner that's claimed.
- A corrected amount or a new limit is saved as it was typed. It's accepted just when the caller may change it and saw its present value, and for an amount, until its corner is fed again.

These are proved of what the server tells the page, from what's saved to the reply:

- The board says that the bin is paused, full or all claimed, or that a corner is yours, only when that's so. Otherwise it invites you to a corner that's open and unclaimed, and no other such corner was fed longer ago. Ties go clockwise.
- Each corner's tag says truly whether it's open, claimed, paused or has food. Whether the tag calls that food untouched or partly eaten is only tested. When the board invites you to a corner, that one alone is tagged "Feed next" (src/board_claims.stet).
- A corner tells you of a lapsed claim just when it has one that isn't yours.
- The board warns you off a corner just when it has food, and a kept claim of yours whose 30 minutes haven't run out. That a pause or "Never mind" leaves that warning alone is only tested.
- The suggested amount follows the rule in NOTES.md, from the range, the signs, and all the food that has been in the bin in the last 21 days. The average counts whole days, rounded down. Food that was taken out, or whose size is unknown, has no effect on the average.
- Beyond a token half cup, the suggestion never takes what was buried in the last seven days past the keeper's most. Nor does it fill the bin with more than was finished in the last 21 days, or the keeper's least if that's more. Partly eaten food fills half as much.
- Both of those limits go by the record, where food of unknown size counts as one cup, however much there is. So that food can make the suggestion too large. So can a mistaken "gone", or food that nobody has recorded yet.
- The board and the keeper's round list each open sign once, with who last reported it and when, and no other.
- The keeper's list has just the corners with food. Each is lingering or unchecked exactly when the keeper's number of days has passed.
- The board, the history and the diary refuse anyone who hasn't been let in, and the keeper's list anyone but a keeper.

The proofs stop at the server's calls, so none covers the page. Where they say who did something, they mean the account, and looking up its name is only tested. They assume that Stet's store works as it says, and take its word for who is calling, their role and the time. They say nothing of a call that panics, which saves nothing. The rules are about changes, so they don't vouch for rows that an earlier build saved.

The second list only covers the calls that exist today. src/main.stet stops a new call from changing the food, the pause, the range or the signs, but there are two ways around that. One is to write to the diary's table from inside src/access.stet or state.stet. The other is to use one of today's calls, though only checking.stet may use `report`, and only keeping.stet `lift_pause` and `clear_sign`.

## What's only checked on each save
- That only a keeper sets someone else's name.
- That the last sender of each open invitation is still a keeper, and isn't disabled. That leaves out invitations from before senders were recorded. Ending a removed keeper's invitations, and no others, is only tested.

## What's only tested
- Everything that the page shows and sends, including the reasons that it gives for its figures, the amount in a form that has been left open, that each new claim's form starts afresh, and that the keeper's forms show what's saved. So are the words of each refusal, such as whether it speaks of new food. Where the corners are drawn, that the screens fit a phone, that the chart's numbers stand apart, that the feeding form's button and its refusal show on one, that "Save what I saw" stays in view, and that "Earlier food" and "New food" come into view, is only tested by `stet test --browser`.
- The history and the chart, which are compared with a plain list of generated feedings. So it's only tested that they don't show food that was taken out as eaten. The diary's pages, the details and ages that are shown of each feeding, and the order of the keeper's list.
- That a stranger learns nothing of the bin from any route, even by a refusal, and that only keepers see email addresses. Accounts and roles.
- People acting at once, stale screens, lost replies, crashes and restarts.

The app takes people's word for what they bury and when, and for what they see.

## Finding your way
- src/bin.stet, lid_check.stet, appetite.stet and watch.stet are the bin's logic, on plain values.
- src/state.stet is what's saved, and src/access.stet says who may see and do what. The files that src/routes.stet lists have the queries and mutations.
- site/src/ is the page, which starts in app.stet. share/ has what both sides use.

The page uses Stet's look, data table, dialogs, toasts, relative times, avatars and icons. Stet has no chart, so that's drawn by hand. The tabs widget was left out because each screen has its own address, and menus and tooltips because no screen has enough controls to hide any.

## Putting it online
Stet's pages are experimental.

For a hosting service, run `stet release --verify --target x86_64-linux-gnu` and then `stet deploy docker`, which adds a Dockerfile and out/backup. Ship everything in out/, and give it these settings. `stet doc DEPLOY BACKUPS` has the rest.
- HOST=0.0.0.0 serves other machines, and PORT is 8080 by default. HOSTS lists the names that people call it by, separated by commas, such as notes.example.com or a router's nas.lan or nas.fritz.box. The server refuses any other, apart from an address or a local name such as localhost.
- STET_BEHIND_PROXY=https says that a proxy in front of it handles TLS. With no proxy, as on a local network, set it to `none`. Passwords and cookies then travel unencrypted.
- DATA is the folder that it saves in, which has to be on a disk that lasts. After the first start, set DATA_THERE=1, so that it won't start empty if that disk is missing. Back it up with `out/backup --from FOLDER --to NEW_FOLDER`, and never with cp.
- ADMIN_EMAIL and ADMIN_PASSWORD add a keeper. Use an address that's yours, since its mail can reset the password, and that has no account here yet, since an existing one isn't promoted. Any keeper can demote or disable the others, which ends their open invitations. If no keeper can sign in, a new address adds another.
- SMTP is the mail relay's HOST:PORT, and SMTP_LOGIN is user:password@HOST if it needs a login. MAIL_FROM is the sender's address, and SITE_URL is where a mail's links lead.

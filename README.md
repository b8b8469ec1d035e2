# Are the Worms Hungry?

A status board for one household's worm bin. It says whether the worms can take scraps, in which corner, and how much, from how earlier feedings are disappearing.

- **Housemates** claim the suggested corner, bury their scraps, and record the cups. Whoever lifts the lid reports each corner as untouched, partly eaten or gone. There's a history with a weekly chart, and a diary of who did what.
- **The keeper** also sees which corners are lingering or unchecked, calls and lifts a pause, and lets people in.

NOTES.md has the rules, and the questions that the brief left open.

## Starting it

    ADMIN_EMAIL=you@example.com ADMIN_PASSWORD=… stet run --watch

Open http://127.0.0.1:8081 and sign in with those, as the keeper. Housemates create their own accounts and wait to be let in, or you invite them under People. `stet run` prints the mail that it would send. The server also starts with no settings, but then it has no keeper to let anyone in.

`stet test` runs the tests, and `stet prove` the proofs. The tests and `--watch` need Node 22.15 or later.

## What's proved
These are proved for every mutation, and checked again on each save (`State.rules` in src/state.stet, with src/bin_rules.stet):

- A corner reopens only in a change where the caller reports its food gone, however much time has passed.
- A feeding only goes in an open corner. So does a claim, which lasts 30 minutes at most.
- While someone's claim lasts, nobody else can take it over or close that corner, unless feeding has been paused.
- Only a keeper calls or lifts a pause, or sets the limits. During a pause, nobody records a feeding or makes a claim.
- Someone who hasn't been let in can't change the bin. Nobody feeds, claims, reports or writes in the diary in someone else's name.
- Only its feeder or a keeper corrects a feeding's amount. Diary entries and filed feedings are never edited or removed.

These are proved of the functions that decide them:

- The corner that the board invites you to is open and unclaimed, and no other such corner was fed longer ago. One is found whenever there is one.
- Outside a pause, an open corner that nobody else holds passes the check for claiming and feeding. Feeding it closes it, with the amount that was given.
- A report about earlier food is refused and leaves that corner alone. A "gone" about the present food always reopens it.
- The suggested amount tops the bin up to a week's food, within ½ to 20 cups. Beyond a token half cup, it never fills the bin with more than was recently finished, or one cup if that's more. Adding up what was finished and what's left is only tested.
- Food is lingering or unchecked exactly when the keeper's number of days has passed. Listing those corners is only tested.

The proofs assume that Stet's store works as it says.

## What's only tested
Everything that the page shows and sends, including the chart and the history. That a stranger can't read anything of the bin, and that only keepers see email addresses. That each change gets its diary entry, and each replaced feeding is filed. Accounts and roles. People acting at once, stale screens, lost replies, crashes and restarts. Where the corners are drawn, and that the screens fit a phone, is only tested by `stet test --browser`.

The app takes people's word for what they bury and see.

## Finding your way
- src/bin.stet, lid_check.stet, appetite.stet and watch.stet are the bin's logic, on plain values.
- src/state.stet is what's saved, and src/access.stet says who may see and do what. The files that src/routes.stet lists have the queries and mutations.
- site/src/ is the page, which starts in app.stet. share/ has what both sides use.

The page uses Stet's look, data table, dialogs, toasts, relative times, avatars and icons. Stet has no chart, so that's drawn by hand. The tabs widget was left out because each screen has its own address, and menus and tooltips because no screen has enough controls to hide any.

## Putting it online
Stet's pages are experimental.

For a hosting service, run `stet release --verify --target x86_64-linux-gnu` and then `stet deploy docker`, which adds a Dockerfile and out/backup. Ship everything in out/, and give it these settings. `stet doc DEPLOY BACKUPS` has the rest.
- HOST=0.0.0.0 serves other machines, and PORT is 8080 by default. HOSTS lists the names that people call it by, separated by commas, such as notes.example.com or a router's nas.lan or nas.fritz.box. The server refuses any other, apart from an address or a local name such as localhost.
- STET_BEHIND_PROXY=https says that a proxy in front of it handles TLS. With no proxy, as on a local network, set it to `none`. Passwords and cookies then travel unencrypted.
- DATA is the folder that it saves in, which has to be on a disk that lasts. After the first start, set DATA_THERE=1, so that it won't start empty if that disk is missing. Back it up with `out/backup --from FOLDER --to NEW_FOLDER`, and never with cp.
- ADMIN_EMAIL and ADMIN_PASSWORD add a keeper. Use an address that's yours, since its mail can reset the password. Any keeper can demote or disable the others. If no keeper can sign in, a new address adds another.
- SMTP is the mail relay's HOST:PORT, and SMTP_LOGIN is user:password@HOST if it needs a login. MAIL_FROM is the sender's address, and SITE_URL is where a mail's links lead.

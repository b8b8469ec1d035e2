# Are the Worms Hungry?

This is a status board for a household that shares a worm bin. It tells you whether the worms can take your scraps, which of the bin's four corners to use, and how much to bury. It learns that from how quickly earlier feedings have disappeared. Each server has one bin.

Housemates record what they bury, and what they see when they lift the lid. The bin's keeper also watches for corners that are lingering or unchecked, sets the least and the most for a week's food, pauses feeding, and lets people in. NOTES.md has the detailed rules.

## Trying it
You need Stet, and Node 22.15 or later. Run this in the project's folder:

    ADMIN_EMAIL=you@example.com ADMIN_PASSWORD=feed-the-worms stet run --watch

1. Open http://127.0.0.1:8081, and sign in with that address and password. You're the keeper. The board says "Yes, they're hungry!" and "Bury about 1 cup in the back left corner."
2. Press "Claim the back left corner", which holds it for you for 30 minutes.
3. Choose 2 cups, and press "I buried 2 cups". That corner is now closed, and the board says "Not really, they're well fed".
4. Press "Lid check". In a real bin you'd do this a few days later. Choose "Gone" for the back left, and press "Save what I saw".
5. The corner is open again, and the board has learned from it. It says "Bury about 2 cups in the back right corner." The History screen lists your feeding, and the diary says who did what.

A lid check can also say that food is untouched, is partly eaten or was taken out, and can report a bad smell, wet bedding or flies. If a "gone" was a mistake, do another check. Choose "Untouched" or "Partly eaten" and then "Earlier food" if it's still there, or "Taken out" if it was dug out. That works until the corner is fed again, or new food is reported there.

To add a housemate, invite them under People, or let them in there once they've created an account. While you're trying it, `stet run` prints the mail that it would send. Without the two settings above, a new server has no keeper to let anyone in.

## What's proved
`stet prove` proves these things about the server.

- A corner only reopens when someone reports that its present food is gone or was taken out. A late report can't overturn a newer one that its maker hadn't seen.
- The board only invites you to the open, unclaimed corner that was fed longest ago. It only says that the bin is paused, full or claimed when that's so.
- Nobody feeds or claims a corner that has food in it or that someone else holds, or any corner during a pause. Otherwise a housemate always can, unless they date the feeding before the corner reopened or inside a pause.
- Feedings, lid checks and corrections are saved as they were sent. A mistaken "gone" can be put right despite any claim or pause, and food that's taken out doesn't count as eaten.
- The suggested amount follows the rule in NOTES.md. Beyond a token half cup, it never takes the last seven days past the keeper's most.
- Only a keeper calls or lifts a pause, clears a sign of trouble, changes the range or the day limits, or corrects someone else's amount. Their list flags just the corners that are lingering or unchecked.
- Someone who hasn't been let in can't change the bin, and is refused the board, the history and the diary. Nobody feeds, claims or reports under another's account.
- Each change to the food, the pause, the range or the signs gets one true diary entry. Entries and replaced feedings are never rewritten.

The proofs have limits.

- They go by what people record, and count food of unknown size as one cup. So that food, a mistaken "gone" or unrecorded food can make the suggestion too large.
- They're about accounts. The page shows names, and two people can have the same one.
- They trust Stet's store, including who it says is calling, their role and the time. They don't cover data that an earlier build saved, or a call that panics, which saves nothing.
- Those in `State.rules` cover every change, but the rest only cover today's calls. AGENTS.md says what a new call could get around.

Two more rules aren't proved, but are checked on each save. Only a keeper sets someone else's name. An open invitation's sender is still a keeper, unless it dates from before senders were recorded.

## What's only tested
`stet test` runs the tests. Add `--browser` for those of the layout, such as that the screens fit a phone.

- Everything that the page shows and sends is only tested, and so are the words of each refusal.
- So are the history and its chart, the diary's pages, people's names, the details shown of each feeding, and the order of the keeper's list. So is that a pause or "Never mind" doesn't hide the notice that the earlier food has ended a claim.
- So are accounts, roles, the ending of a removed keeper's invitations, and that no route leaks the bin to a stranger or an email address to a housemate.
- So are people acting at once, stale screens, lost replies, crashes and restarts.

## Finding your way
The server is in src/, the page is in site/src/, and share/ has what both use. Read AGENTS.md before you change them.

The page uses Stet's look, data table, dialogs, toasts, relative times, avatars and icons. Stet has no chart, so that's drawn by hand. The tabs widget was left out because each screen has its own address, and menus and tooltips because no screen has enough controls to hide any.

## Putting it online
Stet's pages are experimental.

For a hosting service, run `stet release --verify --target x86_64-linux-gnu` and then `stet deploy docker`, which adds a Dockerfile and out/backup. Ship everything in out/, and give it these settings. `stet doc DEPLOY BACKUPS` has the rest.
- HOST=0.0.0.0 serves other machines, and PORT is 8080 by default. HOSTS lists the names that people call it by, separated by commas, such as notes.example.com or a router's nas.lan or nas.fritz.box. The server refuses any other, apart from an address or a local name such as localhost.
- STET_BEHIND_PROXY=https says that a proxy in front of it handles TLS. With no proxy, as on a local network, set it to `none`. Passwords and cookies then travel unencrypted.
- DATA is the folder that it saves in, which has to be on a disk that lasts. After the first start, set DATA_THERE=1, so that it won't start empty if that disk is missing. Back it up with `out/backup --from FOLDER --to NEW_FOLDER`, and never with cp.
- ADMIN_EMAIL and ADMIN_PASSWORD add a keeper. Use an address that's yours, since its mail can reset the password, and that has no account here yet, since an existing one isn't promoted. Any keeper can demote or disable the others, which ends their open invitations. If no keeper can sign in, a new address adds another.
- SMTP is the mail relay's HOST:PORT, and SMTP_LOGIN is user:password@HOST if it needs a login. MAIL_FROM is the sender's address, and SITE_URL is where a mail's links lead.

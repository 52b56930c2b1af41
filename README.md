# Two Passes and a Rewrite

A fiction editor's calendar, which reserves both readings of a novel and protects the author's rewriting time between them.

- **The editor** enters how many words she can read in each week. She sees every book on one timeline, with what's on her desk and what's coming in.
- **An author** gives a length, a week and the weeks that they need to rewrite, sees dates for both readings, and books them. If they run late, they can compare new dates with the old before giving those up.

NOTES.md has the rules, and the questions that the brief left open.

## Starting it

    ADMIN_EMAIL=you@example.com ADMIN_PASSWORD=… stet run --watch

Open http://127.0.0.1:8081, sign in as the editor, and fill in Your weeks. Authors join with a code that's mailed to them, and `stet run` prints the mail. The server also starts with no settings, but then has no editor, so nothing can be booked. Any editor can make, demote or disable another.

`stet prove --thorough` proves the claims, and `stet test --thorough --scripts` runs the tests, which need Node 22.15 or later and Chromium.

## What's proved, and what's only tested

| Rule | How it's held |
|-|-|
| Each reading has all its words, the second has fewer, and nothing is read before the manuscript is ready | Proved of every plan |
| The weeks that were asked for are left clear between the readings, and their number never goes down | Proved of every plan, and of every change |
| No week is overfilled | It's proved that a booking or a move only takes spare room or the book's own, and that every change keeps a week's total in step with the readings. That the total is within the week's capacity is checked on every save |
| A reading passes over no spare room, and is only turned down if the room that's left is too small | Proved of spreading one reading. That it's given all the open weeks, and the right one to start from, is only tested |
| One author never changes another's dates | Proved of every change. It's also proved that booking, moving or canceling touches no other book, and that entering weeks touches none |
| A booking or a move saves the plan that the page sent, or nothing | Proved. That the page sends the one that it showed is only tested |
| A move never makes a reading start sooner | Proved of the planner, whose answer is what's saved |
| Nothing new goes in a week that has begun, and an author can't move a reading that has begun | Proved of every change. Working out which week it is is only tested |
| Only the editor changes a week's capacity, or the second reading's share | Proved of every change |
| Authors never see each other's names, titles or notes | Those are private rows, and it's proved that only their owner or the editor can open one. That no reply gives one away is only tested, by comparing all that an outsider is sent with one secret and with another. So is the hiding of email addresses and dates |

The proofs take Stet's store on trust. Nothing about the page, the editor's totals, the history, the mail or the calendar file is proved. Their tests read back figures, lists and bars, and include old screens, races, lost replies, crashes and weeks that have passed.

## Where things are

- share/plan.stet says what a plan is, and src/planner.stet makes one. Start there.
- src/state.stet has the saved data and its rules, and src/access.stet says who may see and do what.
- src/offers.stet books, and src/moves.stet moves. The other files in src/ export the rest of what the page calls.
- site/src/ has a file for each screen. timeline.stet draws the charts, since Stet has no part for those here.

The page uses Stet's look, data table, dialogs, menus, toasts, tooltips, avatars and icons. Two places don't use the data table. Your weeks is a calendar of small forms, grouped by month, and a reading's weeks are a short list with nothing to sort.

## Putting it online
Stet's pages are experimental, and `stet doc KNOWN.pages` lists their known bugs.

For a hosting service, run `stet release --verify --target x86_64-linux-gnu` and then `stet deploy docker`, which adds a Dockerfile and out/backup. Ship everything in out/, and give it these settings. `stet doc DEPLOY BACKUPS` has the rest.
- HOST=0.0.0.0 serves other machines, and PORT is 8080 by default. HOSTS lists the names that people call it by, separated by commas, such as books.example.com or a router's nas.lan or nas.fritz.box. The server refuses any other, apart from an address or a local name such as localhost.
- STET_BEHIND_PROXY=https says that a proxy in front of it handles TLS. With no proxy, as on a local network, set it to `none`. Passwords and cookies then travel unencrypted.
- DATA is the folder that it saves in, which has to be on a disk that lasts. After the first start, set DATA_THERE=1, so that it won't start empty if that disk is missing. Back it up with `out/backup --from FOLDER --to NEW_FOLDER`, and never with cp.
- ADMIN_EMAIL and ADMIN_PASSWORD add the editor's account. Use an address that's yours, since its mail can reset the password. If no editor can sign in, a new address adds another.
- SMTP is the mail relay's HOST:PORT, and SMTP_LOGIN is user:password@HOST if it needs a login. MAIL_FROM is the sender's address, and SITE_URL is where a mail's links lead.

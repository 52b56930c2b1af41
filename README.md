# Two Passes and a Rewrite

A fiction editor's calendar, which reserves both readings of a novel and protects the author's rewriting time between them.

- **The editor** enters how many words she can read in each week. She sees every book on one timeline, with what's on her desk and what's coming in. She's mailed when an author books, moves, cancels or restores. If she's ill or away, she takes time off, and the books slide to make room.
- **An author** gives a length, a week and the weeks that they need to rewrite, sees dates for both readings, and books them. If they run late, they can compare new dates with the old before giving those up. If the rewrite changes the book's length, they enter that, and only the second reading is laid out again. If they cancel by mistake, they can restore the book.

NOTES.md has the rules.

## Starting it

    ADMIN_EMAIL=you@example.com ADMIN_PASSWORD=… stet run --watch

Open http://127.0.0.1:8081, sign in as the editor, and fill in Your weeks. Nobody can join by themselves, so invite each author from People. They're mailed a link to choose a password, and `stet run` prints the mail. An invited author has no limit on how much they can book. The server also starts with no settings, but then has no editor, so nothing can be booked. Any editor can make, demote or disable another.

`stet prove --thorough` proves the claims, and `stet test --thorough --scripts` runs the tests, which need Node 22.15 or later, Python 3.8 or later and Chromium.

## Taking time off

In Your weeks, the editor gives a first and a last week, and the most words that she can read in each. A preview shows the weeks that would be lowered and each book that would move, and one press accepts it all. The words that were booked for the earliest week go first, and the rest slide later until spare room has taken up the delay. Raising the weeks again moves nobody back.

The run may start this week. Her figure is then for the whole week, including what she has already read, and the same order says whose words stay, whichever book she really read. **A week that's over can't be given up,** so she has to enter it before Monday begins, by UTC.

## Restoring a canceled book

"Restore this booking", on a canceled book's page, brings it back with the dates that it had. The editor can restore any book, and an author their own, unless the editor canceled it. **Its weeks aren't held meanwhile,** so it's refused if one of them no longer has room. It's too late once one of its reading weeks has begun without it, or its second reading's last week is over.

## What's proved, and what's only tested

| Rule | How it's held |
|-|-|
| The first reading has all the manuscript's words. The second has its whole share of the latest length, and fewer words than the first. Nothing is read before the manuscript is ready | Proved of every plan |
| A rewritten draft's length never changes the first reading | Proved of every move. It's proved of every change that, without a later ready week, a first reading that's over stays as it was, and a second that's over keeps its number of words |
| A rewritten draft is refused as too long just when its second reading wouldn't be the shorter | Proved, as is the longest length that passes. That the refusal prints that number is only tested |
| The weeks that were asked for are left clear between the readings, and their number never goes down | Proved of every plan, and of every change. Any extra weeks in a gap aren't protected |
| The books in a week never add up to more than the editor entered for it | Proved of every change. A new release won't start on saved rows that break it, and it's proved that this check is enough. That the check is quick is only tested, on 5,000 books |
| All the spare room in the 104 weeks after this one can be booked, and no other | Proved, as is that the editor can enter no later week |
| The editor's weeks and the second reading's share are saved as she typed them | Proved. They're only refused from an old screen, for a run that ends before it starts, or if a week is over, is too far ahead or has more than that booked |
| A new book gets the earliest dates that fit, and is only turned down if none do or its ready week has begun | Proved of the preview. Which reading a refusal blames is only tested |
| A move leaves a reading that still suits as it is, and gives any other the earliest dates that are no sooner than its old ones | Proved, as is that a move which the rules allow is only turned down if no such dates fit |
| A booking or a move is accepted just when it's the one that a preview would now show, and a new book's title isn't blank. That plan is then saved | Proved. That the page sends the one that it showed is only tested |
| Who may move or cancel a book, lengthen its rewrite or give it a new length, and until when | Proved both ways: each is refused when NOTES.md forbids it, and not otherwise, given room and an up-to-date screen |
| Canceling gives back all of a book's words, and its dates then can't change | Proved, the second of every change |
| A restored book has just the words in each week that it had, with the same ready week, rewrite, lengths, share, title and note | Proved. It's proved of every change that its plan is the same |
| Who may restore a book, and until when. An author never undoes the editor's cancellation | Proved both ways, given room and an up-to-date screen, and of every change that none gets around it. The proofs go by the cancellation that's found in the history. That a new one is then found, with the right person and time, is checked on every cancellation. That it's still the one found later is only tested, as is which reason a refusal gives |
| Time off never changes a week before its run, so none that's over, and never has a word read sooner. A book keeps its ready week, rewrite, lengths and share | Proved. The first rows of this table hold of the new plans too. It's also proved that a preview's plans fit the lowered weeks, and end within 104 weeks |
| Time off is accepted just when it's what a preview would now show. The books that were shown then get those plans, no other book changes, and each week of the run that had more is lowered | Proved. Which words go first, that none slides further than it has to, and that it's only refused for want of room or for a bad run, are only tested, against a model that fills one week at a time. So are the titles and names in a preview or a refusal, and that the page sends the preview that it showed |
| One author never changes another's dates | Proved of every change. It's also proved that booking, moving, canceling or restoring touches no other book, and that entering weeks, setting the share or renaming a book touches no dates |
| A move never makes a delivery or a reading start sooner, and a book keeps its share | Proved of every change |
| Nothing new goes in a week that has begun, and an author can't move a reading that has begun | Proved of every change, as is which week the server's clock is in. A reading that has begun is either moved whole, or keeps its past weeks and gains nothing in this one. A restore only puts words back in such a week if it began before the cancellation |
| Only the editor changes a week's capacity, the share or someone else's name. Only its author names a book, and the history is never rewritten | Proved of every change. That a title's row isn't taken from another owner is checked on every save |
| Authors never see each other's names, titles or notes | It's proved that these make no difference to any reply or refusal that an author gets about books, dates, history or their own name. No such call by an author copies one to where another could see it. See below for where this stops |
| Authors never see each other's addresses or bookings | It's proved that another's book can't be previewed, moved, canceled or restored. The rest is only tested, by comparing all that an outsider is sent in two worlds that leave the same room. One such test has time off move different books in each. A change in that room can give away a book's length and dates, and how far an author's own book slides shows how many words were ahead of it |

Where the proofs stop:
- They take Stet's store and its sign-in on trust. Those about a call say nothing of one that panics, which saves nothing. That a week's total never goes below zero is checked on every save, and a search for requests that panic is among the tests.
- The proof of secrecy, in src/privacy.stet, covers the 14 calls that it lists, so a new call has to be added to it. Invitations, signing in, passwords and what the editor's own calls save are only tested, in two worlds. Neither covers timing.
- The proofs about weeks hold until the year 9636, where the calendar ends.
- Which titles and names count as blank is only tested, as is that nobody joins uninvited. So is opening an earlier release's data, on the stores in test/old_store.
- Nothing about the page, the editor's totals, what the history lists, the mail or the calendar file is proved. Their tests read back figures, lists and bars, and include old screens, races, lost replies, crashes, weeks that begin while a screen is open, and reading the charts with only a keyboard.

src/model.tests also compares the whole server with a slow model, on generated runs of bookings, moves, cancellations, restores, new capacities, time off, passing weeks and crashes. test/fullest_calendar.py has the built server take a week off that moves 45,000 books, and then cancel and restore 900 of them.

## Where things are

- share/plan.stet says what a plan is, and src/planner.stet makes one. Start there.
- src/state.stet has the saved data and its rules, and src/access.stet says who may see and do what. src/privacy.stet is only proofs.
- src/offers.stet books, src/moves.stet moves, and src/books.stet cancels and restores. src/time_off.stet takes time off, and src/queue.stet works out where its words go. The other files in src/ export the rest of what the page calls.
- site/src/ has a file for each screen. timeline.stet draws the charts, since Stet has no part for those here.

The page uses Stet's look, data table, dialogs, menus, toasts, tooltips, avatars and icons. Four places don't use the data table. Your weeks is a calendar of small forms, grouped by month. A reading's weeks, a chart's Week by week and the weeks that time off lowers are lists in date order, with nothing to sort.

## Putting it online
Stet's pages are experimental, and `stet doc KNOWN.pages` lists their known bugs.

For a hosting service, run `stet release --verify --target x86_64-linux-gnu` and then `stet deploy docker`, which adds a Dockerfile and out/backup. Ship everything in out/, and give it these settings. `stet doc DEPLOY BACKUPS` has the rest.
- HOST=0.0.0.0 serves other machines, and PORT is 8080 by default. HOSTS lists the names that people call it by, separated by commas, such as books.example.com or a router's nas.lan or nas.fritz.box. The server refuses any other, apart from an address or a local name such as localhost.
- STET_BEHIND_PROXY=https says that a proxy in front of it handles TLS. With no proxy, as on a local network, set it to `none`. Passwords and cookies then travel unencrypted. Accepting time off sends about 400 bytes for each moved book, so a proxy's limit on a request has to allow that.
- DATA is the folder that it saves in, which has to be on a disk that lasts. After the first start, set DATA_THERE=1, so that it won't start empty if that disk is missing. Back it up with `out/backup --from FOLDER --to NEW_FOLDER`, and never with cp. Once a rewritten length has been saved, time off has moved a book or a book has been restored, a release that doesn't know of those won't start on that folder.
- ADMIN_EMAIL and ADMIN_PASSWORD add the editor's account. Use an address that's yours, since its mail can reset the password. If no editor can sign in, a new address adds another.
- SMTP is the mail relay's HOST:PORT, and SMTP_LOGIN is user:password@HOST if it needs a login. MAIL_FROM is the sender's address, and SITE_URL is where a mail's links lead. Nobody can be invited without them. If the relay is down, a mail about a book is tried again for three days.

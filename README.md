# Two Passes and a Rewrite

A fiction editor's calendar, which reserves both readings of a novel and protects the author's rewriting time between them.

- **The editor** enters how many words she can read in each week. She sees every book on one timeline, with what's on her desk and what's coming in. She's mailed when an author books, moves, cancels or restores. If she's ill or away, she takes time off, and the books slide to make room.
- **An author** gives a length, a week and the weeks that they need to rewrite, sees dates for both readings, and books them. If they run late, they can compare new dates with the old before giving those up. If the rewrite changes the book's length, they enter that, and only the second reading is laid out again. If they cancel by mistake, they can restore the book.

NOTES.md has the rules.

## Starting it

    ADMIN_EMAIL=you@example.com ADMIN_PASSWORD=… stet run --watch

Open http://127.0.0.1:8081, sign in as the editor, and fill in Your weeks. Nobody can join by themselves, so invite each author from People. They're mailed a link to choose a password, and `stet run` prints the mail. The server also starts with no settings, but then has no editor, so nothing can be booked.

`stet prove --thorough` proves the claims, and `stet test --thorough --scripts` runs the tests, which need Node 22.15 or later, Python 3.8 or later and Chromium.

## Limits

- There is one calendar, and every editor shares it. Any editor can make, demote or disable another.
- A week runs from Monday to Sunday, and begins at midnight UTC, wherever you are.
- The editor can enter this week and the next 104, with up to 500,000 words in each. A week that she hasn't entered has no room, and nothing new can be booked in this one.
- A manuscript or a rewritten draft has 1,000 to 500,000 words, and a rewrite takes 1 to 52 weeks.
- The second reading counts as a share of the book's words. That starts at 50%, and the editor can set it from 10% to 90%.
- **A move can't be taken back,** even by the editor. To go sooner, or to shorten a rewrite, cancel the book and book it again.
- Authors see exactly how much room each week has left, so a change in it can give away another book's length and dates. How far time off moves their own book shows how many words were ahead of it.
- An invited author can book as many books as there is room for.

## Taking time off

In Your weeks, the editor gives a first and a last week, and the most words that she can read in each. A preview shows the weeks that would be lowered, the blank ones that would be closed at 0, and each book that would move. One press accepts it all. The words that were booked for the earliest week go first, and the rest slide later until spare room has taken up the delay. Raising the weeks again moves nobody back.

The run may start this week. Her figure is then for the whole week, including what she has already read, and the same order says whose words stay, whichever book she really read. **A week that's over can't be given up,** so she has to enter it before Monday begins, by UTC.

## Correcting a length

The editor can change a reading's length while it's under way, from the book's "Preview later dates". The weeks that are over stay, and only the rest is laid out again. The reading has to have more words than those weeks hold. **A later ready week still books the whole reading again,** since it means that the pages never came.

## Restoring a canceled book

"Restore this booking", on a canceled book's page, brings it back with the dates that it had. The editor can restore any book, and an author their own, unless the editor canceled it. **Its weeks aren't held meanwhile,** so it's refused if one of them no longer has room. It's too late once one of its reading weeks has begun without it, or its second reading's last week is over.

## What's proved, and what's only tested

Each rule below is proved of the server, for every input, apart from the parts that are called tested or checked. NOTES.md has the rules in full.

**Readings and weeks**
- The first reading has all the manuscript's words, and never starts before it's ready. The second has its whole share of the latest length, and fewer words than the first.
- The weeks that an author asked for are left between the readings, and their number never goes down. Any extra weeks in a gap aren't protected.
- The books in a week never add up to more than the editor entered for it. A new release won't start on saved data that breaks this.
- No words are added to a week that has begun. The one exception is a restore, which puts a book's words back in weeks that began before it was canceled.
- Only the editor can change her weeks or the second reading's share, and doing so moves no book unless she takes time off. The server saves the numbers that it's sent. It only refuses one that's out of range or out of date, a run that ends before it starts, or a week that's over, is too far ahead or has more than that booked.

**Booking and moving**
- A new book is offered the earliest dates that fit, using any spare room in the 104 weeks after this one. It's only turned down if none fit, or its ready week has begun.
- A move leaves a reading where it is if that still suits. Otherwise the reading gets the earliest dates that start no sooner than its old ones. A move never makes a delivery sooner, and a book keeps its share.
- A reading that's under way carries on with a new length. Its past weeks stay, this week only loses words that aren't needed, and it ends as soon as it can. The length is refused if those past weeks already hold it all. That the later words pass over no room on the way is only tested.
- A booking or a move is accepted just when a preview would now show the same dates, and a new book has a title. Those dates are then saved.
- One author never changes another's dates. Booking, moving, canceling or restoring a book changes no other, and renaming one changes no dates.
- A book can be moved, canceled or given a new length by just the people that NOTES.md allows, at just the times that it gives, if there's room and their screen is up to date. So an author can't move a reading that has begun.
- A rewritten draft's length never changes the first reading. It's too long just when its second reading wouldn't be the shorter.
- A move leaves a reading's words in each week that's over, unless the editor gives a later ready week. A second reading is also booked again if she makes the rewrite longer than its gap, and one that's over then keeps its number of words.

**Canceling and restoring**
- Canceling gives back all of a book's words, and its dates then can't change.
- A restored book has just the words in each week that it had, with the same ready week, rewrite, lengths and share. That it still has its title and note is only tested.
- A book can be restored by just the people that NOTES.md allows, until just the time that it gives, if there's room and their screen is up to date. So an author never undoes the editor's cancellation.
- The proofs about restoring take the history's word for who canceled the book, and when. That this is recorded truly is checked on every cancellation. Finding the right line later is only tested.

**Time off**
- Time off never changes a week before its run, and never has a word read sooner. A book keeps its ready week, rewrite, lengths and share, and ends within 104 weeks.
- It's accepted just when a preview would now show the same result. The books that were shown then get those dates, and no other book changes.
- Each week of the run that had more is lowered, each blank one is closed at 0, and no other week's figure changes. So none of the run is left blank, and none gains room.
- Which words go first, that no book slides further than it has to, and that time off is only refused for a bad run or for want of room, are only tested.

**Privacy**
- Another's name, title or note makes no difference to what an author is told about books, dates, history or their own name. Nor can an author's booking or renaming copy one to where another could see it. This covers the 14 calls in src/privacy.stet, so a new call has to be added there.
- An author can't preview, move, cancel or restore another's book.
- Only its author can write a book's title or note, and only the editor can set someone else's name. A line of history is never changed or removed.
- That authors can't open the editor's screens, and never see each other's addresses or bookings, is only tested. So is that invitations, signing in, passwords and the editor's own changes give nothing away.
- Some things aren't hidden. A change in the spare room can give away a book's length and dates, and how far an author's book slides shows how many words were ahead of it. Nothing checks what the time that a reply takes could reveal.

**These are only tested**
- The page, including reading the numbers that are typed, sending the preview that it showed, keeping a form's weeks at midnight, and dropping a refusal that's out of date.
- What the screens report: a book's dates and stage, the editor's totals and lists, the history, the names in a preview of time off, and the reason or number that a refusal gives.
- The mail, and the calendar file.
- That a title, note or name is saved as typed, and which ones count as blank.
- That nobody joins uninvited.
- That an earlier release's data opens, and that a start is quick with 5,000 books.

The proofs take Stet's store and its sign-in on trust. They don't show that a request never fails on an internal error, but one that does saves nothing, and a test searches for them. Two more rules are checked on every save, and not proved: a week's total never goes below zero, and a title is never taken from its owner.

The tests include old screens, races, lost replies, crashes, weeks that begin while a screen is open, and reading the charts with only a keyboard. Those for privacy change a secret, and check that an outsider is sent just the same. src/model.tests compares the whole server with a slow model, on generated runs of changes, passing weeks and crashes. test/fullest_calendar.py has the built server take a week off that moves 45,000 books, and then cancel and restore 900 of them.

## Where things are

- share/plan.stet says what a plan is, and src/planner.stet makes one. Start there.
- src/state.stet has the saved data and its rules, and src/access.stet says who may see and do what. src/privacy.stet is only proofs.
- src/offers.stet books, src/moves.stet moves, and src/books.stet cancels and restores. src/time_off.stet takes time off, and src/queue.stet works out where its words go. The other files in src/ export the rest of what the page calls.
- site/src/ has a file for each screen. timeline.stet draws the charts, since Stet has no part for those here.

The page uses Stet's look, data table, dialogs, menus, toasts, tooltips, avatars and icons. Four places don't use the data table. Your weeks is a calendar of small forms, grouped by month. A reading's weeks, a chart's Week by week and the weeks that time off lowers or closes are lists in date order, with nothing to sort.

## Putting it online
Stet's pages are experimental, and `stet doc KNOWN.pages` lists their known bugs.

For a hosting service, run `stet release --verify --target x86_64-linux-gnu` and then `stet deploy docker`, which adds a Dockerfile and out/backup. Ship everything in out/, and give it these settings. `stet doc DEPLOY BACKUPS` has the rest.
- HOST=0.0.0.0 serves other machines, and PORT is 8080 by default. HOSTS lists the names that people call it by, separated by commas, such as books.example.com or a router's nas.lan or nas.fritz.box. The server refuses any other, apart from an address or a local name such as localhost.
- STET_BEHIND_PROXY=https says that a proxy in front of it handles TLS. With no proxy, as on a local network, set it to `none`. Passwords and cookies then travel unencrypted. Accepting time off sends about 400 bytes for each moved book, so a proxy's limit on a request has to allow that.
- DATA is the folder that it saves in, which has to be on a disk that lasts. After the first start, set DATA_THERE=1, so that it won't start empty if that disk is missing. Back it up with `out/backup --from FOLDER --to NEW_FOLDER`, and never with cp. Once a rewritten length has been saved, time off has moved a book or a book has been restored, a release that doesn't know of those won't start on that folder.
- ADMIN_EMAIL and ADMIN_PASSWORD add the editor's account. Use an address that's yours, since its mail can reset the password. If no editor can sign in, a new address adds another.
- SMTP is the mail relay's HOST:PORT, and SMTP_LOGIN is user:password@HOST if it needs a login. MAIL_FROM is the sender's address, and SITE_URL is where a mail's links lead. Nobody can be invited without them. If the relay is down, a mail about a book is tried again for three days.

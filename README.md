# Two Passes and a Rewrite

This is a web app for a freelance fiction editor and her authors. It reserves both readings of a novel at once, and protects the author's rewriting time between them.

The editor enters how many words she can read in each week. An author gives a manuscript's length, the week that it will be ready and the weeks that they need to rewrite. The app spreads the first reading over her spare room, leaves the gap, and fits a shorter second reading after it. An author who runs late can preview new dates before giving up the old ones. One author's delay never moves another's book, and authors never see each other's names or titles.

## Booking a first book

This example gives the same figures on any date. It needs Stet, and a checkout that has no data/ folder yet, since that is where the server saves.

1. **Start the server** from the project's folder. The two settings add the editor's account.

       ADMIN_EMAIL=editor@example.com ADMIN_PASSWORD=two-passes-demo stet run

2. **Enter the editor's weeks.** Open http://127.0.0.1:8080, and sign in with that address and password. In Your weeks, type 30,000 in "Words a week", and press "Fill these weeks". The page says "Filled 26 weeks."
3. **Invite an author,** since nobody can join by themselves. In People, enter Ann and ann@example.com, and press "Invite". No mail is set up, so the server prints her invitation in the terminal. Open its link, set the password `salt-and-tide`, press "Sign in with it", and sign in as ann@example.com.
4. **Book a novel.** In Plan a book, type 95,000 in "Length in words". Leave it ready next Monday, with 6 weeks to rewrite. The page shows the plan below, with its dates. Give it the title Salt, and press "Book these dates".

   | Part | The page says | Words in each week |
   |-|-|-|
   | First reading | 95,000 words in 4 weeks | 30,000, 30,000, 30,000 and 5,000 |
   | Rewrite | 6 weeks, kept clear | |
   | Second reading | 47,500 words in 2 weeks | 30,000 and 17,500 |

5. **Preview a later delivery.** Press "Preview later dates", and in "Ready by Monday" choose two weeks after the booked date. The preview is headed "Done by …, 2 weeks later", and shows the same words in each week, with the old dates under the new. Nothing changes unless you press "Take the new dates", and "Keep the booked dates" leaves the book as it was.

Sign in as the editor again, and Calendar shows Salt on her timeline, with its manuscript under "Coming in".

## When plans change

- **The book's length changes.** Enter the new length in "Preview later dates". Once the first reading is over, only the second is laid out again. While a reading is under way, only the editor can change its length, and the weeks that are over stay as they are.
- **The editor is ill or away.** She asks for time off in Your weeks, and previews which books would slide later. If it starts this week, her figure is for the whole week, including what she has already read. The app doesn't know which book that was, so it may slide words that she has read. A week that's over can't be given up, and raising the weeks again moves nobody back.
- **A book was canceled by mistake.** Its page offers "Restore this booking". Its weeks aren't held meanwhile, so that's refused if one of them no longer has room, or has begun without it.

NOTES.md has these rules in full, and says who is mailed about each change.

## Limits

- There is one calendar, and every editor shares it. Any editor can make, demote or disable another.
- A week runs from Monday to Sunday, and begins at midnight UTC, wherever you are.
- The editor can enter this week and the next 104, with up to 500,000 words in each. A week that she hasn't entered has no room, and nothing new can be booked in this one.
- A manuscript or a rewritten draft has 1,000 to 500,000 words, and a rewrite takes 1 to 52 weeks.
- The second reading counts as a share of the book's words. That starts at 50%, and the editor can set it from 10% to 90%.
- A move can't be taken back, even by the editor. To go sooner, or to shorten a rewrite, cancel the book and book it again.
- Authors see exactly how much room each week has left, so a change in it can give away another book's length and dates. How far time off moves their own book shows how many words were ahead of it.
- An invited author can book as many books as there is room for.
- A mail that can't be sent is tried again for three days. It's then dropped, and the editor isn't told.

## What's proved, and what's only tested

`stet prove --thorough` proves the claims. `stet test --thorough --scripts` runs the tests, which need Node 22.15 or later, Python 3.8 or later and Chromium.

### Proved of the server, for every input
- **Every word is read.** The first reading has all the manuscript's words, and never starts before it's ready. The second has its whole share of the latest length, and fewer words than the first.
- **The rewrite is protected.** The weeks that were asked for are left between the readings, and their number never goes down.
- **No week is overfilled.** A new release won't start on saved data that breaks this. Only the editor can change her weeks or the share. A week that has begun gains no words, except that a restore puts them back in one that began before the book was canceled.
- **Nobody is moved by someone else's book.** Booking, moving, canceling or restoring one changes no other. Entering weeks moves none.
- **Dates are as early as they can be.** A new book is offered the earliest dates at which both readings fit, and is only turned down if there are none or its ready week has begun. In a move, a reading that still suits stays where it is, and any other ends as soon as it can without starting sooner.
- **What has been read stays read.** A move keeps a reading's words in each week that's over, unless the editor gives a later ready week, or a rewrite that's longer than the gap. A rewritten length never changes the first reading.
- **You get what you previewed.** A booking that has a title, a move or time off is accepted just when a preview would now show the same result, and the books then get those dates.
- **The right people can act.** A book can be moved, canceled or restored by just the people that NOTES.md allows, at just the times that it gives, if there's room and their screen is up to date. Only its author can write its title or note, and a line of history is never changed.
- **Canceling gives back all of a book's words,** and restoring brings back just the plan that it had.
- **Time off never has a word read sooner.** It changes no week before its run, and each book keeps its ready week, rewrite, lengths and share. Each week of the run is lowered to her figure if it had more, or closed if it was blank, and no other week's figure changes.
- **Names, titles and notes stay private.** Another person's make no difference to what an author is told by any of the 14 calls in src/privacy.stet.

### Only tested
- The page is only tested, and so are the mail and the calendar file. That includes reading what's typed, sending the preview that was shown, and what the screens report, such as stages, totals, the history and the reason for a refusal.
- In time off, it's only tested which words go first, that no book slides further than it has to, and that it's only refused for a bad run or for want of room. So is that a reading whose length changes while it's under way passes over no room.
- The proofs about restoring take the history's word for who canceled a book, and when. Finding that line is only tested, as is keeping the book's title and note.
- It's only tested that nobody joins uninvited, that authors can't open the editor's screens or see each other's addresses or bookings, and that accounts and the editor's own changes give nothing away. Nothing checks what the time that a reply takes could reveal.
- It's only tested that a title, note or name is saved as typed, which ones count as blank, that an earlier release's data opens, and that a start is quick with 5,000 books.

Three rules are checked on every save, and not proved. A cancellation is recorded truly, a week's total never goes below zero, and a title is never taken from its owner. The proofs take Stet's store and its sign-in on trust. They don't show that a request never fails on an internal error, but one that does saves nothing, and a test searches for them.

The tests include old screens, races, lost replies, crashes and weeks that begin while a screen is open. src/model.tests compares the whole server with a slow model, and test/fullest_calendar.py has the built server take a week off that moves 45,000 books.

## Where things are

- share/plan.stet says what a plan is, and src/planner.stet makes one. Start there.
- src/state.stet has the saved data, src/rules.stet says how it may change, and src/totals.stet checks the weeks' totals. src/access.stet says who may see and do what, and src/privacy.stet is only proofs.
- src/offers.stet books, src/moves.stet moves, and src/books.stet cancels and restores. src/time_off.stet takes time off, and src/queue.stet works out where its words go. src/ledger.stet saves the bookings for all of them.
- src/helpers.tests has what the tests share, and src/first_book.tests follows the example above.
- site/src/ has a file for each screen. timeline.stet draws the charts, since Stet has no part for those here.

While you work on it, `stet run --watch` serves the page at http://127.0.0.1:8081, and swaps in each edit.

The page uses Stet's look, data table, dialogs, menus, toasts, tooltips, avatars and icons. Four places don't use the data table. Your weeks is a calendar of small forms, grouped by month. A reading's weeks, a chart's Week by week and the weeks that time off lowers or closes are lists in date order, with nothing to sort.

## Putting it online
Stet's pages are experimental, and `stet doc KNOWN.pages` lists their known bugs.

**The Docker and backup steps below haven't been tried.** They follow Stet's guides, so try a backup and a restore before you rely on them.

For a hosting service, run `stet release --verify --target x86_64-linux-gnu` and then `stet deploy docker`, which adds a Dockerfile and out/backup. Ship everything in out/, and give it these settings. `stet doc DEPLOY BACKUPS` has the rest.
- HOST=0.0.0.0 serves other machines, and PORT is 8080 by default. HOSTS lists the names that people call it by, separated by commas, such as books.example.com or a router's nas.lan or nas.fritz.box. The server refuses any other, apart from an address or a local name such as localhost.
- STET_BEHIND_PROXY=https says that a proxy in front of it handles TLS. With no proxy, as on a local network, set it to `none`. Passwords and cookies then travel unencrypted. Accepting time off sends about 400 bytes for each moved book, so a proxy's limit on a request has to allow that.
- DATA is the folder that it saves in, which has to be on a disk that lasts. After the first start, set DATA_THERE=1, so that it won't start empty if that disk is missing. Back it up with `out/backup --from FOLDER --to NEW_FOLDER`, and never with cp. Once a rewritten length has been saved, time off has moved a book or a book has been restored, a release that doesn't know of those won't start on that folder.
- ADMIN_EMAIL and ADMIN_PASSWORD add the editor's account. Use an address that's yours, since its mail can reset the password. Without them, a new server has no editor, so nothing can be booked. If no editor can sign in, a new address adds another.
- SMTP is the mail relay's HOST:PORT, and SMTP_LOGIN is user:password@HOST if it needs a login. MAIL_FROM is the sender's address, and SITE_URL is where a mail's links lead. Nobody can be invited without them.

# Reviews
Each review describes the commit that it names. Since then, the first one's two bugs have been fixed,
as have its point 5, the corrected length in its point 3, and the second one's point 4. The owner has
decided that the refusals in the first one's points 1 and 2 stand.

## January 9, 2027, of commit 8f9da2b
Two bugs were found, both in what the editor's screens say. Nothing that was tried lost data, gave a
book wrong dates, overfilled a week or showed one author another's book.

The cases start from the ticket's calendar. Week 0 begins on March 1, 2027, the editor reads 30,000
words in each of weeks 1 to 30, and the share is 50%. These are booked in week 0, in this order.

| Book | Words | Ready | Rewrite | First reading | Second reading |
|-|-|-|-|-|-|
| Ann's Salt | 95,000 | week 1 | 6 weeks | weeks 1 to 4 | weeks 11 and 12 |
| Bo's Tide | 55,000 | week 4 | 4 weeks | weeks 4 and 5 | week 10 |
| Cy's Moth | 40,000 | week 20 | 2 weeks | weeks 20 and 21 | week 24 |

### Bugs
**1. "Coming in" leaves out drafts that are due before the deliveries that it lists.**
- **Input:** the editor opens Calendar in week 0.
- **Right answer:** Salt's manuscript on Mar 8, Tide's on Mar 29, Tide's new draft on May 10, Salt's
  on May 17, and Moth's manuscript on Jul 19. NOTES.md says that it "lists the next five deliveries",
  and the list does count a new draft as one.
- **What it did:** it listed only the three manuscripts, so nothing seems due between Mar 29 and
  Jul 19. With more manuscripts booked for Aug 2 and Aug 9, those took the last two places, ahead of
  both May drafts. In week 2 it listed Salt's draft of May 17, but still not Tide's of May 10.

**2. After time off, a week still shows the refusal that sent her there, which is now false.**
- **Input:** in Your weeks, the editor types 0 for the week of Mar 8, and presses Enter. That's
  refused, and points to Time off. On the same screen she takes that week off, at 0.
- **Right answer:** the week shows 0 and "Week off", with no refusal, since it has no words booked.
- **What it did:** ten minutes later it said both "Week off" and "You've promised 30,000 words in the
  week of March 8, 2027. To go lower, use Time off, which moves the books for you." If she had typed
  10,000, the field still showed 10000 too, while 0 was saved. What's saved is right, and a reload
  clears the message.

### For the owner to decide
Each of these was seen, and is allowed by NOTES.md or README.md, but could hurt someone.
1. **A cancellation can become final within minutes.** Ann cancels Salt at 23:58 UTC on the Sunday of
   week 2. Five minutes later not even the editor can restore it. Booking again reserves all 95,000
   words, and ends in week 16 and not 12. This is NOTES.md's first open question.
2. **Any booking can block a restore.** The editor cancels Salt by mistake, and Cy books 1,000 words
   in week 1. She can't restore Salt while they're there. This is the second open question.
3. **The editor's small correction books a reading again in full.** In week 4, with 90,000 of Salt's
   words read, she enters 95,001. All of them are booked in weeks 6 to 9, and it's done 5 weeks later.
   The preview shows those dates, but doesn't say that words she has read are among them. Likewise, in
   week 14 a rewrite of 5 weeks takes the finished Tide back to "Rewriting", with a second reading in
   week 15.
4. **A week lost to illness can't be entered afterward.** In week 5, time off from week 4 is refused.
   Salt is then "Rewriting", so Ann's weeks are running whether or not she has had her notes.
5. **Time off doesn't close a blank week.** She takes weeks 29 to 33 off, and later fills weeks 1 to
   40 with "Only weeks that are blank". Weeks 31 to 33 of her holiday are then open, at 30,000.
6. **A Cancel that arrives late undoes a restore.** Ann's press is held up for 20 seconds, while she
   cancels and restores Salt from elsewhere. It then arrives, and Salt is canceled again.
7. **The spare room gives away a book's length and dates.** Cy compares it before and after Ann
   cancels, and gets Salt's exact words in each week, though no name or title.
8. **An invited author has no limits.** One account booked 44,000 books, and 50 rounds of canceling
   and restoring sent the editor 100 mails.
9. **An author can take the name "the editor".** Her own cancellation is then listed as "Canceled by
   the editor".

### What was tried
- **The built server, against a separate model** written in Python for this review: 8,400 random fills,
  shares, bookings, moves, cancellations, restores and runs of time off, with repeated bookings and
  kills. Every date and weekly total agreed. That was all within one week of the clock.
- **Callers:** a visitor and another author on 14 calls, values past each limit, odd addresses, and
  eight callers who canceled and restored one book at once.
- **The data:** a journal cut short and a second server on the same folder, both of which were
  refused. Also a clock set back, a new ADMIN_EMAIL, and no mail settings.
- **Size:** with 44,000 books and a 2,000-character note on each, the lists of books and a restart
  each took under a second. Calendar's two replies are then 100 MB each, and that page wasn't drawn.
- **The page:** the cases above, 6,000 random steps in Chromium across five different weeks, odd
  numbers and titles, seven browser languages in another time zone, two authors on one browser, an editor
  demoted with tabs open, and time off that moves 60 books.

## January 9, 2027, second review, of commit 4d63a13
No new bug was found. The code hasn't changed since the review above, so its two bugs are still open.
This one looked where that one didn't, and its cases start from the same three books.

### For the owner to decide
Each of these was seen. None goes against NOTES.md or README.md, but each could hurt someone.
1. **An author can take finished work off the editor's calendar.** In week 12, Salt's last, Ann
   cancels it. Weeks 1 to 3 and 11 then show 0 words booked, and Salt leaves the timeline, though
   125,000 of its words were read in weeks that are over. Only Books and its own page still have them.
2. **A mistaken move can't be taken back, even by the editor.** She accepts a rewrite of 16 weeks for
   Salt, and its second reading goes from week 11 to week 21. Going back to 6 is refused a moment
   later, though the old weeks are still free. The book has to be canceled and booked again.
3. **A mail can be lost with no word to the editor.** She cancels Salt and invites Di while the relay
   is down for 80 hours, and neither is ever mailed. An invitation to `a%b@example.com` or
   `a!b@example.com` is accepted too, but no mail is sent.
4. **A half-filled form in Your weeks shifts by a week at midnight UTC on Sunday.** At 23:58 on Mar 7,
   she leaves "First week off" at Mar 8, and chooses Mar 22 as the last. Five minutes later the first
   is Mar 15, and taking that time off leaves Mar 8 at 30,000. The field and the preview do show the
   new week. A fill has no preview: one that said "through Aug 23" as she typed also set Aug 30.
5. **Time off can be refused with advice that she can't follow.** She fills all 104 weeks, and Cy books
   30,000 words for week 51 with 52 weeks to rewrite. Taking week 51 off is refused with "Enter more
   weeks", but week 105 can't be entered until a week has passed.
6. **The history doesn't say that a length changed.** In week 8 Ann enters 98,000 words for Salt. The
   new line is "Moved by ann", with the same dates as the line before it, and no length.

### What was tried
- **Passing weeks, against a new Python model of NOTES.md:** four runs of 200 weeks, with about 5,000
  fills, shares, bookings, moves, cancellations, restores and runs of time off. They ran on a scratch
  build whose one change was a week of 1.5 seconds. Every date, stage, total and line of history
  agreed, as did which calls were refused and how many mails each person got. Only 16 of the restores
  succeeded.
- **Mail, through a real relay:** a recipient who was deferred, rejected or left hanging held up nobody
  else. A kill while 40 mails were being sent lost none. Also odd and non-ASCII addresses, and 150
  invitations in a row.
- **Accounts:** inviting someone again or in other capitals, old links, links and sessions after
  disabling or a new password, and a restart once the first editor was disabled.
- **Typing in Chromium:** nine weeks entered at speed, with replies up to 1.5 seconds late. Correcting
  a week while it's still being saved is dropped, with a notice that says so. Enter on a preview
  that's out of date books nothing.
- **The rest of the page:** lost replies, Back and reload on a half-made booking or move, a book that
  changes while the question about canceling is open, and searching and sorting Books. The calendar
  file was right for long and hostile titles. At 340 to 1,280 pixels, the only flaw was that the
  longest names and titles make some screens scroll sideways.
- **Size, in Chromium:** Calendar drew 500 books in 2 seconds, 5,000 in 5 and 44,000 in 15. Your books
  took 49 seconds for an author who had all 44,000.
- **Not tried:** `stet deploy docker` and out/backup, which need tools that this copy of Stet lacks.

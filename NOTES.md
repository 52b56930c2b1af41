# Notes

## Open questions
There are none.

## Rules that always hold
1. Each reading accounts for all its words. The second has its whole share of the latest length, and
   fewer words than the first.
2. No week holds more words than the editor entered for it.
3. A first reading never starts before the manuscript is ready.
4. The weeks that an author asked for are left whole between the readings. Their number can go up,
   and never down.
5. One author's booking, delay, cancellation or restore never moves another's dates. Nor does entering
   a week or filling a run. Only the editor's time off moves several books at once.
6. No author is shown or mailed another's name, address, title, note or booking. Of the calendar,
   they only learn how much room each week has left, and how time off has moved their own books.
7. A preview changes nothing. A book keeps its dates until its author or the editor accepts new ones,
   and then gets just the ones that were shown, or else keeps the old ones.
8. Nothing new is put in a week that has begun, and an author can't move a reading that has begun.
   A restore only puts words back in such a week if it began before the cancellation.
9. A rewritten draft's length never changes the first reading, or anyone else's dates.
10. Time off never changes a week that's over, and never has a word read sooner than it was booked
    for. A book keeps its ready week, rewrite, lengths and share.
11. Time off changes the weeks and all the books together, just as previewed, or changes nothing.
12. While a book is canceled, it holds no words and its dates can't be changed.
13. A restored book has just the words in each week that it had when it was canceled.
14. An author never undoes the editor's cancellation.
15. After time off, no week of its run is blank, and none has more room than she gave it before.
16. A change of length alone never changes a week that's over, puts nothing new in this week, and
    moves nobody else.

### Who may do what
| | A visitor | An author | The editor |
|-|-|-|-|
| Join without an invitation | no | no | no |
| Accept an invitation, and sign in | yes | yes | yes |
| See the room that's left, preview dates, and book in their own name | no | yes | yes |
| See, move or cancel a book | no | their own | any |
| Restore a canceled book | no | their own, unless its latest cancellation was the editor's | any |
| Enter her weeks, and set the second reading's share | no | no | yes |
| Preview or take time off | no | no | yes |
| See the whole calendar and authors' addresses, and invite or disable people | no | no | yes |

## Other rules that a user would notice
- There's one calendar. Every account that has the editor's role shares it.
- Everyone is invited by an editor, and the sign-in page tells a newcomer so. Those who once joined
  by themselves keep their accounts and books.
- A week runs from Monday to Sunday, and begins at midnight UTC.
- The editor can enter this week and the next 104. A week that she hasn't entered has no room.
- A manuscript has 1,000 to 500,000 words, a rewrite takes 1 to 52 weeks, and a week holds up to
  500,000 words.
- "Ready" means by the Monday of that week, so a reading can start in it, and the earliest week that
  can be chosen is next week.
- The second reading counts as a share of the book's words, rounded up. The editor sets that share,
  from 10% to 90%, and it starts at 50%. It's shorter in words, so in a busy season it can still take
  more weeks than the first.
- The protected gap is the weeks that were asked for. If the editor is busy it comes out longer, and
  a move, hers included, can take back those spare weeks.
- Authors see exactly how much room is left, though a change in it can give away another book's
  length and dates.
- A reading takes all the spare room of each week in turn. It skips a full week, and can share a
  week with other books.
- A book is only booked, or moved, if both of its readings fit. It's given the earliest dates that
  do. Any spare room in the next 104 weeks can be booked, but none in this one.
- A move can give a later ready week, a longer rewrite or a new length. A reading that still suits
  stays as it is, and neither ever starts sooner. To go sooner, an author cancels and books again.
  A first reading that still suits stays even if laying it out afresh would make room for the second.
- An author can change the ready week and the manuscript's length until the first reading begins, and
  lengthen the rewrite until the second does. The editor can change that length until the first
  reading is over, and the ready week or the rewrite at any time. After a reading has begun, a
  later ready week, or a rewrite so long that the second has to start later, books it again in full.
- Otherwise, when she changes the length of a reading that's under way, its weeks that are over stay
  as they are. This week keeps its words, or as many as are still needed, and any others take the
  earliest room from next week on, the book's own included. It's refused if the weeks that are over
  already hold as many words as the reading would have, and the refusal says how many they hold.
- Once the first reading's last week is over, a new length is the rewritten draft's, from 1,000 to
  500,000 words. The author can enter it until the second reading begins, and the editor until that's
  over. It's previewed, laid out, listed and mailed as any move is.
- A rewritten length can be entered again, or with a longer rewrite, and a longer rewrite afterward
  keeps it. It's refused if the second reading would have as many words as the first, and the refusal
  gives the longest length that wouldn't.
- Where the two lengths differ, the preview, the book's page and its card in Your books show both.
  The editor's Books lists the manuscript's.
- If the editor gives a later ready week, the pages never came, even for a finished book. The length
  in that move is the manuscript's, and any rewritten one is dropped. So her length field goes back to
  the manuscript's, unless she has typed another.
- A book can be canceled until its second reading is over. It stays on record, but holds no words in
  any week, past ones included.
- Only its author can change a book's title or note.
- A new title or name is refused as blank if it has nothing but spaces and invisible characters, such
  as direction marks, soft hyphens and controls. One that's already saved stays, and its book can
  still be moved, canceled, restored or given a new note.
- An author is mailed a link when the editor moves, cancels or restores their book, unless they're
  disabled.
- When someone who isn't an editor books, moves, cancels or restores a book, each editor who can sign
  in is mailed. That leaves out one who is disabled or hasn't accepted her invitation, and one who is
  disabled or made an author while the mail waits. It says which of the four happened and links to
  the book, with no name, title or note. A preview, a refusal or a renaming sends nothing.
- Trouble with the mail never stops a booking, a move, a cancellation or a restore.
- Editors see the author's email address beside the name, on a book's page and in Books.
- The editor's "Coming in" lists the next five deliveries, this week's included, soonest first. It
  counts both a book's manuscript and its new draft. Ties go to the book whose first reading starts
  sooner.
- A week that the fill or Time off shows, chosen or only suggested, never changes by itself. If it's
  over when she submits, that's refused as any past week is.
- If a first reading begins while its author is previewing a move, the ready week and the length on
  their screen go back to what's booked.
- Disabling an author doesn't cancel their books.
- A book keeps the second reading's share that it was booked with, even when it's moved.
- The calendar file that a book's page offers is a copy, and doesn't follow a later move.
- The editor can book in her own name, as for a client who doesn't use the app.
- A book's page lists its latest 50 changes.
- While someone can enter a rewritten length, the book's page tells them so, and links to the field.
- Every timeline shows the weeks within a reading in which none of it is read as a pause, whether
  they're off, blank or full of other books. The calendar file still has one entry for each reading.

### Restoring
- A canceled book's page has "Restore this booking" for whoever may use it, and otherwise says why
  not. One press brings back its dates, ready week, rewrite, lengths, share, title and note. It can
  then be canceled and restored again, and in time off it keeps its place in the order of booking.
- It's too late once the last week of its second reading is over, or once a week in which it had
  words has begun since its latest cancellation.
- Each of its weeks, past ones included, has to have room for the words that it had. If one doesn't,
  the button is still shown, since room can come back, and the refusal names the first such week.
- A press on an old screen is refused if the book's dates are no longer the ones that it shows.
- The history keeps the cancellation, and gains a line that says who restored the book.
- A cancellation is the editor's if the history says so. So one of her own book counts as its
  author's, even if she's later made an author.

### Time off
- From Your weeks, an editor gives a first and a last week, from this week to 104 ahead, and the most
  words that she can read in each, from 0 (the default) to 500,000. Each week of that run with more
  entered is lowered to it. Lower weeks stay, and each blank one is closed at 0, whatever her figure.
  She can raise a closed week like any other, but a fill of only blank weeks leaves it alone.
- Weeks before the run never change. From its first week on, each week in turn is filled, up to its
  capacity, with the words still to be placed that were booked for it or an earlier week. What doesn't
  fit is carried to the next, so a book with no words in the run can slide too.
- Words booked for the earliest week go first. Ties go to the reading that was to start sooner, and
  then to the book that was booked first. Canceled books take no part.
- A second reading waits until its first has ended and the weeks asked for the rewrite have passed.
  Other words pass it meanwhile. Weeks to spare in a gap aren't protected.
- If any words find no room by 104 weeks ahead, it's all refused. The refusal names those books and
  their authors, and tells her to enter more weeks.
- The preview shows the weeks to be lowered and those to be closed, and is offered if there's one of
  either. For each book whose words move, even within the same dates, it shows the title, the author,
  both readings' old and new dates, and how much later it's done. It says so if no book moves, and
  warns that raising the weeks again moves nobody back.
- One press accepts it all. If the weeks to be lowered or closed, or any moved book's old or new plan,
  would now differ, nothing changes and she's shown a new preview. A new title or name doesn't stop
  her.
- Each moved book's history says "Moved for the editor's time off". Its author is mailed as for any
  move by the editor, so once for each book, and not if they took the time off themselves.
- What an author may change follows from the new dates. So if all of a reading slides out of this
  week, it counts as not having begun.
- Entering a week, or filling a run, is refused if it has more words booked, and the refusal points to
  time off.
- Once a week's figure or its booked words change, its field shows the saved figure, and drops what was
  refused there and the refusal. A figure that she hasn't sent yet stays. A fill's refusal goes when
  she takes time off on the same screen.

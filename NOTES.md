# Notes

## Open questions
There are none.

## Rules that always hold
1. Each reading accounts for all its words. The second has its whole share of the latest length, and
   fewer words than the first.
2. No week holds more words than the editor entered for it.
3. A first reading never starts before the manuscript is ready.
4. The weeks that an author asked for are left whole between the readings. Their number can go up,
   and never down.
5. Booking, delaying, resizing, canceling or restoring one book never moves another. Nor does entering
   a week or filling a run. Only the editor's time off moves several books at once.
6. No author is shown or mailed another's name, address, title, note or booking. Of the calendar,
   they only learn how much room each week has left, and how time off has moved their own books.
7. A preview changes nothing, and a book keeps its dates until its author or the editor accepts new
   ones. Accepting a booking, a move or time off saves all that was shown and no more, or else nothing.
8. Nothing new is put in a week that has begun, and an author can't move a reading that has begun.
   A restore only puts words back in such a week if it began before the cancellation.
9. Neither time off nor a change of length alone ever changes a week that's over.
10. A rewritten draft's length never changes the first reading.
11. Time off never has a word read sooner than it was booked for, and each book keeps its ready week,
    rewrite, lengths and share. It leaves no week of its run blank, or with more room than before.
12. A canceled book stays on record, but its dates can't be changed, and it holds no words in any week,
    past ones included. If it's restored, it has just the words in each week that it had.
13. An author never undoes the editor's cancellation.

### Who may do what
| | A visitor | An author | The editor |
|-|-|-|-|
| Join without an invitation | no | no | no |
| Accept an invitation, and sign in | yes | yes | yes |
| See the room that's left, preview dates, and book in their own name | no | yes | yes |
| See, move or cancel a book | no | their own | any |
| Change a book's title or note | no | their own | her own |
| Restore a canceled book | no | their own, unless its latest cancellation was the editor's | any |
| Enter her weeks, and set the second reading's share | no | no | yes |
| Preview or take time off | no | no | yes |
| See the whole calendar and authors' addresses, and invite or disable people | no | no | yes |

## Other rules that a user would notice

### Booking
- "Ready" means by the Monday of that week, so a reading can start in it, and the earliest week that
  can be chosen is next week.
- A reading takes all the spare room of each week in turn. It skips a full week, and can share a
  week with other books.
- The second reading's words are rounded up. It's the shorter in words, but in a busy season it can
  take more weeks than the first.
- A book keeps the share that it was booked with, whatever the editor sets later.
- If the editor is busy, the gap comes out longer than was asked for. Those spare weeks aren't
  protected, so a move or time off can take them back.
- A new title or name is refused as blank if it has nothing but spaces and invisible characters, such
  as direction marks, soft hyphens and controls. One that's already saved stays, and its book can
  still be moved, canceled, restored or given a new note.

### Moving
- A move can give a later ready week, a longer rewrite or a new length, and is only made if both
  readings fit. A reading that still suits stays as it is, even if laying the first out afresh would
  make room for the second. Any other gets the earliest dates that start no sooner than its old ones.
- An author can change the ready week and the manuscript's length until the first reading begins, and
  lengthen the rewrite until the second does. The editor can change that length until the first
  reading is over, and the ready week or the rewrite at any time.
- After a reading has begun, a later ready week, or a rewrite so long that the second has to start
  later, books it again in full.
- Otherwise, a reading that's under way carries on with its new length. This week keeps its words, or
  as many as are still needed, and any others take the earliest room from next week on, the book's own
  included. It's refused if the weeks that are over already hold as many words as the reading would
  have, and the refusal says how many they hold.
- Once the first reading's last week is over, a new length is the rewritten draft's. The author can
  enter it until the second reading begins, and the editor until that's over. It's previewed, laid
  out, listed and mailed as any move is.
- A rewritten length can be entered again, or with a longer rewrite, and a longer rewrite afterward
  keeps it. If it's too long for the second reading to be the shorter, the refusal gives the longest
  length that isn't.
- If the editor gives a later ready week, the pages never came, even for a finished book. The length
  in that move is the manuscript's, and any rewritten one is dropped. So her length field goes back to
  the manuscript's, unless she has typed another.

### Canceling and restoring
- A book can be canceled until its second reading is over.
- A canceled book's page has "Restore this booking" for whoever may use it, and otherwise says why
  not. One press brings back its dates, ready week, rewrite, lengths, share, title and note. It can
  then be canceled and restored again, and in time off it keeps its place in the order of booking.
- It's too late to restore a book once the last week of its second reading is over, or once a week in
  which it had words has begun since its latest cancellation.
- Each of its weeks, past ones included, has to have room for the words that it had. If one doesn't,
  the button is still shown, since room can come back, and the refusal names the first such week.
- A press on an old screen is refused if the book's dates are no longer the ones that it shows.
- The history keeps the cancellation, and gains a line that says who restored the book.
- A cancellation is the editor's if the history says so. So one of her own book counts as its
  author's, even if she's later made an author.

### Time off
- Entering a week, or filling a run, is refused if it has more words booked, and the refusal points to
  time off.
- A run can be any of the weeks that the editor can enter, and her figure is 0 unless she gives
  another. Each week of the run with more entered is lowered to it. Lower weeks stay, and each blank
  one is closed at 0, whatever her figure. She can raise a closed week like any other, but a fill of
  only blank weeks leaves it alone.
- Weeks before the run never change. From its first week on, each week in turn is filled, up to its
  capacity, with the words still to be placed that were booked for it or an earlier week. What doesn't
  fit is carried to the next, so a book with no words in the run can slide too.
- Words booked for the earliest week go first. Ties go to the reading that was to start sooner, and
  then to the book that was booked first.
- A second reading waits until its first has ended and the weeks asked for the rewrite have passed.
  Other words pass it meanwhile.
- If any words find no room by 104 weeks ahead, it's all refused. The refusal names those books and
  their authors, and tells her to enter more weeks.
- The preview shows the weeks to be lowered and those to be closed, and is offered if there's one of
  either. For each book whose words move, even within the same dates, it shows the title, the author,
  both readings' old and new dates, and how much later it's done. It says so if no book moves, and
  warns that raising the weeks again moves nobody back.
- If the weeks to be lowered or closed, or any moved book's old or new plan, would differ by the time
  that she accepts, she's shown a new preview. A new title or name doesn't stop her.
- Each moved book's history says "Moved for the editor's time off".
- What an author may change follows from the new dates. So if all of a reading slides out of this
  week, it counts as not having begun.

### Accounts and mail
- The sign-in page tells a newcomer to ask the editor for an invitation.
- Disabling an author doesn't cancel their books.
- An author is mailed a link, once for each book, when the editor moves, cancels or restores it, or
  her time off moves it. They aren't mailed if they're disabled, or if they did it themselves.
- When someone who isn't an editor books, moves, cancels or restores a book, each editor who can sign
  in is mailed. That leaves out one who is disabled or hasn't accepted her invitation, and one who is
  disabled or made an author while the mail waits. It says which of the four happened and links to
  the book, with no name, title or note. A preview, a refusal or a renaming sends nothing.
- Trouble with the mail never stops a booking, a move, a cancellation or a restore.

### On the screens
- Editors see the author's email address beside the name, on a book's page and in Books.
- Where a book's two lengths differ, the preview, the book's page and its card in Your books show
  both. The editor's Books lists the manuscript's.
- While someone can enter a rewritten length, the book's page tells them so, and links to the field.
- A book's page lists its latest 50 changes.
- Every timeline shows the weeks within a reading in which none of it is read as a pause, whether
  they're off, blank or full of other books.
- The calendar file that a book's page offers has one entry for each reading, even one that pauses.
  It's a copy, and doesn't follow a later move.
- The editor's "Coming in" lists the next five deliveries, this week's included, soonest first. It
  counts both a book's manuscript and its new draft. Ties go to the book whose first reading starts
  sooner.
- A week that the fill or Time off shows, chosen or only suggested, never changes by itself. If it's
  over when she submits, that's refused as any past week is.
- If a first reading begins while its author is previewing a move, the ready week and the length on
  their screen go back to what's booked.
- Once a week's figure or its booked words change, its field shows the saved figure, and drops what was
  refused there and the refusal. A figure that she hasn't sent yet stays. A fill's refusal goes when
  she takes time off on the same screen.

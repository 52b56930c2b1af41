# Notes

## Open questions
The brief leaves these open. Each has the answer that the app gives today. Decide the first four
before the app is opened to the public, since each can hurt someone.

- **Should a stranger be able to book without limit?** Today anyone can join and book at once, with
  no approval. Ten bookings can take two years of 30,000-word weeks, and the editor has to cancel
  them one at a time. Canceled books are kept for good, so one account that books and cancels can
  fill a 512 MB server in under two minutes. The alternatives are to invite every author (one line,
  in share/joining.stet), to limit each author's books, or to have her approve them.
- **Which gap is "never shortened"?** The weeks that the author asked for. If the editor is busy,
  the gap comes out longer, and a move can take back those extra weeks. The editor's move does so
  without the author's consent, as from 7 weeks to 4 for someone who asked for 3. The alternative is
  to protect the gap that was booked, which would push the second reading later.
- **May an author see exactly how much room is left?** Today they do, to the word, and it updates as
  they watch. By comparing it before and after, they can work out another book's length and dates,
  but not its title or author. The alternative is to show only their own dates, though repeated
  previews would still tell them much of it.
- **What if the editor can't work a week that's booked?** The app never moves anyone to make room.
  She moves or cancels those books one at a time, and can then lower the week. A move can't skip just
  that week: she has to make the delivery later or the rewrite longer, and neither can be undone. A
  reading that's half done is then booked again in full. The alternative is to move only the words
  that are left.
- **What if the rewrite changes the book's length?** Only the editor can enter that, and it books the
  first reading again, though she has done it. She can do that to a finished book too. The
  alternative is a separate length for the second reading.
- **How does the editor hear of a change?** She isn't mailed, and her calendar lists only the latest
  five, so she can miss a delay or a cancellation. The alternative is a mail, or a full list.
- **How does she tell whose a book is?** Only by its author's name, which they choose and can change.
  Two people can have the same one, and one can be "the editor". The alternative is to show her the
  author's address beside each book.
- **How much shorter is the second reading?** It counts as a share of the manuscript's words,
  rounded up. The editor sets that share, from 10% to 90%, and it starts at 50%. It's shorter in
  words, so in a busy season it can still take more weeks than the first.
- **Can a reading start in the week that the manuscript is ready?** Yes. "Ready" means by the Monday
  of that week, so the earliest week that can be chosen is next week.

## Rules that always hold
1. Each reading accounts for all its words, and the second has fewer than the first.
2. No week holds more words than the editor entered for it.
3. A first reading never starts before the manuscript is ready.
4. The weeks that an author asked for are left whole between the readings. Their number can go up,
   and never down.
5. One author's booking, delay or cancellation never moves another's dates. Nor does a change to the
   editor's weeks.
6. Authors never see each other's names, addresses, titles, notes or bookings. Of the calendar, they
   only learn how much room each week has left.
7. A preview changes nothing. A book keeps its dates until its author or the editor accepts new ones,
   and then gets just the ones that were shown, or else keeps the old ones.
8. Nothing new is put in a week that has begun, and an author can't move a reading that has begun.

### Who may do what
| | A visitor | An author | The editor |
|-|-|-|-|
| Join and sign in | yes | yes | yes |
| See the room that's left, preview dates, and book in their own name | no | yes | yes |
| See, move or cancel a book | no | their own | any |
| Enter her weeks, and set the second reading's share | no | no | yes |
| See the whole calendar, and invite or disable people | no | no | yes |

## Other rules that a user would notice
- There's one calendar. Every account that has the editor's role shares it.
- A week runs from Monday to Sunday, and begins at midnight UTC.
- The editor can enter this week and the next 104. A week that she hasn't entered has no room.
- A manuscript has 1,000 to 500,000 words, a rewrite takes 1 to 52 weeks, and a week holds up to
  500,000 words.
- A reading takes all the spare room of each week in turn. It skips a full week, and can share a
  week with other books.
- A book is only booked, or moved, if both of its readings fit. It's given the earliest dates that
  do. Any spare room in the next 104 weeks can be booked, but none in this one.
- A move can give a later ready week, a longer rewrite or a new length. A reading that still suits
  stays as it is, and neither ever starts sooner. To go sooner, an author cancels and books again.
  A first reading that still suits stays even if laying it out afresh would make room for the second.
- An author can change the ready week and the length until the first reading begins, and lengthen
  the rewrite until the second does. The editor can do both later too, since she knows whether the
  pages arrived. A reading that she moves then is planned again in full.
- A book can be canceled until its second reading is over. It stays on record, but holds no words in
  any week, past ones included. That can't be undone.
- Only its author can change a book's title or note.
- An author is mailed a link when the editor moves or cancels their book, unless they're disabled.
- The editor's "Coming in" lists the next five deliveries.
- If a first reading begins while its author is previewing a move, the ready week and the length on
  their screen go back to what's booked.
- Disabling an author doesn't cancel their books.
- A book keeps the second reading's share that it was booked with, even when it's moved.
- The calendar file that a book's page offers is a copy, and doesn't follow a later move.
- The editor can book in her own name, as for a client who doesn't use the app.
- A book's page lists its latest 50 changes.

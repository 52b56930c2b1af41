// The figures and short lists around the editor's calendar.
import ../../share/plan { Reading }
import ../../share/weeks { Week }
import ../../src/books { Book }
import ../../src/calendar { Desk }
import ./wording

pub view Figures(desk: Desk) {
  live now = desk.this_week
  live waiting = desk.books.count(book => book.stage is :waiting)

  <dl class="stats">
    <div>
      <dt>"To read this week"</dt>
      <dd>{(@now.first + @now.second).with_commas()}</dd>
      <dd>"of {wording.words(@now.capacity)}"</dd>
    </div>
    <div>
      <dt>"Books under way"</dt>
      <dd>{desk.books.size - @waiting}</dd>
      <dd>"and {@waiting} to come"</dd>
    </div>
    <div>
      <dt>"Next week with room"</dt>
      <dd>
        if desk.next_opening is some(week) { {wording.full_date(week)} } else { "None" }
      </dd>
    </div>
    <div>
      <dt>"Spare words"</dt>
      <dd>{desk.spare_soon.with_commas()}</dd>
      <dd>"in the next 12 weeks"</dd>
    </div>
  </dl>
}

pub view OnTheDesk(desk: Desk) {
  live week = desk.this_week.week
  live reading_now = desk.books.filter(book => book.plan.words_in(@week) > 0)

  <section id="on-the-desk">
    <h2>"On your desk"</h2>
    if @reading_now.is_empty() { <p class="muted">"There's nothing to read this week."</p> }
    <ul class="list">
      for book in @reading_now {
        reading = if book.stage is :first_reading { book.plan.first } else { book.plan.second }
        <li>
          <div>
            <a href="/books/{book.id}">{book.details.title}</a>
            <small>"{book.stage.label}, {progress(reading, @week)}"</small>
          </div>
          <span class="number">{wording.words(reading.words_in(@week))}</span>
        </li>
      }
    </ul>
  </section>
}

fn progress(reading: Reading, week: Week) -> Text {
  if week == reading.end() { return "notes due on Sunday" }
  "{reading.read_by(week) * 100 / reading.total()}% done by Sunday"
}

// A manuscript or a new draft that's due on the Monday of `week`.
data Delivery { id: Text, title: Text, what: Text, week: Week }

pub view ComingIn(desk: Desk) {
  // The sort is stable, so ties keep the desk's order, which is by when a first reading starts.
  live due = desk.books.flat_map(deliveries_due).sorted_by(delivery => delivery.week)

  <section id="coming-in">
    <h2>"Coming in"</h2>
    if @due.is_empty() { <p class="muted">"No manuscripts or drafts are due."</p> }
    <ul class="list">
      for delivery in @due[..min(5, @due.size)] key (delivery.id, delivery.week) {
        <li>
          <div>
            <a href="/books/{delivery.id}">{delivery.title}</a><small>{delivery.what}</small>
          </div>
          <span class="number">{wording.full_date(delivery.week)}</span>
        </li>
      }
    </ul>
  </section>
}

fn deliveries_due(book: Book) -> List<Delivery> {
  (id, title, plan) = (book.id, book.details.title, book.plan)
  [
    Delivery { id, title, what: "Manuscript from {book.author}", week: plan.request.ready },
    Delivery { id, title, what: "New draft from {book.author}", week: plan.second.start },
  ].filter(delivery => delivery.week >= book.this_week)
}

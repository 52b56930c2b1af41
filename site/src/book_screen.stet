// One book, for its author or the editor.
import icons { Icon }
import ../../share/stage { Stage }
import ../../src/account
import ../../src/books { Book }
import ../../src/calendar
import ../../src/history
import ./book_actions { BookMenu, RestoreButton }
import ./changes { BookHistory }
import ./layout { Shell }
import ./phases { Phases }
import ./timeline { Span }
import ./wording

view BookScreen(id: Text) at "/books/{id}" in Shell {
  live me = await Server.account.me()
  live book = await Server.books.one(id)
  live changes = await Server.history.of_book(id)
  live restoring = await Server.books.restore_offer(id)

  <title>{@book.details.title}</title>
  <main class="flow">
    <header>
      <hgroup>
        <h1>{@book.details.title}</h1>
        <p>
          // A name can hold direction marks, which mustn't reorder the address.
          "by " <bdi>{@book.author}</bdi>
          if @me.is_editor { <AuthorEmail book_id={id}/> }
          " · {wording.length(@book.plan)}"
        </p>
      </hgroup>
      <MoveLink book={@book}/>
      <BookMenu book={@book}/>
    </header>
    <div class="card stack" class.canceled={@book.stage is :canceled}>
      <NextStep book={@book}/>
      if @restoring is :offered { <RestoreButton book={@book}/> }
      if @restoring is :refused(reason) { <p class="restore muted">{reason}</p> }
      if @book.allowed.has(:resize_draft) {
        <p class="muted">
          "Has the rewrite changed the book's length? You can "
          <a href="/books/{id}/move">"enter the rewritten length"</a> "."
        </p>
      }
      <BookTimeline book={@book}/>
      <Phases plan={@book.plan}/>
    </div>
    <div class="columns">
      <BookHistory changes={@changes}/>
      <section>
        <h2>"Note to the editor"</h2>
        if @book.details.note.is_blank() {
          <p class="muted">"There's no note."</p>
        } else {
          <p class="note">{@book.details.note}</p>
        }
      </section>
    </div>
  </main>
}

view AuthorEmail(book_id: Text) {
  live email = Server.calendar.author_email(book_id)

  if @email is some(email) { " (" <a href="mailto:{email}">{email}</a> ")" }
}

pub view MoveLink(book: Book) {
  if book.allowed.has(:extend_rewrite) {
    <a
      class="button"
      href="/books/{book.id}/move"
      aria-label="Preview later dates for {book.details.title}"
    >
      <Icon name={icons.calendar_clock}/>
      "Preview later dates"
    </a>
  }
}

pub view NextStep(book: Book) {
  <p class="next-step"><StageBadge stage={book.stage}/><span>{next_step(book)}</span></p>
}

fn next_step(book: Book) -> Text {
  plan = book.plan
  match book.stage {
    :waiting if book.this_week < plan.request.ready =>
      "The manuscript is due on Monday, {wording.full_date(plan.request.ready)}."
    :waiting => "The first reading starts on Monday, {wording.full_date(plan.first.start)}."
    :first_reading => "The first notes are due by {wording.end_date(plan.first.end())}."
    :rewriting => "The new draft is due on Monday, {wording.full_date(plan.second.start)}."
    :second_reading => "The final notes are due by {wording.last_day(plan)}."
    :finished => "The second reading ended on {wording.last_day(plan)}."
    :canceled => "These dates are no longer held."
  }
}

pub view StageBadge(stage: Stage) {
  <span class="badge stage-{stage.name}">{stage.label}</span>
}

// It begins with this week if the book is still to come, so that the wait can be seen.
pub view BookTimeline(book: Book) {
  live from = if book.stage is :waiting { book.this_week } else { book.plan.first.start }
  live span = Span {
    from: min(@from, book.plan.request.ready),
    through: book.plan.second.end() + 1,
  }

  <div>
    <timeline.Months span={@span}/>
    <timeline.Track plan={book.plan} span={@span} this_week={book.this_week}/>
    <timeline.ThisWeek span={@span} this_week={book.this_week}/>
  </div>
}

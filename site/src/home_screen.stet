// The first screen, which has an author's own books. The editor is sent on to her calendar.
import icons { Icon }
import router
import ../../src/account
import ../../src/books { Book }
import ./book_screen { BookTimeline, MoveLink, NextStep }
import ./layout { Shell }
import ./wording

view HomeScreen() at "/" in Shell {
  live me = await Server.account.me()
  live books = await Server.books.mine()

  task to_calendar {
    run while @me.is_editor

    router.replace("/calendar")
  }

  if not @me.is_editor { <OwnBooks books={@books}/> }
}

view OwnBooks(books: List<Book>) {
  live current = books.filter(book => not book.stage.is_over())
  live past = books.filter(book => book.stage.is_over())

  <title>"Your books"</title>
  <main class="flow">
    <header>
      <h1>"Your books"</h1>
      <a class="button primary" href="/plan"><Icon name={icons.plus}/>"Plan a book"</a>
    </header>
    if @current.is_empty() {
      <div class="empty">
        <Icon name={icons.feather}/>
        <h2>"Nothing is booked"</h2>
        <p>
          "Say how long your manuscript is and when it'll be ready, and see dates for both readings straight away."
        </p>
      </div>
    }
    for book in @current { <BookCard book={book}/> }
    if not @past.is_empty() {
      <h2>"Earlier books"</h2>
      <ul class="list">
        for book in @past {
          <li>
            <div>
              <a href="/books/{book.id}">{book.details.title}</a>
              <small>{wording.dates(book.plan.first.start, book.plan.second.end())}</small>
            </div>
            <book_screen.StageBadge stage={book.stage}/>
          </li>
        }
      </ul>
    }
  </main>
}

view BookCard(book: Book) {
  <article class="card stack">
    <header>
      <hgroup>
        <h2><a href="/books/{book.id}">{book.details.title}</a></h2>
        <p>{wording.length(book.plan)}</p>
      </hgroup>
      <MoveLink book={book}/>
    </header>
    <NextStep book={book}/>
    <BookTimeline book={book}/>
    <dl class="key-dates">
      <div class="first">
        <dt>"First reading"</dt><dd>{wording.reading_dates(book.plan.first)}</dd>
      </div>
      <div class="rewrite"><dt>"Your rewrite"</dt><dd>{wording.rewrite_dates(book.plan)}</dd></div>
      <div class="second">
        <dt>"Second reading"</dt><dd>{wording.reading_dates(book.plan.second)}</dd>
      </div>
    </dl>
  </article>
}

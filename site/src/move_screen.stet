// Where a later delivery is tried out beside the dates that a book has, before those are given up.
import calls
import router
import widgets/toasts
import ../../share/plan { Length, Plan, Reading, Request, RewriteWeeks }
import ../../share/weeks { Week }
import ../../src/books { Book }
import ../../src/moves { Move }
import ./book_screen
import ./layout { Field, Shell }
import ./phases { Phases }
import ./timeline { Span }
import ./week_options { WeekOptions }
import ./wording

view MoveScreen(id: Text) at "/books/{id}/move" in Shell {
  live book = await Server.books.one(id)

  <title>"Later dates for {@book.details.title}"</title>
  <main class="flow">
    <hgroup>
      <h1>"Later dates for " <a href="/books/{id}">{@book.details.title}</a></h1>
      <p>"This is only a preview. The book keeps its dates until you give them up."</p>
    </hgroup>
    if @book.allowed.has(:extend_rewrite) {
      <MovePlanner key={@book.plan.latest_request()} book={@book}/>
    } else if @book.stage.is_over() {
      <p class="empty">"This book has no readings left to move."</p>
    } else {
      <p class="empty">"The second reading has begun, so only the editor can move it."</p>
    }
  </main>
}

view MovePlanner(book: Book) {
  live current = book.plan.latest_request()
  live is_week_locked = not book.allowed.has(:change_manuscript)
  live is_length_locked = @is_week_locked and not book.allowed.has(:resize_draft)
  var ready: Week = book.plan.request.ready
  var rewrite_weeks: RewriteWeeks? = book.plan.request.rewrite_weeks
  var words: Length? = book.plan.latest_request().words
  live is_late = @ready != @current.ready

  // The screen may be open as a week begins. A field that's then locked goes back to what's booked.
  task undo_locked_week {
    run while @is_week_locked

    @ready = @current.ready
  }

  task undo_locked_length {
    run while @is_length_locked

    @words = @current.words
  }

  // A later week drops the rewritten length, so the field doesn't pass it off as the manuscript's.
  task swap_booked_lengths {
    restart on @is_late

    (manuscript, latest) = (book.plan.request.words, @current.words)
    if @is_late and @words == latest { @words = manuscript }
    if not @is_late and @words == manuscript { @words = latest }
  }

  <div class="with-sidebar">
    <div class="card stack">
      <h2>"What has changed?"</h2>
      <label>
        "Ready by Monday"
        <select value={edit @ready} disabled={@is_week_locked}>
          <WeekOptions
            chosen={@ready}
            soonest={max(@current.ready, book.this_week) + 1}
            this_week={book.this_week}
            booked={@current.ready}
          />
        </select>
      </label>
      <Field
        label="Weeks to rewrite"
        type="number"
        min={@current.rewrite_weeks}
        max="52"
        value={edit @rewrite_weeks}
      />
      <Field
        label="Length in words"
        inputmode="numeric"
        disabled={@is_length_locked}
        value={edit @words}
      />
      <small class="muted">
        if @is_late and book.this_week > book.plan.first.end() {
          "A later week means that the pages never came, so this length is the manuscript's, and the first reading is booked again. "
        } else if book.allowed.has(:resize_draft) {
          "The first reading is over, so it stays as it is, and this length is the rewritten draft's. "
        } else if @is_week_locked {
          "The first reading has begun, so it stays as it is. "
        }
        "Nobody else's dates will move."
      </small>
    </div>
    if @words is some(words) and @rewrite_weeks is some(rewrite_weeks) {
      request = Request { words, ready: @ready, rewrite_weeks }
      if request == @current {
        <Unmoved book={book}>
          <p class="muted">
            if book.allowed.has(:resize_draft) {
              "Enter a new length or a longer rewrite, and the new dates appear here."
            } else {
              "Choose a later week or a longer rewrite, and the new dates appear here."
            }
          </p>
        </Unmoved>
      } else {
        <Preview book={book} request={request}/>
      }
    } else {
      <Unmoved book={book}>
        <p class="alert warning">
          "Enter 1 to 52 weeks to rewrite, and a length of 1,000 to 500,000 words."
        </p>
      </Unmoved>
    }
  </div>
}

view Unmoved(book: Book, children: view()) {
  <div class="card stack">
    <h2>"The dates as they stand"</h2>
    children()
    <book_screen.BookTimeline book={book}/>
    <Phases plan={book.plan}/>
  </div>
}

view Preview(book: Book, request: Request) {
  live latest = Server.moves.preview(book.id, request)
  live offer = calls.keep_previous(@latest)

  match @offer.value {
    some(:dates(move)) => {
      <div class="card stack" aria-busy={@offer.is_stale}>
        <h2 role="status">{headline(move)}</h2>
        if move.to.rewritten_words is not none { <p>{wording.length(move.to)}</p> }
        <Comparison move={move}/>
        <Phases plan={move.to} was={move.from}/>
        <Decision
          key={move.to.latest_request()}
          id={book.id}
          move={move}
          is_stale={@offer.is_stale}
        />
      </div>
    }
    some(:refused(reason)) => {
      <Unmoved book={book}>
        <p class="alert warning" role="status">"{reason} The book keeps these dates."</p>
      </Unmoved>
    }
    none => <Unmoved book={book}><p class="muted">"Finding the new dates…"</p></Unmoved>
  }
}

fn headline(move: Move) -> Text {
  if move.to.first == move.from.first and move.to.second == move.from.second {
    return "Both readings stay where they are"
  }

  later = move.to.second.end() - move.from.second.end()
  if later == 0 { return "Still done by {wording.last_day(move.to)}" }
  "Done by {wording.last_day(move.to)}, {wording.shift(later)}"
}

view Comparison(move: Move) {
  live span = Span {
    from: move.from.request.ready,
    through: max(move.from.second.end(), move.to.second.end()) + 1,
  }

  <div class="comparison">
    <span></span>
    <timeline.Months span={@span}/>
    <span class="muted">"Booked"</span>
    <div class="booked"><timeline.Track plan={move.from} span={@span}/></div>
    <strong>"Preview"</strong>
    <div class="preview"><timeline.Track plan={move.to} span={@span}/></div>
  </div>
}

// If someone else's booking changes the preview while it's on the screen, the next press is
// stopped.
view Decision(id: Text, move: Move, is_stale: Bool) {
  live decision = calls.deciding_on(move)

  <form
    class="decision"
    on.submit={
      await Server.moves.accept(id, @decision.seen)
      toasts.show("The new dates are booked.", kind: :success)
      router.push("/books/{id}")
    }
  >
    <footer>
      <small class="muted">"Any weeks that you give up can be booked by others at once."</small>
      <button type="button" on.click={router.push("/books/{id}")}>"Keep the booked dates"</button>
      <button class="primary" disabled={is_stale}>"Take the new dates"</button>
    </footer>
  </form>
}

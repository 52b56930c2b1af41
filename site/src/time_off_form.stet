// Where the editor asks for time off, and sees what it would move before she takes it.
import calls
import fields
import time
import extra/data_table
import widgets/dialog
import widgets/toasts
import ../../share/weeks { Week, monday }
import ../../src/time_off { Label, Outcome, Run }
import ./layout { Field }
import ./phases { Was }
import ./week_options { WeekSelect }
import ./wording

pub view TimeOffForm(this_week: Week, on.take_off) {
  var asked: Run? = none

  fn ask(run: Run) { @asked = run }

  <form class="card" on.submit={ask(form)}>
    <h2>"Time off"</h2>
    <label>
      "First week off"
      <WeekSelect name="from" this_week={this_week} suggested={this_week + 1}/>
    </label>
    <label>
      "Last week off"
      <WeekSelect name="through" this_week={this_week} suggested={this_week + 1}/>
    </label>
    <Field
      label="Most words you can read in each"
      name="words"
      inputmode="numeric"
      value="0"
      required
    />
    <small class="muted">
      "Booked words slide later to make room. For this week, count what you've already read too."
    </small>
    <button>"Preview time off"</button>
  </form>
  if @asked is some(run) {
    <Preview run={run} on.take_off={await on.take_off()} on.close={@asked = none}/>
  }
}

view Preview(run: Run, on.take_off, on.close) {
  live preview = Server.time_off.preview(run)

  <dialog.Dialog class="time-off" aria-label="Preview of your time off" on.close={on.close()}>
    <div class="stack">
      <h2 tabindex="-1" autofocus>"Preview of your time off"</h2>
      match @preview {
        some(:ready(outcome, labels)) if outcome.lowered.size + outcome.closed.size > 0 => {
          if not outcome.lowered.is_empty() { <LoweredWeeks outcome={outcome}/> }
          if not outcome.closed.is_empty() { <ClosedWeeks weeks={outcome.closed}/> }
          <SlidBooks outcome={outcome} labels={labels}/>
          <Decision outcome={outcome} on.take_off={await on.take_off()} on.close={on.close()}/>
        }
        some(:ready(_, _)) => <Notice on.close={on.close()}>
          "None of those weeks is blank or has more than {wording.words(run.words)} entered, so no week is lowered and no book moves."
        </Notice>
        some(:refused(reason)) => <Notice on.close={on.close()}>{reason}</Notice>
        none => <p class="muted">"Finding the new dates…"</p>
      }
    </div>
  </dialog.Dialog>
}

view Notice(children: view(), on.close) {
  <p class="alert warning" role="status">children()</p>
  <footer><button on.click={on.close()}>"Close"</button></footer>
}

view LoweredWeeks(outcome: Outcome) {
  <h3>"{wording.weeks(outcome.lowered.size)} lowered to {wording.words(outcome.run.words)}"</h3>
  <ul class="lowered">
    for it in outcome.lowered {
      <li>
        "Week of {wording.full_date(it.week)} "
        <span class="muted">"was {it.was.with_commas()}"</span>
      </li>
    }
  </ul>
}

view ClosedWeeks(weeks: List<Week>) {
  <h3>"{weeks.size.with_noun("blank week", "blank weeks")} closed at 0 words"</h3>
  <ul class="closed">
    for week in weeks { <li>"Week of {wording.full_date(week)}"</li> }
  </ul>
}

// Each reading's column is sorted by its start, and shows its dates.
data Row {
  id: Text,
  title: Text,
  author: Text,
  first_starts: time.Date,
  first: Text,
  first_was: Text,
  second_starts: time.Date,
  second: Text,
  second_was: Text,
  later: Int,
}

Row is fields.Fields

fn rows_of(outcome: Outcome, labels: [Label]) -> List<Row> {
  List.filled_by(labels.size, at => {
    book = outcome.books[at]
    Row {
      id: book.id,
      title: labels[at].title,
      author: labels[at].author,
      first_starts: monday(book.to.first.start),
      first: wording.reading_dates(book.to.first),
      first_was: wording.reading_dates(book.from.first),
      second_starts: monday(book.to.second.start),
      second: wording.reading_dates(book.to.second),
      second_was: wording.reading_dates(book.from.second),
      later: book.to.second.end() - book.from.second.end(),
    }
  })
}

view SlidBooks(outcome: Outcome, labels: List<Label>) {
  live rows = rows_of(outcome, labels)
  live columns = [
    data_table.column("title", "Title", cell_class: "wrap"),
    data_table.column("author", "Author", cell_class: "wrap"),
    data_table.column("first_starts", "First reading"),
    data_table.column("second_starts", "Second reading"),
    data_table.column("later", "Done"),
  ]

  live table = data_table.table(@rows, row => row.id, @columns)

  if @rows.is_empty() {
    <h3>"No book moves"</h3>
  } else {
    <h3>{@rows.size.with_noun("book moves", "books move")}</h3>
    <data_table.Table table={@table} label="Books that move">
      view cell(row, field) {
        match field {
          "first_starts" => <div>
            <div>{row.first}</div><Was dates={row.first_was} now={row.first}/>
          </div>
          "second_starts" => <div>
            <div>{row.second}</div><Was dates={row.second_was} now={row.second}/>
          </div>
          "later" => if row.later == 0 { "No later" } else { {wording.shift(row.later)} }
          else => "{@table.cell_text(row, field)}"
        }
      }
    </data_table.Table>
    if @table.page_count > 1 { <data_table.Footer table={@table}/> }
  }
}

// If someone else's booking changes the preview while it's on the screen, the next press is
// stopped.
view Decision(outcome: Outcome, on.take_off, on.close) {
  live decision = calls.deciding_on(outcome)

  <form
    on.submit={
      await Server.time_off.accept(@decision.seen)
      toasts.show("Your time off is booked.", kind: :success)
      await on.take_off()
      await on.close()
    }
  >
    <p class="alert warning">"Raising these weeks again moves nobody back."</p>
    <footer>
      <button type="button" on.click={on.close()}>"Keep my weeks"</button>
      <button class="primary">"Take this time off"</button>
    </footer>
  </form>
}

// Where the editor says how many words she can read in each coming week.
import browser
import calls { Edit }
import editing { Draft }
import locale
import notices
import widgets/toasts
import ../../share/plan { Percent }
import ../../share/weeks { Week, monday }
import ../../src/capacity { Entry, WeekLoad }
import ./layout { Field, Shell }
import ./time_off_form { TimeOffForm }
import ./week_options { WeekSelect }
import ./wording

data Month { key name: Text, weeks: List<WeekLoad> }

const months_at_first = 9

view WeeksScreen() at "/weeks" in Shell {
  live coming = await Server.capacity.coming_weeks()
  live percent = await Server.capacity.second_percent()
  live months = by_month(@coming)
  var shows_all = false

  <title>"Your weeks"</title>
  <main class="flow">
    <hgroup>
      <h1>"Your weeks"</h1>
      <p>"Say how many words you can read in each week. Authors can only book what you enter."</p>
    </hgroup>
    <div class="with-sidebar">
      <div class="stack">
        if @coming.first() is some(first) {
          <FillForm this_week={first.week}/>
          <TimeOffForm this_week={first.week} on.take_off={drop_fill_refusal()}/>
        }
        <ShareForm percent={@percent}/>
      </div>
      <div class="stack months">
        for i, month in @months if @shows_all or i < months_at_first { <MonthRow month={month}/> }
        if not @shows_all {
          <button on.click={@shows_all = true}>"Show all two years"</button>
        }
      </div>
    </div>
  </main>
}

// A week belongs to the month that its Monday is in.
fn by_month(loads: [WeekLoad]) -> List<Month> {
  var grouped = Map<Text, List<WeekLoad>>()
  for load in loads {
    grouped.get_or_insert(locale.date(monday(load.week), :month_and_year), []).push(load)
  }

  grouped.map((name, weeks) => Month { name, weeks })
}

// It may have pointed to time off. A reset would also drop it, but would change the form's weeks.
fn drop_fill_refusal() {
  for notice in notices.all {
    if notice.form == "fill" { notice.choose(:dismiss) }
  }
}

view FillForm(this_week: Week) {
  // allow(unchecked-edit): It only suggests the weeks, and shows nothing that it replaces.
  <form
    id="fill"
    class="card"
    on.submit={
      filled = await Server.capacity.fill(form)
      if filled == 0 {
        toasts.show("None of those weeks was blank, so nothing changed.")
      } else {
        toasts.show("Filled {wording.weeks(filled)}.", kind: :success)
      }
    }
  >
    <h2>"Fill a run of weeks"</h2>
    <Field label="Words a week" name="words" inputmode="numeric" placeholder="30,000" required/>
    <label>
      "From the week of"
      <WeekSelect name="from" this_week={this_week} suggested={this_week}/>
    </label>
    <label>
      "Through the week of"
      <WeekSelect name="through" this_week={this_week} suggested={this_week + 25}/>
    </label>
    <label><input type="checkbox" name="only_blank" checked/> "Only weeks that are blank"</label>
    <button class="primary">"Fill these weeks"</button>
  </form>
}

view ShareForm(percent: Percent) {
  var draft = Draft.of(percent)

  <form
    class="card"
    edits={edit @draft}
    key={1}
    on.submit={
      await Server.capacity.set_second_percent(form)
      toasts.show("New bookings will use that share.", kind: :success)
    }
  >
    <h2>"The second reading"</h2>
    <Field label="Share of the words, in percent" inputmode="numeric" value={edit @draft} required/>
    <small class="muted">
      "At {percent}%, a second reading of 80,000 words takes the room of {(800 * percent).with_commas()}. Books that are already booked keep their share."
    </small>
    <button>"Save share"</button>
  </form>
}

view MonthRow(month: Month) {
  <div class="month">
    <h2>{month.name}</h2>
    <div class="tiles">
      for load in month.weeks { <WeekTile load={load}/> }
    </div>
  </div>
}

// A week is saved as soon as she leaves its field, or presses Enter.
view WeekTile(load: WeekLoad) {
  var draft = Draft.of(load.entry)
  live capacity = load.entry.words else 0
  var unsaved: Text? = none  // what she last submitted, until it's saved or the week changes
  var is_saving = false

  // A figure that's unsaved and isn't being saved has been refused, by the form or by the server.
  // That was about the week as it was, so it goes when the week changes, unless she's typing again.
  // Giving the form a new key wouldn't do, since the refusal would then be shown as a notice.
  task drop_refusal {
    restart on load

    if @is_saving { return }
    refused = @unsaved.take()
    if refused != @draft.words.text() { return }
    tile =
      document.element("#week-{load.week}").as<HTMLFormElement>() else panic("a tile is a form")
    await tile.reset()
  }

  fn save(change: Edit<Entry>) {
    @is_saving = true
    _ = await Server.capacity.set_week(load.week, change) catch refusal {
      await next_draw()  // A change that comes with the refusal may be its reason.
      @is_saving = false
      fail refusal
    }

    (@unsaved, @is_saving) = (none, false)
  }

  <form
    id="week-{load.week}"
    class="tile"
    class.closed={@capacity == 0}
    edits={edit @draft}
    key={load.week}
    on.submit={
      @unsaved = @draft.words.text()
      await save(form)
    }
  >
    <label>
      {wording.short_date(load.week)}
      <input
        aria-label="Words in the week of {wording.full_date(load.week)}"
        inputmode="numeric"
        placeholder="—"
        value={edit @draft.words}
        on.change={form.submit()}
      />
    </label>
    <div class="meter"><div style.width="{load.booked * 100 / max(@capacity, 1)}%"></div></div>
    <small>{summary(load)}</small>
  </form>
}

fn summary(load: WeekLoad) -> Text {
  capacity = load.entry.words else return "Not open"
  if capacity == 0 { return "Week off" }
  if load.booked == 0 { return "All free" }
  if load.booked == capacity { return "Full" }
  "{load.booked.with_commas()} booked"
}

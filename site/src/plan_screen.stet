// Where an author tries out dates for a new book, and books them.
import calls
import icons { Icon }
import router
import widgets/toasts
import ../../share/plan { Length, Plan, Request, RewriteWeeks }
import ../../share/weeks { Week }
import ../../src/offers { Availability, Offer }
import ./layout { Field, Shell }
import ./phases { Phases }
import ./timeline { Column, Span }
import ./week_options { WeekOptions }
import ./wording

view PlanScreen() at "/plan" in Shell {
  live availability = await Server.offers.availability()
  var words: Length? = none
  var ready: Week = @availability.this_week + 1
  var rewrite_weeks: RewriteWeeks? = 6

  <title>"Plan a book"</title>
  <main class="flow">
    <hgroup>
      <h1>"Plan a book"</h1>
      <p>"Try as many dates as you like. Nothing is held until you book."</p>
    </hgroup>
    <div class="with-sidebar">
      <div class="card stack">
        <h2>"Your manuscript"</h2>
        <Field
          label="Length in words"
          inputmode="numeric"
          placeholder="85,000"
          value={edit @words}
        />
        <label>
          "Ready by Monday"
          <select value={edit @ready}>
            <WeekOptions
              chosen={@ready}
              soonest={@availability.this_week + 1}
              this_week={@availability.this_week}
            />
          </select>
        </label>
        <Field label="Weeks to rewrite" type="number" min="1" max="52" value={edit @rewrite_weeks}/>
        <small class="muted">
          "Your rewriting weeks are never cut short. The second reading is quicker, and counts as {@availability.second_percent}% of your words."
        </small>
      </div>
      if @words is some(words) and @rewrite_weeks is some(rewrite_weeks) {
        <Preview
          availability={@availability}
          request={Request { words, ready: @ready, rewrite_weeks }}
        />
      } else {
        <div class="card stack">
          <h2>"When there's room"</h2>
          <p class="muted">
            "Enter a length of 1,000 to 500,000 words and 1 to 52 weeks to rewrite, and your dates appear here."
          </p>
          <RoomChart availability={@availability} plan={none}/>
        </div>
      }
    </div>
  </main>
}

// These outlast the preview, which starts over whenever the request changes.
var title = ""
var note = ""

view Preview(availability: Availability, request: Request) {
  live latest = Server.offers.preview(request)
  live offer = calls.keep_previous(@latest)

  <div class="card stack" aria-busy={@offer.is_stale}>
    match @offer.value {
      some(:dates(plan)) => {
        <h2 role="status">"Both readings done by {wording.last_day(plan)}"</h2>
        <RoomChart availability={availability} plan={plan}/>
        <Phases plan={plan}/>
        <BookingForm key={plan.request} plan={plan} is_stale={@offer.is_stale}/>
      }
      some(:refused(reason)) => {
        <h2>"This doesn't fit yet"</h2>
        <p class="alert warning" role="status">{reason}</p>
        if request.ready > availability.this_week + 1 {
          <p class="muted">"An earlier week may fit, or the editor may open more weeks."</p>
        } else if request.ready > availability.this_week {
          <p class="muted">"The editor may open more weeks."</p>
        }
        <RoomChart availability={availability} plan={none}/>
      }
      none => <p class="muted">"Finding your dates…"</p>
    }
  </div>
}

// If someone else's booking changes the plan while it's on the screen, the next press is stopped.
view BookingForm(plan: Plan, is_stale: Bool) {
  live decision = calls.deciding_on(plan)

  <form
    class="decision"
    on.submit={
      id = await Server.offers.book(@decision.seen, form)
      (@title, @note) = ("", "")
      toasts.show("Both readings are booked.", kind: :success)
      router.push("/books/{id}")
    }
  >
    <Field label="Title" name="title" value={edit @title} required/>
    <label>
      "Note to the editor (optional)"
      <textarea name="note" value={edit @note}></textarea>
    </label>
    <footer>
      <small class="muted row">
        <Icon name={icons.lock}/>"Other authors never see your name or title."
      </small>
      <button class="primary" disabled={is_stale}>"Book these dates"</button>
    </footer>
  </form>
}

// The editor's spare room in each week, with the part that a plan would take.
view RoomChart(availability: Availability, plan: Plan?) {
  live room = availability.room
  live open_weeks = @room.by_week.find_last_where(spare => spare > 0)
  live last = if plan is some(it) {
    it.second.end() + 2
  } else {
    @room.start + (@open_weeks else 0)
  }

  live span = Span { from: @room.start, through: max(@last, @room.start + 16) }
  live columns =
    @span.weeks().map(week => column(week, @room.by_week.get(week - @room.start) else 0, plan))

  if @open_weeks is none {
    <p class="empty">"The editor has no open weeks just now. Please look again soon."</p>
  } else {
    <div>
      <timeline.Months span={@span}/>
      <timeline.Columns columns={@columns}/>
      if plan is some(it) { <timeline.Track plan={it} span={@span}/> }
    </div>
    if plan is not none { <timeline.Legend has_room/> }
    <timeline.WeekByWeek columns={@columns}/>
  }
}

fn column(week: Week, spare: Int, plan: Plan?) -> Column {
  (first, second) = (plan?.first.words_in(week) else 0, plan?.second.words_in(week) else 0)
  yours = if first + second > 0 { ", {(first + second).with_commas()} for you" } else { "" }
  label = "Week of {wording.short_date(week)}: {wording.words(spare)} spare{yours}"
  Column { week, room: spare, first, second, label }
}

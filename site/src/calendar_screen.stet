// The editor's first screen: every book on one timeline, under the load that they add up to.
import icons { Icon }
import ../../share/weeks { Week }
import ../../src/calendar { Season, WeekTotal }
import ../../src/history
import ./changes { LatestChanges }
import ./desk
import ./layout { Shell }
import ./timeline { Column, Span }
import ./wording

view CalendarScreen(quarters: i16 = 0) at "/calendar" in Shell {
  live today = await Server.calendar.desk()
  live season = await Server.calendar.season(quarters)
  live latest = await Server.history.latest()
  live this_week = @today.this_week.week

  <title>"Calendar"</title>
  <main class="flow">
    <header>
      <hgroup>
        <h1>"Calendar"</h1>
        <p>"This week is {wording.dates(@this_week, @this_week)}."</p>
      </hgroup>
      <a class="button" href="/plan"><Icon name={icons.calendar_plus}/>"Try out dates"</a>
    </header>
    if @today.next_opening is none {
      <p class="alert warning">
        <span>
          "Nobody can book you, since no coming week has room. "
          <a href="/weeks">"Enter your weeks"</a> "."
        </span>
      </p>
    }
    <desk.Figures desk={@today}/>
    <div class="card stack">
      <div class="row">
        <h2>{wording.dates(@season.from, @season.through)}</h2>
        <Paging quarters={quarters}/>
      </div>
      <SeasonChart season={@season} this_week={@this_week}/>
      <timeline.Legend has_room/>
      <timeline.WeekByWeek columns={@season.totals.map(column)}/>
    </div>
    <div class="columns">
      <desk.OnTheDesk desk={@today}/>
      <desk.ComingIn desk={@today}/>
      <LatestChanges changes={@latest}/>
    </div>
  </main>
}

view Paging(quarters: Int) {
  <nav class="row end" aria-label="Other months">
    if quarters != 0 { <a class="button ghost" href="/calendar">"Today"</a> }
    <a class="button icon" href="/calendar?quarters={quarters - 1}" aria-label="Earlier">
      <Icon name={icons.chevron_left}/>
    </a>
    <a class="button icon" href="/calendar?quarters={quarters + 1}" aria-label="Later">
      <Icon name={icons.chevron_right}/>
    </a>
  </nav>
}

view SeasonChart(season: Season, this_week: Week) {
  live span = Span { from: season.from, through: season.through }

  <div class="season">
    <div class="line"><span></span><timeline.Months span={@span}/></div>
    <div class="line">
      <div class="name">"Your load" <small>"Words in each week"</small></div>
      <timeline.Columns columns={season.totals.map(column)}/>
    </div>
    for book in season.books {
      <div class="line book">
        <div class="name">
          <a href="/books/{book.id}">{book.details.title}</a>
          <small>{book.author}</small>
        </div>
        <timeline.Track plan={book.plan} span={@span} this_week={this_week}/>
      </div>
    }
    if season.books.is_empty() {
      <p class="empty">"No books are booked in these months."</p>
    } else {
      <div class="line"><span></span><timeline.ThisWeek span={@span} this_week={this_week}/></div>
    }
  </div>
}

fn column(total: WeekTotal) -> Column {
  WeekTotal { week, capacity, first, second } = total
  load = "{(first + second).with_commas()} of {wording.words(capacity)} booked"
  Column {
    week,
    room: capacity,
    first,
    second,
    label: "Week of {wording.short_date(week)}: {load}",
  }
}

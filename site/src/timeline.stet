// The parts of a timeline. Each is a row with a column for every week of a span, so they line up
// when they're stacked.
import locale
import ../../share/plan { Plan, Reading }
import ../../share/weeks { Week, monday }
import ./wording

pub data Span { from: Week, through: Week }

pub fn Span.weeks(self) -> List<Week> { List.filled_by(@size(), i => @from + i) }

fn Span.size(self) -> Size { max(0, @through - @from + 1) }

// Grid lines count from 1.
fn Span.line(self, week: Int) -> Int { week - @from + 1 }

// The words in one week. `room` is the height of the column's outline.
pub data Column { key week: Week, room: Int, first: Int, second: Int, label: Text }

// The names of the months, each over its first Monday.
pub view Months(span: Span) {
  <div class="lane months" style.--weeks={span.size()} aria-hidden="true">
    for week in span.weeks() if is_labeled(week, span) key week {
      day = monday(week)
      <span style.grid-column-start={span.line(week)}>
        {locale.date(day, :short_month)}
        if day.month == 1 { " {day.year}" }
      </span>
    }
  </div>
}

// A name is left out if it wouldn't have room, so a long span only names every third month.
fn is_labeled(week: Week, span: Span) -> Bool {
  day = monday(week)
  if span.size() > 40 and day.month % 3 != 1 { return false }
  if week == span.from { day.day <= 14 } else { day.day <= 7 and week < span.through }
}

pub view Columns(columns: List<Column>) {
  live tallest = max(1, columns.map(column => column.room).max() else 0)

  <div class="lane columns-lane" style.--weeks={columns.size}>
    for column in columns {
      <div class="week" role="img" aria-label={column.label} data-tip={column.label}>
        <div class="room" style.height="{percent(column.room, @tallest)}%">
          <div class="second" style.height="{percent(column.second, column.room)}%"></div>
          <div class="first" style.height="{percent(column.first, column.room)}%"></div>
        </div>
      </div>
    }
  </div>
}

// The columns' tooltips as text, for someone who has no pointer to rest on them.
pub view WeekByWeek(columns: List<Column>) {
  <details class="week-by-week">
    <summary>"Week by week"</summary>
    <ul>
      for column in columns { <li>{column.label}</li> }
    </ul>
  </details>
}

// Rounds up, so that even a few words show.
fn percent(part: Int, whole: Int) -> Int { min(100, (part * 100).ceil_div(max(whole, 1))) }

// One book: the wait after it's ready, its two readings, and the rewrite between them.
pub view Track(plan: Plan, span: Span, this_week: Week? = none) {
  <div class="lane track" style.--weeks={span.size()}>
    if this_week is some(now) and span.from <= now <= span.through {
      <div class="now" style.grid-column-start={span.line(now)}></div>
    }
    <Bar
      class="waiting"
      label="Waiting its turn"
      span={span}
      from={plan.request.ready}
      through={plan.first.start - 1}
    />
    <ReadingBars class="first" label="First reading" span={span} reading={plan.first}/>
    <Bar
      class="rewrite"
      label="Rewrite"
      span={span}
      from={plan.first.end() + 1}
      through={plan.second.start - 1}
    />
    <ReadingBars class="second" label="Second reading" span={span} reading={plan.second}/>
  </div>
}

view ReadingBars(class: Literal, label: Str, span: Span, reading: Reading) {
  for stretch in reading.stretches() {
    <Bar
      class={if stretch.is_pause { "pause" } else { class }}
      label={if stretch.is_pause { "{label} paused" } else { label }}
      span={span}
      from={stretch.from}
      through={stretch.through}
    />
  }
}

view Bar(label: Str, span: Span, from: Int, through: Int, ...div) {
  (first, last) = (max(from, span.from), min(through, span.through))
  if first <= last {
    text = "{label}: {wording.dates(from, through)}"
    <div
      class="bar"
      role="img"
      aria-label={text}
      data-tip={text}
      style.grid-column-start={span.line(first)}
      style.grid-column-end={span.line(last + 1)}
      ...
    ></div>
  }
}

// Names the column that `Track` shades.
pub view ThisWeek(span: Span, this_week: Week) {
  if span.from <= this_week <= span.through {
    <div class="lane" style.--weeks={span.size()}>
      <span class="now-label" style.grid-column-start={span.line(this_week)}>"This week"</span>
    </div>
  }
}

pub view Legend(has_room: Bool = false) {
  <ul class="legend">
    <li><span class="first"></span>"First reading"</li>
    <li><span class="rewrite"></span>"Rewrite"</li>
    <li><span class="second"></span>"Second reading"</li>
    <li><span class="pause"></span>"Pause"</li>
    if has_room { <li><span class="room"></span>"Spare room"</li> }
  </ul>
}

// A plan in words: when each reading happens, how it's spread, and the rewrite between them.
import ../../share/plan { Plan, Reading }
import ./wording

// In a preview, `was` is the plan that this one would replace.
pub view Phases(plan: Plan, was: Plan? = none) {
  <ol class="phases">
    <ReadingPhase class="first" name="First reading" reading={plan.first} was={copy was?.first}/>
    <li class="rewrite">
      <h3>"Rewrite"</h3>
      <p class="dates">{wording.rewrite_dates(plan)}</p>
      if was is some(previous) {
        <Was dates={wording.rewrite_dates(previous)} now={wording.rewrite_dates(plan)}/>
      }
      <p class="muted">{gap_text(plan)}</p>
      <p class="due">"The new draft is due on Monday, {wording.short_date(plan.second.start)}."</p>
    </li>
    <ReadingPhase
      class="second"
      name="Second reading"
      reading={plan.second}
      was={copy was?.second}
    />
  </ol>
}

fn gap_text(plan: Plan) -> Text {
  asked = plan.request.rewrite_weeks
  if plan.gap() == asked { return "{wording.weeks(asked)}, kept clear" }
  "{wording.weeks(asked)}, and {plan.gap() - asked} to spare"
}

view ReadingPhase(name: Str, reading: Reading, was: Reading?, ...li) {
  <li ...>
    <h3>{name}</h3>
    <p class="dates">{wording.reading_dates(reading)}</p>
    if was is some(previous) {
      <Was dates={wording.reading_dates(previous)} now={wording.reading_dates(reading)}/>
    }
    <p class="muted">"{wording.words(reading.total())} in {wording.weeks(reading.by_week.size)}"</p>
    for stretch in reading.stretches() if stretch.is_pause {
      <p class="paused muted">"Paused {wording.dates(stretch.from, stretch.through)}"</p>
    }
    <dl>
      for i, words in reading.by_week if words > 0 key i {
        <div>
          <dt>"Week of {wording.short_date(reading.start + i)}"</dt>
          <dd>{words.with_commas()}</dd>
        </div>
      }
    </dl>
  </li>
}

pub view Was(dates: Str, now: Str) {
  <p class="was muted">
    if dates == now { "Same dates" } else { "Was " <del>{dates}</del> }
  </p>
}

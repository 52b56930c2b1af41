// Selects that pick a week.
import ../../share/weeks { Week, weeks_ahead }
import ./wording

// Picks one of the weeks that the editor can enter. The suggestion is only taken once, so it
// doesn't change as a week begins.
pub view WeekSelect(this_week: Week, suggested: Week, ...select) {
  var week = suggested

  <select value={edit @week} ...>
    <WeekOptions chosen={@week} soonest={this_week} this_week={this_week}/>
  </select>
}

// Each week from `soonest` to the last that the editor can enter, after the one that's `booked`. A
// screen may be open as a week begins, so the `chosen` week stays in the list once it's too soon.
pub view WeekOptions(chosen: Week, soonest: Int, this_week: Week, booked: Week? = none) {
  live first = if chosen == booked { soonest } else { min(chosen, soonest) }

  if booked is some(week) {
    <option value={week}>"{wording.full_date(week)} (as booked)"</option>
  }
  for number in @first..=this_week + weeks_ahead {
    week = Week.of(number) else continue
    <option value={week}>{wording.full_date(week)}</option>
  }
}

// Selects that pick a week.
import ../../share/weeks { Week, weeks_ahead }
import ./wording

// Picks one of the weeks that the editor can enter. The screen may be open as a week begins, so the
// suggestion is only taken once, and the week that's shown stays in the list when it's over.
pub view WeekSelect(this_week: Week, suggested: Week, ...select) {
  var week = suggested

  <select value={edit @week} ...>
    <WeekOptions from={min(@week, this_week)} through={this_week + weeks_ahead}/>
  </select>
}

pub view WeekOptions(from: Week, through: Int) {
  for number in from..=through {
    week = Week.of(number) else continue
    <option value={week}>{wording.full_date(week)}</option>
  }
}

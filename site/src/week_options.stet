// The choices of a select that picks a week.
import ../../share/weeks { Week }
import ./wording

pub view WeekOptions(from: Week, through: Int) {
  for number in from..=through {
    week = Week.of(number) else continue
    <option value={week}>{wording.full_date(week)}</option>
  }
}

// The words that the editor can read in each coming week.
import server/backend { Now, Staff }
import ../share/weeks { Week, week_of, weeks_ahead }
import ./state { State }

pub type Capacity = state.Capacity

pub data WeekLoad { key week: Week, capacity: Capacity, booked: Int, is_entered: Bool }

// Starts with this week, and has every week that she can enter.
export query coming_weeks(_: Staff, db: State, now: Now) -> List<WeekLoad> {
  List.filled_by(weeks_ahead + 1, ahead => week_load(db, week_of(now) + ahead))
}

pub fn week_load(db: State, week: Week) -> WeekLoad {
  load = db.load(week)
  WeekLoad { week, capacity: load.capacity, booked: load.booked, is_entered: db.loads.has(week) }
}

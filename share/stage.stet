// How far along a book is. That follows from its plan and the date, so nobody has to tick it off.
import ./plan { Plan }
import ./weeks { Week }

pub table Stage  | label: Str {
  waiting        | "Booked"
  first_reading  | "First reading"
  rewriting      | "Rewriting"
  second_reading | "Second reading"
  finished       | "Finished"
  canceled       | "Canceled"
}

pub fn stage_of(plan: Plan, is_canceled: Bool, this_week: Week) -> Stage {
  if is_canceled { return :canceled }
  if this_week < plan.first.start { return :waiting }
  if this_week <= plan.first.end() { return :first_reading }
  if this_week < plan.second.start { return :rewriting }
  if this_week <= plan.second.end() { :second_reading } else { :finished }
}

pub fn Stage.is_over(self) -> Bool { self is :finished | :canceled }

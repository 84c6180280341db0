// The university's rules on continuous enrollment, and the count of missed terms that they judge.
import json { Json }

pub data Rules {
  max_missed_in_a_row: Size,
  max_missed_in_total: Size? = none,  // Counted since continuous enrollment last began.
  on_major_change: MajorChange = :restart,
}

// Whether a new major's editions date from the change, or from the start of continuous enrollment.
pub type MajorChange = restart | keep_start

pub Rules is Json

pub type Attendance = enrolled | leave | absent

pub data Missed { in_a_row: Size = 0, in_total: Size = 0 }

// Returns the counts after one more term, or none if that term breaks continuous enrollment.
pub fn Missed.after(self, attendance: Attendance, is_optional: Bool, rules: Rules) -> Missed? {
  // Approved leave never breaks continuous enrollment, and brings no later break closer.
  claim if attendance is not :absent { result == Missed { in_a_row: 0, in_total: @in_total } }
  claim if attendance is :absent and is_optional { result == self }

  claim if attendance is :absent and not is_optional {
    match result {
      some(next) => next.in_a_row == @in_a_row + 1
        and next.in_total == @in_total + 1
        and is_allowed(next.in_a_row, next.in_total, rules)
      none => not is_allowed(@in_a_row + 1, @in_total + 1, rules)
    }
  }

  if attendance is not :absent { return Missed { ..self, in_a_row: 0 } }
  if is_optional { return self }
  if @in_a_row >= rules.max_missed_in_a_row { return none }
  if rules.max_missed_in_total is some(limit) and @in_total >= limit { return none }
  Missed { in_a_row: @in_a_row + 1, in_total: @in_total + 1 }
}

spec fn is_allowed(in_a_row: Int, in_total: Int, rules: Rules) -> Bool {
  in_a_row <= rules.max_missed_in_a_row and in_total <= (rules.max_missed_in_total else in_total)
}

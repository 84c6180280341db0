// Each letter is a term: Enrolled, Leave, Absent, or absent in an optional Summer.
fn is_continuous(terms: Str, rules: Rules) -> Bool {
  var missed = Missed {}
  for letter in terms.chars {
    attendance: Attendance = match letter {
      'E' => :enrolled
      'L' => :leave
      else => :absent
    }

    missed = missed.after(attendance, letter == 'S', rules) else return false
  }

  true
}

const one_in_a_row = Rules { max_missed_in_a_row: 1 }

test "one term too many in a row is a break" {
  expect is_continuous("EAEAEA", one_in_a_row)
  expect not is_continuous("EAA", one_in_a_row)
}

test "leave is never a break, and ends a run of missed terms" {
  expect is_continuous("ELLLLLL", Rules { max_missed_in_a_row: 0, max_missed_in_total: 0 })
  expect is_continuous("EALA", one_in_a_row)
}

test "a missed summer neither counts nor ends a run" {
  expect is_continuous("EASE", one_in_a_row)
  expect not is_continuous("EASA", one_in_a_row)
}

test "scattered missed terms add up to the total" {
  rules = Rules { ..one_in_a_row, max_missed_in_total: 2 }
  expect is_continuous("EAEAE", rules)
  expect not is_continuous("EAEALA", rules)
}

// Why the passes that `carry` puts behind a course are the right ones.
part of equivalence

proof fn nothing_else_is_credited(table: Table, earned: Earned, passed: [Text], required: [Text]) {
  require every code in passed { earned.has(code) }
  require honors(table.rows, earned.keys(), required)

  claim every course: Text {
    if table.credits(passed, required, course) { earned.has(course) }
  }
}

proof fn earned_by_earlier_passes(
  table: Table,
  earned: Earned,
  passed: [Text],
  position: Int,
  required: [Text],
) {
  require 0 <= position < passed.size, table.is_traced(earned, passed, required)
  require every _, behind in earned {
    every at in behind { at < position }
  }

  claim if earned.has(passed[position]) {
    table.credits(passed[..position], required, passed[position])
  }
}

proof fn rows_keep_the_trace(
  table: Table,
  before: Earned,
  after: Earned,
  carried: Set<Text>,
  passed: [Text],
  position: Int,
  required: [Text],
) {
  require 0 <= position < passed.size
  require table.is_traced(before, passed, required),
    is_extension(after, before, table.rows, carried)
  require every code in carried { before.has(code) and not required.has(code) }
  require every _, behind in before {
    every at in behind { at <= position }
  }

  require every course: Text {
    if table.credits(passed[..position], required, course) { before.has(course) }
  }

  claim table.is_traced(after, passed, required)
  claim every _, behind in after {
    every at in behind { at <= position }
  }

  prove every course, behind in after {
    table.are_enough(behind, passed, required, course) and every at in behind {
      at <= position and table.has_part_in(at, passed, required, course)
    }
  } by {
    if not before.has(course) {
      prove every row in table.rows {
        if row.is_met(carried) and row.to.has(course) and row.pools(behind, carried, before) {
          table.are_enough(behind, passed, required, course) and every at in behind {
            at <= position and table.has_part_in(at, passed, required, course)
          }
        }
      } by {
        pooled_passes_are_enough(table, row, course, behind, before, carried, passed, required)
        pooled_passes_have_a_part(
          table, row, course, behind, before, carried, passed, position, required,
        )
      }
    }
  }
}

proof fn pooled_passes_are_enough(
  table: Table,
  row: Row,
  course: Text,
  behind: Set<Int>,
  before: Earned,
  carried: Set<Text>,
  passed: [Text],
  required: [Text],
) {
  require table.rows.has(row),
    row.is_met(carried),
    row.to.has(course),
    row.pools(behind, carried, before)
  require table.is_traced(before, passed, required)
  require every code in carried { before.has(code) and not required.has(code) }

  claim table.are_enough(behind, passed, required, course)

  prove every code in row.from {
    if carried.has(code) { table.are_enough(behind, passed, required, code) }
  } by {
    prove table.are_enough(before[code], passed, required, code)
  }
}

proof fn pooled_passes_have_a_part(
  table: Table,
  row: Row,
  course: Text,
  behind: Set<Int>,
  before: Earned,
  carried: Set<Text>,
  passed: [Text],
  position: Int,
  required: [Text],
) {
  require 0 <= position < passed.size
  require table.rows.has(row), row.to.has(course), row.pools(behind, carried, before)
  require table.is_traced(before, passed, required)
  require every code in carried { before.has(code) and not required.has(code) }
  require every _, passes in before {
    every at in passes { at <= position }
  }

  require not table.credits(passed[..position], required, course)

  claim every at in behind {
    at <= position and table.has_part_in(at, passed, required, course)
  }

  prove every at in behind {
    0 <= at <= position and table.leads(passed[at], required, course)
  }
}

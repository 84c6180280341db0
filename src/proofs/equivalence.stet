// Why a tracer that looks only at a course's sources finds what the rules on all the passes do.
part of equivalence

proof fn nothing_else_is_credited(table: Table, bound: [Text], passed: [Text], required: [Text]) {
  require every code in passed { bound.has(code) }
  require honors(table.rows, bound, required)

  claim every course: Text {
    if table.credits(passed, required, course) { bound.has(course) }
  }
}

// Passes that aren't among a course's sources make no difference to it.
proof fn only_sources_matter(
  tracer: Tracer,
  more: [Text],
  fewer: [Text],
  course: Text,
  sources: Set<Text>,
  given: Set<Text>,
) {
  require honors(tracer.table.rows, given.keys(), tracer.required),
    tracer.are_sources(sources, course, given)
  require every code in more {
    given.has(code) and if sources.has(code) { fewer.has(code) }
  }

  claim if tracer.credits(more, course) { tracer.credits(fewer, course) }

  prove every bound: List<Text> {
    if tracer.credits(more, course)
        and (every code in fewer { bound.has(code) })
        and honors(tracer.table.rows, bound, tracer.required) {
      bound.has(course)
    }
  } by {
    spec wider = given.keys().filter(code => bound.has(code) or not sources.has(code))
    prove tracer.reaches_back(sources.keys(), given) and sources.has(course)
    prove honors(tracer.table.rows, wider, tracer.required)
    nothing_else_is_credited(tracer.table, wider, more, tracer.required)
  }
}

proof fn sources_decide(
  tracer: Tracer,
  at: Int,
  later: Set<Text>,
  course: Text,
  sources: Set<Text>,
  given: Set<Text>,
) {
  spec others = tracer.passed[..at] + later.keys()

  require 0 <= at <= tracer.passed.size,
    tracer.covers(given, at),
    tracer.are_sources(sources, course, given)
  require every code in later { given.has(code) }

  claim tracer.credits(tracer.among(sources, at, later), course) == tracer.credits(others, course)

  only_sources_matter(tracer, others, tracer.among(sources, at, later), course, sources, given)
}

// A course that's credited was passed, or comes from a row whose old courses are credited.
proof fn has_a_way(tracer: Tracer, passed: [Text], course: Text, given: Set<Text>) {
  spec earned = given.keys().filter(code => tracer.credits(passed, code))

  require honors(tracer.table.rows, given.keys(), tracer.required)
  require every code in passed { given.has(code) }
  require tracer.credits(passed, course)

  claim passed.has(course) or any row in tracer.table.rows {
    row.to.has(course) and qualifies(row, earned, tracer.required)
  }

  prove honors(tracer.table.rows, earned, tracer.required)
  spec rest = earned.filter(code => code != course)
  prove not ((every code in passed { rest.has(code) })
    and honors(tracer.table.rows, rest, tracer.required))
}

proof fn takes_the_only_way(
  tracer: Tracer,
  passed: [Text],
  end: Int,
  course: Text,
  given: Set<Text>,
) {
  require 0 <= end <= tracer.passed.size, tracer.covers(given, end)
  require every code in passed { tracer.passed[..end].has(code) }
  require tracer.credits(passed, course), tracer.has_one_way(course, end, given)

  claim if tracer.passed[..end].has(course) { passed.has(course) }
  claim every row in tracer.table.rows {
    if row.to.has(course) and qualifies(row, given.keys(), tracer.required) {
      every code in row.from {
        tracer.credits(passed, code) and given.has(code) and not tracer.required.has(code)
      }
    }
  }

  spec earned = given.keys().filter(code => tracer.credits(passed, code))
  has_a_way(tracer, passed, course, given)
  prove every row in tracer.table.rows {
    if qualifies(row, earned, tracer.required) { qualifies(row, given.keys(), tracer.required) }
  }
}

// With one way to each source, the course can't be earned without any of them that was passed.
proof fn needs_every_source(
  tracer: Tracer,
  passed: [Text],
  end: Int,
  course: Text,
  sources: Set<Text>,
  given: Set<Text>,
) {
  require 0 <= end <= tracer.passed.size,
    tracer.covers(given, end),
    tracer.are_sources(sources, course, given)
  require every code in sources { tracer.has_one_way(code, end, given) }
  require every code in passed { tracer.passed[..end].has(code) }
  require tracer.credits(passed, course)

  claim every code in sources {
    if tracer.passed[..end].has(code) { passed.has(code) }
  }

  spec reach = sources.keys().filter(code => tracer.credits(passed, code))
  prove tracer.reaches_back(sources.keys(), given) and sources.has(course)
  prove every code in reach {
    every row in tracer.table.rows {
      if row.to.has(code) and qualifies(row, given.keys(), tracer.required) {
        every old_code in row.from { reach.has(old_code) }
      }
    }
  } by {
    takes_the_only_way(tracer, passed, end, code, given)
  }

  prove tracer.reaches_back(reach, given) and reach.has(course)
  prove every code in sources { reach.has(code) }
  prove every code in sources {
    if tracer.passed[..end].has(code) { passed.has(code) }
  } by {
    takes_the_only_way(tracer, passed, end, code, given)
  }
}

proof fn is_retake_when(table: Table, at: Int, passed: [Text], later: Set<Text>) {
  require 0 <= at < passed.size, has_just(later, table.originals_from(at + 1, passed))

  claim table.is_retake(at, passed) == table.gives(passed[..at] + later.keys(), passed[at])
}

proof fn kept_are_enough(
  table: Table,
  start: Int,
  passed: [Text],
  later: Set<Text>,
  required: [Text],
  course: Text,
) {
  require 0 <= start <= passed.size, table.credits(passed, required, course)
  require has_just(later, table.spent_from(start, passed, required, course))

  claim table.credits(passed[..start] + later.keys(), required, course)

  what_remains_is_enough(table, start, passed, required, course)
}

proof fn is_spent_when(
  tracer: Tracer,
  at: Int,
  end: Int,
  later: Set<Text>,
  course: Text,
  sources: Set<Text>,
  given: Set<Text>,
) {
  spec passed = tracer.passed
  spec kept = tracer.table.spent_from(at + 1, passed, tracer.required, course)

  require 0 <= at < end <= passed.size,
    tracer.covers(given, end),
    tracer.are_sources(sources, course, given)
  require tracer.credits(passed[..end], course)
  require has_just(later, kept)
  require every code in later { passed[..end].has(code) and not passed[..=at].has(code) }

  spec is_spent = tracer.table.is_spent(at, passed, tracer.required, course)

  claim is_spent == not tracer.credits(tracer.among(sources, at, later), course)
  claim tracer.table.spent_from(at, passed, tracer.required, course)
    == if is_spent { [passed[at]] + kept } else { kept }
  claim if not sources.has(passed[at]) or passed[..at].has(passed[at]) {
    not is_spent
  } else if every code in sources { tracer.has_one_way(code, end, given) } {
    is_spent
  }

  prove tracer.credits(passed, course)
  prove is_spent == not tracer.credits(passed[..at] + later.keys(), course)
  sources_decide(tracer, at, later, course, sources, given)
  if not sources.has(passed[at]) or passed[..at].has(passed[at]) {
    kept_are_enough(tracer.table, at + 1, passed, later, tracer.required, course)
    only_sources_matter(
      tracer,
      passed[..at + 1] + later.keys(),
      passed[..at] + later.keys(),
      course,
      sources,
      given,
    )
  } else if not is_spent and every code in sources { tracer.has_one_way(code, end, given) } {
    needs_every_source(tracer, passed[..at] + later.keys(), end, course, sources, given)
  }
}

proof fn what_remains_is_enough(
  table: Table,
  start: Int,
  passed: [Text],
  required: [Text],
  course: Text,
) {
  require 0 <= start <= passed.size, table.credits(passed, required, course)

  claim table.credits(
    passed[..start] + table.spent_from(start, passed, required, course),
    required,
    course,
  )
  decreases passed.size - start

  if start < passed.size {
    what_remains_is_enough(table, start + 1, passed, required, course)
  }
}

proof fn nothing_later_is_spent(
  table: Table,
  end: Int,
  passed: [Text],
  required: [Text],
  course: Text,
) {
  require 0 <= end <= passed.size, table.credits(passed[..end], required, course)

  claim table.spent_from(end, passed, required, course).is_empty()
  claim every at in end..passed.size { not table.is_spent(at, passed, required, course) }
  decreases passed.size - end

  if end < passed.size {
    nothing_later_is_spent(table, end + 1, passed, required, course)
  }
}

proof fn spent_from_lists(
  table: Table,
  start: Int,
  passed: [Text],
  required: [Text],
  course: Text,
) {
  spec kept = table.spent_from(start, passed, required, course)

  require 0 <= start <= passed.size, table.credits(passed, required, course)

  claim every at in start..passed.size {
    if table.is_spent(at, passed, required, course) { kept.has(passed[at]) }
  }

  claim every code in kept {
    any at in start..passed.size {
      passed[at] == code and table.is_spent(at, passed, required, course)
    }
  }

  decreases passed.size - start

  if start < passed.size { spent_from_lists(table, start + 1, passed, required, course) }
}

// Any passes that include those spent on a course earn it.
pub proof fn spent_are_enough(
  table: Table,
  chosen: [Text],
  passed: [Text],
  required: [Text],
  course: Text,
) {
  require table.credits(passed, required, course)
  require every at, code in passed {
    if table.is_spent(at, passed, required, course) { chosen.has(code) }
  }

  claim table.credits(chosen, required, course)

  what_remains_is_enough(table, 0, passed, required, course)
  spent_from_lists(table, 0, passed, required, course)
}

// The other passes that are spent on a course wouldn't earn it without this one.
pub proof fn spent_is_needed(
  table: Table,
  at: Int,
  others: [Text],
  passed: [Text],
  required: [Text],
  course: Text,
) {
  require table.is_spent(at, passed, required, course)
  require every code in others {
    any other in 0..passed.size {
      other != at and passed[other] == code and table.is_spent(other, passed, required, course)
    }
  }

  claim not table.credits(others, required, course)

  spent_from_lists(table, at + 1, passed, required, course)
}

// A course that's passed before anything else has earned it rests on that pass alone.
pub proof fn stands_alone(table: Table, at: Int, passed: [Text], required: [Text]) {
  require 0 <= at < passed.size, not table.gives(passed[..at], passed[at])

  claim every other in 0..passed.size {
    if table.is_spent(other, passed, required, passed[at]) { other == at }
  }

  prove every bound: List<Text> {
    if honors(table.rows, bound, []) { honors(table.rows, bound, required) }
  }

  nothing_later_is_spent(table, at + 1, passed, required, passed[at])
  prove every other in 0..at { not table.is_spent(other, passed, required, passed[at]) } by {
    spent_from_lists(table, other + 1, passed, required, passed[at])
  }
}

proof fn originals_from_lists(table: Table, start: Int, passed: [Text]) {
  spec kept = table.originals_from(start, passed)

  require 0 <= start <= passed.size

  claim every at in start..passed.size { table.is_retake(at, passed) or kept.has(passed[at]) }
  claim every code in kept {
    any at in start..passed.size { passed[at] == code and not table.is_retake(at, passed) }
  }

  decreases passed.size - start

  if start < passed.size { originals_from_lists(table, start + 1, passed) }
}

// Leaving out the retakes loses nothing.
proof fn originals_give_all(table: Table, start: Int, passed: [Text], bound: [Text]) {
  require 0 <= start <= passed.size, honors(table.rows, bound, [])
  require every at, code in passed {
    if at < start or not table.is_retake(at, passed) { bound.has(code) }
  }

  claim every code in passed { bound.has(code) }
  decreases passed.size - start

  if start < passed.size {
    originals_from_lists(table, start + 1, passed)

    originals_give_all(table, start + 1, passed, bound)
  }
}

// A pass is a retake if the others that aren't retakes give its course, and not otherwise.
pub proof fn originals_decide(table: Table, at: Int, others: [Text], passed: [Text]) {
  require 0 <= at < passed.size
  require every code in others {
    any other in 0..passed.size {
      other != at and passed[other] == code and not table.is_retake(other, passed)
    }
  }

  claim if table.gives(others, passed[at]) { table.is_retake(at, passed) }
  claim if table.is_retake(at, passed)
      and every other, code in passed { table.is_retake(other, passed) or others.has(code) } {
    table.gives(others, passed[at])
  }

  originals_from_lists(table, at + 1, passed)
  prove every code in others {
    (passed[..at] + table.originals_from(at + 1, passed)).has(code)
  }

  prove every bound: List<Text> {
    if honors(table.rows, bound, [])
        and every other, code in passed { table.is_retake(other, passed) or bound.has(code) } {
      bound.has(passed[at])
    }
  } by {
    originals_give_all(table, 0, passed, bound)
  }
}

// The rules on passes ask only which rows a table has, and not in what order.
pub proof fn agree_in_any_order(
  listed: Table,
  shuffled: Table,
  start: Int,
  passed: [Text],
  required: [Text],
  course: Text,
) {
  require is_permutation(listed.rows, shuffled.rows), 0 <= start <= passed.size

  claim listed.credits(passed, required, course) == shuffled.credits(passed, required, course)
  claim listed.originals_from(start, passed) == shuffled.originals_from(start, passed)
  claim listed.is_retake(start, passed) == shuffled.is_retake(start, passed)
  claim listed.spent_from(start, passed, required, course)
    == shuffled.spent_from(start, passed, required, course)
  claim listed.is_spent(start, passed, required, course)
    == shuffled.is_spent(start, passed, required, course)
  decreases passed.size - start

  prove every bound: List<Text> {
    honors(listed.rows, bound, required) == honors(shuffled.rows, bound, required)
      and honors(listed.rows, bound, []) == honors(shuffled.rows, bound, [])
  }

  if start < passed.size {
    agree_in_any_order(listed, shuffled, start + 1, passed, required, course)
  }
}

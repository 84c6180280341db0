// Why what's proved of the passes in their turns carries over to the fates in an audit.
part of audit

proof fn order_has_each_pass_once(work: Coursework) {
  claim work.in_turn.size == work.order.size
  claim every turn, at in work.order {
    0 <= at < work.passes.size and work.in_turn[turn] == work.passes[at].course.code
  }

  claim every at in 0..work.passes.size {
    0 <= work.turn_of(at) < work.order.size and work.order[work.turn_of(at)] == at
  }

  claim every turn, at in work.order { work.turn_of(at) == turn }
  claim every turn, at in work.order {
    every earlier in work.order[..turn] {
      earlier != at and (work.retakes[at] or not work.retakes[earlier])
    }
  }
}

proof fn retakes_are_given_by_others(work: Coursework) {
  spec passed = passed_codes(work.passes)

  claim every at, is_retake in work.retakes {
    is_retake == is_given_by_others(at, work.passes, work.equivalences)
  } by {
    equivalence.originals_decide(
      work.equivalences,
      at,
      other_originals(at, passed, work.equivalences),
      passed,
    )
  }
}

proof fn conversions_are_right(found: Audit, edition: Edition, work: Coursework, earned: Earned) {
  spec required = required_codes(edition)
  spec passed = passed_codes(work.passes)
  spec table = work.equivalences

  require found.has_every_pass(work.passes),
    found.converts_as(earned, edition),
    work.is_carried_to(earned, required)
  require found.missing == edition.required.filter(course => not earned.has(course.code))

  claim found.missing
    == edition.required.filter(course => not table.credits(passed, required, course.code))
  claim found.converts_in_turn(edition, work.passes, table)
  claim found.spends_just_enough(edition, table)
  claim found.spends_nothing_on_passed_courses(work.passes, table)
  claim every course in edition.required {
    found.missing.has(course) or table.credits(found.converted_codes(), required, course.code)
  }

  same_courses_are_missing(found, edition, work, earned)
  conversions_follow_the_turns(found, edition, work, earned)
  prove every course in edition.required {
    if not found.missing.has(course) {
      table.credits(found.codes_toward(course.code), required, course.code)
        and table.credits(found.converted_codes(), required, course.code)
    }
  } by {
    converted_are_enough(found, work, required, course.code)
  }

  prove every at, outcome in found.outcomes {
    every code: Text {
      if outcome.fate.counts_toward(code) {
        not table.credits(found.other_codes_toward(code, at), required, code)
      }
    }
  } by {
    converted_is_needed(found, work, required, code, at)
  }

  prove every at, code in passed {
    if not table.is_retake(at, passed) {
      every other, outcome in found.outcomes {
        if outcome.fate.counts_toward(code) { other == at }
      }
    }
  } by {
    original_stands_alone(found, work, required, at)
  }
}

// Whether each pass counts toward just the required courses that its turn spends it on.
spec fn Audit.follows(self, work: Coursework, required: [Text]) -> Bool {
  @has_every_pass(work.passes) and every at, outcome in @outcomes {
    every code: Text {
      outcome.fate.counts_toward(code)
        == (required.has(code)
          and work.equivalences.is_spent(work.turn_of(at), work.in_turn, required, code))
    }
  }
}

spec fn Coursework.turn_of(self, at: Int) -> Int { @order.find_where(other => other == at) else -1 }

proof fn same_courses_are_missing(
  found: Audit,
  edition: Edition,
  work: Coursework,
  earned: Earned,
) {
  spec required = required_codes(edition)
  spec passed = passed_codes(work.passes)

  require work.is_carried_to(earned, required)
  require found.missing == edition.required.filter(course => not earned.has(course.code))

  claim found.missing == edition.required.filter(
    course => not work.equivalences.credits(passed, required, course.code)
  )

  order_has_each_pass_once(work)
  prove every code in passed { work.in_turn.has(code) }
  prove every course in edition.required {
    earned.has(course.code) == work.equivalences.credits(passed, required, course.code)
  }
}

proof fn conversions_follow_the_turns(
  found: Audit,
  edition: Edition,
  work: Coursework,
  earned: Earned,
) {
  spec required = required_codes(edition)

  require found.has_every_pass(work.passes),
    found.converts_as(earned, edition),
    work.is_carried_to(earned, required)

  claim found.converts_in_turn(edition, work.passes, work.equivalences)
  claim found.follows(work, required)

  order_has_each_pass_once(work)
  prove every turn, at in work.order {
    every course in edition.required {
      helps_earn(at, course.code, earned)
        == work.equivalences.is_spent(turn, work.in_turn, required, course.code)
    }
  }

  prove every at, outcome in found.outcomes {
    every code: Text {
      outcome.fate.counts_toward(code) == (required.has(code) and helps_earn(at, code, earned))
    }
  }
}

proof fn converted_are_enough(found: Audit, work: Coursework, required: [Text], course: Text) {
  require found.follows(work, required),
    required.has(course),
    work.equivalences.credits(work.in_turn, required, course)

  claim work.equivalences.credits(found.codes_toward(course), required, course)
  claim work.equivalences.credits(found.converted_codes(), required, course)

  order_has_each_pass_once(work)

  prove every turn, code in work.in_turn {
    if work.equivalences.is_spent(turn, work.in_turn, required, course) {
      found.codes_toward(course).has(code) and found.converted_codes().has(code)
    }
  } by {
    spec outcome = found.outcomes[work.order[turn]]
    prove outcome.fate.counts_toward(course) and outcome.pass.course.code == code
  }

  equivalence.spent_are_enough(
    work.equivalences,
    found.codes_toward(course),
    work.in_turn,
    required,
    course,
  )
}

proof fn converted_is_needed(
  found: Audit,
  work: Coursework,
  required: [Text],
  course: Text,
  at: Int,
) {
  spec others = found.other_codes_toward(course, at)

  require found.follows(work, required),
    0 <= at < found.outcomes.size,
    found.outcomes[at].fate.counts_toward(course)

  claim not work.equivalences.credits(others, required, course)

  prove every other, outcome in found.outcomes {
    if other != at and outcome.fate.counts_toward(course) {
      any turn in 0..work.in_turn.size {
        turn != work.turn_of(at)
          and work.in_turn[turn] == outcome.pass.course.code
          and work.equivalences.is_spent(turn, work.in_turn, required, course)
      }
    }
  }

  equivalence.spent_is_needed(
    work.equivalences,
    work.turn_of(at),
    others,
    work.in_turn,
    required,
    course,
  )
}

proof fn original_stands_alone(found: Audit, work: Coursework, required: [Text], at: Int) {
  spec passed = passed_codes(work.passes)
  spec turn = work.turn_of(at)

  require found.follows(work, required),
    0 <= at < passed.size,
    not work.equivalences.is_retake(at, passed)

  claim every other, outcome in found.outcomes {
    if outcome.fate.counts_toward(passed[at]) { other == at }
  }

  order_has_each_pass_once(work)

  equivalence.originals_decide(work.equivalences, at, work.in_turn[..turn], passed)
  equivalence.stands_alone(work.equivalences, turn, work.in_turn, required)
}

proof fn is_right_in_any_order(found: Audit, edition: Edition, work: Coursework, shuffled: Table) {
  spec listed = work.equivalences
  spec passed = passed_codes(work.passes)
  spec required = required_codes(edition)

  require found.is_right(edition, work.passes, listed), is_permutation(listed.rows, shuffled.rows)

  claim found.is_determined(edition, work.passes, shuffled)

  prove found.is_determined(edition, work.passes, listed)
  prove every at in 0..passed.size {
    listed.is_retake(at, passed) == shuffled.is_retake(at, passed)
  } by {
    equivalence.agree_in_any_order(listed, shuffled, at, passed, required, "")
  }

  prove work.order == retakes_last(passed, shuffled)
  prove every course in edition.required {
    listed.credits(passed, required, course.code) == shuffled.credits(passed, required, course.code)
  } by {
    equivalence.agree_in_any_order(listed, shuffled, 0, passed, required, course.code)
  }

  prove every turn in 0..work.in_turn.size {
    every course in edition.required {
      listed.is_spent(turn, work.in_turn, required, course.code)
        == shuffled.is_spent(turn, work.in_turn, required, course.code)
    }
  } by {
    equivalence.agree_in_any_order(listed, shuffled, turn, work.in_turn, required, course.code)
  }

  prove found.owes_the_rest(edition, work.passes, shuffled)
  prove found.fills_groups(edition, work.passes, shuffled) by {
    spec spare = spare_courses(found.outcomes)
    groups.offers_ignore_the_order_of_rows(spare, edition.groups, listed, shuffled)
    groups.progress_ignores_the_order_of_rows(
      found.groups,
      groups.offered(spare, edition.groups, listed),
      edition.groups,
      work.passes,
      listed,
      shuffled,
    )
  }
}

// The parts of `is_right` that say what an audit is, and leave nothing open.
spec fn Audit.is_determined(self, edition: Edition, passes: [Pass], equivalences: Table) -> Bool {
  @has_every_pass(passes)
    and @converts_in_turn(edition, passes, equivalences)
    and @names_repeats(passes, equivalences)
    and @fills_groups(edition, passes, equivalences)
    and @fills_electives(edition)
    and @owes_the_rest(edition, passes, equivalences)
}

proof fn only_one_is_right(
  found: Audit,
  other: Audit,
  edition: Edition,
  passes: [Pass],
  table: Table,
) {
  require found.is_determined(edition, passes, table), other.is_right(edition, passes, table)

  claim found == other

  prove other.is_determined(edition, passes, table)
  prove every at in 0..passes.size { retakes_last(passed_codes(passes), table).has(at) }
  prove every at, outcome in found.outcomes { outcome.fate.is_like(other.outcomes[at].fate) }

  groups_fill_alike(found, other, edition, passes, table)
  electives_fill_alike(found, other, edition, passes.size)
}

proof fn groups_fill_alike(
  found: Audit,
  other: Audit,
  edition: Edition,
  passes: [Pass],
  table: Table,
) {
  require found.fills_groups(edition, passes, table), other.fills_groups(edition, passes, table)
  require differ_only_in_room(found.outcomes, other.outcomes)

  claim found.groups == other.groups
  claim every at, outcome in found.outcomes {
    outcome.fate.group() == other.outcomes[at].fate.group()
  }

  spare_line_up(found.outcomes, other.outcomes)
}

proof fn spare_line_up(outcomes: [Outcome], others: [Outcome]) {
  require differ_only_in_room(outcomes, others)

  claim spare_courses(outcomes) == spare_courses(others)
  claim if spare_placements(outcomes) == spare_placements(others) {
    every at, outcome in outcomes { outcome.fate.group() == others[at].fate.group() }
  }

  decreases outcomes.size

  if outcomes.size > 0 {
    spare_line_up(outcomes[..outcomes.size - 1], others[..others.size - 1])
  }
}

proof fn electives_fill_alike(found: Audit, other: Audit, edition: Edition, end: Int) {
  require 0 <= end <= found.outcomes.size, found.outcomes.size == other.outcomes.size
  require found.fills_electives(edition), other.fills_electives(edition)
  require every at, outcome in found.outcomes {
    outcome.pass == other.outcomes[at].pass
      and outcome.fate.is_like(other.outcomes[at].fate)
      and outcome.fate.group() == other.outcomes[at].fate.group()
  }

  claim found.outcomes[..end] == other.outcomes[..end]

  if end > 0 { electives_fill_alike(found, other, edition, end - 1) }
}

proof fn groups_do_no_harm(found: Audit, edition: Edition, passes: [Pass], table: Table) {
  spec outcomes = found.outcomes
  spec spare = spare_courses(outcomes)
  spec placements = spare_placements(outcomes)
  spec offers = groups.offered(spare, edition.groups, table)

  require found.fills_groups(edition, passes, table), found.fills_electives(edition)
  require found.credits_left
    == found.missing.sum(course => course.credits)
      + found.groups.sum(group => group.credits_left)
      + found.elective_credits_left

  claim found.counts_nothing_twice(edition)
  claim found.has_the_best_placing(edition, table)

  groups.stay_within_their_worth(placements, spare, edition.groups, table)
  groups.credits_are_kept(offers.size, placements, offers, edition.groups)
  each_stays_within_its_worth(outcomes)
  prove every group in found.groups {
    placements.sum(placement => groups.units_in(group.name, placement))
      == outcomes.sum(outcome => groups.units_in(group.name, outcome.fate.group()))
  } by {
    only_spare_passes_count(outcomes, group.name)
  }

  only_spare_passes_count(outcomes, "")
  free_electives_take_all_they_can(outcomes.size, outcomes, edition, found.elective_credits_left)

  spec unfilled = total(placing.rooms_after(offers.size, offers, edition.groups))
  prove found.groups.sum(group => group.credits_left.units) == unfilled
  prove every other: List<Int> { unfilled <= placing.left_by(other, offers, edition.groups) } by {
    placing.no_placing_leaves_less(other, offers, edition.groups)
  }
}

proof fn each_stays_within_its_worth(outcomes: [Outcome]) {
  require groups.are_within_their_worth(spare_placements(outcomes), spare_courses(outcomes))

  claim every outcome in outcomes {
    groups.placed_credits(outcome.fate.group()) <= outcome.pass.course.credits
  }
}

// The hundredths that a pass has for the free electives.
spec fn Outcome.unplaced(self) -> Int {
  if @fate.is_spare() {
    @pass.course.credits.units - groups.placed_credits(@fate.group()).units
  } else {
    0
  }
}

proof fn only_spare_passes_count(outcomes: [Outcome], name: Text) {
  spec placements = spare_placements(outcomes)

  claim placements.sum(placement => groups.units_in(name, placement))
    == outcomes.sum(outcome => groups.units_in(name, outcome.fate.group()))
  claim spare_courses(outcomes).sum(course => course.credits.units)
      - placements.sum(placement => groups.placed_credits(placement).units)
    == outcomes.sum(outcome => outcome.unplaced())
}

proof fn free_electives_take_all_they_can(
  end: Int,
  outcomes: [Outcome],
  edition: Edition,
  left: Credits,
) {
  require 0 <= end <= outcomes.size, fill_free_electives(outcomes, edition, left)
  require every outcome in outcomes {
    groups.placed_credits(outcome.fate.group()) <= outcome.pass.course.credits
  }

  claim edition.elective_credits.units
      - outcomes[..end].sum(outcome => outcome.fate.free_credits()).units
    == max(0, edition.elective_credits.units - outcomes[..end].sum(outcome => outcome.unplaced()))
  claim every outcome in outcomes[..end] {
    groups.placed_credits(outcome.fate.group())
      <= outcome.fate.elective_credits()
      <= outcome.pass.course.credits
  }

  decreases end

  if end > 0 {
    free_electives_take_all_they_can(end - 1, outcomes, edition, left)
  }
}

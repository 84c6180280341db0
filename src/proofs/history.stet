// Why a replay, which keeps only a Standing, agrees with the rules on a student's terms as a whole.
part of history

proof fn advance_follows_the_rules(
  before: Standing?,
  after: Standing?,
  entries: [Entry],
  rules: Rules,
) {
  require entries.size > 0, is_orderly(entries)

  spec entry = entries[entries.size - 1]

  require sums_up(before, entries[..entries.size - 1], rules)
  require after == advance(before, entry, entries[0].term.starts, rules)

  spec is_accepted = if entry.switch_to is some(chosen) { after is some(now) and now.holds(chosen) }

  claim is_accepted == has_no_forbidden_switch(entries, rules)
  claim if is_accepted { sums_up(after, entries, rules) }

  if entry.switch_to is none
      or entry.switch_to is some(chosen) and chosen.opens <= entry.term.starts {
    prove sums_up(after, entries, rules)
  }
}

pub proof fn recent_enough_since(standing: Standing, entries: [Entry], rules: Rules) {
  require sums_up(standing, entries, rules)

  claim entries.last() is some(now)
    and standing.major == now.major
    and standing.today == now.term.starts
  claim every edition: Edition {
    entitlement.is_recent_enough(edition, entries, rules)
      == not entitlement.was_replaced_by(standing.since, edition)
  }
}

pub proof fn holds_what_is_open(standing: Standing?, entries: [Entry], rules: Rules) {
  require sums_up(standing, entries, rules)

  claim every edition: Edition {
    (standing is some(now) and now.holds(edition)) == is_open_to(edition, entries, rules)
  }
}

proof fn step_is_true(
  before: Standing?,
  after: Standing?,
  step: Step,
  entries: [Entry],
  editions: [Edition],
  rules: Rules,
) {
  require entries.size > 0, is_orderly(entries)

  spec entry = entries[entries.size - 1]

  require sums_up(before, entries[..entries.size - 1], rules), sums_up(after, entries, rules)
  require after == advance(before, entry, entries[0].term.starts, rules)
  require step == make_step(entry, before, after, editions)

  claim step.is_last_of(entries, editions, rules)

  holds_what_is_open(before, entries[..entries.size - 1], rules)
  holds_what_is_open(after, entries, rules)
}

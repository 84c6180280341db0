// What follows for advice from the way that a record is laid out.
part of advice

// The claims on a replay are about orderly terms, and a transcript's always are.
proof fn replay_is_true(
  replayed: History,
  record: Record,
  entries: [Entry],
  catalog: Catalog,
  term: Str,
) {
  spec rules = catalog.rules

  require record.is_laid_out_as(entries, catalog, term), entitlement.can_all_be_granted(entries)
  require if is_orderly(entries) {
    history.sums_up(replayed.standing, entries, rules)
      and history.tells(replayed.steps, entries, catalog.editions, rules)
  }

  claim is_orderly(entries) and holds_each_grant(replayed.steps, entries, catalog)
  claim if replayed.standing is some(standing) {
    entries.last()?.major == standing.major and every edition: Edition {
      standing.holds(edition) == is_open_to(edition, entries, rules)
    }
  }

  is_in_order(record, entries, catalog, term)
  grants_are_held(replayed.steps, record, entries, catalog, term)

  // The standing has the last term's major and day, and so holds just what the rules leave open.
  if replayed.standing is some(standing) {
    history.recent_enough_since(standing, entries, rules)
    history.holds_what_is_open(standing, entries, rules)
  }
}

proof fn alternatives_are_right(
  alternatives: [Alternative],
  open: [Edition],
  work: Coursework,
  catalog: Catalog,
) {
  require identical(work.equivalences, catalog.equivalences)
  require every edition in open { catalog.editions.has(edition) }
  require every alternative in alternatives {
    any edition in open {
      alternative.assessment.is_of(edition, work.passes, work.equivalences)
    }
  }

  claim every alternative in alternatives { alternative.assessment.is_right(work.passes, catalog) }
}

proof fn is_in_order(record: Record, entries: [Entry], catalog: Catalog, term: Str) {
  require record.is_laid_out_as(entries, catalog, term)

  claim is_orderly(entries)
}

proof fn quiet_term_does_no_harm(
  steps: [Step],
  at: Int,
  entries: [Entry],
  editions: [Edition],
  rules: Rules,
) {
  require history.tells(steps, entries, editions, rules), 0 <= at < entries.size
  require entries[at].attendance is not :absent, entries[at].switch_to is none
  require if at > 0 { entries[at].major == entries[at - 1].major }

  claim if at > 0 and steps[at - 1].is_continuous { steps[at].is_continuous }
  claim every loss in steps[at].lost { loss.reason is :closed }
}

proof fn grants_are_held(
  steps: [Step],
  record: Record,
  entries: [Entry],
  catalog: Catalog,
  term: Str,
) {
  require record.is_laid_out_as(entries, catalog, term), entitlement.can_all_be_granted(entries)
  require is_orderly(entries), history.tells(steps, entries, catalog.editions, catalog.rules)

  claim holds_each_grant(steps, entries, catalog)

  prove every at, step in steps {
    every edition in catalog.editions {
      if step.petition == edition.name { is_open_to(edition, entries[..=at], catalog.rules) }
    }
  } by {
    grant_is_held(edition, entries[..=at], catalog.rules)
  }
}

proof fn grant_is_held(granted: Edition, entries: [Entry], rules: Rules) {
  require entries.last() is some(now)
    and now.petition == granted
    and now.attendance is :enrolled
    and now.major == granted.major
  require entitlement.can_all_be_granted(entries)

  claim is_open_to(granted, entries, rules)
}

proof fn starts_by_enrolling(record: Record, entries: [Entry], catalog: Catalog, term: Str) {
  require record.is_laid_out_as(entries, catalog, term)

  claim every entry in entries { entries[0].term.starts <= entry.term.starts }
  claim catalog.calendar.terms.has(entries[0].term)
  claim entries[0].term.name == term or any line in record.terms {
    line.term == entries[0].term.name and line.status is :enrolled
  }
}

proof fn outlasts_the_first_term(edition: Edition, entries: [Entry], rules: Rules) {
  require entries.size > 0, every entry in entries { entries[0].term.starts <= entry.term.starts }
  require is_open_to(edition, entries, rules) or is_opened_by_change(edition, entries, rules)

  claim not entitlement.was_replaced_by(entries[0].term.starts, edition)

  rights_follow_the_first_term(entries, rules)
}

proof fn rights_follow_the_first_term(entries: [Entry], rules: Rules) {
  require every entry in entries { entries[0].term.starts <= entry.term.starts }

  claim if entitlement.rights_from(entries, rules) is some(day) { entries[0].term.starts <= day }

  if entries.size > 0 {
    rights_follow_the_first_term(entries[..entries.size - 1], rules)
  }
}

proof fn petitions_keep_open(
  edition: Edition,
  entries: [Entry],
  plain: [Entry],
  shared: Int,
  rules: Rules,
) {
  require entries.size > 0, entitlement.adds_petitions(entries, plain, shared)

  claim if is_open_to(edition, plain, rules) { is_open_to(edition, entries, rules) }
  claim if is_opened_by_change(edition, plain, rules) {
    is_opened_by_change(edition, entries, rules)
  }

  spec last = entries.size - 1
  spec instead = Entry { term: entries[last].term, attendance: :enrolled, major: edition.major }
  petitions_move_rights_back(entries, plain, shared, rules)
  petitions_move_rights_back(entries[..last] + [instead], plain[..last] + [instead], shared, rules)
}

proof fn petitions_move_rights_back(entries: [Entry], plain: [Entry], shared: Int, rules: Rules) {
  require entitlement.adds_petitions(entries, plain, shared)

  claim entitlement.missed_in_a_row(entries) == entitlement.missed_in_a_row(plain)
  claim began(entries, rules) == began(plain, rules)
  claim if entitlement.rights_from(plain, rules) is some(day) {
    entitlement.rights_from(entries, rules) is some(granted) and granted <= day
  }

  if entries.size > max(shared, 0) {
    petitions_move_rights_back(entries[..entries.size - 1], plain[..plain.size - 1], shared, rules)
  }
}

// What the rules say of a student's terms as a whole, for claims to hold the code to. Nothing here
// is built, and it mustn't call the code that it judges.
import time { Date }
import ./continuity { Rules }
import ./editions { Edition }
import ./rights { Entry, Reason }

// The terms run forward, and only an enrollment changes the major or the edition.
pub spec fn is_orderly(entries: [Entry]) -> Bool {
  every at, entry in entries {
    (if at > 0 { entries[at - 1].term.starts <= entry.term.starts })
      and if entry.attendance is not :enrolled {
        entry.switch_to is none
          and entry.petition is none
          and (at == 0 or entry.major == entries[at - 1].major)
      }
  }
}

// Neither approved leave nor an optional term is ever missed.
pub spec fn is_missed(entry: Entry) -> Bool {
  entry.attendance is :absent and not entry.term.optional
}

// Counts the terms missed since the latest enrollment or leave.
pub spec fn missed_in_a_row(entries: [Entry]) -> Int {
  last = entries.last() else return 0
  if last.attendance is not :absent { return 0 }
  missed_in_a_row(entries[..entries.size - 1]) + if is_missed(last) { 1 } else { 0 }
}

// Returns the position of the term in which the present continuous enrollment began, if there is
// one.
pub spec fn began(entries: [Entry], rules: Rules) -> Int? {
  claim if result is some(start) { 0 <= start < entries.size }

  last = entries.last() else return none
  start = began(entries[..entries.size - 1], rules) else {
    return if last.attendance is :enrolled { entries.size - 1 } else { none }
  }

  is_break = missed_in_a_row(entries) > rules.max_missed_in_a_row
    or rules.max_missed_in_total is some(limit) and entries[start..].count(is_missed) > limit
  if is_break { none } else { start }
}

// Returns the day, if any, from which one term of a continuous enrollment has the rights run.
pub spec fn renewal(at: Int, start: Int, entries: [Entry], rules: Rules) -> Date? {
  if not (0 <= start <= at < entries.size) { return none }
  entry = entries[at]
  if at == start or rules.on_major_change is :restart and entry.major != entries[at - 1].major {
    return entry.term.starts
  }

  entry.switch_to?.opens
}

// Returns the day from which the rights run in the last of these terms, if the student has any.
// A renewal moves it forward. Then a petition moves it back to its edition's opening, though not to
// before the first term.
pub spec fn rights_from(entries: [Entry], rules: Rules) -> Date? {
  claim (result is none) == (began(entries, rules) is none)

  start = try began(entries, rules)
  at = entries.size - 1
  now = entries[at]
  earlier = rights_from(entries[..at], rules) else now.term.starts
  day = max(earlier, renewal(at, start, entries, rules) else earlier)
  granted = now.petition else return day
  min(day, max(granted.opens, entries[0].term.starts))
}

// Whether the student may use the edition in the last of these terms.
pub spec fn is_open_to(edition: Edition, entries: [Entry], rules: Rules) -> Bool {
  now = entries.last() else return false
  edition.major == now.major
    and is_running(edition, now.term.starts)
    and is_recent_enough(edition, entries, rules)
}

// Whether the last of these terms has no switch, or one to an edition that's open to the student.
pub spec fn has_no_forbidden_switch(entries: [Entry], rules: Rules) -> Bool {
  if entries.last()?.switch_to is some(chosen) { is_open_to(chosen, entries, rules) }
}

// Whether each petition is for an edition that's running in its term, and outlasted the first term.
pub spec fn can_all_be_granted(entries: [Entry]) -> Bool {
  every entry in entries {
    if entry.petition is some(granted) {
      is_running(granted, entry.term.starts)
        and not was_replaced_by(entries[0].term.starts, granted)
    }
  }
}

// Whether the edition is of another major, and would be open if the last term named that major, in
// place of any major, switch or petition that it has.
pub spec fn is_opened_by_change(edition: Edition, entries: [Entry], rules: Rules) -> Bool {
  now = entries.last() else return false
  instead = Entry { term: now.term, attendance: :enrolled, major: edition.major }
  edition.major != now.major and is_open_to(edition, entries[..entries.size - 1] + [instead], rules)
}

pub spec fn is_running(edition: Edition, day: Date) -> Bool {
  edition.opens <= day and if edition.closes is some(last_day) { day <= last_day }
}

// Whether the student is continuously enrolled, and the edition outlasted the start of their
// rights.
pub spec fn is_recent_enough(edition: Edition, entries: [Entry], rules: Rules) -> Bool {
  rights_from(entries, rules) is some(day) and not was_replaced_by(day, edition)
}

pub spec fn was_replaced_by(day: Date, edition: Edition) -> Bool {
  edition.replaced is some(replaced) and replaced <= day
}

// Whether `name` is that of the edition which binds the student, or none if no edition is open.
pub spec fn names_oldest_open(
  name: Text?,
  entries: [Entry],
  editions: [Edition],
  rules: Rules,
) -> Bool {
  if name is none {
    return every edition in editions { not is_open_to(edition, entries, rules) }
  }

  any oldest in editions {
    name == oldest.name and is_open_to(oldest, entries, rules) and every other in editions {
      if is_open_to(other, entries, rules) { oldest.opens <= other.opens }
    }
  }
}

// Whether the terms are the same, except that `plain` may lack any petition after the first
// `shared`.
pub spec fn adds_petitions(entries: [Entry], plain: [Entry], shared: Int) -> Bool {
  entries.size == plain.size and every at, entry in entries {
    plain[at] == entry or at >= shared and plain[at] == Entry { ..entry, petition: none }
  }
}

// Whether the edition was lost in the last of these terms.
pub spec fn is_lost(edition: Edition, entries: [Entry], rules: Rules) -> Bool {
  entries.size > 0
    and is_open_to(edition, entries[..entries.size - 1], rules)
    and not is_open_to(edition, entries, rules)
}

// Whether this really happened in the last of these terms. A closing comes before any other reason.
pub spec fn is_cause(reason: Reason, edition: Edition, entries: [Entry], rules: Rules) -> Bool {
  entry = entries.last() else return false
  if edition.closes is some(day) and day < entry.term.starts { return reason is :closed }
  match reason {
    :closed => false
    :missed_terms => is_missed(entry) and began(entries, rules) is none
    :changed_major => entry.attendance is :enrolled and entry.major != edition.major
    :switched => entry.attendance is :enrolled
      and entry.switch_to is some(chosen)
      and edition.opens < chosen.opens
  }
}

// With no petition, the rights run from the latest renewal. No other proof needs this. It's a check
// on `rights_from`, which goes term by term as the code does, and so could share a slip with it.
pub proof fn without_a_petition(entries: [Entry], rules: Rules) {
  require every entry in entries { entry.petition is none }

  claim every edition: Edition {
    is_recent_enough(edition, entries, rules)
      == (began(entries, rules) is some(start) and every at in start..entries.size {
        if renewal(at, start, entries, rules) is some(day) { not was_replaced_by(day, edition) }
      })
  }

  if entries.size > 0 { without_a_petition(entries[..entries.size - 1], rules) }
}

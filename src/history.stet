// Replays a student's terms, to find when and why each edition was lost.
import time { Date }
import ./continuity { Attendance, Rules }
import ./editions { Edition }
import ./entitlement {
  began, has_no_forbidden_switch, is_cause, is_lost, is_missed, is_open_to, is_orderly,
  missed_in_a_row, names_oldest_open, rights_from,
}
import ./rights { Entry, Reason, Standing, advance, why_lost }

part proofs/history

pub data Loss { edition: Text, reason: Reason }

pub data Step {
  term: Text,
  attendance: Attendance,
  major: Text,
  is_continuous: Bool,  // False from the term of a break until the next enrollment.
  binding: Text?,
  lost: List<Loss>,
  petition: Text? = none,  // The edition that was granted in this term.
}

pub data History { steps: List<Step>, standing: Standing? }

// The record has the student switch to an edition that they had no right to in that term.
pub data ForbiddenSwitch { term: Text, edition: Text }

ForbiddenSwitch is Shown {
  fn text(self) -> Text {
    "the student had no right to switch to {@edition} in {@term}"
  }
}

// The terms begin with the student's first enrollment.
pub fn replay(entries: [Entry], editions: [Edition], rules: Rules) -> History {
  claim if succeeds { result.steps.size == entries.size }

  // The terms are refused exactly when one switches to an edition that wasn't open to the student.
  claim if is_orderly(entries) {
    succeeds == every at in 0..entries.size { has_no_forbidden_switch(entries[..=at], rules) }
  }

  // A student who enrolls is continuously enrolled from then on, until a break.
  claim if succeeds {
    every at, entry in entries {
      if entry.attendance is :enrolled { result.steps[at].is_continuous }
    }
  }

  // Only a term of absence, and so never approved leave, ends continuous enrollment.
  claim if succeeds {
    every at in 1..entries.size {
      if result.steps[at - 1].is_continuous and entries[at].attendance is not :absent {
        result.steps[at].is_continuous
      }
    }
  }

  claim if succeeds and is_orderly(entries) { sums_up(result.standing, entries, rules) }

  // Each step names the oldest edition that's open, and all that were lost, each for a real cause.
  claim if succeeds and is_orderly(entries) { tells(result.steps, entries, editions, rules) }

  // A step depends on no later term.
  claim if succeeds {
    every at, step in result.steps { step == step_after(entries[..=at], editions, rules) }
  }

  var steps = List<Step>(), standing: Standing? = none
  for at, entry in entries {
    invariant if is_orderly(entries) { sums_up(standing, entries[..at], rules) }
    invariant steps.size == at
    invariant standing == standing_after(entries[..at], rules)
    invariant every done, step in steps { step == step_after(entries[..=done], editions, rules) }
    invariant if is_orderly(entries) {
      every done in 0..at { has_no_forbidden_switch(entries[..=done], rules) }
    }

    invariant if is_orderly(entries) {
      every done, step in steps { step.is_last_of(entries[..=done], editions, rules) }
    }

    after = advance(standing, entry, entries[0].term.starts, rules)
    proof if is_orderly(entries) {
      advance_follows_the_rules(standing, after, entries[..=at], rules)
    }

    if entry.switch_to is some(chosen) and not (after is some(now) and now.holds(chosen)) {
      fail ForbiddenSwitch { term: entry.term.name, edition: chosen.name }
    }

    steps.push(make_step(entry, standing, after, editions))
    prove if is_orderly(entries) { steps[at].is_last_of(entries[..=at], editions, rules) } by {
      step_is_true(standing, after, steps[at], entries[..=at], editions, rules)
    }

    standing = after
  }

  History { steps, standing }
}

fn make_step(entry: Entry, before: Standing?, after: Standing?, editions: [Edition]) -> Step {
  Step {
    term: entry.term.name,
    attendance: entry.attendance,
    major: entry.major,
    is_continuous: after is not none,
    binding: binding_name(after, editions),
    lost: losses(editions, before, after, entry.term.starts),
    petition: entry.petition?.name,
  }
}

fn binding_name(standing: Standing?, editions: [Edition]) -> Text? {
  now = try standing
  now.binding(editions)?.name
}

fn losses(editions: [Edition], standing: Standing?, after: Standing?, day: Date) -> List<Loss> {
  before = standing else return []
  editions.filter_map(edition => {
    some(Loss { edition: edition.name, reason: try why_lost(edition, before, after, day) })
  })
}

// Whether the standing is what the rules make of these terms.
pub spec fn sums_up(standing: Standing?, entries: [Entry], rules: Rules) -> Bool {
  opaque

  start = began(entries, rules) else return standing is none
  now = standing else return false
  last = entries[entries.size - 1]
  now.major == last.major
    and now.today == last.term.starts
    and now.since <= now.today
    and now.missed.in_a_row == missed_in_a_row(entries)
    and now.missed.in_total == entries[start..].count(is_missed)
    and now.missed.in_a_row <= rules.max_missed_in_a_row
    and (if rules.max_missed_in_total is some(limit) { now.missed.in_total <= limit })
    and rights_from(entries, rules) == now.since
}

// These two follow the code, and only serve to show which terms a step depends on.
spec fn standing_after(entries: [Entry], rules: Rules) -> Standing? {
  last = try entries.last()
  advance(standing_after(entries[..entries.size - 1], rules), last, entries[0].term.starts, rules)
}

internal spec fn step_after(entries: [Entry], editions: [Edition], rules: Rules) -> Step? {
  last = try entries.last()
  before = standing_after(entries[..entries.size - 1], rules)
  make_step(last, before, standing_after(entries, rules), editions)
}

pub spec fn tells(steps: [Step], entries: [Entry], editions: [Edition], rules: Rules) -> Bool {
  steps.size == entries.size
    and every at, step in steps { step.is_last_of(entries[..=at], editions, rules) }
}

// Whether the step is a true account of the last of these terms.
internal spec fn Step.is_last_of(
  self,
  entries: [Entry],
  editions: [Edition],
  rules: Rules,
) -> Bool {
  opaque

  entry = entries.last() else return false
  @term == entry.term.name
    and @attendance == entry.attendance
    and @major == entry.major
    and @petition == entry.petition?.name
    and @is_continuous == (began(entries, rules) is not none)
    and names_oldest_open(@binding, entries, editions, rules)
    and (every loss in @lost {
      any edition in editions {
        edition.name == loss.edition
          and is_lost(edition, entries, rules)
          and is_cause(loss.reason, edition, entries, rules)
      }
    })
    and every edition in editions {
      if is_lost(edition, entries, rules) {
        any loss in @lost { loss.edition == edition.name }
      }
    }
}

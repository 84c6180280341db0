// Replays a student's terms, to find when and why each edition was lost.
import time { Date }
import ./continuity { Attendance, Rules }
import ./editions { Edition }
import ./rights { Entry, Reason, Standing, advance, why_lost }

pub data Loss { edition: Text, reason: Reason }

pub data Step {
  term: Text,
  attendance: Attendance,
  major: Text,
  is_continuous: Bool,  // False from the term of a break until the next enrollment.
  binding: Text?,
  lost: List<Loss>,
}

pub data History { steps: List<Step>, standing: Standing? }

// The record has the student switch to an edition that they had no right to in that term.
pub data ForbiddenSwitch { term: Text, edition: Text }

ForbiddenSwitch is Shown {
  fn text(self) -> Text {
    "the student had no right to switch to {@edition} in {@term}"
  }
}

pub fn replay(entries: [Entry], editions: [Edition], rules: Rules) -> History {
  claim if succeeds { result.steps.size == entries.size }

  // A student who enrolls is continuously enrolled from then on, until a break.
  claim if succeeds {
    every at, entry in entries {
      if entry.attendance is :enrolled { result.steps[at].is_continuous }
    }
  }

  // Only a term of absence, and so never approved leave, ends continuous enrollment.
  claim if succeeds {
    every at in 1..entries.size {
      if result.steps[at - 1].is_continuous and entries[at].attendance is not :absent {
        result.steps[at].is_continuous
      }
    }
  }

  var steps = List<Step>(), standing: Standing? = none
  for entry in entries {
    after = advance(standing, entry, rules)
    if entry.switch_to is some(chosen) and not (after is some(now) and now.holds(chosen)) {
      fail ForbiddenSwitch { term: entry.term.name, edition: chosen.name }
    }

    steps.push(Step {
      term: entry.term.name,
      attendance: entry.attendance,
      major: entry.major,
      is_continuous: after is not none,
      binding: binding_name(after, editions),
      lost: losses(editions, standing, after, entry.term.starts),
    })

    standing = after
  }

  History { steps, standing }
}

fn binding_name(standing: Standing?, editions: [Edition]) -> Text? {
  now = try standing
  now.binding(editions)?.name
}

fn losses(editions: [Edition], standing: Standing?, after: Standing?, day: Date) -> List<Loss> {
  before = standing else return []
  editions.filter_map(edition => {
    some(Loss { edition: edition.name, reason: try why_lost(edition, before, after, day) })
  })
}

// The library's main call: which edition binds a student, which others are open, and at what cost.
import json { Json }
import time { Date }
import ./audit { Audit, Coursework }
import ./catalog { Catalog }
import ./continuity { Rules }
import ./editions { Amount, Course, Edition }
import ./entitlement { began, is_open_to, is_opened_by_change, is_orderly, names_oldest_open }
import ./equivalence { Table }
import ./history { History, Step }
import ./record { Pass, Record, RecordError, times_passed }
import ./rights { Entry, Standing }

part promises, proofs/advice

pub data Advice {
  student: Text,
  term: Text,
  major: Text,
  history: List<Step>,
  binding: Assessment?,             // None if the major has no edition open to the student.
  alternatives: List<Alternative>,  // The other open editions, oldest first within each major.
  unused: List<Pass>? = none,       // All the passes, if no edition binds.
  no_edition_in: Text? = none,      // The other major that was asked about, if it adds no edition.
}

pub data Assessment { edition: Text, major: Text, closes: Date?, audit: Audit }

// There's no cost to give if there's no binding edition to switch from.
pub data Alternative { assessment: Assessment, cost: Cost? }

pub data Cost {
  extra_credits: Amount,  // Negative if switching saves credits.
  added: List<Course>,    // Required courses that would be still to take, and aren't now.
  dropped: List<Course>,  // Those that are still to take now, and wouldn't be.
  newly_unused: List<Pass>,
}

pub Advice is Json

// Advises a student who is enrolling in `term`. With `other_major`, the alternatives also have the
// editions that they would hold if this term named that major, in place of any major, switch or
// petition.
pub fn advise(catalog: Catalog, record: Record, term: Str, other_major: Text? = none) -> Advice {
  // `Record.transcript` claims that this has the record's terms and passes, and nothing else.
  spec recorded = record.transcript(catalog, term)

  // Callers' proofs need this in order to use the claims below.
  claim if succeeds { record.transcript(catalog, term) returns _ }

  claim if succeeds {
    result.student == record.student
      and result.term == term
      and recorded.entries.last()?.major == result.major
  }

  claim if succeeds {
    history.tells(result.history, recorded.entries, catalog.editions, catalog.rules)
  }

  // If my history says that an edition was granted, I hold it in that term.
  claim if succeeds { holds_each_grant(result.history, recorded.entries, catalog) }

  // No step of my history depends on a later term.
  claim if succeeds {
    every at, step in result.history {
      step == history.step_after(recorded.entries[..=at], catalog.editions, catalog.rules)
    }
  }

  // The editions offered are exactly those that I hold, and those that the other major would open.
  claim if succeeds {
    every edition in catalog.editions {
      result.offers(edition)
        == (is_open_to(edition, recorded.entries, catalog.rules)
          or other_major == edition.major
            and is_opened_by_change(edition, recorded.entries, catalog.rules))
    }
  }

  // The oldest that I hold binds me.
  claim if succeeds {
    names_oldest_open(result.binding?.edition, recorded.entries, catalog.editions, catalog.rules)
  }

  // Each is an edition of the catalog, with a right audit of all my passes.
  claim if succeeds {
    every assessment in result.assessments() { assessment.is_right(recorded.passes, catalog) }
  }

  // My passes are listed as unused just when no edition binds me.
  claim if succeeds {
    if result.binding is none { result.unused == recorded.passes } else { result.unused is none }
  }

  // I'm told that a major has no edition just when I asked about it, and changing would open none.
  claim if succeeds {
    adds_nothing = other_major is some(major)
      and major != result.major
      and opens_no_edition(major, recorded.entries, catalog)
    result.no_edition_in == if adds_nothing { other_major } else { none }
  }

  // A switch has a cost whenever an edition binds me, and that compares it with the binding one.
  claim if succeeds {
    every alternative in result.alternatives { alternative.is_priced_against(result.binding) }
  }

  transcript = record.transcript(catalog, term)
  replayed = history.replay(transcript.entries, catalog.editions, catalog.rules)
  standing = replayed.standing else panic("an enrollment gives a standing")
  proof replay_is_true(replayed, record, transcript.entries, catalog, term)

  work = Coursework(transcript.passes, catalog.equivalences)
  binding = standing.binding(catalog.editions).map(edition => assess(edition, work))
  var open = standing.held(catalog.editions), no_edition_in: Text? = none
  if other_major is some(major) and major != standing.major {
    opened = held_by_enrolling_in(major, transcript.entries, catalog)
    if opened.is_empty() { no_edition_in = major }
    open.append(opened)
  }

  alternatives = assess_alternatives(open, binding, work)
  proof alternatives_are_right(alternatives, open, work, catalog)
  Advice {
    student: record.student,
    term,
    major: standing.major,
    history: replayed.steps,
    binding,
    alternatives,
    unused: if binding is none { transcript.passes } else { none },
    no_edition_in,
  }
}

// Replays the terms as if the last one named `major`, in place of any major, switch or petition.
fn held_by_enrolling_in(major: Str, entries: [Entry], catalog: Catalog) -> List<Edition> {
  require entries.last() is some(now) and now.major != major

  claim if succeeds and is_orderly(entries) {
    every edition: Edition {
      result.has(edition)
        == (catalog.editions.has(edition)
          and edition.major == major
          and is_opened_by_change(edition, entries, catalog.rules))
    }
  }

  claim if succeeds and is_orderly(entries) {
    result.is_empty() == opens_no_edition(major, entries, catalog)
  }

  if not catalog.has_major(major) { fail RecordError.unknown_major(major) }
  last = entries.size - 1
  instead = entries[..last] + [Entry { term: entries[last].term, attendance: :enrolled, major }]
  replayed = history.replay(instead, catalog.editions, catalog.rules)
  standing = replayed.standing else panic("an enrollment gives a standing")
  standing.held(catalog.editions)
}

// Assesses each of the open editions but the binding one, and prices a switch to it.
fn assess_alternatives(
  open: [Edition],
  binding: Assessment?,
  work: Coursework,
) -> List<Alternative> {
  claim every alternative in result {
    alternative.is_priced_against(binding) and any edition in open {
      alternative.assessment.is_of(edition, work.passes, work.equivalences)
    }
  }

  claim every edition in open {
    binding?.edition == edition.name
      or any alternative in result { alternative.assessment.edition == edition.name }
  }

  var alternatives = List<Alternative>()
  for edition in open {
    if binding?.edition == edition.name { continue }
    assessment = assess(edition, work)
    cost = binding.map(current => switching_cost(current.audit, assessment.audit))
    alternatives.push(Alternative { assessment, cost })
  }

  alternatives
}

fn assess(edition: Edition, work: Coursework) -> Assessment {
  claim result.is_of(edition, work.passes, work.equivalences)

  Assessment {
    edition: edition.name,
    major: edition.major,
    closes: edition.closes,
    audit: audit.audit(edition, work),
  }
}

// Compares two audits of the same passes.
fn switching_cost(current: Audit, other: Audit) -> Cost {
  require current.outcomes.size == other.outcomes.size

  claim result.is_between(current, other)

  var newly_unused = List<Pass>()
  for at, outcome in other.outcomes {
    if outcome.fate is :unused(_) and current.outcomes[at].fate is not :unused(_) {
      newly_unused.push(outcome.pass)
    }
  }

  Cost {
    extra_credits: Amount(other.credits_left) - current.credits_left,
    added: without(other.missing, current.missing),
    dropped: without(current.missing, other.missing),
    newly_unused,
  }
}

fn without(courses: [Course], others: [Course]) -> List<Course> {
  claim result == courses.filter(course => not has_code(others, course.code))

  codes = Set.of(others.map(course => course.code))
  courses.filter(course => not codes.has(course.code))
}

spec fn holds_each_grant(steps: [Step], entries: [Entry], catalog: Catalog) -> Bool {
  opaque

  steps.size == entries.size and every at, step in steps {
    every edition in catalog.editions {
      if step.petition == edition.name { is_open_to(edition, entries[..=at], catalog.rules) }
    }
  }
}

spec fn opens_no_edition(major: Str, entries: [Entry], catalog: Catalog) -> Bool {
  opaque

  every edition in catalog.editions {
    if edition.major == major { not is_opened_by_change(edition, entries, catalog.rules) }
  }
}

spec fn Advice.assessments(self) -> [Assessment] {
  others = @alternatives.map(alternative => alternative.assessment)
  if @binding is some(binding) { [binding] + others } else { others }
}

// The passes that are shown under each edition, and with no edition if none binds.
spec fn Advice.lists_of_passes(self) -> [[Pass]] {
  under_editions = @assessments().map(assessment => assessment.passes())
  if @binding is none { [@unused else []] + under_editions } else { under_editions }
}

spec fn Assessment.passes(self) -> [Pass] { @audit.outcomes.map(outcome => outcome.pass) }

spec fn Advice.offers(self, edition: Edition) -> Bool {
  @binding?.edition == edition.name
    or any alternative in @alternatives { alternative.assessment.edition == edition.name }
}

spec fn Assessment.is_right(self, passes: [Pass], catalog: Catalog) -> Bool {
  any edition in catalog.editions { @is_of(edition, passes, catalog.equivalences) }
}

spec fn Assessment.is_of(self, edition: Edition, passes: [Pass], equivalences: Table) -> Bool {
  @edition == edition.name
    and @major == edition.major
    and @closes == edition.closes
    and @audit.is_right(edition, passes, equivalences)
}

spec fn Alternative.is_priced_against(self, binding: Assessment?) -> Bool {
  current = binding else return @cost is none
  @assessment.edition != current.edition
    and @cost is some(cost)
    and cost.is_between(current.audit, @assessment.audit)
}

spec fn Cost.is_between(self, current: Audit, other: Audit) -> Bool {
  opaque

  current.credits_left + @extra_credits == other.credits_left
    and @added == other.missing.filter(course => not has_code(current.missing, course.code))
    and @dropped == current.missing.filter(course => not has_code(other.missing, course.code))
    and current.outcomes.size == other.outcomes.size
    and @newly_unused
      == range_list(0, other.outcomes.size)
        .filter(
          at => other.outcomes[at].fate is :unused(_)
            and current.outcomes[at].fate is not :unused(_)
        )
        .map(at => other.outcomes[at].pass)
}

spec fn has_code(courses: [Course], code: Text) -> Bool {
  courses.any(course => course.code == code)
}

// The library's main call: which edition binds a student, which others are open, and at what cost.
import json { Json }
import time { Date }
import ./audit { Audit, Coursework }
import ./catalog { Catalog }
import ./editions { Amount, Course, Edition }
import ./history { Step }
import ./record { Pass, Record, RecordError }
import ./rights { Entry, Standing }

pub data Advice {
  student: Text,
  term: Text,
  major: Text,
  history: List<Step>,
  binding: Assessment?,             // None if the major has no edition open to the student.
  alternatives: List<Alternative>,  // The other open editions, oldest first within each major.
}

pub data Assessment { edition: Text, major: Text, closes: Date?, audit: Audit }

// There's no cost to give if there's no binding edition to switch from.
pub data Alternative { assessment: Assessment, cost: Cost? }

pub data Cost {
  extra_credits: Amount,  // Negative if switching saves credits.
  added: List<Course>,    // Required courses that would be still to take, and aren't now.
  dropped: List<Course>,  // Those that are still to take now, and wouldn't be required.
  newly_unused: List<Pass>,
}

pub Advice is Json

// Advises a student who is enrolling in `term`. With `other_major`, the alternatives also have the
// editions that changing to that major in this term would open.
pub fn advise(catalog: Catalog, record: Record, term: Str, other_major: Text? = none) -> Advice {
  transcript = record.transcript(catalog, term)
  replayed = history.replay(transcript.entries, catalog.editions, catalog.rules)
  enrollment = transcript.entries.last() else panic("a transcript ends with an enrollment")
  standing = replayed.standing else panic("an enrollment gives a standing")

  work = Coursework(transcript.passes, catalog.equivalences)
  binding = standing.binding(catalog.editions).map(edition => assess(edition, work))
  var open = standing.held(catalog.editions)
  if other_major is some(major) and major != standing.major {
    open.append(after_changing_to(major, standing, enrollment, catalog).held(catalog.editions))
  }

  var alternatives = List<Alternative>()
  for edition in open {
    if binding?.edition == edition.name { continue }
    assessment = assess(edition, work)
    cost = binding.map(current => switching_cost(current.audit, assessment.audit))
    alternatives.push(Alternative { assessment, cost })
  }

  Advice {
    student: record.student,
    term,
    major: standing.major,
    history: replayed.steps,
    binding,
    alternatives,
  }
}

fn after_changing_to(
  major: Str,
  standing: Standing,
  enrollment: Entry,
  catalog: Catalog,
) -> Standing {
  if not catalog.has_major(major) { fail RecordError.unknown_major(major) }
  change = Entry { term: enrollment.term, attendance: :enrolled, major }
  rights.advance(standing, change, catalog.rules) else panic("an enrollment gives a standing")
}

fn assess(edition: Edition, work: Coursework) -> Assessment {
  Assessment {
    edition: edition.name,
    major: edition.major,
    closes: edition.closes,
    audit: audit.audit(edition, work),
  }
}

// Compares two audits of the same passes.
fn switching_cost(current: Audit, other: Audit) -> Cost {
  require current.outcomes.size == other.outcomes.size

  claim current.credits_left + result.extra_credits == other.credits_left

  var newly_unused = List<Pass>()
  for at, outcome in other.outcomes {
    if outcome.fate is :unused(_) and current.outcomes[at].fate is not :unused(_) {
      newly_unused.push(outcome.pass)
    }
  }

  Cost {
    extra_credits: Amount(other.credits_left) - current.credits_left,
    added: without(other.missing, current.missing),
    dropped: without(current.missing, other.missing),
    newly_unused,
  }
}

fn without(courses: [Course], others: [Course]) -> List<Course> {
  codes = Set.of(others.map(course => course.code))
  courses.filter(course => not codes.has(course.code))
}

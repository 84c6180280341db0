// What a student's passes count as under one edition, and what is left to earn.
import json { Json }
import ./editions { Amount, Course, Credits, Edition }
import ./equivalence { Earned, Table }
import ./record { Pass }

pub type Fate = converted(Conversion) | elective(Elective) | unused(Unused)

pub Fate is Json { tag = :member("kind") }

// The required courses that a pass earns or helps to earn. One that's still required earns itself.
pub data Conversion { counts_as: List<Text> }

// The credits that count, which are fewer than the course's if it's the one that fills the
// electives.
pub data Elective { credits: Credits }

pub data Unused { reason: Waste }

// A repeat is a pass in a course that earlier passes had already earned, under any code.
pub type Waste = repeat | electives_full

pub data Outcome { pass: Pass, fate: Fate }

pub data Audit {
  outcomes: List<Outcome>,
  missing: List<Course>,
  elective_credits_left: Credits,
  credits_left: Credits,
}

// A student's passes, ready to be audited. The repeats are the same under every edition, so they're
// found once.
pub type Coursework { passes: [Pass], equivalences: read Table, repeats: List<Bool> }
  claim @repeats.size == @passes.size
  claim every at, is_repeat in @repeats {
    is_repeat == is_given_earlier(at, @passes, @equivalences)
  }

pub fn Coursework.new(passes: [Pass], equivalences: Table) -> Coursework {
  claim result.passes == passes and result.equivalences.rows == equivalences.rows

  repeats = equivalences.repeats(passes.map(pass => pass.course.code))
  Coursework { passes, equivalences, repeats }
}

pub fn audit(edition: Edition, work: Coursework) -> Audit {
  claim result.outcomes.size == work.passes.size

  // A course that my earlier passes gave me, under any code, never earns me elective credit. Unless
  // a required course rests on it, it's called a repeat, even if the electives are full.
  claim every at, outcome in result.outcomes {
    if is_given_earlier(at, work.passes, work.equivalences) {
      outcome.fate is :converted(_) or outcome.fate.is_repeat()
    }
  }

  // A pass that they didn't give me is never called a repeat.
  claim every at, outcome in result.outcomes {
    if outcome.fate.is_repeat() { is_given_earlier(at, work.passes, work.equivalences) }
  }

  required = edition.required.map(course => course.code)
  earned = work.equivalences.carry(work.passes.map(pass => pass.course.code), required)
  settle(edition, work.passes, earned, work.repeats)
}

fn settle(edition: Edition, passes: [Pass], earned: Earned, repeats: [Bool]) -> Audit {
  require repeats.size == passes.size

  // Every pass appears once, in order.
  claim result.outcomes.size == passes.size
  claim every at, outcome in result.outcomes { outcome.pass == passes[at] }

  // A pass is converted exactly when a required course rests on it, so it's never an elective too.
  claim every at, outcome in result.outcomes {
    (outcome.fate is :converted(_))
      == edition.required.any(course => helps_earn(at, course.code, earned))
  }

  // Any other pass is called a repeat exactly when it is one.
  claim every at, outcome in result.outcomes {
    outcome.fate is :converted(_) or outcome.fate.is_repeat() == repeats[at]
  }

  // No elective counts for more than it's worth, and none is turned away while there's room.
  claim every outcome in result.outcomes {
    outcome.fate.elective_credits() <= outcome.pass.course.credits
  }

  claim every outcome in result.outcomes {
    if outcome.fate == :unused(Unused { reason: :electives_full }) {
      result.elective_credits_left == 0
    }
  }

  // What's left is the edition's electives less those kept, and each required course not earned.
  claim result.elective_credits_left
    == edition.elective_credits - result.outcomes.sum(outcome => outcome.fate.elective_credits())
  claim result.missing == edition.required.filter(course => not earned.has(course.code))
  claim result.credits_left
    == result.missing.sum(course => course.credits) + result.elective_credits_left

  var outcomes = List<Outcome>(), room: Credits = edition.elective_credits
  for position, pass in passes {
    fate = fate_of(position, pass.course, repeats[position], edition.required, earned, room)
    room -= fate.elective_credits()
    outcomes.push(Outcome { pass, fate })
  }

  missing = edition.required.filter(course => not earned.has(course.code))
  credits_left = missing.sum(course => course.credits) + room
  Audit { outcomes, missing, elective_credits_left: room, credits_left }
}

fn fate_of(
  position: Int,
  course: Course,
  is_repeat: Bool,
  required: [Course],
  earned: Earned,
  room: Credits,
) -> Fate {
  counts_as =
    required.filter(target => helps_earn(position, target.code, earned)).map(target => target.code)
  if not counts_as.is_empty() { return :converted(Conversion { counts_as }) }
  if is_repeat { return :unused(Unused { reason: :repeat }) }
  if room == 0 { return :unused(Unused { reason: :electives_full }) }
  :elective(Elective { credits: min(course.credits, room) })
}

fn helps_earn(position: Int, code: Str, earned: Earned) -> Bool {
  earned.get(code) is some(passes) and passes.has(position)
}

pub fn Fate.elective_credits(self) -> Credits {
  if self is :elective(kept) { kept.credits } else { 0 }
}

spec fn Fate.is_repeat(self) -> Bool { self is :unused(unused) and unused.reason is :repeat }

spec fn is_given_earlier(at: Int, passes: [Pass], equivalences: Table) -> Bool {
  codes = passes.map(pass => pass.course.code)
  0 <= at < codes.size and equivalences.gives(codes[..at], codes[at])
}

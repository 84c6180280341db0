// What a student's passes count as under one edition, and what is left to earn.
import json { Json }
import ./editions { Amount, Course, Credits, Edition }
import ./equivalence { Earned, Table }
import ./groups { Placement, Progress }
import ./offers { total }
import ./placing
import ./record { Pass }

part proofs/audit

pub type Fate = converted(Conversion) | elective(Elective) | unused(Unused)

pub Fate is Json { tag = :member("kind") }

// The required courses that a pass earns or helps to earn. One that's still required earns itself.
pub data Conversion { counts_as: List<Text> }

// All the credits that count, in a group or as free. They're fewer than the course's if there's no
// room for the rest.
pub data Elective { credits: Credits, group: Placement? = none }

pub data Unused { reason: Waste }

// A repeat is a retake that isn't converted: the student's other passes give its course.
pub type Waste = repeat | electives_full

pub data Outcome { pass: Pass, fate: Fate }

pub data Audit {
  outcomes: List<Outcome>,
  missing: List<Course>,
  groups: List<Progress> = [],
  elective_credits_left: Credits,  // The free ones.
  credits_left: Credits,
}

// A student's passes, ready to be audited. The retakes are the same under every edition, so they're
// found once.
pub type Coursework {
  pub readonly passes: [Pass],
  pub readonly equivalences: read Table,
  retakes: List<Bool>,
  order: List<Int>,     // The passes' positions, with the retakes last.
  in_turn: List<Text>,  // Their codes in that order, which is how they're credited.
}
  claim @order == retakes_last(passed_codes(@passes), @equivalences)
  claim @in_turn == codes_at(@order, passed_codes(@passes))
  claim @retakes.size == @passes.size
  claim every at, is_retake in @retakes {
    is_retake == @equivalences.is_retake(at, passed_codes(@passes))
  }

pub fn Coursework.new(passes: [Pass], equivalences: Table) -> Coursework {
  claim result.passes == passes and identical(result.equivalences, equivalences)

  retakes = equivalences.retakes(passes.map(pass => pass.course.code))
  positions = List.filled_by(passes.size, at => at)
  order = positions.filter(at => not retakes[at]) + positions.filter(at => retakes[at])
  Coursework {
    passes,
    equivalences,
    retakes,
    order,
    in_turn: order.map(at => passes[at].course.code),
  }
}

// Finds the passes that are spent on each required course, by their positions in the record.
fn Coursework.carry(self, required: [Text]) -> Earned {
  claim @is_carried_to(result, required)

  var earned = Earned()
  for course, turns in @equivalences.carry(@in_turn, wanted: required, required: required) {
    earned[course] = @positions_of(turns)
  }

  earned
}

fn Coursework.positions_of(self, turns: Set<Int>) -> Set<Int> {
  claim every turn, at in @order { result.has(at) == turns.has(turn) }

  proof order_has_each_pass_once(self)
  Set.of(turns.keys().map(turn => @order[turn]))
}

pub fn audit(edition: Edition, work: Coursework) -> Audit {
  claim result.is_right(edition, work.passes, work.equivalences)

  // No required course rests on a pass that's shown as an elective or as unused.
  claim every course in edition.required {
    result.missing.has(course)
      or work.equivalences.credits(result.converted_codes(), required_codes(edition), course.code)
  }

  // A course that my earlier passes gave me, under any code, never earns me elective credit. Unless
  // a required course rests on it, it's called a repeat, even if the electives are full.
  claim every at, outcome in result.outcomes {
    if is_given_earlier(at, work.passes, work.equivalences) {
      outcome.fate is :converted(_) or outcome.fate.is_repeat()
    }
  }

  // Nor does one that my other passes give me, earlier or later, retakes aside. And a pass is
  // called a repeat only if they do give it.
  claim every at, outcome in result.outcomes {
    outcome.fate is :converted(_)
      or outcome.fate.is_repeat() == is_given_by_others(at, work.passes, work.equivalences)
  }

  earned = work.carry(edition.required.map(course => course.code))
  var outcomes = work.convert(edition.required, earned)
  spare = courses_of_spare_passes(outcomes)
  filling = groups.fill(edition.groups, spare, work.passes, work.equivalences)
  proof groups.stay_within_their_worth(filling.placements, spare, edition.groups, work.equivalences)
  room = keep_electives(edit outcomes, filling.placements, edition)
  missing = edition.required.filter(course => not earned.has(course.code))
  found = add_up(outcomes, missing, filling.progress, room)

  proof conversions_are_right(found, edition, work, earned)
  proof retakes_are_given_by_others(work)
  proof groups_do_no_harm(found, edition, work.passes, work.equivalences)
  found
}

// The order of the table's rows never changes an audit.
pub proof fn order_of_rows_is_ignored(edition: Edition, work: Coursework, shuffled: Coursework) {
  require work.passes == shuffled.passes
  require is_permutation(work.equivalences.rows, shuffled.equivalences.rows)

  claim if audit(edition, work) returns found and audit(edition, shuffled) returns other {
    found == other
  }

  if audit(edition, work) returns found and audit(edition, shuffled) returns other {
    is_right_in_any_order(found, edition, work, shuffled.equivalences)
    only_one_is_right(found, other, edition, work.passes, shuffled.equivalences)
  }
}

// A spare pass is one that's neither converted nor already earned. This is its fate, unless room is
// found for it.
const no_room: Fate = :unused(Unused { reason: :electives_full })

// Gives each pass the fate that it has before any is kept as an elective.
fn Coursework.convert(self, required: [Course], earned: Earned) -> List<Outcome> {
  claim result.size == @passes.size and has_no_electives(result)
  claim every at, outcome in result {
    outcome.pass == @passes[at]
      and outcome.fate.converts_to(required.filter(course => helps_earn(at, course.code, earned)))
      and (outcome.fate is :converted(_) or outcome.fate.is_repeat() == @retakes[at])
  }

  List.filled_by(@passes.size, at => Outcome {
    pass: @passes[at],
    fate: first_fate(at, @retakes[at], required, earned),
  })
}

fn first_fate(position: Int, is_retake: Bool, required: [Course], earned: Earned) -> Fate {
  counts_as =
    required.filter(target => helps_earn(position, target.code, earned)).map(target => target.code)
  if not counts_as.is_empty() { return :converted(Conversion { counts_as }) }
  if is_retake { :unused(Unused { reason: :repeat }) } else { no_room }
}

fn courses_of_spare_passes(outcomes: [Outcome]) -> List<Course> {
  proved require has_no_electives(outcomes)

  claim result == spare_courses(outcomes)

  outcomes.filter_map(outcome => {
    if outcome.fate == no_room { some(outcome.pass.course) } else { none }
  })
}

// Gives each spare pass the next of the placements, and then what room there is among the free
// electives. Returns the room that's left there.
fn keep_electives(
  edit outcomes: List<Outcome>,
  placements: [Placement?],
  edition: Edition,
) -> Credits {
  proved require has_no_electives(outcomes)
  proved require groups.are_within_their_worth(placements, spare_courses(outcomes))

  claim differ_only_in_room(outcomes, old outcomes)
  claim spare_courses(outcomes) == spare_courses(old outcomes) by {
    spare_line_up(outcomes, old outcomes)
  }

  claim spare_placements(outcomes) == placements
  claim fill_free_electives(outcomes, edition, result)

  // No pass is turned away while there's room.
  claim every outcome in outcomes {
    if outcome.fate == :unused(Unused { reason: :electives_full }) { result == 0 }
  }

  var room = edition.elective_credits, next = 0
  for at in 0..outcomes.size {
    invariant differ_only_in_room(outcomes, old outcomes) and outcomes[at..] == (old outcomes)[at..]
    invariant next == spare_courses((old outcomes)[..at]).size
    invariant 0 <= next <= placements.size
      and spare_placements(outcomes[..at]) == placements[..next]
    invariant fill_free_electives(outcomes[..at], edition, room)
    invariant every outcome in outcomes[..at] {
      if outcome.fate == no_room { room == 0 }
    }

    if outcomes[at].fate != no_room { continue }
    fate = spare_fate(outcomes[at].pass.course, placements[next], room)
    room -= fate.free_credits()
    outcomes[at].fate = fate
    next += 1
  }

  room
}

// What a spare pass doesn't put in a group counts as free, as far as there's room.
fn spare_fate(course: Course, group: Placement?, room: Credits) -> Fate {
  if group is none and room == 0 { return no_room }
  placed: Credits = group?.credits else 0
  :elective(Elective { credits: placed + min(course.credits - placed, room), group })
}

fn add_up(
  take outcomes: List<Outcome>,
  take missing: List<Course>,
  take progress: List<Progress>,
  elective_credits_left: Credits,
) -> Audit {
  credits_left = missing.sum(course => course.credits)
    + progress.sum(group => group.credits_left)
    + elective_credits_left
  Audit { outcomes, missing, groups: progress, elective_credits_left, credits_left }
}

fn helps_earn(position: Int, code: Str, earned: Earned) -> Bool {
  earned.get(code) is some(passes) and passes.has(position)
}

pub fn Fate.elective_credits(self) -> Credits {
  claim match self {
    :elective(kept) => result == kept.credits
    :converted(_) | :unused(_) => result == 0
  }

  if self is :elective(kept) { kept.credits } else { 0 }
}

// The part of an elective's credits that isn't in a group.
internal fn Fate.free_credits(self) -> Amount {
  :elective(kept) = self else return 0
  Amount(kept.credits) - (kept.group?.credits else 0)
}

// All that the rules ask of an audit of these passes.
internal spec fn Audit.is_right(
  self,
  edition: Edition,
  passes: [Pass],
  equivalences: Table,
) -> Bool {
  opaque

  @has_every_pass(passes)
    and @converts_in_turn(edition, passes, equivalences)
    and @spends_just_enough(edition, equivalences)
    and @spends_nothing_on_passed_courses(passes, equivalences)
    and @names_repeats(passes, equivalences)
    and @fills_groups(edition, passes, equivalences)
    and @fills_electives(edition)
    and @owes_the_rest(edition, passes, equivalences)
    and @counts_nothing_twice(edition)
    and @has_the_best_placing(edition, equivalences)
}

// Every pass appears once, in order.
internal spec fn Audit.has_every_pass(self, passes: [Pass]) -> Bool {
  @outcomes.size == passes.size and every at, outcome in @outcomes { outcome.pass == passes[at] }
}

// A pass is converted to the required courses that it's spent on, when the retakes come last.
spec fn Audit.converts_in_turn(
  self,
  edition: Edition,
  passes: [Pass],
  equivalences: Table,
) -> Bool {
  passed = passed_codes(passes)
  required = required_codes(edition)
  order = retakes_last(passed, equivalences)
  every turn, at in order {
    @outcomes.get(at) is some(outcome)
      and outcome.fate.converts_to(
        edition.required.filter(
          course => equivalences.is_spent(turn, codes_at(order, passed), required, course.code)
        )
      )
  }
}

// The passes that are shown as counting toward a course would earn it by themselves, and wouldn't
// with any one of them left out.
spec fn Audit.spends_just_enough(self, edition: Edition, equivalences: Table) -> Bool {
  required = required_codes(edition)
  (every course in edition.required {
    @missing.has(course) or equivalences.credits(@codes_toward(course.code), required, course.code)
  })
    and every at, outcome in @outcomes {
      every code: Text {
        if outcome.fate.counts_toward(code) {
          not equivalences.credits(@other_codes_toward(code, at), required, code)
        }
      }
    }
}

// If I pass a course, and that isn't a retake, none of my other passes is spent on it.
spec fn Audit.spends_nothing_on_passed_courses(self, passes: [Pass], equivalences: Table) -> Bool {
  passed = passed_codes(passes)
  every at, code in passed {
    equivalences.is_retake(at, passed) or every other, outcome in @outcomes {
      if outcome.fate.counts_toward(code) { other == at }
    }
  }
}

// Any other pass is called a repeat exactly when it's a retake.
spec fn Audit.names_repeats(self, passes: [Pass], equivalences: Table) -> Bool {
  every at, outcome in @outcomes {
    outcome.fate is :converted(_)
      or outcome.fate.is_repeat() == equivalences.is_retake(at, passed_codes(passes))
  }
}

// The spare passes are placed in the groups by the rules of groups.stet and placing.stet.
spec fn Audit.fills_groups(self, edition: Edition, passes: [Pass], equivalences: Table) -> Bool {
  offers = groups.offered(spare_courses(@outcomes), edition.groups, equivalences)
  groups.are_placed(spare_placements(@outcomes), offers, edition.groups)
    and groups.shows_progress(@groups, offers, edition.groups, passes, equivalences)
}

// What remains of each fills the free electives in order, in full if there's room for all of it.
spec fn Audit.fills_electives(self, edition: Edition) -> Bool {
  fill_free_electives(@outcomes, edition, @elective_credits_left)
}

spec fn fill_free_electives(outcomes: [Outcome], edition: Edition, left: Credits) -> Bool {
  left == edition.elective_credits - outcomes.sum(outcome => outcome.fate.free_credits())
    and every at, outcome in outcomes {
      room = edition.elective_credits - outcomes[..at].sum(earlier => earlier.fate.free_credits())
      placed = groups.placed_credits(outcome.fate.group())
      match outcome.fate {
        :elective(kept) => (room > 0 or kept.group is not none)
          and kept.credits == placed + min(outcome.pass.course.credits - placed, room)
        :unused(unused) => unused.reason is :repeat or room == 0
        :converted(_) => true
      }
    }
}

// What's left is each required course that the table doesn't credit, and the unfilled credits of
// the groups and the free electives.
spec fn Audit.owes_the_rest(self, edition: Edition, passes: [Pass], equivalences: Table) -> Bool {
  @missing == edition.required.filter(
    course => not equivalences.credits(passed_codes(passes), required_codes(edition), course.code)
  )
    and @credits_left
      == @missing.sum(course => course.credits)
        + @groups.sum(group => group.credits_left)
        + @elective_credits_left
}

// No elective counts for more than it's worth, and what it has in a group is part of that. Each
// group has gained just the credits of the passes that are shown in it.
spec fn Audit.counts_nothing_twice(self, edition: Edition) -> Bool {
  opaque

  (every outcome in @outcomes {
    groups.placed_credits(outcome.fate.group())
      <= outcome.fate.elective_credits()
      <= outcome.pass.course.credits
  })
    and if editions.have_own_names(edition.groups) {
      every group in @groups {
        group.credits.units - group.credits_left.units
          == @outcomes.sum(outcome => groups.units_in(group.name, outcome.fate.group()))
      }
    }
}

// No other placing of the spare passes, with the rest of their credits free, leaves fewer to earn.
spec fn Audit.has_the_best_placing(self, edition: Edition, equivalences: Table) -> Bool {
  opaque

  spare = spare_courses(@outcomes)
  offers = groups.offered(spare, edition.groups, equivalences)
  every other: List<Int> {
    unfilled = placing.left_by(other, offers, edition.groups)
    placed = edition.groups.sum(group => group.credits.units) - unfilled
    free = spare.sum(course => course.credits.units) - placed
    @credits_left.units
      <= @missing.sum(course => course.credits.units)
        + unfilled
        + max(0, edition.elective_credits.units - free)
  }
}

spec fn Coursework.is_carried_to(self, earned: Earned, required: [Text]) -> Bool {
  (every course: Text {
    earned.has(course)
      == (required.has(course) and @equivalences.credits(@in_turn, required, course))
  })
    and every course, behind in earned {
      every turn, at in @order {
        behind.has(at) == @equivalences.is_spent(turn, @in_turn, required, course)
      }
    }
}

spec fn Audit.converts_as(self, earned: Earned, edition: Edition) -> Bool {
  every at, outcome in @outcomes {
    outcome.fate.converts_to(edition.required.filter(course => helps_earn(at, course.code, earned)))
  }
}

spec fn Audit.converted_codes(self) -> [Text] {
  @outcomes
    .filter(outcome => outcome.fate is :converted(_))
    .map(outcome => outcome.pass.course.code)
}

spec fn Audit.codes_toward(self, code: Text) -> [Text] {
  @outcomes
    .filter(outcome => outcome.fate.counts_toward(code))
    .map(outcome => outcome.pass.course.code)
}

spec fn Audit.other_codes_toward(self, code: Text, at: Int) -> [Text] {
  range_list(0, @outcomes.size)
    .filter(other => other != at and @outcomes[other].fate.counts_toward(code))
    .map(other => @outcomes[other].pass.course.code)
}

spec fn Fate.converts_to(self, courses: [Course]) -> Bool {
  :converted(conversion) = self else return courses.is_empty()
  conversion.counts_as == courses.map(course => course.code) and not courses.is_empty()
}

spec fn Fate.counts_toward(self, code: Text) -> Bool {
  self is :converted(conversion) and conversion.counts_as.has(code)
}

spec fn required_codes(edition: Edition) -> [Text] { edition.required.map(course => course.code) }

spec fn passed_codes(passes: [Pass]) -> [Text] { passes.map(pass => pass.course.code) }

spec fn retakes_last(passed: [Text], equivalences: Table) -> [Int] {
  positions = range_list(0, passed.size)
  positions.filter(at => not equivalences.is_retake(at, passed))
    + positions.filter(at => equivalences.is_retake(at, passed))
}

spec fn codes_at(positions: [Int], passed: [Text]) -> [Text] {
  positions.map(at => passed.get(at) else "")
}

spec fn Fate.is_repeat(self) -> Bool { self is :unused(unused) and unused.reason is :repeat }

spec fn Fate.is_spare(self) -> Bool { self is not :converted(_) and not @is_repeat() }

spec fn Fate.group(self) -> Placement? {
  if self is :elective(kept) { kept.group } else { none }
}

spec fn has_no_electives(outcomes: [Outcome]) -> Bool {
  every outcome in outcomes { outcome.fate is not :elective(_) }
}

spec fn spare_courses(outcomes: [Outcome]) -> [Course] {
  outcomes.filter(outcome => outcome.fate.is_spare()).map(outcome => outcome.pass.course)
}

spec fn spare_placements(outcomes: [Outcome]) -> [Placement?] {
  outcomes.filter(outcome => outcome.fate.is_spare()).map(outcome => outcome.fate.group())
}

// Whether the passes and their fates are the same, but for the room in the groups and the
// electives.
spec fn differ_only_in_room(outcomes: [Outcome], others: [Outcome]) -> Bool {
  outcomes.size == others.size and every at, outcome in outcomes {
    outcome.pass == others[at].pass and outcome.fate.is_like(others[at].fate)
  }
}

spec fn Fate.is_like(self, other: Fate) -> Bool {
  if self is :converted(_) or other is :converted(_) {
    self == other
  } else {
    @is_repeat() == other.is_repeat()
  }
}

spec fn is_given_earlier(at: Int, passes: [Pass], equivalences: Table) -> Bool {
  codes = passed_codes(passes)
  0 <= at < codes.size and equivalences.gives(codes[..at], codes[at])
}

spec fn is_given_by_others(at: Int, passes: [Pass], equivalences: Table) -> Bool {
  codes = passed_codes(passes)
  0 <= at < codes.size and equivalences.gives(other_originals(at, codes, equivalences), codes[at])
}

// The passes that aren't retakes, apart from this one.
spec fn other_originals(at: Int, passed: [Text], equivalences: Table) -> [Text] {
  range_list(0, passed.size)
    .filter(other => other != at and not equivalences.is_retake(other, passed))
    .map(other => passed[other])
}

// The table of equivalent courses, which carries passes through renames, splits and merges.
import json { Json }

part proofs/equivalence

// Having all the courses in `from` earns all those in `to`, but not the other way around.
pub data Row { from: Codes, to: Codes, one_is_enough: Bool = false }

pub type Codes = List<Text> where not it.is_empty(), "must name a course"

pub Row is Json

pub type Table { pub readonly rows: List<Row>, rows_from: RowIndex, rows_to: RowIndex }
  claim every _, indexes in @rows_from {
    every index in indexes { index < @rows.size }
  }
  claim every _, indexes in @rows_to {
    every index in indexes { index < @rows.size }
  }
  claim every index, row in @rows {
    every code in row.from { @rows_from.get(code) is some(indexes) and indexes.has(index) }
  }
  claim every index, row in @rows {
    every code in row.to { @rows_to.get(code) is some(indexes) and indexes.has(index) }
  }

// For each course, the positions of the rows that name it on one side.
type RowIndex = Map<Text, List<Size>>

pub fn Table.new(rows: [Row]) -> Table {
  claim result.rows == rows

  var rows_from = RowIndex(), rows_to = RowIndex()
  for index, row in rows {
    for code in row.from { rows_from.get_or_insert(code, []).push(index) }
    for code in row.to { rows_to.get_or_insert(code, []).push(index) }
  }

  Table { rows: copy rows, rows_from, rows_to }
}

// For each course that a student is credited with, the positions of the passes that first earned
// it.
pub type Earned = Map<Text, Set<Int>>

// Carries each pass in turn as far as the table takes it. A course in `required` counts as itself
// and goes no further, so that an edition which lists both an old course and its replacement needs
// both.
pub fn Table.carry(self, passed: [Text], required: [Text]) -> Earned {
  // Every pass is credited, and so is all that the table gives for what is credited.
  claim every code in passed { result.has(code) }
  claim honors(@rows, result.keys(), required)

  // Nothing else is: the result lies within every set that has the passes and honors the table.
  claim is_warranted(result, passed, @rows, required)
  claim every course: Text { result.has(course) == @credits(passed, required, course) }

  // The passes behind a course would earn it by themselves, and none is there without a part in it.
  claim @is_traced(result, passed, required)

  // A course that's passed before anything else has earned it rests on that pass alone.
  claim every at in 0..passed.size { @stands_alone(at, result, passed, required) }

  stops = Set.of(required)
  var earned = Earned(), carried = Set<Text>()
  for position, code in passed {
    invariant every earlier in passed[..position] { earned.has(earlier) }
    invariant is_in_progress(earned, carried, [], @rows, required)
    invariant is_warranted(earned, passed, @rows, required)
    invariant @is_traced(earned, passed, required)
    invariant every at in 0..position { @stands_alone(at, earned, passed, required) }
    invariant every _, behind in earned {
      every at in behind { at < position }
    }

    proof earned_by_earlier_passes(self, earned, passed, position, required)
    if earned.has(code) { continue }
    prove every course: Text {
      if @credits(passed[..position], required, course) { earned.has(course) }
    } by {
      nothing_else_is_credited(self, earned, passed[..position], required)
    }

    earned[code] = Set.of([position])

    var waiting: List<Text> = [code]
    while waiting.pop() is some(source) {
      invariant every earlier in passed[..=position] { earned.has(earlier) }
      invariant is_in_progress(earned, carried, waiting, @rows, required)
      invariant is_warranted(earned, passed, @rows, required)
      invariant @is_traced(earned, passed, required)
      invariant every at in 0..=position { @stands_alone(at, earned, passed, required) }
      invariant every _, behind in earned {
        every at in behind { at <= position }
      }

      invariant every course: Text {
        if @credits(passed[..position], required, course) { earned.has(course) }
      }

      if stops.has(source) { continue }
      carried.add(source)
      spec before = earned
      waiting.append(@credit_rows_from(source, carried, edit earned))
      proof rows_keep_the_trace(self, before, earned, carried, passed, position, required)
    }
  }

  proof nothing_else_is_credited(self, earned, passed, required)
  earned
}

// Says of each pass whether it's a retake. Unlike `carry`, this follows the rows past required
// courses, since what a student has already studied is the same under every edition.
pub fn Table.retakes(self, passed: [Text]) -> List<Bool> {
  claim result.size == passed.size
  claim every at, is_retake in result { is_retake == @is_retake(at, passed) }

  // One sweep finds those that the earlier passes give, and spares them the search below.
  var retakes = List<Bool>(), given = Set<Text>()
  for code in passed {
    retakes.push(given.has(code))
    @give(code, edit given)
  }

  firsts = first_positions(passed)
  var later = Set<Text>()
  for at, code in reverse passed {
    if retakes[at] { continue }
    others = @sources(code, given)
      .filter(source => later.has(source) or firsts.get(source) is some(first) and first < at)
    retakes[at] = @earns(others.keys(), code)
    if not retakes[at] { later.add(code) }
  }

  retakes
}

fn first_positions(passed: [Text]) -> Map<Text, Int> {
  var firsts = Map<Text, Int>()
  for at, code in passed { _ = firsts.get_or_insert(code, at) }
  firsts
}

// Finds the courses in `given` that can have a part in giving this one, which include itself. No
// other pass matters to it, and these are usually few.
fn Table.sources(self, course: Text, given: Set<Text>) -> Set<Text> {
  var sources = Set<Text>(), waiting: List<Text> = [course]
  while waiting.pop() is some(code) {
    if sources.has(code) { continue }
    sources.add(code)
    indexes = @rows_to.get(code) else continue
    for index in indexes {
      row = @rows[index]
      if row.is_met(given) { waiting.append(row.from.filter(source => given.has(source))) }
    }
  }

  sources
}

fn Table.earns(self, passed: [Text], course: Text) -> Bool {
  var given = Set<Text>()
  for code in passed { @give(code, edit given) }
  given.has(course)
}

// Adds a course to `given`, with all that the rows then give.
fn Table.give(self, course: Text, edit given: Set<Text>) {
  proved require honors(@rows, given.keys(), [])

  claim given.has(course) and given.has_all(old given) and honors(@rows, given.keys(), [])
  claim every bound: List<Text> {
    if bound.has(course)
        and (every code in old given { bound.has(code) })
        and honors(@rows, bound, []) {
      (every code in given { bound.has(code) })
    }
  }

  var waiting: List<Text> = [course]
  while waiting.pop() is some(source) {
    invariant given.has(course) or waiting.has(course)
    invariant every row in @rows {
      if row.is_met(given) {
        every code in row.to { given.has(code) or waiting.has(code) }
      }
    }

    invariant every bound: List<Text> {
      if bound.has(course)
          and (every code in old given { bound.has(code) })
          and honors(@rows, bound, []) {
        (every code in given { bound.has(code) }) and every code in waiting { bound.has(code) }
      }
    }

    if given.has(source) { continue }
    given.add(source)
    waiting.append(@offered_for(source, given))
  }
}

// Lists the new courses of each row that `source` helps to meet.
fn Table.offered_for(self, source: Str, given: Set<Text>) -> List<Text> {
  claim every code in result {
    any row in @rows { row.is_met(given) and row.to.has(code) }
  }

  claim every row in @rows {
    if row.from.has(source) and row.is_met(given) {
      every code in row.to { result.has(code) }
    }
  }

  var offered = List<Text>()
  indexes = @rows_from.get(source) else return offered
  for at, index in indexes {
    invariant every done in indexes[..at] {
      if @rows[done].is_met(given) {
        every code in @rows[done].to { offered.has(code) }
      }
    }

    if @rows[index].is_met(given) { offered.extend(@rows[index].to) }
  }

  offered
}

// Applies each row that `source` helps to meet, and returns the courses that this newly earns.
fn Table.credit_rows_from(
  self,
  source: Str,
  carried: Set<Text>,
  edit earned: Earned,
) -> List<Text> {
  claim every code: Text {
    earned.has(code) == ((old earned).has(code) or result.has(code))
  }

  claim every code in result {
    any row in @rows { row.is_met(carried) and row.to.has(code) }
  }

  claim every row in @rows {
    if row.from.has(source) and row.is_met(carried) {
      every code in row.to { earned.has(code) }
    }
  }

  claim if every code in carried { (old earned).has(code) } {
    is_extension(earned, old earned, @rows, carried)
  }

  var added = List<Text>()
  indexes = @rows_from.get(source) else return added
  for at, index in indexes {
    invariant if every code in carried { (old earned).has(code) } {
      is_extension(earned, old earned, @rows, carried)
    }

    invariant every done in indexes[..at] {
      if @rows[done].is_met(carried) {
        every code in @rows[done].to { earned.has(code) }
      }
    }

    if @rows[index].is_met(carried) { added.append(@rows[index].credit(carried, edit earned)) }
  }

  added
}

fn Row.is_met(self, carried: Set<Text>) -> Bool {
  if @one_is_enough {
    @from.any(code => carried.has(code))
  } else {
    @from.all(code => carried.has(code))
  }
}

// Credits the row's new courses to the passes behind its old ones, and returns those that weren't
// credited already.
fn Row.credit(self, carried: Set<Text>, edit earned: Earned) -> List<Text> {
  claim every code: Text {
    earned.has(code) == ((old earned).has(code) or @to.has(code))
  }

  claim every code: Text {
    result.has(code) == (@to.has(code) and not (old earned).has(code))
  }

  claim every code, behind in old earned { identical(earned.get(code), some(behind)) }
  claim every code, behind in earned {
    (old earned).has(code) or @pools(behind, carried, old earned)
  }

  added = @to.filter(code => not earned.has(code))
  passes = passes_behind(@from.filter(code => carried.has(code)), earned)
  for code in added { earned[code] = passes }
  added
}

fn passes_behind(codes: [Text], earned: Earned) -> Set<Int> {
  claim every at: Int {
    result.has(at) == any code in codes { earned.get(code) is some(behind) and behind.has(at) }
  }

  var passes = Set<Int>()
  for code in codes {
    passes.add_all(earned.get(code) else panic("only what's earned is carried"))
  }

  passes
}

// Whether `passed` gives a course, directly or by any chain of rows: nobody could have those passes
// and all that the rows promise, and still lack it. No edition has a say in this.
pub spec fn Table.gives(self, passed: [Text], course: Text) -> Bool {
  every bound: List<Text> {
    if (every code in passed { bound.has(code) }) and honors(@rows, bound, []) { bound.has(course) }
  }
}

// The same, under an edition: a course in `required` counts toward no other.
pub spec fn Table.credits(self, passed: [Text], required: [Text], course: Text) -> Bool {
  every bound: List<Text> {
    if (every code in passed { bound.has(code) }) and honors(@rows, bound, required) {
      bound.has(course)
    }
  }
}

// Whether a pass's course is given by the other passes, leaving out the later ones that are
// retakes.
pub spec fn Table.is_retake(self, at: Int, passed: [Text]) -> Bool {
  0 <= at < passed.size and @gives(passed[..at] + @originals_from(at + 1, passed), passed[at])
}

// The passes from `start` on that aren't retakes.
spec fn Table.originals_from(self, start: Int, passed: [Text]) -> [Text] {
  decreases passed.size - start

  if not (0 <= start < passed.size) { return [] }
  later = @originals_from(start + 1, passed)
  if @gives(passed[..start] + later, passed[start]) { later } else { [passed[start]] + later }
}

// Whether the course is earned, and not without this pass, given all the earlier ones and the later
// ones that are spent on it.
pub spec fn Table.is_spent(self, at: Int, passed: [Text], required: [Text], course: Text) -> Bool {
  0 <= at < passed.size
    and @credits(passed, required, course)
    and not @credits(passed[..at] + @spent_from(at + 1, passed, required, course), required, course)
}

// The passes from `start` on that the course can't be earned without, judged from last to first.
spec fn Table.spent_from(self, start: Int, passed: [Text], required: [Text], course: Text) -> [Text] {
  decreases passed.size - start

  if not (0 <= start < passed.size) { return [] }
  later = @spent_from(start + 1, passed, required, course)
  if @credits(passed[..start] + later, required, course) { later } else { [passed[start]] + later }
}

// Whether the passes at these positions would be credited with the course, with no others.
pub spec fn Table.are_enough(
  self,
  behind: Set<Int>,
  passed: [Text],
  required: [Text],
  course: Text,
) -> Bool {
  every bound: List<Text> {
    if (every at, code in passed {
      if behind.has(at) { bound.has(code) }
    }) and honors(@rows, bound, required) {
      bound.has(course)
    }
  }
}

// Whether `start` is the course, or a chain of rows leads there without going on from a required
// one.
pub spec fn Table.leads(self, start: Text, required: [Text], course: Text) -> Bool {
  every reach: List<Text> {
    if reach.has(start) and follows_every_link(@rows, reach, required) { reach.has(course) }
  }
}

spec fn follows_every_link(rows: [Row], reach: [Text], required: [Text]) -> Bool {
  every row in rows {
    if any code in row.from { reach.has(code) and not required.has(code) } {
      every code in row.to { reach.has(code) }
    }
  }
}

// Whether a pass has a part in earning the course: it leads there, and the earlier ones hadn't
// earned it.
pub spec fn Table.has_part_in(
  self,
  at: Int,
  passed: [Text],
  required: [Text],
  course: Text,
) -> Bool {
  0 <= at < passed.size
    and @leads(passed[at], required, course)
    and not @credits(passed[..at], required, course)
}

// Whether the passes behind each course are enough to earn it, and each has a part in that.
pub spec fn Table.is_traced(self, earned: Earned, passed: [Text], required: [Text]) -> Bool {
  opaque

  every course, behind in earned {
    @are_enough(behind, passed, required, course)
      and every at in behind { @has_part_in(at, passed, required, course) }
  }
}

// Whether no other pass is behind this one's course, unless the earlier ones had earned it.
pub spec fn Table.stands_alone(
  self,
  at: Int,
  earned: Earned,
  passed: [Text],
  required: [Text],
) -> Bool {
  0 <= at < passed.size
    and (@credits(passed[..at], required, passed[at])
      or earned.get(passed[at]) is some(behind) and every other in behind { other == at })
}

// Whether `behind` is all the passes behind the row's carried courses, and no others.
spec fn Row.pools(self, behind: Set<Int>, carried: Set<Text>, earned: Earned) -> Bool {
  every at: Int {
    behind.has(at) == any code in @from {
      carried.has(code) and earned.get(code) is some(passes) and passes.has(at)
    }
  }
}

// Whether `after` keeps all of `before`, and has its other courses from rows that are met.
spec fn is_extension(after: Earned, before: Earned, rows: [Row], carried: Set<Text>) -> Bool {
  opaque

  (every code, behind in before { identical(after.get(code), some(behind)) })
    and every code, behind in after {
      before.has(code) or any row in rows {
        row.is_met(carried) and row.to.has(code) and row.pools(behind, carried, before)
      }
    }
}

// Whether a student who has `courses` has been given all that the rows promise them.
spec fn honors(rows: [Row], courses: [Text], required: [Text]) -> Bool {
  every row in rows {
    if qualifies(row, courses, required) {
      every code in row.to { courses.has(code) }
    }
  }
}

spec fn qualifies(row: Row, courses: [Text], required: [Text]) -> Bool {
  if row.one_is_enough {
    any code in row.from { courses.has(code) and not required.has(code) }
  } else {
    every code in row.from { courses.has(code) and not required.has(code) }
  }
}

spec fn is_warranted(earned: Earned, passed: [Text], rows: [Row], required: [Text]) -> Bool {
  every bound: List<Text> {
    if (every code in passed { bound.has(code) }) and honors(rows, bound, required) {
      every code, _ in earned { bound.has(code) }
    }
  }
}

// Each earned course is required, carried or waiting, and the rows of the carried ones are applied.
spec fn is_in_progress(
  earned: Earned,
  carried: Set<Text>,
  waiting: [Text],
  rows: [Row],
  required: [Text],
) -> Bool {
  (every code in carried { earned.has(code) and not required.has(code) })
    and (every code in waiting { earned.has(code) })
    and (every code, _ in earned { required.has(code) or carried.has(code) or waiting.has(code) })
    and (every row in rows {
      if row.is_met(carried) {
        every code in row.to { earned.has(code) }
      }
    })
}

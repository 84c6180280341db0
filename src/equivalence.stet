// The table of equivalent courses, which carries passes through renames, splits and merges.
import json { Json }

// Having all the courses in `from` earns all those in `to`, but not the other way around.
pub data Row { from: Codes, to: Codes, one_is_enough: Bool = false }

pub type Codes = List<Text> where not it.is_empty(), "must name a course"

pub Row is Json

pub type Table { pub readonly rows: List<Row>, rows_from: RowIndex, rows_to: RowIndex }
  claim every _, indexes in @rows_from {
    every index in indexes { index < @rows.size }
  }
  claim every _, indexes in @rows_to {
    every index in indexes { index < @rows.size }
  }
  claim every index, row in @rows {
    every code in row.from { @rows_from.get(code) is some(indexes) and indexes.has(index) }
  }
  claim every index, row in @rows {
    every code in row.to { @rows_to.get(code) is some(indexes) and indexes.has(index) }
  }

// For each course, the positions of the rows that name it on one side.
type RowIndex = Map<Text, List<Size>>

pub fn Table.new(rows: [Row]) -> Table {
  claim result.rows == rows

  var rows_from = RowIndex(), rows_to = RowIndex()
  for index, row in rows {
    for code in row.from { rows_from.get_or_insert(code, []).push(index) }
    for code in row.to { rows_to.get_or_insert(code, []).push(index) }
  }

  Table { rows: copy rows, rows_from, rows_to }
}

// For each required course that a student is credited with, the positions of the passes spent on
// it.
pub type Earned = Map<Text, Set<Int>>

// Carries each pass in turn as far as the table takes it. A course in `required` counts as itself
// and goes no further, so that an edition which lists both an old course and its replacement needs
// both.
pub fn Table.carry(self, passed: [Text], required: [Text]) -> Earned {
  claim every course: Text {
    result.has(course) == (required.has(course) and @credits(passed, required, course))
  }

  claim every course, behind in result {
    every at: Int { behind.has(at) == @is_spent(at, passed, required, course) }
  }

  stops = Set.of(required)
  firsts = first_positions(passed)
  var earned = Earned(), given = Set<Text>()
  for position, code in passed {
    for course in @give([code], stops, edit given) {
      if not stops.has(course) { continue }
      earned[course] = @spent_on(course, passed[..=position], firsts, stops, given)
    }
  }

  earned
}

// Goes through the passes from last to first, and keeps those that the course can't do without.
fn Table.spent_on(
  self,
  course: Text,
  passed: [Text],
  firsts: Map<Text, Int>,
  stops: Set<Text>,
  given: Set<Text>,
) -> Set<Int> {
  sources = @sources(course, stops, given)

  // With just one way to each source, none can stand in for another, so there's nothing to try.
  has_choice = sources.any(code => {
    is_passed = firsts.get(code) is some(first) and first < passed.size
    @has_several_ways(code, is_passed, stops, given)
  })

  var spent = Set<Int>(), later = Set<Text>()
  for at, code in reverse passed {
    if not sources.has(code) or firsts.get(code) != at { continue }
    if has_choice and @earns(remaining(sources, firsts, at, later), stops, course) { continue }
    spent.add(at)
    later.add(code)
  }

  spent
}

fn Table.has_several_ways(
  self,
  course: Text,
  is_passed: Bool,
  stops: Set<Text>,
  given: Set<Text>,
) -> Bool {
  match @met_rows(@rows_to, [course], stops, given) {
    [] => false
    [only] => is_passed or @rows[only].one_is_enough
    else => true
  }
}

// Says of each pass whether it's a retake. Unlike `carry`, this follows the rows past required
// courses, since what a student has already studied is the same under every edition.
pub fn Table.retakes(self, passed: [Text]) -> List<Bool> {
  claim result.size == passed.size
  claim every at, is_retake in result { is_retake == @is_retake(at, passed) }

  // One sweep finds those that the earlier passes give, and spares them the search below.
  no_stops = Set<Text>()
  var retakes = List<Bool>(), given = Set<Text>()
  for code in passed {
    retakes.push(given.has(code))
    _ = @give([code], no_stops, edit given)
  }

  firsts = first_positions(passed)
  var later = Set<Text>()
  for at, code in reverse passed {
    if retakes[at] { continue }
    sources = @sources(code, no_stops, given)
    retakes[at] = @earns(remaining(sources, firsts, at, later), no_stops, code)
    if not retakes[at] { later.add(code) }
  }

  retakes
}

fn first_positions(passed: [Text]) -> Map<Text, Int> {
  var firsts = Map<Text, Int>()
  for at, code in passed { _ = firsts.get_or_insert(code, at) }
  firsts
}

// Lists the sources that were passed before `at`, or are among the later passes that are kept.
fn remaining(sources: Set<Text>, firsts: Map<Text, Int>, at: Int, later: Set<Text>) -> List<Text> {
  sources.keys().filter(code => later.has(code) or firsts.get(code) is some(first) and first < at)
}

// Finds the courses in `given` that can have a part in earning this one, which include itself. No
// other pass matters to it, and these are usually few.
fn Table.sources(self, course: Text, stops: Set<Text>, given: Set<Text>) -> Set<Text> {
  var sources = Set.of([course]), fresh: List<Text> = [course]
  while not fresh.is_empty() {
    used = @met_rows(@rows_to, fresh, stops, given)
      .flat_map(index => @rows[index].from.filter(code => is_carried(code, stops, given)))
    fresh = add_new(used, edit sources)
  }

  sources
}

fn Table.earns(self, passed: [Text], stops: Set<Text>, course: Text) -> Bool {
  var given = Set<Text>()
  _ = @give(passed, stops, edit given)
  given.has(course)
}

// Adds courses to `given`, with all that the rows then give, and returns those that are new. It
// works in rounds, so that a wide merge is tested once for many of its courses.
fn Table.give(self, courses: [Text], stops: Set<Text>, edit given: Set<Text>) -> List<Text> {
  var added = List<Text>(), fresh = add_new(courses, edit given)
  while not fresh.is_empty() {
    offered = @met_rows(@rows_from, fresh, stops, given).flat_map(index => @rows[index].to)
    added.append(fresh)
    fresh = add_new(offered, edit given)
  }

  added
}

// Adds courses to `known`, and returns those that weren't there.
fn add_new(courses: [Text], edit known: Set<Text>) -> List<Text> {
  var fresh = List<Text>()
  for code in courses {
    if known.has(code) { continue }
    known.add(code)
    fresh.push(code)
  }

  fresh
}

// Finds the rows that `side` lists for any of these courses, and that are met.
fn Table.met_rows(
  self,
  side: RowIndex,
  courses: [Text],
  stops: Set<Text>,
  given: Set<Text>,
) -> List<Size> {
  var listed = Set<Size>()
  for code in courses {
    if side.get(code) is some(indexes) { listed.extend(indexes) }
  }

  listed.keys().filter(index => @rows[index].is_met(stops, given))
}

fn Row.is_met(self, stops: Set<Text>, given: Set<Text>) -> Bool {
  if @one_is_enough {
    @from.any(code => is_carried(code, stops, given))
  } else {
    @from.all(code => is_carried(code, stops, given))
  }
}

fn is_carried(code: Text, stops: Set<Text>, given: Set<Text>) -> Bool {
  given.has(code) and not stops.has(code)
}

// Whether `passed` gives a course, directly or by any chain of rows: nobody could have those passes
// and all that the rows promise, and still lack it. No edition has a say in this.
pub spec fn Table.gives(self, passed: [Text], course: Text) -> Bool {
  every bound: List<Text> {
    if (every code in passed { bound.has(code) }) and honors(@rows, bound, []) { bound.has(course) }
  }
}

// The same, under an edition: a course in `required` counts toward no other.
pub spec fn Table.credits(self, passed: [Text], required: [Text], course: Text) -> Bool {
  every bound: List<Text> {
    if (every code in passed { bound.has(code) }) and honors(@rows, bound, required) {
      bound.has(course)
    }
  }
}

// Whether a pass's course is given by the other passes, leaving out the later ones that are
// retakes.
pub spec fn Table.is_retake(self, at: Int, passed: [Text]) -> Bool {
  0 <= at < passed.size and @gives(passed[..at] + @originals_from(at + 1, passed), passed[at])
}

// The passes from `start` on that aren't retakes.
spec fn Table.originals_from(self, start: Int, passed: [Text]) -> [Text] {
  decreases passed.size - start

  if not (0 <= start < passed.size) { return [] }
  later = @originals_from(start + 1, passed)
  if @gives(passed[..start] + later, passed[start]) { later } else { [passed[start]] + later }
}

// Whether the course is earned, and not without this pass, given all the earlier ones and the later
// ones that are spent on it.
pub spec fn Table.is_spent(self, at: Int, passed: [Text], required: [Text], course: Text) -> Bool {
  0 <= at < passed.size
    and @credits(passed, required, course)
    and not @credits(passed[..at] + @spent_from(at + 1, passed, required, course), required, course)
}

// The passes from `start` on that the course can't be earned without, judged from last to first.
spec fn Table.spent_from(
  self,
  start: Int,
  passed: [Text],
  required: [Text],
  course: Text,
) -> [Text] {
  decreases passed.size - start

  if not (0 <= start < passed.size) { return [] }
  later = @spent_from(start + 1, passed, required, course)
  if @credits(passed[..start] + later, required, course) { later } else { [passed[start]] + later }
}

// Whether a student who has `courses` has been given all that the rows promise them.
spec fn honors(rows: [Row], courses: [Text], required: [Text]) -> Bool {
  every row in rows {
    if qualifies(row, courses, required) {
      every code in row.to { courses.has(code) }
    }
  }
}

spec fn qualifies(row: Row, courses: [Text], required: [Text]) -> Bool {
  if row.one_is_enough {
    any code in row.from { courses.has(code) and not required.has(code) }
  } else {
    every code in row.from { courses.has(code) and not required.has(code) }
  }
}

// The table of equivalent courses, which carries passes through renames, splits and merges.
import json { Json }

part tracer, proofs/equivalence

// Having all the courses in `from` earns all those in `to`, but not the other way around.
pub data Row { from: Codes, to: Codes, one_is_enough: Bool = false }

pub type Codes = List<Text> where not it.is_empty(), "must name a course"

pub Row is Json

pub type Table { pub readonly rows: List<Row>, rows_from: RowIndex, rows_to: RowIndex }
  claim every _, indexes in @rows_from {
    every index in indexes { index < @rows.size }
  }
  claim every code, indexes in @rows_to {
    every index in indexes { index < @rows.size and @rows[index].to.has(code) }
  }
  claim every index, row in @rows {
    every code in row.from { @rows_from.get(code) is some(indexes) and indexes.has(index) }
  }
  claim every index, row in @rows {
    every code in row.to { @rows_to.get(code) is some(indexes) and indexes.has(index) }
  }

// For each course, the positions of the rows that name it on one side.
type RowIndex = Map<Text, List<Size>>

pub fn Table.new(rows: [Row]) -> Table {
  claim result.rows == rows

  var rows_from = RowIndex(), rows_to = RowIndex()
  for index, row in rows {
    for code in row.from { rows_from.get_or_insert(code, []).push(index) }
    for code in row.to { rows_to.get_or_insert(code, []).push(index) }
  }

  Table { rows: copy rows, rows_from, rows_to }
}

// For each wanted course that a student is credited with, the positions of the passes spent on it.
pub type Earned = Map<Text, Set<Int>>

// Carries each pass in turn as far as the table takes it, toward the `wanted` courses. A course in
// `required` counts as itself and goes no further, so that an edition which lists both an old
// course and its replacement needs both.
pub fn Table.carry(self, passed: [Text], wanted: [Text], required: [Text]) -> Earned {
  claim every course: Text {
    result.has(course) == (wanted.has(course) and @credits(passed, required, course))
  }

  claim every course, behind in result {
    every at: Int { behind.has(at) == @is_spent(at, passed, required, course) }
  }

  tracer = Tracer(self, passed, required)
  goals = Set.of(wanted)
  var earned = Earned(), given = Set<Text>()
  for position, code in passed {
    invariant tracer.has_earned(given, position)
    invariant every course: Text {
      earned.has(course) == (wanted.has(course) and given.has(course))
    }

    invariant every course, behind in earned {
      every at: Int { behind.has(at) == @is_spent(at, passed, required, course) }
    }

    spec before = given
    added = tracer.give([code], edit given)
    prove tracer.has_earned(given, position + 1)
    for done, course in added {
      invariant every other: Text {
        earned.has(other) == (wanted.has(other) and (before.has(other) or added[..done].has(other)))
      }

      invariant every other, behind in earned {
        every at: Int { behind.has(at) == @is_spent(at, passed, required, other) }
      }

      if goals.has(course) {
        earned[course] = tracer.spent_on(course, position + 1, given)
      }
    }
  }

  proof nothing_else_is_credited(self, given.keys(), passed, required)
  earned
}

// Finds all the courses that these passes give, directly or by any chain of rows.
pub fn Table.given_by(self, passed: [Text]) -> Set<Text> {
  claim every course: Text { result.has(course) == @gives(passed, course) }

  var given = Set<Text>()
  _ = Tracer(self, passed, required: []).give(passed, edit given)
  proof nothing_else_is_credited(self, given.keys(), passed, [])
  given
}

// Says of each pass whether it's a retake. Unlike `carry`, this follows the rows past required
// courses, since what a student has already studied is the same under every edition.
pub fn Table.retakes(self, passed: [Text]) -> List<Bool> {
  claim result.size == passed.size
  claim every at, is_retake in result { is_retake == @is_retake(at, passed) }

  tracer = Tracer(self, passed, required: [])

  // One sweep finds those that the earlier passes give, which then need no search of their own.
  var retakes = List<Bool>(), given = Set<Text>()
  for position, code in passed {
    invariant tracer.has_earned(given, position) and retakes.size == position
    invariant every at, is_retake in retakes { is_retake == @gives(passed[..at], passed[at]) }

    proof nothing_else_is_credited(self, given.keys(), passed[..position], [])
    retakes.push(given.has(code))
    _ = tracer.give([code], edit given)
  }

  var later = Set<Text>()
  for at, code in reverse passed {
    invariant every other, is_retake in retakes {
      is_retake
        == if other < at {
          @gives(passed[..other], passed[other])
        } else {
          @is_retake(other, passed)
        }
    }

    invariant has_just(later, @originals_from(at, passed))
    invariant every kept in later { given.has(kept) }

    if retakes[at] { continue }
    sources = tracer.sources(code, given)
    proof sources_decide(tracer, at, later, code, sources, given)
    proof is_retake_when(self, at, passed, later)
    retakes[at] = tracer.earns_without(at, later, code, sources)
    prove retakes[at] == @is_retake(at, passed)
    if not retakes[at] { later.add(code) }
  }

  retakes
}

// Whether `passed` gives a course, directly or by any chain of rows: nobody could have those passes
// and all that the rows promise, and still lack it. No edition has a say in this.
pub spec fn Table.gives(self, passed: [Text], course: Text) -> Bool { @credits(passed, [], course) }

// The same, under an edition: a course in `required` counts toward no other.
pub spec fn Table.credits(self, passed: [Text], required: [Text], course: Text) -> Bool {
  every bound: List<Text> {
    if (every code in passed { bound.has(code) }) and honors(@rows, bound, required) {
      bound.has(course)
    }
  }
}

// Whether a pass's course is given by the other passes, leaving out the later ones that are
// retakes.
pub spec fn Table.is_retake(self, at: Int, passed: [Text]) -> Bool {
  0 <= at < passed.size and @gives(passed[..at] + @originals_from(at + 1, passed), passed[at])
}

// The passes from `start` on that aren't retakes.
spec fn Table.originals_from(self, start: Int, passed: [Text]) -> [Text] {
  decreases passed.size - start

  if not (0 <= start < passed.size) { return [] }
  later = @originals_from(start + 1, passed)
  if @gives(passed[..start] + later, passed[start]) { later } else { [passed[start]] + later }
}

// Whether the course is earned, and not without this pass, given all the earlier ones and the later
// ones that are spent on it.
pub spec fn Table.is_spent(self, at: Int, passed: [Text], required: [Text], course: Text) -> Bool {
  0 <= at < passed.size
    and @credits(passed, required, course)
    and not @credits(passed[..at] + @spent_from(at + 1, passed, required, course), required, course)
}

// The passes from `start` on that the course can't be earned without, judged from last to first.
spec fn Table.spent_from(
  self,
  start: Int,
  passed: [Text],
  required: [Text],
  course: Text,
) -> [Text] {
  decreases passed.size - start

  if not (0 <= start < passed.size) { return [] }
  later = @spent_from(start + 1, passed, required, course)
  if @credits(passed[..start] + later, required, course) { later } else { [passed[start]] + later }
}

// Whether a student who has `courses` has been given all that the rows promise them.
spec fn honors(rows: [Row], courses: [Text], required: [Text]) -> Bool {
  every row in rows {
    if qualifies(row, courses, required) {
      every code in row.to { courses.has(code) }
    }
  }
}

spec fn qualifies(row: Row, courses: [Text], required: [Text]) -> Bool {
  if row.one_is_enough {
    any code in row.from { courses.has(code) and not required.has(code) }
  } else {
    every code in row.from { courses.has(code) and not required.has(code) }
  }
}

spec fn has_just(courses: Set<Text>, listed: [Text]) -> Bool {
  (every code in courses { listed.has(code) }) and every code in listed { courses.has(code) }
}

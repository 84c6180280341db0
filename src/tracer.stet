// Follows the table's rows from a student's passes, and finds which of them a course can do
// without.
part of equivalence

// A course in `required` counts toward no other.
type Tracer {
  table: read Table,
  passed: [Text],
  required: [Text],
  stops: Set<Text>,        // The required courses, for quick lookups.
  firsts: Map<Text, Int>,  // The position of each course's first pass.
}
  claim every code: Text { @stops.has(code) == @required.has(code) }
  claim every code, first in @firsts { 0 <= first < @passed.size and @passed[first] == code }
  claim every at, code in @passed { @firsts.get(code) is some(first) and first <= at }

fn Tracer.new(table: Table, passed: [Text], required: [Text]) -> Tracer {
  claim identical(result.table, table) and result.passed == passed and result.required == required

  var firsts = Map<Text, Int>()
  for at, code in passed { _ = firsts.get_or_insert(code, at) }
  Tracer { table, passed, required, stops: Set.of(required), firsts }
}

// Goes through the passes before `end` from last to first, and keeps those that the course can't do
// without. `given` is all that they earn.
fn Tracer.spent_on(self, course: Text, end: Int, given: Set<Text>) -> Set<Int> {
  proved require 0 <= end <= @passed.size and @covers(given, end)
  proved require @credits(@passed[..end], course)

  claim every at: Int {
    result.has(at) == @table.is_spent(at, @passed, @required, course)
  }

  sources = @sources(course, given)

  // With just one way to each source, none can stand in for another, so there's nothing to try.
  has_choice = sources.any(code => @has_several_ways(code, end, given))

  proof nothing_later_is_spent(@table, end, @passed, @required, course)

  var spent = Set<Int>(), later = Set<Text>()
  for at, code in reverse @passed[..end] {
    invariant every other: Int {
      spent.has(other) == (at <= other and @table.is_spent(other, @passed, @required, course))
    }

    invariant has_just(later, @table.spent_from(at, @passed, @required, course))
    invariant every kept in later { @passed[..end].has(kept) and not @passed[..at].has(kept) }

    proof is_spent_when(self, at, end, later, course, sources, given)
    if not sources.has(code) or @is_passed_before(at, code) { continue }
    if has_choice and @earns_without(at, later, course, sources) { continue }
    spent.add(at)
    later.add(code)
  }

  spent
}

fn Tracer.has_several_ways(self, course: Text, end: Int, given: Set<Text>) -> Bool {
  proved require 0 <= end <= @passed.size

  claim result or @has_one_way(course, end, given)

  match @met_rows(@table.rows_to, [course], given) {
    [] => false
    [only] => @is_passed_before(end, course) or @table.rows[only].one_is_enough
    else => true
  }
}

// Whether the passes before `at`, with the later ones that are kept, earn the course.
fn Tracer.earns_without(self, at: Int, later: Set<Text>, course: Text, sources: Set<Text>) -> Bool {
  proved require 0 <= at <= @passed.size

  claim result == @credits(@among(sources, at, later), course)

  others = sources.keys().filter(code => @is_passed_before(at, code) or later.has(code))
  var given = Set<Text>()
  _ = @give(others, edit given)
  proof nothing_else_is_credited(@table, given.keys(), others, @required)
  given.has(course)
}

fn Tracer.is_passed_before(self, end: Int, course: Text) -> Bool {
  claim if 0 <= end <= @passed.size { result == @passed[..end].has(course) }

  @firsts.get(course) is some(first) and first < end
}

// Finds the courses in `given` that can have a part in earning this one, which include itself. No
// other pass matters to it, and these are usually few.
fn Tracer.sources(self, course: Text, given: Set<Text>) -> Set<Text> {
  claim @are_sources(result, course, given)

  var sources = Set.of([course]), fresh: List<Text> = [course]
  while not fresh.is_empty() {
    invariant sources.has(course) and every code in fresh { sources.has(code) }
    invariant every row in @table.rows {
      if @meets(row, given) and (any code in row.to { sources.has(code) and not fresh.has(code) }) {
        every code in row.from {
          if given.has(code) and not @required.has(code) { sources.has(code) }
        }
      }
    }

    invariant every reach: List<Text> {
      if reach.has(course) and @reaches_back(reach, given) {
        every code in sources { reach.has(code) }
      }
    }

    fresh = add_new(@used_for(fresh, given), edit sources)
  }

  sources
}

// Lists the old courses that `given` brings to each met row that leads to one of these.
fn Tracer.used_for(self, courses: [Text], given: Set<Text>) -> List<Text> {
  claim every code in result {
    @is_carried(code, given) and any row in @table.rows {
      row.from.has(code) and @meets(row, given) and any course in courses { row.to.has(course) }
    }
  }

  claim every row in @table.rows {
    if @meets(row, given) and (any course in courses { row.to.has(course) }) {
      every code in row.from {
        if @is_carried(code, given) { result.has(code) }
      }
    }
  }

  named = @met_rows(@table.rows_to, courses, given).flat_map(index => @table.rows[index].from)
  prove every row in @table.rows {
    if @meets(row, given) and (any course in courses { row.to.has(course) }) {
      every code in row.from { named.has(code) }
    }
  }

  named.filter(code => @is_carried(code, given))
}

// Adds courses to `given`, with all that the rows then give, and returns those that are new. It
// works in rounds, so that a wide merge is tested once for many of its courses.
fn Tracer.give(self, courses: [Text], edit given: Set<Text>) -> List<Text> {
  proved require honors(@table.rows, given.keys(), @required)

  claim given.has_all(old given) and every code in courses { given.has(code) }
  claim honors(@table.rows, given.keys(), @required)
  claim every code: Text {
    result.has(code) == (given.has(code) and not (old given).has(code))
  }

  // Nothing is added that the rows don't promise.
  claim every bound: List<Text> {
    if (every code in courses { bound.has(code) })
        and (every code in old given { bound.has(code) })
        and honors(@table.rows, bound, @required) {
      every code in given { bound.has(code) }
    }
  }

  var added = List<Text>(), fresh = add_new(courses, edit given)
  while not fresh.is_empty() {
    invariant given.has_all(old given) and every code in courses { given.has(code) }
    invariant every code: Text {
      (added.has(code) or fresh.has(code)) == (given.has(code) and not (old given).has(code))
    }

    invariant every row in @table.rows {
      if @meets(row, given) {
        (any code in row.from { fresh.has(code) }) or every code in row.to { given.has(code) }
      }
    }

    invariant every bound: List<Text> {
      if (every code in courses { bound.has(code) })
          and (every code in old given { bound.has(code) })
          and honors(@table.rows, bound, @required) {
        every code in given { bound.has(code) }
      }
    }

    spec before = given
    offered = @offered_for(fresh, given)
    prove every row in @table.rows {
      if @meets(row, given) {
        every code in row.to { given.has(code) or offered.has(code) }
      }
    }

    added.append(fresh)
    fresh = add_new(offered, edit given)
    prove every row in @table.rows {
      if @meets(row, given) {
        @meets(row, before) or any code in row.from { fresh.has(code) }
      }
    }
  }

  added
}

// Lists the new courses of each row that one of these helps to meet.
fn Tracer.offered_for(self, courses: [Text], given: Set<Text>) -> List<Text> {
  claim every code in result {
    any row in @table.rows { @meets(row, given) and row.to.has(code) }
  }

  claim every row in @table.rows {
    if @meets(row, given) and (any course in courses { row.from.has(course) }) {
      every code in row.to { result.has(code) }
    }
  }

  @met_rows(@table.rows_from, courses, given).flat_map(index => @table.rows[index].to)
}

// Adds courses to `known`, and returns those that weren't there.
fn add_new(courses: [Text], edit known: Set<Text>) -> List<Text> {
  claim every code: Text {
    known.has(code) == ((old known).has(code) or courses.has(code))
  }

  claim every code: Text {
    result.has(code) == (courses.has(code) and not (old known).has(code))
  }

  var fresh = List<Text>()
  for code in courses {
    if known.has(code) { continue }
    known.add(code)
    fresh.push(code)
  }

  fresh
}

// Finds the rows that `side` lists for any of these courses, and that are met.
fn Tracer.met_rows(self, side: RowIndex, courses: [Text], given: Set<Text>) -> List<Size> {
  proved require every _, indexes in side {
    every index in indexes { index < @table.rows.size }
  }

  claim every index in result {
    index < @table.rows.size
      and @meets(@table.rows[index], given)
      and any code in courses { side.get(code) is some(indexes) and indexes.has(index) }
  }

  claim every code in courses {
    if side.get(code) is some(indexes) {
      every index in indexes {
        if @meets(@table.rows[index], given) { result.has(index) }
      }
    }
  }

  var listed = Set<Size>()
  for code in courses {
    if side.get(code) is some(indexes) { listed.extend(indexes) }
  }

  listed.keys().filter(index => @meets(@table.rows[index], given))
}

fn Tracer.meets(self, row: Row, given: Set<Text>) -> Bool {
  claim result == qualifies(row, given.keys(), @required)

  if row.one_is_enough {
    row.from.any(code => @is_carried(code, given))
  } else {
    row.from.all(code => @is_carried(code, given))
  }
}

fn Tracer.is_carried(self, code: Text, given: Set<Text>) -> Bool {
  given.has(code) and not @stops.has(code)
}

spec fn Tracer.credits(self, passed: [Text], course: Text) -> Bool {
  @table.credits(passed, @required, course)
}

// Whether `given` has the passes before `end`, and all that the rows promise for what it has.
spec fn Tracer.covers(self, given: Set<Text>, end: Int) -> Bool {
  (every at, code in @passed {
    if at < end { given.has(code) }
  }) and honors(@table.rows, given.keys(), @required)
}

// Whether it also has nothing else.
spec fn Tracer.has_earned(self, given: Set<Text>, end: Int) -> Bool {
  0 <= end <= @passed.size
    and @covers(given, end)
    and every code in given { @credits(@passed[..end], code) }
}

// The sources that are passed before `at`, or are in `later`.
spec fn Tracer.among(self, sources: Set<Text>, at: Int, later: Set<Text>) -> [Text] {
  sources.keys().filter(code => @is_passed_before(at, code) or later.has(code))
}

// Whether `sources` is the least set that has the course and reaches back through the rows.
spec fn Tracer.are_sources(self, sources: Set<Text>, course: Text, given: Set<Text>) -> Bool {
  opaque

  sources.has(course) and @reaches_back(sources.keys(), given) and every reach: List<Text> {
    if reach.has(course) and @reaches_back(reach, given) {
      every code in sources { reach.has(code) }
    }
  }
}

// Whether `reach` has the old courses that `given` brings to each met row that leads into it.
spec fn Tracer.reaches_back(self, reach: [Text], given: Set<Text>) -> Bool {
  every row in @table.rows {
    if @meets(row, given) and (any code in row.to { reach.has(code) }) {
      every code in row.from {
        if given.has(code) and not @required.has(code) { reach.has(code) }
      }
    }
  }
}

// Whether a met row that gives the course is the only way to it, and needs all of its old courses.
spec fn Tracer.has_one_way(self, course: Text, end: Int, given: Set<Text>) -> Bool {
  every index, row in @table.rows {
    if row.to.has(course) and @meets(row, given) {
      not row.one_is_enough
        and not @is_passed_before(end, course)
        and every other, rival in @table.rows {
          if rival.to.has(course) and @meets(rival, given) { other == index }
        }
    }
  }
}

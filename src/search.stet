// Follows the table's rows from a student's passes, and finds which of them a course can do
// without.
part of equivalence

// A course in `required` counts toward no other.
type Search {
  table: read Table,
  passed: [Text],
  required: [Text],
  stops: Set<Text>,        // The required courses, for quick lookups.
  firsts: Map<Text, Int>,  // The position of each course's first pass.
}

fn Search.new(table: Table, passed: [Text], required: [Text]) -> Search {
  var firsts = Map<Text, Int>()
  for at, code in passed { _ = firsts.get_or_insert(code, at) }
  Search { table, passed, required, stops: Set.of(required), firsts }
}

// Goes through the passes before `end` from last to first, and keeps those that the course can't do
// without. `given` is all that they earn.
fn Search.spent_on(self, course: Text, end: Int, given: Set<Text>) -> Set<Int> {
  sources = @sources(course, given)

  // With just one way to each source, none can stand in for another, so there's nothing to try.
  has_choice = sources.any(code => @has_several_ways(code, end, given))

  var spent = Set<Int>(), later = Set<Text>()
  for at, code in reverse @passed[..end] {
    if not sources.has(code) or @is_passed_before(at, code) { continue }
    if has_choice and @earns_without(at, later, course, sources) { continue }
    spent.add(at)
    later.add(code)
  }

  spent
}

fn Search.has_several_ways(self, course: Text, end: Int, given: Set<Text>) -> Bool {
  match @met_rows(@table.rows_to, [course], given) {
    [] => false
    [only] => @is_passed_before(end, course) or @table.rows[only].one_is_enough
    else => true
  }
}

// Whether the passes before `at`, with the later ones that are kept, earn the course.
fn Search.earns_without(self, at: Int, later: Set<Text>, course: Text, sources: Set<Text>) -> Bool {
  others = sources.keys().filter(code => @is_passed_before(at, code) or later.has(code))
  var given = Set<Text>()
  _ = @give(others, edit given)
  given.has(course)
}

fn Search.is_passed_before(self, end: Int, course: Text) -> Bool {
  @firsts.get(course) is some(first) and first < end
}

// Finds the courses in `given` that can have a part in earning this one, which include itself. No
// other pass matters to it, and these are usually few.
fn Search.sources(self, course: Text, given: Set<Text>) -> Set<Text> {
  var sources = Set.of([course]), fresh: List<Text> = [course]
  while not fresh.is_empty() {
    used = @met_rows(@table.rows_to, fresh, given)
      .flat_map(index => @table.rows[index].from.filter(code => @is_carried(code, given)))
    fresh = add_new(used, edit sources)
  }

  sources
}

// Adds courses to `given`, with all that the rows then give, and returns those that are new. It
// works in rounds, so that a wide merge is tested once for many of its courses.
fn Search.give(self, courses: [Text], edit given: Set<Text>) -> List<Text> {
  var added = List<Text>(), fresh = add_new(courses, edit given)
  while not fresh.is_empty() {
    offered = @met_rows(@table.rows_from, fresh, given).flat_map(index => @table.rows[index].to)
    added.append(fresh)
    fresh = add_new(offered, edit given)
  }

  added
}

// Adds courses to `known`, and returns those that weren't there.
fn add_new(courses: [Text], edit known: Set<Text>) -> List<Text> {
  var fresh = List<Text>()
  for code in courses {
    if known.has(code) { continue }
    known.add(code)
    fresh.push(code)
  }

  fresh
}

// Finds the rows that `side` lists for any of these courses, and that are met.
fn Search.met_rows(self, side: RowIndex, courses: [Text], given: Set<Text>) -> List<Size> {
  var listed = Set<Size>()
  for code in courses {
    if side.get(code) is some(indexes) { listed.extend(indexes) }
  }

  listed.keys().filter(index => @meets(@table.rows[index], given))
}

fn Search.meets(self, row: Row, given: Set<Text>) -> Bool {
  if row.one_is_enough {
    row.from.any(code => @is_carried(code, given))
  } else {
    row.from.all(code => @is_carried(code, given))
  }
}

fn Search.is_carried(self, code: Text, given: Set<Text>) -> Bool {
  given.has(code) and not @stops.has(code)
}

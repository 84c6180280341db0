// Compares what `advise` makes of passes with a slow, plain model that shares none of its code. The
// courses are 0 to 5, and each is worth its own number of credits.
import random
import ./advice { Advice, Cost, advise }
import ./audit { Audit, Elective, Unused }
import ./calendar { Term }
import ./catalog { Catalog, Draft, DraftEdition, DraftGroup }
import ./continuity { Rules }
import ./editions { Amount, Course }
import ./equivalence { Row }
import ./groups { Placement, Progress }
import ./helpers { binding_audit, codes, day_in, offered, student }
import ./record { Pass, RecordedTerm }

type Number = Int where 0 <= it <= 5
type Numbers = List<Number> where it.size <= 8
type Room = Int where 0 <= it <= 12
type Shape = rename | split | merge | either
data Change { shape: Shape, first: Number, second: Number, third: Number }
type Changes = List<Change> where it.size <= 8

fn Change.row(self) -> Row? {
  if Set.of([@first, @second, @third]).size < 3 { return none }
  (a, b, c) = ("{@first}", "{@second}", "{@third}")
  match @shape {
    :rename => Row { from: [a], to: [b] }
    :split => Row { from: [a], to: [b, c] }
    :merge => Row { from: [a, b], to: [c] }
    :either => Row { from: [a, b], to: [c], one_is_enough: true }
  }
}

// Six rounds of every row are enough to reach six courses.
fn credited(passed: [Text], rows: [Row], required: [Text]) -> Set<Text> {
  var courses = Set.of(passed)
  for _ in 0..6 {
    for row in rows {
      found = row.from.count(code => courses.has(code) and not required.has(code))
      if found == row.from.size or found > 0 and row.one_is_enough { courses.extend(row.to) }
    }
  }

  courses
}

fn worth(numbers: [Text]) -> Int {
  numbers.sum(code => code.to_int() else panic("a code is a number"))
}

data Wish { listed: Numbers, credits: Room }
type Wishes = List<Wish> where it.size <= 3

// What an edition asks for.
data Demands { wanted: [Number; 3], room: Room, wishes: Wishes = [] }

fn Demands.required(self) -> List<Text> { Set.of(@wanted.map(number => "{number}")).keys() }

// Trims each wish to a group that a catalog may have.
fn Demands.groups(self) -> List<DraftGroup> {
  var valid = List<DraftGroup>()
  for at, wish in @wishes {
    listed = Set.of(wish.listed.map(number => "{number}")).keys()
    courses = listed.filter(code => not @required().has(code))
    credits = min(1 + wish.credits, worth(courses))
    if credits > 0 {
      valid.push(DraftGroup { name: "g{at}", credits: Amount(credits), courses })
    }
  }

  valid
}

fn Demands.edition(self, name: Str, major: Str, year: Int) -> DraftEdition {
  DraftEdition {
    name,
    major,
    opens: day_in(year),
    required: @required(),
    groups: @groups(),
    elective_credits: Amount(@room),
  }
}

// Advises a student of the major "a" who passed one course a year.
fn advise_after(
  passed: [Text],
  rows: [Row],
  editions: [DraftEdition],
  other_major: Text? = none,
) -> Advice {
  catalog = Catalog(Draft {
    terms: List.filled_by(9, year => Term { name: "{year}", starts: day_in(year) }),
    rules: Rules { max_missed_in_a_row: 9 },
    courses: List.filled_by(6, n => Course { code: "{n}", credits: Amount(n) }),
    editions,
    equivalences: rows,
  })

  var lines = List.filled_by(9, year => RecordedTerm { term: "{year}", major: "a" })
  for year, code in passed { lines[year].passed.push(code) }
  lines.retain(line => line.term is "0" | "8" or not line.passed.is_empty())
  advise(catalog, student(lines), "8", other_major)
}

// Whether a chain of rows leads from one course to another, without going on from a required one.
fn leads_to(start: Text, goal: Text, rows: [Row], required: [Text]) -> Bool {
  credited([start], rows.map(row => Row { ..row, one_is_enough: true }), required).has(goal)
}

// What the edition requires makes no difference to what the other passes give.
fn retakes(passed: [Text], rows: [Row]) -> List<Int> {
  var found = List<Int>()
  for at, code in reverse passed {
    others = positions(passed).filter(other => other != at and not found.has(other))
    if credited(others.map(other => passed[other]), rows, required: []).has(code) {
      found.insert(0, at)
    }
  }

  found
}

fn positions(passed: [Text]) -> List<Int> { List.filled_by(passed.size, at => at) }

// Takes the passes as far as the first that earns the course, and sets aside those it can do
// without.
fn spent_on(code: Text, passed: [Text], order: [Int], rows: [Row], required: [Text]) -> List<Int> {
  var taken = List<Int>()
  for at in order {
    if not earn(taken, code, passed, rows, required) { taken.push(at) }
  }

  if not earn(taken, code, passed, rows, required) { return [] }
  for at in taken.reversed() {
    rest = taken.filter(other => other != at)
    if earn(rest, code, passed, rows, required) { taken = rest }
  }

  taken
}

fn earn(chosen: [Int], code: Text, passed: [Text], rows: [Row], required: [Text]) -> Bool {
  credited(chosen.map(at => passed[at]), rows, required).has(code)
}

fn expect_passes_behind(
  code: Text,
  found: Audit,
  passed: [Text],
  order: [Int],
  rows: [Row],
  required: [Text],
) {
  behind = order.filter(at => {
    found.outcomes[at].fate is :converted(conversion) and conversion.counts_as.has(code)
  })

  expect behind == spent_on(code, passed, order, rows, required)

  // They're enough to earn it, and each has something to do with it.
  expect behind.is_empty() == not credited(passed, rows, required).has(code)
  last = behind.last() else return
  expect credited(behind.map(at => passed[at]), rows, required).has(code)
  expect behind.all(at => leads_to(passed[at], code, rows, required))

  // None is spent on a course that the others would earn alone.
  for at in behind {
    expect not earn(behind.filter(other => other != at), code, passed, rows, required)
  }

  // They're the first to earn it, when the retakes are taken last.
  before = order[..(order.find(last) else panic("every pass has its turn"))]
  expect not credited(before.map(at => passed[at]), rows, required).has(code)

  // A pass in the course itself needs no help.
  if passed[last] == code { expect behind == [last] }
}

// What each pass can bring to a group, which is nothing unless it's spare.
fn brought_to(group: DraftGroup, passed: [Text], spare: [Int], rows: [Row]) -> List<Amount> {
  positions(passed).map(at => {
    pickers =
      group.courses.filter(code => spent_on(code, passed, spare, rows, required: []).has(at))
    Amount(min(worth([passed[at]]), worth(pickers)))
  })
}

// Lists every placing, as the group that each pass goes to and the credits that it adds there.
// Those that the rule on ties prefers come first.
fn placings(
  listed: [DraftGroup],
  passed: [Text],
  spare: [Int],
  rows: [Row],
) -> List<List<Placement?>> {
  preferred = listed.sorted_by(group => group.courses.size)
  brought = preferred.map(group => brought_to(group, passed, spare, rows))
  var all: List<List<Placement?>> = [[]]
  for at in positions(passed) {
    var longer = List<List<Placement?>>()
    for start in all {
      for rank, group in preferred {
        added = min(brought[rank][at], group.credits - placed_in(group, start))
        if added > 0 {
          longer.push(start + [some(Placement { name: group.name, credits: added })])
        }
      }

      longer.push(start + [none])
    }

    all = longer
  }

  all
}

fn placed_in(group: DraftGroup, placing: [Placement?]) -> Amount {
  placing.sum(placed => if placed is some(it) and it.name == group.name {
    Amount(it.credits)
  } else {
    0
  })
}

// Checks the spare passes and the groups, and returns the credits left in groups and electives.
fn expect_electives(
  found: Audit,
  passed: [Text],
  spare: [Int],
  rows: [Row],
  demands: Demands,
) -> Amount {
  listed = demands.groups()
  all = placings(listed, passed, spare, rows)
  best = all.max_by(placing => listed.sum(group => placed_in(group, placing)))
    else panic("there's always a placing")

  var room = Amount(demands.room)
  for at in spare {
    if best[at] is none and room == 0 {
      expect found.outcomes[at].fate == :unused(Unused { reason: :electives_full })
      continue
    }

    placed: Amount = best[at]?.credits else 0
    free = min(Amount(worth([passed[at]])) - placed, room)
    expect found.outcomes[at].fate
      == :elective(Elective { credits: placed + free, group: best[at] })
    room -= free
  }

  expect found.elective_credits_left == room
  given = credited(passed, rows, required: [])
  expect found.groups == listed.map(group => {
    credits_left = group.credits - placed_in(group, best)
    choices = group.courses.filter(code => credits_left > 0 and not given.has(code))
    Progress { name: group.name, credits: group.credits, credits_left, choices }
  })

  // No other placing would leave fewer credits to earn.
  left = room + found.groups.sum(group => group.credits_left)
  for placing in all {
    placed = listed.sum(group => placed_in(group, placing))
    free = Amount(worth(spare.map(at => passed[at]))) - placed
    expect left <= listed.sum(group => group.credits) - placed + max(Amount(demands.room) - free, 0)
  }

  left
}

// Checks an audit, and returns the credits that the model says are left.
fn expect_audit(found: Audit, passed: [Text], rows: [Row], demands: Demands) -> Amount {
  required = demands.required()
  earned = credited(passed, rows, required)
  missing = required.filter(code => not earned.has(code))
  expect codes(found.missing) == missing
  expect found.outcomes.map(outcome => outcome.pass.course.code) == passed

  late = retakes(passed, rows)
  order = positions(passed).filter(at => not late.has(at)) + late
  for code in required {
    expect_passes_behind(code, found, passed, order, rows, required)
  }

  var spare = List<Int>()
  for at, outcome in found.outcomes {
    if outcome.fate is :converted(conversion) {
      expect not conversion.counts_as.is_empty()
      expect conversion.counts_as == required.filter(code => conversion.counts_as.has(code))

      // It's needed: the edition didn't credit its course for the passes that are taken before it.
      before = order[..(order.find(at) else panic("every pass has its turn"))]
      expect not credited(before.map(other => passed[other]), rows, required).has(passed[at])
    } else if late.has(at) {
      expect outcome.fate == :unused(Unused { reason: :repeat })
    } else {
      spare.push(at)
    }
  }

  left = Amount(worth(missing)) + expect_electives(found, passed, spare, rows, demands)
  expect found.credits_left == left
  left
}

test "what passes count as matches a model" (changes: Changes, passes: Numbers, demands: Demands) {
  rows = changes.filter_map(change => change.row())
  passed = passes.map(number => "{number}")
  given = advise_after(passed, rows, [demands.edition("e", "a", 0)])
  _ = expect_audit(binding_audit(given), passed, rows, demands)
}

// With many merges into the one required course, there are often several ways to it.
test "which passes are spent matches a model, whatever the order of the rows" (seed: u64) {
  var rng = random.new(seed), rows = List<Row>(), others: List<Text> = ["1", "2", "3", "4", "5"]
  for _ in 0..6 {
    rng.shuffle(edit others)
    rows.push(Row {
      from: others[1..2 + rng.below(3)],
      to: [if rng.below(3) > 0 { "0" } else { others[0] }],
      one_is_enough: rng.below(8) == 0,
    })
  }

  passed = List.filled_by(7, _ => "{1 + rng.below(5)}")
  demands = Demands { wanted: [0; 3], room: 12 }
  editions = [demands.edition("e", "a", 0)]
  given = advise_after(passed, rows, editions)
  _ = expect_audit(binding_audit(given), passed, rows, demands)

  rng.shuffle(edit rows)
  expect advise_after(passed, rows, editions) == given
}

// With one required course and three groups, the passes often compete for them.
test "how the groups are filled matches a model, whatever the order of the rows" (
  seed: u64,
  changes: Changes,
) {
  var rng = random.new(seed), rows = copy changes.filter_map(change => change.row()).first_items(3)
  wishes = List.filled_by(3, _ => Wish {
    listed: List.filled_by(4, _ => Number(rng.below(6))),
    credits: rng.below(8),
  })

  demands = Demands { wanted: [rng.below(6); 3], room: rng.below(6), wishes }
  passed = List.filled_by(7, _ => "{rng.below(6)}")
  editions = [demands.edition("e", "a", 0)]
  given = advise_after(passed, rows, editions)
  _ = expect_audit(binding_audit(given), passed, rows, demands)

  rng.shuffle(edit rows)
  expect advise_after(passed, rows, editions) == given
}

test "a switch to a newer edition or another major costs what a model says" (
  changes: Changes,
  passes: Numbers,
  demands: [Demands; 3],
) {
  rows = changes.filter_map(change => change.row())
  passed = passes.map(number => "{number}")
  editions = [
    demands[0].edition("own", "a", 0),
    demands[1].edition("newer", "a", 4),
    demands[2].edition("other", "b", 0),
  ]

  given = advise_after(passed, rows, editions, "b")
  expect offered(given) == ["own", "newer", "other"]
  now = binding_audit(given)
  left_now = expect_audit(now, passed, rows, demands[0])

  for at, alternative in given.alternatives {
    then = alternative.assessment.audit
    var newly_unused = List<Pass>()
    for position, outcome in now.outcomes {
      counts_now = outcome.fate is :converted(_) | :elective(_)
      counts_then = then.outcomes[position].fate is :converted(_) | :elective(_)
      if counts_now and not counts_then { newly_unused.push(outcome.pass) }
    }

    expect alternative.cost == Cost {
      extra_credits: expect_audit(then, passed, rows, demands[at + 1]) - left_now,
      added: then.missing.filter(course => not now.missing.has(course)),
      dropped: now.missing.filter(course => not then.missing.has(course)),
      newly_unused,
    }
  }
}

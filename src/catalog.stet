// All that the university supplies. It's checked once, and then serves any number of students.
import json { Json }
import time { Date }
import ./calendar { Calendar, CalendarError, Term }
import ./continuity { Rules }
import ./editions { Amount, Course, Credits, Edition, Group, have_own_names }
import ./equivalence { Row, Table }

// A catalog as the university writes it, before it has been checked.
pub data Draft {
  terms: List<Term>,
  rules: Rules,
  courses: List<Course>,
  editions: List<DraftEdition>,
  equivalences: List<Row> = [],
}

pub data DraftEdition {
  name: Text,
  major: Text,
  opens: Date,
  closes: Date? = none,
  required: List<Text> = [],
  groups: List<DraftGroup> = [],
  elective_credits: Credits = 0,
}

pub data DraftGroup { name: Text, credits: Amount, courses: List<Text> }

pub Draft is Json

pub type Catalog {
  pub readonly calendar: Calendar,
  pub readonly rules: Rules,
  pub readonly courses: Map<Text, Course>,
  pub readonly editions: List<Edition>,  // The oldest comes first.
  internal readonly equivalences: Table,
}
  claim every code, course in @courses { course.code == code }
  claim has_unique_names(@editions)
  claim every edition in @editions { is_replaced_by_next(edition, @editions) }
  claim every edition in @editions { has_sound_groups(edition) }

pub type CatalogError =
  | repeated_course(Text)
  | repeated_edition(Text)
  | same_opening(Text, Text)
  | closes_before_opening(Text)
  | unknown_requirement(edition: Text, code: Text)
  | repeated_requirement(edition: Text, code: Text)
  | too_many_credits(Text)
  | bad_group(edition: Text, group: Text, fault: GroupFault)
  | unknown_equivalent(row: Int, code: Text)
  | repeated_equivalent(row: Int, code: Text)

pub type GroupFault =
  | repeated_name
  | no_credits
  | more_than_its_courses
  | unknown_course(Text)
  | repeated_course(Text)
  | required_course(Text)

CatalogError is Shown {
  fn text(self) -> Text {
    match self {
      :repeated_course(code) => "the course {code} is listed twice"
      :repeated_edition(name) => "the edition {name} is listed twice"
      :same_opening(first, second) => "{first} and {second} open on the same day in the same major"
      :closes_before_opening(name) => "{name} closes before it opens"
      :unknown_requirement(name, code) => "{name} requires {code}, which isn't among the courses"
      :repeated_requirement(name, code) => "{name} requires {code} twice"
      :too_many_credits(name) => "{name} asks for more credits than can be added up"
      :bad_group(name, group, fault) => "the group {group} of {name} {fault}"
      :unknown_equivalent(row, code) => "equivalences[{row}]: {code} isn't among the courses"
      :repeated_equivalent(row, code) => "equivalences[{row}]: {code} is named twice"
    }
  }
}

GroupFault is Shown {
  fn text(self) -> Text {
    match self {
      :repeated_name => "is listed twice"
      :no_credits => "asks for no credits"
      :more_than_its_courses => "asks for more credits than its courses are worth"
      :unknown_course(code) => "lists {code}, which isn't among the courses"
      :repeated_course(code) => "lists {code} twice"
      :required_course(code) => "lists {code}, which that edition requires"
    }
  }
}

// Reads a Draft. An unknown field is refused, since a misspelled rule would otherwise not apply.
pub fn Catalog.from_json(source: [u8]) -> Catalog fails json.Error | CalendarError | CatalogError {
  Catalog(json.decode_strict<Draft>(source))
}

pub fn Catalog.new(draft: Draft) -> Catalog fails CalendarError | CatalogError {
  // The catalog says what the draft does.
  claim if succeeds {
    result.rules == draft.rules
      and result.equivalences.rows == draft.equivalences
      and is_permutation(result.calendar.terms, draft.terms)
  }

  claim if succeeds {
    every course in draft.courses { result.courses.get(course.code) == course }
  }

  claim if succeeds {
    are_as_drafted(result.editions, draft.editions, result.courses)
  }

  calendar = Calendar(draft.terms)
  courses = index_courses(draft.courses)
  editions = check_editions(draft.editions, courses)
  equivalences = check_equivalences(draft.equivalences, courses)
  Catalog { calendar, rules: draft.rules, courses, editions, equivalences }
}

pub fn Catalog.edition(self, name: Str) -> read Edition? {
  @editions.first_where(edition => edition.name == name)
}

pub fn Catalog.has_major(self, name: Str) -> Bool {
  @editions.any(edition => edition.major == name)
}

fn index_courses(listed: [Course]) -> Map<Text, Course> {
  claim if succeeds {
    (every course in listed { result.get(course.code) == course })
      and (every code, course in result { course.code == code })
  }

  var courses = Map<Text, Course>()
  for course in listed {
    if courses.has(course.code) { fail CatalogError.repeated_course(course.code) }
    courses[course.code] = course
  }

  courses
}

fn check_editions(drafts: [DraftEdition], courses: Map<Text, Course>) -> List<Edition> {
  proved require every code, course in courses { course.code == code }

  claim if succeeds {
    has_unique_names(result) and are_as_drafted(result, drafts, courses)
  }

  claim if succeeds {
    every edition in result { is_replaced_by_next(edition, result) }
  }

  claim if succeeds {
    every edition in result { has_sound_groups(edition) }
  }

  var editions = List<Edition>(), names = Set<Text>(), openings = Map<(Text, Date), Text>()
  for at, draft in drafts {
    invariant editions.size == at
    invariant every done in 0..at { is_as_drafted(editions[done], drafts[done], courses) }
    invariant every done in 0..at {
      editions[done].replaced == next_opening(drafts[done], drafts)
    }

    invariant every edition in editions { names.has(edition.name) and has_sound_groups(edition) }
    invariant has_unique_names(editions)

    if names.has(draft.name) { fail CatalogError.repeated_edition(draft.name) }
    opening = (copy draft.major, draft.opens)
    if openings.get(opening) is some(rival) { fail CatalogError.same_opening(rival, draft.name) }
    names.add(draft.name)
    openings[opening] = draft.name
    editions.push(check_edition(draft, next_opening(draft, drafts), courses))
  }

  editions.sorted_by(edition => edition.opens)
}

// Returns the day on which the next edition of the same major opens.
fn next_opening(draft: DraftEdition, drafts: [DraftEdition]) -> Date? {
  claim if result is some(day) {
    draft.opens < day and drafts.any(other => other.major == draft.major and other.opens == day)
  }

  claim every other in drafts {
    if other.major == draft.major and draft.opens < other.opens {
      result is some(day) and day <= other.opens
    }
  }

  later = drafts.filter_map(other => {
    if other.major == draft.major and other.opens > draft.opens { some(other.opens) } else { none }
  })

  later.min()
}

fn check_edition(draft: DraftEdition, replaced: Date?, courses: Map<Text, Course>) -> Edition {
  proved require every code, course in courses { course.code == code }

  claim if succeeds {
    is_as_drafted(result, draft, courses)
      and result.replaced == replaced
      and has_sound_groups(result)
  }

  DraftEdition { name, major, opens, closes, elective_credits, .. } = draft
  if closes is some(last_day) and last_day < opens { fail CatalogError.closes_before_opening(name) }

  // No sum in an audit is larger than this total, so none of those can overflow.
  var required = List<Course>(), codes = Set<Text>(), total: Amount = elective_credits
  for code in draft.required {
    course = courses.get(code) else fail CatalogError.unknown_requirement(name, code)
    if codes.has(code) { fail CatalogError.repeated_requirement(name, code) }
    total = total.checked_add(course.credits) else fail CatalogError.too_many_credits(name)
    codes.add(code)
    required.push(course)
  }

  groups = check_groups(draft, codes, courses)
  for group in groups {
    total = total.checked_add(group.credits) else fail CatalogError.too_many_credits(name)
  }

  Edition { name, major, opens, closes, replaced, required, groups, elective_credits }
}

fn check_groups(
  edition: DraftEdition,
  required: Set<Text>,
  courses: Map<Text, Course>,
) -> List<Group> {
  proved require every code, course in courses { course.code == code }

  claim if succeeds {
    have_own_names(result) and result.size == edition.groups.size
  }

  claim if succeeds {
    every at, group in result {
      is_group_as_drafted(group, edition.groups[at], courses) and is_sound(group)
    }
  }

  claim if succeeds {
    every draft in edition.groups {
      every code in draft.courses { not required.has(code) }
    }
  }

  var groups = List<Group>(), names = Set<Text>()
  for draft in edition.groups {
    if names.has(draft.name) {
      fail CatalogError.bad_group(edition.name, draft.name, :repeated_name)
    }

    group = check_group(draft, required, courses) catch fault {
      fail CatalogError.bad_group(edition.name, draft.name, fault)
    }

    names.add(draft.name)
    groups.push(group)
  }

  groups
}

fn check_group(draft: DraftGroup, required: Set<Text>, courses: Map<Text, Course>) -> Group {
  proved require every code, course in courses { course.code == code }

  claim if succeeds {
    is_group_as_drafted(result, draft, courses) and is_sound(result)
  }

  claim if succeeds {
    every code in draft.courses { not required.has(code) }
  }

  if draft.credits <= 0 { fail GroupFault.no_credits }

  // This counts down, since the courses together may be worth more than can be added up.
  var listed = List<Course>(), codes = Set<Text>(), uncovered: Credits = draft.credits
  for code in draft.courses {
    invariant draft.credits - uncovered <= listed.sum(course => course.credits)

    course = courses.get(code) else fail GroupFault.unknown_course(code)
    if codes.has(code) { fail GroupFault.repeated_course(code) }
    if required.has(code) { fail GroupFault.required_course(code) }
    uncovered -= min(course.credits, uncovered)
    codes.add(code)
    listed.push(course)
  }

  if uncovered > 0 { fail GroupFault.more_than_its_courses }
  Group { name: draft.name, credits: draft.credits, courses: listed }
}

// A row that names a course twice is refused. With A and A in `from`, one pass would earn a merged
// course, and with A on both sides, a pass in the new A couldn't be told from one in the old.
fn check_equivalences(rows: [Row], courses: Map<Text, Course>) -> Table {
  for index, row in rows {
    var named = Set<Text>()
    for code in row.from + row.to {
      if not courses.has(code) { fail CatalogError.unknown_equivalent(index, code) }
      if named.has(code) { fail CatalogError.repeated_equivalent(index, code) }
      named.add(code)
    }
  }

  Table(rows)
}

pub spec fn has_unique_names(editions: [Edition]) -> Bool {
  every at, edition in editions {
    every earlier in editions[..at] { earlier.name != edition.name }
  }
}

// Whether `replaced` is the first day on which a newer edition of the same major opens.
spec fn is_replaced_by_next(edition: Edition, editions: [Edition]) -> Bool {
  (if edition.replaced is some(day) {
    any next in editions { next.major == edition.major and next.opens == day }
  })
    and (every newer in editions {
      if newer.major == edition.major and edition.opens < newer.opens {
        edition.replaced is some(day) and day <= newer.opens
      }
    })
}

spec fn are_as_drafted(
  editions: [Edition],
  drafts: [DraftEdition],
  courses: Map<Text, Course>,
) -> Bool {
  (every edition in editions {
    any draft in drafts { is_as_drafted(edition, draft, courses) }
  })
    and (every draft in drafts {
      any edition in editions { is_as_drafted(edition, draft, courses) }
    })
}

spec fn is_as_drafted(edition: Edition, draft: DraftEdition, courses: Map<Text, Course>) -> Bool {
  edition.name == draft.name
    and edition.major == draft.major
    and edition.opens == draft.opens
    and edition.closes == draft.closes
    and edition.elective_credits == draft.elective_credits
    and edition.groups.size == draft.groups.size
    and (every at, group in edition.groups {
      is_group_as_drafted(group, draft.groups[at], courses)
    })
    and edition.required.size == draft.required.size
    and every at, code in draft.required { courses.get(code) == edition.required[at] }
}

spec fn is_group_as_drafted(group: Group, draft: DraftGroup, courses: Map<Text, Course>) -> Bool {
  group.name == draft.name
    and group.credits == draft.credits
    and group.courses.size == draft.courses.size
    and every at, code in draft.courses { courses.get(code) == group.courses[at] }
}

// Each group has its own name, and lists no course that the edition requires.
spec fn has_sound_groups(edition: Edition) -> Bool {
  have_own_names(edition.groups) and every group in edition.groups {
    is_sound(group) and every course in group.courses { not edition.required.has(course) }
  }
}

// A group asks for some credits, but no more than its courses are worth, and lists none twice.
spec fn is_sound(group: Group) -> Bool {
  0 < group.credits <= group.courses.sum(course => course.credits)
    and every at, course in group.courses {
      every earlier in group.courses[..at] { earlier.code != course.code }
    }
}

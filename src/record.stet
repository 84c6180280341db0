// A student's record, and how it's checked against the catalog and laid out term by term.
import format
import json { Json }
import ./calendar { Term }
import ./catalog { Catalog }
import ./continuity { Attendance }
import ./editions { Course, Obstacle }
import ./entitlement
import ./rights { Entry }

part record_json, proofs/record

// The terms may come in any order. The student was absent in any term that's left out.
pub data Record { student: Text, terms: List<RecordedTerm> }

// This has no `where`, since breaking one would stop the program that builds it. A term whose
// fields clash is refused when it's read, or when advice is asked for.
pub data RecordedTerm {
  term: Text,
  status: Attendance = :enrolled,
  major: Text? = none,  // Needed for the first enrollment, and for each change.
  switch_to: Text? = none,
  petition: Text? = none,  // An edition of this term's major that a dean has granted.
  passed: List<Text> = [],
}

pub type Clash = activity_while_away | petition_while_away | petition_and_switch

Clash is Shown {
  fn text(self) -> Text {
    match self {
      :activity_while_away => "only an enrolled term can have major, switch_to or passed"
      :petition_while_away => "only an enrolled term can have a petition"
      :petition_and_switch => "a term can't have both switch_to and a petition"
    }
  }
}

fn RecordedTerm.clash(self) -> Clash? {
  if @status is :enrolled {
    return if @switch_to is none or @petition is none { none } else { :petition_and_switch }
  }

  if @major is not none or @switch_to is not none or not @passed.is_empty() {
    return :activity_while_away
  }

  if @petition is none { none } else { :petition_while_away }
}

pub data Pass { course: Course, term: Text }

// Every term from the first enrollment on, and every pass in them. The earliest come first.
pub data Transcript { entries: List<Entry>, passes: List<Pass> }

pub type RecordError =
  | unknown_term(Text)
  | repeated_term(Text)
  | impossible_term(term: Text, clash: Clash)
  | unknown_course(Text)
  | unknown_major(Text)
  | unknown_edition(Text)
  | no_major(term: Text)
  | petition_outside_major(term: Text, edition: Text)
  | cannot_be_granted(term: Text, edition: Text, obstacle: Obstacle)

RecordError is Shown {
  fn text(self) -> Text {
    match self {
      :unknown_term(name) => "the catalog has no term {name}"
      :repeated_term(name) => "the record lists the term {name} twice"
      :impossible_term(name, clash) => "{name}: {clash}"
      :unknown_course(code) => "the catalog has no course {code}"
      :unknown_major(name) => "the catalog has no edition for the major {name}"
      :unknown_edition(name) => "the catalog has no edition {name}"
      :no_major(term) => "the record gives no major for the enrollment in {term}"
      :petition_outside_major(term, name) => "{name}, granted in {term}, isn't of that term's major"
      :cannot_be_granted(term, name, obstacle) => "{name} can't be granted in {term}: {obstacle}"
    }
  }
}

// Lays out the record as far as `last_term`, in which the student is taken to be enrolling.
internal fn Record.transcript(self, catalog: Catalog, last_term: Str) -> Transcript {
  claim if succeeds { @is_laid_out_as(result.entries, catalog, last_term) }
  claim if succeeds { @has_passes(result.passes, catalog, last_term) }
  claim if succeeds { entitlement.can_all_be_granted(result.entries) }

  // Each course that was passed by then is there as often as it was passed.
  claim if succeeds {
    every line in @terms {
      if catalog.calendar.position(line.term) is some(at)
          and catalog.calendar.position(last_term) is some(end)
          and at <= end {
        every code: Text {
          times_passed(result.passes, line.term, code) == line.passed.count_of(code)
        }
      }
    }
  }

  // No line is passed over in favor of another for the same term.
  claim if succeeds {
    every line in @terms { @line_for(line.term) == line }
  }

  last = catalog.calendar.position(last_term) else fail RecordError.unknown_term(last_term)
  recorded = @by_position(catalog)

  var entries = List<Entry>(), passes = List<Pass>()
  for position, term in catalog.calendar.terms[..last + 1] {
    spec first = position - entries.size

    invariant first >= 0
    invariant every line in @terms {
      every code: Text {
        times_passed(passes, line.term, code)
          == if catalog.calendar.position(line.term) is some(at) and at < position {
            line.passed.count_of(code)
          } else {
            0
          }
      }
    }

    invariant @has_passes_in(passes, catalog.calendar.terms[..position], catalog)
    invariant every at, entry in entries { entry.term == catalog.calendar.terms[first + at] }
    invariant every skipped in catalog.calendar.terms[..first] {
      @status_in(skipped.name) is not :enrolled
    }

    invariant entries.is_empty() or entries[0].attendance is :enrolled
    invariant position <= last or not entries.is_empty()
    invariant every at, entry in entries {
      @agrees_with(entry, if at > 0 { entries[at - 1].major } else { none }, catalog, last_term)
    }

    line = recorded.get(position) else RecordedTerm { term: term.name, status: :absent }
    attendance: Attendance = if position == last { :enrolled } else { line.status }
    if entries.is_empty() and attendance is not :enrolled { continue }

    entry = make_entry(catalog, term, attendance, line, entries.last()?.major)
    entries.push(entry)

    passes.append(line.passes(catalog))
  }

  check_petitions(entries)
  Transcript { entries, passes }
}

// The terms begin with the student's first enrollment.
fn check_petitions(entries: [Entry]) {
  claim succeeds == entitlement.can_all_be_granted(entries)

  for entry in entries {
    granted = entry.petition else continue
    if granted.obstacle(entry.term.starts, since: entries[0].term.starts) is some(obstacle) {
      fail RecordError.cannot_be_granted(entry.term.name, granted.name, obstacle)
    }
  }
}

fn Record.by_position(self, catalog: Catalog) -> Map<Int, RecordedTerm> {
  claim if succeeds {
    every line in @terms { line.is_possible() }
  }

  claim if succeeds {
    every line in @terms {
      catalog.calendar.position(line.term) is some(position) and result.get(position) == line
    }
  }

  claim if succeeds {
    every position, line in result {
      @terms.has(line) and catalog.calendar.position(line.term) == position
    }
  }

  var recorded = Map<Int, RecordedTerm>()
  for line in @terms {
    position = catalog.calendar.position(line.term) else fail RecordError.unknown_term(line.term)
    if recorded.has(position) { fail RecordError.repeated_term(line.term) }
    if line.clash() is some(clash) { fail RecordError.impossible_term(line.term, clash) }
    recorded[position] = line
  }

  recorded
}

// Sorted, so that the order in which a term's passes were typed decides nothing.
fn RecordedTerm.passes(self, catalog: Catalog) -> List<Pass> {
  claim if succeeds { result.map(pass => pass.course.code) == @passed.sorted() }
  claim if succeeds {
    every pass in result {
      pass.term == @term and catalog.courses.get(pass.course.code) == pass.course
    }
  }

  claim if succeeds {
    every term: Text {
      every code: Text {
        times_passed(result, term, code) == if term == @term { @passed.count_of(code) } else { 0 }
      }
    }
  }

  @passed.sorted().map(code => {
    course = catalog.courses.get(code) else fail RecordError.unknown_course(code)
    Pass { course, term: @term }
  })
}

fn make_entry(
  catalog: Catalog,
  term: Term,
  attendance: Attendance,
  line: RecordedTerm,
  earlier_major: Text?,
) -> Entry {
  if line.major is some(name) and not catalog.has_major(name) {
    fail RecordError.unknown_major(name)
  }

  major = line.major else earlier_major else fail RecordError.no_major(term.name)

  var entry = Entry { term, attendance, major }
  if line.switch_to is some(name) {
    entry.switch_to = catalog.edition(name) else fail RecordError.unknown_edition(name)
  }

  if line.petition is some(name) {
    granted = catalog.edition(name) else fail RecordError.unknown_edition(name)
    if granted.major != major { fail RecordError.petition_outside_major(term.name, name) }
    entry.petition = granted
  }

  entry
}

// Whether `entries` has each term from the first enrollment through `last_term`, as recorded,
// and no term of the record is impossible, even a later one.
internal spec fn Record.is_laid_out_as(
  self,
  entries: [Entry],
  catalog: Catalog,
  last_term: Str,
) -> Bool {
  terms = catalog.calendar.terms
  last = catalog.calendar.position(last_term) else return false
  first = last + 1 - entries.size
  0 <= first <= last < terms.size
    and (every line in @terms { line.is_possible() })
    and (every at, entry in entries { entry.term == terms[first + at] })
    and (every skipped in terms[..first] { @status_in(skipped.name) is not :enrolled })
    and entries[0].attendance is :enrolled
    and every at, entry in entries {
      @agrees_with(entry, if at > 0 { entries[at - 1].major } else { none }, catalog, last_term)
    }
}

spec fn Record.agrees_with(
  self,
  entry: Entry,
  earlier_major: Text?,
  catalog: Catalog,
  last_term: Str,
) -> Bool {
  name = entry.term.name
  entry.attendance == (if name == last_term { :enrolled } else { @status_in(name) })
    and (@line_for(name)?.major else earlier_major) == entry.major
    and @line_for(name)?.switch_to == entry.switch_to?.name
    and (if entry.switch_to is some(chosen) { catalog.editions.has(chosen) })
    and @line_for(name)?.petition == entry.petition?.name
    and if entry.petition is some(granted) {
      catalog.editions.has(granted) and granted.major == entry.major
    }
}

// Whether `plain` is this record, less any of its petitions from the calendar's term at `first` on.
internal spec fn Record.has_more_petitions_than(
  self,
  plain: Record,
  first: Int,
  catalog: Catalog,
) -> Bool {
  plain.terms.size == @terms.size
    and every at, line in @terms { line.may_become(plain.terms[at], first, catalog) }
}

spec fn RecordedTerm.may_become(self, plain: RecordedTerm, first: Int, catalog: Catalog) -> Bool {
  is_earlier = catalog.calendar.position(@term) is some(position) and position < first
  plain == self or not is_earlier and plain == RecordedTerm { ..self, petition: none }
}

// Only an enrolled term has anything in it, and it doesn't have both a switch and a petition.
spec fn RecordedTerm.is_possible(self) -> Bool {
  if @status is :enrolled { return @switch_to is none or @petition is none }
  @major is none and @switch_to is none and @petition is none and @passed.is_empty()
}

spec fn Record.status_in(self, term: Str) -> Attendance { @line_for(term)?.status else :absent }

spec fn Record.line_for(self, term: Str) -> RecordedTerm? {
  @terms.first_where(line => line.term == term)
}

// Whether `passes` is all that the record has through `last_term`, by term and then by code.
internal spec fn Record.has_passes(self, passes: [Pass], catalog: Catalog, last_term: Str) -> Bool {
  catalog.calendar.position(last_term) is some(last)
    and last < catalog.calendar.terms.size
    and @has_passes_in(passes, catalog.calendar.terms[..=last], catalog)
}

spec fn Record.has_passes_in(self, passes: [Pass], terms: [Term], catalog: Catalog) -> Bool {
  (every pass in passes { catalog.courses.get(pass.course.code) == pass.course })
    and passes.map(pass => (pass.term, pass.course.code))
      == terms.flat_map(term => @passed_in(term.name))
}

spec fn Record.passed_in(self, term: Text) -> [(Text, Text)] {
  line = @line_for(term) else return []
  line.passed.sorted().map(code => (term, code))
}

pub spec fn times_passed(passes: [Pass], term: Text, code: Text) -> Int {
  passes.count(pass => pass.term == term and pass.course.code == code)
}

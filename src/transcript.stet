// Checks a record against the catalog, and lays it out term by term.
part of record

pub data Pass { course: Course, term: Text }

// Every term from the first enrollment on, and every pass in them. The earliest come first.
pub data Transcript { entries: List<Entry>, passes: List<Pass> }

// Lays out the record as far as `last_term`, in which the student is taken to be enrolling.
internal fn Record.transcript(self, catalog: Catalog, last_term: Str) -> Transcript {
  claim if succeeds { @is_laid_out_as(result.entries, catalog, last_term) }
  claim if succeeds { @has_passes(result.passes, catalog, last_term) }
  claim if succeeds { entitlement.can_all_be_granted(result.entries) }

  // Each course that was passed by then is there as often as it was passed.
  claim if succeeds {
    every line in @terms {
      if catalog.calendar.position(line.term) is some(at)
          and catalog.calendar.position(last_term) is some(end)
          and at <= end {
        every code: Text {
          times_passed(result.passes, line.term, code) == line.passed.count_of(code)
        }
      }
    }
  }

  // No line is passed over in favor of another for the same term.
  claim if succeeds {
    every line in @terms { @line_for(line.term) == line }
  }

  last = catalog.calendar.position(last_term) else fail RecordError.unknown_term(last_term)
  recorded = @by_position(catalog)

  var entries = List<Entry>(), passes = List<Pass>()
  for position, term in catalog.calendar.terms[..last + 1] {
    spec first = position - entries.size

    invariant first >= 0
    invariant every line in @terms {
      every code: Text {
        times_passed(passes, line.term, code)
          == if catalog.calendar.position(line.term) is some(at) and at < position {
            line.passed.count_of(code)
          } else {
            0
          }
      }
    }

    invariant @has_passes_in(passes, catalog.calendar.terms[..position], catalog)
    invariant every at, entry in entries { entry.term == catalog.calendar.terms[first + at] }
    invariant every skipped in catalog.calendar.terms[..first] {
      @status_in(skipped.name) is not :enrolled
    }

    invariant entries.is_empty() or entries[0].attendance is :enrolled
    invariant position <= last or not entries.is_empty()
    invariant every at, entry in entries {
      @agrees_with(entry, if at > 0 { entries[at - 1].major } else { none }, catalog, last_term)
    }

    line = recorded.get(position) else RecordedTerm { term: term.name, status: :absent }
    attendance: Attendance = if position == last { :enrolled } else { line.status }
    if entries.is_empty() and attendance is not :enrolled { continue }

    entry = make_entry(catalog, term, attendance, line, entries.last()?.major)
    entries.push(entry)

    passes.append(line.passes(catalog))
  }

  check_petitions(entries)
  Transcript { entries, passes }
}

fn Record.by_position(self, catalog: Catalog) -> Map<Int, RecordedTerm> {
  claim if succeeds {
    every line in @terms { line.is_possible() }
  }

  claim if succeeds {
    every line in @terms {
      catalog.calendar.position(line.term) is some(position) and result.get(position) == line
    }
  }

  claim if succeeds {
    every position, line in result {
      @terms.has(line) and catalog.calendar.position(line.term) == position
    }
  }

  var recorded = Map<Int, RecordedTerm>()
  for line in @terms {
    position = catalog.calendar.position(line.term) else fail RecordError.unknown_term(line.term)
    if recorded.has(position) { fail RecordError.repeated_term(line.term) }
    if line.clash() is some(clash) { fail RecordError.impossible_term(line.term, clash) }
    recorded[position] = line
  }

  recorded
}

// Sorted, so that the order in which a term's passes were typed decides nothing.
fn RecordedTerm.passes(self, catalog: Catalog) -> List<Pass> {
  claim if succeeds { result.map(pass => pass.course.code) == @passed.sorted() }
  claim if succeeds {
    every pass in result {
      pass.term == @term and catalog.courses.get(pass.course.code) == pass.course
    }
  }

  claim if succeeds {
    every term: Text {
      every code: Text {
        times_passed(result, term, code) == if term == @term { @passed.count_of(code) } else { 0 }
      }
    }
  }

  @passed.sorted().map(code => {
    course = catalog.courses.get(code) else fail RecordError.unknown_course(code)
    Pass { course, term: @term }
  })
}

fn make_entry(
  catalog: Catalog,
  term: Term,
  attendance: Attendance,
  line: RecordedTerm,
  earlier_major: Text?,
) -> Entry {
  if line.major is some(name) and not catalog.has_major(name) {
    fail RecordError.unknown_major(name)
  }

  major = line.major else earlier_major else fail RecordError.no_major(term.name)

  var entry = Entry { term, attendance, major }
  if line.switch_to is some(name) {
    entry.switch_to = catalog.edition(name) else fail RecordError.unknown_edition(name)
  }

  if line.petition is some(name) {
    granted = catalog.edition(name) else fail RecordError.unknown_edition(name)
    if granted.major != major { fail RecordError.petition_outside_major(term.name, name) }
    entry.petition = granted
  }

  entry
}

// Whether `entries` has each term from the first enrollment through `last_term`, as recorded,
// and no term of the record is impossible, even a later one.
internal spec fn Record.is_laid_out_as(
  self,
  entries: [Entry],
  catalog: Catalog,
  last_term: Str,
) -> Bool {
  terms = catalog.calendar.terms
  last = catalog.calendar.position(last_term) else return false
  first = last + 1 - entries.size
  0 <= first <= last < terms.size
    and (every line in @terms { line.is_possible() })
    and (every at, entry in entries { entry.term == terms[first + at] })
    and (every skipped in terms[..first] { @status_in(skipped.name) is not :enrolled })
    and entries[0].attendance is :enrolled
    and every at, entry in entries {
      @agrees_with(entry, if at > 0 { entries[at - 1].major } else { none }, catalog, last_term)
    }
}

spec fn Record.agrees_with(
  self,
  entry: Entry,
  earlier_major: Text?,
  catalog: Catalog,
  last_term: Str,
) -> Bool {
  name = entry.term.name
  entry.attendance == (if name == last_term { :enrolled } else { @status_in(name) })
    and (@line_for(name)?.major else earlier_major) == entry.major
    and @line_for(name)?.switch_to == entry.switch_to?.name
    and (if entry.switch_to is some(chosen) { catalog.editions.has(chosen) })
    and @line_for(name)?.petition == entry.petition?.name
    and if entry.petition is some(granted) {
      catalog.editions.has(granted) and granted.major == entry.major
    }
}

spec fn Record.status_in(self, term: Str) -> Attendance { @line_for(term)?.status else :absent }

spec fn Record.line_for(self, term: Str) -> RecordedTerm? {
  @terms.first_where(line => line.term == term)
}

// Whether `passes` is all that the record has through `last_term`, by term and then by code.
internal spec fn Record.has_passes(self, passes: [Pass], catalog: Catalog, last_term: Str) -> Bool {
  catalog.calendar.position(last_term) is some(last)
    and last < catalog.calendar.terms.size
    and @has_passes_in(passes, catalog.calendar.terms[..=last], catalog)
}

spec fn Record.has_passes_in(self, passes: [Pass], terms: [Term], catalog: Catalog) -> Bool {
  (every pass in passes { catalog.courses.get(pass.course.code) == pass.course })
    and passes.map(pass => (pass.term, pass.course.code))
      == terms.flat_map(term => @passed_in(term.name))
}

spec fn Record.passed_in(self, term: Text) -> [(Text, Text)] {
  line = @line_for(term) else return []
  line.passed.sorted().map(code => (term, code))
}

pub spec fn times_passed(passes: [Pass], term: Text, code: Text) -> Int {
  passes.count(pass => pass.term == term and pass.course.code == code)
}

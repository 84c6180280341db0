// A student's record, and how it's checked against the catalog and laid out term by term.
import json { Json }
import ./calendar { Term }
import ./catalog { Catalog }
import ./continuity { Attendance }
import ./editions { Course }
import ./rights { Entry }

// The terms may come in any order. The student was absent in any term that's left out.
pub data Record { student: Text, terms: List<RecordedTerm> }

pub data RecordedTerm {
  term: Text,
  status: Attendance = :enrolled,
  major: Text? = none,  // Needed for the first enrollment, and for each change.
  switch_to: Text? = none,
  passed: List<Text> = [],
}
  where status is :enrolled or major is none and switch_to is none and passed.is_empty(),
    "only an enrolled term can have major, switch_to or passed"

pub Record is Json

// Reads a record. An unknown field is refused, since a misspelled one could hide a leave or a pass.
pub fn Record.from_json(source: [u8]) -> Record { json.decode_strict<Record>(source) }

pub data Pass { course: Course, term: Text }

// Every term from the first enrollment on, and every pass in them. The earliest come first.
pub data Transcript { entries: List<Entry>, passes: List<Pass> }

pub type RecordError =
  | unknown_term(Text)
  | repeated_term(Text)
  | unknown_course(Text)
  | unknown_major(Text)
  | unknown_edition(Text)
  | no_major(term: Text)

RecordError is Shown {
  fn text(self) -> Text {
    match self {
      :unknown_term(name) => "the catalog has no term {name}"
      :repeated_term(name) => "the record lists the term {name} twice"
      :unknown_course(code) => "the catalog has no course {code}"
      :unknown_major(name) => "the catalog has no edition for the major {name}"
      :unknown_edition(name) => "the catalog has no edition {name}"
      :no_major(term) => "the record gives no major for the enrollment in {term}"
    }
  }
}

// Lays out the record as far as `last_term`, in which the student is taken to be enrolling.
pub fn Record.transcript(self, catalog: Catalog, last_term: Str) -> Transcript {
  last = catalog.calendar.position(last_term) else fail RecordError.unknown_term(last_term)
  recorded = @by_position(catalog)

  var entries = List<Entry>(), passes = List<Pass>()
  for position, term in catalog.calendar.terms[..last + 1] {
    line = recorded.get(position) else RecordedTerm { term: term.name, status: :absent }
    attendance: Attendance = if position == last { :enrolled } else { line.status }
    if entries.is_empty() and attendance is not :enrolled { continue }

    entry = make_entry(catalog, term, attendance, line, entries.last()?.major)
    entries.push(entry)

    // Sorted, so that the order in which a term's passes were typed decides nothing.
    for code in line.passed.sorted() {
      course = catalog.courses.get(code) else fail RecordError.unknown_course(code)
      passes.push(Pass { course, term: term.name })
    }
  }

  Transcript { entries, passes }
}

fn Record.by_position(self, catalog: Catalog) -> Map<Int, RecordedTerm> {
  var recorded = Map<Int, RecordedTerm>()
  for line in @terms {
    position = catalog.calendar.position(line.term) else fail RecordError.unknown_term(line.term)
    if recorded.has(position) { fail RecordError.repeated_term(line.term) }
    recorded[position] = line
  }

  recorded
}

fn make_entry(
  catalog: Catalog,
  term: Term,
  attendance: Attendance,
  line: RecordedTerm,
  earlier_major: Text?,
) -> Entry {
  if line.major is some(name) and not catalog.has_major(name) {
    fail RecordError.unknown_major(name)
  }

  major = line.major else earlier_major else fail RecordError.no_major(term.name)

  var entry = Entry { term, attendance, major }
  if line.switch_to is some(name) {
    entry.switch_to = catalog.edition(name) else fail RecordError.unknown_edition(name)
  }

  entry
}

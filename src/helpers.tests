// What the tests share: the examples, ways to alter them, and short forms of advice.
import json
import time { Date }
import ./advice { Advice, advise }
import ./audit { Audit }
import ./catalog { Catalog, Draft, DraftEdition, DraftGroup }
import ./continuity { MajorChange }
import ./editions { Amount, Course, Credits }
import ./equivalence { Row }
import ./history { Step }
import ./record { Record, RecordedTerm }

pub const university_json: [u8] = embed "../examples/university.json"

pub fn university() -> Catalog { Catalog.from_json(university_json) }

// The example catalog, for a test to alter.
pub fn example() -> Draft { json.decode_strict<Draft>(university_json) }

pub fn edition_of(draft: Draft, name: Str) -> edit DraftEdition {
  draft.editions.first_where(listed => listed.name == name) else panic("the draft has that edition")
}

pub fn with_groups(edition: Str, groups: [DraftGroup]) -> Draft {
  var draft = example()
  edition_of(edit draft, edition).groups = groups
  draft
}

pub fn with_opening(edition: Str, day: Str) -> Draft {
  var draft = example()
  edition_of(edit draft, edition).opens = date(day)
  draft
}

pub fn with_closing(edition: Str, day: Str) -> Draft {
  var draft = example()
  edition_of(edit draft, edition).closes = date(day)
  draft
}

// Adds a course, and a row that leads to it from an older one.
pub fn with_successor(older: Text, code: Text, credits: Credits = 3) -> Draft {
  var draft = example()
  draft.courses.push(Course { code, credits })
  draft.equivalences.push(Row { from: [older], to: [code] })
  draft
}

// Adds a copy of Math-2019 that opens on August 1 of each of these years.
pub fn with_newer_math(years: [Int], on_major_change: MajorChange) -> Draft {
  var draft = example()
  draft.rules.on_major_change = on_major_change
  for year in years {
    draft.editions.push(DraftEdition {
      ..edition_of(draft, "Math-2019"),
      name: "Math-{year}",
      opens: date("{year}-08-01"),
    })
  }

  draft
}

pub fn group(name: Str, credits: Amount, courses: Str) -> DraftGroup {
  DraftGroup { name, credits, courses: courses.words().map(code => copy code) }
}

pub const ada_json: [u8] = embed "../examples/ada.json"

pub fn student(terms: [RecordedTerm]) -> Record { Record { student: "Ada", terms } }

// Ada's terms in the example, and then the one that she's enrolling in.
pub fn ada(last: RecordedTerm = RecordedTerm { term: "2027-spring" }) -> List<RecordedTerm> {
  Record.from_json(ada_json).terms + [last]
}

// Enrolls in a major for each line's term, with that line's passes, as in "2021-fall CS101 MA101".
pub fn enrolled_in(major: Text, lines: [Text]) -> List<RecordedTerm> {
  lines.map(line => {
    words: List<Text> = line.words().map(word => copy word)
    RecordedTerm { term: words[0], major, passed: words[1..] }
  })
}

// The advice is for the last of these terms.
pub fn advise_on(
  terms: [RecordedTerm],
  draft: Draft = example(),
  other_major: Text? = none,
) -> Advice {
  advise(Catalog(draft), student(terms), terms[terms.size - 1].term, other_major)
}

// Names the editions that are offered. Any of the student's own major start with the binding one.
pub fn offered(given: Advice) -> List<Text> {
  others = given.alternatives.map(alternative => alternative.assessment)
  expect given.binding is not none or others.all(other => other.major != given.major)

  var names = others.map(other => other.edition)
  if given.binding is some(binding) { names.insert(0, binding.edition) }
  names
}

pub fn binding_audit(given: Advice) -> Audit { given.binding?.audit else panic("an edition binds") }

pub fn bindings(steps: [Step]) -> List<Text> { steps.map(step => step.binding else "-") }

// Lists each loss, as in "2026-fall CS-2019 closed".
pub fn story(steps: [Step]) -> List<Text> {
  steps.flat_map(step => step.lost.map(loss => "{step.term} {loss.edition} {loss.reason.name}"))
}

pub fn date(text: Str) -> Date { Date.read(text) else panic("a test's date is valid") }

// The models count years from 0, and all that happens in one is on this day.
pub fn day_in(year: Int) -> Date { date("{2000 + year}-09-01") }

pub fn codes(courses: [Course]) -> List<Text> { courses.map(course => course.code) }

pub fn fates(found: Audit) -> List<Text> {
  found.outcomes.map(outcome => match outcome.fate {
    :converted(conversion) => conversion.counts_as.join("+")
    :elective(kept) if kept.group is some(placed) =>
      "elective {kept.credits}, {placed.credits} in {placed.name}"
    :elective(kept) => "elective {kept.credits}"
    :unused(unused) => unused.reason.name
  })
}

import json
import time { Date }
import ./audit { Audit }
import ./catalog { Catalog, Draft, DraftGroup }
import ./editions { Amount, Course }
import ./record { Record, RecordedTerm }

pub const university_json: [u8] = embed "../examples/university.json"

pub fn university() -> Catalog { Catalog.from_json(university_json) }

// The example's draft, with these groups in one of its editions.
pub fn with_groups(edition: Str, groups: [DraftGroup]) -> Draft {
  var draft = json.decode_strict<Draft>(university_json)
  for edit listed in draft.editions {
    if listed.name == edition { listed.groups = groups }
  }

  draft
}

pub fn group(name: Str, credits: Amount, courses: Str) -> DraftGroup {
  DraftGroup { name, credits, courses: courses.words().map(code => copy code) }
}

pub const ada_json: [u8] = embed "../examples/ada.json"

pub fn student(terms: [RecordedTerm]) -> Record { Record { student: "Ada", terms } }

pub fn date(text: Str) -> Date { Date.read(text) else panic("a test's date is valid") }

pub fn codes(courses: [Course]) -> List<Text> { courses.map(course => course.code) }

pub fn fates(found: Audit) -> List<Text> {
  found.outcomes.map(outcome => match outcome.fate {
    :converted(conversion) => conversion.counts_as.join("+")
    :elective(kept) if kept.group is some(placed) =>
      "elective {kept.credits}, {placed.credits} in {placed.name}"
    :elective(kept) => "elective {kept.credits}"
    :unused(unused) => unused.reason.name
  })
}

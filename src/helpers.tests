import time { Date }
import ./audit { Audit }
import ./catalog { Catalog }
import ./editions { Course }
import ./record { Record, RecordedTerm }

pub const university_json: [u8] = embed "../examples/university.json"

pub fn university() -> Catalog { Catalog.from_json(university_json) }

pub const ada_json: [u8] = embed "../examples/ada.json"

pub fn student(terms: [RecordedTerm]) -> Record { Record { student: "Ada", terms } }

pub fn date(text: Str) -> Date { Date.read(text) else panic("a test's date is valid") }

pub fn codes(courses: [Course]) -> List<Text> { courses.map(course => course.code) }

pub fn fates(found: Audit) -> List<Text> {
  found.outcomes.map(outcome => match outcome.fate {
    :converted(conversion) => conversion.counts_as.join("+")
    :elective(kept) => "elective {kept.credits}"
    :unused(unused) => unused.reason.name
  })
}

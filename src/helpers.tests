import time { Date }
import ./catalog { Catalog }
import ./record { Record, RecordedTerm }

pub const university_json: [u8] = embed "../examples/university.json"

pub fn university() -> Catalog { Catalog.from_json(university_json) }

pub const ada_json: [u8] = embed "../examples/ada.json"

pub fn student(terms: [RecordedTerm]) -> Record { Record { student: "Ada", terms } }

pub fn date(text: Str) -> Date { Date.read(text) else panic("a test's date is valid") }

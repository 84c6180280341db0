#!/bin/sh
# Adds the library to another project, as a university would, and uses it from there.
set -eu
library=$(cd "$(dirname "$0")/.." && pwd)

stet new portal tool empty
cd portal
stet add "$library" registrar/curriculum
cp "$library"/examples/*.json src/

cat > src/main.stet <<'END'
import json
import time { Date }
import registrar/curriculum {
  Catalog, Course, Draft, DraftEdition, DraftGroup, Record, RecordedTerm, Row, Rules, Term,
}

const university_json: [u8] = embed "university.json"
const ada_json: [u8] = embed "ada.json"

fn main() {
  university = Catalog.from_json(university_json)
  ada = json.decode<Record>(json.encode(Record.from_json(ada_json)))
  Console.print(curriculum.render(curriculum.advise(university, ada, "2027-spring")))

  day = Date.read("2030-09-01") else panic("that's a date")
  draft = Draft {
    terms: [Term { name: "fall", starts: day }],
    rules: Rules { max_missed_in_a_row: 1 },
    courses: [Course { code: "OLD", credits: 3 }, Course { code: "NEW", credits: 3 }],
    editions: [
      DraftEdition { name: "Art-1", major: "Art", opens: day, required: ["NEW"] },
      DraftEdition { name: "Law-1", major: "Law", opens: day, elective_credits: 5 },
    ],
    equivalences: [Row { from: ["OLD"], to: ["NEW"] }],
  }

  catalog = Catalog(draft)
  line = RecordedTerm { term: "fall", major: "Art", passed: ["OLD"] }
  given = curriculum.advise(catalog, Record { student: "Bo", terms: [line] }, "fall", "Law")
  Console.print(json.encode(given.binding?.audit.outcomes[0].fate))
  Console.print(json.encode(given.alternatives[0].cost?.extra_credits))

  core = DraftGroup { name: "Core", credits: 2, courses: ["NEW"] }
  grouped = Catalog(Draft { ..draft, editions: [DraftEdition { ..draft.editions[1], groups: [core] }] })
  lawyer = Record { student: "Di", terms: [RecordedTerm { ..line, major: "Law" }] }
  found = curriculum.advise(grouped, lawyer, "fall").binding?.audit else panic("Law-1 is open")
  progress: curriculum.Progress = found.groups[0]
  Console.print("{json.encode(found.outcomes[0].fate)} {progress.name} {progress.credits_left}")

  granted = Record { student: "Ed", terms: [RecordedTerm { ..line, petition: "Art-1" }] }
  Console.print(curriculum.advise(catalog, granted, "fall").history[0].petition else "no petition")

  // One student's impossible term doesn't stop the portal, even if it's after the term asked about.
  freshman = RecordedTerm { term: "2021-fall", major: "CS" }
  impossible = [
    RecordedTerm { term: "2022-spring", status: :leave, petition: "CS-2019" },
    RecordedTerm { term: "2022-spring", status: :leave, passed: ["MA101"] },
    RecordedTerm { term: "2022-spring", petition: "CS-2019", switch_to: "CS-2019" },
  ]

  for bad in impossible {
    ben = Record { student: "Ben", terms: [freshman, bad] }
    for term in ["2021-fall", "2022-fall"] {
      _ = curriculum.advise(university, ben, term) catch e { Console.print("{e}") }
    }
  }

  Console.print(curriculum.advise(university, ada, "2027-spring").binding?.edition else "none")

  // Each kind of failure has its message here too.
  switcher = Record { student: "Cy", terms: [RecordedTerm { ..line, switch_to: "Law-1" }] }
  _ = curriculum.advise(catalog, switcher, "fall") catch e { Console.print("{e}") }
  _ = curriculum.advise(catalog, ada, "fall") catch e { Console.print("{e}") }
  _ = Catalog(Draft { ..draft, courses: [] }) catch e { Console.print("{e}") }
  _ = Catalog(Draft { ..draft, terms: draft.terms + draft.terms }) catch e { Console.print("{e}") }
}
END

stet run src/main.stet > out
cat "$library/examples/ada.txt" - <<'END' | diff - out

{"kind":"converted","counts_as":["NEW"]}
2.00
{"kind":"elective","credits":3.00,"group":{"name":"Core","credits":2.00}} Core 0.00
Art-1
2022-spring: only an enrolled term can have a petition
2022-spring: only an enrolled term can have a petition
2022-spring: only an enrolled term can have major, switch_to or passed
2022-spring: only an enrolled term can have major, switch_to or passed
2022-spring: a term can't have both switch_to and a petition
2022-spring: a term can't have both switch_to and a petition
CS-2022
the student had no right to switch to Law-1 in fall
the catalog has no term 2021-fall
Art-1 requires NEW, which isn't among the courses
the term fall is listed twice
END

import ./helpers { student, university }

const freshman = RecordedTerm { term: "2019-fall", major: "CS" }

fn transcript_of(terms: [RecordedTerm], last_term: Str = "2021-spring") -> Transcript {
  student(terms).transcript(university(), last_term)
}

fn summary(terms: [RecordedTerm]) -> List<Text> {
  transcript_of(terms).entries
    .map(entry => "{entry.term.name} {entry.attendance.name} {entry.major}")
}

test "terms are put in order, gaps are absences, and the major carries on" {
  expect summary([RecordedTerm { term: "2020-fall", major: "Math" }, freshman]) == [
    "2019-fall enrolled CS",
    "2020-spring absent CS",
    "2020-fall enrolled Math",
    "2021-spring enrolled Math",
  ]
}

test "the transcript begins at the first enrollment, and ends by enrolling" {
  expect summary([
    RecordedTerm { term: "2020-spring", status: :leave },
    RecordedTerm { term: "2020-fall", major: "CS" },
    RecordedTerm { term: "2021-spring", status: :leave },
    RecordedTerm { term: "2021-fall", major: "Math" },
  ]) == ["2020-fall enrolled CS", "2021-spring enrolled CS"]
}

test "passes are ordered by term and then by code, as far as the last term" {
  transcript = transcript_of([
    RecordedTerm { term: "2021-fall", passed: ["CS220"] },
    RecordedTerm { term: "2021-spring", passed: ["CS101"] },
    RecordedTerm { ..freshman, passed: ["MA101", "CS101"] },
  ])

  expect transcript.passes.map(pass => "{pass.term} {pass.course.code}")
    == ["2019-fall CS101", "2019-fall MA101", "2021-spring CS101"]
}

test "a record that doesn't fit the catalog is refused" {
  expect transcript_of([freshman], "1999") fails :unknown_term("1999")
  expect transcript_of([RecordedTerm { term: "1999" }]) fails :unknown_term("1999")
  expect transcript_of([freshman, freshman]) fails RecordError.repeated_term("2019-fall")
  expect transcript_of([RecordedTerm { ..freshman, passed: ["X"] }]) fails :unknown_course("X")
  expect transcript_of([RecordedTerm { ..freshman, major: "X" }]) fails :unknown_major("X")
  expect transcript_of([RecordedTerm { ..freshman, switch_to: "X" }]) fails :unknown_edition("X")
  expect transcript_of([RecordedTerm { term: "2019-fall" }]) fails :no_major("2019-fall")
  expect transcript_of([]) fails :no_major("2021-spring")
}

test "names in later terms aren't looked up" {
  later = RecordedTerm { term: "2021-fall", major: "X", switch_to: "X", passed: ["X"] }
  granted = RecordedTerm { term: "2022-spring", petition: "X" }
  expect transcript_of([freshman, later, granted]) == transcript_of([freshman])
}

test "a petition names an edition of that term's major, and belongs to that term alone" {
  changed = RecordedTerm { term: "2020-fall", major: "Math", petition: "Math-2019" }
  expect transcript_of([freshman, changed]).entries.map(entry => entry.petition?.name else "-")
    == ["-", "-", "Math-2019", "-"]

  expect transcript_of([RecordedTerm { ..freshman, petition: "X" }]) fails :unknown_edition("X")
  expect transcript_of([
    freshman,
    RecordedTerm { ..changed, petition: "CS-2019" },
  ]) fails :petition_outside_major("2020-fall", "CS-2019")
  expect transcript_of([
    freshman,
    RecordedTerm { ..changed, major: none },
  ]) fails :petition_outside_major("2020-fall", "Math-2019")
}

test "a petition needs an enrollment without a switch" {
  clash = each(`"status": "leave"`, `"status": "absent"`, `"switch_to": "c"`)
  source = `{"student": "Ada", "terms": [{"term": "a", "petition": "b", ` + clash + `}]}`
  expect Record.from_json(source) fails json.Error { path: "terms[0]", .. }
}

test "a course can't be passed while on leave" {
  source = `{"student": "Ada", "terms": [{"term": "a", "status": "leave", "passed": ["CS101"]}]}`
  expect Record.from_json(source) fails json.Error { path: "terms[0]", .. }
}

import ./continuity { Attendance }
import ./helpers {
  ada, ada_json, advise_on, codes, offered, student, university, with_closing, with_newer_math,
}
import ./record { RecordedTerm }

fn extra_credits(advice: Advice) -> List<Amount> {
  advice.alternatives.map(alternative => alternative.cost?.extra_credits else panic("one binds"))
}

test "the oldest open edition binds, until it closes" {
  before = advise(university(), Record.from_json(ada_json), "2026-spring")
  expect before.binding?.edition == "CS-2019"
    and offered(before) == ["CS-2019", "CS-2022", "CS-2025"]

  after = advise_on(ada())
  expect after.binding?.edition == "CS-2022" and offered(after) == ["CS-2022", "CS-2025"]
}

test "a switch costs the difference in credits, and names the courses that make it" {
  cost = advise_on(ada()).alternatives[0].cost else panic("CS-2022 binds")
  expect cost.extra_credits == 6
  expect codes(cost.added) == ["CS350", "CS360", "MA210"] and codes(cost.dropped) == ["CS320"]
  expect cost.newly_unused.map(pass => pass.course.code) == ["CS310", "MA130"]
}

test "a switch can save credits" {
  record = student([
    RecordedTerm { term: "2022-spring", major: "CS" },
    RecordedTerm { term: "2022-fall", passed: ["CS250"] },
    RecordedTerm { term: "2023-spring", passed: ["MA150"] },
  ])

  expect advise(university(), record, "2023-fall").alternatives[0].cost?.extra_credits == -3
}

test "another major's editions are offered on request, and the binding one stays" {
  advice = advise_on(ada(), other_major: "Math")
  expect advice.binding?.edition == "CS-2022"
  expect offered(advice) == ["CS-2022", "CS-2025", "Math-2019"]
  expect advise_on(ada(), other_major: "CS") == advise_on(ada())
  expect advise_on(ada(), other_major: "Art") fails :unknown_major("Art")
}

test "if the major has closed, nothing binds, and another major has no cost to compare" {
  catalog = Catalog(with_closing("Math-2019", "2020-08-31"))
  record = student([RecordedTerm { term: "2020-spring", major: "Math" }])
  advice = advise(catalog, record, "2020-fall", "CS")
  expect advice.binding is none and offered(advice) == ["CS-2019"]
  expect advice.alternatives[0].cost is none
}

test "asking about the old major offers what staying in it would keep" {
  terms = ada(RecordedTerm { term: "2027-spring", major: "Math" })
  advice = advise_on(terms, other_major: "CS")
  expect advice.binding?.edition == "Math-2019" and advice.binding?.audit.credits_left == 9
  expect offered(advice) == ["Math-2019", "CS-2022", "CS-2025"]
  expect extra_credits(advice) == [-3, 3]
  expect Advice { ..advice, alternatives: [] } == advise_on(terms)
}

test "asking about another major leaves out a switch that the same term records" {
  draft = with_newer_math([2024], :keep_start)
  terms = ada(RecordedTerm { term: "2027-spring", switch_to: "CS-2025" })
  advice = advise_on(terms, draft, "Math")
  expect advice.binding?.edition == "CS-2025" and advice.binding?.audit.credits_left == 12
  expect offered(advice) == ["CS-2025", "Math-2019", "Math-2024"]
  expect extra_credits(advice) == [-3, -3]

  // Asking about her own major doesn't undo the switch.
  expect advise_on(terms, draft, "CS").alternatives.is_empty()
}

test "a replaced edition isn't offered to a newcomer, even if its replacement has closed" {
  catalog = Catalog(with_closing("CS-2022", "2023-06-30"))
  advice = advise(catalog, student([RecordedTerm { term: "2023-fall", major: "CS" }]), "2023-fall")
  expect advice.binding is none and advice.alternatives.is_empty()
}

// The term is built from plain values, since a generated one would meet any rule on its type. It
// comes before the first enrollment, or before, in or after the term asked about.
test "any term can be built, and is refused with an error just if it's impossible, as in JSON" {
  line = RecordedTerm {
    term: each("2021-spring", "2022-spring", "2022-fall", "2023-spring"),
    status: each(Attendance.all),
    major: each(none, some("CS")),
    switch_to: each(none, some("CS-2019")),
    petition: each(none, some("CS-2019")),
    passed: each(List<Text>(), ["MA101"]),
  }

  is_possible = if line.status is :enrolled {
    line.switch_to is none or line.petition is none
  } else {
    line == RecordedTerm { term: line.term, status: line.status }
  }

  record = student([RecordedTerm { term: "2021-fall", major: "CS" }, line])
  if is_possible {
    expect Record.from_json(json.encode(record)) == record
    if line.term == "2021-spring" and line.status is :enrolled and line.major is none {
      expect advise(university(), record, "2022-fall") fails :no_major(_)
    } else {
      expect advise(university(), record, "2022-fall").binding?.edition == "CS-2019"
    }
  } else {
    expect Record.from_json(json.encode(record)) fails json.Error { path: "terms[1]", .. }
    expect json.try_decode<Record>(json.encode(record)) is none
    expect advise(university(), record, "2022-fall") fails RecordError
  }
}

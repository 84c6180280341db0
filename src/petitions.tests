// Advice for students who were granted an edition, under the example's catalog.
import ./advice { advise }
import ./catalog { Draft }
import ./helpers {
  ada_json, advise_on, bindings, offered, story, university, with_closing, with_newer_math,
  with_opening,
}
import ./record { Record, RecordedTerm }
import ./report { render }

const freshman = RecordedTerm { term: "2021-fall", major: "CS", passed: ["CS101", "MA101"] }
const granted = RecordedTerm { term: "2023-fall", petition: "CS-2019" }

test "a petition at a return gives back the edition that the break lost" {
  given = advise_on([freshman, granted])
  expect offered(given) == ["CS-2019", "CS-2022"]
  expect given.binding?.audit.credits_left == 24 and given.alternatives[0].cost?.extra_credits == 0
  expect bindings(given.history) == ["CS-2019", "CS-2019", "-", "-", "CS-2019"]
  expect story(given.history) == ["2022-fall CS-2019 missed_terms"]
  expect given.history.map(step => step.petition else "-") == ["-", "-", "-", "-", "CS-2019"]

  expect offered(advise_on([freshman, RecordedTerm { ..granted, petition: none }])) == ["CS-2022"]
}

test "a petition after a return binds from its own term, and loses nothing" {
  given = advise_on([freshman, RecordedTerm { term: "2023-spring" }, granted])
  expect bindings(given.history) == ["CS-2019", "CS-2019", "-", "CS-2022", "CS-2019"]
  expect story(given.history) == ["2022-fall CS-2019 missed_terms"]
}

test "another break loses what a petition gave" {
  given = advise_on([freshman, granted, RecordedTerm { term: "2025-spring" }])
  expect bindings(given.history)[4..] == ["CS-2019", "CS-2019", "-", "CS-2022"]
  expect story(given.history)[1..]
    == ["2024-fall CS-2019 missed_terms", "2024-fall CS-2022 missed_terms"]
  expect offered(given) == ["CS-2022"]
}

test "a petition undoes a switch" {
  given = advise_on([
    freshman,
    RecordedTerm { term: "2022-spring" },
    RecordedTerm { term: "2022-fall", switch_to: "CS-2022" },
    RecordedTerm { ..granted, term: "2023-spring" },
  ])

  expect bindings(given.history) == ["CS-2019", "CS-2019", "CS-2022", "CS-2019"]
  expect story(given.history) == ["2022-fall CS-2019 switched"]
}

test "a petition takes effect after its term's change of major, and is shown after the losses" {
  given = advise_on([
    RecordedTerm { ..freshman, major: "Math" },
    RecordedTerm { term: "2022-spring" },
    RecordedTerm { ..granted, term: "2022-fall", major: "CS" },
  ])

  expect given.binding?.edition == "CS-2019"
  expect render(given).contains(
    "enrolling  CS-2019    lost Math-2019 (change of major); granted CS-2019 by petition\n"
  )
}

test "under keep_start a petition reaches other majors, unless it's in the term asked about" {
  expect offered(advise_on([freshman, granted], with_newer_math([2022], :keep_start), "Math"))
    == ["CS-2019", "CS-2022", "Math-2022"]

  later = [freshman, granted, RecordedTerm { term: "2024-spring" }]
  expect offered(advise_on(later, with_newer_math([2022], :keep_start), "Math"))
    == ["CS-2019", "CS-2022", "Math-2019", "Math-2022"]
  expect offered(advise_on(later, with_newer_math([2022], :restart), "Math"))
    == ["CS-2019", "CS-2022", "Math-2022"]
}

test "a petition for an edition that opened after the rights began only adds to its term's line" {
  var ada = Record.from_json(ada_json), expected = advise(university(), ada, "2027-spring")
  ada.terms[5].petition = "CS-2022"
  expected.history[5].petition = "CS-2022"

  given = advise(university(), ada, "2027-spring")
  expect given == expected
  expect render(given).contains("  2024-spring  enrolled   CS-2019  granted CS-2022 by petition\n")
}

test "an edition can be granted through its closing day" {
  terms = [freshman, RecordedTerm { ..granted, term: "2026-fall" }]
  expect advise_on(terms) fails :cannot_be_granted("2026-fall", "CS-2019", :closed)
  expect advise_on(terms, with_closing("CS-2019", "2026-09-01")).binding?.edition == "CS-2019"
}

test "an edition can be granted from its opening day" {
  terms = [freshman, RecordedTerm { ..granted, petition: "CS-2025" }]
  expect advise_on(terms) fails :cannot_be_granted("2023-fall", "CS-2025", :not_opened)
  expect advise_on(terms, with_opening("CS-2025", "2023-09-02")) fails :cannot_be_granted(
    _, _, :not_opened,
  )
  expect advise_on(terms, with_opening("CS-2025", "2023-09-01")).binding?.edition == "CS-2025"
}

test "an edition can be granted only if it was replaced after the student's first day" {
  terms = [
    RecordedTerm { ..freshman, term: "2022-fall" },
    RecordedTerm { ..granted, term: "2023-spring" },
  ]

  expect advise_on(terms) fails :cannot_be_granted("2023-spring", "CS-2019", :replaced)
  expect advise_on(terms, with_opening("CS-2022", "2022-09-01")) fails :cannot_be_granted(
    _, _, :replaced,
  )
  expect advise_on(terms, with_opening("CS-2022", "2022-09-02")).binding?.edition == "CS-2019"
}

test "a petition that can't be granted spoils later advice, and advice on another major" {
  terms = [freshman, RecordedTerm { ..granted, term: "2026-fall" }]
  expect advise_on(terms + [RecordedTerm { term: "2027-spring" }]) fails :cannot_be_granted(_, _, _)
  expect advise_on(terms, other_major: "Math") fails :cannot_be_granted(_, _, _)
}

test "a petition for an edition that is held still reaches back, whatever petition came before it" {
  draft = with_newer_math([2021, 2023], :keep_start)
  expect binding_after(draft, "Math-2021", "CS-2019") == "Math-2019"
  expect binding_after(draft, none, "CS-2019") == "Math-2019"
  expect binding_after(draft, "Math-2021", none) == "Math-2021"
}

// The edition that binds Ben once he has returned to Math, changed to CS and gone back.
fn binding_after(draft: Draft, in_math: Text?, in_cs: Text?) -> Text? {
  terms = [
    RecordedTerm { term: "2019-fall", major: "Math" },
    RecordedTerm { term: "2023-fall", petition: in_math },
    RecordedTerm { term: "2024-spring", major: "CS", petition: in_cs },
    RecordedTerm { term: "2024-fall", major: "Math" },
  ]

  advise_on(terms, draft).binding?.edition
}

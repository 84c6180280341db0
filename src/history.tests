import ./helpers { bindings, story, student, university }
import ./record { RecordedTerm }

fn history_of(terms: [RecordedTerm], last_term: Str) -> List<Step> {
  catalog = university()
  entries = student(terms).transcript(catalog, last_term).entries
  replay(entries, catalog.editions, catalog.rules).steps
}

// A student who starts under CS-2019, and is then on leave until `term`.
fn on_leave_until(term: Str) -> List<RecordedTerm> {
  calendar = university().calendar
  end = calendar.position(term) else panic("the example has that term")
  leave = calendar.terms[2..end].map(away => RecordedTerm { term: away.name, status: :leave })
  [RecordedTerm { term: "2020-spring", major: "CS" }] + leave
}

test "an edition is lost in the term that is one too many, and a return starts afresh" {
  terms = [RecordedTerm { term: "2020-fall", major: "CS" }]
  expect story(history_of(terms, "2021-fall")) == []
  expect story(history_of(terms, "2022-fall")) == ["2021-fall CS-2019 missed_terms"]
  expect bindings(history_of(terms, "2022-fall"))
    == ["CS-2019", "CS-2019", "CS-2019", "-", "-", "CS-2022"]
}

test "years of leave lose nothing until the edition closes" {
  expect story(history_of(on_leave_until("2026-spring"), "2026-spring")) == []
  expect story(history_of(on_leave_until("2027-spring"), "2027-spring"))
    == ["2026-fall CS-2019 closed"]
}

test "a change of major loses every edition of the old one" {
  terms = on_leave_until("2022-fall") + [RecordedTerm { term: "2023-spring", major: "Math" }]
  expect story(history_of(terms, "2023-spring"))
    == ["2023-spring CS-2019 changed_major", "2023-spring CS-2022 changed_major"]
}

test "a switch loses the older editions, and can't be undone" {
  terms = on_leave_until("2022-fall") + [RecordedTerm { term: "2022-fall", switch_to: "CS-2022" }]
  expect story(history_of(terms, "2023-spring")) == ["2022-fall CS-2019 switched"]
  expect history_of(
    terms + [RecordedTerm { term: "2023-spring", switch_to: "CS-2019" }],
    "2023-spring",
  ) fails ForbiddenSwitch { term: "2023-spring", edition: "CS-2019" }
}

test "nobody can switch to a future edition, or to another major's" {
  name = each("CS-2022", "Math-2019")
  expect history_of(
    [RecordedTerm { term: "2020-fall", major: "CS", switch_to: name }],
    "2020-fall",
  ) fails ForbiddenSwitch { .. }
}

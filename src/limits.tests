// Answers that follow the rules, and may still surprise a student. README.md lists them as limits.
import ./advice { Advice }
import ./editions { Credits }
import ./helpers {
  advise_on, binding_audit, edition_of, enrolled_in, example, fates, group, with_closing,
  with_groups, with_successor,
}
import ./record { RecordedTerm }
import ./report { render }

fn says(given: Advice, ending: Str) -> Bool { render(given).contains("  {ending}\n") }

fn credits_left(given: Advice) -> Credits { binding_audit(given).credits_left }

test "the order of two passes can leave a group with no course left" {
  var draft = with_groups("CS-2022", [group("Logic", 3, "MA120"), group("Discrete", 3, "MA150")])
  edition_of(edit draft, "CS-2022").required.retain(code => code != "MA150")
  edition_of(edit draft, "CS-2022").elective_credits = 0

  lucky = advise_on(enrolled_in("CS", ["2022-fall MA130", "2023-spring MA120"]), draft)
  expect says(lucky, "Logic: 3 of 3 credits") and says(lucky, "Discrete: 3 of 3 credits")
  expect credits_left(lucky) == 21

  stuck = advise_on(enrolled_in("CS", ["2022-fall MA120", "2023-spring MA130"]), draft)
  expect says(stuck, "MA130  Combinatorics  2023-spring  unused: no room among the electives")
  expect says(stuck, "Discrete: 0 of 3 credits (no course left)") and credits_left(stuck) == 24
}

test "a course that gained a credit leaves its old students short in a group" {
  var draft = with_successor("MA210", "MA211", credits: 4)
  edition_of(edit draft, "CS-2022").groups = [group("Stats", 4, "MA211")]

  given = advise_on(enrolled_in("CS", ["2022-fall MA210", "2023-spring MA211"]), draft)
  expect says(given, "2022-fall    elective: 3 credits in Stats")
  expect says(given, "2023-spring  unused: already earned")
  expect says(given, "Stats: 3 of 4 credits (no course left)") and credits_left(given) == 34
}

test "passing a group's last choice can empty it, if its courses merge into a required one" {
  draft = with_groups("CS-2025", [group("Systems", 6, "CS310 CS320")])
  terms = enrolled_in("CS", ["2025-fall CS350 CS310", "2026-spring CS320"])

  before = advise_on(terms[..1], draft)
  expect says(before, "Systems: 3 of 6 credits (choose from CS320)") and credits_left(before) == 30

  after = advise_on(terms, draft)
  expect fates(binding_audit(after)) == ["CS350", "repeat", "CS350"]
  expect says(after, "Systems: 0 of 6 credits (no course left)") and credits_left(after) == 33
}

test "an edition that requires a course and a part of it can count the other part twice" {
  var draft = example()
  edition_of(edit draft, "CS-2019").required.push("CS111")

  given = advise_on(enrolled_in("CS", ["2021-fall CS111 CS112", "2022-spring CS101"]), draft)
  expect fates(binding_audit(given)) == ["CS111", "elective 3.00", "CS101"]
  expect credits_left(given) == 24
}

test "a merged course fills one group, where its parts fill two" {
  draft = with_groups("Math-2019", [group("A", 3, "CS250"), group("B", 3, "CS250")])

  parts = advise_on(enrolled_in("Math", ["2021-fall CS210 CS220"]), draft)
  expect fates(binding_audit(parts)) == ["elective 3.00, 3.00 in A", "elective 3.00, 3.00 in B"]
  expect credits_left(parts) == 33

  merged = advise_on(enrolled_in("Math", ["2021-fall CS250"]), draft)
  expect says(merged, "elective: 3 credits in A, 3 credits free")
  expect says(merged, "B: 0 of 3 credits (no course left)") and credits_left(merged) == 33
}

test "a switch can leave a student with no edition, though their old one still runs" {
  terms = [
    RecordedTerm { term: "2022-spring", major: "CS", passed: ["MA101"] },
    RecordedTerm { term: "2022-fall", switch_to: "CS-2022" },
    RecordedTerm { term: "2023-spring" },
    RecordedTerm { term: "2023-fall" },
  ]

  given = advise_on(terms, with_closing("CS-2022", "2023-08-31"))
  expect given.binding is none and given.alternatives.is_empty()
  expect says(given, "2023-fall    enrolling  -        lost CS-2022 (it closed)")
  expect says(given, "MA101  Calculus  2022-spring  unused: no edition is open")
}

test "a split course that's converted to one part loses the rest of its credits" {
  expect credits_left(advise_on(enrolled_in("Math", ["2021-fall CS101"]))) == 30
  expect credits_left(advise_on(enrolled_in("Math", ["2021-fall CS111 CS112"]))) == 27
}

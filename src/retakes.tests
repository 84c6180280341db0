// Advice for students who pass a course that they already have under another code.
import ./advice { Advice }
import ./audit { Audit }
import ./helpers {
  advise_on, binding_audit, edition_of, enrolled_in, example, fates, with_successor,
}

fn under(edition: Str, given: Advice) -> Audit {
  expect given.binding?.edition == edition
  binding_audit(given)
}

fn alternative(edition: Str, given: Advice) -> Audit {
  found = given.alternatives.first_where(other => other.assessment.edition == edition)
  found?.assessment.audit else panic("that edition is offered")
}

test "a student who retook a split course as its parts is still short, and can switch for free" {
  given = advise_on(enrolled_in("CS", [
    "2021-fall CS101 MA101 MA120 MA130",
    "2022-spring CS210 CS220 CS310 CS320",
    "2022-fall CS111",
    "2023-spring CS112",
    "2023-fall",
  ]))

  found = under("CS-2019", given)
  expect fates(found)[8..] == ["repeat", "repeat"]
  expect found.elective_credits_left == 6 and found.credits_left == 6

  expect given.alternatives[0].assessment.edition == "CS-2022"
  cost = given.alternatives[0].cost else panic("CS-2019 binds")
  expect cost.extra_credits == 0 and cost.newly_unused.is_empty()
}

test "an old course is already earned if a row leads back to it from required ones" {
  terms = enrolled_in("CS", ["2025-fall CS111", "2026-spring CS112", "2026-fall CS101"])
  found = under("CS-2025", advise_on(terms))
  expect fates(found) == ["CS111", "CS112", "repeat"]
  expect found.credits_left == 27 and found.elective_credits_left == 6
}

test "a merged course is already earned after both of its halves" {
  terms = enrolled_in("CS", ["2021-fall CS210 CS220", "2022-spring CS250"])
  found = under("CS-2019", advise_on(terms))
  expect fates(found) == ["CS210", "CS220", "repeat"] and found.credits_left == 27
}

test "a merged course that only overlaps an earlier pass is an elective" {
  terms = enrolled_in("CS", ["2021-fall CS210", "2022-spring CS250"])
  found = under("CS-2019", advise_on(terms))
  expect fates(found) == ["CS210", "elective 6.00"] and found.credits_left == 24
}

test "a merged course is already earned after one half, if that is enough" {
  terms = enrolled_in("CS", ["2021-fall MA120", "2022-spring MA150"])
  found = under("CS-2019", advise_on(terms))
  expect fates(found) == ["MA120", "repeat"] and found.credits_left == 30
}

test "a retake takes no room among the electives, and is a repeat even when they're full" {
  given = advise_on(enrolled_in("CS", [
    "2021-fall CS101",
    "2022-spring CS111 HU100 MA210",
    "2022-fall CS112",
  ]))
  found = under("CS-2019", given)
  expect fates(found) == ["CS101", "repeat", "elective 3.00", "elective 3.00", "repeat"]
  expect found.credits_left == 21
}

test "a course is already earned through a chain of rows" {
  draft = with_successor("CS111", "CS113")
  terms = enrolled_in("CS", ["2021-fall CS101", "2022-spring CS113"])
  found = under("CS-2019", advise_on(terms, draft))
  expect fates(found) == ["CS101", "repeat"] and found.credits_left == 27
}

test "an edition that lists an old course and its replacement needs both" {
  var draft = example()
  edition_of(edit draft, "CS-2019").required.push("CS111")
  terms = enrolled_in("CS", ["2021-fall CS101", "2022-spring CS111 CS112"])
  found = under("CS-2019", advise_on(terms, draft))
  expect fates(found) == ["CS101", "CS111", "repeat"] and found.credits_left == 27
}

test "a merged course is already earned before both of its halves too" {
  given = advise_on(enrolled_in("CS", ["2021-fall CS250", "2022-spring CS210 CS220", "2022-fall"]))
  found = under("CS-2019", given)
  expect fates(found) == ["repeat", "CS210", "CS220"] and found.credits_left == 27

  newer = alternative("CS-2022", given)
  expect fates(newer) == ["repeat", "CS250", "CS250"] and newer.credits_left == 27
}

test "half of a merge and the merged course both count, under the old edition and the new" {
  given = advise_on(enrolled_in("CS", ["2021-fall CS210", "2022-spring CS250", "2022-fall"]))
  found = under("CS-2019", given)
  expect fates(found) == ["CS210", "elective 6.00"] and found.credits_left == 24

  newer = alternative("CS-2022", given)
  expect fates(newer) == ["elective 3.00", "CS250"] and newer.credits_left == 24
}

test "within one term, a replacement is already earned however its code is spelled" {
  (code, at) = each(("HU050", 0), ("HU200", 1))
  var draft = with_successor("HU100", code)
  terms = enrolled_in("CS", ["2021-fall HU100 {code}"])
  found = under("CS-2019", advise_on(terms, draft))
  expect found.outcomes[at].pass.course.code == code and found.credits_left == 30
  expect fates(found)[at] == "repeat" and fates(found)[1 - at] == "elective 3.00"

  edition_of(edit draft, "CS-2019").required.push(code)
  stricter = under("CS-2019", advise_on(terms, draft))
  expect fates(stricter)[at] == "repeat" and fates(stricter)[1 - at] == code
  expect stricter.credits_left == 33
}

test "both parts of a split are already earned, even one that was passed before the whole" {
  given = advise_on(enrolled_in("CS", ["2021-fall CS111", "2022-spring CS101", "2022-fall CS112"]))
  found = under("CS-2019", given)
  expect fates(found) == ["repeat", "CS101", "repeat"] and found.credits_left == 27
  expect fates(alternative("CS-2022", given)) == ["repeat", "CS111+CS112", "repeat"]
  expect given.alternatives[0].cost?.extra_credits == 0
}

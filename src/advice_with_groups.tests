// Advice under editions that have groups. groups.tests has which passes fit a group.
import json
import ./audit { Audit }
import ./catalog { Draft, DraftGroup }
import ./groups { Progress }
import ./helpers {
  ada, advise_on, binding_audit, codes, edition_of, enrolled_in, fates, group, with_groups,
}
import ./record { RecordedTerm }

fn math_with(listed: [DraftGroup]) -> Draft { with_groups("Math-2019", listed) }

fn math_audit(lines: [Text], draft: Draft) -> Audit {
  binding_audit(advise_on(enrolled_in("Math", lines), draft))
}

fn rooms(found: Audit) -> List<Text> { found.groups.map(it => "{it.name} {it.credits_left}") }

test "a group's unfilled credits are left to earn, and count in the cost of switching" {
  given = advise_on(ada(), with_groups("CS-2022", [group("Applied", 6, "CS360 MA130 MA210")]))
  found = binding_audit(given)
  expect fates(found)[1] == "elective 3.00" and fates(found)[7] == "elective 3.00, 3.00 in Applied"
  expect found.groups
    == [Progress { name: "Applied", credits: 6, credits_left: 3, choices: ["CS360", "MA210"] }]
  expect found.elective_credits_left == 6 and found.credits_left == 12

  cost = given.alternatives[0].cost else panic("CS-2022 binds")
  expect cost.extra_credits == 0
  expect codes(cost.added) == ["CS350", "CS360", "MA210"] and codes(cost.dropped) == ["CS320"]
}

test "a pass in a group counts though the free electives are full, but not once it's converted" {
  draft = with_groups("CS-2025", [group("Systems", 3, "CS310 CS320")])
  switch = advise_on(ada(), draft).alternatives[0]
  found = switch.assessment.audit
  expect fates(found)[6..] == ["elective 3.00, 3.00 in Systems", "electives_full"]
  expect found.groups == [Progress { name: "Systems", credits: 3, credits_left: 0, choices: [] }]
  expect found.credits_left == 12
  expect switch.cost?.newly_unused.map(pass => pass.course.code) == ["MA130"]

  networks = RecordedTerm { term: "2027-spring", passed: ["CS320"] }
  merged = advise_on(ada(networks), draft).alternatives[0].assessment.audit
  expect fates(merged)[6..] == ["CS350", "electives_full", "CS350"]
  expect merged.groups == [Progress { name: "Systems", credits: 3, credits_left: 3, choices: [] }]
  expect merged.credits_left == 9
}

test "a merge counts in a group once it has all its parts, and only once" {
  draft = math_with([group("Computing", 6, "CS250 CS360")])
  half = math_audit(["2021-fall CS210"], draft)
  expect fates(half) == ["elective 3.00"] and half.credits_left == 36
  expect half.groups[0].choices == ["CS250", "CS360"]

  part: Text = "elective 3.00, 3.00 in Computing"
  whole = math_audit(["2021-fall CS210", "2022-spring CS220"], draft)
  expect fates(whole) == [part, part] and whole.credits_left == 33

  again = math_audit(["2021-fall CS210", "2022-spring CS220", "2022-fall CS250"], draft)
  expect fates(again) == [part, part, "repeat"] and again.credits_left == 33
}

test "a split course gives a group its part, unless another part is required" {
  var draft = math_with([group("Computing", 6, "CS112 CS310 CS360")])
  converted = math_audit(["2021-fall CS101"], draft)
  expect fates(converted) == ["CS111"] and converted.credits_left == 36
  expect rooms(converted) == ["Computing 6.00"]
    and converted.groups[0].choices == ["CS310", "CS360"]

  edition_of(edit draft, "Math-2019").required.retain(code => code != "CS111")
  spare = math_audit(["2021-fall CS101"], draft)
  expect fates(spare) == ["elective 6.00, 3.00 in Computing"]
  expect rooms(spare) == ["Computing 3.00"] and spare.groups[0].choices == ["CS310", "CS360"]
  expect spare.elective_credits_left == 15 and spare.credits_left == 30

  encoded = json.encode(advise_on(enrolled_in("Math", ["2021-fall CS101"]), draft))
  expect encoded.contains(`"credits":6.00,"group":{"name":"Computing","credits":3.00}}`)
  expect encoded.contains(
    `"credits":6.00,"credits_left":3.00,"choices":["CS310","CS360"]}],"elective_credits_left":15.00`
  )
}

test "a later pass moves an earlier one to another group" {
  draft = math_with([group("Systems", 3, "CS310 CS360"), group("Breadth", 3, "CS360 HU100")])
  alone = math_audit(["2021-fall CS360"], draft)
  expect fates(alone) == ["elective 3.00, 3.00 in Systems"] and alone.credits_left == 36

  both = math_audit(["2021-fall CS360", "2022-spring CS310"], draft)
  expect fates(both) == ["elective 3.00, 3.00 in Breadth", "elective 3.00, 3.00 in Systems"]
  expect both.credits_left == 33
}

test "a pass counts in one group, the one with the fewest courses, and the rest of it is free" {
  var draft =
    math_with([group("Upper", 3, "CS310 CS350 CS360"), group("Systems", 3, "CS310 CS350")])
  found = math_audit(["2021-fall CS350"], draft)
  expect fates(found) == ["elective 6.00, 3.00 in Systems"] and found.credits_left == 33
  expect rooms(found) == ["Upper 3.00", "Systems 0.00"]

  edition_of(edit draft, "Math-2019").elective_credits = 0
  tight = math_audit(["2021-fall CS350"], draft)
  expect fates(tight) == ["elective 3.00, 3.00 in Systems"] and tight.credits_left == 18
}

test "a pass goes to a group with more courses if that places more credits" {
  draft = math_with([group("Upper", 6, "CS250 CS350 CS360"), group("Systems", 3, "CS310 CS350")])
  found = math_audit(["2021-fall CS350", "2022-spring CS310 CS360"], draft)
  expect fates(found)
    == ["elective 6.00, 6.00 in Upper", "elective 3.00, 3.00 in Systems", "elective 3.00"]
  expect found.credits_left == 30
}

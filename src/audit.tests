import ./equivalence { Row }
import ./helpers { date, university }

fn audit_of(edition_name: Str, codes: [Text]) -> Audit {
  catalog = university()
  edition = catalog.edition(edition_name) else panic("the example has that edition")
  passes = codes.map(code => {
    Pass { course: catalog.courses.get(code) else panic("the example has that course"), term: "t" }
  })

  audit(edition, Coursework(passes, catalog.equivalences))
}

fn fates(edition_name: Str, codes: [Text]) -> List<Text> {
  helpers.fates(audit_of(edition_name, codes))
}

test "a course counts as itself, as the parts of a split, or toward a merge" {
  expect fates("CS-2022", ["MA101", "CS101", "CS210", "CS220"])
    == ["MA101", "CS111+CS112", "CS250", "CS250"]
}

test "half of a merge is an elective, and the merged course is still to be taken" {
  expect fates("CS-2022", ["CS210"]) == ["elective 3.00"]
  expect audit_of("CS-2022", ["CS210"]).missing.any(course => course.code == "CS250")
}

test "half of a merge stays an elective when the merged course is passed itself" {
  expect fates("CS-2022", ["CS210", "CS250"]) == ["elective 3.00", "CS250"]
}

test "where one half is enough, the other is an elective" {
  expect fates("CS-2022", ["MA130", "MA120"]) == ["MA150", "elective 3.00"]
}

test "new courses count under an old edition only where the table has a row for it" {
  expect fates("CS-2019", ["CS111", "CS112", "CS250"]) == ["CS101", "CS101", "elective 6.00"]
}

test "electives fill in order, the last one partly, and the rest are unused" {
  expect fates("CS-2019", ["HU100", "CS350", "MA210"])
    == ["elective 3.00", "elective 3.00", "electives_full"]
}

test "passing a course again, under its old code or its new one, earns nothing more" {
  expect fates("CS-2022", ["HU100", "HU100", "CS101", "CS111"])
    == ["elective 3.00", "repeat", "CS111+CS112", "repeat"]
}

test "a merge is made even if the merged course is worth less than its first half" {
  big = Pass { course: Course { code: "A", credits: 6 }, term: "t" }
  small = Pass { course: Course { code: "B", credits: 3 }, term: "t" }
  merges = Table([Row { from: ["A", "B"], to: ["X"] }])
  required = [Course { code: "X", credits: 3 }]
  edition = Edition {
    name: "e",
    major: "CS",
    opens: date("2020-08-01"),
    required,
    elective_credits: 6,
  }

  expect audit(edition, Coursework([big], merges)).credits_left == 3
  expect audit(edition, Coursework([big, small], merges)).credits_left == 6
}

// Audits passes of 3 credits each, under an edition that requires X and 3 credits of electives.
fn audit_toward_x(codes: [Text], rows: [Row]) -> Audit {
  passes = codes.map(code => Pass { course: Course { code, credits: 3 }, term: "t" })
  edition = Edition {
    name: "e",
    major: "CS",
    opens: date("2020-08-01"),
    required: [Course { code: "X", credits: 3 }],
    elective_credits: 3,
  }

  audit(edition, Coursework(passes, Table(rows)))
}

test "a pass isn't spent on a course that a later one earns alone, whatever the rows' order" {
  merge = Row { from: ["A", "B"], to: ["X"] }
  rename: List<Row> = [Row { from: ["B"], to: ["X"] }]
  chain: List<Row> = [Row { from: ["B"], to: ["C"] }, Row { from: ["C"], to: ["X"] }]
  rows = [merge] + each(rename, chain)
  found = audit_toward_x(["A", "B"], each(rows, rows.reversed()))
  expect helpers.fates(found) == ["elective 3.00", "X"] and found.credits_left == 0
}

test "a pass that a later one gives is already earned, and not spent beside it" {
  rows = [Row { from: ["B"], to: ["A", "C"] }, Row { from: ["A", "C"], to: ["X"] }]
  found = audit_toward_x(["A", "B"], rows)
  expect helpers.fates(found) == ["repeat", "X"] and found.credits_left == 3
}

test "of two passes that could stand in for each other, the earlier is spent" {
  rows = [Row { from: ["B", "C"], to: ["X"] }, Row { from: ["A", "C"], to: ["X"] }]
  found = audit_toward_x(["A", "B", "C"], each(rows, rows.reversed()))
  expect helpers.fates(found) == ["X", "elective 3.00", "X"] and found.credits_left == 0
}

test "what is left is the missing courses and the unfilled electives" {
  expect audit_of("CS-2022", []).credits_left == 33

  nearly_done = audit_of("CS-2022", ["CS101", "CS250", "CS310", "CS320", "MA120", "HU100"])
  expect nearly_done.missing.map(course => course.code) == ["MA101"]
  expect nearly_done.elective_credits_left == 6 and nearly_done.credits_left == 9
}

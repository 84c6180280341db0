import ./helpers { codes, date, edition_of, group, with_groups }

const logic = Course { code: "LOGIC", credits: 7.5 }

fn edition(name: Str, opens: Str = "2020-08-01", required: [Text] = []) -> DraftEdition {
  DraftEdition { name, major: "CS", opens: date(opens), required }
}

fn catalog_of(editions: [DraftEdition], courses: [Course] = [logic]) -> Catalog {
  Catalog(Draft { terms: [], rules: Rules { max_missed_in_a_row: 1 }, courses, editions })
}

test "editions are ordered by opening day, and hold their courses" {
  catalog = catalog_of([edition("new", "2024-08-01", ["LOGIC"]), edition("old")])
  expect catalog.editions.map(listed => listed.name) == ["old", "new"]
  expect catalog.editions[1].required == [logic]
}

test "an edition is replaced by the next one of its own major" {
  art = DraftEdition { ..edition("art", "2021-08-01"), major: "Art" }
  catalog = catalog_of([edition("c", "2024-08-01"), edition("a"), art, edition("b", "2022-08-01")])
  expect catalog.editions.map(listed => listed.replaced)
    == [date("2022-08-01"), none, date("2024-08-01"), none]
}

test "only editions of different majors may open on the same day" {
  expect catalog_of([edition("a"), edition("b")]) fails :same_opening("a", "b")
  expect catalog_of([edition("a"), DraftEdition { ..edition("b"), major: "Art" }]).editions.size
    == 2
}

test "a catalog that contradicts itself is refused" {
  expect catalog_of([], [logic, logic]) fails :repeated_course("LOGIC")
  expect catalog_of([edition("a"), edition("a", "2024-08-01")]) fails :repeated_edition("a")
  expect catalog_of([
    DraftEdition { ..edition("a"), closes: date("2020-07-31") },
  ]) fails :closes_before_opening("a")
  expect catalog_of([edition("a", required: ["ART"])]) fails :unknown_requirement("a", "ART")
  expect catalog_of([edition("a", required: ["LOGIC", "LOGIC"])]) fails :repeated_requirement(
    "a",
    "LOGIC",
  )
}

test "an edition whose credits would overflow is refused" {
  huge = DraftEdition {
    ..edition("a", required: ["LOGIC"]),
    elective_credits: Amount.units(Int.max_value()),
  }

  expect catalog_of([huge]) fails :too_many_credits("a")
}

test "negative credits and misspelled fields are refused" {
  expect Catalog.from_json(`{"courses": [{"code": "A", "credits": -1}]}`) fails json.Error {
    path: "courses[0].credits",
    ..,
  }

  expect Catalog.from_json(`{"editions": [{"close": "2020-01-01"}]}`) fails json.Error {
    path: "editions[0].close",
    ..,
  }
}

test "an equivalence has to name different courses of the catalog on both sides" {
  courses = index_courses([logic])
  expect check_equivalences(
    [Row { from: ["LOGIC"], to: ["ART"] }],
    courses,
  ) fails :unknown_equivalent(0, "ART")
  expect check_equivalences(
    [Row { from: ["LOGIC"], to: ["LOGIC"] }],
    courses,
  ) fails :repeated_equivalent(0, "LOGIC")
  expect Catalog.from_json(`{"equivalences": [{"from": [], "to": ["LOGIC"]}]}`) fails json.Error {
    path: "equivalences[0].from",
    ..,
  }
}

fn group_refusal(groups: [DraftGroup]) -> Text {
  _ = Catalog(with_groups("CS-2022", groups)) catch e { return "{e}" }
  "accepted"
}

test "a bad group is refused, with its edition and its name" {
  expect group_refusal([group("Applied", 3, "CS360"), group("Applied", 3, "MA210")])
    == "the group Applied of CS-2022 is listed twice"
  expect group_refusal([group("Applied", each(0, -3), "CS360")])
    == "the group Applied of CS-2022 asks for no credits"
  expect group_refusal([group("Applied", 6.01, each("CS360 MA210", ""))])
    == "the group Applied of CS-2022 asks for more credits than its courses are worth"
  expect group_refusal([group("Applied", 3, "CS999")])
    == "the group Applied of CS-2022 lists CS999, which isn't among the courses"
  expect group_refusal([group("Applied", 3, "CS360 CS360")])
    == "the group Applied of CS-2022 lists CS360 twice"
  expect group_refusal([group("Applied", 3, "CS310")])
    == "the group Applied of CS-2022 lists CS310, which that edition requires"
}

test "a group may ask for all its courses, share them, and have a namesake in another edition" {
  var draft = with_groups("CS-2022", [group("Applied", 6, "CS360 MA210"), group("AI", 3, "CS360")])
  edition_of(edit draft, "CS-2025").groups = [group("Applied", 3, "HU100")]
  catalog = Catalog(draft)
  applied = catalog.edition("CS-2022")?.groups[0] else panic("the example has that edition")
  expect applied.name == "Applied" and applied.credits == 6
  expect codes(applied.courses) == ["CS360", "MA210"]
  expect catalog.edition("CS-2025")?.groups[0].credits == 3
}

test "a group's credits count toward an overflow, and what its courses are worth doesn't" {
  most = Amount.units(Int.max_value())
  courses = [logic, Course { code: "HUGE", credits: most }]
  fine = DraftEdition { ..edition("a"), groups: [group("g", most, "LOGIC HUGE")] }
  expect catalog_of([fine], courses).editions.size == 1
  expect catalog_of(
    [DraftEdition { ..fine, elective_credits: 1 }],
    courses,
  ) fails :too_many_credits("a")
}

import ./helpers { date }

const logic = Course { code: "LOGIC", credits: 7.5 }

fn edition(name: Str, opens: Str = "2020-08-01", required: [Text] = []) -> DraftEdition {
  DraftEdition { name, major: "CS", opens: date(opens), required }
}

fn catalog_of(editions: [DraftEdition], courses: [Course] = [logic]) -> Catalog {
  Catalog(Draft { terms: [], rules: Rules { max_missed_in_a_row: 1 }, courses, editions })
}

test "editions are ordered by opening day, and hold their courses" {
  catalog = catalog_of([edition("new", "2024-08-01", ["LOGIC"]), edition("old")])
  expect catalog.editions.map(listed => listed.name) == ["old", "new"]
  expect catalog.editions[1].required == [logic]
}

test "an edition is replaced by the next one of its own major" {
  art = DraftEdition { ..edition("art", "2021-08-01"), major: "Art" }
  catalog = catalog_of([edition("c", "2024-08-01"), edition("a"), art, edition("b", "2022-08-01")])
  expect catalog.editions.map(listed => listed.replaced)
    == [date("2022-08-01"), none, date("2024-08-01"), none]
}

test "only editions of different majors may open on the same day" {
  expect catalog_of([edition("a"), edition("b")]) fails :same_opening("a", "b")
  expect catalog_of([edition("a"), DraftEdition { ..edition("b"), major: "Art" }]).editions.size
    == 2
}

test "a catalog that contradicts itself is refused" {
  expect catalog_of([], [logic, logic]) fails :repeated_course("LOGIC")
  expect catalog_of([edition("a"), edition("a", "2024-08-01")]) fails :repeated_edition("a")
  expect catalog_of([
    DraftEdition { ..edition("a"), closes: date("2020-07-31") },
  ]) fails :closes_before_opening("a")
  expect catalog_of([edition("a", required: ["ART"])]) fails :unknown_requirement("a", "ART")
  expect catalog_of([edition("a", required: ["LOGIC", "LOGIC"])]) fails :repeated_requirement(
    "a",
    "LOGIC",
  )
}

test "an edition whose credits would overflow is refused" {
  huge = DraftEdition {
    ..edition("a", required: ["LOGIC"]),
    elective_credits: Amount.units(Int.max_value()),
  }

  expect catalog_of([huge]) fails :too_many_credits("a")
}

test "negative credits and misspelled fields are refused" {
  expect Catalog.from_json(`{"courses": [{"code": "A", "credits": -1}]}`) fails json.Error {
    path: "courses[0].credits",
    ..,
  }

  expect Catalog.from_json(`{"editions": [{"close": "2020-01-01"}]}`) fails json.Error {
    path: "editions[0].close",
    ..,
  }
}

test "an equivalence has to name different courses of the catalog on both sides" {
  courses = index_courses([logic])
  expect check_equivalences(
    [Row { from: ["LOGIC"], to: ["ART"] }],
    courses,
  ) fails :unknown_equivalent(0, "ART")
  expect check_equivalences(
    [Row { from: ["LOGIC"], to: ["LOGIC"] }],
    courses,
  ) fails :repeated_equivalent(0, "LOGIC")
  expect Catalog.from_json(`{"equivalences": [{"from": [], "to": ["LOGIC"]}]}`) fails json.Error {
    path: "equivalences[0].from",
    ..,
  }
}

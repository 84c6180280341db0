import ./catalog { Catalog }
import ./helpers { student, university, university_json }
import ./record { Record, RecordedTerm }

const freshman = RecordedTerm { term: "2022-spring", major: "CS" }

test "a break is shown in the term that it happened" {
  expect render(advice.advise(university(), student([freshman]), "2023-fall")) == """
    Ada, enrolling in CS for 2023-fall, is bound by CS-2022.

    History
      2022-spring  enrolled   CS-2019
      2022-fall    absent     CS-2019
      2023-spring  absent     -        continuous enrollment ended; lost CS-2019 (too many missed terms); lost CS-2022 (too many missed terms)
      2023-fall    enrolling  CS-2022

    Under CS-2022, which closes on 2029-08-31
      Still to earn: 33 credits (CS111, CS112, CS250, CS310, CS320, MA101, MA150, 9 credits of electives)

    No other edition is open.

    """
}

test "a student whose major has no open edition is told so" {
  catalog = Catalog.from_json(university_json.replace("2026-08-31", "2021-08-31"))
  expect render(advice.advise(catalog, student([freshman]), "2022-spring"))
    .starts_with("Ada, enrolling in CS for 2022-spring, has no edition open in that major.\n")
}

test "a name can't add lines or terminal codes to the report" {
  record = Record { student: "A\nB\u{1b}", terms: [freshman] }
  expect render(advice.advise(university(), record, "2022-spring"))
    .starts_with("A\u{fffd}B\u{fffd}, enrolling")
}

expect difference(0) == "no extra credits"
expect difference(1) == "1 credit more"
expect difference(10) == "10 credits more"
expect difference(-7.5) == "7.5 credits fewer"

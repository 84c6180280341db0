import ./catalog { DraftGroup }
import ./helpers {
  ada, advise_on, enrolled_in, group, story, student, university, with_closing, with_groups,
}
import ./record { Record, RecordedTerm }

const freshman = RecordedTerm { term: "2022-spring", major: "CS" }

test "a break is shown in the term that it happened" {
  expect render(advice.advise(university(), student([freshman]), "2023-fall")) == """
    Ada, enrolling in CS for 2023-fall, is bound by CS-2022.

    History
      2022-spring  enrolled   CS-2019
      2022-fall    absent     CS-2019
      2023-spring  absent     -        continuous enrollment ended; lost CS-2019 (too many missed terms); lost CS-2022 (too many missed terms)
      2023-fall    enrolling  CS-2022

    Under CS-2022, which closes on 2029-08-31
      Still to earn: 33 credits (CS111, CS112, CS250, CS310, CS320, MA101, MA150, 9 credits of electives)

    No other edition is open.

    """
}

test "enrolling in an optional term ends a run of missed terms, and missing it doesn't" {
  present = advise_on(enrolled_in("CS", ["2020-fall", "2021-summer", "2022-spring"]))
  expect story(present.history).is_empty() and present.binding?.edition == "CS-2019"

  away = advise_on(enrolled_in("CS", ["2020-fall", "2022-spring"]))
  expect away.binding?.edition == "CS-2019"
  expect render(away).contains(
    "2021-fall    absent     -        continuous enrollment ended; lost CS-2019 (too many missed terms)\n"
  )
}

test "a switch and a change of major are shown as the reasons for what they lost" {
  record = student([
    freshman,
    RecordedTerm { term: "2022-fall", switch_to: "CS-2022" },
    RecordedTerm { term: "2023-spring", major: "Math" },
  ])

  expect history_section(advice.advise(university(), record, "2023-spring").history) == """
    History
      2022-spring  enrolled   CS-2019
      2022-fall    enrolled   CS-2022    lost CS-2019 (switched to a newer one)
      2023-spring  enrolling  Math-2019  lost CS-2022 (change of major)

    """
}

test "a finished degree has nothing to earn, and each pass is shown under each edition" {
  passed: List<Text> = ["CS101", "CS210", "CS220", "CS310", "CS320", "MA101", "MA120", "MA130"]
  record = student([RecordedTerm { ..freshman, passed: passed + ["CS360", "HU100", "HU100"] }])
  text = render(advice.advise(university(), record, "2022-fall", "Math"))

  // CS-2019 and CS-2022 are finished, and Math-2019 isn't.
  expect text.count("Still to earn: nothing") == 2 and text.count("Still to earn: ") == 3
  expect passed.all(code => text.count("\n  {code}  ") == 3)
  expect text.count("\n  CS360  ") == 3 and text.count("\n  HU100  ") == 6
}

test "with nothing to switch from, another major's edition is shown without a cost" {
  draft = with_closing("CS-2019", "2021-08-31")
  expect render(advise_on([freshman], draft, "Math")).ends_with("""
    Switching to Math-2019
      Still to earn: 33 credits (MA101, MA120, MA130, MA210, CS111, 18 credits of electives)

    """)
}

test "a student whose major has no open edition is told so" {
  draft = with_closing("CS-2019", "2021-08-31")
  expect render(advise_on([freshman], draft))
    .starts_with("Ada, enrolling in CS for 2022-spring, has no edition open in that major.\n")
}

test "a major with no edition is named last, even if there's no other edition either" {
  draft = with_closing("Math-2019", "2021-08-31")
  expect render(advise_on([freshman], draft, "Math"))
    .ends_with("\n\nNo other edition is open.\n\nNo edition of Math is open.\n")
}

test "a name can't add lines or terminal codes to the report" {
  record = Record { student: "A\nB\u{1b}", terms: [freshman] }
  expect render(advice.advise(university(), record, "2022-spring"))
    .starts_with("A\u{fffd}B\u{fffd}, enrolling")
}

test "a placed pass names its group, and the group has a line above what is still to earn" {
  draft = with_groups("CS-2022", [group("Applied", 6, "CS360 MA130 MA210")])
  text = render(advise_on(ada(), draft))
  expect text.contains("  HU100  World History      2021-fall    elective: 3 credits\n")
  expect text.contains("""
      MA130  Combinatorics      2025-spring  elective: 3 credits in Applied
      Applied: 3 of 6 credits (choose from CS360, MA210)
      Still to earn: 12 credits (CS320, 3 credits of Applied, 6 credits of electives)

    """)
  expect text.contains("Cost of switching: no extra credits")
}

fn math_lines(listed: [DraftGroup], passed: [Text]) -> Text {
  terms = [RecordedTerm { term: "2021-fall", major: "Math", passed }]
  given = advise_on(terms, with_groups("Math-2019", listed))
  audit_lines(given.binding else panic("Math-2019 is open"))
}

test "each group is shown in the edition's order, whether it's full, open or out of courses" {
  listed = [
    group("Upper", 3, "CS360 CS350 CS250"),
    group("Systems", 3, "CS310 CS350"),
    group("Coding", 1, "CS112"),
  ]

  expect math_lines(listed, ["CS101", "CS350"]) == """
      CS101  Programming       2021-fall  converted: CS111
      CS350  Computer Systems  2021-fall  elective: 3 credits in Systems, 3 credits free
      Upper: 0 of 3 credits (choose from CS360, CS250)
      Systems: 3 of 3 credits
      Coding: 0 of 1 credit (no course left)
      Still to earn: 31 credits (MA101, MA120, MA130, MA210, 3 credits of Upper, 1 credit of Coding, 15 credits of electives)

    """
}

test "a group's name can't add lines or terminal codes to the report" {
  text = math_lines([group("A\nB\u{1b}", 4.5, "CS310 CS360")], ["CS310"])
  expect text.lines().size == 3 and not text.contains("\u{1b}")
}

expect difference(0) == "no extra credits"
expect difference(1) == "1 credit more"
expect difference(10) == "10 credits more"
expect difference(-7.5) == "7.5 credits fewer"

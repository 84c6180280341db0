// These tests run the real main on a simulated machine.
import server/scenarios { CommandResult, run_command, write_file }
import ./catalog { Draft }
import ./helpers {
  ada_json, edition_of, example, group, university_json, with_closing, with_groups,
}
import ./record { RecordedTerm }

const ada_report: [u8] = embed "../examples/ada.txt"

fn with_tool(scene: fn()) {
  files = [("university.json", university_json), ("ada.json", ada_json)]
  scenarios.run(main, autostart: false, files: files, scene)
}

fn write_catalog(name: Str, draft: Draft) { write_file(name, json.encode(draft)) }

fn refusal(message: Str) -> CommandResult {
  CommandResult { exit_code: 1, stderr: "curriculum: {message}\n" }
}

test "check accepts the example, and says what is wrong with another catalog" with scenarios {
  with_tool(() => {
    expect run_command("check university.json")
      == CommandResult { stdout: "The catalog is valid: 17 terms, 16 courses and 4 editions.\n" }

    var draft = example()
    edition_of(edit draft, "CS-2022").name = "CS-2019"
    write_catalog("bad.json", draft)
    expect run_command("check bad.json") == refusal("bad.json: the edition CS-2019 is listed twice")
  })
}

test "check reads an edition's groups, and names one that it refuses" with scenarios {
  with_tool(() => {
    write_catalog("grouped.json", with_groups("CS-2022", [group("Applied", 6, "CS360 MA210")]))
    expect run_command("check grouped.json").exit_code == 0

    write_catalog("grouped.json", with_groups("CS-2022", [group("Applied", 0, "CS360")]))
    expect run_command("check grouped.json")
      == refusal("grouped.json: the group Applied of CS-2022 asks for no credits")
  })
}

test "the JSON has an audit's groups, and a group only on a pass that's placed" with scenarios {
  with_tool(() => {
    write_catalog("grouped.json", with_groups("CS-2022", [
      group("Applied", 7, "CS360 MA130 MA210"),
    ]))
    printed = run_command("advise grouped.json ada.json --term 2027-spring --json").stdout
    expect printed.contains(
      `{"kind":"elective","credits":3.00,"group":{"name":"Applied","credits":3.00}}`
    )
    expect printed.contains(`{"kind":"elective","credits":3.00}`)
    expect printed.contains(
      `"groups":[{"name":"Applied","credits":7.00,"credits_left":4.00,"choices":["CS360","MA210"]}]`
    )
    expect printed.contains(`"groups":[],`)
  })
}

test "advise prints the report, with another major if it's asked for" with scenarios {
  with_tool(() => {
    command = "advise university.json ada.json --term 2027-spring"
    expect run_command(command) == CommandResult { stdout: ada_report.utf8_lossy() }
    expect run_command("{command} --major Math").stdout.contains("Switching to Math-2019")
  })
}

test "with --json, advise prints the same advice for programs to read" with scenarios {
  with_tool(() => {
    printed = run_command("advise university.json ada.json --term 2027-spring --json").stdout
    expect json.decode<curriculum.Advice>(printed)
      == curriculum.advise(helpers.university(), Record.from_json(ada_json), "2027-spring")
    expect printed.contains(`"fate":{"kind":"converted","counts_as":["CS111","CS112"]}`)
    expect printed.contains(`"lost":[{"edition":"CS-2019","reason":"closed"}]`)
  })
}

test "a retake under another code is already earned, in the text and in the JSON" with scenarios {
  with_tool(() => {
    write_file("ada.json", ada_json.utf8_lossy().replace(`["CS310"]`, `["CS111"]`))
    command = "advise university.json ada.json --term 2024-spring"

    // It's said once under CS-2019, which binds, and once under CS-2022.
    expect run_command(command).stdout.count("2024-spring  unused: already earned") == 2
    expect run_command("{command} --json").stdout
        .count(`"term":"2024-spring"},"fate":{"kind":"unused","reason":"repeat"}`)
      == 2
  })
}

test "the text and the JSON show an early retake, and the edition that staying would keep"
    with scenarios {
  with_tool(() => {
    write_file(
      "bo.json",
      """
        \{"student": "Bo", "terms": [
          \{"term": "2021-fall", "major": "CS", "passed": ["CS250"]},
          \{"term": "2022-spring", "passed": ["CS210", "CS220"]},
          \{"term": "2022-fall", "major": "Math"}
        ]}
        """,
    )
    command = "advise university.json bo.json --term 2022-fall --major CS"

    // It's said under Math-2019, which binds, and under CS-2019 and CS-2022.
    text = run_command(command).stdout
    expect text.count("2021-fall    unused: already earned") == 3
    expect text.contains("Switching to CS-2019") and text.count("Still to earn: 27 credits") == 3
    expect run_command("{command} --json").stdout
        .count(`"term":"2021-fall"},"fate":{"kind":"unused","reason":"repeat"}`)
      == 3
  })
}

test "advise refuses what doesn't fit the catalog" with scenarios {
  with_tool(() => {
    expect run_command("advise university.json ada.json --term 2040-fall")
      == refusal("the catalog has no term 2040-fall")

    write_file("ada.json", ada_json.utf8_lossy().replace(`"CS",`, `"CS", "switch_to": "CS-2025",`))
    expect run_command("advise university.json ada.json --term 2027-spring")
      == refusal("the student had no right to switch to CS-2025 in 2021-fall")
  })
}

// Ben enrolls in CS in 2021-fall, and is away until the term that these fields describe.
fn write_ben(fields: Str) {
  first = `{"term": "2021-fall", "major": "CS", "passed": ["CS101", "MA101"]}`
  write_file("ben.json", "\{\"student\": \"Ben\", \"terms\": [{first}, \{{fields}}]}")
}

const advise_ben = "advise university.json ben.json --term 2023-fall"

test "the text and the JSON show a petition in its term alone" with scenarios {
  with_tool(() => {
    write_ben(`"term": "2023-fall", "petition": "CS-2019"`)
    expect run_command(advise_ben).stdout.starts_with("""
      Ben, enrolling in CS for 2023-fall, is bound by CS-2019.

      History
        2021-fall    enrolled   CS-2019
        2022-spring  absent     CS-2019
        2022-fall    absent     -        continuous enrollment ended; lost CS-2019 (too many missed terms)
        2023-spring  absent     -
        2023-fall    enrolling  CS-2019  granted CS-2019 by petition

      """)

    printed = run_command("{advise_ben} --json").stdout
    expect printed.count("petition") == 1
    expect printed.contains(`"binding":"CS-2019","lost":[],"petition":"CS-2019"}],`)
  })
}

test "advise refuses a petition that no dean could grant" with scenarios {
  with_tool(() => {
    write_ben(`"term": "2023-fall", "petition": "CS-1999"`)
    expect run_command(advise_ben) == refusal("the catalog has no edition CS-1999")

    write_ben(`"term": "2023-fall", "petition": "Math-2019"`)
    expect run_command(advise_ben)
      == refusal("Math-2019, granted in 2023-fall, isn't of that term's major")

    write_ben(`"term": "2023-fall", "petition": "CS-2019", "switch_to": "CS-2022"`)
    expect run_command(advise_ben)
      == refusal("ben.json: \"terms[1]\": a term can't have both switch_to and a petition")

    write_ben(`"term": "2023-spring", "petition": "CS-2019", "status": "leave"`)
    expect run_command(advise_ben)
      == refusal("ben.json: \"terms[1]\": only an enrolled term can have a petition")
  })
}

test "advise refuses a petition for an edition that the student can't hold" with scenarios {
  with_tool(() => {
    write_ben(`"term": "2026-fall", "petition": "CS-2019"`)
    expect run_command("advise university.json ben.json --term 2026-fall")
      == refusal("CS-2019 can't be granted in 2026-fall: it has closed")
    expect run_command("advise university.json ben.json --term 2026-spring").stdout
      .starts_with("Ben, enrolling in CS for 2026-spring, is bound by CS-2025.")

    write_ben(`"term": "2023-fall", "petition": "CS-2025"`)
    expect run_command(advise_ben)
      == refusal("CS-2025 can't be granted in 2023-fall: it hasn't opened")

    write_file(
      "ben.json",
      """
        \{"student": "Ben", "terms": [
          \{"term": "2022-fall", "major": "CS"},
          \{"term": "2023-spring", "petition": "CS-2019"}
        ]}
        """,
    )
    expect run_command("advise university.json ben.json --term 2023-spring") == refusal(
      "CS-2019 can't be granted in 2023-spring: it was replaced before the student started"
    )
  })
}

test "a petition for an edition that was replaced and has closed is refused for the closing"
    with scenarios {
  with_tool(() => {
    terms = [
      RecordedTerm { term: "2022-fall", major: "CS" },
      RecordedTerm { term: "2026-fall", petition: "CS-2019" },
    ]

    write_file("ben.json", json.encode(Record { student: "Ben", terms }))
    expect run_command("advise university.json ben.json --term 2026-fall")
      == refusal("CS-2019 can't be granted in 2026-fall: it has closed")
  })
}

test "an absence with a switch and a petition is refused for the switch, with or without JSON"
    with scenarios {
  message = "only an enrolled term can have major, switch_to or passed"
  away = RecordedTerm {
    term: "2022-spring",
    status: :absent,
    switch_to: "CS-2019",
    petition: "CS-2019",
  }

  ben = Record { student: "Ben", terms: [RecordedTerm { term: "2021-fall", major: "CS" }, away] }
  refused = curriculum.advise(helpers.university(), ben, "2022-spring").student catch e { "{e}" }
  expect refused == "2022-spring: {message}"

  with_tool(() => {
    write_file("ben.json", json.encode(ben))
    expect run_command("advise university.json ben.json --term 2022-spring")
      == refusal("ben.json: \"terms[1]\": {message}")
  })
}

// Math-2019 closes on 2026-08-31, and Ben starts Math in the term before that.
fn write_closed_math(passed: Str) {
  write_catalog("closed.json", with_closing("Math-2019", "2026-08-31"))
  start = `{"student": "Ben", "terms": [{"term": "2026-spring", "major": "Math", "passed": [`
  write_file("ben.json", start + passed + "]}]}")
}

const advise_stranded = "advise closed.json ben.json --term 2026-fall"

const stranded_history = """
  Ben, enrolling in Math for 2026-fall, has no edition open in that major.

  History
    2026-spring  enrolled   Math-2019
    2026-fall    enrolling  -          lost Math-2019 (it closed)

  """

test "with no edition open, the passes are listed after the history" with scenarios {
  with_tool(() => {
    write_closed_math(`"MA101", "HU100"`)
    text = run_command(advise_stranded).stdout
    expect text == stranded_history + """

      With no edition
        HU100  World History  2026-spring  unused: no edition is open
        MA101  Calculus       2026-spring  unused: no edition is open

      """
    expect run_command("{advise_stranded} --json").stdout.ends_with(
      `"alternatives":[],"unused":[`
        + `{"course":{"code":"HU100","title":"World History","credits":3.00},"term":"2026-spring"},`
        + `{"course":{"code":"MA101","title":"Calculus","credits":3.00},"term":"2026-spring"}]}`
        + "\n"
    )

    wider = run_command("{advise_stranded} --major CS").stdout
    expect wider.starts_with("{text}\nSwitching to CS-2025\n")
    expect wider.contains("Still to earn: 27 credits")
    expect run_command("{advise_stranded} --major Math").stdout == text
  })
}

test "with no edition open and no passes, only the JSON lists none" with scenarios {
  with_tool(() => {
    write_closed_math("")
    expect run_command(advise_stranded).stdout == stranded_history
    expect run_command("{advise_stranded} --json").stdout.contains(`"unused":[]`)
  })
}

test "asking about a major with no open edition says so, and other advice doesn't" with scenarios {
  with_tool(() => {
    write_closed_math("")
    options = "ada.json --term 2027-spring --major Math"
    expect run_command("advise closed.json {options}").stdout
      == "{ada_report.utf8_lossy()}\nNo edition of Math is open.\n"

    printed = run_command("advise closed.json {options} --json").stdout
    expect printed.contains(`"no_edition_in":"Math"`) and not printed.contains(`"unused":`)

    expect not run_command("advise university.json {options}").stdout.contains("No edition of")
    usual = run_command("advise university.json {options} --json").stdout
    expect not usual.contains("no_edition_in") and not usual.contains(`"unused":`)
  })
}

test "a missing file or a wrong command line exits with 2" with scenarios {
  with_tool(() => {
    expect run_command("check x")
      == CommandResult { exit_code: 2, stderr: "curriculum: \"x\": no such file or folder\n" }
    expect run_command("check").exit_code == 2
  })
}

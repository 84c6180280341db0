import ./helpers { date }

const rules = Rules { max_missed_in_a_row: 0 }

fn edition(major: Str, year: Int, replaced: Int? = none) -> Edition {
  Edition {
    name: "{major}-{year}",
    major,
    opens: date("{year}-08-01"),
    replaced: replaced.map(later => date("{later}-08-01")),
  }
}

const listed: List<Edition> = [
  Edition { ..edition("CS", 2019, 2022), closes: date("2024-09-01") },
  edition("CS", 2022),
  edition("Art", 2019, 2021),
  edition("Art", 2021),
]

fn entry(day: Str, attendance: Attendance = :enrolled, major: Str = "CS") -> Entry {
  Entry { term: Term { name: day, starts: date(day) }, attendance, major }
}

fn held_after(entries: [Entry], policy: Rules = rules) -> List<Text> {
  var standing: Standing? = none
  for next in entries {
    standing = advance(standing, next, entries[0].term.starts, policy)
  }

  now = standing else return []
  now.held(listed).map(held => held.name)
}

const freshman = entry("2019-09-01")

test "a student holds the edition in force at the start, and each later one once it opens" {
  expect held_after([freshman, entry("2022-07-31")]) == ["CS-2019"]
  expect held_after([freshman, entry("2022-08-01")]) == ["CS-2019", "CS-2022"]
  expect held_after([entry("2022-08-01")]) == ["CS-2022"]
  expect held_after([entry("2019-07-31")]) == []
}

test "an edition lasts through its closing day, and closes during leave too" {
  expect held_after([freshman, entry("2024-09-01", :leave)]) == ["CS-2019", "CS-2022"]
  expect held_after([freshman, entry("2024-09-02", :leave)]) == ["CS-2022"]
}

test "after a break, only an enrollment gives rights again, and they date from it" {
  gone = entry("2020-09-01", :absent)
  expect held_after([freshman, gone, entry("2021-09-01", :leave)]) == []
  expect held_after([freshman, gone, entry("2021-09-01", :leave), entry("2022-09-01")])
    == ["CS-2022"]
}

test "a new major dates from the change or from the start, as the rules say" {
  entries = [freshman, entry("2021-09-01", major: "Art")]
  expect held_after(entries) == ["Art-2021"]
  expect held_after(entries, Rules { ..rules, on_major_change: :keep_start })
    == ["Art-2019", "Art-2021"]
}

test "switching gives up the older editions" {
  expect held_after([freshman, Entry { ..entry("2022-09-01"), switch_to: listed[1] }])
    == ["CS-2022"]
}

const keep_start = Rules { ..rules, on_major_change: :keep_start }

fn petition(day: Str, granted: Edition) -> Entry {
  Entry { ..entry(day, major: granted.major), petition: granted }
}

test "a petition gives its edition and the later ones, after a break, a change of major or a switch" {
  setback = each(entry("2022-09-01", :absent), entry("2022-09-01", major: "Art"), Entry {
    ..entry("2022-09-01"),
    switch_to: listed[1],
  })

  expect held_after([freshman, setback, entry("2023-09-01")]) == ["CS-2022"]
  expect held_after([freshman, setback, petition("2023-09-01", listed[0])])
    == ["CS-2019", "CS-2022"]
}

test "a petition never moves the rights forward" {
  expect held_after([freshman, petition("2022-09-01", listed[1])]) == ["CS-2019", "CS-2022"]
  expect held_after([freshman, petition("2020-09-01", listed[1])]) == ["CS-2019"]
}

test "a petition for an edition that is held moves the rights back to its opening" {
  back = [freshman, entry("2020-09-01", :absent), petition("2021-09-01", listed[0])]
  expect held_after(back + [entry("2022-09-01", major: "Art")], keep_start)
    == ["Art-2019", "Art-2021"]
}

test "a petition gives no edition that has closed" {
  away = [freshman, entry("2020-09-01", :absent)]
  expect held_after(away + [petition("2024-09-01", listed[0])]) == ["CS-2019", "CS-2022"]
  expect held_after(away + [petition("2024-09-02", listed[0])]) == ["CS-2022"]
}

test "a petition gives no edition that was replaced before the first enrollment, in any major" {
  granted = petition("2023-09-01", listed[0])
  expect held_after([entry("2022-08-01"), granted]) == ["CS-2022"]

  rest = [entry("2022-09-01", :absent), granted, entry("2024-01-18", major: "Art")]
  expect held_after([entry("2021-07-31")] + rest, keep_start) == ["Art-2019", "Art-2021"]
  expect held_after([entry("2021-08-01")] + rest, keep_start) == ["Art-2021"]
}

test "the oldest edition that is held binds, whatever order they come in" {
  standing = Standing { major: "CS", since: date("2019-09-01"), today: date("2023-09-01") }
  expect standing.binding(listed)?.name == "CS-2019"
  expect standing.binding(listed.reversed())?.name == "CS-2019"
  expect standing.binding([]) is none
}

{
  "terms": [
    {"name": "2019-fall", "starts": "2019-09-01"},
    {"name": "2020-spring", "starts": "2020-01-18"},
    {"name": "2020-fall", "starts": "2020-09-01"},
    {"name": "2021-spring", "starts": "2021-01-18"},
    {"name": "2021-summer", "starts": "2021-06-07", "optional": true},
    {"name": "2021-fall", "starts": "2021-09-01"},
    {"name": "2022-spring", "starts": "2022-01-18"},
    {"name": "2022-fall", "starts": "2022-09-01"},
    {"name": "2023-spring", "starts": "2023-01-18"},
    {"name": "2023-fall", "starts": "2023-09-01"},
    {"name": "2024-spring", "starts": "2024-01-18"},
    {"name": "2024-fall", "starts": "2024-09-01"},
    {"name": "2025-spring", "starts": "2025-01-18"},
    {"name": "2025-fall", "starts": "2025-09-01"},
    {"name": "2026-spring", "starts": "2026-01-18"},
    {"name": "2026-fall", "starts": "2026-09-01"},
    {"name": "2027-spring", "starts": "2027-01-18"}
  ],
  "rules": {"max_missed_in_a_row": 1, "max_missed_in_total": 4, "on_major_change": "restart"},
  "courses": [
    {"code": "CS101", "title": "Programming", "credits": 6},
    {"code": "CS111", "title": "Programming I", "credits": 3},
    {"code": "CS112", "title": "Programming II", "credits": 3},
    {"code": "CS210", "title": "Data Structures", "credits": 3},
    {"code": "CS220", "title": "Algorithms", "credits": 3},
    {"code": "CS250", "title": "Algorithms and Data Structures", "credits": 6},
    {"code": "CS310", "title": "Operating Systems", "credits": 3},
    {"code": "CS320", "title": "Networks", "credits": 3},
    {"code": "CS350", "title": "Computer Systems", "credits": 6},
    {"code": "CS360", "title": "Machine Learning", "credits": 3},
    {"code": "MA101", "title": "Calculus", "credits": 3},
    {"code": "MA120", "title": "Logic", "credits": 3},
    {"code": "MA130", "title": "Combinatorics", "credits": 3},
    {"code": "MA150", "title": "Discrete Mathematics", "credits": 3},
    {"code": "MA210", "title": "Statistics", "credits": 3},
    {"code": "HU100", "title": "World History", "credits": 3}
  ],
  "editions": [
    {
      "name": "CS-2019", "major": "CS", "opens": "2019-08-01", "closes": "2026-08-31",
      "required": ["CS101", "CS210", "CS220", "CS310", "CS320", "MA101", "MA120", "MA130"],
      "elective_credits": 6
    },
    {
      "name": "CS-2022", "major": "CS", "opens": "2022-08-01", "closes": "2029-08-31",
      "required": ["CS111", "CS112", "CS250", "CS310", "CS320", "MA101", "MA150"],
      "elective_credits": 9
    },
    {
      "name": "CS-2025", "major": "CS", "opens": "2025-08-01",
      "required": ["CS111", "CS112", "CS250", "CS350", "CS360", "MA150", "MA210"],
      "elective_credits": 6
    },
    {
      "name": "Math-2019", "major": "Math", "opens": "2019-08-01",
      "required": ["MA101", "MA120", "MA130", "MA210", "CS111"],
      "elective_credits": 18
    }
  ],
  "equivalences": [
    {"from": ["CS101"], "to": ["CS111", "CS112"]},
    {"from": ["CS111", "CS112"], "to": ["CS101"]},
    {"from": ["CS210", "CS220"], "to": ["CS250"]},
    {"from": ["CS310", "CS320"], "to": ["CS350"]},
    {"from": ["MA120", "MA130"], "to": ["MA150"], "one_is_enough": true}
  ]
}

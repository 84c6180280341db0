{
  "student": "Ada",
  "terms": [
    {"term": "2021-fall", "major": "CS", "passed": ["CS101", "MA101", "HU100"]},
    {"term": "2022-spring", "passed": ["CS210", "CS220", "MA120"]},
    {"term": "2022-fall", "status": "leave"},
    {"term": "2023-spring", "status": "leave"},
    {"term": "2023-fall", "status": "leave"},
    {"term": "2024-spring", "passed": ["CS310"]},
    {"term": "2025-spring", "passed": ["MA130"]},
    {"term": "2025-fall", "status": "leave"},
    {"term": "2026-spring", "status": "leave"}
  ]
}

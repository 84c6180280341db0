#!/usr/bin/env python3
"""Runs the built program on a catalog and a record far larger than any real ones."""
from harness import advise, make_catalog

MAJORS, EDITIONS, REQUIRED, TERMS = 200, 20, 50, 200


def code(major, edition, slot):
    return f"M{major}-E{edition}-{slot}"


def edition(major, number):
    return {
        "name": f"M{major}-E{number}",
        "major": f"M{major}",
        "opens": f"{1900 + 10 * number}-01-01",
        "required": [code(major, number, slot) for slot in range(REQUIRED)],
        "elective_credits": 30,
    }


def rows(major, number):
    """Each edition merges every pair of its predecessor's courses, and splits the result anew."""
    for slot in range(0, REQUIRED, 2):
        yield {
            "from": [code(major, number - 1, slot), code(major, number - 1, slot + 1)],
            "to": [code(major, number, slot), code(major, number, slot + 1)],
        }


editions = [edition(major, number) for major in range(MAJORS) for number in range(EDITIONS)]
catalog = make_catalog(
    {c: 3 for e in editions for c in e["required"]},
    editions,
    TERMS,
    first_year=1900,
    equivalences=[r for m in range(MAJORS) for n in range(1, EDITIONS) for r in rows(m, n)],
)

# The student passes all but the last of their own courses, and ten of each other major's.
terms = [{"term": "T0", "major": "M0", "passed": editions[0]["required"][:-1]}]
terms += [{"term": f"T{n}", "passed": [code(n, 0, s) for s in range(10)]} for n in range(1, TERMS)]

# At last they retake one of their first courses, under the code that the newest edition gives it.
terms[-1]["passed"].append(code(0, EDITIONS - 1, 0))

advice = advise(catalog, terms, "--json").advice()
assert advice["binding"]["edition"] == "M0-E0"
assert advice["binding"]["audit"]["credits_left"] == 3

# Under each later edition, the pair with a missing half has to be taken whole.
assert [other["cost"]["extra_credits"] for other in advice["alternatives"]] == [3] * (EDITIONS - 1)

text = advise(catalog, terms).text
assert text.count("Cost of switching: 3 credits more") == EDITIONS - 1
assert text.count("unused: already earned") == EDITIONS

# Now they change major every term, and are granted its first edition, the last time in their own.
for number, term in enumerate(terms[1:], 1):
    major = (number + 1) % MAJORS
    term.update(major=f"M{major}", petition=f"M{major}-E0")

granted = advise(catalog, terms, "--json").advice()
assert [step["binding"] for step in granted["history"][1:]] == [t["petition"] for t in terms[1:]]
assert granted["binding"] == advice["binding"] and granted["alternatives"] == advice["alternatives"]

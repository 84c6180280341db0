#!/usr/bin/env python3
"""Runs the built program on thousands of passes that merge together or give one another."""
import json
import os
import subprocess

OLD = [f"A{n:04}" for n in range(2000)]
NEW = [f"B{n:04}" for n in range(2000)]


def fates(rows, required, passed):
    """Gives each pass's fate: how many courses it counts toward, or why it's unused."""
    catalog = {
        "terms": [{"name": "T", "starts": "2000-09-01"}],
        "rules": {"max_missed_in_a_row": 0},
        "courses": [{"code": code, "credits": 3} for code in OLD + NEW],
        "editions": [{"name": "E", "major": "M", "opens": "2000-01-01", "required": required}],
        "equivalences": [{"from": old, "to": new} for old, new in rows],
    }
    record = {"student": "Ada", "terms": [{"term": "T", "major": "M", "passed": passed}]}
    for name, value in [("catalog.json", catalog), ("record.json", record)]:
        with open(name, "w") as file:
            json.dump(value, file)

    command = [os.environ["PROGRAM"], "advise", "catalog.json", "record.json", "--term", "T", "--json"]
    audit = json.loads(subprocess.check_output(command, timeout=60))["binding"]["audit"]
    found = [outcome["fate"] for outcome in audit["outcomes"]]
    return [fate.get("reason") or len(fate["counts_as"]) for fate in found]


# One row merges every pass into many required courses.
assert fates([(OLD, NEW[:500])], NEW[:500], OLD) == [500] * 2000

# A second row does without the first pass.
assert fates([(OLD, NEW[:1]), (OLD[1:], NEW[:1])], NEW[:1], OLD) == ["electives_full"] + [1] * 1999

# Each pass gives the one before it, so all but the last are retakes.
chain = [([later], [earlier]) for earlier, later in zip(OLD, OLD[1:])]
assert fates(chain, OLD[:1], OLD) == ["repeat"] * 1999 + [1]

# The later half merges into the earlier half.
assert fates([(NEW, OLD)], [], OLD + NEW) == ["repeat"] * 2000 + ["electives_full"] * 2000

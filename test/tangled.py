#!/usr/bin/env python3
"""Runs the built program on thousands of passes that merge together or give one another."""
from harness import advise, enrolled, make_catalog, make_edition

OLD = [f"A{n:04}" for n in range(2000)]
NEW = [f"B{n:04}" for n in range(2000)]


def fates(rows, required, passed):
    """Gives each pass's fate: how many courses it counts toward, or why it's unused."""
    table = [{"from": old, "to": new} for old, new in rows]
    catalog = make_catalog(dict.fromkeys(OLD + NEW, 3), [make_edition(required=required)], equivalences=table)
    audit = advise(catalog, enrolled(passed), "--json").advice()["binding"]["audit"]
    found = [outcome["fate"] for outcome in audit["outcomes"]]
    return [fate.get("reason") or len(fate["counts_as"]) for fate in found]


# One row merges every pass into many required courses.
assert fates([(OLD, NEW[:500])], NEW[:500], OLD) == [500] * 2000

# A second row does without the first pass.
assert fates([(OLD, NEW[:1]), (OLD[1:], NEW[:1])], NEW[:1], OLD) == ["electives_full"] + [1] * 1999

# Each pass gives the one before it, so all but the last are retakes.
chain = [([later], [earlier]) for earlier, later in zip(OLD, OLD[1:])]
assert fates(chain, OLD[:1], OLD) == ["repeat"] * 1999 + [1]

# The later half merges into the earlier half.
assert fates([(NEW, OLD)], [], OLD + NEW) == ["repeat"] * 2000 + ["electives_full"] * 2000

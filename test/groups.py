#!/usr/bin/env python3
"""Runs the built program on ten groups and 60 passes, 15 of which fit several, and on far more."""
import random

from harness import advise, enrolled, make_catalog, make_edition


def audit(passes, groups, within=60):
    """Takes each pass as (hundredths, groups that list it), what each group asks for, and a limit in seconds."""
    codes = [f"C{n:05}" for n in range(len(passes))]
    listed = [
        {
            "name": f"G{group}",
            "credits": asked / 100,
            "courses": [code for code, (_, fits) in zip(codes, passes) if group in fits] + ["BIG"],
        }
        for group, asked in enumerate(groups)
    ]
    courses = {code: worth / 100 for code, (worth, _) in zip(codes, passes)}
    catalog = make_catalog({**courses, "BIG": 1_000_000}, [make_edition(groups=listed)])
    run = advise(catalog, enrolled(codes), "--json")
    assert run.seconds < within, run.seconds
    return run.advice()["binding"]["audit"]


rng = random.Random(1)

# Each group asks for just what a hidden placing gives it, so only a perfect placing fills them all.
for shared_groups in [3, 3, 4, 5, 7, 10]:
    passes = [(rng.randrange(100, 900), rng.sample(range(shared_groups), 3)) for _ in range(15)]
    passes += [(rng.randrange(100, 900), [n % 10]) for n in range(45)]
    rng.shuffle(passes)
    groups = [sum(worth for worth, fits in passes if fits[0] == group) for group in range(10)]
    assert audit(passes, groups, within=1)["credits_left"] == 0

# No two placings of the early passes come to the same, and only the last two leave a group short.
early = [(rng.randrange(100_000, 700_000), [0, 1, 2]) for _ in range(13)]
passes = early + [(30, [6 + n % 4]) for n in range(45)] + [(300, [3, 4, 5])] * 2
groups = [4_000_000] * 3 + [300, 100, 100] + [900] * 4
placed = sum(worth for worth, _ in early) + 45 * 30 + 400
assert round(100 * audit(passes, groups, within=1)["credits_left"]) == sum(groups) - placed

# Passes that fit just one group need no search, however many there are.
found = audit([(300, [n % 100]) for n in range(2000)], [6300] * 100)
assert [group["credits_left"] for group in found["groups"]] == [3] * 100

# Nor do hundreds that each fit several take long, if the groups have room to spare.
found = audit([(300, rng.sample(range(30), 3)) for _ in range(400)], [9000] * 30, within=1)
assert found["credits_left"] == 30 * 90 - 400 * 3

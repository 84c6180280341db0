#!/usr/bin/env python3
"""Times the built program on whole degrees, in which nearly every pass fits several groups."""
import random
import re
import subprocess

from harness import Run, advise, enrolled, make_catalog, make_edition


def run_degree(courses, groups, terms, editions=1):
    """Takes each course's credits, the groups as (name, credits, courses), and each term's passes."""
    listed = [{"name": name, "credits": asked, "courses": codes} for name, asked, codes in groups]
    catalog = make_catalog(courses, [make_edition(n, groups=listed) for n in range(editions)], len(terms))
    try:
        return advise(catalog, enrolled(*terms), timeout=30)
    except subprocess.TimeoutExpired:
        return Run("", float("inf"))


def placements(text):
    """Each pass's group, in order, with - for a pass that's unused."""
    return [group or "-" for group in re.findall(r"elective: \S+ credits? in (\w+)|unused:", text)]


def everyday_groups(courses, writing, diversity, worldwide):
    def matching(pattern):
        return [code for code in courses if re.match(pattern, code)]

    return [
        ("Arts", 6, matching("ART")),
        ("Humanities", 6, matching("ENG|HIS|PHI")),
        ("Quant", 7, matching("CS|MAT")),
        ("Science", 9, matching("BIO|CHM")),
        ("Social", 9, matching("ECO|PSY")),
        ("Writing", 3, writing),
        ("Diversity", 3, diversity),
        ("Global", 6, worldwide),
        ("Major", 18, matching("PSY")),
        ("Advanced", 12, matching("PSY[34]")),
        ("Upper", 21, matching("[A-Z]+[34]")),
        ("Outside", 12, matching("(?!PSY)")),
    ]


def test_a_senior_with_three_editions():
    listed = """
        CS101:4 HIS208:3 PSY102:3 ART103:3 CHM207:1 MAT209:4 PSY204:3 PSY205:4 CS100:3 CS209:3 ENG105:4 ART305:2
        BIO309:4 ECO105:3 PSY209:3 PSY301:3 CS302:4 ECO302:3 ECO303:3 PSY206:2 CHM401:4 CHM409:3 PHI302:3 PSY306:3
        PSY408:1 CS306:4 ENG307:3 PHI309:3 PSY309:1 PSY401:3 ART408:3 CHM403:4 CS408:4 ECO409:3 ENG404:3 MAT409:4
    """
    passes = {code: int(worth) for code, worth in re.findall(r"(\w+):(\d)", listed)}
    courses = {**passes, "PSY400": 3}
    groups = everyday_groups(
        courses,
        writing="PSY204 ECO105 PSY209 ECO302 ECO303 CHM401 CHM409 ENG404".split(),
        diversity="CS101 HIS208 PSY205 BIO309 PSY209 CS302 ECO302 PSY306".split(),
        worldwide="CS209 ECO105 CHM401 PHI302 CS306".split(),
    )
    text, seconds = run_degree(courses, groups, [[code] for code in passes], editions=3)
    assert seconds < 2, seconds
    assert text.count("Still to earn: 4 credits (3 credits of Major, 1 credit of Advanced)\n") == 3
    assert placements(text) == 3 * """
        Quant Humanities Major Arts Science Quant Major Major Outside Global Humanities Upper Science Global
        Major Advanced Diversity Social Social Major Science Writing Upper Advanced Advanced Upper Outside
        Outside Advanced Advanced Arts Upper Upper Social Outside Upper
    """.split()


def test_a_ring_of_groups_and_a_late_pass_that_two_others_need():
    codes = [f"C{n:02}" for n in range(39)]
    groups = [(f"G{g}", 9, [code for n, code in enumerate(codes) if (g - n) % 12 < 3]) for g in range(12)]
    groups += [(name, 3, ["Z", name]) for name in ["Ethics", "Writing"]]
    text, seconds = run_degree(dict.fromkeys(codes + ["Z", "Ethics", "Writing"], 3), groups, [codes + ["Z"]])
    assert seconds < 2, seconds
    assert "Still to earn: 3 credits (3 credits of Writing)\n" in text
    assert placements(text) == """
        G0 G1 G4 G5 G5 G5 G6 G7 G8 G9 G10 G11 G0 G1 G4 G4 G6 G6 G7 G7 G8 G9 G10 G11 G0 G3 G3 G3 - - G8 G9
        G10 G11 - G1 G2 G2 G2 Ethics
    """.split()


def draw_degree(rng, worths, scale):
    """Draws a PSY major with 20 to 40 passes, under the everyday groups made `scale` times as large."""
    subjects = "ART BIO CHM CS ECO ENG HIS MAT PHI PSY".split()
    count, weights, passes = rng.randint(20, 40), [1] * 9 + [rng.randint(2, 6)], {}
    while len(passes) < count:
        passes[f"{rng.choices(subjects, weights)[0]}{rng.randint(1, 4)}0{rng.randrange(10)}"] = rng.choice(worths)

    # Each group lists a course that wasn't passed, so that it doesn't ask for more than it offers.
    courses = {**passes, **{f"{subject}499": 50 for subject in subjects}}
    across = [[code for code in passes if rng.random() < 0.2] + ["PSY499"] for _ in range(3)]
    groups = [(name, scale * asked, codes) for name, asked, codes in everyday_groups(courses, *across)]
    in_order = sorted(passes, key=lambda code: int(code[-3]) + rng.random())
    return courses, groups, [[code] for code in in_order]


def test_drawn_degrees(worths, scale):
    rng, slow = random.Random(1), []
    for _ in range(100):
        _, seconds = run_degree(*draw_degree(rng, worths, scale))
        if seconds >= 1:
            slow.append(seconds)
        assert len(slow) <= 5 and sum(seconds >= 10 for seconds in slow) <= 1, (worths, slow)


test_a_senior_with_three_editions()
test_a_ring_of_groups_and_a_late_pass_that_two_others_need()
test_drawn_degrees([1, 2, 3, 3, 3, 3, 4, 4], scale=1)
test_drawn_degrees([3, 4, 5, 5, 6, 6, 7.5, 7.5, 9, 10, 12, 15], scale=2)

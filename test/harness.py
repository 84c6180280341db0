"""What the scripts beside this one share. It has no #! line, so it isn't run as one of them."""
import json
import os
import resource
import subprocess
from typing import NamedTuple


class Run(NamedTuple):
    text: str
    seconds: float  # Processor time, so that a busy machine makes little difference.

    def advice(self):
        """What was printed with --json."""
        return json.loads(self.text)


def make_catalog(courses, editions, terms=1, first_year=2000, equivalences=()):
    """Takes each course's credits by its code. The terms are T0, T1 and so on, one in each year."""
    return {
        "terms": [{"name": f"T{n}", "starts": f"{first_year + n}-09-01"} for n in range(terms)],
        "rules": {"max_missed_in_a_row": 0},
        "courses": [{"code": code, "credits": worth} for code, worth in courses.items()],
        "editions": editions,
        "equivalences": equivalences,
    }


def make_edition(number=0, **demands):
    """An edition of the major M, which opens in time for the term of that number."""
    return {"name": f"E{number}", "major": "M", "opens": f"{2000 + number}-01-01", **demands}


def enrolled(*passes):
    """Enrolls in the major M for one term after another, with these passes in each."""
    return [{"term": f"T{n}", "major": "M", "passed": passed} for n, passed in enumerate(passes)]


def advise(catalog, terms, *options, timeout=60):
    """Writes the two files, and runs the built program for the last of these terms."""
    for name, value in [("catalog.json", catalog), ("record.json", {"student": "Ada", "terms": terms})]:
        with open(name, "w") as file:
            json.dump(value, file)

    command = [os.environ["PROGRAM"], "advise", "catalog.json", "record.json", "--term", terms[-1]["term"]]
    before = processor_time()
    text = subprocess.check_output([*command, *options], timeout=timeout, text=True)
    return Run(text, processor_time() - before)


def processor_time():
    usage = resource.getrusage(resource.RUSAGE_CHILDREN)
    return usage.ru_utime + usage.ru_stime

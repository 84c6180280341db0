#!/usr/bin/env python3
"""Runs the built program with output that can't be written, which has to end with exit code 3."""
import os
import subprocess

EXAMPLES = os.path.join(os.path.dirname(os.path.abspath(__file__)), "..", "examples")
CATALOG, RECORD = (os.path.join(EXAMPLES, name) for name in ["university.json", "ada.json"])
ADVISE = ["advise", CATALOG, RECORD, "--term", "2027-spring"]


def closed_pipe():
    reader, writer = os.pipe()
    os.close(reader)
    return os.fdopen(writer, "wb")


def read_only_file():
    return open(os.devnull, "rb")


for arguments in [["check", CATALOG], ADVISE, ADVISE + ["--json"]]:
    for broken in [read_only_file, closed_pipe]:
        with broken() as output:
            command = [os.environ["PROGRAM"]] + arguments
            done = subprocess.run(command, stdout=output, stderr=subprocess.PIPE, text=True)

        case = f"{arguments[0]} into a {broken.__name__}: {done.returncode} {done.stderr!r}"
        assert done.returncode == 3, case
        assert done.stderr.startswith("curriculum: the output is incomplete: "), case

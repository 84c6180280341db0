#!/usr/bin/env python3
"""Runs README.md's commands and its program as they're shown, and checks the advice that it quotes."""
import os
import re
import subprocess
from pathlib import Path

PROJECT = Path(__file__).resolve().parent.parent
BLOCKS = re.findall(r"^```(\w+)\n(.*?)^```$", (PROJECT / "README.md").read_text(), re.M | re.S)


def as_shell(language, block):
    """The program is built already, so that is the one step that's left out."""
    if language == "stet":
        return f"cat > src/main.stet <<'END'\n{block}END\n"
    return block.replace("stet build\n", "").replace("tmp/main", '"$PROGRAM"')


script = "".join(as_shell(language, block) for language, block in BLOCKS if language != "text")
environment = {**os.environ, "TMPDIR": os.getcwd()}
printed = subprocess.check_output(["sh", "-euc", script], cwd=PROJECT, env=environment, text=True)
assert printed.endswith("\nCS-2022\n"), printed

# A line of dots stands for any lines that the quotation leaves out.
[quoted] = [block for language, block in BLOCKS if language == "text"]
assert re.search("(.*\n)+".join(map(re.escape, quoted.split("  ...\n"))), printed), printed

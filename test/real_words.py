#!/usr/bin/env python3
"""Has bash run randomly quoted calls, and checks that -c and -s show the words that it passed."""
import os
import random
import re
import shlex
import shutil
import subprocess
import sys
from pathlib import Path

# Each of bash's ways to quote, and what may be inside it. Nothing here is expanded.
PLAIN = ["a", " ", " -x", " #", "|", "é", "$ "]
IN_DOUBLE = PLAIN + ["'", "$'", r"\"", r"\$", r"\\", r"\`", r"\t"]
QUOTES = {
    "%": ["a", "-", "é", "$/", r"\ ", r"\$", r"\"", r"\'", r"\\"],
    "'%'": PLAIN + ['"', '$"', "$", "\\"],
    "$'%'": PLAIN + ['"', '$"', "$", r"\'", r"\\", r"\x41", r"\q"],
    '"%"': IN_DOUBLE,
    '"%$"': IN_DOUBLE,
    '$"%"': IN_DOUBLE,
    '$"%$"': IN_DOUBLE,
}
PROGRAMS = ["backup", r"\backup", "'backup'", "$'backup'", '"backup"', '$"backup"', 'b$"ack"up']


def draw_word(rng):
    quotes = rng.choices(list(QUOTES), k=rng.randint(1, 3))
    return "".join(quote.replace("%", "".join(rng.choices(QUOTES[quote], k=2))) for quote in quotes)


if not shutil.which("bash"):
    Path(os.environ["SKIP_FILE"]).write_text("needs bash")
    sys.exit()

rng = random.Random(1)
calls = [f"{rng.choice(PROGRAMS)} --ver -- {draw_word(rng)} {draw_word(rng)}\n" for _ in range(2000)]
Path("calls").write_text("".join(calls), encoding="utf-8")
Path("old").write_text("verbose none --verbose\n")
Path("new").write_text("verbose none --verbose\nversion none --?\n")

ran = subprocess.run(["bash", "-c", r"""backup() { printf '%s\0' "$@"; echo; }; . ./calls"""],
                     capture_output=True, encoding="utf-8", check=True, timeout=60)
passed = [tuple(line.split("\0")[:-1]) for line in ran.stdout.splitlines()]
assert len(passed) == len(calls), ran.stderr

for option in "-c", "-s":
    command = [os.environ["PROGRAM"], "old", "new", "version", "--tool", "backup", option, "calls"]
    run = subprocess.run(command, capture_output=True, encoding="utf-8")
    assert run.returncode == 1, run.stderr
    lines = re.findall(r"^    backup (.*)  # collected$", run.stdout, re.M)
    shown = {tuple(shlex.split(line)) for line in lines}
    assert shown == set(passed), (option, min(shown ^ set(passed)))

#!/usr/bin/env python3
"""Has bash run random scripts, and checks that the report has just the calls that it made."""
import os
import random
import re
import shutil
import subprocess
import sys

# Bash runs the commands that take the place of %, and never runs `backup --ver no`.
NESTINGS = [
    "%\n%",
    "{ %\n} 2>&1 | { %\n}",
    "if %\ntrue; then %\nfi",
    "if false; then :; elif ! { %\ntrue; }; then :; else %\nfi",
    "while :; do %\nbreak; done </dev/null",
    "for backup in backup; do %\ndone",
    "for ((i = 0; i < 1 << 0; i++)) do %\ndone",
    "case backup in\n(a | backup) %\n;&\n# it's\nbackup) %\n;; esac",
    "fEND() { %\n}; fEND",
    "function fEND { %\n}\nfEND",
    "( %\n) & wait",
    ":; time ( %\n)",  # Bash itself rejects $(time (...)).
    ": $( %\n)",
    ': "it\'s $( %\n) backup --ver no"',
    ': ${unset:-"$( %\n)"} ${#unset}',
    ": $(( 1 << 1$( %\n) ))",
    "cat <( %\n)",
    "a=(backup --ver no # )\n$( %\n))",
    "[[ backup =~ (a|\\)) && -z $( %\n) ]]",
    "A=$( %\n) true",
    ": <<END\nbackup --ver no\nit's $( %\n) \\$(backup --ver no)\nEND",
    ": <<-'END'\n$(backup --ver no) \"\n\tEND\n%",
    ": 'a\nbackup --ver no' $'\\'' # backup --ver no \"\n%",
    ": `%\n`",
]
CALLS = [
    "backup --ver N",
    "A=1 2>/dev/null ./backup \\\n  '--ver' N",
    'env B="a b" \\\n  backup >&2 --v"er" N',
    "! command backup --ver <<< a N",
]


def draw(rng, depth):
    if depth == 0 or rng.random() < 0.15:
        return rng.choice(CALLS).replace("N", f"n{rng.getrandbits(60)}")

    nesting = rng.choice(NESTINGS).replace("END", f"END{depth}")

    def inner(_):
        # Bash can't run a `case` inside $((...)), since it counts the parentheses.
        script = draw(rng, 0 if "$((" in nesting else depth - 1)
        return re.sub(r"[\\`$]", r"\\\g<0>", script) if "`" in nesting else script

    return re.sub("%", inner, nesting)


def write(name, text):
    with open(name, "w") as file:
        file.write(text)


# Older versions guess where a $(...) ends, and are misled by `case` and by here-documents.
IS_RECENT = "(( BASH_VERSINFO[0] * 100 + BASH_VERSINFO[1] >= 502 ))"
if not shutil.which("bash") or subprocess.run(["bash", "-c", IS_RECENT]).returncode != 0:
    write(os.environ["SKIP_FILE"], "needs bash 5.2")
    sys.exit()

write("old", "verbose none --verbose\n")
write("new", "verbose none --verbose\nversion none --?\n")
write("backup", '#!/bin/sh\necho "$2" >> log\n')
os.chmod("backup", 0o755)
os.mkdir("jobs")

rng = random.Random(1)
expected = {}
for number in range(300):
    name, script = f"jobs/{number}.sh", draw(rng, 4) + "\n"
    write(name, script)
    write("log", "")
    ran = subprocess.run(["bash", name], env={"PATH": ".:" + os.environ["PATH"]},
                         stdin=subprocess.DEVNULL, capture_output=True, text=True, timeout=60)
    assert name not in ran.stderr, script + ran.stderr
    with open("log") as log:
        for call in log.read().split():
            line = script.count("\n", 0, script.rindex("backup", 0, script.index(call))) + 1
            expected[call] = f"{name}:{line}"

os.remove("log")
command = [os.environ["PROGRAM"], "old", "new", "version", "--tool", "backup", "-s", "jobs"]
report = subprocess.run(command, capture_output=True, text=True).stdout
found = dict(re.findall(r"backup --ver (\w+)  # collected\n.*\n.*\n +at: +(.*)", report))
assert len(expected) >= 300
assert found == expected, set(found.items()) ^ set(expected.items())
assert f"--ve, --v\n\nScripts read: 300. Calls checked: {len(expected)}.\n" in report, report[-2000:]
assert not os.path.exists("log"), "flagcheck ran a script"

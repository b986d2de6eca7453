#!/usr/bin/env python3
# Checks reports against real tools. Each random table is compiled into an ordinary C program, which
# uses getopt_long's default ordering and is started afresh for every command.
import functools
import itertools
import os
import random
import re
import shlex
import subprocess
from collections import Counter, namedtuple

SOURCE = """
#include <getopt.h>
#include <stdio.h>
static struct option longs[] = {%s {0}};
static const char *long_meanings[] = {%s 0}, *short_meanings[128] = {%s [0] = 0};
int main(int argc, char **argv) {
  int code, index;
  while ((code = getopt_long(argc, argv, "%s", longs, &index)) != -1) {
    if (code == '?') return 1;
    const char *meaning = code == 0 || code > 255 ? long_meanings[index] : short_meanings[code];
    printf("%%s%%s%%s\\n", meaning, optarg ? "=" : "", optarg ? optarg : "");
  }
  for (; optind < argc; optind++) printf("operand %%s\\n", argv[optind]);
}
"""
ARGUMENTS = ["none", "required", "optional"]
SPELLINGS = ["-a", "-b", "-V", "--aaa", "--abab", "--abba", "--baa"]
NAMES = ["a", "ab", "abb", "abc", "ba", "c"]
WORDS = ["x", "-", "--", "-a", "-b", "-ab", "-ba", "-bx", "--a", "--aa", "--ab", "--abb=x", "--ba"]


def random_row(rng, spelling):
    """Returns a meaning, an argument, a spelling, and whether the option's val is 0."""
    return rng.randrange(4), rng.randrange(3), spelling, rng.random() < 0.3


def write_table(path, rows, stops):
    with open(path, "w") as file:
        print("stop-at-operand" if stops else "", file=file)
        for meaning, argument, spelling, is_zero in rows:
            print(f"m{meaning}", ARGUMENTS[argument], spelling, "val=0" * is_zero, file=file)


def build_tool(path, rows, stops):
    longs = [row for row in rows if row[2].startswith("--")]
    shorts = [row for row in rows if row not in longs]
    source = SOURCE % (
        "".join(f'{{"{s[2:]}", {a}, 0, {0 if zero else 256 + m}}},' for m, a, s, zero in longs),
        "".join(f'"m{m}",' for m, _, _, _ in longs),
        "".join(f"['{s[1]}'] = \"m{m}\"," for m, _, s, _ in shorts),
        "+" * stops + "".join(s[1] + ":" * a for _, a, s, _ in shorts),
    )
    subprocess.run(["cc", "-x", "c", "-o", path, "-"], input=source, text=True, check=True)


@functools.cache
def run_tool(tool, command):
    """Returns whether the tool accepts the command, and its meaning or glibc's first message."""
    argv = ["tool", *command]
    run = subprocess.run(argv, executable=tool, capture_output=True, text=True, env={})
    if run.returncode != 0:
        return False, run.stderr.splitlines()[0].removeprefix("tool: ")
    return True, ", ".join(run.stdout.splitlines()) or "no options or operands"


def harm(new_tool, command):
    before, after = run_tool("./old", command), run_tool(new_tool, command)
    if not before[0] or after == before:
        return None
    return "silent" if after[0] else "failure"


def generated(rows):
    """Returns each command that README.md says is generated, with its spelling."""
    spellings = {("FILE", "--"): "--"}
    for _, argument, whole, _ in rows:
        is_long = whole.startswith("--")
        for s in [whole[:end] for end in range(3, len(whole) + 1)] if is_long else [whole]:
            attached = [] if ARGUMENTS[argument] == "none" else [(s + "VALUE",)]
            joined = [(s + "=VALUE",)] if is_long else [*attached, (s + s[1],)]
            for command in [(s,), (s, "VALUE"), *joined, ("FILE", s), ("FILE", s, "VALUE")]:
                spellings[command] = s
    return spellings


ENTRY = r"    tool(.*?)(  # (?:\d+ )?collected)?\n +before: (.*)\n +after:  (.*)\n(?: +also: +(.*)\n)?"
Shown = namedtuple("Shown", "names kind command is_collected before after similar note")


def read_report(report, names):
    """Returns the breaks that are shown, the commands called invalid, and the ranking's rows."""
    _, silent, failures, *invalid, ranking = re.split(r"^[A-Z].*\n", report, flags=re.M)
    assert report.startswith("Commands that silently change meaning"), report
    shown = []
    for kind, section in ("silent", silent), ("failure", failures):
        for heading, body in re.findall(r"^  With (.*):\n((?:    .*\n)+)", section, re.M):
            group = names if heading == "any of the names" else re.findall(r"--(\w+)", heading)
            assert re.fullmatch(f"(?:{ENTRY})+", body), body
            entries = re.findall(ENTRY, body)
            collected = [words(line) for line, note, *_ in entries if note]
            assert collected == sorted(collected), body
            for line, note, before, after, also in entries:
                similar = [words(other) for other in also.split(", ") if other]
                entry = words(line), bool(note), before, after, similar, note
                shown.append(Shown(group, kind, *entry))
    invalid = re.findall(r"    tool(.*)\n +before: (.*)\n", "".join(invalid))
    rows = [re.split("  +", row) for row in ranking.splitlines()]
    return shown, [(words(line), reason) for line, reason in invalid], rows


def words(line):
    return tuple(shlex.split(line))


def unquoted(description):
    return description.replace("'", "")


def options_in(description):
    return [part for part in description.split(", ") if not part.startswith("operand ")]


def check_shown(one, tool):
    """The tools really do what's shown, and what's listed after `also:` breaks in the same way."""
    before, after = run_tool("./old", one.command)[1], run_tool(tool, one.command)[1]
    assert (unquoted(one.before), unquoted(one.after)) == (unquoted(before), unquoted(after)), one
    for command in one.command, *one.similar:
        assert harm(tool, command) == one.kind, (one, command)
        assert options_in(run_tool("./old", command)[1]) == options_in(before), (one, command)
        if one.kind == "silent":
            assert options_in(run_tool(tool, command)[1]) == options_in(after), (one, command)


def check_name(name, shown, commands, spellings):
    """Each break of this name is shown just once. Returns its damage, in README.md's order."""
    tool, damage = f"./new-{name}", []
    for kind in "silent", "failure":
        own = [one for one in shown if name in one.names and one.kind == kind]
        for one in own:
            check_shown(one, tool)
        broken = [command for command in commands if harm(tool, command) == kind]
        assert sorted(one.command for one in own if one.is_collected) == broken, (name, kind)
        harmed = {s for command, s in spellings.items() if harm(tool, command) == kind}
        listed = [c for one in own if not one.is_collected for c in (one.command, *one.similar)]
        assert sorted(spellings[command] for command in listed) == sorted(harmed), (name, kind)
        damage += [len(broken), len(harmed)]
    return damage


def check_sharing(shown):
    """A command is only under two headings if it has different outcomes under their names."""
    listed = Counter(
        (command, one.is_collected, outcome)
        for one in shown
        for command in (one.command, *one.similar)
        for outcome in {run_tool(f"./new-{name}", command) for name in one.names}
    )
    repeated = [entry for entry, count in listed.items() if count > 1]
    assert not repeated, repeated


def without_operands(command):
    """Returns the earliest words in which the old tool reads the same options, and nothing else."""
    options = options_in(run_tool("./old", command)[1])
    wanted = True, ", ".join(options) or "no options or operands"
    places = range(len(command))
    choices = [c for size in range(len(command) + 1) for c in itertools.combinations(places, size)]
    parts = (tuple(command[at] for at in choice) for choice in sorted(choices))
    return next(part for part in parts if run_tool("./old", part) == wanted)


def brief_outcome(tool, command):
    works, description = run_tool(tool, command)
    return ", ".join(options_in(description)) if works else description


def check_brief(shown, brief):
    """Each brief entry is true of its words, and has just the commands that it should."""
    expected = Counter()
    for one in filter(lambda one: one.is_collected, shown):
        short, tools = without_operands(one.command), [f"./new-{name}" for name in one.names]
        after = brief_outcome(tools[0], one.command)
        if all(harm(tool, short) and brief_outcome(tool, short) == after for tool in tools):
            entry = short, brief_outcome("./old", one.command), after
        else:
            entry = one.command, one.before, one.after
        expected[one.kind, tuple(one.names), entry[0], unquoted(entry[1]), unquoted(entry[2])] += 1

    actual = [
        ((one.kind, tuple(one.names), one.command, unquoted(one.before), unquoted(one.after)),
         one.note.removeprefix("  # "))
        for one in brief if one.is_collected
    ]
    notes = {key: f"{n} collected" if n > 1 else "collected" for key, n in expected.items()}
    assert sorted(actual) == sorted(notes.items()), (actual, notes)
    assert [one for one in brief if not one.note] == [one for one in shown if not one.note]
    for one in brief:
        assert all(harm(f"./new-{name}", one.command) == one.kind for name in one.names), one


def ranking_rows(damages):
    def cell(commands, spellings):
        parts = [f"{commands} collected"] if commands else []
        parts += [f"{spellings} spelling" + "s" * (spellings > 1)] if spellings else []
        return ", ".join(parts) or "none"

    in_order = sorted(damages.values())
    return [
        [str(in_order.index(damage) + 1), f"--{name}", cell(*damage[:2]), cell(*damage[2:])]
        for name, damage in sorted(damages.items(), key=lambda item: item[1])
    ]


def check(seed):
    print("seed", seed)
    run_tool.cache_clear()
    rng = random.Random(seed)
    old = [random_row(rng, spelling) for spelling in rng.sample(SPELLINGS, 4)]
    new = [row if rng.random() < 0.85 else random_row(rng, row[2]) for row in old]
    new.insert(rng.randrange(5), (9, rng.randrange(3), "--?", rng.random() < 0.3))
    old_stops = rng.random() < 0.3
    new_stops = old_stops != (rng.random() < 0.15)
    names = rng.sample(NAMES, 3)
    commands = [tuple(rng.choices(WORDS, k=rng.randrange(4))) for _ in range(40)]

    write_table("old.txt", old, old_stops)
    write_table("new.txt", new, new_stops)
    with open("commands.txt", "w") as file:
        file.writelines(shlex.join(["tool", *command]) + "\n" for command in commands)
    build_tool("old", old, old_stops)
    for name in names:
        rows = [(m, a, s.replace("?", name), zero) for m, a, s, zero in new]
        build_tool(f"new-{name}", rows, new_stops)

    # The maintainer's own environment mustn't sway the report.
    run = subprocess.run(
        [os.environ["PROGRAM"], "old.txt", "new.txt", *names, "--commands", "commands.txt"],
        capture_output=True, text=True, env={**os.environ, "POSIXLY_CORRECT": "1"},
    )
    shown, invalid, rows = read_report(run.stdout, names)
    distinct = sorted(set(commands))
    damages = {name: check_name(name, shown, distinct, generated(old)) for name in names}
    check_sharing(shown)
    assert rows == ranking_rows(damages), (rows, damages)
    before = [(command, *run_tool("./old", command)) for command in distinct]
    assert invalid == [(command, reason) for command, works, reason in before if not works], invalid
    has_safe_name = not all(any(damage) for damage in damages.values())
    assert (run.returncode, run.stderr) == (0 if has_safe_name else 1, ""), run

    brief_run = subprocess.run([*run.args, "--brief"], capture_output=True, text=True)
    brief, *rest = read_report(brief_run.stdout, names)
    check_brief(shown, brief)
    assert (rest, brief_run.returncode) == ([invalid, rows], run.returncode), brief_run
    brief_kinds = {"merged" for one in brief if re.search(r"\d", one.note)}
    brief_kinds |= {"whole" for one in brief if one.note and "operand " in one.before}
    return {(one.kind, one.is_collected) for one in shown} | brief_kinds


kinds_seen = set().union(*(check(seed) for seed in range(30)))
assert len(kinds_seen) == 6, kinds_seen

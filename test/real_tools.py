#!/usr/bin/env python3
# Checks reports against real tools. Each random table is compiled into an ordinary C program, which
# uses getopt_long's default ordering and is started afresh for every command.
import os
import random
import shlex
import subprocess

SOURCE = """
#include <getopt.h>
#include <stdio.h>
static struct option longs[] = {%s {0}};
static const char *long_meanings[] = {%s 0}, *short_meanings[128] = {%s [0] = 0};
int main(int argc, char **argv) {
  int code, index;
  while ((code = getopt_long(argc, argv, "%s", longs, &index)) != -1) {
    if (code == '?') return 1;
    const char *meaning = code == 0 || code > 255 ? long_meanings[index] : short_meanings[code];
    printf("%%s%%s%%s\\n", meaning, optarg ? "=" : "", optarg ? optarg : "");
  }
  for (; optind < argc; optind++) printf("operand %%s\\n", argv[optind]);
}
"""
ARGUMENTS = ["none", "required", "optional"]
SPELLINGS = ["-a", "-b", "--aaa", "--abab", "--abba", "--baa"]
NAMES = ["a", "ab", "abb", "abc", "ba", "c"]
WORDS = ["x", "-", "--", "-a", "-b", "-ab", "-ba", "-bx", "--a", "--aa", "--ab", "--abb=x", "--ba"]


def random_row(rng, spelling):
    """Returns a meaning, an argument, a spelling, and whether the option's val is 0."""
    return rng.randrange(4), rng.randrange(3), spelling, rng.random() < 0.3


def write_table(path, rows, stops):
    with open(path, "w") as file:
        print("stop-at-operand" if stops else "", file=file)
        for meaning, argument, spelling, is_zero in rows:
            print(f"m{meaning}", ARGUMENTS[argument], spelling, "val=0" * is_zero, file=file)


def build_tool(path, rows, stops):
    longs = [row for row in rows if row[2].startswith("--")]
    shorts = [row for row in rows if row not in longs]
    source = SOURCE % (
        "".join(f'{{"{s[2:]}", {a}, 0, {0 if zero else 256 + m}}},' for m, a, s, zero in longs),
        "".join(f'"m{m}",' for m, _, _, _ in longs),
        "".join(f"['{s[1]}'] = \"m{m}\"," for m, _, s, _ in shorts),
        "+" * stops + "".join(s[1] + ":" * a for _, a, s, _ in shorts),
    )
    subprocess.run(["cc", "-x", "c", "-o", path, "-"], input=source, text=True, check=True)


def harm(new_tool, command):
    before, after = (
        subprocess.run([tool, *command], capture_output=True, env={}) for tool in ("./old", new_tool)
    )
    if before.returncode != 0:
        return None
    if after.returncode != 0:
        return "failure"
    return "silent" if after.stdout != before.stdout else None


def reported_breaks(report, names):
    """Yields a name, a harm, a command and whether it was collected, for each break shown."""
    for line in report.splitlines():
        if line.startswith("Commands that"):
            kind = "silent" if "silently" in line else "failure"
        elif line.startswith(("Collected commands", "Rank")):
            return
        elif line.startswith("  With "):
            group = names if "any of" in line else [w[2:] for w in line[7:-1].split(" or ")]
        elif line.startswith("    tool"):
            command = tuple(shlex.split(line, comments=True)[1:])
            yield from ((name, kind, command, line.endswith("# collected")) for name in group)
        elif line.startswith("      also:"):
            for similar in line.removeprefix("      also:").split(","):
                yield from ((name, kind, tuple(shlex.split(similar)), False) for name in group)


def check(seed):
    rng = random.Random(seed)
    old = [random_row(rng, spelling) for spelling in rng.sample(SPELLINGS, 4)]
    new = [row if rng.random() < 0.85 else random_row(rng, row[2]) for row in old]
    new.insert(rng.randrange(5), (9, rng.randrange(3), "--?", rng.random() < 0.3))
    old_stops = rng.random() < 0.3
    new_stops = old_stops != (rng.random() < 0.15)
    names = rng.sample(NAMES, 3)
    commands = [tuple(rng.choices(WORDS, k=rng.randrange(4))) for _ in range(40)]

    write_table("old.txt", old, old_stops)
    write_table("new.txt", new, new_stops)
    with open("commands.txt", "w") as file:
        file.writelines(shlex.join(["tool", *command]) + "\n" for command in commands)
    build_tool("old", old, old_stops)
    for name in names:
        rows = [(m, a, s.replace("?", name), zero) for m, a, s, zero in new]
        build_tool(f"new-{name}", rows, new_stops)

    # The maintainer's own environment mustn't sway the report.
    run = subprocess.run(
        [os.environ["PROGRAM"], "old.txt", "new.txt", *names, "--commands", "commands.txt"],
        capture_output=True, text=True, env={**os.environ, "POSIXLY_CORRECT": "1"},
    )
    reported = set(reported_breaks(run.stdout, names))
    has_safe_name = set(names) != {name for name, *_ in reported}
    assert (run.returncode, run.stderr) == (0 if has_safe_name else 1, ""), (seed, run)
    for name, kind, command, _ in reported:
        assert harm(f"./new-{name}", command) == kind, (seed, name, command)
    for name in names:
        for command in commands:
            kind = harm(f"./new-{name}", command)
            assert kind is None or (name, kind, command, True) in reported, (seed, name, command)
    return {(kind, is_collected) for _, kind, _, is_collected in reported}


kinds_seen = set().union(*(check(seed) for seed in range(30)))
assert len(kinds_seen) == 4, kinds_seen

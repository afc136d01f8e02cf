#!/usr/bin/env python3
"""Checks that a file's length makes no difference to whether it's taken for sound or damaged."""
import os
import random
import shutil
import subprocess
from pathlib import Path

PROGRAM = os.environ["PROGRAM"]
HEADER = "sensor,time,value\n"
ROWS = "roof,2024-01-05T03:00:00Z,-7\nroof,2024-07-01T14:00:00Z,38.5\n"
JULY = "db/00000002.block"
COMMANDS = [
    "search", "search --max 0", "add", "correct", "create", "rebuild", "blocks", f"salvage {JULY}",
    "give-up roof 2024-07", "search",
]


def run(command, rows=ROWS):
    done = subprocess.run([PROGRAM, "db", *command.split()], input=rows, capture_output=True, text=True)
    return done.returncode, done.stdout, done.stderr


def outcomes(path, start, length):
    """Runs each command, with a file that begins with these bytes and has a hole up to this length."""
    shutil.rmtree("db")
    shutil.copytree("sound", "db")
    Path(path).write_bytes(start)
    os.truncate(path, length)
    return [run(command) for command in COMMANDS]


def damaged_starts(sound):
    yield from (sound, b"", b"junk")
    for _ in range(4):
        at = random.randrange(len(sound))
        yield sound[:at]
        yield sound[:at] + random.randbytes(1) + sound[at + 1:]
        yield sound[:at] + random.randbytes(100)


run("create")
run("add")
shutil.copytree("db", "sound")
random.seed(1)
for path in (JULY, "db/catalog"):
    sound = Path("sound", Path(path).name).read_bytes()
    usual = outcomes(path, b"junk", 4)
    assert usual[0][:2] == (3, "") and path in usual[0][2], usual
    for start in damaged_starts(sound):
        for length in (2**40, random.randrange(200, 2**27)):
            found = outcomes(path, start, length)
            assert found == usual, (path, start, length, found)

# A sound block that's too long to be read on trust, with two readings a second.
shutil.rmtree("db")
day = "".join(
    f"roof,DAYT{second // 3600:02}:{second // 60 % 60:02}:{second % 60:02}{part}Z,5000\n"
    for second in range(86400)
    for part in ("", ".500001")
)
month = "".join(day.replace("DAY", f"2024-07-{number:02}") for number in range(1, 32))
run("create")
assert run("add", month)[0] == 0 and os.path.getsize("db/00000001.block") > 2**26
assert run("search") == (0, HEADER + month, "")
assert run("salvage db/00000001.block")[:2] == (0, HEADER + month)

#!/usr/bin/env python3
"""Kills the built program at random moments, while it writes real files and a reader looks on."""
import os
import random
import subprocess
import time

PROGRAM = os.environ["PROGRAM"]
PLACES = [f"roof,{year}-{month:02}-01T00:00:00Z" for year in range(2000, 2004) for month in range(1, 13)]


def run(*arguments):
    return subprocess.run([PROGRAM, "db", *arguments], check=True, capture_output=True, text=True).stdout


def rows(value):
    """Every write gives all 48 blocks one value, so a part of a write would show as a mix."""
    return "sensor,time,value\n" + "".join(f"{place},{value}\n" for place in PLACES)


def start_write(command, value):
    with open("in.csv", "w") as file:
        file.write(rows(value))
    return subprocess.Popen([PROGRAM, "db", command, "in.csv"], stdout=subprocess.PIPE)


run("create")
began = time.monotonic()
assert start_write("add", 0).wait() == 0
write_time = time.monotonic() - began

random.seed(1)
current = 0
for value in range(1, 41):
    writer = start_write("correct", value)
    reader = subprocess.Popen([PROGRAM, "db", "search"], stdout=subprocess.PIPE, text=True)
    time.sleep(random.uniform(0, 2 * write_time))
    writer.kill()
    acknowledged = writer.communicate()[0].startswith(b"saved")
    assert reader.communicate()[0] in (rows(current), rows(value))

    found = run("search", "--scan")
    assert found == rows(value) or (found == rows(current) and not acknowledged), found
    if found == rows(value):
        current = value
    assert run("search", "--min", str(current), "--max", str(current)) == found

    if value % 4 == 0:
        rebuilder = subprocess.Popen([PROGRAM, "db", "rebuild"], stdout=subprocess.DEVNULL)
        time.sleep(random.uniform(0, write_time))
        rebuilder.kill()
        rebuilder.wait()

# A killed removal takes out all of its readings or none, and running it again finishes it.
nothing = "sensor,time,value\n"
for _ in range(20):
    remover = start_write("remove", current)
    time.sleep(random.uniform(0, write_time))
    remover.kill()
    acknowledged = remover.communicate()[0].startswith(b"removed")
    found = run("search")
    assert found == nothing or (found == rows(current) and not acknowledged), found
    assert run("remove", "in.csv") == f"removed {0 if found == nothing else len(PLACES)} readings\n"
    assert run("search") == nothing
    run("add", "in.csv")

# A rebuild removes all that the kills left behind, or sets it aside.
run("rebuild")
names = set(os.listdir("db")) - {"set-aside"}
assert len(names) == len(PLACES) + len(["catalog", "summaries", "gate"]), names

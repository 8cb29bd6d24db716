#!/usr/bin/env python3
# Times a year's roster of people who have each worked weekly for ten years, in one of 30 roles.
# The argument is the number of people.
import datetime
import json
import os
import resource
import subprocess
import sys

PEOPLE = int(sys.argv[1]) if len(sys.argv) > 1 else 150
ROLES = 30


# Day 0 is today.
def day(number):
    return str(datetime.date(2026, 6, 1) + datetime.timedelta(number))


def write_records(path, weeks):
    with open(path, "w") as out:
        def add(type, **fields):
            print(json.dumps({"type": type, **fields}), file=out)

        add("charity", name="shelter")
        add("volunteer", name="bob")
        for r in range(ROLES):
            add("role", charity="shelter", name=f"r{r}", on=day(-4000), checks=[], observations=0,
                supervised_sessions=3, sessions_valid_months=12, max_days_away=90)
            add("appointment", volunteer="bob", charity="shelter", role=f"r{r}", on=day(-4000))

        for v in range(PEOPLE):
            name = f"v{v}"
            add("volunteer", name=name)
            add("check", id=f"c{v}", volunteer=name, issuer="shelter", kind="reference",
                source="Mo", outcome="passed", on=day(-4000))
            for w in range(weeks):
                add("session", id=f"{v}.{w}", volunteer=name, supervisor="bob", charity="shelter",
                    role=f"r{v % ROLES}", kind="supervised", on=day(-7 * w - 1 - v % 7))


# Returns the roster and its CPU seconds. That's the best of three runs, as the machine may be busy.
def roster(path, days):
    command = [os.environ["PROGRAM"], "roster", path, "shelter", "--today", day(0),
               "--days", str(days)]
    times = []
    for _ in range(3):
        before = resource.getrusage(resource.RUSAGE_CHILDREN).ru_utime
        answer = subprocess.run(command, check=True, stdout=subprocess.PIPE, text=True)
        times.append(resource.getrusage(resource.RUSAGE_CHILDREN).ru_utime - before)
    return answer.stdout, min(times)


write_records("recent", 53)
write_records("all", 520)
expected, _ = roster("recent", 366)
_, today = roster("all", 0)
answer, year = roster("all", 366)
print(f"today {today:.2f} s, a year {year:.2f} s")
assert answer == expected and answer.count("lapsed with age") == 3 * PEOPLE
assert year <= 2 * today

#!/usr/bin/env python3
# Asks for a year's roster of 20,000 people in three roles, with much that lapses during the year.
import datetime
import json
import os
import subprocess

PEOPLE = 20_000
ROLES = ("driver", "cook", "porter")


# Day 0 is today.
def day(number):
    return str(datetime.date(2026, 6, 1) + datetime.timedelta(number))


with open("records", "w") as out:
    def add(type, **fields):
        print(json.dumps({"type": type, **fields}), file=out)

    for name in ("pantry", "shelter"):
        add("charity", name=name)
    add("acceptance", charity="shelter", issuer="pantry", kind="background", on=day(-400))
    for role in ROLES:
        add("role", charity="shelter", name=role, on=day(-400), observations=1,
            supervised_sessions=3, sessions_valid_months=12, max_days_away=30,
            sessions_from=[{"charity": "shelter", "role": "driver"}],
            checks=[{"kind": "background", "needed_for": "observing", "valid_months": 12},
                    {"kind": "reference", "needed_for": "independent"}])

    for v in range(PEOPLE):
        name, start = f"v{v}", -360 + v % 300
        add("volunteer", name=name)
        add("check", id=f"b{v}", volunteer=name, issuer="pantry", kind="background",
            source="agency", outcome="passed", on=day(start))
        add("check", id=f"r{v}", volunteer=name, issuer="shelter", kind="reference",
            source="Dr Rao", outcome="passed", on=day(start))
        add("consent", volunteer=name, issuer="pantry", recipient="shelter", subject="background",
            on=day(start), until=day(start + 400))

        # Half of them take a holiday, and the others leave for good.
        add("away", volunteer=name, on=day(1 + v % 200),
            **({"until": day(10 + v % 200)} if v % 2 else {}))
        if v == 0:
            add("appointment", volunteer=name, charity="shelter", role="driver", on=day(start))
            continue
        for s in range(5):
            add("session", id=f"s{v}.{s}", volunteer=name, supervisor="v0", charity="shelter",
                role="driver", kind="supervised" if s else "observation", on=day(start + 7 * s))


def run(*arguments):
    command = [os.environ["PROGRAM"], *arguments, "--today", day(0), "--days", "366"]
    return subprocess.run(command, check=True, stdout=subprocess.PIPE, text=True, timeout=30).stdout


roster = run("roster", "records", "shelter")
assert sum(line.startswith("  v") for line in roster.splitlines()) == PEOPLE * len(ROLES)

# The last background checks are from day -61, and so lapse on day 304.
assert roster.count("no supervisor") == len(ROLES)
assert roster.count(f"  no supervisor from {day(304)} to {day(366)}\n") == len(ROLES)
assert run("outlook", "records", "v299").count(f"from {day(304)}: may not take part") == len(ROLES)

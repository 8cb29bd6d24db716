#!/usr/bin/env python3
# Asks about someone who has a reference at each of 200 charities, all of which accept each other's.
import datetime
import json
import os
import subprocess

CHARITIES = 200
PARTNERS = CHARITIES - 1


# Day 0 is today.
def day(number):
    return str(datetime.date(2026, 6, 1) + datetime.timedelta(number))


with open("records", "w") as out:
    def add(type, **fields):
        print(json.dumps({"type": type, **fields}), file=out)

    add("volunteer", name="ann")
    for c in range(CHARITIES):
        add("charity", name=f"c{c}")
        add("role", charity=f"c{c}", name="driver", on=day(0), observations=0,
            supervised_sessions=0,
            checks=[{"kind": "reference", "needed_for": "independent", "count": CHARITIES}])
        add("check", id=f"r{c}", volunteer="ann", issuer=f"c{c}", kind="reference",
            source=f"Dr {c}", outcome="passed", on=day(0))

    for c in range(CHARITIES):
        for partner in range(CHARITIES):
            if partner != c:
                add("acceptance", charity=f"c{c}", issuer=f"c{partner}", kind="reference",
                    on=day(0))

    # She shares them all with the first charity, and one consent runs out each day.
    for partner in range(1, CHARITIES):
        add("consent", volunteer="ann", issuer=f"c{partner}", recipient="c0", subject="reference",
            on=day(0), until=day(partner))


def shortcuts(*arguments):
    command = [os.environ["PROGRAM"], *arguments, "--today", day(0)]
    answer = subprocess.run(command, check=True, stdout=subprocess.PIPE, text=True, timeout=30)
    return answer.stdout.count("references would supply 1\n")


today = PARTNERS * PARTNERS
later = sum(range(1, CHARITIES))
assert shortcuts("status", "records", "ann") == today
assert shortcuts("outlook", "records", "ann", "--days", "366") == today + later
assert shortcuts("roster", "records", "c0", "--days", "366") == later
assert shortcuts("roster", "records", "c1", "--days", "366") == 0
assert shortcuts("share", "records", "ann", "c1") == 0

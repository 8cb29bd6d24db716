#!/usr/bin/env python3
# Asks about someone who has a reference at each of 200 charities, all of which accept each other's.
from harness import day, records_file, run

CHARITIES = 200
PARTNERS = CHARITIES - 1

with records_file("records") as add:
    add("volunteer", name="ann")
    for c in range(CHARITIES):
        add("charity", name=f"c{c}")
        add("role", charity=f"c{c}", name="driver", on=day(0), observations=0,
            supervised_sessions=0,
            checks=[{"kind": "reference", "needed_for": "independent", "count": CHARITIES}])
        add("check", id=f"r{c}", volunteer="ann", issuer=f"c{c}", kind="reference",
            source=f"Dr {c}", outcome="passed", on=day(0))

    for c in range(CHARITIES):
        for partner in range(CHARITIES):
            if partner != c:
                add("acceptance", charity=f"c{c}", issuer=f"c{partner}", kind="reference",
                    on=day(0))

    # She shares them all with the first charity, and one consent runs out each day.
    for partner in range(1, CHARITIES):
        add("consent", volunteer="ann", issuer=f"c{partner}", recipient="c0", subject="reference",
            on=day(0), until=day(partner))


def shortcuts(*arguments):
    return run(*arguments, timeout=30).count("references would supply 1\n")


today = PARTNERS * PARTNERS
later = sum(range(1, CHARITIES))
assert shortcuts("status", "records", "ann") == today
assert shortcuts("outlook", "records", "ann", "--days", "366") == today + later
assert shortcuts("roster", "records", "c0", "--days", "366") == later
assert shortcuts("roster", "records", "c1", "--days", "366") == 0
assert shortcuts("share", "records", "ann", "c1") == 0

#!/usr/bin/env python3
# Asks for a year's roster of 20,000 people in three roles, with much that lapses during the year.
from harness import day, records_file, run

PEOPLE = 20_000
ROLES = ("driver", "cook", "porter")

with records_file("records") as add:
    for name in ("pantry", "shelter"):
        add("charity", name=name)
    add("acceptance", charity="shelter", issuer="pantry", kind="background", on=day(-400))
    for role in ROLES:
        add("role", charity="shelter", name=role, on=day(-400), observations=1,
            supervised_sessions=3, sessions_valid_months=12, max_days_away=30,
            sessions_from=[{"charity": "shelter", "role": "driver"}],
            checks=[{"kind": "background", "needed_for": "observing", "valid_months": 12},
                    {"kind": "reference", "needed_for": "independent"}])

    for v in range(PEOPLE):
        name, start = f"v{v}", -360 + v % 300
        add("volunteer", name=name)
        add("check", id=f"b{v}", volunteer=name, issuer="pantry", kind="background",
            source="agency", outcome="passed", on=day(start))
        add("check", id=f"r{v}", volunteer=name, issuer="shelter", kind="reference",
            source="Dr Rao", outcome="passed", on=day(start))
        add("consent", volunteer=name, issuer="pantry", recipient="shelter", subject="background",
            on=day(start), until=day(start + 400))

        # Half of them take a holiday, and the others leave for good.
        add("away", volunteer=name, on=day(1 + v % 200),
            **({"until": day(10 + v % 200)} if v % 2 else {}))
        if v == 0:
            add("appointment", volunteer=name, charity="shelter", role="driver", on=day(start))
            continue
        for s in range(5):
            add("session", id=f"s{v}.{s}", volunteer=name, supervisor="v0", charity="shelter",
                role="driver", kind="supervised" if s else "observation", on=day(start + 7 * s))


def look_ahead(*arguments):
    return run(*arguments, "--days", "366", timeout=30)


roster = look_ahead("roster", "records", "shelter")
assert sum(line.startswith("  v") for line in roster.splitlines()) == PEOPLE * len(ROLES)

# The last background checks are from day -61, and so lapse on day 304.
assert roster.count("no supervisor") == len(ROLES)
assert roster.count(f"  no supervisor from {day(304)} to {day(366)}\n") == len(ROLES)
outlook = look_ahead("outlook", "records", "v299")
assert outlook.count(f"from {day(304)}: may not take part") == len(ROLES)

#!/usr/bin/env python3
# Times a supervisor who has many sessions that don't count, and is away every weekend.
from harness import day, records_file, run

SESSIONS = 8_000


def workday(number):
    return day(number // 5 * 7 + number % 5)


# Ann drives at the pantry, and later supervises Bob, who is learning to cook at the shelter.
def check(is_accepted=True, has_consent=True, max_days_away=90):
    with records_file("records") as add:
        for name in ("pantry", "shelter"):
            add("charity", name=name)
        for name in ("ann", "bob", "cy"):
            add("volunteer", name=name)
        add("role", charity="pantry", name="driver", on=day(0), checks=[], observations=0,
            supervised_sessions=0)
        add("role", charity="shelter", name="cook", on=day(0), checks=[], observations=0,
            supervised_sessions=3, max_days_away=max_days_away,
            sessions_from=[{"charity": "pantry", "role": "driver"}] if is_accepted else [])
        if has_consent:
            add("consent", volunteer="ann", issuer="pantry", recipient="shelter",
                subject="sessions", on=day(0))
        for week in range(SESSIONS // 5):
            add("away", volunteer="ann", on=day(7 * week + 5), until=day(7 * week + 6))
        add("appointment", volunteer="ann", charity="shelter", role="cook", on=workday(SESSIONS))
        for s in range(SESSIONS):
            add("session", id=f"a{s}", volunteer="ann", supervisor="cy", charity="pantry",
                role="driver", kind="supervised", on=workday(s))
            add("session", id=f"b{s}", volunteer="bob", supervisor="ann", charity="shelter",
                role="cook", kind="supervised", on=workday(SESSIONS + s % 3))

    answer = run("share", "records", "bob", "shelter", today=day(20_000), timeout=30)
    assert "cook at shelter: may work independently" in answer

    # A year before Ann's last session, her entry changes twice for each weekend that's left.
    answer = run("outlook", "records", "ann", "--days", "366", today=workday(SESSIONS - 5 * 52),
                 timeout=30)
    assert answer.split("\n\n")[1].count("  from ") == 2 * 52


check(is_accepted=False)
check(has_consent=False)
check(max_days_away=1)
check()

#!/usr/bin/env python3
# Times a year's roster of people who have each worked weekly for ten years, in one of 30 roles.
# The argument is the number of people.
import resource
import sys

from harness import day, records_file, run

PEOPLE = int(sys.argv[1]) if len(sys.argv) > 1 else 60
ROLES = 30


# With no limit in `months`, the earlier years lapse because everyone then took a long break.
def write_records(path, weeks, months=12, carries_over=False, holidays=0):
    with records_file(path) as add:
        add("charity", name="shelter")
        add("volunteer", name="bob")
        for r in range(ROLES):
            add("role", charity="shelter", name=f"r{r}", on=day(-4000), checks=[], observations=0,
                supervised_sessions=3, sessions_valid_months=months, max_days_away=90,
                sessions_from=[{"charity": "shelter", "role": f"r{other}"}
                               for other in range(ROLES) if carries_over])
            add("appointment", volunteer="bob", charity="shelter", role=f"r{r}", on=day(-4000))

        for v in range(PEOPLE):
            name = f"v{v}"
            add("volunteer", name=name)
            add("check", id=f"c{v}", volunteer=name, issuer="shelter", kind="reference",
                source="Mo", outcome="passed", on=day(-4000))
            if months is None:
                add("away", volunteer=name, on=day(-500), until=day(-7 * 53 - 1))
            for h in range(holidays):
                add("away", volunteer=name, on=day(10 + 30 * h), until=day(12 + 30 * h))
            for w in range(weeks):
                add("session", id=f"{v}.{w}", volunteer=name, supervisor="bob", charity="shelter",
                    role=f"r{v % ROLES}", kind="supervised", on=day(-7 * w - 1 - v % 7))


def cpu_seconds():
    usage = resource.getrusage(resource.RUSAGE_CHILDREN)
    return usage.ru_utime + usage.ru_stime


# Returns the roster and its CPU seconds. That's the best of three runs, as the machine may be busy.
def roster(path, days):
    times = []
    for _ in range(3):
        before = cpu_seconds()
        answer = run("roster", path, "shelter", "--days", str(days))
        times.append(cpu_seconds() - before)
    return answer, min(times)


# Returns the seconds for a year's roster from one year's sessions, and then for today's and a
# year's from all ten.
def measure(**options):
    write_records("recent", 53, **options)
    write_records("all", 520, **options)
    expected, recent_year = roster("recent", 366)
    _, today = roster("all", 0)
    answer, year = roster("all", 366)
    print(f"{options}: {recent_year:.2f} s, {today:.2f} s and {year:.2f} s")
    assert answer == expected and answer.count("  from ") >= 3 * PEOPLE
    return recent_year, today, year


_, today, year = measure()
is_quick = [year <= 2 * today]

# However the earlier years lapsed, and whatever else changes, they should only have to be read.
for options in ({"carries_over": True}, {"holidays": 12}, {"months": None, "holidays": 12}):
    recent_year, today, year = measure(**options)
    is_quick.append(year <= 2 * (recent_year + today))

assert all(is_quick), is_quick

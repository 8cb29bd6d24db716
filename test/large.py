#!/usr/bin/env python3
# Runs each command on a large network, with a long line of supervisors and a long line of copies.
from harness import day, records_file, run

CHARITIES = 200
VOLUNTEERS = 20_000
COPIES = 20_000
VETERAN_SESSIONS = 5_000


def write_records(path, *more):
    with records_file(path) as add:
        def session(id, volunteer, supervisor, kind, on):
            add("session", id=id, volunteer=volunteer, supervisor=supervisor, charity="c0",
                role="driver", kind=kind, on=day(on))

        for c in range(CHARITIES):
            add("charity", name=f"c{c}")
            add("role", charity=f"c{c}", name="driver", on=day(0), observations=1,
                supervised_sessions=4, checks=[{"kind": "background", "needed_for": "observing"}],
                sessions_from=[{"charity": "c0", "role": "driver"}], max_days_away=90)

        # Each volunteer is trained by the one before.
        for v in range(VOLUNTEERS):
            add("volunteer", name=f"v{v}")
            add("check", id=f"b{v}", volunteer=f"v{v}", issuer="c0", kind="background",
                source="agency", outcome="passed", on=day(0))
            if v > 0:
                session(f"o{v}", f"v{v}", f"v{v - 1}", "observation", 5 * v)
                for s in range(4):
                    session(f"s{v}.{s}", f"v{v}", f"v{v - 1}", "supervised", 5 * v + 1 + s)
        add("appointment", volunteer="v0", charity="c0", role="driver", on=day(0))

        # One of them goes on to many more sessions, with a holiday every year.
        for s in range(VETERAN_SESSIONS):
            session(f"extra{s}", "v1", "v0", "supervised", 10 + 3 * s)
        for year in range(1, 41):
            add("away", volunteer="v1", on=day(365 * year), until=day(365 * year + 14))

        for c in (1, 2):
            add("consent", volunteer="v0", issuer="c0", recipient=f"c{c}", subject="background",
                on=day(0))
        for n in range(COPIES):
            add("borrowing", id=f"k{n}", copy_of=f"k{n - 1}" if n else "b0",
                charity=f"c{1 + n % 2}", on=day(0))

        for record in more:
            add(**record)


def ask(*arguments):
    return run(*arguments, today=day(5 * VOLUNTEERS))


last = f"v{VOLUNTEERS - 1}"
write_records("records")
assert "driver at c0: may work independently" in ask("status", "records", last)
assert ask("status", "records", "v1").count("driver at c199: may not take part") == 1
assert "c0" not in ask("share", "records", last, "c1")
assert len(ask("trace", "records", f"k{COPIES - 1}").splitlines()) == COPIES + 1
assert ask("roster", "records", "c0", "--days", "366").count("independently\n") == VOLUNTEERS
assert ask("outlook", "records", "v1", "--days", "366").count("driver at") == 1

# If the first supervisor's check is revoked from the start, nobody's training was sound.
write_records("revoked", {"type": "revocation", "id": "b0", "on": day(0)})
assert "driver at c0: may observe" in ask("share", "revoked", last, "c0")

# A withdrawal that's entered last leaves every other copy without consent.
write_records("withdrawn", {"type": "consent_withdrawn", "volunteer": "v0", "issuer": "c0",
                            "recipient": "c1", "subject": "background", "on": day(0)})
assert ask("trace", "withdrawn", f"k{COPIES - 1}").count("without consent") == COPIES // 2

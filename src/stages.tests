import ./fixtures {
  accepts, ann_applying, appointed, away, background, consents, day, driver, needs_background,
  passed, reference, register_of, session,
}
import ./records { AppointmentEnded, Record, Role }

// Ann's steps on day 50, for a role that needs a background check to observe, one observation, two
// supervised sessions, and two references to work alone.
fn steps(observations: Size, supervised_sessions: Size, entries: [Record]) -> List<Step> {
  references = Need { kind: :reference, needed_for: :independent, count: 2 }
  role = Role { ..driver("shelter"), checks: [needs_background(), references], max_days_away: 9 }
  filled = register_of([Record.role(role)] + entries)
  sound = at_shelter(:observation, observations) + at_shelter(:supervised, supervised_sessions)
  missing_steps(ann_applying(filled, 50), sound)
}

// Ann's sessions on days in a row from day 30, which all count.
fn at_shelter(kind: SessionKind, count: Size) -> List<Session> {
  List.filled_by(count, at => Session {
    ..session(kind, "{kind} {at}", 30 + at, "ann", "bob"),
    charity: "shelter",
  })
}

fn checked_and(more: List<Record>) -> List<Record> {
  entries: List<Record> = [
    passed("S1", "shelter", 30),
    reference("S2", "shelter", "Dr Rao"),
    reference("S3", "shelter", "Mo"),
  ]
  entries + more
}

test "a newcomer is told every step" {
  expect steps(0, 0, []) == [
    Step { needed_for: :observing, task: :get_checks(:background, 1) },
    Step { needed_for: :independent, task: :get_checks(:reference, 2) },
    Step { needed_for: :supervised, task: :attend_sessions(:observation, 1) },
    Step { needed_for: :independent, task: :attend_sessions(:supervised, 2) },
  ]
}

test "each stage needs all that the earlier ones do" {
  expect stage_reached(steps(9, 9, [])) is none
  expect stage_reached(steps(0, 9, checked_and([]))) == :observing
  expect stage_reached(steps(1, 1, checked_and([]))) == :supervised
  expect stage_reached(steps(1, 2, [passed("S1", "shelter", 0)])) == :supervised
  expect stage_reached(steps(1, 2, checked_and([]))) == :independent
}

test "one referee who wrote to two charities counts once" {
  entries: List<Record> = [
    passed("S1", "shelter", 0),
    reference("S2", "shelter", "Dr Rao"),
    reference("P1", "pantry", "dr rao"),
    accepts("shelter", "pantry", 0, :reference),
    consents("pantry", "shelter", 0, :reference),
  ]
  expect steps(1, 2, entries)
    == [Step { needed_for: :independent, task: :get_checks(:reference, 1) }]
  expect steps(1, 2, entries + [reference("P2", "pantry", "Mo")]).is_empty()
}

test "someone who is away may do nothing" {
  expect steps(1, 2, checked_and([away(50, 50)]))
    == [Step { needed_for: :observing, task: :come_back }]
}

test "an appointment stands in for sessions, but not for checks" {
  expect stage_reached(steps(0, 0, checked_and([appointed("ann", "shelter", 50)]))) == :independent
  expect stage_reached(steps(0, 0, [appointed("ann", "shelter", 0)])) is none
}

test "an appointment ends, or lapses after a long absence" {
  ended = AppointmentEnded { volunteer: "ann", charity: "shelter", role: "driver", on: day(50) }
  event = each(Record.appointment_ended(ended), away(1, 10))
  expect stage_reached(steps(0, 0, checked_and([appointed("ann", "shelter", 0), event])))
    == :observing
  expect steps(0, 0, [:appointment_ended(ended)]) fails :nothing_to_end
  expect steps(0, 0, [appointed("ann", "pantry", 0)]) fails :unknown_role("pantry", "driver")
}

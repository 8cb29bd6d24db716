import ./causes { Cause }
import ./entries { window_from }
import ./fixtures {
  appointed, away, background, day, driver, failed, needs_background, observed, passed, register_of,
  revoked, worked,
}
import ./known { known_today }
import ./records { Appointment, Check, Need, Record, Role }

// Returns Ann's entry as a driver at the pantry, from day 10 through day 100.
fn entry_with(role: Role, more: List<Record>) -> Entry {
  first: List<Record> = [
    :role(role),
    passed("B1", "pantry", 0, "bob"),
    appointed("bob", "pantry", 0),
  ]
  reviewed = Review.of(register_of(first + more))
  known = known_today(reviewed, reviewed.register.volunteer("ann"), day(10))
  forecast(known, reviewed.register.charity("pantry"), "driver", window_from(day(10), 90))
}

fn Cause.label(self) -> Text {
  match self {
    :role_changes => "role"
    :appointment_stops => "appointment"
    :check_stops(found, _) => "{found.checked.id} {found.verdict}"
    :session_stops(found) => "{found.session.id} {found.verdict}"
  }
}

fn Entry.summary(self) -> List<(Date, Stage?, Text)> {
  @changes.map(change => (change.on, change.stage, change.causes.map(it => it.label()).join(", ")))
}

test "a change is given on the window's last day, and not beyond it" {
  expect entry_with(driver("pantry"), [passed("P1", "pantry", 0), revoked("P1", 100)]).summary()
    == [(day(100), none, "P1 revoked")]
  expect entry_with(driver("pantry"), [passed("P1", "pantry", 0), revoked("P1", 101)]).changes == []
}

test "today's session counts from tomorrow, and later checks and sessions never do" {
  entry = entry_with(driver("pantry"), [
    passed("P1", "pantry", 0),
    observed("a", 10),
    worked("b", 11),
    failed("P2", "pantry", 11),
  ])
  expect entry.stage == :observing
  expect entry.summary() == [(day(11), :supervised, "")]
}

test "a lapse that leaves the steps alone is no change, and no cause of a later one" {
  entry = entry_with(driver("pantry"), [
    passed("P1", "pantry", 0),
    passed("P2", "pantry", 1),
    revoked("P1", 20),
    revoked("P2", 30),
  ])
  expect entry.summary() == [(day(30), none, "P2 revoked")]
}

test "a version that only reorders the steps is no change" {
  reference = Need { kind: :reference, needed_for: :observing }
  role = Role { ..driver("pantry"), checks: [needs_background(), reference] }
  reordered = Role { ..role, on: day(20), checks: [reference, needs_background()] }
  expect entry_with(role, [:role(reordered)]).changes == []
}

test "a new version is the only cause on its day, even if it asks for the same" {
  again = Role { ..driver("pantry"), on: day(20) }
  entry = entry_with(driver("pantry"), [passed("P1", "pantry", 0), revoked("P1", 20), :role(again)])
  expect entry.summary() == [(day(20), none, "role")]
}

test "the appointment comes first, then checks, then the sessions that counted, by date" {
  entry = entry_with(Role { ..driver("pantry"), max_days_away: 5 }, [
    passed("P1", "pantry", 0),
    appointed("ann", "pantry", 0),
    worked("late", 4),
    worked("repeat", 4),
    worked("unsound", 3, supervisor: "cy"),
    observed("early", 2),
    away(20, 30),
  ])
  expect entry.summary() == [
    (day(20), none, ""),
    (day(25), none, "appointment, P1 lapsed_away, early lapsed_away, late lapsed_away"),
    (day(31), none, ""),
  ]
}

test "an appointment is followed from its first day through its last" {
  term = Appointment {
    volunteer: "ann",
    charity: "pantry",
    role: "driver",
    on: day(20),
    until: day(29),
  }

  expect entry_with(driver("pantry"), [passed("P1", "pantry", 0), :appointment(term)]).summary()
    == [(day(20), :independent, ""), (day(30), :observing, "appointment")]
}

test "limits that outlast the calendar never run out" {
  huge = Int.max_value()
  role = Role {
    ..driver("pantry"),
    checks: [Need { ..needs_background(), valid_months: huge }],
    sessions_valid_months: huge,
    max_days_away: huge,
  }

  lasting = Check {
    ..background("P1", "pantry", 0),
    until: Date { year: 9999, month: 12, day: 31 },
  }

  expect entry_with(role, [:check_result(lasting), observed("a", 1), away(20, 30)]).summary()
    == [(day(20), none, ""), (day(31), :supervised, "")]
}

test "an absence is measured from its first period, or from a record that's dated during it" {
  entry = entry_with(Role { ..driver("pantry"), max_days_away: 8 }, [
    passed("P1", "pantry", 0),
    appointed("ann", "pantry", 7),
    away(5, 11),
    away(12, 30),
  ])
  expect entry.summary()
    == [(day(13), none, "P1 lapsed_away"), (day(16), none, "appointment"), (day(31), none, "")]
}

test "a session that has lapsed counts again under a later version that allows it" {
  lenient = Role { ..driver("pantry"), on: day(each(11, 100)), checks: [] }
  first = Role { ..lenient, on: day(-400) }
  strict = each(
    Role { ..first, on: day(0), sessions_valid_months: 6 },
    Role { ..first, on: day(0), max_days_away: 5 },
  )

  entry = entry_with(first, [
    :role(strict),
    :role(lenient),
    appointed("bob", "pantry", -400),
    observed("a", -300),
    away(-200, -100),
  ])
  expect entry.stage == :observing
  expect entry.summary() == [(lenient.on, :supervised, "role")]
}

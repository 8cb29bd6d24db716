import ./fixtures {
  accepts, appointed, consents, day, demo, driver, failed, observed, passed, register_of, revoked,
  withdraws, worked,
}
import ./histories { Day, charities, last_day, people, random_history }
import ./json_lines { read_register }
import ./model { Model }
import ./records { Record, Role }
import ./report

// Ann has been checked at the pantry and has observed there. She also worked under Cy, who isn't
// cleared. The shelter accepts the pantry's checks and sessions.
fn review_with(more: List<Record>) -> Review {
  entries: List<Record> = [
    :role(driver("pantry")),
    :role(Role {
      ..driver("shelter"),
      sessions_from: [RoleId { charity: "pantry", role: "driver" }],
    }),
    :role(Role { ..driver("clinic"), on: day(100) }),
    accepts("shelter", "pantry", 0),
    passed("P1", "pantry", 0),
    passed("P2", "pantry", 0, "bob"),
    appointed("bob", "pantry", 0),
    observed("a", 1),
    worked("b", 2, supervisor: "cy"),
  ]
  Review.of(register_of(entries + more))
}

fn sharing_and(more: List<Record>) -> Review {
  entries: List<Record> = [
    consents("pantry", "shelter", 3),
    consents("pantry", "shelter", 3, :sessions),
  ]
  review_with(entries + more)
}

test "a volunteer sees each role that has begun, and what consent would bring" {
  [pantry, shelter] =
    for_volunteer(review_with([]), "ann", day(9)) else panic("two roles have begun")
  expect (pantry.role.charity, pantry.stage) == ("pantry", :supervised)
  expect shelter.stage is none
  expect shelter.checks.map(finding => finding.verdict) == [:no_consent]
  expect shelter.sessions.map(finding => finding.verdict) == [:no_consent, :supervisor_not_cleared]
}

test "a charity sees what's shared, but not a partner's unsound sessions" {
  shelter = for_charity(sharing_and([]), "shelter", "ann", day(9))[0]
  expect shelter.stage == :supervised
  expect shelter.checks.map(finding => finding.checked.id) == ["P1"]
  expect shelter.sessions.map(finding => finding.session.id) == ["a"]
  expect for_charity(sharing_and([]), "pantry", "ann", day(9))[0].sessions.size == 2
}

test "once consent is withdrawn, a volunteer looks like a newcomer" {
  reviewed =
    sharing_and([withdraws("pantry", "shelter", 9), withdraws("pantry", "shelter", 9, :sessions)])
  expect for_charity(reviewed, "shelter", "ann", day(9))
    == for_charity(reviewed, "shelter", "cy", day(9))
}

test "a failure that isn't shared leaves no mark" {
  expect for_charity(sharing_and([failed("C1", "clinic", 5)]), "shelter", "ann", day(9))
    == for_charity(sharing_and([]), "shelter", "ann", day(9))
}

test "a session stays judged as on its own day, after consent for its check is withdrawn" {
  at_shelter = Session {
    id: "c",
    volunteer: "ann",
    supervisor: "bob",
    charity: "shelter",
    role: "driver",
    kind: :observation,
    on: day(4),
  }

  more: List<Record> = [
    consents("pantry", "shelter", 3),
    passed("S1", "shelter", 0, "bob"),
    appointed("bob", "shelter", 0),
    :session(at_shelter),
    withdraws("pantry", "shelter", 5),
  ]
  for (revoked_on, verdict) in [(4, Verdict.not_ready), (5, :counts)] {
    shelter =
      for_charity(review_with(more + [revoked("P1", revoked_on)]), "shelter", "ann", day(9))[0]
    expect shelter.checks.is_empty()
    expect shelter.sessions == [SessionFinding { session: shown(at_shelter, "bob"), verdict }]
  }
}

test "records from the future aren't shown" {
  pantry = for_volunteer(review_with([passed("P3", "pantry", 2)]), "ann", day(1))[0]
  expect pantry.checks.map(finding => finding.checked.id) == ["P1"]
  expect pantry.sessions.map(finding => finding.verdict) == [:not_yet]
}

test "a name that isn't on record is refused" {
  expect for_volunteer(review_with([]), "dee", day(0)) fails :unknown_volunteer("dee")
  expect for_charity(review_with([]), "zoo", "ann", day(0)) fails :unknown_charity("zoo")
}

fn demo_review() -> Review { Review.of(read_register(demo.utf8_lossy())) }

const june = Date { year: 2026, month: 6, day: 1 }

test "a charity isn't told who supervised a partner's sessions" {
  answer = for_charity(demo_review(), "shelter", "ann", june)
  expect answer[0].sessions.map(found => (found.session.id, found.verdict))
    == [("1", :counts), ("2", :counts), ("4", :counts)]
  expect not "{answer}".contains("bob")
}

test "a charity is told who supervised its own sessions, and the volunteer is told them all" {
  own = for_charity(demo_review(), "pantry", "ann", june)
  expect "{own}".contains("bob")
  for standing in own + for_volunteer(demo_review(), "ann", june) {
    expect standing.sessions.map(found => found.session.id) == ["1", "2", "3", "4"]
    expect standing.sessions.all(found => found.session.supervisor == "bob")
  }
}

// The rest compare standings with the model, on random histories.

fn counted_under(found: SessionFinding) -> Name? {
  match found.verdict {
    :counts => found.session.id
    :counts_as_one_with(id) => id
    else => none
  }
}

test "every standing agrees with the model" (seed: u32, days_before_end: Day) {
  set_time_limit(120s)
  entries = random_history(seed)
  today = day(last_day - days_before_end)
  reviewed = Review.of(register_of(entries))
  plain = Model.new(entries, day(0), today)
  for person in people {
    standings = for_volunteer(reviewed, person, today)
    expect standings.map(it => it.role).sorted_by(id => (id.charity, id.role)) == plain.roles(today)
    for it in standings {
      role = plain.role(it.role, today) else panic("the model lists this role")
      expect it.stage == plain.stage(person, it.role, today)
      expect it.missing == plain.missing(person, role, today)
      expect it.shortcuts == plain.shortcuts(person, role, today)
      expect it.checks.map(found => (found.need, found.checked, found.verdict is :counts))
        == plain.check_findings(person, role, today)
      expect it.sessions.map(found => (found.session, counted_under(found)))
        == plain.session_findings(person, role, today)
      for found in it.sessions {
        session = reviewed.register.sessions[found.session.id]
        if found.verdict is :supervisor_not_cleared { expect not plain.who_was_cleared(session).0 }
        if found.verdict is :not_ready { expect plain.who_was_cleared(session) == (true, false) }
      }
    }
  }
}

fn as_told_to(here: Name, found: SessionFinding) -> SessionFinding {
  if found.session.charity == here { return found }
  SessionFinding { ..found, session: ShownSession { ..found.session, supervisor: none } }
}

test "a charity is told exactly what's shared with it, and the same stage" (
  seed: u32,
  days_before_end: Day,
) {
  set_time_limit(120s)
  entries = random_history(seed)
  today = day(last_day - days_before_end)
  reviewed = Review.of(register_of(entries))
  plain = Model.new(entries, day(0), today)
  for person in people {
    standings = for_volunteer(reviewed, person, today)
    for here in charities {
      expected = standings.filter(full => full.role.charity == here).map(full => Standing {
        ..full,
        shortcuts: [],
        checks: full.checks.filter(found => plain.shows_check(found.checked, here, today)),
        sessions: full.sessions
          .filter(
            found => plain.shows_session(reviewed.register.sessions[found.session.id], here, today)
          )
          .map(found => as_told_to(here, found)),
      })

      expect for_charity(reviewed, here, person, today) == expected
    }
  }
}

test "nothing is listed twice, and no two lines about a role's checks differ only in their verdict" (
  seed: u32,
  days_before_end: Day,
) {
  set_time_limit(120s)
  today = day(last_day - days_before_end)
  for it in for_volunteer(Review.of(register_of(random_history(seed))), "ann", today) {
    expect Set.of(it.missing).size == it.missing.size
    expect Set.of(it.sessions.map(found => found.session.id)).size == it.sessions.size
    text = report.standings_text("ann", today, [it])
    labels =
      text.lines().filter(line => line.contains("), 2026-")).map(line => line.cut_last(':').0)
    expect (labels.size, Set.of(labels).size) == (it.checks.size, it.checks.size)
  }
}

test "the histories reach every stage and every verdict" {
  var stages = Set<Stage?>(), verdicts = Set<Text>()
  for seed in 0..40 {
    reviewed = Review.of(register_of(random_history(u32(seed))))
    for it in for_volunteer(reviewed, "ann", day(45)) {
      stages.add(it.stage)
      given = it.checks.map(found => found.verdict) + it.sessions.map(found => found.verdict)
      for verdict in given { verdicts.add("{verdict}".cut('(').0) }
    }
  }

  expect stages.size == 4
  expect verdicts.size == 12
}

test "the histories have sessions that would be judged wrongly if roles were mixed up" {
  set_time_limit(120s)
  var wrong_supervisors = 0, carried = 0, kept_apart = 0
  for seed in 0..20 {
    reviewed = Review.of(register_of(random_history(u32(seed))))
    for it in for_volunteer(reviewed, "ann", day(45)) {
      for found in it.sessions {
        Session { charity, role, supervisor, on, .. } = reviewed.register.sessions[found.session.id]
        if charity != it.role.charity or role == it.role.role { continue }
        if found.verdict is :counts { carried += 1 }
        if found.verdict is :not_accepted { kept_apart += 1 }
        if found.verdict is :supervisor_not_cleared
            and for_charity(reviewed, charity, supervisor, on)
              .any(other => other.stage == :independent) {
          wrong_supervisors += 1
        }
      }
    }
  }

  expect wrong_supervisors >= 10
  expect carried >= 10
  expect kept_apart >= 10
}

import random
import sim
import tasks
import ./fixtures {
  appointed, away, consents, day, driver, observed, passed, register_of, revoked, worked, withdraws,
}
import ./histories { Day, last_day, people, random_history }
import ./records { Record, Role, RoleId }
import ./standing { for_volunteer }

// Everyone has the pantry's check, and Bob has been appointed there. The shelter has checked Ann,
// and accepts the sessions of the pantry's drivers for 12 months.
fn review_with(more: List<Record>) -> Review {
  carried = Role {
    ..driver("shelter"),
    sessions_from: [RoleId { charity: "pantry", role: "driver" }],
    sessions_valid_months: 12,
    max_days_away: 30,
  }

  entries: List<Record> = [
    :role(driver("pantry")),
    :role(carried),
    passed("P1", "pantry", 0),
    passed("P2", "pantry", 0, "bob"),
    passed("P3", "pantry", 0, "cy"),
    passed("S1", "shelter", 0),
    appointed("bob", "pantry", 0),
  ]
  Review.of(register_of(entries + more))
}

fn trained_and(more: List<Record>) -> Review {
  sessions: List<Record> = [worked("c", 3), observed("a", 1), worked("b", 2)]
  review_with(sessions + more)
}

fn Review.stage(
  self,
  charity: Name,
  on: Int,
  person: Name = "ann",
  role: Name = "driver",
) -> Stage? {
  applying = @register.application(person, RoleId { charity, role }, day(on))
  stage_reached(missing_steps(applying, @sound_sessions(person)))
}

fn Review.verdict(self, id: Name, charity: Name, on: Int) -> Verdict {
  session = @register.sessions[id]
  @judge_session(
    @register.application(session.volunteer, RoleId { charity, role: "driver" }, day(on)),
    session,
  )
}

test "a volunteer moves up on the day after each stage's last session" {
  trained = trained_and([])
  expect trained.stage("pantry", 1) == :observing
  expect trained.stage("pantry", each(2, 3)) == :supervised
  expect trained.stage("pantry", 4) == :independent
}

test "a session counts only if its supervisor was cleared that day" {
  trained = trained_and([each(revoked("P2", 3), away(3, 3, "bob"))])
  expect trained.verdict("b", "pantry", 9) == :counts
  expect trained.verdict("c", "pantry", 9) == :supervisor_not_cleared
  expect trained.stage("pantry", 9) == :supervised
}

test "being cleared later, or for another role, isn't enough" {
  reviewed = review_with([
    observed("a", 1, supervisor: "cy"),
    appointed("cy", "pantry", 2),
    passed("S2", "shelter", 0, "cy"),
    appointed("cy", "shelter", 0),
  ])
  expect reviewed.verdict("a", "pantry", 9) == :supervisor_not_cleared
}

test "a session is judged by the role's requirements on its day" {
  stricter = Role {
    ..driver("pantry"),
    on: day(3),
    checks: [records.Need { kind: :reference, needed_for: :independent }],
  }

  trained = trained_and([:role(stricter)])
  expect trained.verdict("b", "pantry", 9) == :counts
  expect trained.verdict("c", "pantry", 9) == :supervisor_not_cleared
}

test "supervised work doesn't count before the observing is done" {
  expect review_with([observed("a", 1), worked("b", 1)]).verdict("b", "pantry", 9) == :not_ready
}

test "a late revocation reaches those whom the supervisor's trainee trained" {
  by_ann = observed("d", 4, volunteer: "cy", supervisor: "ann")
  expect trained_and([by_ann]).stage("pantry", 9, "cy") == :supervised
  expect trained_and([by_ann, revoked("P2", 3)]).stage("pantry", 9, "cy") == :observing
}

test "two people can't qualify each other" {
  quick = Role { ..driver("pantry"), on: day(1), observations: 0, supervised_sessions: 1 }
  reviewed = review_with([
    :role(quick),
    worked("a", 1, volunteer: "ann", supervisor: "cy"),
    worked("b", 1, volunteer: "cy", supervisor: "ann"),
  ])
  expect reviewed.stage("pantry", 9, each("ann", "cy")) == :supervised
}

test "sessions carry over to a partner only with current consent" {
  trained = trained_and([
    consents("pantry", "shelter", 5, :sessions),
    withdraws("pantry", "shelter", 9, :sessions),
  ])
  expect trained.stage("shelter", each(5, 8)) == :independent
  expect trained.stage("shelter", each(4, 9)) == :observing
  expect trained.verdict("b", "shelter", 9) == :no_consent
}

test "a partner doesn't pass on the sessions that it accepted" {
  second_hand = Role {
    ..driver("clinic"),
    sessions_from: [RoleId { charity: "shelter", role: "driver" }],
  }

  trained = trained_and([
    :role(second_hand),
    passed("C1", "clinic", 0),
    consents("pantry", "shelter", 0, :sessions),
    consents("pantry", "clinic", 0, :sessions),
    consents("shelter", "clinic", 0, :sessions),
  ])
  expect trained.stage("shelter", 9) == :independent
  expect trained.stage("clinic", 9) == :observing
  expect trained.verdict("b", "clinic", 9) == :not_accepted
}

test "sessions carry over within a charity if the role says so" {
  cook = Role { ..driver("pantry"), name: "cook" }
  porter = Role {
    ..cook,
    name: "porter",
    sessions_from: [RoleId { charity: "pantry", role: "driver" }],
  }

  trained = trained_and([:role(cook), :role(porter)])
  expect trained.stage("pantry", 9, role: "cook") == :observing
  expect trained.stage("pantry", 9, role: "porter") == :independent
}

test "sessions lapse with age, or after a long absence" {
  consent = consents("pantry", "shelter", 0, :sessions)
  expect trained_and([consent]).verdict("b", "shelter", 366) == :counts
  expect trained_and([consent]).verdict("b", "shelter", 367) == :expired
  expect trained_and([consent, away(10, 40)]).verdict("b", "shelter", 50) == :lapsed_away
}

test "a repeat counts as one with the first only where both would count" {
  trained = trained_and([worked("a2", 2), consents("pantry", "shelter", 5, :sessions)])
  expect trained.verdict("b", each("pantry", "shelter"), 9) == :counts
  expect trained.verdict("a2", each("pantry", "shelter"), 9) == :counts_as_one_with("b")
  expect trained.verdict("a2", "pantry", 2) == :not_yet
  expect trained.verdict("a2", "shelter", 4) == :no_consent
  expect trained.verdict("a2", "shelter", 367) == :expired
}

test "a session that makes no sense is refused" {
  expect trained_and([worked("b", 5)]) fails :duplicate("b")
  expect trained_and([worked("d", -1)]) fails :unknown_role("pantry", "driver")
  expect trained_and([worked("d", 5, supervisor: "dee")]) fails :unknown_volunteer("dee")
  expect trained_and([worked("d", 5, volunteer: "dee")]) fails :unknown_volunteer("dee")
}

test "a session that wasn't reviewed is never taken for a sound one" {
  trained = trained_and([])
  applying =
    trained.register.application("ann", RoleId { charity: "pantry", role: "driver" }, day(9))
  stray = Session { ..trained.register.sessions["b"], id: each("b", "d"), supervisor: "cy" }
  sim.allow_panics(1)
  expect tasks.isolated(() => trained.judge_session(applying, stray)) fails tasks.StopReport { .. }
}

// Enters some of the sessions again under new ids, either just before the original or at the end.
fn with_repeats(entries: [Record], seed: u32) -> List<Record> {
  var rng = random.new(seed), repeated = List<Record>(), late = List<Record>()
  for entry in entries {
    if entry is :session(it) {
      if rng.chance(0.4) {
        repeated.push(:session(Session { ..it, id: "early {it.id}" }))
      }

      if rng.chance(0.4) { late.push(:session(Session { ..it, id: "late {it.id}" })) }
    }

    repeated.push(entry)
  }

  repeated + late
}

test "entering sessions again under other ids changes nobody's stage or steps" (
  seed: u32,
  days_before_end: Day,
) {
  set_time_limit(120s)
  entries = random_history(seed)
  today = day(last_day - days_before_end)
  once = Review.of(register_of(entries))
  again = Review.of(register_of(with_repeats(entries, seed)))
  for person in people {
    expect for_volunteer(again, person, today).map(it => (it.role, it.stage, it.missing))
      == for_volunteer(once, person, today).map(it => (it.role, it.stage, it.missing))
  }
}

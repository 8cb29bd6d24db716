import ./fixtures {
  accepts, ann_applying, away, background, borrows, consents, day, driver, failed, needs_background,
  passed, register_of, revoked, stops_accepting, withdraws,
}
import ./records { Record }

// Judges Ann's first check for the shelter, which takes one for 12 months and allows 30 days away.
fn verdict(on: Int, entries: [Record]) -> Verdict {
  need = Need { ..needs_background(), valid_months: 12 }
  role = Role { ..driver("shelter"), checks: [need], max_days_away: 30 }
  filled = register_of([Record.role(role)] + entries)
  applying = ann_applying(filled, on)
  applying.judge_check(applying.volunteer.checks[0], need)
}

// The pantry's check of day 10, which the shelter may use, and then these records.
fn shared_and(more: List<Record>) -> List<Record> {
  entries: List<Record> = [
    passed("P1", "pantry", 10),
    accepts("shelter", "pantry", 0),
    consents("pantry", "shelter", 0),
  ]
  entries + more
}

test "a charity's own check counts from its date" {
  expect verdict(9, [passed("S1", "shelter", 10)]) == :not_yet
  expect verdict(10, [passed("S1", "shelter", 10)]) == :counts
}

test "a partner's check needs both acceptance and consent, on that day" {
  expect verdict(20, shared_and([])) == :counts
  expect verdict(20, [passed("P1", "pantry", 10), accepts("shelter", "pantry", 0)]) == :no_consent
  expect verdict(19, shared_and([withdraws("pantry", "shelter", 20)])) == :counts
  expect verdict(20, shared_and([withdraws("pantry", "shelter", 20)])) == :no_consent
  expect verdict(20, shared_and([stops_accepting("shelter", "pantry", 20)])) == :not_accepted
}

test "a copy on file doesn't outlast the consent" {
  more: List<Record> = [borrows("S1", "shelter", "P1", 11), withdraws("pantry", "shelter", 20)]
  expect verdict(20, shared_and(more)) == :no_consent
}

test "accepting a partner doesn't accept what it borrowed" {
  entries: List<Record> = [
    passed("C1", "clinic", 10),
    accepts("pantry", "clinic", 0),
    consents("clinic", "pantry", 0),
    borrows("P1", "pantry", "C1", 11),
    accepts("shelter", "pantry", 0),
    consents("pantry", "shelter", 0),
    consents("clinic", "shelter", 0),
    borrows("S1", "shelter", "P1", 12),
  ]
  expect verdict(20, entries) == :not_accepted
}

test "a check expires by the role's limit or the issuer's" {
  expect verdict(374, shared_and([])) == :counts
  expect verdict(375, shared_and([])) == :expired
  short = Record.check_result(Check { ..background("S1", "shelter", 10), until: day(50) })
  expect verdict(50, [short]) == :counts
  expect verdict(51, [short]) == :expired
}

test "a check in the calendar's last year doesn't expire" {
  last = time.days_between(day(0), Date { year: 9999, month: 12, day: 31 })
  expect verdict(last, [passed("S1", "shelter", last - 1)]) == :counts
}

test "a long absence after a check makes it lapse" {
  expect verdict(99, shared_and([away(21, 50)])) == :counts
  expect verdict(99, shared_and([away(21, 51)])) == :lapsed_away
  expect verdict(99, shared_and([away(21, 40), away(41, 51)])) == :lapsed_away
  expect verdict(99, shared_and([away(-100, 40)])) == :counts
  expect verdict(15, shared_and([away(21, 90)])) == :counts
}

test "a check that failed or was revoked doesn't count" {
  expect verdict(20, [failed("S1", "shelter", 10)]) == :failed
  expect verdict(19, shared_and([revoked("P1", 20)])) == :counts
  expect verdict(20, shared_and([revoked("P1", 20)])) == :revoked
}

test "a failure overrules passes up to its own day, until it's revoked" {
  expect verdict(20, shared_and([failed("P2", "pantry", each(10, 20))])) == :overruled
  expect verdict(20, shared_and([failed("P2", "pantry", each(9, 21))])) == :counts
  expect verdict(20, shared_and([failed("P2", "pantry", 15), revoked("P2", 16)])) == :counts
}

test "a failure elsewhere has an effect only if it's shared" {
  expect verdict(20, shared_and([failed("C1", "clinic", 15)])) == :counts
  expect verdict(20, shared_and([failed("C1", "clinic", 15), consents("clinic", "shelter", 0)]))
    == :overruled
}

test "a partner's failure stops barring once consent is withdrawn, but a charity's own doesn't" {
  entries: List<Record> = [
    passed("S1", "shelter", 10),
    failed("P1", "pantry", 15),
    consents("pantry", "shelter", 0),
    withdraws("pantry", "shelter", 20),
  ]
  expect verdict(19, entries) == :overruled
  expect verdict(20, entries) == :counts
  expect verdict(20, entries + [failed("S2", "shelter", 16)]) == :overruled
}

test "only a charity itself can clear someone that it failed" {
  expect verdict(20, shared_and([failed("S1", "shelter", 5)])) == :overruled
  expect verdict(20, [passed("S2", "shelter", 10), failed("S1", "shelter", 5)]) == :counts
}

import random { Rng }
import ./fixtures {
  accepts, appointed, away, background, borrows, consents, day, driver, passed, register_of,
  revoked, stops_accepting, withdraws,
}
import ./histories { random_attempts, random_history }
import ./model { Model }
import ./records { Member, Returned }
import ./report

test "consent is for one issuer, one recipient and one subject, until it's withdrawn" {
  filled = register_of([consents("pantry", "shelter", 1), withdraws("pantry", "shelter", 5)])
  ann = filled.volunteer("ann")
  expect ann.lets_see("shelter", "pantry", :background, day(each(1, 4)))
  expect not ann.lets_see("shelter", "pantry", :background, day(each(0, 5)))
  expect not ann.lets_see("shelter", "pantry", :reference, day(2))
  expect not ann.lets_see("pantry", "shelter", :background, day(2))
  expect not ann.lets_see("clinic", "pantry", :background, day(2))
  expect not filled.volunteer("bob").lets_see("shelter", "pantry", :background, day(2))
}

test "acceptance is one way, doesn't chain and can end" {
  filled = register_of([
    accepts("shelter", "pantry", 0),
    accepts("clinic", "shelter", 0),
    stops_accepting("clinic", "shelter", 5),
  ])
  clinic = filled.charity("clinic")
  expect clinic.accepts(each("clinic", "shelter"), :background, day(4))
  expect not clinic.accepts("shelter", :background, day(5))
  expect not clinic.accepts("shelter", :reference, day(4))
  expect not clinic.accepts("pantry", :background, day(4))
  expect not filled.charity("pantry").accepts("shelter", :background, day(4))
}

test "the earliest revocation stands" {
  filled =
    register_of([passed("P1", "pantry", 0), revoked("P1", 9), revoked("P1", 5), revoked("P1", 7)])
  expect not filled.volunteer("ann").is_revoked("P1", day(4))
  expect filled.volunteer("ann").is_revoked("P1", day(5))
}

test "a record that makes no sense is refused" {
  var filled = register_of([passed("P1", "pantry", 3)])
  expect filled.add(:charity(Member { name: "pantry" })) fails :duplicate("pantry")
  expect filled.add(:volunteer(Member { name: "ann" })) fails :duplicate("ann")
  expect filled.add(passed("P1", "shelter", 4)) fails :duplicate("P1")
  expect filled.add(passed("P2", "pantri", 4)) fails :unknown_charity("pantri")
  expect filled.add(passed("P2", "pantry", 4, "anne")) fails :unknown_volunteer("anne")
  expect filled.add(accepts("pantry", "pantry", 0)) fails :own_partner("pantry")
  expect filled.add(withdraws("pantry", "shelter", 0)) fails :nothing_to_end
  expect filled.add(stops_accepting("shelter", "pantry", 0)) fails :nothing_to_end
  expect filled.add(revoked("P2", 4)) fails :unknown_check("P2")
  expect filled.add(revoked("P1", 2)) fails :before_check("P1")
  expect filled == register_of([passed("P1", "pantry", 3)])
}

test "an ending that's dated before what it ends is refused, and not filed to no effect" {
  var filled = register_of([
    :role(driver("shelter")),
    consents("pantry", "shelter", 5),
    accepts("shelter", "pantry", 5),
    appointed("ann", "shelter", 5),
  ])
  on = each(4, 5)
  unappointed = AppointmentEnded {
    volunteer: "ann",
    charity: "shelter",
    role: "driver",
    on: day(on),
  }

  ending = each(
    withdraws("pantry", "shelter", on),
    stops_accepting("shelter", "pantry", on),
    Record.appointment_ended(unappointed),
  )
  if on == 4 { expect filled.add(ending) fails :nothing_to_end } else { filled.add(ending) }
}

fn with_shelter_copy() -> Register {
  register_of([
    passed("P1", "pantry", 0),
    consents("pantry", "shelter", 0),
    borrows("S1", "shelter", "P1", 2),
  ])
}

test "a copy of a copy leads back to the issuer" {
  var filled = with_shelter_copy()
  filled.add(consents("pantry", "clinic", 0))
  filled.add(borrows("C1", "clinic", "S1", 3))
  expect filled.trail(each("P1", "S1", "C1")).original == background("P1", "pantry", 0)
  expect filled.trail("C1").copies.map(link => link.borrowing.id) == ["S1", "C1"]
  expect filled.trail("P1").copies.is_empty()
  expect filled.trail("X") fails :unknown_check("X")
}

test "consent to share the borrower's checks doesn't cover what it borrowed" {
  var filled = with_shelter_copy()
  filled.add(consents("shelter", "clinic", 0))
  expect filled.add(borrows("C1", "clinic", "S1", 3)) fails :no_consent("pantry", "clinic")
}

test "nothing is borrowed once consent is withdrawn" {
  var filled = with_shelter_copy()
  filled.add(withdraws("pantry", "shelter", 4))
  expect filled.add(borrows("S2", "shelter", "P1", 4)) fails :no_consent("pantry", "shelter")
}

test "a copy's mark follows the decisions that are entered after it" {
  var filled = with_shelter_copy()
  filled.add(withdraws("pantry", "shelter", 3))
  expect not filled.trail("S1").copies[0].lacked_consent
  filled.add(withdraws("pantry", "shelter", 1))
  expect filled.trail("S1").copies[0].lacked_consent
  filled.add(consents("pantry", "shelter", 2))
  expect not filled.trail("S1").copies[0].lacked_consent
  filled.add(withdraws("pantry", "shelter", 2))
  expect filled.trail("S1").copies[0].lacked_consent
}

test "a copy can't pose as an original" {
  var filled = with_shelter_copy()
  expect filled.add(revoked("S1", 4)) fails :only_a_copy("S1")
  expect filled.add(passed("S1", "shelter", 4)) fails :duplicate("S1")
  expect filled.add(borrows("P1", "shelter", "P1", 4)) fails :duplicate("P1")
  expect filled.add(borrows("S2", "shelter", "S2", 4)) fails :unknown_check("S2")
  expect filled.add(borrows("S2", "shelter", "S1", 4)) fails :own_partner("shelter")
  expect filled.add(borrows("C1", "clinic", "S1", 1)) fails :before_check("S1")
  expect filled == with_shelter_copy()
}

test "a return cuts a period away short" {
  var filled = register_of([away(1, 9)])
  filled.add(:returned(Returned { volunteer: "ann", on: day(5) }))
  expect filled.volunteer("ann").absences.longest(day(0), day(99)) == 4
  expect filled.add(:returned(Returned { volunteer: "bob", on: day(5) })) fails :nothing_to_end
}

test "a return that's later than the period's last day is refused, and not filed to no effect" {
  var filled = register_of([away(1, 9)])
  expect filled.add(:returned(Returned {
    volunteer: "ann",
    on: day(each(11, 150)),
  })) fails :nothing_to_end

  filled.add(:returned(Returned { volunteer: "ann", on: day(10) }))
}

test "the latest version of a role is in force" {
  later = Role { ..driver("pantry"), on: day(10), checks: [] }
  var filled = register_of([:role(later), :role(driver("pantry"))])
  expect filled.add(:role(later)) fails :duplicate("driver")
  pantry = filled.charity("pantry")
  expect pantry.role_on("driver", day(-1)) is none
  expect pantry.role_on("driver", day(9))?.on == day(0)
  expect pantry.role_on("driver", day(10))?.on == day(10)
}

// The rest compare the register with the model, on random histories.

test "the register takes exactly the records that the model does" (seed: u32) {
  set_time_limit(120s)
  var plain = Model.new([], day(0), day(0))
  for it in random_attempts(seed) {
    expect (it.entry, it.was_taken) == (it.entry, plain.add(it.entry))
  }
}

test "every id leads back to its issuer, as it does in the model" (seed: u32) {
  set_time_limit(120s)
  attempts = random_attempts(seed)
  entries = attempts.filter(it => it.was_taken).map(it => it.entry)
  filled = register_of(entries)
  plain = Model.new(entries, day(0), day(0))
  for it in attempts {
    id = match it.entry {
      :check_result(checked) => checked.id
      :borrowing(borrowing) => borrowing.id
      :session(session) => session.id
      else => continue
    }

    match plain.trail(id) {
      some(trail) => expect filled.trail(id) == trail
      none => expect filled.trail(id) fails :unknown_check(_)
    }
  }
}

// Returns withdrawals and short consents that are dated around the days of a history's copies. Each
// would be taken straight after that history, so they can be entered in any order.
fn late_decisions(edit rng: Rng, entries: [Record], plain: Model) -> List<Record> {
  var late = List<Record>()
  for entry in entries {
    :borrowing(link) = entry else continue
    Check { volunteer, issuer, kind, .. } =
      plain.trail(link.id)?.original else panic("it was taken")
    if issuer == link.charity or rng.chance(0.5) { continue }
    on = link.on.plus_days(rng.between(-2, 1)) else panic("the day is out of range")
    consent = Consent { volunteer, issuer, recipient: link.charity, subject: kind.subject, on }
    if rng.chance(0.5) {
      late.push(:consent(Consent { ..consent, until: on.plus_days(rng.below(4)) }))
    } else if plain.shows(volunteer, issuer, link.charity, kind.subject, on) {
      late.push(:consent_withdrawn(ConsentWithdrawn {
        volunteer,
        issuer,
        recipient: link.charity,
        subject: kind.subject,
        on,
      }))
    }
  }

  late
}

test "a copy is marked exactly if it lacked consent on its day, whenever that was entered" (
  seed: u32,
) {
  set_time_limit(120s)
  var rng = random.new(seed)
  entries = random_history(seed)
  var late = late_decisions(edit rng, entries, Model.new(entries, day(0), day(0)))
  plain = Model.new(entries + late, day(0), day(0))
  rng.shuffle(edit late)
  filled = register_of(entries + late)
  for entry in entries {
    :borrowing(link) = entry else continue
    original = plain.trail(link.id)?.original else panic("it was taken")
    expect filled.trail(link.id) == plain.trail(link.id)
    line = report.trail_text(filled.trail(link.id)).lines()[0]
    expect line.ends_with(", without consent that day")
      == not plain.shows_check(original, link.charity, link.on)
  }
}

test "the histories have long trails, and some that return to the issuer" {
  var longest = 0, returns = 0
  for seed in 0..10 {
    entries = random_history(u32(seed))
    filled = register_of(entries)
    for entry in entries {
      :borrowing(borrowing) = entry else continue
      trail = filled.trail(borrowing.id)
      longest = max(longest, trail.copies.size)
      if borrowing.charity == trail.original.issuer { returns += 1 }
    }
  }

  expect longest >= 4
  expect returns > 0
}

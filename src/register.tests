import ./fixtures {
  accepts, consents, day, passed, register_of, revoked, stops_accepting, withdraws,
}
import ./records { Member }

test "consent is for one issuer, one recipient and one subject, until it's withdrawn" {
  filled = register_of([consents("pantry", "shelter", 1), withdraws("pantry", "shelter", 5)])
  ann = filled.volunteer("ann")
  expect ann.lets_see("shelter", "pantry", :background, day(each(1, 4)))
  expect not ann.lets_see("shelter", "pantry", :background, day(each(0, 5)))
  expect not ann.lets_see("shelter", "pantry", :reference, day(2))
  expect not ann.lets_see("pantry", "shelter", :background, day(2))
  expect not ann.lets_see("clinic", "pantry", :background, day(2))
  expect not filled.volunteer("bob").lets_see("shelter", "pantry", :background, day(2))
}

test "acceptance is one way, doesn't chain and can end" {
  filled = register_of([
    accepts("shelter", "pantry", 0),
    accepts("clinic", "shelter", 0),
    stops_accepting("clinic", "shelter", 5),
  ])
  clinic = filled.charity("clinic")
  expect clinic.accepts(each("clinic", "shelter"), :background, day(4))
  expect not clinic.accepts("shelter", :background, day(5))
  expect not clinic.accepts("shelter", :reference, day(4))
  expect not clinic.accepts("pantry", :background, day(4))
  expect not filled.charity("pantry").accepts("shelter", :background, day(4))
}

test "the earliest revocation stands" {
  filled =
    register_of([passed("P1", "pantry", 0), revoked("P1", 9), revoked("P1", 5), revoked("P1", 7)])
  expect not filled.volunteer("ann").is_revoked("P1", day(4))
  expect filled.volunteer("ann").is_revoked("P1", day(5))
}

test "a record that makes no sense is refused" {
  var filled = register_of([passed("P1", "pantry", 3)])
  expect filled.add(:charity(Member { name: "pantry" })) fails :duplicate("pantry")
  expect filled.add(:volunteer(Member { name: "ann" })) fails :duplicate("ann")
  expect filled.add(passed("P1", "shelter", 4)) fails :duplicate("P1")
  expect filled.add(passed("P2", "pantri", 4)) fails :unknown_charity("pantri")
  expect filled.add(passed("P2", "pantry", 4, "anne")) fails :unknown_volunteer("anne")
  expect filled.add(accepts("pantry", "pantry", 0)) fails :own_partner("pantry")
  expect filled.add(withdraws("pantry", "shelter", 0)) fails :nothing_to_end
  expect filled.add(stops_accepting("shelter", "pantry", 0)) fails :nothing_to_end
  expect filled.add(revoked("P2", 4)) fails :unknown_check("P2")
  expect filled.add(revoked("P1", 2)) fails :before_check("P1")
  expect filled == register_of([passed("P1", "pantry", 3)])
}

expect Name.of(each("", " ann", "ann ", "a\nb", "a\u{1b}b")) is none
expect Name.of("St Zoë's") is not none

import random
import ./fixtures {
  accepts, ann_applying, away, background, consents, day, driver, failed, needs_background, passed,
  register_of, revoked, withdraws,
}
import ./model { Model }
import ./records { Check, Member, Outcome, Record, Role }
import ./review { Review }
import ./stages { missing_steps }
import ./standing { Standing, for_volunteer }

// Ann's shortcuts on day 50 at the shelter, which accepts the other two's background checks. Each
// is given as its step's number, its partner and its own number.
fn shortcuts_with(needs: List<Need>, more: List<Record>) -> List<(Int, Name, Int)> {
  role = Role { ..driver("shelter"), checks: needs, max_days_away: 9 }
  first: List<Record> = [
    :role(role),
    accepts("shelter", "pantry", 0),
    accepts("shelter", "clinic", 0),
  ]
  filled = register_of(first + more)
  applying = ann_applying(filled, 50)
  missing = missing_steps(applying, [])
  shortcuts_for(applying, missing).map(it => {
    :get_checks(_, lacking) = it.step.task else panic("only a step for checks has a shortcut")
    (lacking, it.partner, Int(it.supplies))
  })
}

fn needs(count: Positive, valid_months: Positive? = none) -> Need {
  Need { ..needs_background(), count, valid_months }
}

fn from(source: Name, issuer: Name, on: Int) -> Record {
  :check_result(Check { ..background("{issuer} {source}", issuer, on), source })
}

test "a check that's revoked, still to come or followed by a long absence supplies nothing" {
  expect shortcuts_with([needs(1)], [passed("P1", "pantry", 50), revoked("P1", 51)])
    == [(1, "pantry", 1)]
  expect shortcuts_with([needs(1)], [passed("P1", "pantry", 0), revoked("P1", 50)]) == []
  expect shortcuts_with([needs(1)], [passed("P1", "pantry", 51)]) == []
  expect shortcuts_with([needs(1)], [passed("P1", "pantry", 0), away(1, 10)]) == []
}

test "a partner has no shortcut while its failure stands, even one that would overrule nothing" {
  passes: List<Record> = [
    from("Mo", "shelter", 10),
    from("Li", "pantry", 20),
    from("Jo", "pantry", 20),
  ]
  expect shortcuts_with([needs(3)], passes + [failed("F", "pantry", 51)]) == [(2, "pantry", 2)]
  expect shortcuts_with([needs(3)], passes + [failed("F", "pantry", each(-9000, 9, 10, 20, 50))])
    == []
  expect shortcuts_with([needs(3)], passes + [failed("F", "pantry", 9), revoked("F", 51)]) == []
  expect shortcuts_with([needs(3)], passes + [failed("F", "pantry", 20), revoked("F", 50)])
    == [(2, "pantry", 2)]
}

test "another charity's failure only stands in the way if the shelter may see it" {
  entries: List<Record> = [passed("P1", "pantry", 10), failed("C1", "clinic", 20)]
  expect shortcuts_with([needs(1)], entries) == [(1, "pantry", 1)]
  expect shortcuts_with([needs(1)], entries + [consents("clinic", "shelter", 0)]) == []
  expect shortcuts_with([needs(1)], [passed("P1", "pantry", 10), failed("S1", "shelter", 0)]) == []
}

test "a consent that has been withdrawn, even today, or that hasn't begun, is a shortcut" {
  entries: List<Record> = [passed("P1", "pantry", 0), consents("pantry", "shelter", 51)]
  expect shortcuts_with([needs(1)], entries) == [(1, "pantry", 1)]
  given = entries + [consents("pantry", "shelter", 0)]
  expect shortcuts_with([needs(2)], given) == []
  expect shortcuts_with([needs(1)], given + [withdraws("pantry", "shelter", each(49, 50))])
    == [(1, "pantry", 1)]
}

test "two steps of one kind and stage each have their own number" {
  entries = [from("Mo", "pantry", 0), from("Li", "pantry", 0), from("Jo", "pantry", 40)]
  expect shortcuts_with([needs(4), needs(2, 1)], entries) == [(4, "pantry", 3), (2, "pantry", 1)]
}

test "no shortcut is given whose failure would leave another need short" {
  entries = [
    from("Mo", "shelter", 0),
    from("Li", "shelter", 0),
    failed("F", "pantry", 10),
    from("Jo", "pantry", 40),
  ]
  expect shortcuts_with([needs(2), needs(1, 1)], entries) == []
}

test "partners come in character-code order" {
  names: List<Name> = ["Zoo", "c10", "c9", "zoo", "École", "Ｚ", "𠮷"]
  var entries = List<Record>()
  for name in reverse names {
    entries.append([:charity(Member { name }), accepts("shelter", name, 0), from("Mo", name, 0)])
  }

  expect shortcuts_with([needs(1)], entries).map(it => it.1) == names
}

test "a need for more checks than anyone could have doesn't overflow" {
  expect shortcuts_with([needs(Int.max_value())], [passed("P1", "pantry", 0)])
    == [(Int.max_value(), "pantry", 1)]
}

// The shared histories seldom have several needs of one kind and stage, or many sources. These have
// little else. They have up to ten checks, and the shelter accepts both of its partners.
fn crowded_history(seed: u32) -> (Role, List<Record>) {
  var rng = random.new(seed)
  limits: List<Positive?> = [none, 1, 2]
  checks = rng.sample(limits, rng.between(1, 3)).map(months => needs(rng.between(2, 5), months))
  role = Role { ..driver("shelter"), checks }
  var entries: List<Record> = [:role(role)]
  for partner in ["pantry", "clinic"] {
    entries.push(accepts("shelter", partner, 0))
    if rng.chance(0.3) { entries.push(consents(partner, "shelter", 0)) }
  }

  for number in 0..rng.between(4, 10) {
    issuer = ["pantry", "clinic", "shelter"][rng.below(3)]
    issued = background("id{number}", issuer, 10 * rng.below(8))
    outcome: Outcome = if rng.chance(0.1) { :failed } else { :passed }
    entries.push(:check_result(Check { ..issued, source: "source{rng.below(5)}", outcome }))
  }

  (role, entries)
}

fn ann_everywhere(entries: [Record]) -> List<Standing> {
  for_volunteer(Review.of(register_of(entries)), "ann", day(70))
}

fn ann_at_shelter(entries: [Record]) -> Standing { ann_everywhere(entries)[0] }

test "the shortcuts agree with the model, where needs and sources overlap" (seed: u32) {
  (role, entries) = crowded_history(seed)
  expect ann_at_shelter(entries).shortcuts
    == Model.new(entries, day(70), day(70)).shortcuts("ann", role, day(70))
}

test "once the consent is on record, the step asks for just that many fewer" (seed: u32) {
  (role, entries) = crowded_history(seed)
  for it in ann_at_shelter(entries).shortcuts {
    :get_checks(_, more) = it.step.task else panic("only a step for checks has a shortcut")
    shared = entries + [consents(it.partner, "shelter", 70)]

    // Steps don't name their needs, so each need is asked about in a role of its own.
    var left = List<Int>()
    for need in role.checks {
      alone = Record.role(Role { ..role, on: day(70), checks: [need] })
      if checks_missing(entries + [alone]) == more { left.push(checks_missing(shared + [alone])) }
    }

    expect left.max() == more - it.supplies
  }
}

// There's another role for each age limit, which needs so many checks that any loss would show.
test "following a shortcut never leaves Ann missing more, in any role" (seed: u32) {
  (role, entries) = crowded_history(seed)
  limits: List<Positive?> = [none, 1, 2]
  others = limits.map(months => Record.role(Role {
    ..role,
    name: "job {months else 0}",
    checks: [needs(9, months)],
  }))

  before = ann_everywhere(entries + others)
  for it in before.flat_map(standing => standing.shortcuts) {
    after = ann_everywhere(entries + others + [consents(it.partner, "shelter", 70)])
    for at, standing in after {
      for step in standing.missing {
        expect before[at].missing.any(earlier => asks_as_much(earlier, step))
      }
    }
  }
}

fn asks_as_much(earlier: Step, step: Step) -> Bool {
  :get_checks(kind, more) = step.task else return earlier == step
  earlier.needed_for == step.needed_for
    and earlier.task is :get_checks(earlier_kind, earlier_more)
    and earlier_kind == kind
    and earlier_more >= more
}

fn checks_missing(entries: [Record]) -> Int {
  ann_at_shelter(entries).missing
    .sum(step => if step.task is :get_checks(_, more) { more } else { 0 })
}

test "the crowded histories have shortcuts that supply all of a step, part of one and several" {
  var whole = 0, part = 0, several = 0
  for seed in 0..100 {
    for it in ann_at_shelter(crowded_history(u32(seed)).1).shortcuts {
      if it.step.task == :get_checks(it.kind, it.supplies) { whole += 1 } else { part += 1 }
      if it.supplies > 1 { several += 1 }
    }
  }

  expect min(whole, min(part, several)) >= 10
}

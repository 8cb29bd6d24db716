// Compares the library with the model, on random histories of a few people and charities.
import random { Rng }
import time { Date }
import ./fixtures { day, register_of }
import ./model { Model }
import ./names { Name }
import ./records {
  Acceptance, AcceptanceEnded, Appointment, AppointmentEnded, Away, Borrowing, Check, CheckKind,
  Consent, ConsentWithdrawn, Need, Record, Returned, Revocation, Role, RoleId, Session, SessionKind,
  Stage, Subject,
}
import ./report
import ./review { Review }
import ./standing { SessionFinding, ShownSession, Standing, for_charity, for_volunteer }

pub const charities: List<Name> = ["pantry", "shelter", "clinic"]
pub const people: List<Name> = ["ann", "bob", "cy"]
const role_names: List<Name> = ["driver", "cook", "porter"]
const sources: List<Name> = ["Yılmaz", "YILMAZ", "Mo"]
const doubtful_sources: List<Name> = ["Ann", "\u{200b}"]
pub const last_day = 60

fn pick<T: Copy>(edit rng: Rng, items: [T]) -> T {
  rng.choice(items) else panic("no list is empty")
}

fn sometimes(edit rng: Rng, low: Int, high: Int) -> Int? {
  if rng.chance(0.3) { rng.between(low, high) } else { none }
}

// Each role accepts the sessions of about half of the others, here and at partners.
fn random_role(edit rng: Rng, charity: Name, name: Name, on: Int) -> Record {
  var sessions_from = List<RoleId>()
  for place in charities {
    for role in role_names {
      if rng.chance(0.6) { sessions_from.push(RoleId { charity: place, role }) }
    }
  }

  var checks = List<Need>()
  for _ in 0..rng.below(3) {
    kind = pick(edit rng, CheckKind.all)
    count = if rng.chance(0.2) { 2 } else { 1 }
    checks.push(Need {
      kind,
      count,
      needed_for: pick(edit rng, Stage.all),
      valid_months: sometimes(edit rng, 1, 2),
    })
  }

  // There are at most two, and a role can't repeat one.
  checks.dedup_by(need => (need.kind, need.needed_for, need.valid_months))

  :role(Role {
    charity,
    name,
    on: day(on),
    checks,
    observations: rng.below(2),
    supervised_sessions: rng.below(3),
    sessions_from,
    sessions_valid_months: sometimes(edit rng, 1, 2),
    max_days_away: sometimes(edit rng, 0, 8),
  })
}

// Dates are multiples of three, so that records often share one. `earlier` are the ids of checks.
fn random_record(edit rng: Rng, id: Name, earlier: [Name], roles: [Name]) -> Record {
  number = 3 * rng.below(last_day / 3)
  on = day(number)
  until = sometimes(edit rng, 0, 30).map(more => day(number + more))
  [volunteer, supervisor] = rng.sample(people, 2) else panic("there are three people")
  [charity, issuer] = rng.sample(charities, 2) else panic("there are three charities")
  kind = pick(edit rng, CheckKind.all)
  subject = pick(edit rng, Subject.all)
  source = if rng.chance(0.1) { doubtful_sources[number % 2] } else { pick(edit rng, sources) }
  target = rng.choice(earlier) else id
  role = pick(edit rng, roles)
  match rng.below(50) {
    0..=9 =>
      :check_result(Check { id, volunteer, issuer, kind, source, outcome: :passed, on, until })
    10 => :check_result(Check { id, volunteer, issuer, kind, source, outcome: :failed, on })
    11 => :revocation(Revocation { id: target, on })
    12..=13 => :borrowing(Borrowing { id, copy_of: target, charity, on })
    14..=17 => :acceptance(Acceptance { charity, issuer, kind, on, until })
    18 => :acceptance_ended(AcceptanceEnded { charity, issuer, kind, on })
    19..=27 => :consent(Consent { volunteer, issuer, recipient: charity, subject, on, until })
    28..=30 =>
      :consent_withdrawn(ConsentWithdrawn { volunteer, issuer, recipient: charity, subject, on })
    31..=32 => :appointment(Appointment { volunteer, charity, role, on, until })
    33 => :appointment_ended(AppointmentEnded { volunteer, charity, role, on })
    34 => :away(Away {
      volunteer,
      on,
      until: sometimes(edit rng, 0, 9).map(more => day(number + more)),
    })
    35..=36 => :returned(Returned { volunteer, on })
    37 => random_role(edit rng, charity, role, number)
    else => :session(Session {
      id,
      volunteer,
      supervisor,
      charity,
      role,
      kind: pick(edit rng, SessionKind.all),
      on,
    })
  }
}

// Returns an earlier session again under a new id, with either of the others as its supervisor.
fn random_repeat(edit rng: Rng, id: Name, taken: [Record]) -> Record? {
  sessions = taken.filter_map(entry => if entry is :session(it) { it } else { none })
  earlier = try rng.choice(sessions)
  supervisor = pick(edit rng, people.filter(person => person != earlier.volunteer))
  :session(Session { ..earlier, id, supervisor })
}

// The passes, consents, acceptances and appointments that a network could have on its first day.
// Without some of them, hardly any session would have a supervisor who was cleared.
fn head_start(edit rng: Rng, roles: [Name]) -> List<Record> {
  var entries = List<Record>()
  on = day(0)
  for charity in charities {
    for role in roles {
      for volunteer in rng.sample(people, 2) {
        entries.push(:appointment(Appointment { volunteer, charity, role, on }))
      }
    }

    for kind in CheckKind.all {
      for volunteer in people {
        id: Name = "first{entries.size}"
        source = pick(edit rng, sources)
        entries.push(:check_result(Check {
          id,
          volunteer,
          issuer: charity,
          kind,
          source,
          outcome: :passed,
          on,
        }))
      }
    }

    for issuer in charities.filter(other => other != charity) {
      for kind in CheckKind.all {
        entries.push(:acceptance(Acceptance { charity, issuer, kind, on }))
      }

      for subject in Subject.all {
        for volunteer in people {
          entries.push(:consent(Consent { volunteer, issuer, recipient: charity, subject, on }))
        }
      }
    }
  }

  entries
}

// Mostly a copy of the newest check or copy, made a little later, so that chains grow long.
fn random_copy(edit rng: Rng, id: Name, taken: [Record]) -> Record {
  lendable = taken.filter_map(entry => match entry {
    :check_result(it) => (it.id, it.on)
    :borrowing(it) => (it.id, it.on)
    else => none
  })

  choices = if rng.chance(0.7) { lendable.last_items(1) } else { lendable }
  (copy_of, lent_on) = rng.choice(choices) else (id, day(0))
  on = lent_on.plus_days(rng.between(-1, 3)) else panic("the day is out of range")
  :borrowing(Borrowing { id, copy_of, charity: pick(edit rng, charities), on })
}

data Attempt { entry: Record, was_taken: Bool }

// Returns the records that the register took.
pub fn random_history(seed: u32) -> List<Record> {
  random_attempts(seed).filter(it => it.was_taken).map(it => it.entry)
}

// Each charity has up to three roles, and its porter begins late. There are more records where
// there are more roles, so that they're still as busy.
fn random_attempts(seed: u32) -> List<Attempt> {
  var rng = random.new(seed), entries = List<Record>(), check_ids = List<Name>()
  roles = role_names[..rng.between(1, 3)]
  for charity in charities {
    for role in roles {
      first_day = if role == "porter" { 3 * rng.below(last_day / 3) } else { 0 }
      entries.push(random_role(edit rng, charity, role, first_day))
    }
  }

  generosity = pick(edit rng, [0.0, 0.5, 0.9, 0.9])
  entries.append(
    head_start(edit rng, roles.filter(role => role != "porter")).filter(_ => rng.chance(generosity))
  )
  for entry in entries {
    if entry is :check_result(it) { check_ids.push(it.id) }
  }

  var filled = register_of(entries)
  var attempts = entries.map(entry => Attempt { entry, was_taken: true })
  mixed = 60 + 60 * roles.size
  for number in 0..mixed + 40 {
    id: Name = "id{number}"
    entry = if number < mixed {
      random_record(edit rng, id, check_ids, roles)
    } else {
      random_copy(edit rng, id, entries)
    }

    before = copy filled
    filled.add(entry) catch _ {
      expect filled == before
      attempts.push(Attempt { entry, was_taken: false })
      continue
    }

    attempts.push(Attempt { entry, was_taken: true })
    entries.push(entry)
    if entry is :check_result(_) | :borrowing(_) { check_ids.push(id) }
  }

  for number in 0..10 {
    entry = random_repeat(edit rng, "again{number}", entries) else break
    attempts.push(Attempt { entry, was_taken: true })
  }

  attempts
}

pub type Day = Int where 0 <= it <= last_day

fn counted_under(found: SessionFinding) -> Name? {
  match found.verdict {
    :counts => found.session.id
    :counts_as_one_with(id) => id
    else => none
  }
}

test "every standing agrees with the model" (seed: u32, days_before_end: Day) {
  set_time_limit(120s)
  entries = random_history(seed)
  today = day(last_day - days_before_end)
  reviewed = Review.of(register_of(entries))
  plain = Model.new(entries, day(0), today)
  for person in people {
    standings = for_volunteer(reviewed, person, today)
    expect standings.map(it => it.role).sorted_by(id => (id.charity, id.role)) == plain.roles(today)
    for it in standings {
      role = plain.role(it.role, today) else panic("the model lists this role")
      expect it.stage == plain.stage(person, it.role, today)
      expect it.missing == plain.missing(person, role, today)
      expect it.shortcuts == plain.shortcuts(person, role, today)
      expect it.checks.map(found => (found.need, found.checked, found.verdict is :counts))
        == plain.check_findings(person, role, today)
      expect it.sessions.map(found => (found.session, counted_under(found)))
        == plain.session_findings(person, role, today)
      for found in it.sessions {
        session = reviewed.register.sessions[found.session.id]
        if found.verdict is :supervisor_not_cleared { expect not plain.who_was_cleared(session).0 }
        if found.verdict is :not_ready { expect plain.who_was_cleared(session) == (true, false) }
      }
    }
  }
}

fn as_told_to(here: Name, found: SessionFinding) -> SessionFinding {
  if found.session.charity == here { return found }
  SessionFinding { ..found, session: ShownSession { ..found.session, supervisor: none } }
}

test "a charity is told exactly what's shared with it, and the same stage" (
  seed: u32,
  days_before_end: Day,
) {
  set_time_limit(120s)
  entries = random_history(seed)
  today = day(last_day - days_before_end)
  reviewed = Review.of(register_of(entries))
  plain = Model.new(entries, day(0), today)
  for person in people {
    standings = for_volunteer(reviewed, person, today)
    for here in charities {
      expected = standings.filter(full => full.role.charity == here).map(full => Standing {
        ..full,
        shortcuts: [],
        checks: full.checks.filter(found => plain.shows_check(found.checked, here, today)),
        sessions: full.sessions
          .filter(
            found => plain.shows_session(reviewed.register.sessions[found.session.id], here, today)
          )
          .map(found => as_told_to(here, found)),
      })

      expect for_charity(reviewed, here, person, today) == expected
    }
  }
}

// This searches the whole printed value, so it also covers any field that's added later.
test "outside its own sessions, a charity's answer names no other volunteer" (seed: u32) {
  set_time_limit(120s)
  reviewed = Review.of(register_of(random_history(seed)))
  for here in charities {
    for person in people {
      rest = for_charity(reviewed, here, person, day(last_day)).map(it => Standing {
        ..it,
        sessions: it.sessions.filter(found => found.session.charity != here),
      })

      text = "{rest}"
      expect people.filter(other => other != person and text.contains("\"{other}\"")) == []
    }
  }
}

test "nothing is listed twice, and no two lines about a role's checks differ only in their verdict" (
  seed: u32,
  days_before_end: Day,
) {
  set_time_limit(120s)
  today = day(last_day - days_before_end)
  for it in for_volunteer(Review.of(register_of(random_history(seed))), "ann", today) {
    expect Set.of(it.missing).size == it.missing.size
    expect Set.of(it.sessions.map(found => found.session.id)).size == it.sessions.size
    text = report.standings_text("ann", today, [it])
    labels =
      text.lines().filter(line => line.contains("), 2026-")).map(line => line.cut_last(':').0)
    expect (labels.size, Set.of(labels).size) == (it.checks.size, it.checks.size)
  }
}

// Enters some of the sessions again under new ids, either just before the original or at the end.
fn with_repeats(entries: [Record], seed: u32) -> List<Record> {
  var rng = random.new(seed), repeated = List<Record>(), late = List<Record>()
  for entry in entries {
    if entry is :session(it) {
      if rng.chance(0.4) {
        repeated.push(:session(Session { ..it, id: "early {it.id}" }))
      }

      if rng.chance(0.4) { late.push(:session(Session { ..it, id: "late {it.id}" })) }
    }

    repeated.push(entry)
  }

  repeated + late
}

test "entering sessions again under other ids changes nobody's stage or steps" (
  seed: u32,
  days_before_end: Day,
) {
  set_time_limit(120s)
  entries = random_history(seed)
  today = day(last_day - days_before_end)
  once = Review.of(register_of(entries))
  again = Review.of(register_of(with_repeats(entries, seed)))
  for person in people {
    expect for_volunteer(again, person, today).map(it => (it.role, it.stage, it.missing))
      == for_volunteer(once, person, today).map(it => (it.role, it.stage, it.missing))
  }
}

test "the register takes exactly the records that the model does" (seed: u32) {
  set_time_limit(120s)
  var plain = Model.new([], day(0), day(0))
  for it in random_attempts(seed) {
    expect (it.entry, it.was_taken) == (it.entry, plain.add(it.entry))
  }
}

test "every id leads back to its issuer, as it does in the model" (seed: u32) {
  set_time_limit(120s)
  attempts = random_attempts(seed)
  entries = attempts.filter(it => it.was_taken).map(it => it.entry)
  filled = register_of(entries)
  plain = Model.new(entries, day(0), day(0))
  for it in attempts {
    id = match it.entry {
      :check_result(checked) => checked.id
      :borrowing(borrowing) => borrowing.id
      :session(session) => session.id
      else => continue
    }

    match plain.trail(id) {
      some(trail) => expect filled.trail(id) == trail
      none => expect filled.trail(id) fails :unknown_check(_)
    }
  }
}

// Returns withdrawals and short consents that are dated around the days of a history's copies. Each
// would be taken straight after that history, so they can be entered in any order.
fn late_decisions(edit rng: Rng, entries: [Record], plain: Model) -> List<Record> {
  var late = List<Record>()
  for entry in entries {
    :borrowing(link) = entry else continue
    Check { volunteer, issuer, kind, .. } =
      plain.trail(link.id)?.original else panic("it was taken")
    if issuer == link.charity or rng.chance(0.5) { continue }
    on = link.on.plus_days(rng.between(-2, 1)) else panic("the day is out of range")
    consent = Consent { volunteer, issuer, recipient: link.charity, subject: kind.subject, on }
    if rng.chance(0.5) {
      late.push(:consent(Consent { ..consent, until: on.plus_days(rng.below(4)) }))
    } else if plain.shows(volunteer, issuer, link.charity, kind.subject, on) {
      late.push(:consent_withdrawn(ConsentWithdrawn {
        volunteer,
        issuer,
        recipient: link.charity,
        subject: kind.subject,
        on,
      }))
    }
  }

  late
}

test "a copy is marked exactly if it lacked consent on its day, whenever that was entered" (
  seed: u32,
) {
  set_time_limit(120s)
  var rng = random.new(seed)
  entries = random_history(seed)
  var late = late_decisions(edit rng, entries, Model.new(entries, day(0), day(0)))
  plain = Model.new(entries + late, day(0), day(0))
  rng.shuffle(edit late)
  filled = register_of(entries + late)
  for entry in entries {
    :borrowing(link) = entry else continue
    original = plain.trail(link.id)?.original else panic("it was taken")
    expect filled.trail(link.id) == plain.trail(link.id)
    line = report.trail_text(filled.trail(link.id)).lines()[0]
    expect line.ends_with(", without consent that day")
      == not plain.shows_check(original, link.charity, link.on)
  }
}

// This erases everyone's checks at once, so sessions are left out. The next test has them.
test "erasing what a charity may not see changes nothing that it's told" (seed: u32) {
  entries = random_history(seed).filter(entry => entry is not (:session(_) | :borrowing(_)))
  today = day(last_day)
  plain = Model.new(entries, today, today)
  reviewed = Review.of(register_of(entries))
  for here in charities {
    var hidden = List<Name>()
    for entry in entries {
      if entry is :check_result(it) and not plain.shows_check(it, here, today) {
        hidden.push(it.id)
      }
    }

    erased = Review.of(register_of(entries.filter(entry => match entry {
      :check_result(it) => not hidden.has(it.id)
      :revocation(it) => not hidden.has(it.id)
      else => true
    })))

    for person in people {
      expect for_charity(erased, here, person, today) == for_charity(reviewed, here, person, today)
    }
  }
}

// Leaves out one person's checks and sessions that a charity may not see, and all copies.
fn erase_hidden(
  entries: [Record],
  plain: Model,
  here: Name,
  person: Name,
  today: Date,
) -> List<Record> {
  hidden = entries.filter_map(entry => match entry {
    :check_result(it) if it.volunteer == person and not plain.shows_check(it, here, today) => it.id
    :session(it) if it.volunteer == person and not plain.shows_session(it, here, today) => it.id
    else => none
  })

  entries.filter(entry => match entry {
    :check_result(it) => not hidden.has(it.id)
    :revocation(it) => not hidden.has(it.id)
    :session(it) => not hidden.has(it.id)
    :borrowing(_) => false
    else => true
  })
}

// Returns a history, with and without what's hidden. A session that the charity may see can rest on
// a record that it may not (see NOTES.md), so just those sessions are left out of both.
pub fn two_histories(
  seed: u32,
  here: Name,
  person: Name,
  today: Date,
) -> (List<Record>, List<Record>) {
  var whole = random_history(seed)
  loop {
    plain = Model.new(whole, day(0), today)
    erased = erase_hidden(whole, plain, here, person, today)
    plain_erased = Model.new(erased, day(0), today)
    resting = erased.filter(
      entry => entry is :session(it)
        and it.volunteer == person
        and it.on <= today
        and plain.who_was_cleared(it) != plain_erased.who_was_cleared(it)
    )

    if resting.is_empty() { return (whole, erased) }
    whole.retain(entry => not resting.has(entry))
  }
}

test "a session or a check that isn't shared leaves no mark on a charity's answer" (
  seed: u32,
  days_before_end: Day,
) {
  set_time_limit(120s)
  today = day(last_day - days_before_end)
  for here in charities {
    (whole, erased) = two_histories(seed, here, "ann", today)
    expect for_charity(Review.of(register_of(erased)), here, "ann", today)
      == for_charity(Review.of(register_of(whole)), here, "ann", today)
  }
}

test "the erased sessions include ones that would count with consent, beside ones that do" {
  set_time_limit(120s)
  var telling = 0
  for seed in 0..30 {
    (whole, _) = two_histories(u32(seed), "shelter", "ann", day(45))
    telling += for_volunteer(Review.of(register_of(whole)), "ann", day(45)).count(
      it => it.role.charity == "shelter"
        and it.sessions.any(found => found.verdict is :no_consent)
        and it.sessions.any(found => found.verdict is :counts)
    )
  }

  expect telling >= 3
}

test "the histories reach every stage and every verdict" {
  var stages = Set<Stage?>(), verdicts = Set<Text>()
  for seed in 0..40 {
    reviewed = Review.of(register_of(random_history(u32(seed))))
    for it in for_volunteer(reviewed, "ann", day(45)) {
      stages.add(it.stage)
      given = it.checks.map(found => found.verdict) + it.sessions.map(found => found.verdict)
      for verdict in given { verdicts.add("{verdict}".cut('(').0) }
    }
  }

  expect stages.size == 4
  expect verdicts.size == 12
}

test "the histories have sessions that would be judged wrongly if roles were mixed up" {
  set_time_limit(120s)
  var wrong_supervisors = 0, carried = 0, kept_apart = 0
  for seed in 0..20 {
    reviewed = Review.of(register_of(random_history(u32(seed))))
    for it in for_volunteer(reviewed, "ann", day(45)) {
      for found in it.sessions {
        Session { charity, role, supervisor, on, .. } = reviewed.register.sessions[found.session.id]
        if charity != it.role.charity or role == it.role.role { continue }
        if found.verdict is :counts { carried += 1 }
        if found.verdict is :not_accepted { kept_apart += 1 }
        if found.verdict is :supervisor_not_cleared
            and for_charity(reviewed, charity, supervisor, on)
              .any(other => other.stage == :independent) {
          wrong_supervisors += 1
        }
      }
    }
  }

  expect wrong_supervisors >= 10
  expect carried >= 10
  expect kept_apart >= 10
}

test "the histories have long trails, and some that return to the issuer" {
  var longest = 0, returns = 0
  for seed in 0..10 {
    entries = random_history(u32(seed))
    filled = register_of(entries)
    for entry in entries {
      :borrowing(borrowing) = entry else continue
      trail = filled.trail(borrowing.id)
      longest = max(longest, trail.copies.size)
      if borrowing.charity == trail.original.issuer { returns += 1 }
    }
  }

  expect longest >= 4
  expect returns > 0
}

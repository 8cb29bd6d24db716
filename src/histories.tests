// Makes up random histories of a few people and charities, for the other tests to use.
import random { Rng }
import ./fixtures { day, register_of }
import ./names { Name }
import ./records {
  Acceptance, AcceptanceEnded, Appointment, AppointmentEnded, Away, Borrowing, Check, CheckKind,
  Consent, ConsentWithdrawn, Need, Record, Returned, Revocation, Role, RoleId, Session, SessionKind,
  Stage, Subject,
}

pub const charities: List<Name> = ["pantry", "shelter", "clinic"]
pub const people: List<Name> = ["ann", "bob", "cy"]
const role_names: List<Name> = ["driver", "cook", "porter"]
const sources: List<Name> = ["Yılmaz", "YILMAZ", "Mo"]
const doubtful_sources: List<Name> = ["Ann", "\u{200b}"]
pub const last_day = 60

// For a test's parameters: a day of a history, and a position in `charities`.
pub type Day = Int where 0 <= it <= last_day
pub type Place = Int where 0 <= it < 3

fn pick<T: Copy>(edit rng: Rng, items: [T]) -> T {
  rng.choice(items) else panic("no list is empty")
}

fn sometimes(edit rng: Rng, low: Int, high: Int) -> Int? {
  if rng.chance(0.3) { rng.between(low, high) } else { none }
}

// Each role accepts the sessions of about half of the others, here and at partners.
fn random_role(edit rng: Rng, charity: Name, name: Name, on: Int) -> Record {
  var sessions_from = List<RoleId>()
  for place in charities {
    for role in role_names {
      if rng.chance(0.6) { sessions_from.push(RoleId { charity: place, role }) }
    }
  }

  var checks = List<Need>()
  for _ in 0..rng.below(3) {
    kind = pick(edit rng, CheckKind.all)
    count = if rng.chance(0.2) { 2 } else { 1 }
    checks.push(Need {
      kind,
      count,
      needed_for: pick(edit rng, Stage.all),
      valid_months: sometimes(edit rng, 1, 2),
    })
  }

  // There are at most two, and a role can't repeat one.
  checks.dedup_by(need => (need.kind, need.needed_for, need.valid_months))

  :role(Role {
    charity,
    name,
    on: day(on),
    checks,
    observations: rng.below(2),
    supervised_sessions: rng.below(3),
    sessions_from,
    sessions_valid_months: sometimes(edit rng, 1, 2),
    max_days_away: sometimes(edit rng, 0, 8),
  })
}

// Dates are multiples of three, so that records often share one. `earlier` are the ids of checks.
fn random_record(edit rng: Rng, id: Name, earlier: [Name], roles: [Name]) -> Record {
  number = 3 * rng.below(last_day / 3)
  on = day(number)
  until = sometimes(edit rng, 0, 30).map(more => day(number + more))
  [volunteer, supervisor] = rng.sample(people, 2) else panic("there are three people")
  [charity, issuer] = rng.sample(charities, 2) else panic("there are three charities")
  kind = pick(edit rng, CheckKind.all)
  subject = pick(edit rng, Subject.all)
  source = if rng.chance(0.1) { doubtful_sources[number % 2] } else { pick(edit rng, sources) }
  target = rng.choice(earlier) else id
  role = pick(edit rng, roles)
  match rng.below(50) {
    0..=9 =>
      :check_result(Check { id, volunteer, issuer, kind, source, outcome: :passed, on, until })
    10 => :check_result(Check { id, volunteer, issuer, kind, source, outcome: :failed, on })
    11 => :revocation(Revocation { id: target, on })
    12..=13 => :borrowing(Borrowing { id, copy_of: target, charity, on })
    14..=17 => :acceptance(Acceptance { charity, issuer, kind, on, until })
    18 => :acceptance_ended(AcceptanceEnded { charity, issuer, kind, on })
    19..=27 => :consent(Consent { volunteer, issuer, recipient: charity, subject, on, until })
    28..=30 =>
      :consent_withdrawn(ConsentWithdrawn { volunteer, issuer, recipient: charity, subject, on })
    31..=32 => :appointment(Appointment { volunteer, charity, role, on, until })
    33 => :appointment_ended(AppointmentEnded { volunteer, charity, role, on })
    34 => :away(Away {
      volunteer,
      on,
      until: sometimes(edit rng, 0, 9).map(more => day(number + more)),
    })
    35..=36 => :returned(Returned { volunteer, on })
    37 => random_role(edit rng, charity, role, number)
    else => :session(Session {
      id,
      volunteer,
      supervisor,
      charity,
      role,
      kind: pick(edit rng, SessionKind.all),
      on,
    })
  }
}

// Returns an earlier session again under a new id, with either of the others as its supervisor.
fn random_repeat(edit rng: Rng, id: Name, taken: [Record]) -> Record? {
  sessions = taken.filter_map(entry => if entry is :session(it) { it } else { none })
  earlier = try rng.choice(sessions)
  supervisor = pick(edit rng, people.filter(person => person != earlier.volunteer))
  :session(Session { ..earlier, id, supervisor })
}

// The passes, consents, acceptances and appointments that a network could have on its first day.
// Without some of them, hardly any session would have a supervisor who was cleared.
fn head_start(edit rng: Rng, roles: [Name]) -> List<Record> {
  var entries = List<Record>()
  on = day(0)
  for charity in charities {
    for role in roles {
      for volunteer in rng.sample(people, 2) {
        entries.push(:appointment(Appointment { volunteer, charity, role, on }))
      }
    }

    for kind in CheckKind.all {
      for volunteer in people {
        id: Name = "first{entries.size}"
        source = pick(edit rng, sources)
        entries.push(:check_result(Check {
          id,
          volunteer,
          issuer: charity,
          kind,
          source,
          outcome: :passed,
          on,
        }))
      }
    }

    for issuer in charities.filter(other => other != charity) {
      for kind in CheckKind.all {
        entries.push(:acceptance(Acceptance { charity, issuer, kind, on }))
      }

      for subject in Subject.all {
        for volunteer in people {
          entries.push(:consent(Consent { volunteer, issuer, recipient: charity, subject, on }))
        }
      }
    }
  }

  entries
}

// Mostly a copy of the newest check or copy, made a little later, so that chains grow long.
fn random_copy(edit rng: Rng, id: Name, taken: [Record]) -> Record {
  lendable = taken.filter_map(entry => match entry {
    :check_result(it) => (it.id, it.on)
    :borrowing(it) => (it.id, it.on)
    else => none
  })

  choices = if rng.chance(0.7) { lendable.last_items(1) } else { lendable }
  (copy_of, lent_on) = rng.choice(choices) else (id, day(0))
  on = lent_on.plus_days(rng.between(-1, 3)) else panic("the day is out of range")
  :borrowing(Borrowing { id, copy_of, charity: pick(edit rng, charities), on })
}

pub data Attempt { entry: Record, was_taken: Bool }

// Returns the records that the register took.
pub fn random_history(seed: u32) -> List<Record> {
  random_attempts(seed).filter(it => it.was_taken).map(it => it.entry)
}

// Each charity has up to three roles, and its porter begins late. There are more records where
// there are more roles, so that they're still as busy.
pub fn random_attempts(seed: u32) -> List<Attempt> {
  var rng = random.new(seed), entries = List<Record>(), check_ids = List<Name>()
  roles = role_names[..rng.between(1, 3)]
  for charity in charities {
    for role in roles {
      first_day = if role == "porter" { 3 * rng.below(last_day / 3) } else { 0 }
      entries.push(random_role(edit rng, charity, role, first_day))
    }
  }

  generosity = pick(edit rng, [0.0, 0.5, 0.9, 0.9])
  entries.append(
    head_start(edit rng, roles.filter(role => role != "porter")).filter(_ => rng.chance(generosity))
  )
  for entry in entries {
    if entry is :check_result(it) { check_ids.push(it.id) }
  }

  var filled = register_of(entries)
  var attempts = entries.map(entry => Attempt { entry, was_taken: true })
  mixed = 60 + 60 * roles.size
  for number in 0..mixed + 40 {
    id: Name = "id{number}"
    entry = if number < mixed {
      random_record(edit rng, id, check_ids, roles)
    } else {
      random_copy(edit rng, id, entries)
    }

    before = copy filled
    filled.add(entry) catch _ {
      expect filled == before
      attempts.push(Attempt { entry, was_taken: false })
      continue
    }

    attempts.push(Attempt { entry, was_taken: true })
    entries.push(entry)
    if entry is :check_result(_) | :borrowing(_) { check_ids.push(id) }
  }

  for number in 0..10 {
    entry = random_repeat(edit rng, "again{number}", entries) else break
    attempts.push(Attempt { entry, was_taken: true })
  }

  attempts
}

// Helpers that the tests share. Unless a test says otherwise, a record is about Ann.
import time { Date }
import ./application { Application }
import ./names { Name }
import ./records {
  Acceptance, AcceptanceEnded, Appointment, Away, Borrowing, Check, CheckKind, Consent,
  ConsentWithdrawn, Member, Need, Record, Revocation, Role, RoleId, Session, SessionKind, Subject,
}
import ./register { Register }

pub const demo: [u8] = embed "../demo/records.jsonl"

// Returns the date that's `number` days after 1 January 2026.
pub fn day(number: Int) -> Date {
  Date { year: 2026, month: 1, day: 1 }.plus_days(number) else panic("the day is out of range")
}

// Returns a register of three charities, three volunteers and these records.
pub fn register_of(entries: [Record]) -> Register {
  var filled = Register.new()
  for name in ["pantry", "shelter", "clinic"] { filled.add(:charity(Member { name })) }
  for name in ["ann", "bob", "cy"] { filled.add(:volunteer(Member { name })) }
  for record in entries { filled.add(record) }
  filled
}

pub fn needs_background() -> Need { Need { kind: :background, needed_for: :observing } }

pub fn driver(charity: Name) -> Role {
  Role {
    charity,
    name: "driver",
    on: day(0),
    checks: [needs_background()],
    observations: 1,
    supervised_sessions: 2,
  }
}

pub fn background(id: Name, issuer: Name, on: Int, volunteer: Name = "ann") -> Check {
  Check {
    id,
    volunteer,
    issuer,
    kind: :background,
    source: "agency",
    outcome: :passed,
    on: day(on),
  }
}

pub fn passed(id: Name, issuer: Name, on: Int, volunteer: Name = "ann") -> Record {
  :check_result(background(id, issuer, on, volunteer))
}

pub fn failed(id: Name, issuer: Name, on: Int) -> Record {
  :check_result(Check { ..background(id, issuer, on), outcome: :failed })
}

pub fn reference(id: Name, issuer: Name, source: Name) -> Record {
  :check_result(Check { ..background(id, issuer, 30), kind: :reference, source })
}

pub fn revoked(id: Name, on: Int) -> Record { :revocation(Revocation { id, on: day(on) }) }

pub fn accepts(charity: Name, issuer: Name, on: Int, kind: CheckKind = :background) -> Record {
  :acceptance(Acceptance { charity, issuer, kind, on: day(on) })
}

pub fn stops_accepting(charity: Name, issuer: Name, on: Int) -> Record {
  :acceptance_ended(AcceptanceEnded { charity, issuer, kind: :background, on: day(on) })
}

pub fn consents(issuer: Name, recipient: Name, on: Int, subject: Subject = :background) -> Record {
  :consent(Consent { volunteer: "ann", issuer, recipient, subject, on: day(on) })
}

pub fn withdraws(issuer: Name, recipient: Name, on: Int, subject: Subject = :background) -> Record {
  :consent_withdrawn(ConsentWithdrawn { volunteer: "ann", issuer, recipient, subject, on: day(on) })
}

pub fn borrows(id: Name, charity: Name, copy_of: Name, on: Int) -> Record {
  :borrowing(Borrowing { id, copy_of, charity, on: day(on) })
}

pub fn away(from: Int, until: Int, volunteer: Name = "ann") -> Record {
  :away(Away { volunteer, on: day(from), until: day(until) })
}

pub fn appointed(volunteer: Name, charity: Name, on: Int) -> Record {
  :appointment(Appointment { volunteer, charity, role: "driver", on: day(on) })
}

// A session as a driver at the pantry.
pub fn session(kind: SessionKind, id: Name, on: Int, volunteer: Name, supervisor: Name) -> Session {
  Session { id, volunteer, supervisor, charity: "pantry", role: "driver", kind, on: day(on) }
}

pub fn observed(id: Name, on: Int, volunteer: Name = "ann", supervisor: Name = "bob") -> Record {
  :session(session(:observation, id, on, volunteer, supervisor))
}

pub fn worked(id: Name, on: Int, volunteer: Name = "ann", supervisor: Name = "bob") -> Record {
  :session(session(:supervised, id, on, volunteer, supervisor))
}

const shelter_driver = RoleId { charity: "shelter", role: "driver" }
const ann: Name = "ann"

// Ann, considered as a driver at the shelter on this day.
pub fn ann_applying(filled: Register, on: Int) -> Application {
  filled.application(ann, shelter_driver, day(on))
}

// Leaves out some checks, and with them their revocations and all copies, which could name them.
pub fn without_checks(entries: [Record], is_dropped: fn(Check) -> Bool) -> List<Record> {
  dropped = entries.filter_map(entry => match entry {
    :check_result(it) if is_dropped(it) => it.id
    else => none
  })

  entries.filter(entry => match entry {
    :check_result(it) => not dropped.has(it.id)
    :revocation(it) => not dropped.has(it.id)
    :borrowing(_) => false
    else => true
  })
}

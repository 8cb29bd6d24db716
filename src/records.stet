// The facts that the matching service and the charities record.
import json { Json }
import time { Date }
import ./names { Name }

pub type Record =
  | charity(Member)
  | volunteer(Member)
  | role(Role)
  | acceptance(Acceptance)
  | acceptance_ended(AcceptanceEnded)
  | consent(Consent)
  | consent_withdrawn(ConsentWithdrawn)
  | check_result(Check)
  | revocation(Revocation)
  | borrowing(Borrowing)
  | session(Session)
  | away(Away)
  | returned(Returned)
  | appointment(Appointment)
  | appointment_ended(AppointmentEnded)

// As in {"type":"charity","name":"pantry"}.
pub Record is Json {
  tag = :member("type")
  check_result as "check"
}

pub data Member { name: Name }

// What a consent covers.
pub type Subject = reference | background | sessions

pub table CheckKind | subject: Subject {
  reference         | :reference
  background        | :background
}

pub type Count = Int where it >= 0
pub type Positive = Int where it >= 1

// In order. Each stage needs all that the earlier ones do.
pub type Stage = observing | supervised | independent

pub fn Stage.includes(self, other: Stage) -> Bool { Int(self) >= Int(other) }

// `stage` is what the volunteer has to be cleared for, to take part.
pub table SessionKind | stage: Stage {
  observation         | :observing
  supervised          | :supervised
}

pub data RoleId { charity: Name, role: Name }

// A role's requirements, from the day `on` until a later version of the role replaces them.
pub data Role {
  charity: Name,
  name: Name,
  on: Date,
  checks: List<Need>,
  observations: Count,               // Needed for supervised work.
  supervised_sessions: Count,        // Needed for independent work.
  sessions_from: List<RoleId> = [],  // Other roles whose sessions count, here or at a partner.
  sessions_valid_months: Positive? = none,
  max_days_away: Count? = none,  // A longer absence makes all that came before it lapse.
} where not repeats_a_need(checks), "lists a check twice. To ask for two, use count"

// One check can meet several needs, so a need that's repeated would ask for nothing more.
fn repeats_a_need(needs: [Need]) -> Bool {
  Set.of(needs.map(need => (need.kind, need.needed_for, need.valid_months))).size < needs.size
}

// Only where the session took place matters, and not which other roles accept it.
pub fn Role.accepts_session(self, session: Session) -> Bool {
  (session.charity == @charity and session.role == @name)
    or @sessions_from.any(other => session.charity == other.charity and session.role == other.role)
}

pub data Need {
  kind: CheckKind,
  needed_for: Stage,
  count: Positive = 1,
  valid_months: Positive? = none,
}

// Returns the rest of a role's needs that are for the same kind of check as this one.
internal fn other_needs(need: Need, needs: [Need]) -> List<Need> {
  needs.filter(other => other.kind == need.kind and other != need)
}

// A charity accepts the checks of one kind that a partner has issued itself.
pub data Acceptance { charity: Name, issuer: Name, kind: CheckKind, on: Date, until: Date? = none }
  where on <= (until else on), "ends before it begins"

pub data AcceptanceEnded { charity: Name, issuer: Name, kind: CheckKind, on: Date }

// A volunteer lets one charity see all that another has recorded about them on one subject.
pub data Consent {
  volunteer: Name,
  issuer: Name,
  recipient: Name,
  subject: Subject,
  on: Date,
  until: Date? = none,
} where on <= (until else on), "ends before it begins"

pub data ConsentWithdrawn {
  volunteer: Name,
  issuer: Name,
  recipient: Name,
  subject: Subject,
  on: Date,
}

pub type Outcome = passed | failed

// The result of a check that the issuer carried out itself.
pub data Check {
  id: Name,
  volunteer: Name,
  issuer: Name,
  kind: CheckKind,
  source: Name,  // The referee, or the agency that did the background check.
  outcome: Outcome,
  on: Date,
  until: Date? = none,  // The last day on which the issuer stands by a pass.
} where on <= (until else on), "ends before it begins"

// The issuer takes back the result that has this id.
pub data Revocation { id: Name, on: Date }

// A charity files a copy of a partner's check under an id of its own. `copy_of` may itself be a
// copy.
// Holding a copy gives no rights: a check is always judged as its issuer's.
pub data Borrowing { id: Name, copy_of: Name, charity: Name, on: Date }

pub data Session {
  id: Name,
  volunteer: Name,
  supervisor: Name,
  charity: Name,
  role: Name,
  kind: SessionKind,
  on: Date,
} where volunteer != supervisor, "nobody can supervise themselves"

pub fn Session.role_id(self) -> RoleId { RoleId { charity: @charity, role: @role } }

internal spec fn is_oldest_first(sessions: [Session]) -> Bool {
  every i in 0..sessions.size {
    every j in 0..i { sessions[j].on <= sessions[i].on }
  }
}

// One volunteer's sessions of one kind, in one role at one charity on one day. They count as one,
// whoever supervised them.
internal data Shift { volunteer: Name, charity: Name, role: Name, kind: SessionKind, on: Date }

internal fn Session.shift(self) -> Shift {
  Shift { volunteer: @volunteer, charity: @charity, role: @role, kind: @kind, on: @on }
}

// With no `until`, the volunteer is away until they're recorded as having returned.
pub data Away { volunteer: Name, on: Date, until: Date? = none }
  where on <= (until else on), "ends before it begins"

// The first day back, which ends every period away that began before it. It can't lengthen one, so
// the day before it has to be on record as a day away.
pub data Returned { volunteer: Name, on: Date }

// A charity vouches for someone's experience in a role, which is how it gets its first supervisor.
pub data Appointment { volunteer: Name, charity: Name, role: Name, on: Date, until: Date? = none }
  where on <= (until else on), "ends before it begins"

pub data AppointmentEnded { volunteer: Name, charity: Name, role: Name, on: Date }

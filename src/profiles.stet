// All that's on record about one volunteer or one charity, arranged for lookup.
import time { Date }
import ./absences { Absences }
import ./names { Name }
import ./records { Check, CheckKind, Role, RoleId, Session, Subject }
import ./timeline { Timeline }
import ./versions { Versions }

pub data Sharing { issuer: Name, recipient: Name, subject: Subject }

// A volunteer as the register has them, with all of their sessions in file order, sound or not.
pub data FiledVolunteer { volunteer: Volunteer, sessions: List<Session> = [] }

// It has no sessions, since only a review can tell which of those may be relied on.
pub data Volunteer {
  name: Name,
  checks: List<Check> = [],
  revoked_from: Map<Name, Date> = Map(),  // By the check's id.
  consents: Map<Sharing, Timeline> = Map(),
  appointments: Map<RoleId, Timeline> = Map(),
  absences: Absences = Absences.new(),
}

// A charity may see its own records of a volunteer. For any others it needs consent on that day.
pub fn Volunteer.lets_see(
  self,
  recipient: Name,
  issuer: Name,
  subject: Subject,
  day: Date,
) -> Bool {
  claim result == (recipient == issuer or @consents_to(issuer, recipient, subject, day))

  if recipient == issuer { return true }
  consent = @consents.get(Sharing { issuer, recipient, subject }) else return false
  consent.holds(day)
}

pub spec fn Volunteer.consents_to(self, from: Name, to: Name, subject: Subject, day: Date) -> Bool {
  @consents.get(Sharing { issuer: from, recipient: to, subject }) is some(consent)
    and consent.is_in_force(day)
}

pub spec fn Volunteer.consents_to_check(self, checked: Check, to: Name, day: Date) -> Bool {
  match checked.kind {
    :reference => @consents_to(checked.issuer, to, :reference, day)
    :background => @consents_to(checked.issuer, to, :background, day)
  }
}

// `after` is the same person, with this consent in force on this day as well as their others.
pub spec fn Volunteer.gains_consent(self, after: Volunteer, added: Sharing, day: Date) -> Bool {
  identical(after, Volunteer { ..self, consents: after.consents }) and every it: Sharing {
    after.consents_to(it.issuer, it.recipient, it.subject, day)
      == (it == added or @consents_to(it.issuer, it.recipient, it.subject, day))
  }
}

pub fn Volunteer.is_revoked(self, result_id: Name, day: Date) -> Bool {
  @revoked_from.get(result_id) is some(date) and date <= day
}

pub data Trust { issuer: Name, kind: CheckKind }

pub data Charity {
  name: Name,
  roles: Map<Name, Versions> = Map(),
  acceptances: Map<Trust, Timeline> = Map(),
}

// Returns the version of the role that's in force on this day, if it has begun.
pub fn Charity.role_on(self, name: Name, day: Date) -> read Role? {
  claim (result is not none) == @has_begun(name, day)
  claim if result is some(role) {
    @roles.get(name) is some(versions) and versions.is_current(role, day)
  }

  versions = try @roles.get(name)
  versions.on(day)
}

// Each version of a role is this charity's, and is filed under that role's name.
pub spec fn Charity.has_own_roles(self) -> Bool {
  every name, versions in @roles {
    every role in versions.oldest_first { role.charity == @name and role.name == name }
  }
}

pub spec fn Charity.has_begun(self, role: Name, day: Date) -> Bool {
  @roles.get(role) is some(versions) and versions.oldest_first.any(version => version.on <= day)
}

// Acceptance doesn't chain: this never asks whose checks a partner accepts in turn.
pub fn Charity.accepts(self, issuer: Name, kind: CheckKind, day: Date) -> Bool {
  claim result == (issuer == @name or @trusts(issuer, kind, day))

  if issuer == @name { return true }
  acceptance = @acceptances.get(Trust { issuer, kind }) else return false
  acceptance.holds(day)
}

pub spec fn Charity.trusts(self, issuer: Name, kind: CheckKind, day: Date) -> Bool {
  @acceptances.get(Trust { issuer, kind }) is some(acceptance) and acceptance.is_in_force(day)
}

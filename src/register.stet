// Takes in records, and refuses those that make no sense. It's strict about names, because a
// misspelled withdrawal or failure that was filed away silently would leave someone exposed.
part filing

import time { Date }
import ./application { Application }
import ./names { Name, source_key }
import ./profiles { Charity, FiledVolunteer, Sharing, Trust, Volunteer }
import ./records {
  Acceptance, AcceptanceEnded, Appointment, AppointmentEnded, Away, Borrowing, Check, Consent,
  ConsentWithdrawn, Member, Positive, Record, Returned, Revocation, Role, RoleId, Session,
}
import ./timeline { Decision, Timeline }
import ./versions { Versions }

pub type Problem =
  | unknown_charity(Name)
  | unknown_volunteer(Name)
  | unknown_role(charity: Name, role: Name)
  | unknown_check(Name)
  | duplicate(Name)
  | own_partner(Name)
  | own_source(Name)
  | blank_source
  | before_check(Name)
  | only_a_copy(Name)
  | no_consent(issuer: Name, recipient: Name)
  | nothing_to_end

Problem is Shown {
  fn text(self) -> Text {
    match self {
      :unknown_charity(name) => "there's no charity '{name}'"
      :unknown_volunteer(name) => "there's no volunteer '{name}'"
      :unknown_role(charity, role) => "'{charity}' has no role '{role}' on that day"
      :unknown_check(id) => "there's no check '{id}'"
      :duplicate(name) => "'{name}' is already on record"
      :own_partner(name) => "'{name}' can't be its own partner"
      :own_source(name) => "'{name}' can't be the source of their own check"
      :blank_source => "the source has only spaces and invisible characters"
      :before_check(id) => "it's dated before check '{id}'"
      :only_a_copy(id) => "'{id}' is a copy, and only the issuer's original can be revoked"
      :no_consent(issuer, recipient) =>
        "the volunteer doesn't consent on that day to share this from '{issuer}' with '{recipient}'"
      :nothing_to_end => "no earlier record matches what this one ends"
    }
  }
}

pub type Register {
  internal readonly charities: Map<Name, Charity> = Map(),
  internal readonly volunteers: Map<Name, FiledVolunteer> = Map(),
  internal readonly sessions: Map<Name, Session> = Map(),
  checks: Map<Name, Check> = Map(),
  copies: Map<Name, FiledCopy> = Map(),
}
  // Everyone is filed under their own name, with their own records and nobody else's.
  claim every name, filed in @volunteers {
    filed.volunteer.name == name
      and filed.volunteer.checks.all(checked => checked.volunteer == name)
      and filed.sessions.all(
        session => session.volunteer == name and @sessions.get(session.id) == session
      )
  }

  // Every check's source names somebody.
  claim every _, filed in @volunteers {
    every checked in filed.volunteer.checks { not source_key(checked.source).is_empty() }
  }

  // Nobody vouches for themselves.
  claim every name, filed in @volunteers {
    every checked in filed.volunteer.checks { source_key(checked.source) != source_key(name) }
  }

  claim every name, charity in @charities { charity.name == name and charity.has_own_roles() }
  claim every id, session in @sessions {
    session.id == id
      and @volunteers.get(session.volunteer) is some(filed)
      and filed.sessions.has(session)
  }

  claim every id, checked in @checks { checked.id == id and @volunteers.has(checked.volunteer) }

  // No copy passes for an original, and each leads back to one.
  claim every id, filed in @copies {
    filed.borrowing.id == id
      and not @checks.has(id)
      and @checks.has(filed.original)
      and follows_its_source(filed, @copies)
  }

// `original` is the id at the start of the chain, so that adding a copy doesn't have to walk it.
// `depth` is the number of links in the chain, which shows that walking it comes to an end.
type FiledCopy { borrowing: Borrowing, original: Name, depth: Positive }

// A check as its issuer recorded it, and the copies that lead from it to the id that was asked for.
pub data Trail { original: Check, copies: List<Link> }

// `lacked_consent` goes by all that's on file now, so a late record can change it.
pub data Link { borrowing: Borrowing, lacked_consent: Bool }

pub fn Register.new() -> Register {
  claim result.charities.is_empty() and result.volunteers.is_empty() and result.sessions.is_empty()
  claim every id: Name { not result.can_trace(id) }

  Register {}
}

// Adds a record, or fails and changes nothing. Dates may come in any order, but a record has to be
// added after those that it names.
pub fn Register.add(edit self, record: Record) fails Problem {
  // Every answer about a volunteer is worked out from these, so a copy can't change one.
  claim if record is :borrowing(_) {
    identical(@volunteers, old @volunteers)
      and identical(@charities, old @charities)
      and identical(@sessions, old @sessions)
  }

  // A record is refused exactly if it makes no sense.
  claim succeeds == (old self).takes(record)
  claim if fails { identical(self, old self) }

  // Nobody joins but by their own record, and nobody is lost.
  claim if succeeds {
    every name: Name {
      @charities.has(name) == ((old @charities).has(name) or record == :charity(Member { name }))
        and @volunteers.has(name)
          == ((old @volunteers).has(name) or record == :volunteer(Member { name }))
    }
  }

  // A decision is filed under the people, charities and kind that it names, and under no others. No
  // other record adds one or takes one away.
  claim if succeeds {
    every person: Name {
      every sharing: Sharing {
        @consents_filed(person, sharing)
          == (old self).consents_filed(person, sharing) + consents_in(record, person, sharing)
      }
    }
  }

  claim if succeeds {
    every charity: Name {
      every trust: Trust {
        @acceptances_filed(charity, trust)
          == (old self).acceptances_filed(charity, trust) + acceptances_in(record, charity, trust)
      }
    }
  }

  claim if succeeds {
    every person: Name {
      every id: RoleId {
        @appointments_filed(person, id)
          == (old self).appointments_filed(person, id) + appointments_in(record, person, id)
      }
    }
  }

  // A revocation takes back just the check that it names, from its own day, and for good.
  claim if succeeds {
    every person: Name {
      every id: Name {
        every day: Date {
          @is_revoked(person, id, day)
            == ((old self).is_revoked(person, id, day)
              or (old self).revokes(record, person, id, day))
        }
      }
    }
  }

  // The same goes for checks, sessions, roles and time away.
  claim if succeeds {
    every person: Name {
      @checks_filed(person) == (old self).checks_filed(person) + checks_in(record, person)
        and @sessions_filed(person)
          == (old self).sessions_filed(person) + sessions_in(record, person)
    }
  }

  claim if succeeds {
    every id: RoleId {
      every role: Role {
        @has_version(id, role) == ((old self).has_version(id, role) or defines(record, id, role))
      }
    }
  }

  claim if succeeds {
    every person: Name {
      every day: Date {
        @was_away(person, day) == (old self).is_away_after(record, person, day)
      }
    }
  }

  // An id stands for the check or the copy that was filed under it, for good.
  claim if succeeds {
    every id: Name {
      @check_with(id) == (check_in(record, id) else (old self).check_with(id))
        and @copy_with(id) == (copy_in(record, id) else (old self).copy_with(id))
    }
  }

  claim every id: Name {
    if (old self).can_trace(id) {
      @check_with(id) == (old self).check_with(id) and @copy_with(id) == (old self).copy_with(id)
    }
  }

  match record {
    :charity(member) => @add_charity(member.name)
    :volunteer(member) => @add_volunteer(member.name)
    :role(role) => @add_role(role)
    :acceptance(acceptance) => @accept(acceptance)
    :acceptance_ended(ended) => @end_acceptance(ended)
    :consent(consent) => @give_consent(consent)
    :consent_withdrawn(withdrawn) => @withdraw_consent(withdrawn)
    :check_result(checked) => @add_check(checked)
    :revocation(revocation) => @revoke(revocation)
    :borrowing(borrowing) => @borrow(borrowing)
    :session(session) => @add_session(session)
    :away(away) => @leave(away)
    :returned(returned) => @come_back(returned)
    :appointment(appointment) => @appoint(appointment)
    :appointment_ended(ended) => @end_appointment(ended)
  }
}

internal fn Register.charity(self, name: Name) -> read Charity {
  @charities.get(name) else fail Problem.unknown_charity(name)
}

internal fn Register.volunteer(self, name: Name) -> read Volunteer {
  @filed_volunteer(name).volunteer
}

internal fn Register.filed_volunteer(self, name: Name) -> read FiledVolunteer {
  @volunteers.get(name) else fail Problem.unknown_volunteer(name)
}

// Returns all of the person's sessions, sound or not.
internal fn Register.sessions_in_file_order(self, person: Name) -> [Session] {
  claim result == @sessions_filed(person)

  if @volunteers.get(person) is some(filed) { filed.sessions } else { [] }
}

// Says whether the charity has a role of this name, whenever it begins.
internal fn Register.knows_role(self, id: RoleId) -> Bool {
  @charities.get(id.charity) is some(charity) and charity.roles.has(id.role)
}

internal fn Register.application(self, volunteer: Name, id: RoleId, day: Date) -> Application {
  charity = @charity(id.charity)
  role = charity.role_on(id.role, day) else fail Problem.unknown_role(id.charity, id.role)
  Application { volunteer: @volunteer(volunteer), charity, role, day }
}

// Follows a check, or any copy of one, back to its issuer.
pub fn Register.trail(self, id: Name) -> Trail fails Problem {
  claim terminates
  claim succeeds == @can_trace(id)
  claim if succeeds { @leads_to(result, id) }

  // It ends at the check that was named when the copy was filed, and so whose consent was tested.
  claim if succeeds { result.original.id == @original_id(id) }

  // A copy is marked exactly if its borrower had no consent that day to see the issuer's checks.
  claim if succeeds {
    @volunteers.get(result.original.volunteer)?.volunteer is some(person)
      and every link in result.copies {
        Borrowing { charity, on, .. } = link.borrowing
        link.lacked_consent
          == (charity != result.original.issuer
            and not person.consents_to_check(result.original, charity, on))
      }
  }

  var copies = List<Borrowing>(), at = id
  while @copies.get(at) is some(filed) {
    invariant @original_id(at) == @original_id(id) and @can_trace(at) == @can_trace(id)
    invariant every link in copies { @copy_with(link.id) == link }
    invariant every i in 0..copies.size {
      copies[i].id == if i == 0 { id } else { copies[i - 1].copy_of }
    }

    invariant at == if copies.is_empty() { id } else { copies[copies.size - 1].copy_of }
    decreases depth_of(at, @copies)

    copies.push(filed.borrowing)
    at = filed.borrowing.copy_of
  }

  original = @checks.get(at) else fail Problem.unknown_check(at)
  volunteer = @volunteers[original.volunteer].volunteer
  copies.reverse()
  links = copies.map(borrowing => {
    Borrowing { charity, on, .. } = borrowing
    is_allowed = volunteer.lets_see(charity, original.issuer, original.kind.subject, on)
    Link { borrowing, lacked_consent: not is_allowed }
  })

  Trail { original, copies: links }
}

fn Register.add_charity(edit self, name: Name) {
  if @charities.has(name) { fail Problem.duplicate(name) }
  @charities[name] = Charity { name }
}

fn Register.add_volunteer(edit self, name: Name) {
  if @volunteers.has(name) { fail Problem.duplicate(name) }
  @volunteers[name] = FiledVolunteer { volunteer: Volunteer { name } }
}

fn Register.add_role(edit self, role: Role) {
  // Only the charities have to exist yet, since two roles may accept each other's sessions.
  for other in role.sessions_from { _ = @charity(other.charity) }
  edit charity = @charities.get(role.charity) else fail Problem.unknown_charity(role.charity)
  edit versions = charity.roles.get_or_insert(role.name, Versions.new())
  if not versions.add(role) { fail Problem.duplicate(role.name) }
}

fn Register.verify_partners(self, one: Name, other: Name) {
  _ = @charity(one)
  _ = @charity(other)
  if one == other { fail Problem.own_partner(one) }
}

fn Register.accept(edit self, acceptance: Acceptance) {
  Acceptance { charity: name, issuer, kind, on, until } = acceptance
  @verify_partners(name, issuer)
  edit charity = @charities[name]
  charity.acceptances.get_or_insert(Trust { issuer, kind }, Timeline {}).grant(on, until)
}

fn Register.end_acceptance(edit self, ended: AcceptanceEnded) {
  AcceptanceEnded { charity: name, issuer, kind, on } = ended
  @verify_partners(name, issuer)
  edit charity = @charities[name]
  edit acceptance = charity.acceptances.get(Trust { issuer, kind }) else fail Problem.nothing_to_end
  if not acceptance.end(on) { fail Problem.nothing_to_end }
}

fn Register.give_consent(edit self, consent: Consent) {
  Consent { volunteer: name, issuer, recipient, subject, on, until } = consent
  @verify_partners(issuer, recipient)
  edit filed = @volunteers.get(name) else fail Problem.unknown_volunteer(name)
  sharing = Sharing { issuer, recipient, subject }
  filed.volunteer.consents.get_or_insert(sharing, Timeline {}).grant(on, until)
}

fn Register.withdraw_consent(edit self, withdrawn: ConsentWithdrawn) {
  // The claim of `add` on refusals is slow to prove without this one.
  claim succeeds == (old self).takes(:consent_withdrawn(withdrawn))

  // It holds from its own day, even against a consent of that day, until there's a later one.
  claim if succeeds {
    @volunteers.get(withdrawn.volunteer)?.volunteer is some(person)
      and person.consents.get(Sharing {
        issuer: withdrawn.issuer,
        recipient: withdrawn.recipient,
        subject: withdrawn.subject,
      }) is some(timeline)
      and timeline.is_ended_from(withdrawn.on)
  }

  ConsentWithdrawn { volunteer: name, issuer, recipient, subject, on } = withdrawn
  @verify_partners(issuer, recipient)
  edit filed = @volunteers.get(name) else fail Problem.unknown_volunteer(name)
  sharing = Sharing { issuer, recipient, subject }
  edit consent = filed.volunteer.consents.get(sharing) else fail Problem.nothing_to_end
  if not consent.end(on) { fail Problem.nothing_to_end }
}

fn Register.verify_new_check_id(self, id: Name) {
  if @checks.has(id) or @copies.has(id) { fail Problem.duplicate(id) }
}

fn Register.add_check(edit self, checked: Check) {
  // The claim of `add` on refusals is slow to prove without this one.
  claim succeeds == (old self).takes(:check_result(checked))

  @verify_new_check_id(checked.id)
  _ = @charity(checked.issuer)
  name = checked.volunteer
  edit filed = @volunteers.get(name) else fail Problem.unknown_volunteer(name)
  source = source_key(checked.source)
  if source.is_empty() { fail Problem.blank_source }
  if source == source_key(name) { fail Problem.own_source(name) }
  filed.volunteer.checks.push(checked)
  @checks[checked.id] = checked
}

fn Register.revoke(edit self, revocation: Revocation) {
  // The claim of `add` on revocations is slow to prove without this one.
  claim if succeeds {
    every person: Name {
      every id: Name {
        every day: Date {
          @is_revoked(person, id, day)
            == ((old self).is_revoked(person, id, day)
              or (old self).revokes(:revocation(revocation), person, id, day))
        }
      }
    }
  }

  Revocation { id, on } = revocation
  if @copies.has(id) { fail Problem.only_a_copy(id) }
  checked = @checks.get(id) else fail Problem.unknown_check(id)
  if on < checked.on { fail Problem.before_check(id) }
  edit volunteer = @volunteers[checked.volunteer].volunteer
  edit from = volunteer.revoked_from.get_or_insert(id, on)
  if on < from { from = on }
}

fn Register.borrow(edit self, borrowing: Borrowing) {
  // The claim of `add` on refusals is slow to prove without this one.
  claim succeeds == (old self).takes(:borrowing(borrowing))

  // A copy is only filed if the volunteer lets the borrower see the issuer's checks on that day.
  claim if succeeds {
    @copies.get(borrowing.id) is some(filed)
      and @checks.get(filed.original) is some(issued)
      and (issued.issuer == borrowing.charity
        or @volunteers[issued.volunteer].volunteer.consents_to_check(
          issued, borrowing.charity, borrowing.on,
        ))
  }

  Borrowing { id, copy_of, charity, on } = borrowing
  @verify_new_check_id(id)
  lent = @copies.get(copy_of)
  original_id = lent?.original else copy_of
  original = @checks.get(original_id) else fail Problem.unknown_check(copy_of)
  @verify_partners(lent?.borrowing.charity else original.issuer, charity)
  if on < (lent?.borrowing.on else original.on) { fail Problem.before_check(copy_of) }

  // The consent has to name the issuer, and not whoever passes the copy on.
  volunteer = @volunteer(original.volunteer)
  if not volunteer.lets_see(charity, original.issuer, original.kind.subject, on) {
    fail Problem.no_consent(original.issuer, charity)
  }

  depth = (lent?.depth else 0) + 1
  @copies[id] = FiledCopy { borrowing, original: original_id, depth }
}

fn Register.add_session(edit self, session: Session) {
  // The claim of `add` on refusals is slow to prove without this one.
  claim succeeds == (old self).takes(:session(session))

  if @sessions.has(session.id) { fail Problem.duplicate(session.id) }
  _ = @application(session.volunteer, session.role_id(), session.on)
  _ = @volunteer(session.supervisor)
  @volunteers[session.volunteer].sessions.push(session)
  @sessions[session.id] = session
}

fn Register.leave(edit self, away: Away) {
  Away { volunteer: name, on, until } = away
  edit filed = @volunteers.get(name) else fail Problem.unknown_volunteer(name)
  filed.volunteer.absences.add(on, until)
}

fn Register.come_back(edit self, returned: Returned) {
  Returned { volunteer: name, on } = returned
  edit filed = @volunteers.get(name) else fail Problem.unknown_volunteer(name)
  if not filed.volunteer.absences.come_back(on) { fail Problem.nothing_to_end }
}

fn Register.appoint(edit self, appointment: Appointment) {
  Appointment { volunteer: name, charity, role, on, until } = appointment
  id = RoleId { charity, role }
  _ = @application(name, id, on)
  @volunteers[name].volunteer.appointments.get_or_insert(id, Timeline {}).grant(on, until)
}

fn Register.end_appointment(edit self, ended: AppointmentEnded) {
  AppointmentEnded { volunteer: name, charity, role, on } = ended
  edit filed = @volunteers.get(name) else fail Problem.unknown_volunteer(name)
  edit appointment =
    filed.volunteer.appointments.get(RoleId { charity, role }) else fail Problem.nothing_to_end
  if not appointment.end(on) { fail Problem.nothing_to_end }
}

// The terms for the register's claims: what's on file in each place, and what a record adds there.
part of register

spec fn Register.takes(self, record: Record) -> Bool {
  match record {
    :charity(it) => not @charities.has(it.name)
    :volunteer(it) => not @volunteers.has(it.name)
    :role(it) => @charities.get(it.charity) is some(charity)
      and it.sessions_from.all(other => @charities.has(other.charity))
      and not (charity.roles.get(it.name) is some(versions)
        and versions.oldest_first.any(version => version.on == it.on))
    :acceptance(it) => @are_partners(it.charity, it.issuer)
    :acceptance_ended(it) => @are_partners(it.charity, it.issuer)
      and was_granted_by(
        @acceptances_filed(it.charity, Trust { issuer: it.issuer, kind: it.kind }),
        it.on,
      )
    :consent(it) => @are_partners(it.issuer, it.recipient) and @volunteers.has(it.volunteer)
    :consent_withdrawn(it) => @are_partners(it.issuer, it.recipient)
      and was_granted_by(
        @consents_filed(it.volunteer, Sharing {
          issuer: it.issuer,
          recipient: it.recipient,
          subject: it.subject,
        }),
        it.on,
      )
    :check_result(it) => not @can_trace(it.id)
      and @charities.has(it.issuer)
      and @volunteers.has(it.volunteer)
      and not source_key(it.source).is_empty()
      and source_key(it.source) != source_key(it.volunteer)
    :revocation(it) => @checks.get(it.id) is some(checked) and checked.on <= it.on
    :borrowing(it) => not @can_trace(it.id) and @may_borrow(it)
    :session(it) => not @sessions.has(it.id)
      and @volunteers.has(it.volunteer)
      and @volunteers.has(it.supervisor)
      and @has_role(it.charity, it.role, it.on)
    :away(it) => @volunteers.has(it.volunteer)
    :returned(it) => @volunteers.get(it.volunteer)?.volunteer is some(person)
      and person.absences.covers(it.on.day_number() - 1)
    :appointment(it) => @volunteers.has(it.volunteer) and @has_role(it.charity, it.role, it.on)
    :appointment_ended(it) => was_granted_by(
      @appointments_filed(it.volunteer, RoleId { charity: it.charity, role: it.role }),
      it.on,
    )
  }
}

spec fn was_granted_by(decisions: [Decision], day: Date) -> Bool {
  decisions.any(decision => decision.ruling is :granted(_) and decision.on <= day)
}

spec fn Register.are_partners(self, one: Name, other: Name) -> Bool {
  one != other and @charities.has(one) and @charities.has(other)
}

internal spec fn Register.has_role(self, charity: Name, role: Name, day: Date) -> Bool {
  @charities.get(charity) is some(it) and it.has_begun(role, day)
}

// The lender has it by then, and the volunteer lets the borrower see the issuer's checks.
spec fn Register.may_borrow(self, wanted: Borrowing) -> Bool {
  issued = @check_with(@original_id(wanted.copy_of)) else return false
  lent = @copy_with(wanted.copy_of)
  @are_partners(lent?.charity else issued.issuer, wanted.charity)
    and (lent?.on else issued.on) <= wanted.on
    and @volunteers.get(issued.volunteer)?.volunteer is some(person)
    and (issued.issuer == wanted.charity
      or person.consents_to_check(issued, wanted.charity, wanted.on))
}

spec fn decisions_in(timeline: read Timeline?) -> [Decision] {
  if timeline is some(found) { found.decisions } else { [] }
}

internal spec fn Register.consents_filed(self, person: Name, sharing: Sharing) -> [Decision] {
  if @volunteers.get(person)?.volunteer is some(it) {
    decisions_in(it.consents.get(sharing))
  } else {
    []
  }
}

spec fn consents_in(record: Record, person: Name, sharing: Sharing) -> [Decision] {
  place = (person, sharing.issuer, sharing.recipient, sharing.subject)
  match record {
    :consent(it) if (it.volunteer, it.issuer, it.recipient, it.subject) == place => [
      Decision { on: it.on, ruling: :granted(it.until) },
    ]
    :consent_withdrawn(it) if (it.volunteer, it.issuer, it.recipient, it.subject) == place => [
      Decision { on: it.on, ruling: :ended },
    ]
    else => []
  }
}

internal spec fn Register.acceptances_filed(self, charity: Name, trust: Trust) -> [Decision] {
  if @charities.get(charity) is some(it) { decisions_in(it.acceptances.get(trust)) } else { [] }
}

spec fn acceptances_in(record: Record, charity: Name, trust: Trust) -> [Decision] {
  place = (charity, trust.issuer, trust.kind)
  match record {
    :acceptance(it) if (it.charity, it.issuer, it.kind) == place => [
      Decision { on: it.on, ruling: :granted(it.until) },
    ]
    :acceptance_ended(it) if (it.charity, it.issuer, it.kind) == place => [
      Decision { on: it.on, ruling: :ended },
    ]
    else => []
  }
}

internal spec fn Register.appointments_filed(self, person: Name, id: RoleId) -> [Decision] {
  if @volunteers.get(person)?.volunteer is some(it) {
    decisions_in(it.appointments.get(id))
  } else {
    []
  }
}

spec fn appointments_in(record: Record, person: Name, id: RoleId) -> [Decision] {
  place = (person, id.charity, id.role)
  match record {
    :appointment(it) if (it.volunteer, it.charity, it.role) == place => [
      Decision { on: it.on, ruling: :granted(it.until) },
    ]
    :appointment_ended(it) if (it.volunteer, it.charity, it.role) == place => [
      Decision { on: it.on, ruling: :ended },
    ]
    else => []
  }
}

internal spec fn Register.is_revoked(self, person: Name, id: Name, day: Date) -> Bool {
  @volunteers.get(person)?.volunteer is some(it)
    and it.revoked_from.get(id) is some(date)
    and date <= day
}

spec fn Register.revokes(self, record: Record, person: Name, id: Name, day: Date) -> Bool {
  record is :revocation(it)
    and it.id == id
    and it.on <= day
    and @checks.get(id) is some(checked)
    and checked.volunteer == person
}

spec fn Register.checks_filed(self, person: Name) -> [Check] {
  if @volunteers.get(person)?.volunteer is some(it) { it.checks } else { [] }
}

spec fn checks_in(record: Record, person: Name) -> [Check] {
  if record is :check_result(it) and it.volunteer == person { [it] } else { [] }
}

internal spec fn Register.sessions_filed(self, person: Name) -> [Session] {
  if @volunteers.get(person) is some(it) { it.sessions } else { [] }
}

spec fn sessions_in(record: Record, person: Name) -> [Session] {
  if record is :session(it) and it.volunteer == person { [it] } else { [] }
}

internal spec fn Register.has_version(self, id: RoleId, role: Role) -> Bool {
  @charities.get(id.charity) is some(charity)
    and charity.roles.get(id.role) is some(versions)
    and versions.oldest_first.has(role)
}

spec fn defines(record: Record, id: RoleId, role: Role) -> Bool {
  record is :role(it) and it == role and it.charity == id.charity and it.name == id.role
}

spec fn Register.was_away(self, person: Name, day: Date) -> Bool {
  @volunteers.get(person)?.volunteer is some(it) and it.absences.covers(day.day_number())
}

// Whether the person is away on this day, once the record has been added.
spec fn Register.is_away_after(self, record: Record, person: Name, day: Date) -> Bool {
  filed = @volunteers.get(person)?.volunteer else return false
  number = day.day_number()
  match record {
    :away(it) if it.volunteer == person =>
      filed.absences.covers(number) or filed.absences.would_cover(it.on, it.until, number)
    :returned(it) if it.volunteer == person => filed.absences.covers_despite(it.on, number)
    else => filed.absences.covers(number)
  }
}

internal spec fn Register.check_with(self, id: Name) -> Check? { @checks.get(id) }
internal spec fn Register.copy_with(self, id: Name) -> Borrowing? { @copies.get(id)?.borrowing }
internal spec fn Register.can_trace(self, id: Name) -> Bool { @checks.has(id) or @copies.has(id) }
spec fn Register.original_id(self, id: Name) -> Name { @copies.get(id)?.original else id }

spec fn check_in(record: Record, id: Name) -> Check? {
  if record is :check_result(it) and it.id == id { it } else { none }
}

spec fn copy_in(record: Record, id: Name) -> Borrowing? {
  if record is :borrowing(it) and it.id == id { it } else { none }
}

// It starts at an issuer's own check and ends at this id. Each link is on file, and is a copy of
// the one before it.
internal spec fn Register.leads_to(self, trail: Trail, id: Name) -> Bool {
  original = trail.original
  copies = trail.copies.map(link => link.borrowing)
  @check_with(original.id) == original
    and (if copies.is_empty() { original.id } else { copies[copies.size - 1].id }) == id
    and every i in 0..copies.size {
      @copy_with(copies[i].id) == copies[i]
        and copies[i].copy_of == if i == 0 { original.id } else { copies[i - 1].id }
    }
}

spec fn depth_of(id: Name, copies: Map<Name, FiledCopy>) -> Int { copies.get(id)?.depth else 0 }

// A copy has the same original as what it's a copy of, and is one link further from it.
spec fn follows_its_source(filed: FiledCopy, copies: Map<Name, FiledCopy>) -> Bool {
  source = filed.borrowing.copy_of
  filed.original == (copies.get(source)?.original else source)
    and filed.depth == depth_of(source, copies) + 1
}

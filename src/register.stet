// Takes in records, and refuses those that make no sense. It's strict about names, because a
// misspelled withdrawal or failure that was filed away silently would leave someone exposed.
import ./profiles { Charity, Sharing, Trust, Volunteer }
import ./records {
  Acceptance, AcceptanceEnded, Check, Consent, ConsentWithdrawn, Name, Record, Revocation,
}
import ./timeline { Timeline }

pub type Problem =
  | unknown_charity(Name)
  | unknown_volunteer(Name)
  | unknown_check(Name)
  | duplicate(Name)
  | own_partner(Name)
  | before_check(Name)
  | nothing_to_end

Problem is Shown {
  fn text(self) -> Text {
    match self {
      :unknown_charity(name) => "there's no charity '{name}'"
      :unknown_volunteer(name) => "there's no volunteer '{name}'"
      :unknown_check(id) => "there's no check '{id}'"
      :duplicate(name) => "'{name}' is already on record"
      :own_partner(name) => "'{name}' can't be its own partner"
      :before_check(id) => "it's dated before check '{id}'"
      :nothing_to_end => "no earlier record matches what this one ends"
    }
  }
}

pub type Register {
  pub readonly charities: Map<Name, Charity> = Map(),
  pub readonly volunteers: Map<Name, Volunteer> = Map(),
  checks: Map<Name, Check> = Map(),
}

pub fn Register.new() -> Register { Register {} }

// Adds a record, or fails and changes nothing. Dates may come in any order, but a record has to be
// added after those that it names.
pub fn Register.add(edit self, record: Record) {
  match record {
    :charity(member) => @add_charity(member.name)
    :volunteer(member) => @add_volunteer(member.name)
    :acceptance(acceptance) => @accept(acceptance)
    :acceptance_ended(ended) => @end_acceptance(ended)
    :consent(consent) => @give_consent(consent)
    :consent_withdrawn(withdrawn) => @withdraw_consent(withdrawn)
    :check_result(checked) => @add_check(checked)
    :revocation(revocation) => @revoke(revocation)
  }
}

pub fn Register.charity(self, name: Name) -> read Charity {
  @charities.get(name) else fail Problem.unknown_charity(name)
}

pub fn Register.volunteer(self, name: Name) -> read Volunteer {
  @volunteers.get(name) else fail Problem.unknown_volunteer(name)
}

fn Register.add_charity(edit self, name: Name) {
  if @charities.has(name) { fail Problem.duplicate(name) }
  @charities[name] = Charity { name }
}

fn Register.add_volunteer(edit self, name: Name) {
  if @volunteers.has(name) { fail Problem.duplicate(name) }
  @volunteers[name] = Volunteer {}
}

fn Register.verify_partners(self, one: Name, other: Name) {
  _ = @charity(one)
  _ = @charity(other)
  if one == other { fail Problem.own_partner(one) }
}

fn Register.accept(edit self, acceptance: Acceptance) {
  Acceptance { charity: name, issuer, kind, on, until } = acceptance
  @verify_partners(name, issuer)
  edit charity = @charities[name]
  charity.acceptances.get_or_insert(Trust { issuer, kind }, Timeline {}).grant(on, until)
}

fn Register.end_acceptance(edit self, ended: AcceptanceEnded) {
  AcceptanceEnded { charity: name, issuer, kind, on } = ended
  @verify_partners(name, issuer)
  edit charity = @charities[name]
  edit acceptance = charity.acceptances.get(Trust { issuer, kind }) else fail Problem.nothing_to_end
  acceptance.end(on)
}

fn Register.give_consent(edit self, consent: Consent) {
  Consent { volunteer: name, issuer, recipient, subject, on, until } = consent
  @verify_partners(issuer, recipient)
  edit volunteer = @volunteers.get(name) else fail Problem.unknown_volunteer(name)
  sharing = Sharing { issuer, recipient, subject }
  volunteer.consents.get_or_insert(sharing, Timeline {}).grant(on, until)
}

fn Register.withdraw_consent(edit self, withdrawn: ConsentWithdrawn) {
  ConsentWithdrawn { volunteer: name, issuer, recipient, subject, on } = withdrawn
  @verify_partners(issuer, recipient)
  edit volunteer = @volunteers.get(name) else fail Problem.unknown_volunteer(name)
  sharing = Sharing { issuer, recipient, subject }
  edit consent = volunteer.consents.get(sharing) else fail Problem.nothing_to_end
  consent.end(on)
}

fn Register.add_check(edit self, checked: Check) {
  if @checks.has(checked.id) { fail Problem.duplicate(checked.id) }
  _ = @charity(checked.issuer)
  name = checked.volunteer
  edit volunteer = @volunteers.get(name) else fail Problem.unknown_volunteer(name)
  volunteer.checks.push(checked)
  @checks[checked.id] = checked
}

fn Register.revoke(edit self, revocation: Revocation) {
  Revocation { id, on } = revocation
  checked = @checks.get(id) else fail Problem.unknown_check(id)
  if on < checked.on { fail Problem.before_check(id) }
  edit volunteer = @volunteers[checked.volunteer]
  edit from = volunteer.revoked_from.get_or_insert(id, on)
  if on < from { from = on }
}

// The facts that the matching service and the charities record.
import json { Json }
import time { Date }
import unicode

// Names a charity, a volunteer, a role or a record. Names are compared exactly.
pub type Name = Text
  where not it.is_empty(), "can't be blank",
    not it.chars.any(is_direction_mark), "has an invisible direction mark",
    is_one_trimmed_line(it), "must be one line, with no space at either end",
    not it.chars.any(c => c.is_unsafe_to_print()), "has a tab or a character that can't be printed"

// These come along when a name is pasted from mail or a list of contacts.
internal fn is_direction_mark(c: Char) -> Bool {
  c is '\u{61c}' | '\u{200e}' | '\u{200f}' | '\u{202a}'..='\u{202e}' | '\u{2066}'..='\u{2069}'
}

fn is_one_trimmed_line(text: Str) -> Bool {
  unicode.trim(text).size == text.size
    and not text.chars.any(c => c is '\n'..='\r' | '\u{85}' | '\u{2028}' | '\u{2029}')
}

pub type Record =
  | charity(Member)
  | volunteer(Member)
  | role(Role)
  | acceptance(Acceptance)
  | acceptance_ended(AcceptanceEnded)
  | consent(Consent)
  | consent_withdrawn(ConsentWithdrawn)
  | check_result(Check)
  | revocation(Revocation)
  | borrowing(Borrowing)
  | session(Session)
  | away(Away)
  | returned(Returned)
  | appointment(Appointment)
  | appointment_ended(AppointmentEnded)

// As in {"type":"charity","name":"pantry"}.
pub Record is Json {
  tag = :member("type")
  check_result as "check"
}

pub data Member { name: Name }

// What a consent covers.
pub type Subject = reference | background | sessions

pub table CheckKind | subject: Subject {
  reference         | :reference
  background        | :background
}

pub type Count = Int where it >= 0
pub type Positive = Int where it >= 1

// In order. Each stage needs all that the earlier ones do.
pub type Stage = observing | supervised | independent

pub fn Stage.includes(self, other: Stage) -> Bool { Int(self) >= Int(other) }

// `stage` is what the volunteer has to be cleared for, to take part.
pub table SessionKind | stage: Stage {
  observation         | :observing
  supervised          | :supervised
}

pub data RoleId { charity: Name, role: Name }

// A role's requirements, from the day `on` until a later version of the role replaces them.
pub data Role {
  charity: Name,
  name: Name,
  on: Date,
  checks: List<Need>,
  observations: Count,               // Needed for supervised work.
  supervised_sessions: Count,        // Needed for independent work.
  sessions_from: List<RoleId> = [],  // Other roles whose sessions count, here or at a partner.
  sessions_valid_months: Positive? = none,
  max_days_away: Count? = none,  // A longer absence makes all that came before it lapse.
} where not repeats_a_need(checks), "lists a check twice. To ask for two, use count"

// One check can meet several needs, so a need that's repeated would ask for nothing more.
fn repeats_a_need(needs: [Need]) -> Bool {
  Set.of(needs.map(need => (need.kind, need.needed_for, need.valid_months))).size < needs.size
}

// Only where the session took place matters, and not which other roles accept it.
pub fn Role.accepts_session(self, session: Session) -> Bool {
  (session.charity == @charity and session.role == @name)
    or @sessions_from.any(other => session.charity == other.charity and session.role == other.role)
}

pub data Need {
  kind: CheckKind,
  needed_for: Stage,
  count: Positive = 1,
  valid_months: Positive? = none,
}

// A charity accepts the checks of one kind that a partner has issued itself.
pub data Acceptance { charity: Name, issuer: Name, kind: CheckKind, on: Date, until: Date? = none }
  where on <= (until else on), "ends before it begins"

pub data AcceptanceEnded { charity: Name, issuer: Name, kind: CheckKind, on: Date }

// A volunteer lets one charity see all that another has recorded about them on one subject.
pub data Consent {
  volunteer: Name,
  issuer: Name,
  recipient: Name,
  subject: Subject,
  on: Date,
  until: Date? = none,
} where on <= (until else on), "ends before it begins"

pub data ConsentWithdrawn {
  volunteer: Name,
  issuer: Name,
  recipient: Name,
  subject: Subject,
  on: Date,
}

pub type Outcome = passed | failed

// The result of a check that the issuer carried out itself.
pub data Check {
  id: Name,
  volunteer: Name,
  issuer: Name,
  kind: CheckKind,
  source: Name,  // The referee, or the agency that did the background check.
  outcome: Outcome,
  on: Date,
  until: Date? = none,  // The last day on which the issuer stands by a pass.
} where on <= (until else on), "ends before it begins"

// Names that differ only in case, in spacing or in characters that can't be seen have the same key.
// It's empty if nothing can be seen.
internal fn source_key(source: Str) -> Text {
  var visible = "", has_dot = false
  for c in source.chars {
    if c == dot_above { has_dot = true }
    if not unicode.is_default_ignorable(c) { visible.push_char(plain_char(c)) }
  }

  key = unicode.name_key(unicode.words(visible).join(" "))
  if has_dot { unicode.name_key(without_dots_on_i(key)) } else { key }
}

table plain_char(c: Char) -> Char {
  '\u{2800}' => ' '  // It prints as a space, though Unicode doesn't call it one.
  'ı' or 'İ' => 'i'  // Turkish pairs these with I and i, so all four have to be one letter.
  else       => c
}

const dot_above: Char = '\u{307}'

// İ can also be typed as an I and a dot. `key` is in lower case.
fn without_dots_on_i(key: Str) -> Text {
  var plain = "", is_on_i = false
  for c in unicode.nfd(key).chars {
    if is_on_i and c == dot_above { continue }
    plain.push_char(c)
    is_on_i = c == 'i' or (is_on_i and sorts_before_dot(c))
  }

  plain
}

// NFD puts some accents, such as those below a letter, between it and its dot.
fn sorts_before_dot(c: Char) -> Bool { unicode.nfd("{dot_above}{c}").starts_with("{c}") }

// The issuer takes back the result that has this id.
pub data Revocation { id: Name, on: Date }

// A charity files a copy of a partner's check under an id of its own. `copy_of` may itself be a
// copy.
// Holding a copy gives no rights: a check is always judged as its issuer's.
pub data Borrowing { id: Name, copy_of: Name, charity: Name, on: Date }

pub data Session {
  id: Name,
  volunteer: Name,
  supervisor: Name,
  charity: Name,
  role: Name,
  kind: SessionKind,
  on: Date,
} where volunteer != supervisor, "nobody can supervise themselves"

pub fn Session.role_id(self) -> RoleId { RoleId { charity: @charity, role: @role } }

// One volunteer's sessions of one kind, in one role at one charity on one day. They count as one,
// whoever supervised them.
internal data Shift { volunteer: Name, charity: Name, role: Name, kind: SessionKind, on: Date }

internal fn Session.shift(self) -> Shift {
  Shift { volunteer: @volunteer, charity: @charity, role: @role, kind: @kind, on: @on }
}

// With no `until`, the volunteer is away until they're recorded as having returned.
pub data Away { volunteer: Name, on: Date, until: Date? = none }
  where on <= (until else on), "ends before it begins"

// The first day back, which ends every period away that began before it. It can't lengthen one, so
// the day before it has to be on record as a day away.
pub data Returned { volunteer: Name, on: Date }

// A charity vouches for someone's experience in a role, which is how it gets its first supervisor.
pub data Appointment { volunteer: Name, charity: Name, role: Name, on: Date, until: Date? = none }
  where on <= (until else on), "ends before it begins"

pub data AppointmentEnded { volunteer: Name, charity: Name, role: Name, on: Date }

// A slow, plain version of the rules in README.md and NOTES.md. It searches the records themselves,
// and calls none of the library's functions.
import time { Date }
import ./fixtures { without_checks }
import ./names { Name }
import ./records {
  Borrowing, Check, CheckKind, Consent, Need, Record, Role, RoleId, Session, SessionKind, Stage,
  Subject,
}
import ./register { Link, Trail }
import ./shortcuts { Shortcut }
import ./stages { Step }
import ./standing { ShownSession }

pub type Model { entries: List<Record>, sound: List<Session> = [] }

// Goes through the calendar, and admits each day's sound sessions at the end of that day.
pub fn Model.new(entries: [Record], first: Date, last: Date) -> Model {
  var model = Model { entries }
  for day in first.through(last) {
    var admitted = List<Session>()
    for entry in entries {
      :session(session) = entry else continue
      if session.on == day and model.who_was_cleared(session) == (true, true) {
        admitted.push(session)
      }
    }

    model.sound.append(admitted)
  }

  model
}

// Says whether the supervisor was cleared for their part in a session, and whether the volunteer
// was.
pub fn Model.who_was_cleared(self, session: Session) -> (Bool, Bool) {
  id = RoleId { charity: session.charity, role: session.role }
  own = @stage(session.volunteer, id, session.on)
  is_ready = own is not none and (session.kind is :observation or own != :observing)
  (@stage(session.supervisor, id, session.on) == :independent, is_ready)
}

// Adds a record unless it has to be refused, and says whether it did. It takes for granted that the
// people and charities are known and that the ids are new, and it admits no session.
pub fn Model.add(edit self, entry: Record) -> Bool {
  is_taken = match entry {
    :role(it) => @role(RoleId { charity: it.charity, role: it.name }, it.on)?.on != it.on
    :session(it) => @role(RoleId { charity: it.charity, role: it.role }, it.on) is not none
    :appointment(it) => @role(RoleId { charity: it.charity, role: it.role }, it.on) is not none
    :borrowing(it) => @may_borrow(it)
    :revocation(it) =>
      @entries.any(other => other is :check_result(was) and was.id == it.id and was.on <= it.on)
    :acceptance_ended(it) => @entries.any(
      other => other is :acceptance(was)
        and (was.charity, was.issuer, was.kind) == (it.charity, it.issuer, it.kind)
        and was.on <= it.on
    )
    :consent_withdrawn(it) => @entries.any(
      other => other is :consent(was)
        and (was.volunteer, was.issuer, was.recipient, was.subject)
          == (it.volunteer, it.issuer, it.recipient, it.subject)
        and was.on <= it.on
    )
    :appointment_ended(it) => @entries.any(
      other => other is :appointment(was)
        and (was.volunteer, was.charity, was.role) == (it.volunteer, it.charity, it.role)
        and was.on <= it.on
    )
    :returned(it) => it.on.plus_days(-1) is some(eve) and @is_away(it.volunteer, eve)
    :check_result(it) => referee(it.source) != "" and referee(it.source) != referee(it.volunteer)
    :charity(_) | :volunteer(_) | :acceptance(_) | :consent(_) | :away(_) => true
  }

  if is_taken { @entries.push(entry) }
  is_taken
}

fn Model.may_borrow(self, wanted: Borrowing) -> Bool {
  lent = @trail(wanted.copy_of) else return false
  lender = lent.copies.last()?.borrowing.charity else lent.original.issuer
  lender != wanted.charity
    and lent.original.on <= wanted.on
    and lent.copies.all(link => link.borrowing.on <= wanted.on)
    and @shows_check(lent.original, wanted.charity, wanted.on)
}

pub fn Model.trail(self, id: Name) -> Trail? {
  for entry in @entries {
    if entry is :check_result(original) and original.id == id {
      return Trail { original, copies: [] }
    }

    if entry is :borrowing(borrowing) and borrowing.id == id {
      lent = try @trail(borrowing.copy_of)
      lacked_consent = not @shows_check(lent.original, borrowing.charity, borrowing.on)
      link = Link { borrowing, lacked_consent }
      return Trail { original: lent.original, copies: lent.copies + [link] }
    }
  }

  none
}

pub fn Model.stage(self, person: Name, id: RoleId, day: Date) -> Stage? {
  role = try @role(id, day)
  if @is_away(person, day) { return none }
  var reached: Stage? = none
  for stage in Stage.all {
    for need in role.checks {
      if need.needed_for != stage { continue }
      if @sources(person, role, need, day) < need.count { return reached }
    }

    has_sessions = match stage {
      :observing => true
      :supervised => @sessions(person, role, :observation, day) >= role.observations
      :independent => @sessions(person, role, :supervised, day) >= role.supervised_sessions
    }

    if not has_sessions and not @is_appointed(person, role, day) { return reached }
    reached = stage
  }

  reached
}

pub fn Model.missing(self, person: Name, role: Role, day: Date) -> List<Step> {
  var steps = List<Step>()
  if @is_away(person, day) {
    steps.push(Step { needed_for: :observing, task: :come_back })
  }

  for need in role.checks {
    more = need.count - @sources(person, role, need, day)
    if more > 0 {
      steps.push_unique(Step { needed_for: need.needed_for, task: :get_checks(need.kind, more) })
    }
  }

  if @is_appointed(person, role, day) { return steps }
  quotas: List<(SessionKind, Int, Stage)> = [
    (:observation, role.observations, :supervised),
    (:supervised, role.supervised_sessions, :independent),
  ]
  for (kind, quota, needed_for) in quotas {
    more = quota - @sessions(person, role, kind, day)
    if more > 0 {
      steps.push(Step { needed_for, task: :attend_sessions(kind, more) })
    }
  }

  steps
}

// Tries each charity's consent on each step for checks, and sees how much smaller the step gets.
pub fn Model.shortcuts(self, person: Name, role: Role, day: Date) -> List<Shortcut> {
  partners = Set.of(@checks(person).map(checked => checked.issuer)).keys().sorted()
  var found = List<Shortcut>()
  for step in @missing(person, role, day) {
    :get_checks(kind, more) = step.task else continue
    needs = role.checks.filter(
      need => (need.kind, need.needed_for) == (kind, step.needed_for)
        and @sources(person, role, need, day) + more == need.count
    )

    subject: Subject = if kind is :reference { :reference } else { :background }
    for partner in partners {
      if @has_failed(person, partner, kind, day) { continue }
      consent = Consent {
        volunteer: person,
        issuer: partner,
        recipient: role.charity,
        subject,
        on: day,
      }

      after = Model { entries: with_consent(@entries, consent), sound: @sound }
      numbers =
        needs.map(need => more - max(0, need.count - after.sources(person, role, need, day)))
      if numbers.min() is some(supplies) and supplies >= 1 {
        found.push(Shortcut { step, partner, kind, supplies })
      }
    }
  }

  found
}

fn Model.has_failed(self, person: Name, issuer: Name, kind: CheckKind, day: Date) -> Bool {
  @checks(person).any(
    it => (it.issuer, it.kind) == (issuer, kind)
      and it.outcome is :failed
      and @is_known(it, issuer, day)
  )
}

// Puts a consent in force on its first day, in place of any withdrawal of that day.
fn with_consent(entries: [Record], consent: Consent) -> List<Record> {
  others = entries.filter(
    entry => not (entry is :consent_withdrawn(it)
      and (it.volunteer, it.issuer, it.recipient, it.subject, it.on)
        == (consent.volunteer, consent.issuer, consent.recipient, consent.subject, consent.on))
  )

  others + [Record.consent(consent)]
}

// Each need with each check of its kind so far, and whether that counts.
pub fn Model.check_findings(
  self,
  person: Name,
  role: Role,
  day: Date,
) -> List<(Need, Check, Bool)> {
  role.checks.flat_map(
    need => @checks(person)
      .filter(checked => checked.kind == need.kind and checked.on <= day)
      .map(checked => (need, checked, @check_counts(checked, role, need.valid_months, day)))
  )
}

// Each session so far, and the id that it counts under, if it would count. That's the first in the
// file of those of its kind, role, charity and day that would.
pub fn Model.session_findings(
  self,
  person: Name,
  role: Role,
  day: Date,
) -> List<(ShownSession, Name?)> {
  so_far = @entries
    .filter_map(entry => if entry is :session(session) { session } else { none })
    .filter(session => session.volunteer == person and session.on <= day)
  counting = so_far.filter(session => @session_counts(session, role, day))
  so_far.map(session => {
    first = counting.first_where(
      it => (it.kind, it.role, it.charity, it.on)
        == (session.kind, session.role, session.charity, session.on)
    )

    Session { id, volunteer, supervisor, charity, role: name, kind, on } = session
    shown = ShownSession { id, volunteer, supervisor, charity, role: name, kind, on }
    (shown, if counting.has(session) { first?.id } else { none })
  })
}

// The roles that have begun, in alphabetical order.
pub fn Model.roles(self, day: Date) -> List<RoleId> {
  begun = @entries.filter_map(entry => match entry {
    :role(role) if role.on <= day => RoleId { charity: role.charity, role: role.name }
    else => none
  })

  Set.of(begun).keys().sorted_by(id => (id.charity, id.role))
}

pub fn Model.role(self, id: RoleId, day: Date) -> Role? {
  @entries
    .filter_map(entry => if entry is :role(role) { role } else { none })
    .filter(role => role.charity == id.charity and role.name == id.role and role.on <= day)
    .max_by(role => role.on)
}

// Leaves out the checks and sessions that are dated after today.
pub fn up_to(entries: [Record], today: Date) -> List<Record> {
  without_checks(entries, it => it.on > today)
    .filter(entry => not (entry is :session(it) and it.on > today))
}

// Leaves out every consent to this charity, past or future, unless its like is in force today, and
// the checks that it may not see today.
pub fn Model.for_roster(self, charity: Name, today: Date) -> Model {
  entries = @entries.filter(entry => match entry {
    :consent(it) =>
      it.recipient != charity or @shows(it.volunteer, it.issuer, charity, it.subject, today)
    :check_result(it) => @shows_check(it, charity, today)
    else => true
  })

  Model { entries, sound: @sound }
}

// A day's stage and steps, and what stopped counting: the appointment, or an id and its need.
pub data Line {
  on: Date,
  stage: Stage?,
  missing: List<Step>,
  shortcuts: List<Shortcut>,
  causes: List<(Text, Need?)> = [],
}

// Returns the first day, and each later one whose steps aren't those of the day before.
pub fn Model.entry(self, person: Name, id: RoleId, days: [Date]) -> List<Line> {
  var lines = List<Line>(), before = List<Step>()
  for at, on in days {
    role = @role(id, on) else panic("the role has begun")
    missing = @missing(person, role, on)
    if at == 0 or Set.of(missing) != Set.of(before) {
      var line = Line {
        on,
        stage: @stage(person, id, on),
        missing,
        shortcuts: @shortcuts(person, role, on),
      }

      if at > 0 and role.on == on {
        line.causes = [("the role", none)]
      } else if at > 0 {
        still = @what_counts(person, role, on)
        line.causes = @what_counts(person, role, days[at - 1]).filter(it => not still.has(it))
      }

      lines.push(line)
    }

    before = missing
  }

  lines
}

fn Model.what_counts(self, person: Name, role: Role, day: Date) -> List<(Text, Need?)> {
  var counting = List<(Text, Need?)>()
  if @is_appointed(person, role, day) { counting.push(("the appointment", none)) }
  for (need, checked, counts) in @check_findings(person, role, day) {
    if counts { counting.push((checked.id, need)) }
  }

  for (session, id) in @session_findings(person, role, day).sorted_by(it => it.0.on) {
    if id == session.id { counting.push((session.id, none)) }
  }

  counting
}

// The model has to be the one that `for_roster` returns.
pub fn Model.lists(self, person: Name, id: RoleId, days: [Date]) -> Bool {
  key = (person, id.charity, id.role)
  @entries.any(entry => match entry {
    :session(it) => (it.volunteer, it.charity, it.role) == key
    :appointment(it) => (it.volunteer, it.charity, it.role) == key
    else => false
  })
    or (@is_known_to(person, id.charity, days[0])
      and days.any(day => @stage(person, id, day) is not none))
}

// They have a check that this charity issued, or consent today to share something with it.
pub fn Model.is_known_to(self, person: Name, charity: Name, today: Date) -> Bool {
  @entries.any(entry => match entry {
    :check_result(it) => it.volunteer == person and it.issuer == charity
    :consent(it) => it.volunteer == person
      and it.recipient == charity
      and @shows(person, it.issuer, charity, it.subject, today)
    else => false
  })
}

fn Model.checks(self, person: Name) -> List<Check> {
  @entries
    .filter_map(entry => if entry is :check_result(checked) { checked } else { none })
    .filter(checked => checked.volunteer == person)
}

fn Model.sources(self, person: Name, role: Role, need: Need, day: Date) -> Int {
  sources = @checks(person)
    .filter(
      checked => checked.kind == need.kind and @check_counts(checked, role, need.valid_months, day)
    )
    .map(checked => referee(checked.source))
  Set.of(sources).size
}

// This knows only the characters that the histories use.
fn referee(source: Str) -> Text {
  source.replace("\u{200b}", "").replace("ı", "i").lower_ascii()
}

fn Model.check_counts(self, pass: Check, role: Role, months: Int?, day: Date) -> Bool {
  here = role.charity
  is_barred = @checks(pass.volunteer).any(
    failure => failure.outcome is :failed
      and failure.kind == pass.kind
      and @is_known(failure, here, day)
      and (failure.on >= pass.on or (failure.issuer == here and pass.issuer != here))
  )

  pass.outcome is :passed
    and not is_barred
    and @is_known(pass, here, day)
    and @accepts(here, pass.issuer, pass.kind, day)
    and day <= (pass.until else day)
    and @is_fresh(pass.volunteer, pass.on, role, months, day)
}

fn Model.is_known(self, checked: Check, charity: Name, day: Date) -> Bool {
  checked.on <= day
    and @shows_check(checked, charity, day)
    and not @entries.any(entry => entry is :revocation(it) and it.id == checked.id and it.on <= day)
}

pub fn Model.shows_check(self, checked: Check, charity: Name, day: Date) -> Bool {
  subject: Subject = if checked.kind is :reference { :reference } else { :background }
  @shows(checked.volunteer, checked.issuer, charity, subject, day)
}

pub fn Model.shows_session(self, session: Session, charity: Name, day: Date) -> Bool {
  session.charity == charity
    or (@sound.has(session) and @shows(session.volunteer, session.charity, charity, :sessions, day))
}

fn Model.session_counts(self, session: Session, role: Role, day: Date) -> Bool {
  place = RoleId { charity: session.charity, role: session.role }
  @sound.has(session)
    and session.on < day
    and (place == RoleId { charity: role.charity, role: role.name }
      or role.sessions_from.has(place))
    and @shows(session.volunteer, session.charity, role.charity, :sessions, day)
    and @is_fresh(session.volunteer, session.on, role, role.sessions_valid_months, day)
}

fn Model.sessions(self, person: Name, role: Role, kind: SessionKind, day: Date) -> Int {
  counting = @sound.filter(
    session => session.volunteer == person
      and session.kind == kind
      and @session_counts(session, role, day)
  )

  Set.of(counting.map(session => (session.role, session.charity, session.on))).size
}

// Each decision is its date, and whether it allows this day. The strictest of the latest comes
// last.
fn in_force_since(decisions: [(Date, Bool)], day: Date) -> Date? {
  (date, allows) = try decisions.filter(it => it.0 <= day).sorted_by(it => (it.0, not it.1)).last()
  if allows { date } else { none }
}

pub fn Model.shows(self, person: Name, from: Name, to: Name, subject: Subject, day: Date) -> Bool {
  key = (person, from, to, subject)
  decisions = @entries.filter_map(entry => match entry {
    :consent(it) if (it.volunteer, it.issuer, it.recipient, it.subject) == key =>
      (it.on, day <= (it.until else day))
    :consent_withdrawn(it) if (it.volunteer, it.issuer, it.recipient, it.subject) == key =>
      (it.on, false)
    else => none
  })

  from == to or in_force_since(decisions, day) is not none
}

fn Model.accepts(self, charity: Name, issuer: Name, kind: CheckKind, day: Date) -> Bool {
  key = (charity, issuer, kind)
  decisions = @entries.filter_map(entry => match entry {
    :acceptance(it) if (it.charity, it.issuer, it.kind) == key =>
      (it.on, day <= (it.until else day))
    :acceptance_ended(it) if (it.charity, it.issuer, it.kind) == key => (it.on, false)
    else => none
  })

  charity == issuer or in_force_since(decisions, day) is not none
}

fn Model.is_appointed(self, person: Name, role: Role, day: Date) -> Bool {
  key = (person, role.charity, role.name)
  decisions = @entries.filter_map(entry => match entry {
    :appointment(it) if (it.volunteer, it.charity, it.role) == key =>
      (it.on, day <= (it.until else day))
    :appointment_ended(it) if (it.volunteer, it.charity, it.role) == key => (it.on, false)
    else => none
  })

  in_force_since(decisions, day) is some(since) and @is_fresh(person, since, role, none, day)
}

fn Model.is_away(self, person: Name, day: Date) -> Bool {
  @entries.any(
    entry => entry is :away(away)
      and away.volunteer == person
      and away.on <= day <= (away.until else day)
      and not @entries.any(
        other => other is :returned(back) and back.volunteer == person and away.on < back.on <= day
      )
  )
}

fn Model.is_fresh(self, person: Name, since: Date, role: Role, months: Int?, day: Date) -> Bool {
  if months is some(limit) {
    age = (day.year - since.year) * 12 + day.month - since.month
    anniversary = min(since.day, time.days_in_month(day.year, day.month))
    if age > limit or (age == limit and day.day >= anniversary) { return false }
  }

  max_days = role.max_days_away else return true
  var run = 0
  for date in since.through(day) {
    run = if date > since and @is_away(person, date) { run + 1 } else { 0 }
    if run > max_days { return false }
  }

  true
}

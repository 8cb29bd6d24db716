// Finds the next day on which an application has to be judged again, and what may have lapsed by
// then.
part of application

// Returns the first later day on which one of these sessions, or anything else, may start or stop
// counting under this version of the role. It may name a day on which nothing does.
pub fn Application.next_turn(self, sound: [Session]) -> Int {
  claim result > @day.day_number()
  claim every later: Date {
    if later.day_number() < result { @is_quiet(later) and @sessions_are_quiet(sound, later) }
  }

  var next = min(@volunteer.absences.next_turn(@day, @role.max_days_away), @appointment_turn())
  for sharing, consent in @volunteer.consents {
    if sharing.recipient == @charity.name { next = min(next, consent.next_turn(@day)) }
  }

  for checked in @volunteer.checks { next = min(next, @check_turn(checked)) }
  for session in sound {
    turn = @session_turn(session)
    if turn < next and @role.accepts_session(session) { next = turn }
  }

  next
}

fn Application.appointment_turn(self) -> Int {
  claim result > @day.day_number()
  claim every later: Date {
    if later.day_number() < result { @appointment_is_quiet(later) }
  }

  id = RoleId { charity: @charity.name, role: @role.name }
  appointment = @volunteer.appointments.get(id) else return no_turn
  since = appointment.granted_on(@day) else return appointment.next_turn(@day)
  min(appointment.next_turn(@day), @away_turn(since))
}

fn Application.check_turn(self, checked: Check) -> Int {
  claim result > @day.day_number()
  claim every later: Date {
    if later.day_number() < result { @check_is_quiet(checked, later) }
  }

  var next = min(coming_turn(@day, checked.on.day_number()), @away_turn(checked.on))
  if checked.until is some(until) { next = min(next, coming_turn(@day, until.day_number(), 1)) }
  if @volunteer.revoked_from.get(checked.id) is some(revoked) {
    next = min(next, coming_turn(@day, revoked.day_number()))
  }

  if @charity.acceptances.get(Trust { issuer: checked.issuer, kind: checked.kind }) is some(trust) {
    next = min(next, trust.next_turn(@day))
  }

  for need in @role.checks {
    if need.kind == checked.kind { next = min(next, @age_turn(checked.on, need.valid_months)) }
  }

  next
}

fn Application.session_turn(self, session: Session) -> Int {
  claim result > @day.day_number()
  claim every later: Date {
    if later.day_number() < result { @session_is_quiet(session, later) }
  }

  lapse = min(@age_turn(session.on, @role.sessions_valid_months), @away_turn(session.on))
  min(coming_turn(@day, session.on.day_number(), 1), lapse)
}

fn Application.age_turn(self, since: Date, valid_months: Positive?) -> Int {
  months = valid_months else return no_turn
  lapses_on = since.plus_months(months) else return no_turn
  coming_turn(@day, lapses_on.day_number())
}

// An absence that had already begun by `since` is only measured from the day after.
fn Application.away_turn(self, since: Date) -> Int {
  limit = @role.max_days_away else return no_turn
  days = limit.checked_add(1) else return no_turn
  coming_turn(@day, since.day_number(), days)
}

// Returns the sessions that may have stopped counting since an earlier day. Measuring absences is
// slow, so it searches for the last that one has made lapse.
pub fn Application.sessions_at_risk(self, before: Application, sound: [Session]) -> List<Session> {
  proved require is_oldest_first(sound)
  claim result.all(session => sound.has(session))

  left = sound[sound.partition_point(session => before.was_away_too_long(session.on))..]
  lapsing = left.partition_point(session => @was_away_too_long(session.on))
  left[..lapsing] + left[lapsing..].filter(
    session => @is_too_old(session.on, @role.sessions_valid_months)
      or (before.may_see_session(session) and not @may_see_session(session))
  )
}

// Returns how many of these sessions have lapsed, which are the first so many.
pub fn Application.count_lapsed(self, sound: [Session]) -> Size {
  proved require is_oldest_first(sound)
  claim result <= sound.size
  claim every later: Date {
    if @day <= later { @on_day(later).counts_none_of(sound[..result]) }
  }

  sound.partition_point(
    session => @is_too_old(session.on, @role.sessions_valid_months)
      or @was_away_too_long(session.on)
  )
}

// The terms that the claims use.

pub spec fn Application.counts_none_of(self, sessions: [Session]) -> Bool {
  sessions.all(session => @judge_sound_session(session) is not :counts)
}

pub spec fn Application.on_day(self, day: Date) -> Application { Application { ..self, day } }

// Sessions aside, no turn comes after its day and up to the later one.
pub spec fn Application.is_quiet(self, later: Date) -> Bool {
  consents_are_quiet = every sharing, consent in @volunteer.consents {
    if sharing.recipient == @charity.name { consent.is_quiet(@day, later) }
  }

  consents_are_quiet
    and @volunteer.absences.is_quiet(@day, later, @role.max_days_away)
    and @appointment_is_quiet(later)
    and @volunteer.checks.all(checked => @check_is_quiet(checked, later))
}

pub spec fn Application.sessions_are_quiet(self, sessions: [Session], later: Date) -> Bool {
  sessions.all(session => not @role.accepts_session(session) or @session_is_quiet(session, later))
}

spec fn Application.appointment_is_quiet(self, later: Date) -> Bool {
  id = RoleId { charity: @charity.name, role: @role.name }
  appointment = @volunteer.appointments.get(id) else return true
  appointment.is_quiet(@day, later)
    and not (appointment.granted_on(@day) is some(since) and @may_lapse_away(since, later))
}

spec fn Application.check_is_quiet(self, checked: Check, later: Date) -> Bool {
  trust = Trust { issuer: checked.issuer, kind: checked.kind }
  not (@day < checked.on <= later)
    and not (checked.until is some(until) and @day <= until < later)
    and not (@volunteer.revoked_from.get(checked.id) is some(date) and @day < date <= later)
    and not (@charity.acceptances.get(trust) is some(it) and not it.is_quiet(@day, later))
    and not @may_lapse_away(checked.on, later)
    and every need in @role.checks {
      if need.kind == checked.kind { not @ages(checked.on, need.valid_months, later) }
    }
}

spec fn Application.session_is_quiet(self, session: Session, later: Date) -> Bool {
  not (@day <= session.on < later)
    and not @may_lapse_away(session.on, later)
    and not @ages(session.on, @role.sessions_valid_months, later)
}

spec fn Application.ages(self, since: Date, valid_months: Positive?, later: Date) -> Bool {
  valid_months is some(months) and since.plus_months(months) is some(end) and @day < end <= later
}

spec fn Application.may_lapse_away(self, since: Date, later: Date) -> Bool {
  @role.max_days_away is some(limit) and falls_within(since.day_number() + limit + 1, @day, later)
}

// The same checks count for both, and so do the same ones of these sessions. They agree on time
// away and on the appointment.
pub spec fn count_alike(one: Application, other: Application, sessions: [Session]) -> Bool {
  checks_agree = every need in one.role.checks {
    every checked in one.volunteer.checks {
      if checked.kind == need.kind {
        (one.judge_check(checked, need) is :counts) == (other.judge_check(checked, need) is :counts)
      }
    }
  }

  sessions_agree = every session in sessions {
    (one.judge_sound_session(session) is :counts) == (other.judge_sound_session(session) is :counts)
  }

  identical(one.role, other.role)
    and one.volunteer.checks == other.volunteer.checks
    and checks_agree
    and sessions_agree
    and one.volunteer.absences.is_away(one.day) == other.volunteer.absences.is_away(other.day)
    and one.is_appointed() == other.is_appointed()
}

// Nothing starts or stops counting before the next turn.
pub proof fn quiet_days_count_alike(applying: Application, sessions: [Session], later: Date) {
  require applying.day <= later, applying.is_quiet(later)
  require applying.sessions_are_quiet(sessions, later)

  claim count_alike(applying, applying.on_day(later), sessions)

  Application { volunteer, role, .. } = applying
  appointment_is_steady(applying, later)
  prove every need in role.checks {
    every checked in volunteer.checks {
      if checked.kind == need.kind {
        (applying.judge_check(checked, need) is :counts)
          == (applying.on_day(later).judge_check(checked, need) is :counts)
      }
    }
  } by {
    check_is_steady(applying, later, checked, need)
  }

  prove every session in sessions {
    (applying.judge_sound_session(session) is :counts)
      == (applying.on_day(later).judge_sound_session(session) is :counts)
  } by {
    if role.accepts_session(session) { freshness_is_steady(applying, later, session.on) }
  }
}

proof fn freshness_is_steady(applying: Application, later: Date, since: Date) {
  require applying.day <= later, not applying.may_lapse_away(since, later)
  require applying.volunteer.absences.is_quiet(applying.day, later, applying.role.max_days_away)

  claim applying.on_day(later).is_fresh(since, none) == applying.is_fresh(since, none)

  if applying.role.max_days_away is some(limit) {
    nothing_lapses_while_quiet(applying.volunteer.absences, since, applying.day, later, limit)
  }
}

proof fn consent_is_steady(applying: Application, later: Date, issuer: Name, subject: Subject) {
  require applying.day <= later, applying.is_quiet(later)

  claim applying.volunteer.consents_to(issuer, applying.charity.name, subject, later)
    == applying.volunteer.consents_to(issuer, applying.charity.name, subject, applying.day)
}

proof fn appointment_is_steady(applying: Application, later: Date) {
  require applying.day <= later, applying.is_quiet(later)

  claim applying.on_day(later).is_appointed() == applying.is_appointed()

  id = RoleId { charity: applying.charity.name, role: applying.role.name }
  if applying.volunteer.appointments.get(id) is some(appointment) {
    quiet_timeline_is_steady(appointment, applying.day, later)
    if appointment.granted_on(applying.day) is some(since) {
      freshness_is_steady(applying, later, since)
    }
  }
}

proof fn check_is_steady(applying: Application, later: Date, checked: Check, need: Need) {
  require applying.day <= later, applying.is_quiet(later)
  require applying.volunteer.checks.has(checked), applying.role.checks.has(need)
  require checked.kind == need.kind

  claim (applying.judge_check(checked, need) is :counts)
    == (applying.on_day(later).judge_check(checked, need) is :counts)

  prove every other in applying.volunteer.checks {
    applying.on_day(later).is_known(other) == applying.is_known(other)
  } by {
    consent_is_steady(applying, later, other.issuer, other.kind.subject)
  }

  freshness_is_steady(applying, later, checked.on)
  trust = Trust { issuer: checked.issuer, kind: checked.kind }
  if applying.charity.acceptances.get(trust) is some(acceptance) {
    quiet_timeline_is_steady(acceptance, applying.day, later)
  }
}

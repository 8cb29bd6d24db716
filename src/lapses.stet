// Finds the next day on which an application has to be judged again, and what may have lapsed by then.
part of application

// Returns the first later day on which anything may start or stop counting, under this version of
// the role. It may name a day on which nothing does.
pub fn Application.next_turn(self) -> Int {
  var next = min(@volunteer.absences.next_turn(@day, @role.max_days_away), @appointment_turn())
  for sharing, consent in @volunteer.consents {
    if sharing.recipient == @charity.name { next = min(next, consent.next_turn(@day)) }
  }

  for checked in @volunteer.checks { next = min(next, @check_turn(checked)) }
  for session in @volunteer.sessions { next = min(next, @session_turn(session)) }
  next
}

fn Application.appointment_turn(self) -> Int {
  id = RoleId { charity: @charity.name, role: @role.name }
  appointment = @volunteer.appointments.get(id) else return no_turn
  since = appointment.granted_on(@day) else return appointment.next_turn(@day)
  min(appointment.next_turn(@day), @away_turn(since))
}

fn Application.check_turn(self, checked: Check) -> Int {
  var next = min(coming_turn(@day, checked.on.day_number()), @away_turn(checked.on))
  if checked.until is some(until) { next = min(next, coming_turn(@day, until.day_number(), 1)) }
  if @volunteer.revoked_from.get(checked.id) is some(revoked) {
    next = min(next, coming_turn(@day, revoked.day_number()))
  }

  if @charity.acceptances.get(Trust { issuer: checked.issuer, kind: checked.kind }) is some(trust) {
    next = min(next, trust.next_turn(@day))
  }

  for need in @role.checks {
    if need.kind == checked.kind { next = min(next, @age_turn(checked.on, need.valid_months)) }
  }

  next
}

fn Application.session_turn(self, session: Session) -> Int {
  lapse = min(@age_turn(session.on, @role.sessions_valid_months), @away_turn(session.on))
  min(coming_turn(@day, session.on.day_number(), 1), lapse)
}

fn Application.age_turn(self, since: Date, valid_months: Positive?) -> Int {
  months = valid_months else return no_turn
  lapses_on = since.plus_months(months) else return no_turn
  coming_turn(@day, lapses_on.day_number())
}

// An absence that had already begun by `since` is only measured from the day after.
fn Application.away_turn(self, since: Date) -> Int {
  limit = @role.max_days_away else return no_turn
  days = limit.checked_add(1) else return no_turn
  coming_turn(@day, since.day_number(), days)
}

// Returns the sessions that may have stopped counting since an earlier day. They have to be filed
// oldest first. Measuring absences is slow, so it searches for the last that one has made lapse.
pub fn Application.sessions_at_risk(self, before: Application) -> List<Session> {
  sessions = @volunteer.sessions
  left = sessions[sessions.partition_point(session => before.was_away_too_long(session.on))..]
  lapsing = left.partition_point(session => @was_away_too_long(session.on))
  left[..lapsing] + left[lapsing..].filter(
    session => @is_too_old(session.on, @role.sessions_valid_months)
      or (before.may_see_session(session) and not @may_see_session(session))
  )
}

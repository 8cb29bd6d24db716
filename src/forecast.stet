// Follows one person in one role through the coming days, from the records that there are today.
import time { Date }
import ./application { Application }
import ./profiles { Charity, Volunteer }
import ./records { Name, Need, RoleId, Stage }
import ./review { Review, steps_given }
import ./stages { Step, stage_reached }
import ./standing { CheckFinding, SessionFinding, shown }

// How far to look beyond today.
pub type Days = Int where 0 <= it <= 366

// Both days are included.
pub data Span { first: Date, last: Date } where first <= last

// The stage and the steps are today's.
pub data Entry {
  volunteer: Name,
  role: RoleId,
  stage: Stage?,
  missing: List<Step>,
  changes: List<Change>,  // In order of their days.
}

// `day` has to be in the entry's window.
internal fn Entry.stage_on(self, day: Date) -> Stage? {
  if @changes.last_where(change => change.on <= day) is some(change) {
    change.stage
  } else {
    @stage
  }
}

// A day whose missing steps aren't those of the day before. `missing` has all of them.
pub data Change { on: Date, stage: Stage?, missing: List<Step>, causes: List<Cause> }

// A check or a session is one that counted the day before, with the verdict that it has now.
// `other_needs` are the role's other needs for that kind of check. No supervisor is given.
pub type Cause =
  | role_changes
  | appointment_stops
  | check_stops(found: CheckFinding, other_needs: List<Need>)
  | session_stops(SessionFinding)

const last_date = Date { year: 9999, month: 12, day: 31 }

internal fn window_from(today: Date, days: Days) -> Span {
  Span { first: today, last: today.plus_days(days) else last_date }
}

// Returns the person without the checks and sessions that are still to come. Of their other
// sessions, it keeps only those that can count, oldest first.
internal fn known_today(reviewed: Review, person: Volunteer, today: Date) -> Volunteer {
  Volunteer {
    ..person,
    checks: person.checks.filter(checked => checked.on <= today),
    sessions: reviewed.sound_sessions(person.name).filter(session => session.on <= today),
  }
}

// `known` is what `known_today` returns, or a part of it. The role has to have begun.
internal fn forecast(known: Volunteer, charity: Charity, role: Name, window: Span) -> Entry {
  missing = steps_on(application_on(known, charity, role, window.first))
  var changes = List<Change>(), latest = copy missing, day = window.first
  loop {
    turn = next_turn(known, charity, role, day)
    if turn > window.last.day_number() { break }
    day = Date.from_day_number(turn)
    applying = application_on(known, charity, role, day)
    steps = steps_on(applying)
    if not have_same_steps(steps, latest) {
      causes = causes_of_change(applying, Date.from_day_number(turn - 1))
      changes.push(Change { on: day, stage: stage_reached(steps), missing: steps, causes })
      latest = steps
    }
  }

  id = RoleId { charity: charity.name, role }
  Entry { volunteer: known.name, role: id, stage: stage_reached(missing), missing, changes }
}

fn next_turn(known: Volunteer, charity: Charity, role: Name, day: Date) -> Int {
  min(application_on(known, charity, role, day).next_turn(), charity.roles[role].next_turn(day))
}

fn application_on(volunteer: Volunteer, charity: Charity, name: Name, day: Date) -> Application {
  role = charity.role_on(name, day) else panic("a role that has begun never ends")
  Application { volunteer, charity, role, day }
}

fn steps_on(applying: Application) -> List<Step> {
  steps_given(applying, applying.volunteer.sessions)
}

fn have_same_steps(one: [Step], other: [Step]) -> Bool {
  one.all(step => other.has(step)) and other.all(step => one.has(step))
}

fn causes_of_change(now: Application, eve: Date) -> List<Cause> {
  if now.role.on == now.day { return [:role_changes] }
  before = Application { ..now, day: eve }
  var causes = List<Cause>()
  if before.is_appointed() and not now.is_appointed() { causes.push(:appointment_stops) }
  causes + stopped_checks(before, now) + stopped_sessions(before, now)
}

fn stopped_checks(before: Application, now: Application) -> List<Cause> {
  var causes = List<Cause>()
  for need in now.role.checks {
    for checked in now.volunteer.checks {
      if checked.kind != need.kind or before.judge_check(checked, need) is not :counts { continue }
      verdict = now.judge_check(checked, need)
      if verdict is :counts { continue }
      other_needs = now.role.checks.filter(other => other.kind == need.kind and other != need)
      causes.push(:check_stops(CheckFinding { need, checked, verdict }, other_needs))
    }
  }

  causes
}

// Even a charity's own supervisor is left out, since a roster may have no right to name them.
fn stopped_sessions(before: Application, now: Application) -> List<Cause> {
  var causes = List<Cause>()
  for session in now.sessions_at_risk(before) {
    verdict = now.judge_sound_session(session)
    if verdict is not :counts and before.judge_sound_session(session) is :counts {
      causes.push(:session_stops(SessionFinding { session: shown(session, none), verdict }))
    }
  }

  causes
}

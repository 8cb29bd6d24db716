// Says why someone's missing steps change from one day to the next.
import time { Date }
import ./application { Application }
import ./records { Check, Need, Session, is_oldest_first, other_needs }
import ./standing { CheckFinding, SessionFinding, ShownSession, shown }

// A check or a session is one that counted the day before, with the verdict that it has now.
// `other_needs` are the role's other needs for that kind of check. No supervisor is given.
pub type Cause =
  | role_changes
  | appointment_stops
  | check_stops(found: CheckFinding, other_needs: List<Need>)
  | session_stops(SessionFinding)

internal fn causes_of_change(now: Application, eve: Date, sound: [Session]) -> List<Cause> {
  proved require is_oldest_first(sound)
  claim result.all(cause => cause.is_about(now.volunteer.checks, sound))

  if now.role.on == now.day { return [:role_changes] }
  before = Application { ..now, day: eve }
  var causes = List<Cause>()
  if before.is_appointed() and not now.is_appointed() { causes.push(:appointment_stops) }
  causes + stopped_checks(before, now) + stopped_sessions(before, now, sound)
}

fn stopped_checks(before: Application, now: Application) -> List<Cause> {
  claim result.all(cause => cause.is_about(now.volunteer.checks, []))

  var causes = List<Cause>()
  for need in now.role.checks {
    for checked in now.volunteer.checks {
      if checked.kind != need.kind or before.judge_check(checked, need) is not :counts { continue }
      verdict = now.judge_check(checked, need)
      if verdict is :counts { continue }
      found = CheckFinding { need, checked, verdict }
      causes.push(:check_stops(found, other_needs(need, now.role.checks)))
    }
  }

  causes
}

// Even a charity's own supervisor is left out, since a roster may have no right to name them.
fn stopped_sessions(before: Application, now: Application, sound: [Session]) -> List<Cause> {
  proved require is_oldest_first(sound)
  claim result.all(cause => cause.is_about([], sound))

  var causes = List<Cause>()
  for session in now.sessions_at_risk(before, sound) {
    verdict = now.judge_sound_session(session)
    if verdict is not :counts and before.judge_sound_session(session) is :counts {
      causes.push(:session_stops(SessionFinding { session: shown(session, none), verdict }))
    }
  }

  causes
}

// The terms that the claims use.

internal spec fn Cause.is_about(self, checks: [Check], sessions: [Session]) -> Bool {
  match self {
    :role_changes | :appointment_stops => true
    :check_stops(found, _) => checks.has(found.checked)
    :session_stops(found) => found.session.supervisor is none and any session in sessions {
      ShownSession { id, volunteer, charity, role, kind, on, .. } = found.session
      (id, volunteer, charity, role, kind, on)
        == (session.id, session.volunteer, session.charity, session.role, session.kind, session.on)
    }
  }
}

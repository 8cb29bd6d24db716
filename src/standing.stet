// The library's answers: what someone may do in each role today, what's missing, and why.
import time { Date }
import ./application { Application, Verdict }
import ./names { Name }
import ./profiles { Charity, Volunteer }
import ./records { Check, Need, RoleId, Session, SessionKind, Stage }
import ./review { Review }
import ./shortcuts { Shortcut, are_shortcuts, shortcuts_for }
import ./stages { Step, missing_steps, reaches, stage_reached }

pub data Standing {
  role: RoleId,
  stage: Stage?,  // None if they may not even observe.
  missing: List<Step>,
  shortcuts: List<Shortcut>,   // Always empty in a charity's answer.
  checks: List<CheckFinding>,  // For each of the role's needs, every check of that kind.
  sessions: List<SessionFinding>,
}

pub data CheckFinding { need: Need, checked: Check, verdict: Verdict }
pub data SessionFinding { session: ShownSession, verdict: Verdict }

// A session as an answer gives it.
pub data ShownSession {
  id: Name,
  volunteer: Name,
  supervisor: Name?,  // None in a roster or an outlook, or if a charity is told of a partner's.
  charity: Name,
  role: Name,
  kind: SessionKind,
  on: Date,
}

// Who an answer is for.
type Reader = volunteer | charity

// Returns the volunteer's standing in every role at every charity. It has all of their records,
// shared or not, so it's for their eyes alone.
pub fn for_volunteer(reviewed: Review, volunteer: Name, today: Date) -> List<Standing> {
  claim succeeds == reviewed.register.volunteers.has(volunteer)

  // There's one standing for each role that has begun, and it's right.
  claim if succeeds {
    result.all_distinct(standing => standing.role) and every id: RoleId {
      result.any(standing => standing.role == id)
        == reviewed.register.has_role(id.charity, id.role, today)
    }
  }

  claim if succeeds {
    every standing in result {
      is_right_standing(standing, reviewed, volunteer, today, :volunteer)
    }
  }

  person = reviewed.register.volunteer(volunteer)
  var standings = List<Standing>()
  for _, charity in reviewed.register.charities {
    invariant standings.all_distinct(standing => standing.role)
    invariant every id: RoleId {
      standings.any(standing => standing.role == id)
        == (not _rest.has(id.charity) and reviewed.register.has_role(id.charity, id.role, today))
    }

    invariant every standing in standings {
      is_right_standing(standing, reviewed, volunteer, today, :volunteer)
    }

    standings.append(assess_roles(reviewed, person, charity, today, :volunteer))
  }

  standings
}

fn assess_roles(
  reviewed: Review,
  person: Volunteer,
  charity: Charity,
  day: Date,
  reader: Reader,
) -> List<Standing> {
  proved require reviewed.register.volunteers.get(person.name)?.volunteer is some(filed)
    and identical(filed, person)
  proved require reviewed.register.charities.get(charity.name) is some(filed)
    and identical(filed, charity)
  claim covers_roles(result, reviewed, charity.name, day)
  claim every standing in result {
    is_right_standing(standing, reviewed, person.name, day, reader)
  }

  claim if reader is :charity {
    every standing in result {
      shows_only_shared(standing, person, day) and names_only_own_supervisors(standing)
    }
  }

  applications(person, charity, day).map(applying => assess(reviewed, applying, reader))
}

// Returns what a charity may be told about the volunteer, for each of its roles. Consent is judged
// on `today`, so never let the charity choose that date.
pub fn for_charity(
  reviewed: Review,
  charity: Name,
  volunteer: Name,
  today: Date,
) -> List<Standing> {
  claim succeeds
    == (reviewed.register.volunteers.has(volunteer) and reviewed.register.charities.has(charity))

  // There's one standing for each of its own roles that has begun, and it's right.
  claim if succeeds { covers_roles(result, reviewed, charity, today) }
  claim if succeeds {
    every standing in result {
      is_right_standing(standing, reviewed, volunteer, today, :charity)
    }
  }

  // Whatever it's shown of a partner's records, the volunteer consents to today.
  claim if succeeds {
    every standing in result {
      standing.role.charity == reviewed.register.charities[charity].name
        and shows_only_shared(standing, reviewed.register.volunteers[volunteer].volunteer, today)
    }
  }

  // It's never told who supervised a session at another charity.
  claim if succeeds {
    every standing in result { names_only_own_supervisors(standing) }
  }

  person = reviewed.register.volunteer(volunteer)
  assess_roles(reviewed, person, reviewed.register.charity(charity), today, :charity)
}

fn applications(volunteer: Volunteer, charity: Charity, day: Date) -> List<Application> {
  proved require charity.has_own_roles()
  claim result.all_distinct(applying => applying.role.name)
  claim every name: Name {
    result.any(applying => applying.role.name == name) == charity.has_begun(name, day)
  }

  claim every applying in result {
    charity.role_on(applying.role.name, day) is some(role)
      and identical(applying, Application { volunteer, charity, role, day })
  }

  var open = List<Application>()
  for name, _ in charity.roles {
    invariant open.all_distinct(applying => applying.role.name)
    invariant every done: Name {
      open.any(applying => applying.role.name == done)
        == (not _rest.has(done) and charity.has_begun(done, day))
    }

    if charity.role_on(name, day) is some(role) {
      open.push(Application { volunteer, charity, role, day })
    }
  }

  open
}

// The stage and the steps are the same for both readers, since they rest only on what the charity
// may see.
fn assess(reviewed: Review, applying: Application, reader: Reader) -> Standing {
  claim result.role == RoleId { charity: applying.charity.name, role: applying.role.name }
  claim lists_findings(result, reviewed, applying, reader)
  claim gives_progress(result, reviewed, applying)
  claim gives_shortcuts(result, applying, reader)
  claim if reader is :charity {
    shows_only_shared(result, applying.volunteer, applying.day)
      and names_only_own_supervisors(result)
  }

  var checks = check_findings(applying)
  if reader is :charity {
    checks.retain(finding => applying.may_see_check(finding.checked))
  }

  sessions = session_findings(reviewed, applying, reader)
  missing = missing_steps(applying, reviewed.sound_sessions(applying.volunteer.name))

  // A shortcut would tell a charity of a check that it may not see.
  shortcuts = if reader is :volunteer { shortcuts_for(applying, missing) } else { [] }
  role = RoleId { charity: applying.charity.name, role: applying.role.name }
  Standing { role, stage: stage_reached(missing), missing, shortcuts, checks, sessions }
}

fn check_findings(applying: Application) -> List<CheckFinding> {
  claim every found: CheckFinding { result.has(found) == is_check_finding(found, applying) }

  var findings = List<CheckFinding>()
  for done, need in applying.role.checks {
    for at, checked in applying.volunteer.checks {
      invariant every found: CheckFinding {
        findings.has(found)
          == (is_check_finding(found, applying)
            and (applying.role.checks[..done].has(found.need)
              or (found.need == need and applying.volunteer.checks[..at].has(found.checked))))
      }

      if checked.kind != need.kind or checked.on > applying.day { continue }
      findings.push(CheckFinding { need, checked, verdict: applying.judge_check(checked, need) })
    }
  }

  findings
}

fn session_findings(
  reviewed: Review,
  applying: Application,
  reader: Reader,
) -> List<SessionFinding> {
  spec filed = reviewed.register.sessions_filed(applying.volunteer.name)

  claim lists_sessions(result, filed, reviewed, applying, reader)

  var findings = List<SessionFinding>()
  for at, session in reviewed.register.sessions_in_file_order(applying.volunteer.name) {
    invariant lists_sessions(findings, filed[..at], reviewed, applying, reader)

    if session.on > applying.day { continue }
    verdict = reviewed.judge_session(applying, session)
    if reader is :volunteer or session.charity == applying.charity.name {
      findings.push(SessionFinding { session: shown(session, session.supervisor), verdict })
    } else if may_tell_partner(session, verdict, applying) {
      findings.push(SessionFinding { session: shown(session, none), verdict })
    }
  }

  findings
}

// A partner's unsound session is left out, because it would tell on someone's checks there.
fn may_tell_partner(session: Session, verdict: Verdict, applying: Application) -> Bool {
  applying.may_see_session(session) and verdict is not (:supervisor_not_cleared | :not_ready)
}

internal fn shown(session: Session, take supervisor: Name?) -> ShownSession {
  Session { id, volunteer, charity, role, kind, on, .. } = session
  ShownSession { id, volunteer, supervisor, charity, role, kind, on }
}

// The terms that the claims use.

// There's one standing for each of this charity's roles that has begun, and no others.
spec fn covers_roles(standings: [Standing], reviewed: Review, charity: Name, day: Date) -> Bool {
  standings.all_distinct(standing => standing.role) and every id: RoleId {
    standings.any(standing => standing.role == id)
      == (id.charity == charity and reviewed.register.has_role(charity, id.role, day))
  }
}

// It's this person's standing on this day, by the version of the role that's in force then.
spec fn is_right_standing(
  standing: Standing,
  reviewed: Review,
  person: Name,
  day: Date,
  reader: Reader,
) -> Bool {
  any applying: Application {
    is_application_for(applying, reviewed, person, standing.role, day)
      and gives_progress(standing, reviewed, applying)
      and gives_shortcuts(standing, applying, reader)
      and lists_findings(standing, reviewed, applying, reader)
  }
}

spec fn is_application_for(
  applying: Application,
  reviewed: Review,
  person: Name,
  id: RoleId,
  day: Date,
) -> Bool {
  reviewed.register.volunteers.get(person)?.volunteer is some(volunteer)
    and reviewed.register.charities.get(id.charity) is some(charity)
    and charity.role_on(id.role, day) is some(role)
    and identical(applying, Application { volunteer, charity, role, day })
}

spec fn gives_progress(standing: Standing, reviewed: Review, applying: Application) -> Bool {
  opaque
  has_stage = every stage: Stage {
    reaches(standing.stage, stage) == reviewed.clears(applying, stage)
  }

  has_stage
    and standing.missing.all_distinct(step => step)
    and every step: Step { standing.missing.has(step) == reviewed.lacks(applying, step) }
}

spec fn gives_shortcuts(standing: Standing, applying: Application, reader: Reader) -> Bool {
  reader is :charity or are_shortcuts(standing.shortcuts, applying, standing.missing)
}

// It has each record so far that the reader may be shown, with its verdict, and no others.
spec fn lists_findings(
  standing: Standing,
  reviewed: Review,
  applying: Application,
  reader: Reader,
) -> Bool {
  opaque
  has_checks = every found: CheckFinding {
    standing.checks.has(found)
      == (is_check_finding(found, applying)
        and (reader is :volunteer or applying.is_shared(found.checked)))
  }

  filed = reviewed.register.sessions_filed(applying.volunteer.name)
  has_checks and lists_sessions(standing.sessions, filed, reviewed, applying, reader)
}

spec fn is_check_finding(found: CheckFinding, applying: Application) -> Bool {
  applying.role.checks.has(found.need)
    and applying.volunteer.checks.has(found.checked)
    and found.checked.kind == found.need.kind
    and found.checked.on <= applying.day
    and found.verdict == applying.judge_check(found.checked, found.need)
}

// There's a finding for each of these sessions that the reader may be shown, and for no other.
spec fn lists_sessions(
  findings: [SessionFinding],
  sessions: [Session],
  reviewed: Review,
  applying: Application,
  reader: Reader,
) -> Bool {
  has_all = every session in sessions {
    if is_listed(session, reviewed, applying, reader) {
      any found in findings { found.session.id == session.id }
    }
  }

  has_all and every found in findings {
    any session in sessions {
      is_listed(session, reviewed, applying, reader)
        and is_finding_on(session, found, reviewed, applying, reader)
    }
  }
}

spec fn is_listed(
  session: Session,
  reviewed: Review,
  applying: Application,
  reader: Reader,
) -> Bool {
  session.on <= applying.day
    and (reader is :volunteer or is_shared_session(session, reviewed, applying))
}

// It has the session's verdict and all of its fields, but for the supervisor of a partner's.
spec fn is_finding_on(
  session: Session,
  found: SessionFinding,
  reviewed: Review,
  applying: Application,
  reader: Reader,
) -> Bool {
  ShownSession { id, volunteer, supervisor, charity, role, kind, on } = found.session
  is_named = reader is :volunteer or charity == applying.charity.name
  (id, volunteer, charity, role, kind, on)
      == (session.id, session.volunteer, session.charity, session.role, session.kind, session.on)
    and (if is_named { supervisor == session.supervisor } else { supervisor is none })
    and reviewed.register.sessions.get(session.id) == session
    and found.verdict == reviewed.judge_session(applying, session)
}

spec fn is_shared_session(session: Session, reviewed: Review, applying: Application) -> Bool {
  here = applying.charity.name
  session.charity == here
    or (reviewed.finds_sound(session)
      and applying.volunteer.consents_to(session.charity, here, :sessions, applying.day))
}

spec fn shows_only_shared(standing: Standing, person: Volunteer, day: Date) -> Bool {
  here = standing.role.charity
  checks_are_shared = every found in standing.checks {
    found.checked.issuer == here or person.consents_to_check(found.checked, here, day)
  }

  checks_are_shared and standing.shortcuts.is_empty() and every found in standing.sessions {
    found.session.charity == here or person.consents_to(found.session.charity, here, :sessions, day)
  }
}

spec fn names_only_own_supervisors(standing: Standing) -> Bool {
  every found in standing.sessions {
    found.session.charity == standing.role.charity or found.session.supervisor is none
  }
}

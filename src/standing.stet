// The library's answers: what someone may do in each role today, what's missing, and why.
import time { Date }
import ./application { Application, Verdict }
import ./profiles { Charity, Volunteer }
import ./records { Check, Name, Need, RoleId, Session, Stage }
import ./review { Review }
import ./stages { Step, reaches, stage_reached }

pub data Standing {
  role: RoleId,
  stage: Stage?,  // None if they may not even observe.
  missing: List<Step>,
  checks: List<CheckFinding>,  // For each of the role's needs, every check of that kind.
  sessions: List<SessionFinding>,
}

pub data CheckFinding { need: Need, checked: Check, verdict: Verdict }
pub data SessionFinding { session: Session, verdict: Verdict }

// Returns the volunteer's standing in every role at every charity. It has all of their records,
// shared or not, so it's for their eyes alone.
pub fn for_volunteer(reviewed: Review, volunteer: Name, today: Date) -> List<Standing> {
  person = reviewed.register.volunteer(volunteer)
  var standings = List<Standing>()
  for _, charity in reviewed.register.charities {
    for applying in applications(person, charity, today) {
      standings.push(assess(reviewed, applying))
    }
  }

  standings
}

// Returns what a charity may be told about the volunteer, for each of its roles. Consent is judged
// on `today`, so never let the charity choose that date.
pub fn for_charity(
  reviewed: Review,
  charity: Name,
  volunteer: Name,
  today: Date,
) -> List<Standing> {
  // Whatever it's shown of a partner's records, the volunteer consents to today.
  claim if succeeds {
    every standing in result {
      standing.role.charity == reviewed.register.charities[charity].name
        and shows_only_shared(standing, reviewed.register.volunteers[volunteer], today)
    }
  }

  person = reviewed.register.volunteer(volunteer)
  applications(person, reviewed.register.charity(charity), today)
    .map(applying => redact(assess(reviewed, applying), applying))
}

fn applications(volunteer: Volunteer, charity: Charity, day: Date) -> List<Application> {
  claim every applying in result {
    identical(applying.volunteer, volunteer)
      and identical(applying.charity, charity)
      and applying.day == day
  }

  var open = List<Application>()
  for name, _ in charity.roles {
    if charity.role_on(name, day) is some(role) {
      open.push(Application { volunteer, charity, role, day })
    }
  }

  open
}

fn assess(reviewed: Review, applying: Application) -> Standing {
  claim result.role.charity == applying.charity.name
  claim every step: Step { result.missing.has(step) == reviewed.lacks(applying, step) }
  claim every stage: Stage {
    reaches(result.stage, stage) == reviewed.clears(applying, stage)
  }

  var checks = List<CheckFinding>()
  for need in applying.role.checks {
    for checked in applying.volunteer.checks {
      if checked.kind != need.kind or checked.on > applying.day { continue }
      checks.push(CheckFinding { need, checked, verdict: applying.judge_check(checked, need) })
    }
  }

  sessions = applying.volunteer.sessions
    .filter(session => session.on <= applying.day)
    .map(session => SessionFinding { session, verdict: reviewed.judge_session(applying, session) })
  missing = reviewed.missing_steps(applying)
  role = RoleId { charity: applying.charity.name, role: applying.role.name }
  Standing { role, stage: stage_reached(missing), missing, checks, sessions }
}

// The stage and the steps need no change, since they rest only on what the charity may see.
fn redact(take full: Standing, applying: Application) -> Standing {
  require full.role.charity == applying.charity.name

  claim result.role == old full.role
  claim result.stage == old full.stage and result.missing == old full.missing
  claim shows_only_shared(result, applying.volunteer, applying.day)

  full.checks.retain(finding => applying.may_see_check(finding.checked))
  full.sessions.retain(finding => may_tell(finding, applying))
  full
}

// A partner's unsound session is left out, because it would tell on someone's checks there.
fn may_tell(finding: SessionFinding, applying: Application) -> Bool {
  if finding.session.charity == applying.charity.name { return true }
  applying.may_see_session(finding.session)
    and finding.verdict is not (:supervisor_not_cleared | :not_ready)
}

spec fn shows_only_shared(standing: Standing, person: Volunteer, day: Date) -> Bool {
  here = standing.role.charity
  checks_are_shared = every found in standing.checks {
    found.checked.issuer == here or person.consents_to_check(found.checked, here, day)
  }

  checks_are_shared and every found in standing.sessions {
    found.session.charity == here or person.consents_to(found.session.charity, here, :sessions, day)
  }
}

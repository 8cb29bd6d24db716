// Decides which sessions were sound. That depends on the supervisor's own sessions, and so on back
// to someone who was appointed, so a review goes through all of them once, oldest first.
import ./application { Application, Verdict }
import ./records { Count, Name, RoleId, Session, SessionKind, Stage }
import ./register { Register }
import ./stages { Experience, Step, missing_steps, stage_reached }

// It holds its own register, so that no record can be added behind its back.
pub type Review {
  pub readonly register: Register,
  sound: SoundSessions,
  flaws: Map<Name, Verdict>,  // Why each of the other sessions wasn't sound, by its id.
}

// By volunteer. A session is sound if both people were cleared for their part in it that day.
type SoundSessions = Map<Name, List<Session>>

pub fn Review.of(take register: Register) -> Review {
  var sound = SoundSessions(), flaws = Map<Name, Verdict>()
  for session in register.sessions.values().sorted_by(session => session.on) {
    match flaw(register, sound, session) {
      some(verdict) => flaws[session.id] = verdict
      none => sound.get_or_insert(session.volunteer, []).push(session)
    }
  }

  Review { register, sound, flaws }
}

pub fn Review.missing_steps(self, applying: Application) -> List<Step> {
  steps_with(applying, @sound)
}

// A session has to be sound where it took place, and then has to carry over to this role.
pub fn Review.judge_session(self, applying: Application, session: Session) -> Verdict {
  @flaws.get(session.id) else applying.judge_sound_session(session)
}

// This reads only sessions from before the session's day, so two people can't qualify each other.
fn flaw(register: Register, sound: SoundSessions, session: Session) -> Verdict? {
  if stage_during(register, sound, session, session.supervisor) != :independent {
    return :supervisor_not_cleared
  }

  stage = stage_during(register, sound, session, session.volunteer)
  if stage is some(reached) and reached.includes(session.kind.stage) { none } else { :not_ready }
}

fn stage_during(
  register: Register,
  sound: SoundSessions,
  session: Session,
  person: Name,
) -> Stage? {
  applying = register.application(person, session.role_id(), session.on) catch _ {
    panic("the register only takes a session whose people and role it knows")
  }

  stage_reached(steps_with(applying, sound))
}

fn steps_with(applying: Application, sound: SoundSessions) -> List<Step> {
  missing_steps(applying, experience(applying, sound))
}

fn experience(applying: Application, sound: SoundSessions) -> Experience {
  sessions = sound.get(applying.volunteer.name)
    else return Experience { observations: 0, supervised_sessions: 0 }
  role = applying.role
  Experience {
    observations: count_up_to(role.observations, :observation, sessions, applying),
    supervised_sessions: count_up_to(role.supervised_sessions, :supervised, sessions, applying),
  }
}

// This runs twice for every session on record, so it stops once it has found enough. It starts with
// the newest, which are the least likely to have lapsed.
fn count_up_to(
  enough: Count,
  kind: SessionKind,
  sessions: [Session],
  applying: Application,
) -> Size {
  var found: Size = 0
  for session in reverse sessions {
    if found == enough { break }
    if session.kind == kind and applying.judge_sound_session(session) is :counts { found += 1 }
  }

  found
}

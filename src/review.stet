// Decides which sessions were sound. That depends on the supervisor's own sessions, and so on back
// to someone who was appointed, so a review goes through all of them once, oldest first.
import ./application { Application, Verdict }
import ./names { Name }
import ./records { Session, Shift, Stage, is_oldest_first }
import ./register { Register }
import ./stages { Step, counted, is_cleared, is_missing, missing_steps, reaches, stage_reached }

// It holds its own register, so that no record can be added behind its back.
pub type Review {
  pub readonly register: Register,
  sound: SoundSessions,
  firsts: Map<Shift, Name>,   // The id of the session in `sound` that stands for each shift.
  flaws: Map<Name, Verdict>,  // Why a session wasn't sound, by its id.
}
  // Every session that can move someone up was theirs, and had a supervisor who was cleared.
  claim all_sound(@register, @sound)
  claim every _, session in @register.sessions {
    is_judged(@register, @sound, @firsts, @flaws, session)
  }
  claim every _, verdict in @flaws { verdict is :supervisor_not_cleared | :not_ready }

  // No session is made up or counted twice, and no good one is turned down.
  claim each_once(@register, @sound)
  claim every id, session in @register.sessions {
    if @flaws.has(id) { not is_sound(@register, @sound, session) }
  }

  // However often a shift is entered, just one of its sessions can move someone up.
  claim one_for_each_shift(@sound)
  claim lists_firsts(@register, @sound, @firsts)

  // A forecast searches them by date.
  claim every person: Name { is_oldest_first(sessions_of(@sound, person)) }

// By volunteer, the first sound session of each shift. A session is sound if both people were
// cleared for their part in it that day.
type SoundSessions = Map<Name, List<Session>>

pub fn Review.of(take register: Register) -> Review {
  claim identical(result.register, old register)

  var sound = SoundSessions(), firsts = Map<Shift, Name>(), flaws = Map<Name, Verdict>()

  // The sort is stable, so each day's sessions stay in the order in which they were entered.
  oldest_first = register.sessions.values().sorted_by(session => session.on)
  prove register.sessions.values().all_distinct(session => session.id)
  prove oldest_first.all_distinct(session => session.id)
  prove every session in oldest_first { register.sessions.get(session.id) == session }
  for at, session in oldest_first {
    invariant all_sound(register, sound)
    invariant every done in oldest_first[..at] { is_judged(register, sound, firsts, flaws, done) }
    invariant every _, verdict in flaws { verdict is :supervisor_not_cleared | :not_ready }
    invariant each_once(register, sound)
    invariant one_for_each_shift(sound)
    invariant lists_firsts(register, sound, firsts)
    invariant every person: Name { is_oldest_first(sessions_of(sound, person)) }
    invariant every waiting in oldest_first[at..] {
      every person: Name {
        sessions_of(sound, person).all(done => done.on <= waiting.on)
      }
    }

    invariant every waiting in oldest_first[at..] {
      not flaws.has(waiting.id) and not sessions_of(sound, waiting.volunteer).has(waiting)
    }

    invariant every done in oldest_first[..at] {
      if flaws.has(done.id) { not is_sound(register, sound, done) }
    }

    match flaw(register, sound, session) {
      some(verdict) => flaws[session.id] = verdict
      none => {
        shift = session.shift()
        if firsts.has(shift) { continue }
        firsts[shift] = session.id
        spec before = sound
        sound.get_or_insert(session.volunteer, []).push(session)
        proof stays_sound(register, before, sound, session)
        prove every done in oldest_first[..at] {
          is_sound(register, sound, done) == is_sound(register, before, done)
        } by {
          leaves_the_past_alone(register, before, sound, session, done)
        }
      }
    }
  }

  Review { register, sound, firsts, flaws }
}

// Returns the first sound session of each of the person's shifts, oldest first.
internal fn Review.sound_sessions(self, person: Name) -> [Session] {
  claim is_oldest_first(result)

  found_so_far(@sound, person)
}

fn found_so_far(sound: SoundSessions, person: Name) -> [Session] {
  if sound.get(person) is some(sessions) { sessions } else { [] }
}

// A session has to be sound where it took place, and then has to carry over to this role.
internal fn Review.judge_session(self, applying: Application, session: Session) -> Verdict {
  // A session from anywhere else has no flaw on record, and would pass for a sound one.
  require @register.sessions.get(session.id) == session

  spec carried = applying.judge_sound_session(session)

  claim (result is :counts | :counts_as_one_with(_))
    == (@finds_sound(session) and carried is :counts)
  claim (result is :supervisor_not_cleared | :not_ready) == not @finds_sound(session)
  claim if @finds_sound(session) and carried is not :counts { result == carried }

  // It says `counts` exactly if it's one of those that the stage and the steps are worked out from.
  claim (result is :counts) == @is_counted(session, applying)

  // Any other that would count names the one that does, which is of the same shift.
  claim if result is :counts_as_one_with(id) {
    @register.sessions.get(id) is some(first)
      and first.volunteer == session.volunteer
      and (first.charity, first.role, first.kind, first.on)
        == (session.charity, session.role, session.kind, session.on)
      and @is_counted(first, applying)
  }

  verdict = @flaws.get(session.id) else applying.judge_sound_session(session)
  if verdict is not :counts { return verdict }
  first = @firsts[session.shift()]
  if first == session.id { :counts } else { :counts_as_one_with(first) }
}

// This reads only sessions from before the session's day, so two people can't qualify each other.
fn flaw(register: Register, sound: SoundSessions, session: Session) -> Verdict? {
  claim (result is none) == is_sound(register, sound, session)
  claim if result is some(verdict) { verdict is :supervisor_not_cleared | :not_ready }

  if stage_during(register, sound, session, session.supervisor) != :independent {
    return :supervisor_not_cleared
  }

  stage = stage_during(register, sound, session, session.volunteer)
  if stage is some(reached) and reached.includes(session.kind.stage) { none } else { :not_ready }
}

fn stage_during(
  register: Register,
  sound: SoundSessions,
  session: Session,
  person: Name,
) -> Stage? {
  claim every stage: Stage {
    reaches(result, stage) == was_cleared(register, sound, session, person, stage)
  }

  applying = register.application(person, session.role_id(), session.on) catch _ {
    panic("the register only takes a session whose people and role it knows")
  }

  stage_reached(missing_steps(applying, found_so_far(sound, person)))
}

// The terms that the claims use.

internal spec fn Review.clears(self, applying: Application, stage: Stage) -> Bool {
  is_cleared_by(@sound, applying, stage)
}

internal spec fn Review.lacks(self, applying: Application, step: Step) -> Bool {
  own = sessions_of(@sound, applying.volunteer.name)
  is_missing(
    step,
    applying,
    counted(own, :observation, applying),
    counted(own, :supervised, applying),
  )
}

internal spec fn Review.finds_sound(self, session: Session) -> Bool {
  is_sound(@register, @sound, session)
}

spec fn Review.is_counted(self, session: Session, applying: Application) -> Bool {
  sessions_of(@sound, session.volunteer).has(session)
    and applying.judge_sound_session(session) is :counts
}

spec fn sessions_of(sound: SoundSessions, person: Name) -> [Session] {
  if sound.get(person) is some(sessions) { sessions } else { [] }
}

spec fn is_cleared_by(sound: SoundSessions, applying: Application, stage: Stage) -> Bool {
  own = sessions_of(sound, applying.volunteer.name)
  is_cleared(
    applying,
    counted(own, :observation, applying),
    counted(own, :supervised, applying),
    stage,
  )
}

// The person was cleared for this stage of the session's role, at its charity, on its day.
spec fn was_cleared(
  register: Register,
  sound: SoundSessions,
  session: Session,
  person: Name,
  stage: Stage,
) -> Bool {
  register.volunteers.get(person)?.volunteer is some(volunteer)
    and register.charities.get(session.charity) is some(charity)
    and charity.role_on(session.role, session.on) is some(role)
    and is_cleared_by(sound, Application { volunteer, charity, role, day: session.on }, stage)
}

spec fn is_sound(register: Register, sound: SoundSessions, session: Session) -> Bool {
  ready_for: Stage = if session.kind is :observation { :observing } else { :supervised }
  session.supervisor != session.volunteer
    and was_cleared(register, sound, session, session.supervisor, :independent)
    and was_cleared(register, sound, session, session.volunteer, ready_for)
}

spec fn all_sound(register: Register, sound: SoundSessions) -> Bool {
  every person: Name {
    every session in sessions_of(sound, person) {
      session.volunteer == person and is_sound(register, sound, session)
    }
  }
}

spec fn each_once(register: Register, sound: SoundSessions) -> Bool {
  every person: Name {
    sessions_of(sound, person).all_distinct(session => session.id)
      and every session in sessions_of(sound, person) {
        register.sessions.get(session.id) == session
      }
  }
}

spec fn one_for_each_shift(sound: SoundSessions) -> Bool {
  every person: Name {
    sessions_of(sound, person).all_distinct(it => (it.charity, it.role, it.kind, it.on))
  }
}

// `firsts` has the shift and the id of each session in `sound`, and nothing else.
spec fn lists_firsts(register: Register, sound: SoundSessions, firsts: Map<Shift, Name>) -> Bool {
  has_all = every person: Name {
    every session in sessions_of(sound, person) { firsts.get(session.shift()) == session.id }
  }

  has_all and every shift, id in firsts {
    register.sessions.get(id) is some(first)
      and first.shift() == shift
      and sessions_of(sound, first.volunteer).has(first)
  }
}

spec fn is_judged(
  register: Register,
  sound: SoundSessions,
  firsts: Map<Shift, Name>,
  flaws: Map<Name, Verdict>,
  session: Session,
) -> Bool {
  flaws.has(session.id) or (is_sound(register, sound, session) and firsts.has(session.shift()))
}

spec fn has_one_more(before: SoundSessions, after: SoundSessions, added: Session) -> Bool {
  every person: Name {
    sessions_of(after, person)
      == if person == added.volunteer {
        sessions_of(before, person) + [added]
      } else {
        sessions_of(before, person)
      }
  }
}

// A session has no bearing on those of its own day or before.
proof fn leaves_the_past_alone(
  register: Register,
  before: SoundSessions,
  after: SoundSessions,
  added: Session,
  earlier: Session,
) {
  require has_one_more(before, after, added), earlier.on <= added.on

  claim is_sound(register, after, earlier) == is_sound(register, before, earlier)
}

// One more sound session never takes anyone's clearance away, so the earlier ones stay sound.
proof fn stays_sound(
  register: Register,
  before: SoundSessions,
  after: SoundSessions,
  added: Session,
) {
  require all_sound(register, before), is_sound(register, before, added)
  require has_one_more(before, after, added)

  claim all_sound(register, after)

  // Without this step, the proof takes a long search.
  prove every session: Session {
    if is_sound(register, before, session) { is_sound(register, after, session) }
  } by {
    keeps_clearance(register, before, after, added, session)
  }
}

proof fn keeps_clearance(
  register: Register,
  before: SoundSessions,
  after: SoundSessions,
  added: Session,
  session: Session,
) {
  require has_one_more(before, after, added), is_sound(register, before, session)

  claim is_sound(register, after, session)
}

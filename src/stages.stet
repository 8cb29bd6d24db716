// Works out which steps a volunteer is missing for a role, and so what they may do.
import time { Date }
import ./application { Application, count_alike }
import ./names { source_key }
import ./records { Check, CheckKind, Count, Need, Role, Session, SessionKind, Stage }

// How many sessions of each kind count toward the role. Any beyond its needs may be left out.
data Experience { observations: Size, supervised_sessions: Size }

pub type Task =
  | come_back
  | get_checks(kind: CheckKind, more: Int)
  | attend_sessions(kind: SessionKind, more: Int)

// `needed_for` is the first stage that can't be reached without it.
pub data Step { needed_for: Stage, task: Task }

// Returns the furthest stage that's reached, or none if they may not even observe.
pub fn stage_reached(missing: [Step]) -> Stage? {
  claim every stage: Stage {
    reaches(result, stage) == missing.all(step => Int(step.needed_for) > Int(stage))
  }

  if missing.any(step => step.needed_for is :observing) { return none }
  if missing.any(step => step.needed_for is :supervised) { return :observing }
  if missing.is_empty() { :independent } else { :supervised }
}

// `sound` are the volunteer's sessions that a review found sound, one for each shift.
pub fn missing_steps(applying: Application, sound: [Session]) -> List<Step> {
  claim are_the_steps(result, applying, sound)

  role = applying.role
  experience = Experience {
    observations: count_up_to(role.observations, :observation, sound, applying),
    supervised_sessions: count_up_to(role.supervised_sessions, :supervised, sound, applying),
  }

  var missing = List<Step>()
  if applying.volunteer.absences.is_away(applying.day) {
    missing.push(Step { needed_for: :observing, task: :come_back })
  }

  missing.append(missing_checks(applying))
  if not applying.is_appointed() { missing.append(missing_sessions(role, experience)) }
  missing
}

// Their order doesn't matter.
pub fn have_same_steps(one: [Step], other: [Step]) -> Bool {
  one.all(step => other.has(step)) and other.all(step => one.has(step))
}

fn missing_checks(applying: Application) -> List<Step> {
  claim result.all_distinct(step => step)
  claim every step in result {
    any need in applying.role.checks { is_shortfall(step, applying, need) }
  }

  claim every need in applying.role.checks {
    source_count(applying, need) >= need.count
      or any step in result { is_shortfall(step, applying, need) }
  }

  var missing = List<Step>()
  for need in applying.role.checks {
    more = need.count - sources_that_count(applying, need)
    if more > 0 {
      missing.push_unique(Step { needed_for: need.needed_for, task: :get_checks(need.kind, more) })
    }
  }

  missing
}

fn missing_sessions(role: Role, experience: Experience) -> List<Step> {
  var missing = List<Step>()
  to_observe = role.observations - experience.observations
  if to_observe > 0 {
    missing.push(Step { needed_for: :supervised, task: :attend_sessions(:observation, to_observe) })
  }

  to_work = role.supervised_sessions - experience.supervised_sessions
  if to_work > 0 {
    missing.push(Step { needed_for: :independent, task: :attend_sessions(:supervised, to_work) })
  }

  missing
}

// This runs twice for every session on record, so it stops once it has found enough. It starts with
// the newest, which are the least likely to have lapsed. Measuring absences is the slow part, so it
// only judges a session that could still count.
fn count_up_to(
  enough: Count,
  kind: SessionKind,
  sessions: [Session],
  applying: Application,
) -> Size {
  claim result == min(enough, counted(sessions, kind, applying))

  var found: Size = 0, lapsed_through: Date? = none
  for session in reverse sessions {
    invariant if lapsed_through is some(date) { applying.has_lapsed_through(date) }

    if found == enough { break }
    if session.kind != kind or (lapsed_through is some(date) and session.on <= date) { continue }
    if not applying.role.accepts_session(session) or not applying.may_see_session(session) {
      continue
    }

    verdict = applying.judge_sound_session(session)
    if verdict is :counts { found += 1 }
    if verdict is :lapsed_away { lapsed_through = session.on }
  }

  found
}

// Returns how many sources have a check that counts toward this need.
pub fn sources_that_count(applying: Application, need: Need) -> Size {
  claim result == source_count(applying, need)

  count_sources(
    applying.volunteer.checks,
    checked => checked.kind == need.kind and applying.judge_check(checked, need) is :counts,
  )
}

// A referee who wrote to two charities has still given only one reference.
pub fn count_sources(checks: [Check], counts: pure fn(Check) -> Bool) -> Size {
  claim min(checks.count(counts), 1) <= result <= checks.count(counts)
  claim every applying: Application {
    every need: Need {
      if checks.all(checked => counts(checked) == meets(checked, need, applying)) {
        result == sources_among(checks, applying, need)
      }
    }
  }

  // One name is never taken for two, nor two for one.
  claim (result >= 2) == any one in checks {
    any other in checks {
      counts(one) and counts(other) and source_key(one.source) != source_key(other.source)
    }
  }

  var sources = Set<Text>()
  for at, checked in checks {
    // It has the source of each check that counts, as its key, and no others.
    invariant every done in checks[..at] {
      if counts(done) { sources.has(source_key(done.source)) }
    }

    invariant every key in sources {
      any done in checks[..at] { counts(done) and source_key(done.source) == key }
    }

    invariant sources.size <= checks[..at].count(counts)
    invariant every applying: Application {
      every need: Need {
        if checks.all(it => counts(it) == meets(it, need, applying)) {
          sources.size == sources_among(checks[..at], applying, need)
        }
      }
    }

    if counts(checked) { sources.add(source_key(checked.source)) }
  }

  prove (sources.size >= 2) == any one in sources {
    any other in sources { one != other }
  }

  sources.size
}

// The terms that the claims use.

// A step is listed exactly if it's missing, once, with how much of it is left to do. No step stands
// before a stage exactly if the volunteer has all that the stage needs.
internal spec fn are_the_steps(steps: [Step], applying: Application, sessions: [Session]) -> Bool {
  opaque
  observed = counted(sessions, :observation, applying)
  worked = counted(sessions, :supervised, applying)
  has_steps = every step: Step {
    steps.has(step) == is_missing(step, applying, observed, worked)
  }

  has_steps and steps.all_distinct(step => step) and every stage: Stage {
    steps.all(step => Int(step.needed_for) > Int(stage))
      == is_cleared(applying, observed, worked, stage)
  }
}

internal spec fn counted(sessions: [Session], kind: SessionKind, applying: Application) -> Int {
  sessions.count(
    session => session.kind == kind and applying.judge_sound_session(session) is :counts
  )
}

pub spec fn meets(checked: Check, need: Need, applying: Application) -> Bool {
  checked.kind == need.kind and applying.judge_check(checked, need) is :counts
}

// The number of different sources among the checks that count.
pub spec fn source_count(applying: Application, need: Need) -> Int {
  sources_among(applying.volunteer.checks, applying, need)
}

spec fn sources_among(checks: [Check], applying: Application, need: Need) -> Int {
  last = checks.last() else return 0
  earlier = checks[..checks.size - 1]
  is_new =
    meets(last, need, applying) and not has_source(earlier, source_key(last.source), applying, need)
  sources_among(earlier, applying, need) + if is_new { 1 } else { 0 }
}

// Those sources themselves, as their keys.
spec fn keys_among(checks: [Check], applying: Application, need: Need) -> [Text] {
  claim result.size == sources_among(checks, applying, need) and result.all_distinct(key => key)
  claim every key: Text { result.has(key) == has_source(checks, key, applying, need) }

  last = checks.last() else return []
  earlier = keys_among(checks[..checks.size - 1], applying, need)
  key = source_key(last.source)
  if meets(last, need, applying) and not earlier.has(key) { earlier + [key] } else { earlier }
}

spec fn has_source(checks: [Check], key: Text, applying: Application, need: Need) -> Bool {
  any checked in checks {
    meets(checked, need, applying) and source_key(checked.source) == key
  }
}

pub spec fn reaches(reached: Stage?, stage: Stage) -> Bool {
  reached is some(furthest) and Int(furthest) >= Int(stage)
}

// The volunteer has all that this stage and the earlier ones need, given their counts of sessions.
pub spec fn is_cleared(applying: Application, observed: Int, worked: Int, stage: Stage) -> Bool {
  role = applying.role
  has_checks = every need in role.checks {
    if Int(need.needed_for) <= Int(stage) { source_count(applying, need) >= need.count }
  }

  has_sessions = match stage {
    :observing => true
    :supervised => observed >= role.observations
    :independent => observed >= role.observations and worked >= role.supervised_sessions
  }

  not applying.volunteer.absences.is_away(applying.day)
    and has_checks
    and (has_sessions or applying.is_appointed())
}

pub spec fn is_missing(step: Step, applying: Application, observed: Int, worked: Int) -> Bool {
  role = applying.role
  match step.task {
    :come_back =>
      step.needed_for is :observing and applying.volunteer.absences.is_away(applying.day)
    :get_checks(_, _) => any need in role.checks { is_shortfall(step, applying, need) }
    :attend_sessions(kind, more) => more > 0 and not applying.is_appointed() and match kind {
      :observation => step.needed_for is :supervised and observed + more == role.observations
      :supervised => step.needed_for is :independent and worked + more == role.supervised_sessions
    }
  }
}

pub spec fn is_shortfall(step: Step, applying: Application, need: Need) -> Bool {
  step.needed_for == need.needed_for
    and step.task is :get_checks(kind, more)
    and kind == need.kind
    and more > 0
    and source_count(applying, need) + more == need.count
}

pub proof fn alike_lacks_the_same(
  one: Application,
  other: Application,
  observed: Int,
  worked: Int,
) {
  require count_alike(one, other, [])

  claim every step: Step {
    is_missing(step, one, observed, worked) == is_missing(step, other, observed, worked)
  }

  claim every stage: Stage {
    is_cleared(one, observed, worked, stage) == is_cleared(other, observed, worked, stage)
  }

  prove every need in one.role.checks { source_count(one, need) == source_count(other, need) } by {
    has_same_sources(one.volunteer.checks, one, other, need)
  }
}

pub proof fn has_same_sources(checks: [Check], one: Application, other: Application, need: Need) {
  require every checked in checks { meets(checked, need, one) == meets(checked, need, other) }

  claim sources_among(checks, one, need) == sources_among(checks, other, need)

  if not checks.is_empty() {
    has_same_sources(checks[..checks.size - 1], one, other, need)
  }
}

pub proof fn has_no_fewer_sources(one: Application, other: Application, need: Need) {
  spec checks = one.volunteer.checks

  require other.volunteer.checks == checks
  require every checked in checks {
    if meets(checked, need, one) { meets(checked, need, other) }
  }

  claim source_count(one, need) <= source_count(other, need)

  pigeonhole(keys_among(checks, one, need), key => key, keys_among(checks, other, need))
}

// Works out which steps a volunteer is missing for a role, and so what they may do.
import unicode
import ./application { Application }
import ./records { CheckKind, Need, SessionKind, Stage }

// How many sessions of each kind count toward the role. Any beyond its needs may be left out.
pub data Experience { observations: Size, supervised_sessions: Size }

pub type Task =
  | come_back
  | get_checks(kind: CheckKind, more: Int)
  | attend_sessions(kind: SessionKind, more: Int)

// `needed_for` is the first stage that can't be reached without it.
pub data Step { needed_for: Stage, task: Task }

// Returns the furthest stage that's reached, or none if they may not even observe.
pub fn stage_reached(missing: [Step]) -> Stage? {
  if missing.any(step => step.needed_for is :observing) { return none }
  if missing.any(step => step.needed_for is :supervised) { return :observing }
  if missing.is_empty() { :independent } else { :supervised }
}

pub fn missing_steps(applying: Application, experience: Experience) -> List<Step> {
  var missing = List<Step>()
  if applying.volunteer.absences.is_away(applying.day) {
    missing.push(Step { needed_for: :observing, task: :come_back })
  }

  for need in applying.role.checks {
    more = need.count - sources_that_count(applying, need)
    if more > 0 {
      missing.push(Step { needed_for: need.needed_for, task: :get_checks(need.kind, more) })
    }
  }

  if applying.is_appointed() { return missing }

  to_observe = applying.role.observations - experience.observations
  if to_observe > 0 {
    missing.push(Step { needed_for: :supervised, task: :attend_sessions(:observation, to_observe) })
  }

  to_work = applying.role.supervised_sessions - experience.supervised_sessions
  if to_work > 0 {
    missing.push(Step { needed_for: :independent, task: :attend_sessions(:supervised, to_work) })
  }

  missing
}

// A referee who wrote to two charities has still given only one reference.
fn sources_that_count(applying: Application, need: Need) -> Size {
  var sources = Set<Text>()
  for checked in applying.volunteer.checks {
    if checked.kind == need.kind and applying.judge_check(checked, need) is :counts {
      sources.add(unicode.name_key(checked.source))
    }
  }

  sources.size
}

// Finds the partners whose checks would make a missing step smaller, if the volunteer shared them.
import ./application { Application }
import ./records { CheckKind, Count, Name, Need, Positive, source_key }
import ./stages { Step, sources_that_count }

// With consent to share the partner's checks of this kind, the step would ask for `supplies` fewer.
pub data Shortcut { step: Step, partner: Name, kind: CheckKind, supplies: Positive }

// Returns each step's shortcuts, by the partner's name. They tell of checks that aren't shared, so
// for a charity's answer, `applying` must only have those that it may see today.
pub fn shortcuts_for(applying: Application, missing: [Step]) -> List<Shortcut> {
  missing.flat_map(step => shortcuts_of_step(applying, step))
}

fn shortcuts_of_step(applying: Application, step: Step) -> List<Shortcut> {
  :get_checks(kind, more) = step.task else return []
  partners = unshared_partners(applying, kind)
  if partners.is_empty() { return [] }
  needs = applying.role.checks.filter(
    need => need.kind == kind
      and need.needed_for == step.needed_for
      and need.count - sources_that_count(applying, need) == more
  )

  var found = List<Shortcut>()
  for partner in partners {
    left = left_with_consent(applying, needs, partner)
    if left < more {
      found.push(Shortcut { step, partner, kind, supplies: more - left })
    }
  }

  found
}

fn unshared_partners(applying: Application, kind: CheckKind) -> List<Name> {
  var partners = List<Name>()
  for checked in applying.volunteer.checks {
    if checked.kind == kind and not applying.may_see_check(checked) {
      partners.push(checked.issuer)
    }
  }

  partners.sort()
  partners.dedup()
  partners
}

// Returns the most checks that any of these needs would still be short of.
fn left_with_consent(applying: Application, needs: [Need], partner: Name) -> Count {
  var left: Count = 0
  for need in needs {
    left = max(left, need.count - sources_with_consent(applying, need, partner))
  }

  left
}

fn sources_with_consent(applying: Application, need: Need, partner: Name) -> Size {
  var sources = Set<Text>()
  for checked in applying.volunteer.checks {
    if checked.kind == need.kind and applying.would_count(checked, need, partner) {
      sources.add(source_key(checked.source))
    }
  }

  sources.size
}

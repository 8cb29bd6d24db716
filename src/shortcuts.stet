// Finds the partners whose checks would make a missing step smaller, if the volunteer shared them.
import ./application { Application }
import ./names { Name }
import ./profiles { Sharing, Volunteer }
import ./records { CheckKind, Count, Need, Positive, Session }
import ./stages {
  Step, count_sources, has_no_fewer_sources, has_same_sources, is_shortfall, meets, source_count,
  sources_that_count,
}

// With consent to share the partner's checks of this kind, the step would ask for `supplies` fewer.
pub data Shortcut { step: Step, partner: Name, kind: CheckKind, supplies: Positive }

// Returns each step's shortcuts, by the partner's name. They tell of checks that aren't shared, so
// for a charity's answer, `applying` must only have those that it may see today.
pub fn shortcuts_for(applying: Application, missing: [Step]) -> List<Shortcut> {
  proved require missing.all(step => is_real(step, applying))
  claim are_shortcuts(result, applying, missing)
  claim are_about(result, applying.volunteer)

  missing.flat_map(step => shortcuts_of_step(applying, step))
}

fn shortcuts_of_step(applying: Application, step: Step) -> List<Shortcut> {
  proved require is_real(step, applying)
  claim every it in result { it.step == step and it.is_true(applying) }
  claim leaves_none_out(result, applying, step)
  claim every i in 1..result.size { result[i - 1].partner < result[i].partner }

  :get_checks(kind, more) = step.task else return []
  partners = unshared_partners(applying, kind)
  prove every partner: Name {
    every after: Application {
      if not partners.has(partner) and applying.adds_consent(after, partner, kind) {
        not gets_smaller(step, applying, after)
      }
    }
  } by {
    nothing_new_is_no_help(applying, after, step, partner, kind)
  }

  if partners.is_empty() { return [] }
  needs = applying.role.checks.filter(
    need => need.kind == kind
      and need.needed_for == step.needed_for
      and need.count - sources_that_count(applying, need) == more
  )

  prove every need: Need {
    needs.has(need) == (applying.role.checks.has(need) and is_shortfall(step, applying, need))
  }

  var found = List<Shortcut>()
  for at, partner in partners {
    invariant every done in partners[..at] {
      found.any(it => it.partner == done)
        or applying.is_failed_by(done, kind)
        or is_no_help(done, kind, step, applying)
    }

    // The consent would share the failure too, which could cost the volunteer any role there.
    if applying.is_failed_by(partner, kind) { continue }
    left = left_with_consent(applying, needs, partner)
    prove every after: Application {
      if applying.adds_consent(after, partner, kind) { shrinks(step, more - left, applying, after) }
    }

    if left < more {
      found.push(Shortcut { step, partner, kind, supplies: more - left })
    }
  }

  found
}

fn unshared_partners(applying: Application, kind: CheckKind) -> List<Name> {
  claim every partner: Name {
    result.has(partner) == holds_unshared(partner, kind, applying)
  }

  claim every i in 1..result.size { result[i - 1] < result[i] }

  var partners = List<Name>()
  for at, checked in applying.volunteer.checks {
    invariant every partner: Name {
      partners.has(partner) == applying.volunteer.checks[..at].any(
        done => done.issuer == partner and done.kind == kind and not applying.is_shared(done)
      )
    }

    if checked.kind == kind and not applying.may_see_check(checked) {
      partners.push(checked.issuer)
    }
  }

  partners.sort()
  partners.dedup()
  partners
}

// Returns the most checks that any of these needs would still be short of.
fn left_with_consent(applying: Application, needs: [Need], partner: Name) -> Count {
  proved require needs.all(need => not applying.is_failed_by(partner, need.kind))
  claim every after: Application {
    if needs.all(need => applying.adds_consent(after, partner, need.kind)) {
      needs.all(need => shortfall(after, need) <= result)
        and (needs.is_empty() or needs.any(need => shortfall(after, need) == result))
    }
  }

  var left: Count = 0
  for at, need in needs {
    invariant every after: Application {
      if needs.all(it => applying.adds_consent(after, partner, it.kind)) {
        needs[..at].all(done => shortfall(after, done) <= left)
          and (if at == 0 {
            left == 0
          } else {
            needs[..at].any(done => shortfall(after, done) == left)
          })
      }
    }

    left = max(left, need.count - sources_with_consent(applying, need, partner))
  }

  left
}

// Returns how many sources would count toward this need, if the partner's checks were shared too.
fn sources_with_consent(applying: Application, need: Need, partner: Name) -> Size {
  proved require not applying.is_failed_by(partner, need.kind)
  claim every after: Application {
    if applying.adds_consent(after, partner, need.kind) { result == source_count(after, need) }
  }

  count_sources(
    applying.volunteer.checks,
    checked => checked.kind == need.kind and applying.would_count(checked, need, partner),
  )
}

// The terms that the claims use.

// Each is true of one of these steps. No consent that would make one smaller is left out, unless it
// would share a failure.
pub spec fn are_shortcuts(found: [Shortcut], applying: Application, missing: [Step]) -> Bool {
  opaque
  found.all(it => missing.has(it.step) and it.is_true(applying))
    and missing.all(step => leaves_none_out(found, applying, step))
}

// The volunteer has a check of each one's kind from its partner.
pub spec fn are_about(found: [Shortcut], volunteer: Volunteer) -> Bool {
  every it in found {
    volunteer.checks.any(checked => checked.issuer == it.partner and checked.kind == it.kind)
  }
}

// The partner has a check that isn't shared and no failure, and consent would make the step just so
// much smaller.
spec fn Shortcut.is_true(self, applying: Application) -> Bool {
  @step.task is :get_checks(kind, _)
    and kind == @kind
    and holds_unshared(@partner, kind, applying)
    and not applying.is_failed_by(@partner, kind)
    and every after: Application {
      if applying.adds_consent(after, @partner, kind) { shrinks(@step, @supplies, applying, after) }
    }
}

spec fn leaves_none_out(found: [Shortcut], applying: Application, step: Step) -> Bool {
  :get_checks(kind, _) = step.task else return true
  every partner: Name {
    found.any(it => it.step == step and it.partner == partner)
      or applying.is_failed_by(partner, kind)
      or is_no_help(partner, kind, step, applying)
  }
}

spec fn is_no_help(partner: Name, kind: CheckKind, step: Step, applying: Application) -> Bool {
  every after: Application {
    if applying.adds_consent(after, partner, kind) { not gets_smaller(step, applying, after) }
  }
}

// Each need that the step stands for lacks at least `amount` fewer checks, and one just that many.
spec fn shrinks(step: Step, amount: Int, applying: Application, after: Application) -> Bool {
  all_shrink = every need in applying.role.checks {
    if is_shortfall(step, applying, need) {
      shortfall(applying, need) - shortfall(after, need) >= amount
    }
  }

  all_shrink and any need in applying.role.checks {
    is_shortfall(step, applying, need)
      and shortfall(applying, need) - shortfall(after, need) == amount
  }
}

spec fn gets_smaller(step: Step, applying: Application, after: Application) -> Bool {
  every need in applying.role.checks {
    if is_shortfall(step, applying, need) { shortfall(after, need) < shortfall(applying, need) }
  }
}

spec fn shortfall(applying: Application, need: Need) -> Int {
  max(0, need.count - source_count(applying, need))
}

// If the step asks for checks, then it stands for at least one of the role's needs.
spec fn is_real(step: Step, applying: Application) -> Bool {
  step.task is not :get_checks(_, _)
    or any need in applying.role.checks { is_shortfall(step, applying, need) }
}

spec fn holds_unshared(partner: Name, kind: CheckKind, applying: Application) -> Bool {
  applying.volunteer.checks.any(
    it => it.issuer == partner and it.kind == kind and not applying.is_shared(it)
  )
}

// A consent that shares no new check makes no step smaller.
proof fn nothing_new_is_no_help(
  applying: Application,
  after: Application,
  step: Step,
  partner: Name,
  kind: CheckKind,
) {
  require applying.adds_consent(after, partner, kind), not holds_unshared(partner, kind, applying)
  require step.task is :get_checks(wanted, _) and wanted == kind, is_real(step, applying)

  claim not gets_smaller(step, applying, after)

  prove every need in applying.role.checks {
    if need.kind == kind { source_count(applying, need) == source_count(after, need) }
  } by {
    has_same_sources(applying.volunteer.checks, applying, after, need)
  }
}

// Following a shortcut never leaves anyone missing more on that day. `after` is for any role at any
// charity, once the consent is in force.
pub proof fn following_does_no_harm(
  found: [Shortcut],
  applying: Application,
  missing: [Step],
  followed: Shortcut,
  after: Application,
) {
  spec added = Sharing {
    issuer: followed.partner,
    recipient: applying.charity.name,
    subject: followed.kind.subject,
  }

  spec before = Application { ..after, volunteer: applying.volunteer }

  require are_shortcuts(found, applying, missing), found.has(followed)
  require after.day == applying.day
  require applying.volunteer.gains_consent(after.volunteer, added, after.day)

  claim every need in after.role.checks { shortfall(after, need) <= shortfall(before, need) }
  claim every session: Session {
    (after.judge_sound_session(session) is :counts)
      == (before.judge_sound_session(session) is :counts)
  }

  claim after.is_appointed() == before.is_appointed()

  prove not before.is_failed_by(followed.partner, followed.kind)
  prove every need in after.role.checks {
    source_count(before, need) <= source_count(after, need)
  } by {
    prove every checked in before.volunteer.checks {
      if meets(checked, need, before) { meets(checked, need, after) }
    }

    has_no_fewer_sources(before, after, need)
  }
}

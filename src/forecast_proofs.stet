// Why a forecast may skip days and lapsed sessions, and why it agrees with `for_volunteer`.
part of forecast

spec fn is_quiet(
  volunteer: Volunteer,
  charity: Charity,
  name: Name,
  day: Date,
  later: Date,
) -> Bool {
  charity.role_on(name, day) is some(role)
    and identical(charity.role_on(name, later), charity.role_on(name, day))
    and Application { volunteer, charity, role, day }.is_quiet(later)
}

// No session up to this date counts on any day of the window.
spec fn stay_lapsed(
  volunteer: Volunteer,
  charity: Charity,
  name: Name,
  window: Span,
  date: Date,
) -> Bool {
  every day: Date {
    if window.first <= day <= window.last and charity.role_on(name, day) is some(role) {
      Application { volunteer, charity, role, day }.counts_none_through(date)
    }
  }
}

// An entry that's right without the sessions that have lapsed is right with them.
proof fn lapsed_sessions_are_ignored(
  entry: Entry,
  part: Volunteer,
  whole: Volunteer,
  charity: Charity,
  name: Name,
  window: Span,
  date: Date,
  lapsed: Size,
) {
  require identical(part, Volunteer { ..whole, sessions: part.sessions })
  require lapsed <= whole.sessions.size, part.sessions == whole.sessions[lapsed..]
  require whole.sessions[..lapsed].all(session => session.on <= date)
  require stay_lapsed(whole, charity, name, window, date)
  require entry.follows(part, charity, name, window.first, window.last)
  require entry.gives_shortcuts(part, charity, name, window.first)

  claim entry.follows(whole, charity, name, window.first, window.last)
  claim entry.gives_shortcuts(whole, charity, name, window.first)

  prove every day: Date {
    if window.first <= day <= window.last { entry.is_right_on(whole, charity, name, day) }
  } by {
    if charity.role_on(name, day) is some(role) {
      applying = Application { volunteer: whole, charity, role, day }
      alike_has_same_steps(
        entry.steps_on(day),
        Application { ..applying, volunteer: part },
        applying,
        part.sessions,
      )
      lapsed_add_nothing(entry.steps_on(day), applying, whole.sessions, lapsed)
    }
  }

  shortcuts_stay(entry.shortcuts, entry.missing, part, whole, charity, name, window.first)
  prove every it in entry.changes {
    are_shortcuts_on(it.shortcuts, it.missing, whole, charity, name, it.on)
  } by {
    shortcuts_stay(it.shortcuts, it.missing, part, whole, charity, name, it.on)
  }
}

proof fn shortcuts_stay(
  found: [Shortcut],
  missing: [Step],
  part: Volunteer,
  whole: Volunteer,
  charity: Charity,
  name: Name,
  day: Date,
) {
  require identical(part, Volunteer { ..whole, sessions: part.sessions })
  require are_shortcuts_on(found, missing, part, charity, name, day)

  claim are_shortcuts_on(found, missing, whole, charity, name, day)

  if charity.role_on(name, day) is some(role) {
    sessions_are_ignored(found, missing, Application { volunteer: part, charity, role, day }, whole)
  }
}

// An entry with no further change is right for as long as no turn comes.
proof fn stays_right(
  entry: Entry,
  known: Volunteer,
  charity: Charity,
  name: Name,
  first: Date,
  day: Date,
  last: Date,
) {
  require first <= day, entry.follows(known, charity, name, first, day)
  require entry.changes.all(change => change.on <= day)
  require every later: Date {
    if day <= later <= last { is_quiet(known, charity, name, day, later) }
  }

  claim entry.follows(known, charity, name, first, last)

  prove every later: Date {
    if day <= later <= last { entry.is_right_on(known, charity, name, later) }
  } by {
    steps_stay(entry.steps_on(day), known, charity, name, day, later)
  }
}

proof fn steps_stay(
  steps: [Step],
  known: Volunteer,
  charity: Charity,
  name: Name,
  day: Date,
  later: Date,
) {
  require day <= later, is_quiet(known, charity, name, day, later)
  require are_steps_on(steps, known, charity, name, day)

  claim are_steps_on(steps, known, charity, name, later)

  if charity.role_on(name, day) is some(role) {
    applying = Application { volunteer: known, charity, role, day }
    quiet_days_count_alike(applying, later)
    alike_has_same_steps(steps, applying, applying.on_day(later), known.sessions)
  }
}

// If none of the person's records was left out, then the entry is right by the whole review.
internal proof fn matches_status(
  entry: Entry,
  reviewed: Review,
  person: Volunteer,
  known: Volunteer,
  charity: Charity,
  window: Span,
  day: Date,
) {
  require identical(known, Volunteer { ..person, sessions: known.sessions })
  require known.sessions == reviewed.sound_sessions(person.name)
  require entry.follows(known, charity, entry.role.role, window.first, window.last)
  require entry.lists_only_changes(window.first, window.last), window.first <= day <= window.last

  claim entry.gives_status(reviewed, person, charity, day)

  prove are_steps_on(entry.steps_on(day), known, charity, entry.role.role, day)
  prove every stage: Stage {
    reaches(entry.stage_on(day), stage)
      == entry.steps_on(day).all(step => Int(step.needed_for) > Int(stage))
  }

  if charity.role_on(entry.role.role, day) is some(role) {
    partial = Application { volunteer: known, charity, role, day }
    whole = Application { volunteer: person, charity, role, day }
    alike_has_same_steps(entry.steps_on(day), partial, whole, known.sessions)
    steps_of_review(reviewed, entry.steps_on(day), whole)
  }
}

// The stage and the steps depend only on what counts.
proof fn alike_has_same_steps(
  steps: [Step],
  one: Application,
  other: Application,
  sessions: [Session],
) {
  require count_alike(one, other, sessions), are_the_steps(steps, one, sessions)

  claim are_the_steps(steps, other, sessions)

  observed = counted(sessions, :observation, one)
  worked = counted(sessions, :supervised, one)
  alike_lacks_the_same(one, other, observed, worked)
}

proof fn lapsed_add_nothing(
  steps: [Step],
  applying: Application,
  sessions: [Session],
  lapsed: Size,
) {
  require lapsed <= sessions.size, are_the_steps(steps, applying, sessions[lapsed..])
  require sessions[..lapsed].all(session => applying.judge_sound_session(session) is not :counts)

  claim are_the_steps(steps, applying, sessions)

  // The steps only depend on how many sessions of each kind count.
  prove counted(sessions[lapsed..], :observation, applying)
    == counted(sessions, :observation, applying)
  prove counted(sessions[lapsed..], :supervised, applying)
    == counted(sessions, :supervised, applying)
}

proof fn reordered_steps_are_right(
  one: [Step],
  other: [Step],
  applying: Application,
  sessions: [Session],
) {
  require are_the_steps(one, applying, sessions), other.all_distinct(step => step)
  require one.all(step => other.has(step)), other.all(step => one.has(step))

  claim are_the_steps(other, applying, sessions)
}

proof fn steps_of_review(reviewed: Review, steps: [Step], applying: Application) {
  require are_the_steps(steps, applying, reviewed.sound_sessions(applying.volunteer.name))

  claim every step: Step { steps.has(step) == reviewed.lacks(applying, step) }
  claim every stage: Stage {
    steps.all(step => Int(step.needed_for) > Int(stage)) == reviewed.clears(applying, stage)
  }
}

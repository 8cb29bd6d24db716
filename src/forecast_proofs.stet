// Why a forecast may skip days and lapsed sessions, and why it agrees with `for_volunteer`.
part of forecast

// No turn comes after one day and up to the later one, and no new version of the role.
spec fn is_quiet(
  volunteer: Volunteer,
  sound: [Session],
  charity: Charity,
  name: Name,
  day: Date,
  later: Date,
) -> Bool {
  charity.role_on(name, day) is some(role)
    and identical(charity.role_on(name, later), charity.role_on(name, day))
    and Application { volunteer, charity, role, day }.is_quiet(later)
    and Application { volunteer, charity, role, day }.sessions_are_quiet(sound, later)
}

// The oldest `lapsed` sessions count on no day of the window.
spec fn stay_lapsed(known: Known, lapsed: Int, charity: Charity, name: Name, window: Span) -> Bool {
  0 <= lapsed <= known.sound.size and every day: Date {
    if window.first <= day <= window.last and charity.role_on(name, day) is some(role) {
      Application { volunteer: known.volunteer, charity, role, day }.counts_none_of(
        known.sound[..lapsed]
      )
    }
  }
}

// An entry that's right without the sessions that have lapsed is right with them.
proof fn lapsed_sessions_are_ignored(
  entry: Entry,
  known: Known,
  lapsed: Size,
  charity: Charity,
  name: Name,
  window: Span,
) {
  spec volunteer = known.volunteer

  require stay_lapsed(known, lapsed, charity, name, window)
  require entry.follows(volunteer, known.sound[lapsed..], charity, name, window.first, window.last)
  require entry.cites_only(volunteer, known.sound[lapsed..])

  claim entry.follows(volunteer, known.sound, charity, name, window.first, window.last)
  claim entry.cites_only(volunteer, known.sound)

  prove every day: Date {
    if window.first <= day <= window.last {
      entry.is_right_on(volunteer, known.sound, charity, name, day)
    }
  } by {
    if charity.role_on(name, day) is some(role) {
      applying = Application { volunteer, charity, role, day }
      lapsed_add_nothing(entry.steps_on(day), applying, known.sound, lapsed)
    }
  }
}

// An entry with no further change is right for as long as no turn comes.
proof fn stays_right(
  entry: Entry,
  volunteer: Volunteer,
  sound: [Session],
  charity: Charity,
  name: Name,
  first: Date,
  day: Date,
  last: Date,
) {
  require first <= day, entry.follows(volunteer, sound, charity, name, first, day)
  require entry.changes.all(change => change.on <= day)
  require every later: Date {
    if day <= later <= last { is_quiet(volunteer, sound, charity, name, day, later) }
  }

  claim entry.follows(volunteer, sound, charity, name, first, last)

  prove every later: Date {
    if day <= later <= last { entry.is_right_on(volunteer, sound, charity, name, later) }
  } by {
    steps_stay(entry.steps_on(day), volunteer, sound, charity, name, day, later)
  }
}

proof fn steps_stay(
  steps: [Step],
  volunteer: Volunteer,
  sound: [Session],
  charity: Charity,
  name: Name,
  day: Date,
  later: Date,
) {
  require day <= later, is_quiet(volunteer, sound, charity, name, day, later)
  require are_steps_on(steps, volunteer, sound, charity, name, day)

  claim are_steps_on(steps, volunteer, sound, charity, name, later)

  if charity.role_on(name, day) is some(role) {
    applying = Application { volunteer, charity, role, day }
    quiet_days_count_alike(applying, sound, later)
    alike_has_same_steps(steps, applying, applying.on_day(later), sound)
  }
}

// If none of the person's records was left out, then the entry is right by the whole review.
internal proof fn matches_status(
  entry: Entry,
  reviewed: Review,
  volunteer: Volunteer,
  charity: Charity,
  window: Span,
  day: Date,
) {
  spec sound = reviewed.sound_sessions(volunteer.name)

  require entry.follows(volunteer, sound, charity, entry.role.role, window.first, window.last)
  require entry.lists_only_changes(window.first, window.last), window.first <= day <= window.last

  claim entry.gives_status(reviewed, volunteer, charity, day)

  if charity.role_on(entry.role.role, day) is some(role) {
    steps_of_review(reviewed, entry.steps_on(day), Application { volunteer, charity, role, day })
  }
}

// The stage and the steps depend only on what counts.
proof fn alike_has_same_steps(
  steps: [Step],
  one: Application,
  other: Application,
  sessions: [Session],
) {
  require count_alike(one, other, sessions), are_the_steps(steps, one, sessions)

  claim are_the_steps(steps, other, sessions)

  observed = counted(sessions, :observation, one)
  worked = counted(sessions, :supervised, one)
  alike_lacks_the_same(one, other, observed, worked)
}

proof fn lapsed_add_nothing(
  steps: [Step],
  applying: Application,
  sessions: [Session],
  lapsed: Size,
) {
  require lapsed <= sessions.size, are_the_steps(steps, applying, sessions[lapsed..])
  require applying.counts_none_of(sessions[..lapsed])

  claim are_the_steps(steps, applying, sessions)

  // The steps only depend on how many sessions of each kind count.
  prove counted(sessions[lapsed..], :observation, applying)
    == counted(sessions, :observation, applying)

  // The same goes for the other kind.
  prove counted(sessions[lapsed..], :supervised, applying)
    == counted(sessions, :supervised, applying)
}

proof fn reordered_steps_are_right(
  one: [Step],
  other: [Step],
  applying: Application,
  sessions: [Session],
) {
  require are_the_steps(one, applying, sessions), other.all_distinct(step => step)
  require one.all(step => other.has(step)), other.all(step => one.has(step))

  claim are_the_steps(other, applying, sessions)
}

proof fn steps_of_review(reviewed: Review, steps: [Step], applying: Application) {
  require are_the_steps(steps, applying, reviewed.sound_sessions(applying.volunteer.name))

  claim every step: Step { steps.has(step) == reviewed.lacks(applying, step) }
  claim every stage: Stage {
    steps.all(step => Int(step.needed_for) > Int(stage)) == reviewed.clears(applying, stage)
  }
}

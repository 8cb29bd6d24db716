// The terms for the claims on entries: what it means for one to be right.
part of entries

internal spec fn Entry.steps_on(self, day: Date) -> [Step] {
  if @changes.last_where(change => change.on <= day) is some(it) { it.missing } else { @missing }
}

// Its steps are right on each of these days, by the version of the role that's in force then.
internal spec fn Entry.follows(
  self,
  volunteer: Volunteer,
  sound: [Session],
  charity: Charity,
  name: Name,
  first: Date,
  last: Date,
) -> Bool {
  every day: Date {
    if first <= day <= last { @is_right_on(volunteer, sound, charity, name, day) }
  }
}

internal spec fn Entry.is_right_on(
  self,
  volunteer: Volunteer,
  sound: [Session],
  charity: Charity,
  name: Name,
  day: Date,
) -> Bool {
  are_steps_on(@steps_on(day), volunteer, sound, charity, name, day)
}

internal spec fn are_steps_on(
  steps: [Step],
  volunteer: Volunteer,
  sound: [Session],
  charity: Charity,
  name: Name,
  day: Date,
) -> Bool {
  opaque
  charity.role_on(name, day) is some(role)
    and are_the_steps(steps, Application { volunteer, charity, role, day }, sound)
}

// Today's shortcuts are right for today, and each change's are right for its own day.
internal spec fn Entry.gives_shortcuts(
  self,
  volunteer: Volunteer,
  charity: Charity,
  name: Name,
  today: Date,
) -> Bool {
  are_shortcuts_on(@shortcuts, @missing, volunteer, charity, name, today) and every it in @changes {
    are_shortcuts_on(it.shortcuts, it.missing, volunteer, charity, name, it.on)
  }
}

internal spec fn are_shortcuts_on(
  found: [Shortcut],
  missing: [Step],
  volunteer: Volunteer,
  charity: Charity,
  name: Name,
  day: Date,
) -> Bool {
  opaque
  charity.role_on(name, day) is some(role)
    and are_shortcuts(found, Application { volunteer, charity, role, day }, missing)
}

// It gives the stage and the steps that `for_volunteer` is proved to give on this day.
internal spec fn Entry.gives_status(
  self,
  reviewed: Review,
  volunteer: Volunteer,
  charity: Charity,
  day: Date,
) -> Bool {
  opaque
  role = charity.role_on(@role.role, day) else return false
  applying = Application { volunteer, charity, role, day }
  has_stage = every stage: Stage {
    reaches(@stage_on(day), stage) == reviewed.clears(applying, stage)
  }

  has_stage and every step: Step { @steps_on(day).has(step) == reviewed.lacks(applying, step) }
}

// The changes are on later days of the window, in order, and each has other steps than the last.
internal spec fn Entry.lists_only_changes(self, first: Date, last: Date) -> Bool {
  @stage == stage_reached(@missing) and every at, change in @changes {
    (if at == 0 { first } else { @changes[at - 1].on }) < change.on
      and first < change.on <= last
      and change.stage == stage_reached(change.missing)
      and not have_same_steps(
        change.missing,
        if at == 0 { @missing } else { @changes[at - 1].missing },
      )
  }
}

// Each check or session among its causes is one of these records, and no supervisor is named.
// Each shortcut is for a partner and a kind of check that are among them too.
internal spec fn Entry.cites_only(self, volunteer: Volunteer, sound: [Session]) -> Bool {
  are_about(@shortcuts, volunteer) and every change in @changes {
    are_about(change.shortcuts, volunteer)
      and change.causes.all(cause => cause.is_about(volunteer.checks, sound))
  }
}

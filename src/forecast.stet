// Follows one person in one role through the coming days, from the records that there are today.
part forecast_proofs

import time { Date }
import ./application { Application, count_alike, quiet_days_count_alike }
import ./causes { causes_of_change }
import ./entries { Change, Entry, Span, are_steps_on }
import ./known { Known }
import ./names { Name }
import ./profiles { Charity, Volunteer }
import ./records { RoleId, Session, Stage }
import ./review { Review }
import ./shortcuts { shortcuts_for }
import ./stages {
  Step, alike_lacks_the_same, are_the_steps, counted, have_same_steps, missing_steps, stage_reached,
}

// The role has to have begun.
internal fn forecast(known: Known, charity: Charity, role: Name, window: Span) -> Entry {
  claim result.volunteer == known.volunteer.name
    and result.role == RoleId { charity: charity.name, role }
  claim result.follows(known.volunteer, known.sound, charity, role, window.first, window.last)
  claim result.lists_only_changes(window.first, window.last)
  claim result.gives_shortcuts(known.volunteer, charity, role, window.first)
  claim result.cites_only(known.volunteer, known.sound)

  // Each turn goes through the sessions, so it starts past those that can't count again.
  lapsed = lapsed_throughout(known, charity, role, window)
  live = known.sound[lapsed..]
  person = known.volunteer
  at_first = application_on(person, charity, role, window.first)
  var day = window.first, latest = missing_steps(at_first, live)
  var entry = Entry {
    volunteer: person.name,
    role: RoleId { charity: charity.name, role },
    stage: stage_reached(latest),
    missing: latest,
    shortcuts: shortcuts_for(at_first, latest),
    changes: [],
  }

  loop {
    // The entry is right for every day so far, including those that were skipped.
    invariant entry.follows(person, live, charity, role, window.first, day)
    invariant entry.gives_shortcuts(person, charity, role, window.first)
    decreases window.last.day_number() - day.day_number()

    if day == window.last { break }
    turn = next_turn(person, live, charity, role, day)
    spec quiet_through = Date.from_day_number(min(turn - 1, window.last.day_number()))
    proof stays_right(entry, person, live, charity, role, window.first, day, quiet_through)
    if turn > window.last.day_number() { break }
    day = Date.from_day_number(turn)
    applying = application_on(person, charity, role, day)
    steps = missing_steps(applying, live)
    spec before = entry
    if not have_same_steps(steps, latest) {
      causes = causes_of_change(applying, Date.from_day_number(turn - 1), live)
      entry.changes.push(Change {
        on: day,
        stage: stage_reached(steps),
        missing: steps,
        shortcuts: shortcuts_for(applying, steps),
        causes,
      })

      latest = steps
    } else {
      proof reordered_steps_are_right(steps, latest, applying, live)
    }

    prove every earlier: Date {
      if earlier < day { entry.steps_on(earlier) == before.steps_on(earlier) }
    }

    prove latest == entry.steps_on(day)
    prove every earlier: Date {
      if window.first <= earlier < day { entry.is_right_on(person, live, charity, role, earlier) }
    }
  }

  proof lapsed_sessions_are_ignored(entry, known, lapsed, charity, role, window)
  entry
}

// Returns how many of the oldest sessions count on no day of the window. A later version of the
// role may allow more than today's does, so each has a say.
fn lapsed_throughout(known: Known, charity: Charity, name: Name, window: Span) -> Size {
  claim stay_lapsed(known, result, charity, name, window)

  volunteer = known.volunteer
  var lapsed = application_on(volunteer, charity, name, window.first).count_lapsed(known.sound)
  spec versions = charity.roles[name].oldest_first
  for at, role in charity.roles[name].oldest_first {
    invariant lapsed <= known.sound.size
    invariant every day: Date {
      if window.first <= day <= window.last
          and charity.role_on(name, day) is some(it)
          and (it.on <= window.first or versions[..at].has(it)) {
        Application { volunteer, charity, role: it, day }.counts_none_of(known.sound[..lapsed])
      }
    }

    if window.first < role.on <= window.last {
      applying = Application { volunteer, charity, role, day: role.on }
      lapsed = min(lapsed, applying.count_lapsed(known.sound))
    }
  }

  lapsed
}

fn next_turn(person: Volunteer, sound: [Session], charity: Charity, role: Name, day: Date) -> Int {
  claim result > day.day_number()
  claim every later: Date {
    if day <= later and later.day_number() < result {
      is_quiet(person, sound, charity, role, day, later)
    }
  }

  applying = application_on(person, charity, role, day)
  min(applying.next_turn(sound), charity.roles[role].next_turn(day))
}

fn application_on(volunteer: Volunteer, charity: Charity, name: Name, day: Date) -> Application {
  role = charity.role_on(name, day) else panic("a role that has begun never ends")
  Application { volunteer, charity, role, day }
}

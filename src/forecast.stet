// Follows one person in one role through the coming days, from the records that there are today.
part forecast_proofs

import time { Date }
import ./application { Application, count_alike, quiet_days_count_alike }
import ./causes { causes_of_change }
import ./entries { Change, Entry, Span, are_shortcuts_on, are_steps_on }
import ./names { Name }
import ./profiles { Charity, Volunteer }
import ./records { RoleId, Session, Stage }
import ./review { Review }
import ./shortcuts { Shortcut, sessions_are_ignored, shortcuts_for }
import ./stages {
  Step, alike_lacks_the_same, are_the_steps, counted, have_same_steps, missing_steps, reaches,
  stage_reached,
}

// Returns the person without the checks and sessions that are still to come. Of their other
// sessions, it keeps only those that can count, oldest first.
internal fn known_today(reviewed: Review, person: Volunteer, today: Date) -> Volunteer {
  claim identical(result, Volunteer { ..person, checks: result.checks, sessions: result.sessions })
  claim result.checks == person.checks.filter(checked => checked.on <= today)
  claim result.sessions
    == reviewed.sound_sessions(person.name).filter(session => session.on <= today)

  Volunteer {
    ..person,
    checks: person.checks.filter(checked => checked.on <= today),
    sessions: reviewed.sound_sessions(person.name).filter(session => session.on <= today),
  }
}

// `known` is what `known_today` returns, or a part of it. The role has to have begun.
internal fn forecast(take known: Volunteer, charity: Charity, role: Name, window: Span) -> Entry {
  claim result.volunteer == (old known).name
    and result.role == RoleId { charity: charity.name, role }
  claim result.follows(old known, charity, role, window.first, window.last)
  claim result.lists_only_changes(window.first, window.last)
  claim result.gives_shortcuts(old known, charity, role, window.first)
  claim result.cites_only(old known)

  // Each turn goes through all of the sessions, so those that can't count again are dropped first.
  date =
    lapsed_throughout(known, charity, role, window) else return follow(known, charity, role, window)
  lapsed = known.sessions.find_where(session => session.on > date) else known.sessions.size
  known.sessions.remove_range(0, lapsed)
  entry = follow(known, charity, role, window)
  proof lapsed_sessions_are_ignored(entry, known, old known, charity, role, window, date, lapsed)
  entry
}

// Returns a date up to which no session counts on any day of the window. A later version of the
// role may allow more than today's does, so each has a say.
fn lapsed_throughout(known: Volunteer, charity: Charity, name: Name, window: Span) -> Date? {
  claim if result is some(through) { stay_lapsed(known, charity, name, window, through) }

  var date = try application_on(known, charity, name, window.first).last_lapsed()
  spec versions = charity.roles[name].oldest_first
  for at, role in charity.roles[name].oldest_first {
    invariant every day: Date {
      if window.first <= day <= window.last
          and charity.role_on(name, day) is some(it)
          and (it.on <= window.first or versions[..at].has(it)) {
        Application { volunteer: known, charity, role: it, day }.counts_none_through(date)
      }
    }

    if window.first < role.on <= window.last {
      lapsed = try Application { volunteer: known, charity, role, day: role.on }.last_lapsed()
      if lapsed < date { date = lapsed }
    }
  }

  date
}

fn follow(known: Volunteer, charity: Charity, role: Name, window: Span) -> Entry {
  claim result.volunteer == known.name and result.role == RoleId { charity: charity.name, role }
  claim result.follows(known, charity, role, window.first, window.last)
  claim result.lists_only_changes(window.first, window.last)
  claim result.gives_shortcuts(known, charity, role, window.first)
  claim result.cites_only(known)

  at_first = application_on(known, charity, role, window.first)
  var day = window.first, latest = missing_steps(at_first, known.sessions)
  var entry = Entry {
    volunteer: known.name,
    role: RoleId { charity: charity.name, role },
    stage: stage_reached(latest),
    missing: latest,
    shortcuts: shortcuts_for(at_first, latest),
    changes: [],
  }

  loop {
    // The entry is right for every day so far, including those that were skipped.
    invariant entry.follows(known, charity, role, window.first, day)
    invariant entry.gives_shortcuts(known, charity, role, window.first)
    decreases window.last.day_number() - day.day_number()

    if day == window.last { break }
    turn = next_turn(known, charity, role, day)
    spec quiet_through = Date.from_day_number(min(turn - 1, window.last.day_number()))
    proof stays_right(entry, known, charity, role, window.first, day, quiet_through)
    if turn > window.last.day_number() { break }
    day = Date.from_day_number(turn)
    applying = application_on(known, charity, role, day)
    steps = missing_steps(applying, known.sessions)
    spec before = entry
    if not have_same_steps(steps, latest) {
      causes = causes_of_change(applying, Date.from_day_number(turn - 1))
      entry.changes.push(Change {
        on: day,
        stage: stage_reached(steps),
        missing: steps,
        shortcuts: shortcuts_for(applying, steps),
        causes,
      })

      latest = steps
    } else {
      proof reordered_steps_are_right(steps, latest, applying, known.sessions)
    }

    prove every earlier: Date {
      if earlier < day { entry.steps_on(earlier) == before.steps_on(earlier) }
    }

    prove latest == entry.steps_on(day)
    prove every earlier: Date {
      if window.first <= earlier < day { entry.is_right_on(known, charity, role, earlier) }
    }
  }

  entry
}

fn next_turn(known: Volunteer, charity: Charity, role: Name, day: Date) -> Int {
  claim result > day.day_number()
  claim every later: Date {
    if day <= later and later.day_number() < result { is_quiet(known, charity, role, day, later) }
  }

  min(application_on(known, charity, role, day).next_turn(), charity.roles[role].next_turn(day))
}

fn application_on(volunteer: Volunteer, charity: Charity, name: Name, day: Date) -> Application {
  role = charity.role_on(name, day) else panic("a role that has begun never ends")
  Application { volunteer, charity, role, day }
}

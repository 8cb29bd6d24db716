// Follows one person in one role through the coming days, from the records that there are today.
import time { Date }
import ./application { Application, quiet_days_count_alike }
import ./names { Name }
import ./profiles { Charity, Volunteer }
import ./records { Need, RoleId, Stage, other_needs }
import ./review {
  Review, alike_has_same_steps, lapsed_add_nothing, reordered_steps_are_right, steps_of_review,
}
import ./shortcuts { Shortcut, are_about, are_shortcuts, sessions_are_ignored, shortcuts_for }
import ./stages { Step, are_the_steps, missing_steps, reaches, stage_reached }
import ./standing { CheckFinding, SessionFinding, ShownSession, shown }

// How far to look beyond today.
pub type Days = Int where 0 <= it <= 366

// Both days are included.
pub data Span { first: Date, last: Date } where first <= last

// The stage, the steps and the shortcuts are today's.
pub data Entry {
  volunteer: Name,
  role: RoleId,
  stage: Stage?,
  missing: List<Step>,
  shortcuts: List<Shortcut>,
  changes: List<Change>,  // In order of their days.
}

// `day` has to be in the entry's window.
internal fn Entry.stage_on(self, day: Date) -> Stage? {
  if @changes.last_where(change => change.on <= day) is some(change) {
    change.stage
  } else {
    @stage
  }
}

// A day whose missing steps aren't those of the day before. `missing` has all of them, and
// `shortcuts` are for that day.
pub data Change {
  on: Date,
  stage: Stage?,
  missing: List<Step>,
  shortcuts: List<Shortcut>,
  causes: List<Cause>,
}

// A check or a session is one that counted the day before, with the verdict that it has now.
// `other_needs` are the role's other needs for that kind of check. No supervisor is given.
pub type Cause =
  | role_changes
  | appointment_stops
  | check_stops(found: CheckFinding, other_needs: List<Need>)
  | session_stops(SessionFinding)

const last_date = Date { year: 9999, month: 12, day: 31 }

internal fn window_from(today: Date, days: Days) -> Span {
  claim result.first == today
  claim result.last.day_number() == min(today.day_number() + days, last_date.day_number())

  Span { first: today, last: today.plus_days(days) else last_date }
}

// Returns the person without the checks and sessions that are still to come. Of their other
// sessions, it keeps only those that can count, oldest first.
internal fn known_today(reviewed: Review, person: Volunteer, today: Date) -> Volunteer {
  claim identical(result, Volunteer { ..person, checks: result.checks, sessions: result.sessions })
  claim result.checks == person.checks.filter(checked => checked.on <= today)
  claim result.sessions
    == reviewed.sound_sessions(person.name).filter(session => session.on <= today)

  Volunteer {
    ..person,
    checks: person.checks.filter(checked => checked.on <= today),
    sessions: reviewed.sound_sessions(person.name).filter(session => session.on <= today),
  }
}

// `known` is what `known_today` returns, or a part of it. The role has to have begun.
internal fn forecast(take known: Volunteer, charity: Charity, role: Name, window: Span) -> Entry {
  claim result.volunteer == (old known).name
    and result.role == RoleId { charity: charity.name, role }
  claim result.follows(old known, charity, role, window.first, window.last)
  claim result.lists_only_changes(window.first, window.last)
  claim result.gives_shortcuts(old known, charity, role, window.first)
  claim result.cites_only(old known)

  // Each turn goes through all of the sessions, so those that can't count again are dropped first.
  date =
    lapsed_throughout(known, charity, role, window) else return follow(known, charity, role, window)
  lapsed = known.sessions.find_where(session => session.on > date) else known.sessions.size
  known.sessions.remove_range(0, lapsed)
  entry = follow(known, charity, role, window)
  proof lapsed_sessions_are_ignored(entry, known, old known, charity, role, window, date, lapsed)
  entry
}

// Returns a date up to which no session counts on any day of the window. A later version of the
// role may allow more than today's does, so each has a say.
fn lapsed_throughout(known: Volunteer, charity: Charity, name: Name, window: Span) -> Date? {
  claim if result is some(through) { stay_lapsed(known, charity, name, window, through) }

  var date = try application_on(known, charity, name, window.first).last_lapsed()
  spec versions = charity.roles[name].oldest_first
  for at, role in charity.roles[name].oldest_first {
    invariant every day: Date {
      if window.first <= day <= window.last
          and charity.role_on(name, day) is some(it)
          and (it.on <= window.first or versions[..at].has(it)) {
        Application { volunteer: known, charity, role: it, day }.counts_none_through(date)
      }
    }

    if window.first < role.on <= window.last {
      lapsed = try Application { volunteer: known, charity, role, day: role.on }.last_lapsed()
      if lapsed < date { date = lapsed }
    }
  }

  date
}

fn follow(known: Volunteer, charity: Charity, role: Name, window: Span) -> Entry {
  claim result.volunteer == known.name and result.role == RoleId { charity: charity.name, role }
  claim result.follows(known, charity, role, window.first, window.last)
  claim result.lists_only_changes(window.first, window.last)
  claim result.gives_shortcuts(known, charity, role, window.first)
  claim result.cites_only(known)

  at_first = application_on(known, charity, role, window.first)
  var day = window.first, latest = missing_steps(at_first, known.sessions)
  var entry = Entry {
    volunteer: known.name,
    role: RoleId { charity: charity.name, role },
    stage: stage_reached(latest),
    missing: latest,
    shortcuts: shortcuts_for(at_first, latest),
    changes: [],
  }

  loop {
    // The entry is right for every day so far, including those that were skipped.
    invariant entry.follows(known, charity, role, window.first, day)
    invariant entry.gives_shortcuts(known, charity, role, window.first)
    decreases window.last.day_number() - day.day_number()

    if day == window.last { break }
    turn = next_turn(known, charity, role, day)
    spec quiet_through = Date.from_day_number(min(turn - 1, window.last.day_number()))
    proof stays_right(entry, known, charity, role, window.first, day, quiet_through)
    if turn > window.last.day_number() { break }
    day = Date.from_day_number(turn)
    applying = application_on(known, charity, role, day)
    steps = missing_steps(applying, known.sessions)
    spec before = entry
    if not have_same_steps(steps, latest) {
      causes = causes_of_change(applying, Date.from_day_number(turn - 1))
      entry.changes.push(Change {
        on: day,
        stage: stage_reached(steps),
        missing: steps,
        shortcuts: shortcuts_for(applying, steps),
        causes,
      })

      latest = steps
    } else {
      proof reordered_steps_are_right(steps, latest, applying, known.sessions)
    }

    prove every earlier: Date {
      if earlier < day { entry.steps_on(earlier) == before.steps_on(earlier) }
    }

    prove latest == entry.steps_on(day)
    prove every earlier: Date {
      if window.first <= earlier < day { entry.is_right_on(known, charity, role, earlier) }
    }
  }

  entry
}

fn next_turn(known: Volunteer, charity: Charity, role: Name, day: Date) -> Int {
  claim result > day.day_number()
  claim every later: Date {
    if day <= later and later.day_number() < result { is_quiet(known, charity, role, day, later) }
  }

  min(application_on(known, charity, role, day).next_turn(), charity.roles[role].next_turn(day))
}

fn application_on(volunteer: Volunteer, charity: Charity, name: Name, day: Date) -> Application {
  role = charity.role_on(name, day) else panic("a role that has begun never ends")
  Application { volunteer, charity, role, day }
}

fn have_same_steps(one: [Step], other: [Step]) -> Bool {
  one.all(step => other.has(step)) and other.all(step => one.has(step))
}

fn causes_of_change(now: Application, eve: Date) -> List<Cause> {
  claim result.all(cause => cause.is_about(now.volunteer))

  if now.role.on == now.day { return [:role_changes] }
  before = Application { ..now, day: eve }
  var causes = List<Cause>()
  if before.is_appointed() and not now.is_appointed() { causes.push(:appointment_stops) }
  causes + stopped_checks(before, now) + stopped_sessions(before, now)
}

fn stopped_checks(before: Application, now: Application) -> List<Cause> {
  claim result.all(cause => cause.is_about(now.volunteer))

  var causes = List<Cause>()
  for need in now.role.checks {
    for checked in now.volunteer.checks {
      if checked.kind != need.kind or before.judge_check(checked, need) is not :counts { continue }
      verdict = now.judge_check(checked, need)
      if verdict is :counts { continue }
      found = CheckFinding { need, checked, verdict }
      causes.push(:check_stops(found, other_needs(need, now.role.checks)))
    }
  }

  causes
}

// Even a charity's own supervisor is left out, since a roster may have no right to name them.
fn stopped_sessions(before: Application, now: Application) -> List<Cause> {
  claim result.all(cause => cause.is_about(now.volunteer))

  var causes = List<Cause>()
  for session in now.sessions_at_risk(before) {
    verdict = now.judge_sound_session(session)
    if verdict is not :counts and before.judge_sound_session(session) is :counts {
      causes.push(:session_stops(SessionFinding { session: shown(session, none), verdict }))
    }
  }

  causes
}

// The terms that the claims use.

internal spec fn Entry.steps_on(self, day: Date) -> [Step] {
  if @changes.last_where(change => change.on <= day) is some(it) { it.missing } else { @missing }
}

// Its steps are right on each of these days, by the version of the role that's in force then.
internal spec fn Entry.follows(
  self,
  volunteer: Volunteer,
  charity: Charity,
  name: Name,
  first: Date,
  last: Date,
) -> Bool {
  every day: Date {
    if first <= day <= last { @is_right_on(volunteer, charity, name, day) }
  }
}

spec fn Entry.is_right_on(
  self,
  volunteer: Volunteer,
  charity: Charity,
  name: Name,
  day: Date,
) -> Bool {
  are_steps_on(@steps_on(day), volunteer, charity, name, day)
}

spec fn are_steps_on(
  steps: [Step],
  volunteer: Volunteer,
  charity: Charity,
  name: Name,
  day: Date,
) -> Bool {
  opaque
  charity.role_on(name, day) is some(role)
    and are_the_steps(steps, Application { volunteer, charity, role, day }, volunteer.sessions)
}

// Today's shortcuts are right for today, and each change's are right for its own day.
internal spec fn Entry.gives_shortcuts(
  self,
  volunteer: Volunteer,
  charity: Charity,
  name: Name,
  today: Date,
) -> Bool {
  are_shortcuts_on(@shortcuts, @missing, volunteer, charity, name, today) and every it in @changes {
    are_shortcuts_on(it.shortcuts, it.missing, volunteer, charity, name, it.on)
  }
}

spec fn are_shortcuts_on(
  found: [Shortcut],
  missing: [Step],
  volunteer: Volunteer,
  charity: Charity,
  name: Name,
  day: Date,
) -> Bool {
  opaque
  charity.role_on(name, day) is some(role)
    and are_shortcuts(found, Application { volunteer, charity, role, day }, missing)
}

// It gives the stage and the steps that `for_volunteer` is proved to give on this day.
internal spec fn Entry.gives_status(
  self,
  reviewed: Review,
  volunteer: Volunteer,
  charity: Charity,
  day: Date,
) -> Bool {
  opaque
  role = charity.role_on(@role.role, day) else return false
  applying = Application { volunteer, charity, role, day }
  has_stage = every stage: Stage {
    reaches(@stage_on(day), stage) == reviewed.clears(applying, stage)
  }

  has_stage and every step: Step { @steps_on(day).has(step) == reviewed.lacks(applying, step) }
}

// The changes are on later days of the window, in order, and each has other steps than the last.
internal spec fn Entry.lists_only_changes(self, first: Date, last: Date) -> Bool {
  @stage == stage_reached(@missing) and every at, change in @changes {
    (if at == 0 { first } else { @changes[at - 1].on }) < change.on
      and first < change.on <= last
      and change.stage == stage_reached(change.missing)
      and not have_same_steps(
        change.missing,
        if at == 0 { @missing } else { @changes[at - 1].missing },
      )
  }
}

// Each check or session among its causes is one of these records, and no supervisor is named.
// Each shortcut is for a partner and a kind of check that are among them too.
internal spec fn Entry.cites_only(self, known: Volunteer) -> Bool {
  are_about(@shortcuts, known) and every change in @changes {
    are_about(change.shortcuts, known) and change.causes.all(cause => cause.is_about(known))
  }
}

internal spec fn Cause.is_about(self, known: Volunteer) -> Bool {
  match self {
    :role_changes | :appointment_stops => true
    :check_stops(found, _) => known.checks.has(found.checked)
    :session_stops(found) => found.session.supervisor is none and any session in known.sessions {
      ShownSession { id, volunteer, charity, role, kind, on, .. } = found.session
      (id, volunteer, charity, role, kind, on)
        == (session.id, session.volunteer, session.charity, session.role, session.kind, session.on)
    }
  }
}

spec fn is_quiet(
  volunteer: Volunteer,
  charity: Charity,
  name: Name,
  day: Date,
  later: Date,
) -> Bool {
  charity.role_on(name, day) is some(role)
    and identical(charity.role_on(name, later), charity.role_on(name, day))
    and Application { volunteer, charity, role, day }.is_quiet(later)
}

// No session up to this date counts on any day of the window.
spec fn stay_lapsed(
  volunteer: Volunteer,
  charity: Charity,
  name: Name,
  window: Span,
  date: Date,
) -> Bool {
  every day: Date {
    if window.first <= day <= window.last and charity.role_on(name, day) is some(role) {
      Application { volunteer, charity, role, day }.counts_none_through(date)
    }
  }
}

// An entry that's right without the sessions that have lapsed is right with them.
proof fn lapsed_sessions_are_ignored(
  entry: Entry,
  part: Volunteer,
  whole: Volunteer,
  charity: Charity,
  name: Name,
  window: Span,
  date: Date,
  lapsed: Size,
) {
  require identical(part, Volunteer { ..whole, sessions: part.sessions })
  require lapsed <= whole.sessions.size, part.sessions == whole.sessions[lapsed..]
  require whole.sessions[..lapsed].all(session => session.on <= date)
  require stay_lapsed(whole, charity, name, window, date)
  require entry.follows(part, charity, name, window.first, window.last)
  require entry.gives_shortcuts(part, charity, name, window.first)

  claim entry.follows(whole, charity, name, window.first, window.last)
  claim entry.gives_shortcuts(whole, charity, name, window.first)

  prove every day: Date {
    if window.first <= day <= window.last { entry.is_right_on(whole, charity, name, day) }
  } by {
    if charity.role_on(name, day) is some(role) {
      applying = Application { volunteer: whole, charity, role, day }
      alike_has_same_steps(
        entry.steps_on(day),
        Application { ..applying, volunteer: part },
        applying,
        part.sessions,
      )
      lapsed_add_nothing(entry.steps_on(day), applying, whole.sessions, lapsed)
    }
  }

  shortcuts_stay(entry.shortcuts, entry.missing, part, whole, charity, name, window.first)
  prove every it in entry.changes {
    are_shortcuts_on(it.shortcuts, it.missing, whole, charity, name, it.on)
  } by {
    shortcuts_stay(it.shortcuts, it.missing, part, whole, charity, name, it.on)
  }
}

proof fn shortcuts_stay(
  found: [Shortcut],
  missing: [Step],
  part: Volunteer,
  whole: Volunteer,
  charity: Charity,
  name: Name,
  day: Date,
) {
  require identical(part, Volunteer { ..whole, sessions: part.sessions })
  require are_shortcuts_on(found, missing, part, charity, name, day)

  claim are_shortcuts_on(found, missing, whole, charity, name, day)

  if charity.role_on(name, day) is some(role) {
    sessions_are_ignored(found, missing, Application { volunteer: part, charity, role, day }, whole)
  }
}

// An entry with no further change is right for as long as no turn comes.
proof fn stays_right(
  entry: Entry,
  known: Volunteer,
  charity: Charity,
  name: Name,
  first: Date,
  day: Date,
  last: Date,
) {
  require first <= day, entry.follows(known, charity, name, first, day)
  require entry.changes.all(change => change.on <= day)
  require every later: Date {
    if day <= later <= last { is_quiet(known, charity, name, day, later) }
  }

  claim entry.follows(known, charity, name, first, last)

  prove every later: Date {
    if day <= later <= last { entry.is_right_on(known, charity, name, later) }
  } by {
    steps_stay(entry.steps_on(day), known, charity, name, day, later)
  }
}

proof fn steps_stay(
  steps: [Step],
  known: Volunteer,
  charity: Charity,
  name: Name,
  day: Date,
  later: Date,
) {
  require day <= later, is_quiet(known, charity, name, day, later)
  require are_steps_on(steps, known, charity, name, day)

  claim are_steps_on(steps, known, charity, name, later)

  if charity.role_on(name, day) is some(role) {
    applying = Application { volunteer: known, charity, role, day }
    quiet_days_count_alike(applying, later)
    alike_has_same_steps(steps, applying, applying.on_day(later), known.sessions)
  }
}

// If none of the person's records was left out, then the entry is right by the whole review.
internal proof fn matches_status(
  entry: Entry,
  reviewed: Review,
  person: Volunteer,
  known: Volunteer,
  charity: Charity,
  window: Span,
  day: Date,
) {
  require identical(known, Volunteer { ..person, sessions: known.sessions })
  require known.sessions == reviewed.sound_sessions(person.name)
  require entry.follows(known, charity, entry.role.role, window.first, window.last)
  require entry.lists_only_changes(window.first, window.last), window.first <= day <= window.last

  claim entry.gives_status(reviewed, person, charity, day)

  prove are_steps_on(entry.steps_on(day), known, charity, entry.role.role, day)
  prove every stage: Stage {
    reaches(entry.stage_on(day), stage)
      == entry.steps_on(day).all(step => Int(step.needed_for) > Int(stage))
  }

  if charity.role_on(entry.role.role, day) is some(role) {
    partial = Application { volunteer: known, charity, role, day }
    whole = Application { volunteer: person, charity, role, day }
    alike_has_same_steps(entry.steps_on(day), partial, whole, known.sessions)
    steps_of_review(reviewed, entry.steps_on(day), whole)
  }
}

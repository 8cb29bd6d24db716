// The library's answers about the coming days: who is on a charity's roster, and what will change.
import time { Date }
import ./entries { Days, Entry, Span, window_from }
import ./forecast { forecast, matches_status }
import ./known { Known, is_shared_part, known_today, shared_today }
import ./names { Name }
import ./profiles { Charity, FiledVolunteer, Volunteer }
import ./records { RoleId, Stage }
import ./review { Review }

pub data Roster { charity: Name, window: Span, roles: List<RoleRoster> }

pub data RoleRoster {
  role: RoleId,
  entries: List<Entry>,       // By today's stage, highest first, and then by name.
  no_supervisor: List<Span>,  // The runs of days on which none of them may work independently.
}

pub data Outlook { volunteer: Name, window: Span, entries: List<Entry> }

// Returns who may work in each of the charity's roles, today and on the days that follow. Consent
// is judged on `today`, so never let the charity choose that date.
pub fn roster(reviewed: Review, charity: Name, today: Date, days: Days) -> Roster {
  claim succeeds == reviewed.register.charities.has(charity)
  claim if succeeds {
    result.charity == charity and result.window == window_from(today, days)
  }

  // It has each of the charity's roles that has begun, and no others.
  claim if succeeds {
    every id: RoleId {
      result.roles.any(it => it.role == id)
        == (id.charity == charity and reviewed.register.has_role(charity, id.role, today))
    }
  }

  claim if succeeds {
    every it in result.roles {
      is_right_roster(it, reviewed, reviewed.register.charities[charity], result.window)
    }
  }

  here = reviewed.register.charity(charity)
  window = window_from(today, days)
  roles = begun_roles(here, today).map(role => role_roster(reviewed, here, role, window))
  Roster { charity, window, roles }
}

// Returns the volunteer's entry in each role whose roster lists them. It uses consents that haven't
// begun, so it's for their eyes alone.
pub fn outlook(reviewed: Review, volunteer: Name, today: Date, days: Days) -> Outlook {
  claim succeeds == reviewed.register.volunteers.has(volunteer)
  claim if succeeds {
    result.volunteer == volunteer and result.window == window_from(today, days)
  }

  // Nothing lapses unannounced.
  claim if succeeds and has_nothing_after(reviewed.register.volunteers[volunteer], today) {
    every entry in result.entries { foretells_status(entry, reviewed, volunteer, result.window) }
  }

  // Its shortcuts are right by all of the volunteer's checks so far, shared or not.
  claim if succeeds {
    every entry in result.entries {
      has_shortcuts(
        entry,
        reviewed,
        known_today(reviewed, reviewed.register.volunteers[volunteer].volunteer, today),
        today,
      )
    }
  }

  filed = reviewed.register.filed_volunteer(volunteer)
  known = known_today(reviewed, filed.volunteer, today)
  window = window_from(today, days)
  var entries = List<Entry>()
  for _, charity in reviewed.register.charities {
    invariant every entry in entries { has_shortcuts(entry, reviewed, known, today) }
    invariant if has_nothing_after(filed, today) {
      every entry in entries { foretells_status(entry, reviewed, volunteer, window) }
    }

    for role in begun_roles(charity, today) {
      invariant every entry in entries { has_shortcuts(entry, reviewed, known, today) }
      invariant if has_nothing_after(filed, today) {
        every entry in entries { foretells_status(entry, reviewed, volunteer, window) }
      }

      if listed_entry(reviewed, filed, charity, role, window) is not none {
        entry = forecast(known, charity, role, window)
        prove if has_nothing_after(filed, today) {
          foretells_status(entry, reviewed, volunteer, window)
        } by {
          prove known.volunteer.checks == filed.volunteer.checks
          prove every session in reviewed.sound_sessions(volunteer) { filed.sessions.has(session) }
          prove known.sound == reviewed.sound_sessions(volunteer)
          prove every day: Date {
            if window.first <= day <= window.last {
              entry.gives_status(reviewed, filed.volunteer, charity, day)
            }
          } by {
            matches_status(entry, reviewed, filed.volunteer, charity, window, day)
          }
        }

        entries.push(entry)
      }
    }
  }

  Outlook { volunteer, window, entries }
}

fn begun_roles(charity: Charity, day: Date) -> List<Name> {
  charity.roles.keys().filter(role => charity.role_on(role, day) is not none)
}

fn role_roster(reviewed: Review, charity: Charity, role: Name, window: Span) -> RoleRoster {
  claim result.role == RoleId { charity: charity.name, role }
  claim is_right_roster(result, reviewed, charity, window)

  var entries = List<Entry>()
  for _, filed in reviewed.register.volunteers {
    invariant every entry in entries {
      is_fair_to_its_volunteer(entry, reviewed, charity, role, window)
    }

    invariant every name, done in reviewed.register.volunteers {
      _rest.has(name)
        or entries.any(entry => entry.volunteer == name)
        or is_left_out(reviewed, done, charity, role, window)
    }

    if listed_entry(reviewed, filed, charity, role, window) is some(entry) { entries.push(entry) }
  }

  entries.sort_by(entry => (-rank(entry.stage), entry.volunteer[..]))
  no_supervisor = unsupervised_runs(entries, window)
  RoleRoster { role: RoleId { charity: charity.name, role }, entries, no_supervisor }
}

table rank(stage: Stage?) -> Int {
  none               => 0
  some(:observing)   => 1
  some(:supervised)  => 2
  some(:independent) => 3
}

// Returns the person's entry as the charity may see it, if the role's roster lists them.
fn listed_entry(
  reviewed: Review,
  filed: FiledVolunteer,
  charity: Charity,
  role: Name,
  window: Span,
) -> Entry? {
  claim match result {
    some(entry) => is_fair(entry, reviewed, filed, charity, role, window)
    none => is_left_out(reviewed, filed, charity, role, window)
  }

  today = window.first
  has_joined = has_joined_role(filed, RoleId { charity: charity.name, role }, today)
  if not has_joined and not is_known_to(filed.volunteer, charity.name, today) { return none }
  entry =
    forecast(shared_today(reviewed, filed.volunteer, charity.name, today), charity, role, window)
  may_take_part = entry.stage is not none or entry.changes.any(change => change.stage is not none)
  if has_joined or may_take_part { entry } else { none }
}

fn has_joined_role(filed: FiledVolunteer, id: RoleId, today: Date) -> Bool {
  filed.volunteer.appointments.has(id)
    or filed.sessions.any(
      session => session.charity == id.charity and session.role == id.role and session.on <= today
    )
}

fn is_known_to(person: Volunteer, charity: Name, today: Date) -> Bool {
  person.checks.any(checked => checked.issuer == charity and checked.on <= today)
    or person.consents.any(
      (sharing, consent) => sharing.recipient == charity and consent.holds(today)
    )
}

fn unsupervised_runs(entries: [Entry], window: Span) -> List<Span> {
  claim are_unsupervised(result, entries, window.first, window.last.day_number() + 1)

  var runs = List<Span>(), is_in_run = false
  for at, day in window.first.through(window.last) {
    invariant are_unsupervised(runs, entries, window.first, window.first.day_number() + at)
    invariant is_in_run
      == (runs.last() is some(run) and run.last.day_number() + 1 == window.first.day_number() + at)

    if entries.any(entry => entry.stage_on(day) == :independent) {
      is_in_run = false
    } else if is_in_run {
      runs[runs.size - 1].last = day
    } else {
      runs.push(Span { first: day, last: day })
      is_in_run = true
    }
  }

  runs
}

// The terms that the claims use.

spec fn has_nothing_after(filed: FiledVolunteer, today: Date) -> Bool {
  filed.volunteer.checks.all(checked => checked.on <= today)
    and filed.sessions.all(session => session.on <= today)
}

spec fn foretells_status(entry: Entry, reviewed: Review, volunteer: Name, window: Span) -> Bool {
  opaque
  entry.volunteer == volunteer
    and entry.lists_only_changes(window.first, window.last)
    and reviewed.register.volunteers.get(volunteer)?.volunteer is some(person)
    and reviewed.register.charities.get(entry.role.charity) is some(charity)
    and every day: Date {
      if window.first <= day <= window.last { entry.gives_status(reviewed, person, charity, day) }
    }
}

spec fn has_shortcuts(entry: Entry, reviewed: Review, known: Known, today: Date) -> Bool {
  opaque
  reviewed.register.charities.get(entry.role.charity) is some(charity)
    and entry.gives_shortcuts(known.volunteer, charity, entry.role.role, today)
}

spec fn is_right_roster(
  listed: RoleRoster,
  reviewed: Review,
  charity: Charity,
  window: Span,
) -> Bool {
  opaque
  has_everyone = every name, filed in reviewed.register.volunteers {
    listed.entries.any(entry => entry.volunteer == name)
      or is_left_out(reviewed, filed, charity, listed.role.role, window)
  }

  has_everyone
    and listed.entries.all(
      entry => is_fair_to_its_volunteer(entry, reviewed, charity, listed.role.role, window)
    )
    and are_unsupervised(
      listed.no_supervisor,
      listed.entries,
      window.first,
      window.last.day_number() + 1,
    )
}

spec fn is_fair_to_its_volunteer(
  entry: Entry,
  reviewed: Review,
  charity: Charity,
  role: Name,
  window: Span,
) -> Bool {
  reviewed.register.volunteers.get(entry.volunteer) is some(filed)
    and is_fair(entry, reviewed, filed, charity, role, window)
}

// The charity may be told of this person. Their entry is right on every day by the records that it
// may see today, and cites no others.
spec fn is_fair(
  entry: Entry,
  reviewed: Review,
  filed: FiledVolunteer,
  charity: Charity,
  role: Name,
  window: Span,
) -> Bool {
  opaque
  entry.volunteer == filed.volunteer.name
    and entry.role == RoleId { charity: charity.name, role }
    and has_ties(filed, charity.name, window.first)
    and entry.lists_only_changes(window.first, window.last)
    and any known: Known {
      is_shared_part(known, reviewed, filed.volunteer, charity.name, window.first)
        and entry.follows(known.volunteer, known.sound, charity, role, window.first, window.last)
        and entry.gives_shortcuts(known.volunteer, charity, role, window.first)
        and entry.cites_only(known.volunteer, known.sound)
    }
}

// They have no session or appointment in the role. Nor have they a check from the charity or a
// current consent to it, or else they may not take part on any day.
spec fn is_left_out(
  reviewed: Review,
  filed: FiledVolunteer,
  charity: Charity,
  role: Name,
  window: Span,
) -> Bool {
  opaque
  id = RoleId { charity: charity.name, role }
  is_never_cleared = any entry: Entry {
    is_fair(entry, reviewed, filed, charity, role, window)
      and every day: Date { entry.stage_on(day) is none }
  }

  not filed.volunteer.appointments.has(id)
    and not filed.sessions.any(session => session.role_id() == id and session.on <= window.first)
    and (is_never_cleared or not has_check_or_consent(filed.volunteer, charity.name, window.first))
}

// They have a check, a session or an appointment at this charity, or a current consent to it.
spec fn has_ties(filed: FiledVolunteer, charity: Name, today: Date) -> Bool {
  has_check_or_consent(filed.volunteer, charity, today)
    or filed.sessions.any(session => session.charity == charity and session.on <= today)
    or any id, _ in filed.volunteer.appointments { id.charity == charity }
}

spec fn has_check_or_consent(person: Volunteer, charity: Name, today: Date) -> Bool {
  person.checks.any(checked => checked.issuer == charity and checked.on <= today)
    or any sharing, consent in person.consents {
      sharing.recipient == charity and consent.is_in_force(today)
    }
}

// From `first` up to the day numbered `past`, the runs have exactly the days on which nobody may
// work independently. They're in order, and no two touch.
spec fn are_unsupervised(runs: [Span], entries: [Entry], first: Date, past: Int) -> Bool {
  are_apart = every at, run in runs {
    run.last.day_number() < past
      and every earlier in runs[..at] { earlier.last.day_number() + 1 < run.first.day_number() }
  }

  are_apart and every day: Date {
    runs.any(run => run.first <= day <= run.last)
      == (first <= day
        and day.day_number() < past
        and entries.all(entry => entry.stage_on(day) != :independent))
  }
}

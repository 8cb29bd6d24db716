// The library's answers about the coming days: who is on a charity's roster, and what will change.
import time { Date }
import ./forecast { Days, Entry, Span, forecast, known_today, window_from }
import ./profiles { Charity, Volunteer }
import ./records { Name, RoleId, Stage }
import ./review { Review }

pub data Roster { charity: Name, window: Span, roles: List<RoleRoster> }

pub data RoleRoster {
  role: RoleId,
  entries: List<Entry>,       // By today's stage, highest first, and then by name.
  no_supervisor: List<Span>,  // The runs of days on which none of them may work independently.
}

pub data Outlook { volunteer: Name, window: Span, entries: List<Entry> }

// Returns who may work in each of the charity's roles, today and on the days that follow. Consent
// is judged on `today`, so never let the charity choose that date.
pub fn roster(reviewed: Review, charity: Name, today: Date, days: Days) -> Roster {
  here = reviewed.register.charity(charity)
  window = window_from(today, days)
  roles = begun_roles(here, today).map(role => role_roster(reviewed, here, role, window))
  Roster { charity, window, roles }
}

// Returns the volunteer's entry in each role whose roster lists them. It uses consents that haven't
// begun, so it's for their eyes alone.
pub fn outlook(reviewed: Review, volunteer: Name, today: Date, days: Days) -> Outlook {
  person = reviewed.register.volunteer(volunteer)
  known = known_today(reviewed, person, today)
  window = window_from(today, days)
  var entries = List<Entry>()
  for _, charity in reviewed.register.charities {
    for role in begun_roles(charity, today) {
      if listed_entry(reviewed, person, charity, role, window) is not none {
        entries.push(forecast(known, charity, role, window))
      }
    }
  }

  Outlook { volunteer, window, entries }
}

fn begun_roles(charity: Charity, day: Date) -> List<Name> {
  charity.roles.keys().filter(role => charity.role_on(role, day) is not none)
}

fn role_roster(reviewed: Review, charity: Charity, role: Name, window: Span) -> RoleRoster {
  var entries = List<Entry>()
  for _, person in reviewed.register.volunteers {
    if listed_entry(reviewed, person, charity, role, window) is some(entry) { entries.push(entry) }
  }

  entries.sort_by(entry => (-rank(entry.stage), entry.volunteer[..]))
  no_supervisor = unsupervised_runs(entries, window)
  RoleRoster { role: RoleId { charity: charity.name, role }, entries, no_supervisor }
}

table rank(stage: Stage?) -> Int {
  none               => 0
  some(:observing)   => 1
  some(:supervised)  => 2
  some(:independent) => 3
}

// Returns the person's entry as the charity may see it, if the role's roster lists them.
fn listed_entry(
  reviewed: Review,
  person: Volunteer,
  charity: Charity,
  role: Name,
  window: Span,
) -> Entry? {
  today = window.first
  has_joined = has_joined_role(person, RoleId { charity: charity.name, role }, today)
  if not has_joined and not is_known_to(person, charity.name, today) { return none }
  entry = forecast(shared_today(reviewed, person, charity.name, today), charity, role, window)
  may_take_part = entry.stage is not none or entry.changes.any(change => change.stage is not none)
  if has_joined or may_take_part { entry } else { none }
}

fn has_joined_role(person: Volunteer, id: RoleId, today: Date) -> Bool {
  person.appointments.has(id)
    or person.sessions.any(
      session => session.charity == id.charity and session.role == id.role and session.on <= today
    )
}

fn is_known_to(person: Volunteer, charity: Name, today: Date) -> Bool {
  person.checks.any(checked => checked.issuer == charity and checked.on <= today)
    or person.consents.any(
      (sharing, consent) => sharing.recipient == charity and consent.holds(today)
    )
}

// What the charity may not see today is taken out, so that no later consent can bring it in.
fn shared_today(reviewed: Review, person: Volunteer, charity: Name, today: Date) -> Volunteer {
  var known = known_today(reviewed, person, today)
  known.checks.retain(
    checked => person.lets_see(charity, checked.issuer, checked.kind.subject, today)
  )
  known.sessions.retain(session => person.lets_see(charity, session.charity, :sessions, today))
  known
}

fn unsupervised_runs(entries: [Entry], window: Span) -> List<Span> {
  var runs = List<Span>(), is_in_run = false
  for day in window.first.through(window.last) {
    if entries.any(entry => entry.stage_on(day) == :independent) {
      is_in_run = false
    } else if is_in_run {
      runs[runs.size - 1].last = day
    } else {
      runs.push(Span { first: day, last: day })
      is_in_run = true
    }
  }

  runs
}

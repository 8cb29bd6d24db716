// Compares rosters and outlooks with the model and with `status`, on random histories.
import ./causes { Cause }
import ./fixtures { appointed, day, driver, observed, register_of }
import ./histories { Day, Place, charities, people, random_history }
import ./model { Line, Model, up_to }
import ./records { Member, Need, Record, Role }
import ./report
import ./standing { for_volunteer }

test "people at one stage come in character-code order, even if their appointment is years away" {
  names: List<Name> = ["Zoe", "v10", "v9", "zoe", "Émile", "Ｚ", "𠮷"]
  var entries: List<Record> = [:role(driver("pantry"))]
  for name in reverse names {
    entries.push(:volunteer(Member { name }))
    entries.push(appointed(name, "pantry", 9000))
  }

  drivers = roster(Review.of(register_of(entries)), "pantry", day(0), 0).roles[0]
  expect drivers.entries.map(entry => entry.volunteer) == names
}

test "a roster doesn't name a stranger who supervised a session that will lapse" {
  open = Role { ..driver("pantry"), checks: [], observations: 0, supervised_sessions: 0 }
  stricter = Role { ..open, on: day(5), observations: 1, sessions_valid_months: 1 }
  reviewed = Review.of(register_of([:role(open), :role(stricter), observed("a", 1)]))
  answer = roster(reviewed, "pantry", day(10), 90)
  expect answer.roles[0].entries[0].changes[0].causes.map(label) == [("a", none)]
  expect not "{answer}".contains("bob")
}

// The model is slow, so its windows are short.
type FewDays = Int where 0 <= it <= 20

fn label(cause: Cause) -> (Text, Need?) {
  match cause {
    :role_changes => ("the role", none)
    :appointment_stops => ("the appointment", none)
    :check_stops(found, _) => (found.checked.id, found.need)
    :session_stops(found) => (found.session.id, none)
  }
}

fn lines_of(entry: Entry, today: Date) -> List<Line> {
  first: List<Line> = [
    Line { on: today, stage: entry.stage, missing: entry.missing, shortcuts: entry.shortcuts },
  ]
  first + entry.changes.map(it => Line {
    on: it.on,
    stage: it.stage,
    missing: it.missing,
    shortcuts: it.shortcuts,
    causes: it.causes.map(label),
  })
}

test "every roster agrees with the model" (seed: u32, start: Day, days: FewDays, place: Place) {
  set_time_limit(120s)
  entries = random_history(seed)
  (here, today) = (charities[place], day(start))
  window = today.through(day(start + days))
  plain = Model.new(up_to(entries, today), day(0), today).for_roster(here, today)
  answer = roster(Review.of(register_of(entries)), here, today, days)
  expect answer.roles.map(it => it.role).sorted_by(id => id.role)
    == plain.roles(today).filter(id => id.charity == here)
  for it in answer.roles {
    listed = people.filter(person => plain.lists(person, it.role, window))
    stages: List<Stage?> = [:independent, :supervised, :observing, none]
    in_order = stages.flat_map(
      stage => listed.filter(person => plain.stage(person, it.role, today) == stage)
    )

    expect it.entries.map(entry => (entry.volunteer, entry.role, lines_of(entry, today)))
      == in_order.map(person => (person, it.role, plain.entry(person, it.role, window)))
    expect it.no_supervisor.flat_map(run => run.first.through(run.last))
      == window.filter(on => listed.all(person => plain.stage(person, it.role, on) != :independent))
    for at in 1..it.no_supervisor.size {
      expect time.days_between(it.no_supervisor[at - 1].last, it.no_supervisor[at].first) > 1
    }
  }
}

test "every outlook agrees with the model" (seed: u32, start: Day, days: FewDays) {
  set_time_limit(120s)
  entries = random_history(seed)
  today = day(start)
  plain = Model.new(up_to(entries, today), day(0), today)
  for entry in outlook(Review.of(register_of(entries)), "ann", today, days).entries {
    expect lines_of(entry, today)
      == plain.entry("ann", entry.role, today.through(day(start + days)))
  }
}

test "an outlook has the roles whose rosters list its volunteer, in the order of status" (
  seed: u32,
  start: Day,
  days: Days,
) {
  set_time_limit(120s)
  reviewed = Review.of(register_of(random_history(seed)))
  roles = charities.flat_map(here => roster(reviewed, here, day(start), days).roles)
  expect roles.map(it => it.role) == for_volunteer(reviewed, "ann", day(start)).map(it => it.role)
  for person in people {
    expect outlook(reviewed, person, day(start), days).entries.map(entry => entry.role)
      == roles.filter(it => it.entries.any(entry => entry.volunteer == person)).map(it => it.role)
  }
}

// Nothing in a history runs out more than two months after its last day.
test "nothing lapses unannounced, and each cause is a line of that day's status" (
  seed: u32,
  start: Day,
) {
  set_time_limit(120s)
  today = day(start)
  reviewed = Review.of(register_of(up_to(random_history(seed), today)))
  answer = outlook(reviewed, "ann", today, 125 - start)
  for on in today.through(day(125)) {
    standings = for_volunteer(reviewed, "ann", on)
    for entry in answer.entries {
      standing = standings.first_where(it => it.role == entry.role) else panic("it has begun")
      line = lines_of(entry, today).last_where(it => it.on <= on) else panic("today has one")
      expect (on, line.stage, Set.of(line.missing))
        == (on, standing.stage, Set.of(standing.missing))

      change = entry.changes.first_where(it => it.on == on) else continue
      alone = Outlook { ..answer, entries: [Entry { ..entry, missing: [], changes: [change] }] }
      printed = report.outlook_text(alone)
        .lines()[4..]
        .map(it => it.trim())
        .filter(it => not it.starts_with("the "))
      expect printed
        == report.standings_text("ann", on, [standing])
          .lines()
          .map(it => it.trim())
          .filter(it => it.starts_with("missing") or it.starts_with("consent") or printed.has(it))
    }
  }
}

test "the histories reach every cause, shortcuts on a roster, and entries that a later consent would change" {
  set_time_limit(120s)
  var causes = Set<Text>(), differing = 0, shortcuts = 0
  for seed in 0..100 {
    reviewed = Review.of(register_of(random_history(u32(seed))))
    seen = charities
      .flat_map(here => roster(reviewed, here, day(30), 20).roles)
      .flat_map(it => it.entries)
    shortcuts += seen.flat_map(it => it.changes).sum(it => it.shortcuts.size)
    for entry in outlook(reviewed, "ann", day(30), 20).entries {
      if not seen.has(entry) { differing += 1 }
      for cause in entry.changes.flat_map(it => it.causes) {
        causes.add(match cause {
          :check_stops(found, _) => "check {found.verdict}"
          :session_stops(found) => "session {found.verdict}"
          else => "{cause}"
        })
      }
    }
  }

  expect differing >= 5
  expect shortcuts >= 5
  expect causes.size == 11
}

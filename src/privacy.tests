// On random histories, tests that a charity learns nothing from what it may not see.
import time { Date }
import ./fixtures { day, register_of, without_checks }
import ./histories { Day, Place, charities, last_day, people, random_history }
import ./model { Model }
import ./names { Name }
import ./records { ConsentWithdrawn, Record }
import ./review { Review }
import ./roster { roster }
import ./standing { Standing, for_charity, for_volunteer }

// This searches the whole printed value, so it also covers any field that's added later.
test "outside its own sessions, a charity's answer names no other volunteer" (seed: u32) {
  set_time_limit(120s)
  reviewed = Review.of(register_of(random_history(seed)))
  for here in charities {
    for person in people {
      rest = for_charity(reviewed, here, person, day(last_day)).map(it => Standing {
        ..it,
        sessions: it.sessions.filter(found => found.session.charity != here),
      })

      text = "{rest}"
      expect people.filter(other => other != person and text.contains("\"{other}\"")) == []
    }
  }
}

// This searches the whole printed value, so it also covers any field that's added later.
test "a roster names nobody who has no record at the charity and no current consent to it" (
  seed: u32,
  start: Day,
  place: Place,
) {
  set_time_limit(120s)
  (here, today) = (charities[place], day(start))

  // Cy keeps only what he has elsewhere, and the sessions that he supervised.
  history = random_history(seed)
  plain = Model.new(history, today, today)
  without_own =
    without_checks(history, it => (it.volunteer, it.issuer) == ("cy", here) and it.on <= today)
  entries = without_own.filter(entry => match entry {
    :session(it) => (it.volunteer, it.charity) != ("cy", here) or it.on > today
    :appointment(it) => (it.volunteer, it.charity) != ("cy", here)
    :appointment_ended(it) => (it.volunteer, it.charity) != ("cy", here)
    else => true
  })

  withdrawals = history.filter_map(entry => match entry {
    :consent(it)
      if it.volunteer == "cy"
        and it.recipient == here
        and plain.shows("cy", it.issuer, here, it.subject, today) => Record.consent_withdrawn(
          ConsentWithdrawn {
            volunteer: "cy",
            issuer: it.issuer,
            recipient: here,
            subject: it.subject,
            on: today,
          }
        )
    else => none
  })

  answer = roster(Review.of(register_of(entries + withdrawals)), here, today, 90)
  expect not "{answer}".contains("\"cy\"")
}

// This erases everyone's checks at once, so sessions are left out. The next test has them.
test "erasing what a charity may not see changes nothing that it's told" (seed: u32) {
  entries = random_history(seed).filter(entry => entry is not (:session(_) | :borrowing(_)))
  today = day(last_day)
  plain = Model.new(entries, today, today)
  reviewed = Review.of(register_of(entries))
  for here in charities {
    visible = without_checks(entries, it => not plain.shows_check(it, here, today))
    erased = Review.of(register_of(visible))
    for person in people {
      expect for_charity(erased, here, person, today) == for_charity(reviewed, here, person, today)
    }
  }
}

// Leaves out one person's checks and sessions that a charity may not see, and all copies.
fn erase_hidden(
  entries: [Record],
  plain: Model,
  here: Name,
  person: Name,
  today: Date,
) -> List<Record> {
  without_checks(entries, it => it.volunteer == person and not plain.shows_check(it, here, today))
    .filter(entry => match entry {
      :session(it) => it.volunteer != person or plain.shows_session(it, here, today)
      else => true
    })
}

// Returns a history, with and without what's hidden. A session that the charity may see can rest on
// a record that it may not (see NOTES.md), so just those sessions are left out of both.
fn two_histories(seed: u32, here: Name, person: Name, today: Date) -> (List<Record>, List<Record>) {
  var whole = random_history(seed)
  loop {
    plain = Model.new(whole, day(0), today)
    erased = erase_hidden(whole, plain, here, person, today)
    plain_erased = Model.new(erased, day(0), today)
    resting = erased.filter(
      entry => entry is :session(it)
        and it.volunteer == person
        and it.on <= today
        and plain.who_was_cleared(it) != plain_erased.who_was_cleared(it)
    )

    if resting.is_empty() { return (whole, erased) }
    whole.retain(entry => not resting.has(entry))
  }
}

test "a session or a check that isn't shared leaves no mark on a charity's answer" (
  seed: u32,
  days_before_end: Day,
) {
  set_time_limit(120s)
  today = day(last_day - days_before_end)
  for here in charities {
    (whole, erased) = two_histories(seed, here, "ann", today)
    expect for_charity(Review.of(register_of(erased)), here, "ann", today)
      == for_charity(Review.of(register_of(whole)), here, "ann", today)
  }
}

test "a session or a check that isn't shared today leaves no mark on someone's roster entries" (
  seed: u32,
  start: Day,
  place: Place,
) {
  set_time_limit(120s)
  (here, today) = (charities[place], day(start))
  (whole, erased) = two_histories(seed, here, "ann", today)
  [one, other] = [whole, erased].map(
    entries => roster(Review.of(register_of(entries)), here, today, 90).roles
      .flat_map(it => it.entries.filter(entry => entry.volunteer == "ann"))
  ) else panic("there are two")
  expect one == other
}

test "the erased sessions include ones that would count with consent, beside ones that do" {
  set_time_limit(120s)
  var telling = 0
  for seed in 0..30 {
    (whole, _) = two_histories(u32(seed), "shelter", "ann", day(45))
    telling += for_volunteer(Review.of(register_of(whole)), "ann", day(45)).count(
      it => it.role.charity == "shelter"
        and it.sessions.any(found => found.verdict is :no_consent)
        and it.sessions.any(found => found.verdict is :counts)
    )
  }

  expect telling >= 3
}

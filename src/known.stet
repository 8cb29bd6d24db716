// Picks the records of one person that a forecast may go by.
import time { Date }
import ./names { Name }
import ./profiles { Volunteer }
import ./records { Check, Session, is_oldest_first }
import ./review { Review }

// `volunteer` is as filed, less the checks that the forecast leaves out. `sound` are those of their
// sound sessions that it doesn't leave out.
internal type Known {
  internal readonly volunteer: Volunteer,
  internal readonly sound: List<Session>,
}
  claim is_oldest_first(@sound)

// Leaves out the checks and sessions that are still to come.
internal fn known_today(reviewed: Review, person: Volunteer, today: Date) -> Known {
  claim identical(result.volunteer, Volunteer { ..person, checks: result.volunteer.checks })
  claim result.volunteer.checks == person.checks.filter(checked => checked.on <= today)
  claim result.sound == reviewed.sound_sessions(person.name).filter(session => session.on <= today)

  Known {
    volunteer: Volunteer { ..person, checks: person.checks.filter(checked => checked.on <= today) },
    sound: reviewed.sound_sessions(person.name).filter(session => session.on <= today),
  }
}

// Also leaves out what the charity may not see today, so that no later consent can bring it in.
internal fn shared_today(reviewed: Review, person: Volunteer, charity: Name, today: Date) -> Known {
  claim is_shared_part(result, reviewed, person, charity, today)

  var known = known_today(reviewed, person, today)
  known.volunteer.checks.retain(
    checked => person.lets_see(charity, checked.issuer, checked.kind.subject, today)
  )
  prove every checked: Check {
    known.volunteer.checks.has(checked)
      == (person.checks.has(checked)
        and checked.on <= today
        and person.lets_see(charity, checked.issuer, checked.kind.subject, today))
  }

  known.sound.retain(session => person.lets_see(charity, session.charity, :sessions, today))
  prove every checked: Check {
    person.lets_see(charity, checked.issuer, checked.kind.subject, today)
      == (checked.issuer == charity or person.consents_to_check(checked, charity, today))
  }

  known
}

// The terms that the claims use.

// It's the person, with just those checks and sound sessions so far that the charity may see today.
internal spec fn is_shared_part(
  known: Known,
  reviewed: Review,
  person: Volunteer,
  charity: Name,
  today: Date,
) -> Bool {
  opaque
  has_checks = every checked: Check {
    known.volunteer.checks.has(checked)
      == (person.checks.has(checked)
        and checked.on <= today
        and (checked.issuer == charity or person.consents_to_check(checked, charity, today)))
  }

  has_sessions = every session: Session {
    known.sound.has(session)
      == (reviewed.sound_sessions(person.name).has(session)
        and session.on <= today
        and (session.charity == charity
          or person.consents_to(session.charity, charity, :sessions, today)))
  }

  has_checks
    and has_sessions
    and known.sound.all_distinct(session => session.id)
    and identical(known.volunteer, Volunteer { ..person, checks: known.volunteer.checks })
}

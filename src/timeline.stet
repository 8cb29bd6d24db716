// Something that can be granted, ended and granted again, such as a consent.
import time { Date }
import ./turns { coming_turn, no_turn }

pub data Decision { on: Date, ruling: Ruling }
pub type Ruling = granted(until: Date?) | ended

// The decisions may be in any order, since a record can arrive late.
pub data Timeline { decisions: List<Decision> = [] }

pub fn Timeline.grant(edit self, on: Date, until: Date?) {
  @decisions.push(Decision { on, ruling: :granted(until) })
}

// Returns false, and does nothing, if it hadn't been granted by that date. Such an ending would
// have no effect, and whoever asked for it wouldn't know.
pub fn Timeline.end(edit self, on: Date) -> Bool {
  if not @decisions.any(decision => decision.ruling is :granted(_) and decision.on <= on) {
    return false
  }

  @decisions.push(Decision { on, ruling: :ended })
  true
}

// Returns the date of the grant that's in force on this day, if there is one. The latest decision
// stands. If several were made on the same date, they all have to allow it.
pub fn Timeline.granted_on(self, day: Date) -> Date? {
  claim (result is not none) == @is_in_force(day)
  claim if result is some(date) { @was_last_decided(date, day) }

  var latest: Date? = none
  for at, decision in @decisions {
    invariant match latest {
      some(date) => date <= day
        and @decisions[..at].any(seen => seen.on == date)
        and @decisions[..at].all(seen => seen.on <= date or seen.on > day)
      none => @decisions[..at].all(seen => seen.on > day)
    }

    if decision.on <= day and decision.on >= (latest else decision.on) { latest = decision.on }
  }

  date = try latest
  if @decisions.all(decision => decision.on != date or decision.allows(day)) { date } else { none }
}

pub fn Timeline.holds(self, day: Date) -> Bool {
  claim result == @is_in_force(day)

  @granted_on(day) is not none
}

// Returns the first later day on which a decision is made or runs out.
pub fn Timeline.next_turn(self, day: Date) -> Int {
  claim result > day.day_number()
  claim every later: Date {
    if later.day_number() < result { @is_quiet(day, later) }
  }

  var next = no_turn
  for decision in @decisions {
    next = min(next, coming_turn(day, decision.on.day_number()))
    if decision.ruling is :granted(some(until)) {
      next = min(next, coming_turn(day, until.day_number(), 1))
    }
  }

  next
}

fn Decision.allows(self, day: Date) -> Bool {
  match @ruling {
    :granted(until) => day <= (until else day)
    :ended => false
  }
}

// It has been granted, and nothing that was decided then or since has ended it or let it run out.
pub spec fn Timeline.is_in_force(self, day: Date) -> Bool {
  any grant in @decisions {
    grant.on <= day and every later in @decisions {
      if grant.on <= later.on <= day { later.ruling is :granted(until) and day <= (until else day) }
    }
  }
}

// The latest decision up to this day was made on this date.
pub spec fn Timeline.was_last_decided(self, date: Date, day: Date) -> Bool {
  date <= day
    and @decisions.any(decision => decision.on == date)
    and not @decisions.any(decision => date < decision.on <= day)
}

// From this date on, it's only in force if it has been granted again on a later one.
pub spec fn Timeline.is_ended_from(self, date: Date) -> Bool {
  every day: Date {
    if date <= day and @is_in_force(day) {
      any grant in @decisions { grant.ruling is :granted(_) and date < grant.on <= day }
    }
  }
}

// No decision is made or runs out after one day and up to another.
pub spec fn Timeline.is_quiet(self, day: Date, later: Date) -> Bool {
  every decision in @decisions {
    not (day < decision.on <= later)
      and not (decision.ruling is :granted(some(until)) and day <= until < later)
  }
}

pub proof fn quiet_timeline_is_steady(timeline: Timeline, day: Date, later: Date) {
  require day <= later, timeline.is_quiet(day, later)

  claim timeline.is_in_force(later) == timeline.is_in_force(day)
  claim timeline.granted_on(later) == timeline.granted_on(day)
}

// The order in which decisions were entered has no bearing on what's in force.
pub proof fn order_is_ignored(one: Timeline, other: Timeline, day: Date) {
  require every decision: Decision { one.decisions.has(decision) == other.decisions.has(decision) }

  claim one.is_in_force(day) == other.is_in_force(day)
}

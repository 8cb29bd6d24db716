// A volunteer's periods away, and how long they add up to when they run into each other.
import time { Date, DayNumber }
import ./records { Count }
import ./turns { coming_turn, falls_within, no_turn }

// Both days are included. `last` is none while there's no end in sight.
type Period { first: DayNumber, last: DayNumber? }

pub type Absences {
  periods: List<Period> = [],     // In order of their first days.
  returns: List<DayNumber> = [],  // Kept for any period that's entered after its return.
}
  claim every i in 0..@periods.size {
    every j in 0..i { @periods[j].first <= @periods[i].first }
  }

pub fn Absences.new() -> Absences { Absences {} }

pub fn Absences.add(edit self, from: Date, until: Date?) {
  claim every day: DayNumber {
    @covers(day) == ((old self).covers(day) or (old self).would_cover(from, until, day))
  }

  claim @returns == old @returns

  var period = Period { first: from.day_number(), last: until.map(date => date.day_number()) }
  for back in @returns { period.cut_short(back) }
  @periods.insert(@periods.partition_point(other => other.first <= period.first), period)
}

// Ends every period that began before this day. Returns false, and does nothing, if the day before
// it isn't in one.
pub fn Absences.come_back(edit self, on: Date) -> Bool {
  // A first day back follows a day away, so no return is taken that the periods contradict.
  claim result == (old self).covers(on.day_number() - 1)
  claim if result {
    @returns == old @returns + [on.day_number()]
  } else {
    identical(self, old self)
  }

  claim every day: DayNumber { @covers(day) == (old self).covers_despite(on, day) }

  back = on.day_number()
  if not @periods.any(period => period.first < back <= (period.last else back) + 1) { return false }
  for edit period in @periods { period.cut_short(back) }
  @returns.push(back)
  true
}

fn Period.cut_short(edit self, back: DayNumber) {
  if @first < back <= (@last else back) { @last = back - 1 }
}

pub fn Absences.is_away(self, day: Date) -> Bool {
  claim result == @covers(day.day_number())

  number = day.day_number()
  @periods.any(period => period.first <= number <= (period.last else number))
}

// Returns the most days in a row that were spent away, after one day and up to another.
pub fn Absences.longest(self, after: Date, through: Date) -> Int {
  spec from = after.day_number() + 1
  spec to = through.day_number() + 1

  // No absence is missed, however it was split into periods.
  claim every first in from..to {
    every past in first..=to {
      if @covers_all(first, past) { past - first <= result }
    }
  }

  // And no absence is made out to be longer than it was.
  claim result == 0
    or any first in from..to { first + result <= to and @covers_all(first, first + result) }

  start = after.day_number() + 1
  end = through.day_number() + 1

  // The absence that's being measured is the days in run_start..run_end.
  var longest = 0, run_start = start, run_end = start
  for at, period in @periods {
    invariant start <= run_start
      and start <= run_end <= max(start, end)
      and 0 <= longest
      and run_end - run_start <= longest
    invariant run_start == start or (at > 0 and run_start <= @periods[at - 1].first)
    invariant @covers_all(run_start, run_end)
    invariant run_start == start or run_start > end or not @covers(run_start - 1)
    invariant every day in run_end..end { not @periods[..at].any(done => done.covers(day)) }
    invariant every first in start..end {
      every past in first..=run_end {
        if @covers_all(first, past) { past - first <= longest }
      }
    }

    if period.first > run_end { run_start = period.first }
    run_end = max(run_end, min(if period.last is some(last) { last + 1 } else { end }, end))
    longest = max(longest, run_end - run_start)
  }

  longest
}

// Returns the first later day on which a period begins, is over, or is `limit` days past its first.
pub fn Absences.next_turn(self, day: Date, limit: Count?) -> Int {
  claim result > day.day_number()
  claim every later: Date {
    if later.day_number() < result { @is_quiet(day, later, limit) }
  }

  var next = no_turn
  for period in @periods {
    next = min(next, coming_turn(day, period.first))
    if period.last is some(last) { next = min(next, coming_turn(day, last, 1)) }
    if limit is some(days) { next = min(next, coming_turn(day, period.first, days)) }
  }

  next
}

spec fn Period.covers(self, day: Int) -> Bool {
  @first <= day and not (@last is some(last) and last < day)
}

pub spec fn Absences.covers(self, day: Int) -> Bool { @periods.any(period => period.covers(day)) }

spec fn Absences.covers_all(self, first: Int, past: Int) -> Bool {
  every day in first..past { @covers(day) }
}

// A new period has this day in it, and no return on record has ended it by then.
pub spec fn Absences.would_cover(self, from: Date, until: Date?, day: Int) -> Bool {
  from.day_number() <= day
    and not (until is some(last) and last.day_number() < day)
    and not @returns.any(back => from.day_number() < back <= day)
}

// Some period has this day in it, and a return on `back` wouldn't have ended it by then.
pub spec fn Absences.covers_despite(self, back: Date, day: Int) -> Bool {
  @periods.any(period => period.covers(day) and not (period.first < back.day_number() <= day))
}

// No period begins, is over or passes the limit after one day and up to another.
pub spec fn Absences.is_quiet(self, day: Date, later: Date, limit: Count?) -> Bool {
  every period in @periods {
    not falls_within(period.first, day, later)
      and not (period.last is some(last) and falls_within(last + 1, day, later))
      and not (limit is some(days) and falls_within(period.first + days, day, later))
  }
}

// What hadn't lapsed after time away on one day still hasn't on the later one.
pub proof fn nothing_lapses_while_quiet(
  absences: Absences,
  since: Date,
  day: Date,
  later: Date,
  limit: Count,
) {
  require day <= later, absences.is_quiet(day, later, limit)
  require not falls_within(since.day_number() + limit + 1, day, later)

  claim (absences.longest(since, later) > limit) == (absences.longest(since, day) > limit)

  prove every first: Int {
    if since.day_number() < first
        and first + limit <= later.day_number()
        and absences.covers_all(first, first + limit + 1) {
      absences.longest(since, day) > limit
    }
  } by {
    was_already_too_long(absences, since, day, later, limit, first)
  }
}

// The period that has an absence's first day in it had passed the limit by `day`.
proof fn was_already_too_long(
  absences: Absences,
  since: Date,
  day: Date,
  later: Date,
  limit: Count,
  first: Int,
) {
  require day <= later, absences.is_quiet(day, later, limit)
  require not falls_within(since.day_number() + limit + 1, day, later)
  require since.day_number() < first, first + limit <= later.day_number()
  require absences.covers_all(first, first + limit + 1)

  claim absences.longest(since, day) > limit

  start = min(first, day.day_number() - limit)
  prove absences.covers_all(start, start + limit + 1)
}

// A volunteer's periods away, and how long they add up to when they run into each other.
import time { Date, DayNumber }

// Both days are included. `last` is none while there's no end in sight.
type Period { first: DayNumber, last: DayNumber? }

pub type Absences {
  periods: List<Period> = [],     // In order of their first days.
  returns: List<DayNumber> = [],  // Kept for any period that's entered after its return.
}

pub fn Absences.new() -> Absences { Absences {} }

pub fn Absences.add(edit self, from: Date, until: Date?) {
  var period = Period { first: from.day_number(), last: until.map(date => date.day_number()) }
  for back in @returns { period.cut_short(back) }
  @periods.insert(@periods.partition_point(other => other.first <= period.first), period)
}

// Ends every period that began before this day. Returns false, and does nothing, if none did.
pub fn Absences.come_back(edit self, on: Date) -> Bool {
  back = on.day_number()
  if not @periods.any(period => period.first < back) { return false }
  for edit period in @periods { period.cut_short(back) }
  @returns.push(back)
  true
}

fn Period.cut_short(edit self, back: DayNumber) {
  if @first < back <= (@last else back) { @last = back - 1 }
}

pub fn Absences.is_away(self, day: Date) -> Bool {
  number = day.day_number()
  @periods.any(period => period.first <= number <= (period.last else number))
}

// Returns the most days in a row that were spent away, after one day and up to another.
pub fn Absences.longest(self, after: Date, through: Date) -> Int {
  start = after.day_number() + 1
  end = through.day_number() + 1

  // The absence that's being measured is the days in run_start..run_end.
  var longest = 0, run_start = start, run_end = start
  for period in @periods {
    if period.first > run_end { run_start = period.first }
    run_end = max(run_end, min(if period.last is some(last) { last + 1 } else { end }, end))
    longest = max(longest, run_end - run_start)
  }

  longest
}

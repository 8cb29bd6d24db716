// The parts of an answer about the coming days. An entry follows one person in one role.
part entry_terms

import time { Date }
import ./application { Application }
import ./causes { Cause }
import ./names { Name }
import ./profiles { Charity, Volunteer }
import ./records { RoleId, Session, Stage }
import ./review { Review }
import ./shortcuts { Shortcut, are_about, are_shortcuts }
import ./stages { Step, are_the_steps, have_same_steps, reaches, stage_reached }

// How far to look beyond today.
pub type Days = Int where 0 <= it <= 366

// Both days are included.
pub data Span { first: Date, last: Date } where first <= last

const last_date = Date { year: 9999, month: 12, day: 31 }

internal fn window_from(today: Date, days: Days) -> Span {
  claim result.first == today
  claim result.last.day_number() == min(today.day_number() + days, last_date.day_number())

  Span { first: today, last: today.plus_days(days) else last_date }
}

// The stage, the steps and the shortcuts are today's.
pub data Entry {
  volunteer: Name,
  role: RoleId,
  stage: Stage?,
  missing: List<Step>,
  shortcuts: List<Shortcut>,
  changes: List<Change>,  // In order of their days.
}

// `day` has to be in the entry's window.
internal fn Entry.stage_on(self, day: Date) -> Stage? {
  if @changes.last_where(change => change.on <= day) is some(change) {
    change.stage
  } else {
    @stage
  }
}

// A day whose missing steps aren't those of the day before. `missing` has all of them, and
// `shortcuts` are for that day.
pub data Change {
  on: Date,
  stage: Stage?,
  missing: List<Step>,
  shortcuts: List<Shortcut>,
  causes: List<Cause>,
}

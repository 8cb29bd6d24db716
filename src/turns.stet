// A turn is a day on which some record begins, ends or lapses. Nothing changes between one turn and
// the next, so those days needn't be judged. It's a day's number, and may be beyond the calendar.
import time { Date, DayNumber }
import ./records { Count }

pub const no_turn = Int.max_value()

// Returns the turn that's `days` after `start`, if that's still to come on this day.
pub fn coming_turn(day: Date, start: DayNumber, days: Count = 0) -> Int {
  turn = start.checked_add(days) else return no_turn
  if turn > day.day_number() { turn } else { no_turn }
}

// The turn is after one day, and no later than another.
pub spec fn falls_within(turn: Int, day: Date, later: Date) -> Bool {
  day.day_number() < turn <= later.day_number()
}

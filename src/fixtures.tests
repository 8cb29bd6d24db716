// Helpers that the tests share.
import time { Date }

// Returns the date that's `number` days after 1 January 2026.
pub fn day(number: Int) -> Date {
  Date { year: 2026, month: 1, day: 1 }.plus_days(number) else panic("the day is out of range")
}

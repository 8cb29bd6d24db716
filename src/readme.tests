// The example in README.md, as it's written there.
import time { Date }
import /src/json_lines { read_register }
import /src/review { Review }
import /src/standing { for_charity }

fn may_drive_alone(records: Str, volunteer: Str, today: Date) -> Bool {
  reviewed = Review.of(read_register(records))
  for_charity(reviewed, "pantry", volunteer, today)
    .any(standing => standing.role.role == "driver" and standing.stage == :independent)
}

const demo: [u8] = embed "../demo/records.jsonl"

test "the example says who may drive alone" {
  expect may_drive_alone(demo.utf8_lossy(), "ann", Date { year: 2026, month: 3, day: 24 })
  expect not may_drive_alone(demo.utf8_lossy(), "ann", Date { year: 2026, month: 3, day: 23 })
}

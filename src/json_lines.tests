const demo: [u8] = embed "../demo/records.jsonl"

// Returns why the demo's records are refused, once some text in them has been replaced.
fn refusal(before: Str, after: Str) -> Text {
  _ = read_register(demo.utf8_lossy().replace(before, after)) catch e { return "{e}" }
  "accepted"
}

test "a record with a mistake is refused, with its line" {
  expect refusal("\n", "\r\n") == "accepted"
  expect refusal(`"max_days_away"`, `"max_day_away"`)
    == "line 8: max_day_away isn't allowed here. Did you mean max_days_away?"
  expect refusal(`"count":2`, `"count":0`) == "line 8: checks[1].count: must be at least 1"
  expect refusal(`"observations":1,`, "") == "line 7: observations: is needed"
  expect refusal(`"2026-02-10"`, `"2026-02-30"`)
    == "line 19: on: must be a date, such as 2026-01-02"
  expect refusal(`"2026-03-15"`, `"2026-03-15","until":"2026-03-14"`)
    == "line 16: ends before it begins"
  expect refusal(`"supervisor":"bob"`, `"supervisor":"ann"`)
    == "line 21: nobody can supervise themselves"
  expect refusal(`"Dr Rao"`, `"Dr Rao "`)
    == "line 20: source: must be one line, with no space at either end"
  expect refusal(`"returned"`, `"back"`).starts_with("line 17: type: must be charity, ")
}

test "a role that lists a need twice is refused, since one reference would meet both" {
  twice = `"count":1},{"kind":"reference","needed_for":"independent"}`
  expect refusal(`"count":2}`, twice) == "line 8: lists a check twice. To ask for two, use count"
}

test "every record reads back as it was written" (record: Record) {
  expect json.decode_strict<Record>(json.encode(record)) == record
}

test "damaged records are read or refused, with no panic" (position: u16, new_byte: u8?) {
  var input = copy demo
  index = Int(position) % input.size
  if new_byte is some(byte) { input[index] = byte } else { input.truncate(index) }
  _ = read_register(input.utf8_lossy()) catch e {
    expect e.number >= input[..index].count(byte => byte == '\n') + 1
    return
  }
}

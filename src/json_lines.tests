import ./fixtures { day, demo, driver }
import ./records { Member }

// Returns why the demo's records are refused, once some text in them has been replaced.
fn refusal(before: Str, after: Str) -> Text {
  _ = read_register(demo.utf8_lossy().replace(before, after)) catch e { return "{e}" }
  "accepted"
}

test "a record with a mistake is refused, with its line" {
  expect refusal("\n", "\r\n") == "accepted"
  expect refusal(`"max_days_away"`, `"max_day_away"`)
    == "line 8: max_day_away isn't allowed here. Did you mean max_days_away?"
  expect refusal(`"count":2`, `"count":0`) == "line 8: checks[1].count: must be at least 1"
  expect refusal(`"observations":1,`, "") == "line 7: observations: is needed"
  expect refusal(`"2026-02-10"`, `"2026-02-30"`)
    == "line 19: on: must be a date, such as 2026-01-02"
  expect refusal(`"2026-03-15"`, `"2026-03-15","until":"2026-03-14"`)
    == "line 16: ends before it begins"
  expect refusal(`"supervisor":"bob"`, `"supervisor":"ann"`)
    == "line 21: nobody can supervise themselves"
  expect refusal(`"Dr Rao"`, `"Dr Rao "`)
    == "line 20: source: must be one line, with no space at either end"
  expect refusal(`"returned"`, `"back"`).starts_with("line 17: type: must be charity, ")
}

test "a role that lists a need twice is refused, since one reference would meet both" {
  twice = `"count":1},{"kind":"reference","needed_for":"independent"}`
  expect refusal(`"count":2}`, twice) == "line 8: lists a check twice. To ask for two, use count"
}

type Place = pantry | shelter
type Job = driver | cook
type RoleLine { place: Place, job: Job, takes_from: List<(Place, Job)> }

fn role_id(place: Place, job: Job) -> RoleId { RoleId { charity: place.name, role: job.name } }

// The charities take two lines, and each role then takes two, since it follows a blank one. The
// dates run backward.
fn file_of(lines: [RoleLine]) -> Text {
  var text = ""
  for place in Place.all {
    text.add(json.encode(Record.charity(Member { name: place.name })) + "\n")
  }

  for at, line in lines {
    sessions_from = line.takes_from.map(((place, job)) => role_id(place, job))
    role = Role { ..driver(line.place.name), name: line.job.name, on: day(-at), sessions_from }
    text.add("\n{json.encode(Record.role(role))}\n")
  }

  text
}

test "a file is refused at the first line that names a role that's on no line" (
  lines: List<RoleLine>,
) {
  text = file_of(lines)
  for at, line in lines {
    for (place, job) in line.takes_from {
      if lines.any(other => other.place == place and other.job == job) { continue }
      _ = read_register(text) catch e {
        expect "{e}" == "line {4 + 2 * at}: sessions_from: '{place}' has no role '{job}'"
        return
      }

      panic("the file was taken")
    }
  }

  _ = read_register(text)
}

test "any other bad line is reported before a role that's on no line" (lines: List<RoleLine>) {
  bad = each("[]", `{"type":"charity","name":"pantry"}`)
  _ = read_register(file_of(lines) + bad) catch e {
    expect e.number == 3 + 2 * lines.size
    return
  }

  panic("the file was taken")
}

test "every record reads back as it was written" (record: Record) {
  expect json.decode_strict<Record>(json.encode(record)) == record
}

test "damaged records are read or refused, with no panic" (position: u16, new_byte: u8?) {
  var input = copy demo
  index = Int(position) % input.size
  if new_byte is some(byte) { input[index] = byte } else { input.truncate(index) }
  _ = read_register(input.utf8_lossy()) catch e {
    expect e.number >= input[..index].count(byte => byte == '\n') + 1
    return
  }
}

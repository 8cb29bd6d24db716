import unicode
import ./fixtures { day, driver }
import ./records { Member }

const demo: [u8] = embed "../demo/records.jsonl"

// Returns why the demo's records are refused, once some text in them has been replaced.
fn refusal(before: Str, after: Str) -> Text {
  _ = read_register(demo.utf8_lossy().replace(before, after)) catch e { return "{e}" }
  "accepted"
}

test "a record with a mistake is refused, with its line" {
  expect refusal("\n", "\r\n") == "accepted"
  expect refusal(`"max_days_away"`, `"max_day_away"`)
    == "line 8: max_day_away isn't allowed here. Did you mean max_days_away?"
  expect refusal(`"count":2`, `"count":0`) == "line 8: checks[1].count: must be at least 1"
  expect refusal(`"observations":1,`, "") == "line 7: observations: is needed"
  expect refusal(`"2026-02-10"`, `"2026-02-30"`)
    == "line 19: on: must be a date, such as 2026-01-02"
  expect refusal(`"2026-03-15"`, `"2026-03-15","until":"2026-03-14"`)
    == "line 16: ends before it begins"
  expect refusal(`"supervisor":"bob"`, `"supervisor":"ann"`)
    == "line 21: nobody can supervise themselves"
  expect refusal(`"Dr Rao"`, `"Dr Rao "`)
    == "line 20: source: must be one line, with no space at either end"
  expect refusal(`"returned"`, `"back"`).starts_with("line 17: type: must be charity, ")
}

test "a role that lists a need twice is refused, since one reference would meet both" {
  twice = `"count":1},{"kind":"reference","needed_for":"independent"}`
  expect refusal(`"count":2}`, twice) == "line 8: lists a check twice. To ask for two, use count"
}

type Place = pantry | shelter
type Job = driver | cook
type RoleLine { place: Place, job: Job, takes_from: List<(Place, Job)> }

fn role_id(place: Place, job: Job) -> RoleId { RoleId { charity: place.name, role: job.name } }

// The charities take two lines, and each role then takes two, since it follows a blank one. The
// dates run backward.
fn file_of(lines: [RoleLine]) -> Text {
  var text = ""
  for place in Place.all {
    text.add(json.encode(Record.charity(Member { name: place.name })) + "\n")
  }

  for at, line in lines {
    sessions_from = line.takes_from.map(((place, job)) => role_id(place, job))
    role = Role { ..driver(line.place.name), name: line.job.name, on: day(-at), sessions_from }
    text.add("\n{json.encode(Record.role(role))}\n")
  }

  text
}

test "a file is refused at the first line that names a role that's on no line" (
  lines: List<RoleLine>,
) {
  text = file_of(lines)
  for at, line in lines {
    for (place, job) in line.takes_from {
      if lines.any(other => other.place == place and other.job == job) { continue }
      _ = read_register(text) catch e {
        expect "{e}" == "line {4 + 2 * at}: sessions_from: '{place}' has no role '{job}'"
        return
      }

      panic("the file was taken")
    }
  }

  _ = read_register(text)
}

test "any other bad line is reported before a role that's on no line" (lines: List<RoleLine>) {
  bad = each("[]", `{"type":"charity","name":"pantry"}`)
  _ = read_register(file_of(lines) + bad) catch e {
    expect e.number == 3 + 2 * lines.size
    return
  }

  panic("the file was taken")
}

test "every record reads back as it was written" (record: Record) {
  expect json.decode_strict<Record>(json.encode(record)) == record
}

test "damaged records are read or refused, with no panic" (position: u16, new_byte: u8?) {
  var input = copy demo
  index = Int(position) % input.size
  if new_byte is some(byte) { input[index] = byte } else { input.truncate(index) }
  _ = read_register(input.utf8_lossy()) catch e {
    expect e.number >= input[..index].count(byte => byte == '\n') + 1
    return
  }
}

const direction_marks: List<Text> = [
  "\u{61c}",
  "\u{200e}",
  "\u{200f}",
  "\u{202a}",
  "\u{202b}",
  "\u{202c}",
  "\u{202d}",
  "\u{202e}",
  "\u{2066}",
  "\u{2067}",
  "\u{2068}",
  "\u{2069}",
]

const line_breaks: List<Text> = ["\n", "\u{b}", "\u{c}", "\r", "\u{85}", "\u{2028}", "\u{2029}"]
const spaces: List<Text> = [" ", "\u{a0}", "\u{3000}"]
const unprintable: List<Text> = ["\u{0}", "\t", "\u{1b}", "\u{7f}", "\u{9b}", "\u{10fe80}"]
const harmless: List<Text> = ["a", "é", "\"", "\\", "\u{200b}", "\u{202f}x", "\u{2065}", "\u{2800}"]

// Returns every name of up to three pieces.
fn awkward_names() -> List<Text> {
  pieces = [""] + direction_marks + line_breaks + spaces + unprintable + harmless
  pieces.flat_map(first => pieces.flat_map(middle => pieces.map(last => "{first}{middle}{last}")))
}

fn has_any(name: Str, pieces: [Text]) -> Bool { pieces.any(piece => name.contains(piece)) }

// Returns all that could truly be said against a name.
fn faults_of(name: Str) -> List<Text> {
  if has_any(name, direction_marks) { return ["has an invisible direction mark"] }
  var faults = List<Text>()
  if name.is_empty() { faults.push("can't be blank") }
  if has_any(name, line_breaks) or unicode.trim(name) != name {
    faults.push("must be one line, with no space at either end")
  }

  if has_any(name, unprintable) {
    faults.push("has a tab or a character that can't be printed")
  }

  faults
}

// Returns the last line's error, or else the source of the check P1, if there is one.
fn outcome_of(line: Str) -> Text {
  members = `{"type":"charity","name":"pantry"}` + "\n" + `{"type":"volunteer","name":"ann"}`
  filled = read_register("{members}\n{line}") catch e { return e.reason }
  "accepted {filled.trail("P1").original.source catch _ { "" }}"
}

test "a name is refused exactly if it has a fault, and its error is true of it" {
  for name in awkward_names() {
    said = outcome_of(`{"type":"charity","name":` + json.quote(name) + "}")
    faults = faults_of(name).map(fault => "name: {fault}")
    expected = if faults.has(said) { said } else { faults.first() else "accepted " }
    expect (name, said) == (name, expected)
  }
}

// `source` is JSON, and `more` has any fields that follow it.
fn check_line(source: Str, more: Str = "") -> Text {
  `{"type":"check","id":"P1","volunteer":"ann","issuer":"pantry","kind":"reference",`
    + `"outcome":"passed","on":"2026-01-01","source":`
    + source
    + more
    + "}"
}

test "a source is read just as it would be without its direction marks" {
  set_time_limit(120s)
  for name in awkward_names().filter(it => has_any(it, direction_marks)) {
    var clean = copy name
    for mark in direction_marks { clean = clean.replace(mark, "") }
    expect (name, outcome_of(check_line(json.quote(name))))
      == (name, outcome_of(check_line(json.quote(clean))))
  }
}

test "a direction mark in a source hides no other mistake on its line" {
  more = each("", `,"untill":"2026-02-01"`, `,"until":"2025-12-31"`, `,"until":5`, ",")

  // The clean line is as long, since an error may give a column.
  (marked, clean) = (`"Mo\u200e"`, `      "Mo"`)
  expect outcome_of(check_line(marked, more)) == outcome_of(check_line(clean, more))
  expect outcome_of(check_line(marked, each(`,"source":"Mo"`, `,"outcome":"failed"`)))
    == "has a duplicate key in an object"
  expect outcome_of(check_line(marked).replace("P1", `P1\u200e`))
    == "id: has an invisible direction mark"
}

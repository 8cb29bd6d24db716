// The rules for names and sources, from a line of a file to what the command prints.
import json
import server/scenarios { CommandResult, run_command }
import ./fixtures { background, day, driver, reference, register_of }
import ./json_lines { read_register }
import ./main { refusal, run_on, with_tool }
import ./records { Check, CheckKind, Member, Need, Outcome, Role }
import ./review { Review }
import ./stages { Step }
import ./standing { for_volunteer }

// What a name may have in it.

test "a name is one trimmed line that can be printed" {
  expect Name.of(each("", " ann", "ann ", "a\nb", "a\u{1b}b")) is none
  expect Name.of("St Zoë's") is not none
}

const direction_marks: List<Text> = [
  "\u{61c}",
  "\u{200e}",
  "\u{200f}",
  "\u{202a}",
  "\u{202b}",
  "\u{202c}",
  "\u{202d}",
  "\u{202e}",
  "\u{2066}",
  "\u{2067}",
  "\u{2068}",
  "\u{2069}",
]

const line_breaks: List<Text> = ["\n", "\u{b}", "\u{c}", "\r", "\u{85}", "\u{2028}", "\u{2029}"]
const spaces: List<Text> = [" ", "\u{a0}", "\u{3000}"]
const unprintable: List<Text> = ["\u{0}", "\t", "\u{1b}", "\u{7f}", "\u{9b}", "\u{10fe80}"]
const harmless: List<Text> = ["a", "é", "\"", "\\", "\u{200b}", "\u{202f}x", "\u{2065}", "\u{2800}"]

// Returns every name of up to three pieces.
fn awkward_names() -> List<Text> {
  pieces = [""] + direction_marks + line_breaks + spaces + unprintable + harmless
  pieces.flat_map(first => pieces.flat_map(middle => pieces.map(last => "{first}{middle}{last}")))
}

fn has_any(name: Str, pieces: [Text]) -> Bool { pieces.any(piece => name.contains(piece)) }

// Returns all that could truly be said against a name.
fn faults_of(name: Str) -> List<Text> {
  if has_any(name, direction_marks) { return ["has an invisible direction mark"] }
  var faults = List<Text>()
  if name.is_empty() { faults.push("can't be blank") }
  if has_any(name, line_breaks) or unicode.trim(name) != name {
    faults.push("must be one line, with no space at either end")
  }

  if has_any(name, unprintable) {
    faults.push("has a tab or a character that can't be printed")
  }

  faults
}

// Returns the last line's error, or else the source of the check P1, if there is one.
fn outcome_of(line: Str) -> Text {
  members = `{"type":"charity","name":"pantry"}` + "\n" + `{"type":"volunteer","name":"ann"}`
  filled = read_register("{members}\n{line}") catch e { return e.reason }
  "accepted {filled.trail("P1").original.source catch _ { "" }}"
}

test "a name is refused exactly if it has a fault, and its error is true of it" {
  for name in awkward_names() {
    said = outcome_of(`{"type":"charity","name":` + json.quote(name) + "}")
    faults = faults_of(name).map(fault => "name: {fault}")
    expected = if faults.has(said) { said } else { faults.first() else "accepted " }
    expect (name, said) == (name, expected)
  }
}

test "a volunteer's name with a direction mark is refused, and the error says so" with scenarios {
  with_tool(() => {
    expect run_on("pasted_volunteer", "status records ann")
      == refusal(1, "line 3: name: has an invisible direction mark")
    typed = run_command("status demo ann\u{200e}")
    expect typed.exit_code == 2 and typed.stderr.contains("direction mark")
  })
}

// A source in a file loses its direction marks.

// `source` is JSON, and `more` has any fields that follow it.
fn check_line(source: Str, more: Str = "") -> Text {
  `{"type":"check","id":"P1","volunteer":"ann","issuer":"pantry","kind":"reference",`
    + `"outcome":"passed","on":"2026-01-01","source":`
    + source
    + more
    + "}"
}

test "a source is read just as it would be without its direction marks" {
  set_time_limit(120s)
  for name in awkward_names().filter(it => has_any(it, direction_marks)) {
    var clean = copy name
    for mark in direction_marks { clean = clean.replace(mark, "") }
    expect (name, outcome_of(check_line(json.quote(name))))
      == (name, outcome_of(check_line(json.quote(clean))))
  }
}

test "a direction mark in a source hides no other mistake on its line" {
  more = each("", `,"untill":"2026-02-01"`, `,"until":"2025-12-31"`, `,"until":5`, ",")

  // The clean line is as long, since an error may give a column.
  (marked, clean) = (`"Mo\u200e"`, `      "Mo"`)
  expect outcome_of(check_line(marked, more)) == outcome_of(check_line(clean, more))
  expect outcome_of(check_line(marked, each(`,"source":"Mo"`, `,"outcome":"failed"`)))
    == "has a duplicate key in an object"
  expect outcome_of(check_line(marked).replace("P1", `P1\u200e`))
    == "id: has an invisible direction mark"
}

test "a pasted source is read without its direction marks" with scenarios {
  with_tool(() => {
    expected = """
      ann on 2026-06-01

      driver at shelter: may work under supervision
        missing to work independently: 1 reference
        reference S1 from shelter (Dr Rao), 2026-02-01: counts
        reference S2 from shelter (Dr Rao), 2026-02-01: counts
        reference S3 from shelter (Dr Rao), 2026-02-01: counts
        reference S4 from shelter (Dr\u{2800}Rao\u{2800}), 2026-02-01: counts

      """
    expect run_on("pasted_referees", "status records ann") == CommandResult { stdout: expected }
  })
}

// Which spellings are the same source.

fn chars_below(limit: Int) -> List<Char> {
  List.filled_by(limit, code => u32(code)).filter_map(code => Char.of(code))
}

// No script beyond U+1FFFF has capitals.
test "every letter is the same source in capitals, in lower case and with its accents apart" {
  for c in chars_below(0x20000) {
    letter = "{c}"
    for other in [unicode.upper(letter), unicode.lower(letter), unicode.nfd(letter)] {
      if other != letter {
        expect (c, source_key("a{other}")) == (c, source_key("a{letter}"))
      }
    }
  }
}

// Each row has ways to type one letter, and no two rows have the same letter.
const letters: List<List<Text>> = [
  ["i", "I", "ı", "İ", "I\u{307}", "i\u{307}", "I\u{200b}\u{307}"],
  ["í", "Í", "i\u{301}", "ı\u{301}", "İ\u{301}"],
  ["ị", "Ị", "ı\u{323}", "İ\u{323}", "I\u{323}\u{307}"],
  ["í\u{307}", "I\u{301}\u{307}"],
  ["z", "Z"],
  ["ż", "Ż", "Z\u{307}"],
  ["ş", "Ş", "S\u{327}"],
  ["ß", "SS", "ẞ"],
  ["σ", "ς", "Σ"],
  ["'"],
  ["’"],
]

fn spelling(rows: [u8], ways: [u8]) -> Text {
  var text = ""
  for at, row in rows {
    choices = letters[Int(row) % letters.size]
    text.add(choices[Int(ways.get(at) else 0) % choices.size])
  }

  text
}

test "a source is the same however its letters are typed" (rows: List<u8>, ways: List<u8>) {
  expect source_key(spelling(rows, ways)) == source_key(spelling(rows, []))
}

test "two sources that differ in one letter are the same exactly if it's the same letter" {
  typed = List.filled_by(letters.size, row => letters[row].map(way => (row, way))).join([])
  for before in ["", "i", "z"] {
    for (row, one) in typed {
      for (other_row, other) in typed {
        is_same = source_key("{before}{one}i") == source_key("{before}{other}i")
        expect (one, other, is_same) == (one, other, row == other_row)
      }
    }
  }
}

test "a Turkish name is one referee in capitals too, but an accent makes another" with scenarios {
  with_tool(() => {
    expected = """
      ann on 2026-06-01

      driver at shelter: may work under supervision
        missing to work independently: 1 reference
        reference S1 from shelter (Ayşe Yılmaz), 2026-02-01: counts
        reference S2 from shelter (AYŞE YILMAZ), 2026-02-01: counts
        reference S3 from shelter (İpek), 2026-02-01: counts
        reference S4 from shelter (ipek), 2026-02-01: counts
        reference S5 from shelter (I\u{307}PEK), 2026-02-01: counts
        reference S6 from shelter (Lía), 2026-02-01: counts
        reference S7 from shelter (Lia), 2026-02-01: counts

      """
    expect run_on("turkish_referees", "status records ann") == CommandResult { stdout: expected }
  })
}

// Ann's steps, with a reference from each of these, for a role that needs only two references.
fn steps_with_references(one: Name, other: Name) -> List<Step> {
  need = Need { kind: :reference, needed_for: :independent, count: 2 }
  role = Role { ..driver("shelter"), checks: [need], observations: 0, supervised_sessions: 0 }
  entries = [:role(role), reference("S1", "shelter", one), reference("S2", "shelter", other)]
  for_volunteer(Review.of(register_of(entries)), "ann", day(50))[0].missing
}

test "a referee whose name was pasted with other spacing still counts once" {
  pasted = each("Dr  Rao", "Dr\u{a0}Rao", "Dr Rao\u{200b}", "Dr Rao\u{2800}", "Dr\u{2800}Rao")
  expect steps_with_references("Dr Rao", pasted)
    == [Step { needed_for: :independent, task: :get_checks(:reference, 1) }]
}

// The characters up to U+FFFF that show as a space or as nothing, and that a name may have in it.
fn blank_chars() -> List<Char> {
  List
    .filled_by(0x10000, code => u32(code))
    .filter_map(code => Char.of(code))
    .filter(c => c.is_space() or unicode.is_default_ignorable(c) or c == '\u{2800}')
    .filter(c => Name.of("a{c}b") is not none)
}

const blanks: List<Char> = blank_chars()

test "referees are told apart by their letters, and never by what can't be seen" (
  picks: List<u16>,
  is_same: Bool,
) {
  padding = picks.map(pick => "{blanks[Int(pick) % blanks.size]}").join("")
  other: Name = "DR{padding} {padding}{if is_same { "Rao" } else { "Roa" }}"
  expect steps_with_references("Dr Rao", other).is_empty() == not is_same
}

// A source can't be blank, or the check's own volunteer.

test "a check is taken exactly if something in its source can be seen" (
  picks: List<u16>,
  kind: CheckKind,
  outcome: Outcome,
) {
  var filled = register_of([])
  padding = picks.map(pick => "{blanks[Int(pick) % blanks.size]}").join("")
  seen = each("", "x", "?", "\u{2801}")
  source: Name = "{each("\u{200b}", "\u{3164}", "\u{2800}")}{padding}{seen}\u{e0020}"
  filled.add(:check_result(Check {
    ..background("P1", "pantry", 0),
    kind,
    outcome,
    source,
  })) catch :blank_source {}

  expect filled.volunteer("ann").checks.is_empty() == seen.is_empty()
}

test "a check whose source is blank is a bad record, whatever its kind or outcome" with scenarios {
  with_tool(() => {
    reason = "the source has only spaces and invisible characters"
    expect run_on("blank_referee", "status records ann") == refusal(1, "line 5: {reason}")
    expect run_on("blank_agency", "status records ann") == refusal(1, "line 4: {reason}")
  })
}

test "a check is refused exactly if its source is a spelling of its own volunteer's name" (
  kind: CheckKind,
  outcome: Outcome,
) {
  volunteer: Name = each("ann lee", "Ann\u{a0}LEE")
  (source, is_own) = each(
    ("ann lee", true),
    ("ANN  Lee", true),
    ("An\u{200b}n Lee", true),
    ("Ann Lee Jr", false),
    ("Ann", false),
    ("Bob", false),
  )

  var filled = register_of([:volunteer(Member { name: volunteer })])
  checked = Check { ..background("P1", "pantry", 0, volunteer), kind, outcome, source }
  filled.add(:check_result(checked)) catch :own_source(_) {}
  expect filled.volunteer(volunteer).checks.is_empty() == is_own
}

test "a volunteer can't be their own referee" with scenarios {
  with_tool(() => {
    expect run_on("own_referee", "status records ann")
      == refusal(1, "line 4: 'ann' can't be the source of their own check")
  })
}

test "Ayşe can't be her own referee by writing in capitals" with scenarios {
  with_tool(() => {
    expect run_on("own_referee_in_capitals", `status records "Ayşe Yılmaz"`)
      == refusal(1, "line 4: 'Ayşe Yılmaz' can't be the source of their own check")
  })
}

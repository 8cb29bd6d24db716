#!/bin/sh
# Adds the library to a new program, as its users do. It runs in an empty folder.
set -eu

project=$(dirname "$0")/..
stet new . tool empty
stet add "$project" org/travelchecks

# The README's example, and then each of the library's calls, with nothing but its public names.
sed -n '/^```stet$/,/^```$/p' "$project/README.md" | grep -v '^```' > src/example.stet
cp "$project/demo/records.jsonl" src/demo.jsonl
cat > src/example.tests <<'END'
import org/travelchecks {
  BadLine, Days, Member, Problem, Register, Revocation, Shortcut, for_volunteer, outlook, roster,
}

const demo: [u8] = embed "demo.jsonl"

fn march(day: Int) -> Date { Date { year: 2026, month: 3, day } }

test "the example says who may drive alone" {
  expect may_drive_alone(demo.utf8_lossy(), "ann", march(24))
  expect not may_drive_alone(demo.utf8_lossy(), "ann", march(23))
}

test "a caller can add records, ask questions and tell the failures apart" {
  expect read_register("[]") fails BadLine { number: 1, .. }
  var empty = Register.new()
  empty.add(:volunteer(Member { name: "ann" }))
  expect for_charity(Review.of(empty), "zoo", "ann", march(1)) fails Problem.unknown_charity("zoo")

  var filled = read_register(demo.utf8_lossy())
  filled.add(:revocation(Revocation { id: "P2", on: march(24) }))
  expect filled.trail("S1").original.issuer == "pantry"
  pantry = for_volunteer(Review.of(filled), "ann", march(24))[0]
  expect pantry.checks.map(found => found.verdict) == [:revoked]
  expect pantry.missing.map(step => step.task) == [:get_checks(:background, 1)]
}

test "a caller can look ahead, for a charity and for a volunteer" {
  reviewed = Review.of(read_register(demo.utf8_lossy()))
  expect Days.of(367) is none
  drivers = roster(reviewed, "pantry", march(10), 30).roles[0]
  expect drivers.entries.map(entry => entry.volunteer) == ["bob", "ann"]
  expect drivers.no_supervisor.map(run => (run.first, run.last)) == [(march(15), march(19))]
  changes = outlook(reviewed, "bob", march(10), 30).entries[0].changes
  expect changes.map(it => (it.on, it.stage)) == [(march(15), none), (march(20), :independent)]
}

test "a caller can tell which consent would make a step smaller" {
  shelter = for_volunteer(Review.of(read_register(demo.utf8_lossy())), "ann", march(24))[1]
  expect shelter.shortcuts == [
    Shortcut { step: shelter.missing[0], partner: "pantry", kind: :background, supplies: 1 },
    Shortcut { step: shelter.missing[1], partner: "pantry", kind: :reference, supplies: 1 },
  ]
}
END
stet test src/example.tests

# The calls that judge one record trust that it's the applicant's own, so a user can't reach them.
for misuse in 'register.application' 'register.volunteer' 'judge_session' 'sound_sessions'; do
  printf 'import org/travelchecks { Review }\npub fn f(it: Review) { _ = it.%s() }\n' "$misuse" \
    > src/misuse.stet
  stet check src/misuse.stet 2>&1 | grep -q 'error: not-public' \
    || { echo "a user can call $misuse"; exit 1; }
done

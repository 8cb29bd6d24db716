// These tests run the real main on a simulated machine.
import server/scenarios { CommandResult, run_command, write_file }

const demo: [u8] = embed "../demo/records.jsonl"
const samples = embed "../test/records/"

fn with_tool(scene: fn()) {
  scenarios.run(main, autostart: false, files: [("demo", demo.utf8_lossy())], scene)
}

// Runs a command on 1 June 2026, with a sample from test/records in the file "records".
fn run_on(sample: Str, command: Str) -> CommandResult {
  found = samples.first_where(it => it.0 == "{sample}.jsonl") else panic("there's no such sample")
  write_file("records", found.1.utf8_lossy())
  run_command("{command} --today 2026-06-01")
}

fn refusal(exit_code: u8, message: Str) -> CommandResult {
  CommandResult { exit_code, stderr: "travelchecks: {message}\n" }
}

test "trace follows a copy back to its issuer" with scenarios {
  with_tool(() => {
    expect run_command("trace demo S1") == CommandResult {
      stdout: "S1: a copy of P2, borrowed by shelter on 2026-04-02\n"
        + "P2: ann's background check, issued by pantry on 2026-02-10\n",
    }
  })
}

test "status gives each role's stage, missing steps and reasons" with scenarios {
  with_tool(() => {
    expect run_command("status demo ann --today 2026-06-01").stdout == """
      ann on 2026-06-01

      driver at pantry: may work independently
        background check P2 from pantry (Records Office), 2026-02-10: counts
        observation 1 as driver at pantry, 2026-03-02: counts
        supervised session 2 as driver at pantry, 2026-03-09: counts
        supervised session 3 as driver at pantry, 2026-03-16: the supervisor wasn't cleared that day
        supervised session 4 as driver at pantry, 2026-03-23: counts

      driver at shelter: may work under supervision
        missing to work independently: 2 references
          consent to share pantry's references would supply 1
        missing to work independently: 1 supervised session
        background check P2 from pantry (Records Office), 2026-02-10: counts
        reference P3 from pantry (Dr Rao), 2026-02-12: needs the volunteer's consent
        observation 1 as driver at pantry, 2026-03-02: counts
        supervised session 2 as driver at pantry, 2026-03-09: counts
        supervised session 3 as driver at pantry, 2026-03-16: the supervisor wasn't cleared that day
        supervised session 4 as driver at pantry, 2026-03-23: counts

      greeter at clinic: may not take part
        missing to observe: 1 background check
        missing to work under supervision: 1 observation
        missing to work independently: 1 supervised session
        background check P2 from pantry (Records Office), 2026-02-10: not accepted from there
        supervised session 3 as driver at pantry, 2026-03-16: the supervisor wasn't cleared that day
        not accepted from other roles: 3 sessions

      """
  })
}

test "share leaves out what the charity may not see" with scenarios {
  with_tool(() => {
    expect run_command("share demo ann clinic --today 2026-06-01").stdout == """
      ann on 2026-06-01

      greeter at clinic: may not take part
        missing to observe: 1 background check
        missing to work under supervision: 1 observation
        missing to work independently: 1 supervised session

      """
    expect run_command("share demo ann shelter --today 2027-02-10").stdout == """
      ann on 2027-02-10

      driver at shelter: may not take part
        missing to observe: 1 background check
        missing to work independently: 2 references
        missing to work independently: 1 supervised session
        background check P2 from pantry (Records Office), 2026-02-10: lapsed with age
        observation 1 as driver at pantry, 2026-03-02: counts
        supervised session 2 as driver at pantry, 2026-03-09: counts
        supervised session 4 as driver at pantry, 2026-03-23: counts

      """
  })
}

test "a check that's needed at two stages is judged for each" with scenarios {
  with_tool(() => {
    yearly = `36},{"kind":"background","needed_for":"independent","valid_months":12}`
    write_file("strict", demo.utf8_lossy().replace("36}", yearly))
    text = run_command("share strict ann pantry --today 2027-02-10").stdout
    expect text.contains("driver at pantry: may work under supervision\n")
    expect text.contains("2026-02-10, to observe: counts\n")
    expect text.contains("2026-02-10, to work independently: lapsed with age\n")
  })
}

test "two age limits at one stage give one step, and verdicts that can be told apart"
    with scenarios {
  with_tool(() => {
    one_recent = `"count":2},{"kind":"reference","needed_for":"independent","valid_months":3}`
    write_file(
      "recent",
      demo.utf8_lossy().replace(`"count":2}`, one_recent)
        + `{"type":"consent","volunteer":"ann","issuer":"pantry","recipient":"shelter",`
        + `"subject":"reference","on":"2026-04-01"}`,
    )
    text = run_command("share recent ann shelter --today 2026-06-01").stdout
    expect text.count("missing to work independently: 1 reference\n") == 1
    expect text.contains("2026-02-12, to work independently (of any age): counts\n")
    expect text.contains("2026-02-12, to work independently (within 3 months): lapsed with age\n")
  })
}

test "each mistake has its exit code" with scenarios {
  with_tool(() => {
    write_file("bad", `{"type":"charity","name":"a"}` + "\n\n" + `{"type":"charity","name":"a"}`)
    expect run_command("trace bad P1") == refusal(1, "line 3: 'a' is already on record")
    expect run_command("trace demo X") == refusal(1, "there's no check 'X'")
    expect run_command("status demo dee") == refusal(1, "there's no volunteer 'dee'")
    expect run_command("outlook demo dee") == refusal(1, "there's no volunteer 'dee'")
    expect run_command("share demo ann zoo") == refusal(1, "there's no charity 'zoo'")
    expect run_command("status demo ann --today 2026-02-30").exit_code == 2
    expect run_command("trace x P1") == refusal(2, `"x": no such file or folder`)
    expect run_command("trace demo").exit_code == 2
  })
}

// Returns Ann's status on 1 June 2026, once a line has been added to the demo's records.
fn status_with(line: Str) -> Text {
  write_file("more", demo.utf8_lossy() + line)
  run_command("status more ann --today 2026-06-01").stdout
}

test "a withdrawal or an ending is read, and its effect is put into words" with scenarios {
  with_tool(() => {
    withdrawn = status_with(
      `{"type":"consent_withdrawn","volunteer":"ann","issuer":"pantry","recipient":"shelter",`
        + `"subject":"background","on":"2026-06-01"}`
    )
    expect withdrawn.contains("driver at shelter: may not take part\n")
    expect withdrawn.contains("2026-02-10: needs the volunteer's consent\n")

    unaccepted = status_with(
      `{"type":"acceptance_ended","charity":"shelter","issuer":"pantry","kind":"reference",`
        + `"on":"2026-06-01"}`
    )
    expect unaccepted.contains("2026-02-12: not accepted from there\n")

    unappointed = status_with(
      `{"type":"appointment_ended","volunteer":"bob","charity":"pantry","role":"driver",`
        + `"on":"2026-03-02"}`
    )
    expect unappointed.contains("driver at pantry: may observe\n")
    expect unappointed.contains("2026-03-02: the supervisor wasn't cleared that day\n")
  })
}

test "each reason for not counting has its own words" with scenarios {
  with_tool(() => {
    revoked = status_with(`{"type":"revocation","id":"P2","on":"2026-03-23"}`)
    expect revoked.contains("2026-02-10: revoked\n")
    expect revoked.contains("2026-03-23: the volunteer wasn't cleared for it that day\n")

    failed = status_with(
      `{"type":"check","id":"P4","volunteer":"ann","issuer":"pantry","kind":"background",`
        + `"source":"Records Office","outcome":"failed","on":"2026-05-01"}`
    )
    expect failed.contains("2026-02-10: overruled by a failed check\n")
    expect failed.contains("2026-05-01: failed\n")

    away = status_with(`{"type":"away","volunteer":"ann","on":"2026-03-01"}`)
    expect away.contains("  missing to observe: a return from time away\n")
    expect away.contains("2026-02-10: lapsed after time away\n")

    expect run_command("status demo ann --today 2026-03-02").stdout
      .contains("2026-03-02: too recent to count today\n")
    expect run_command("status demo ann --today 2025-12-31").stdout
      == "ann on 2025-12-31\n\nThere are no roles yet.\n"
  })
}

test "trace prints a chain of copies from the newest back to the issuer" with scenarios {
  with_tool(() => {
    consent = `{"type":"consent","volunteer":"ann","issuer":"pantry","recipient":"clinic",`
      + `"subject":"background","on":"2026-05-01"}`
    borrowing = `{"type":"borrowing","id":"C1","copy_of":"S1","charity":"clinic","on":"2026-05-02"}`
    write_file("chain", "{demo.utf8_lossy()}{consent}\n{borrowing}")
    expect run_command("trace chain C1").stdout == """
      C1: a copy of S1, borrowed by clinic on 2026-05-02
      S1: a copy of P2, borrowed by shelter on 2026-04-02
      P2: ann's background check, issued by pantry on 2026-02-10

      """
    write_file("unshared", "{demo.utf8_lossy()}{borrowing}")
    expect run_command("trace unshared C1") == refusal(
      1,
      "line 30: the volunteer doesn't consent on that day to share this from 'pantry' with 'clinic'",
    )
  })
}

test "a shift that's entered under three ids counts once" with scenarios {
  with_tool(() => {
    expected = """
      ann on 2026-06-01

      driver at pantry: may work under supervision
        missing to work independently: 2 supervised sessions
        observation O1 as driver at pantry, 2026-03-02: counts
        supervised session S9 as driver at pantry, 2026-03-09: counts
        supervised session S2 as driver at pantry, 2026-03-09: counts as one with S9
        supervised session S5 as driver at pantry, 2026-03-09: counts as one with S9

      """
    expect run_on("one_shift", "status records ann") == CommandResult { stdout: expected }
  })
}

test "a day's sessions count once for each kind and charity, whoever supervised" with scenarios {
  with_tool(() => {
    expected = """
      ann on 2026-06-01

      driver at shelter: may work under supervision
        missing to work independently: 1 supervised session
        supervised session S1 as driver at shelter, 2026-03-09: the supervisor wasn't cleared that day
        observation O1 as driver at shelter, 2026-03-09: counts
        supervised session S2 as driver at shelter, 2026-03-09: counts
        supervised session P1 as driver at pantry, 2026-03-09: counts
        supervised session P2 as driver at pantry, 2026-03-09: counts as one with P1

      """
    expect run_on("shifts_at_two_charities", "share records ann shelter")
      == CommandResult { stdout: expected }
  })
}

test "a shift that's entered twice doesn't clear someone to supervise" with scenarios {
  with_tool(() => {
    expected = """
      cy on 2026-06-01

      driver at pantry: may work under supervision
        missing to work independently: 1 supervised session
        supervised session C1 as driver at pantry, 2026-03-09: the supervisor wasn't cleared that day
        supervised session C2 as driver at pantry, 2026-03-23: counts

      """
    expect run_on("supervisor_with_one_shift", "status records cy")
      == CommandResult { stdout: expected }
  })
}

test "a volunteer can't be their own referee" with scenarios {
  with_tool(() => {
    expect run_on("own_referee", "status records ann")
      == refusal(1, "line 4: 'ann' can't be the source of their own check")
  })
}

test "every command refuses a role in sessions_from that its charity never has" with scenarios {
  with_tool(() => {
    command = each("status records ann", "share records ann shelter", "trace records P1")
    expect run_on("misspelled_role", command)
      == refusal(1, "line 4: sessions_from: 'pantry' has no role 'drivr'")
  })
}

test "a role in sessions_from may come on a later line, and begin on a later day" with scenarios {
  with_tool(() => {
    expected = """
      ann on 2026-06-01

      driver at shelter: may work independently
        reference R1 from shelter (Bob), 2026-01-05: counts

      """
    expect run_on("role_defined_later", "status records ann") == CommandResult { stdout: expected }
  })
}

test "trace marks just the copy that a late withdrawal left without consent" with scenarios {
  with_tool(() => {
    expected = """
      P2: a copy of C1, borrowed by pantry on 2026-04-01
      C1: a copy of S1, borrowed by clinic on 2026-03-05
      S1: a copy of P1, borrowed by shelter on 2026-03-01, without consent that day
      P1: ann's background check, issued by pantry on 2026-01-05

      """
    expect run_on("copy_without_consent", "trace records P2") == CommandResult { stdout: expected }
  })
}

test "a roster lists each role's people by stage and name, and the days with no supervisor"
    with scenarios {
  with_tool(() => {
    expected = """
      shelter on 2026-06-01, looking ahead to 2026-08-30

      driver at shelter
        zoe: may work independently
          from 2026-07-15: may not take part
            missing to observe: 1 background check
            background check S1 from shelter (agency), 2025-07-15: lapsed with age
        bob: may work under supervision
          missing to work independently: 1 supervised session
        ann: may observe
          missing to work under supervision: 1 observation
          missing to work independently: 1 supervised session
        cy: may observe
          missing to work under supervision: 1 observation
          missing to work independently: 1 supervised session
        dan: may not take part
          missing to observe: 1 background check
          missing to work independently: 1 supervised session
        no supervisor from 2026-07-15 to 2026-08-30

      cook at shelter
        no supervisor from 2026-06-01 to 2026-08-30

      """
    expect run_on("shelter_roster", "roster records shelter") == CommandResult { stdout: expected }
  })
}

test "a roster follows a short holiday, and a long one that makes everything lapse" with scenarios {
  with_tool(() => {
    expected = """
      pantry on 2026-06-01, looking ahead to 2026-07-31

      driver at pantry
        bob: may work independently
          from 2026-06-10: may not take part
            missing to observe: a return from time away
          from 2026-06-24: may work independently
          from 2026-07-01: may not take part
            missing to observe: a return from time away
          from 2026-07-15: may not take part
            missing to observe: a return from time away
            missing to observe: 1 background check
            missing to work under supervision: 1 observation
            missing to work independently: 2 supervised sessions
            the appointment no longer holds
            background check P1 from pantry (agency), 2026-01-05: lapsed after time away
          from 2026-07-21: may not take part
            missing to observe: 1 background check
            missing to work under supervision: 1 observation
            missing to work independently: 2 supervised sessions
        no supervisor from 2026-06-10 to 2026-06-23
        no supervisor from 2026-07-01 to 2026-07-31

      """
    expect run_on("two_holidays", "roster records pantry --days 60")
      == CommandResult { stdout: expected }
  })
}

test "a roster follows a gap in consent, and ignores a failure that will be shared later"
    with scenarios {
  with_tool(() => {
    expected = """
      shelter on 2026-06-01, looking ahead to 2026-08-30

      driver at shelter
        ann: may work independently
          from 2026-07-01: may not take part
            missing to observe: 1 background check
              consent to share pantry's background checks would supply 1
            background check P1 from pantry (agency), 2026-01-05: needs the volunteer's consent
          from 2026-07-10: may work independently
        no supervisor from 2026-07-01 to 2026-07-09

      """
    expect run_on("consent_gap", "roster records shelter") == CommandResult { stdout: expected }
  })
}

test "--days has to be from 0 to 366, and is refused by the commands that don't look ahead"
    with scenarios {
  with_tool(() => {
    command = each(
      "roster records shelter --days 367",
      "outlook records ann --days 367",
      "roster records shelter --days -1",
      "roster records shelter --days 1.5",
      "roster records shelter --days soon",
      "status records ann --days 90",
      "share records ann shelter --days 0",
      "trace records P1 --days 1",
    )
    refused = run_on("consent_ran_out", command)
    expect (refused.exit_code, refused.stdout) == (2, "")
    expect refused.stderr.lines()[0].contains("--days")
  })
}

test "a roster needs a known charity, and may have no roles or reach the calendar's end"
    with scenarios {
  with_tool(() => {
    expect run_command("roster demo zoo") == refusal(1, "there's no charity 'zoo'")
    expect run_command("roster demo clinic --today 2025-12-31 --days 366").stdout
      == "clinic on 2025-12-31, looking ahead to 2027-01-01\n\nThere are no roles yet.\n"
    expect run_command("roster demo clinic --today 9999-12-30").stdout == """
      clinic on 9999-12-30, looking ahead to 9999-12-31

      greeter at clinic
        no supervisor from 9999-12-30 to 9999-12-31

      """
  })
}

test "an outlook warns of a check that lapses at one charity and not at another" with scenarios {
  with_tool(() => {
    expected = """
      ann on 2026-06-01, looking ahead to 2026-08-30

      driver at pantry: may work independently

      driver at shelter: may work independently
        from 2026-08-30: may not take part
          missing to observe: 1 background check
          background check P1 from pantry (agency), 2025-08-30: lapsed with age

      """
    expect run_on("check_runs_out", "outlook records ann") == CommandResult { stdout: expected }
  })
}

test "an outlook uses a consent that begins later" with scenarios {
  with_tool(() => {
    expected = """
      ann on 2026-06-01, looking ahead to 2026-08-30

      driver at shelter: may work independently
        from 2026-07-01: may not take part
          missing to observe: 1 background check
            consent to share pantry's background checks would supply 1
          background check P1 from pantry (agency), 2026-01-05: needs the volunteer's consent
        from 2026-07-10: may work independently
        from 2026-08-01: may not take part
          missing to observe: 1 background check
          background check P1 from pantry (agency), 2026-01-05: overruled by a failed check

      """
    expect run_on("consent_gap", "outlook records ann") == CommandResult { stdout: expected }
  })
}

test "an outlook follows today's session and a new version, but no later check or session"
    with scenarios {
  with_tool(() => {
    expected = """
      ann on 2026-06-01, looking ahead to 2026-08-30

      driver at pantry: may work under supervision
        missing to work independently: 1 supervised session
        from 2026-06-02: may work independently
        from 2026-07-10: may observe
          missing to work under supervision: 1 observation
          observation 1 as driver at pantry, 2026-01-10: lapsed with age
        from 2026-08-01: may observe
          missing to work under supervision: 1 observation
          missing to work independently: 1 reference
          the role changes

      """
    expect run_on("role_changes", "outlook records ann") == CommandResult { stdout: expected }
  })
}

test "someone whose consent has run out is on no roster" with scenarios {
  with_tool(() => {
    expected = """
      ann on 2026-06-01, looking ahead to 2026-06-01

      Not on any roster.

      """
    expect run_on("consent_ran_out", "outlook records ann --days 0")
      == CommandResult { stdout: expected }
  })
}

test "the demo warns Ann of the day that she may no longer drive for the shelter" with scenarios {
  with_tool(() => {
    expect run_command("outlook demo ann --today 2027-01-09").stdout == """
      ann on 2027-01-09, looking ahead to 2027-04-09

      driver at pantry: may work independently

      driver at shelter: may work under supervision
        missing to work independently: 2 references
          consent to share pantry's references would supply 1
        missing to work independently: 1 supervised session
        from 2027-02-10: may not take part
          missing to observe: 1 background check
          missing to work independently: 2 references
            consent to share pantry's references would supply 1
          missing to work independently: 1 supervised session
          background check P2 from pantry (Records Office), 2026-02-10: lapsed with age

      """
  })
}

test "a cause says which need a check no longer meets, as status does" with scenarios {
  with_tool(() => {
    yearly = `36},{"kind":"background","needed_for":"independent","valid_months":12}`
    write_file("strict", demo.utf8_lossy().replace("36}", yearly))
    expect run_command("outlook strict ann --today 2027-02-09 --days 1").stdout
      .contains("2026-02-10, to work independently: lapsed with age\n")
  })
}

test "status says which consent would make each step for checks smaller" with scenarios {
  with_tool(() => {
    expected = """
      ann on 2026-06-01

      driver at shelter: may not take part
        missing to observe: 1 background check
          consent to share pantry's background checks would supply 1
        missing to work under supervision: 1 observation
        missing to work independently: 2 references
          consent to share pantry's references would supply 1
        background check P1 from pantry (agency), 2026-02-10: needs the volunteer's consent
        reference P2 from pantry (Dr Rao), 2026-02-12: needs the volunteer's consent

      """
    expect run_on("unshared_checks", "status records ann") == CommandResult { stdout: expected }
  })
}

test "share doesn't say that a consent would help, which would give the checks away"
    with scenarios {
  with_tool(() => {
    expected = """
      ann on 2026-06-01

      driver at shelter: may not take part
        missing to observe: 1 background check
        missing to work under supervision: 1 observation
        missing to work independently: 2 references

      """
    expect run_on("unshared_checks", "share records ann shelter")
      == CommandResult { stdout: expected }
  })
}

test "partners come by name, each judged alone and capped by the step" with scenarios {
  with_tool(() => {
    expected = """
      ann on 2026-06-01

      driver at shelter: may not take part
        missing to observe: 2 references
          consent to share pantry's references would supply 1
          consent to share zoo's references would supply 2
        reference S1 from shelter (Dr Rao), 2026-01-05: counts
        reference Z1 from zoo (Mo), 2026-01-06: needs the volunteer's consent
        reference Z2 from zoo (Li), 2026-01-07: needs the volunteer's consent
        reference Z3 from zoo (Jo), 2026-01-08: needs the volunteer's consent
        reference P1 from pantry (Mo), 2026-01-09: needs the volunteer's consent
        reference C1 from clinic (dr rao), 2026-01-10: needs the volunteer's consent

      """
    expect run_on("three_partners", "status records ann") == CommandResult { stdout: expected }
  })
}

test "a lapsed or unaccepted check supplies nothing, and nor does a partner with a failure"
    with scenarios {
  with_tool(() => {
    expected = """
      ann on 2026-06-01

      driver at shelter: may not take part
        missing to observe: 1 background check
        missing to work independently: 1 reference
        background check P1 from pantry (agency), 2025-06-01: lapsed with age
        background check C1 from clinic (agency), 2026-03-01: not accepted from there
        reference S1 from shelter (Dr Rao), 2026-01-05: counts
        reference Z1 from zoo (Mo), 2026-02-01: failed
        reference Z2 from zoo (Li), 2026-03-01: needs the volunteer's consent

      """
    expect run_on("consent_wont_help", "status records ann") == CommandResult { stdout: expected }
  })
}

test "a step that stands for two needs takes the smaller number" with scenarios {
  with_tool(() => {
    expected = """
      ann on 2026-06-01

      driver at shelter: may not take part
        missing to observe: 2 references
          consent to share pantry's references would supply 1
        reference P1 from pantry (Dr Rao), 2025-03-01, to observe (of any age): needs the volunteer's consent
        reference P2 from pantry (Mo), 2026-03-01, to observe (of any age): needs the volunteer's consent
        reference C1 from clinic (Li), 2025-03-01, to observe (of any age): needs the volunteer's consent
        reference P1 from pantry (Dr Rao), 2025-03-01, to observe (within 6 months): lapsed with age
        reference P2 from pantry (Mo), 2026-03-01, to observe (within 6 months): needs the volunteer's consent
        reference C1 from clinic (Li), 2025-03-01, to observe (within 6 months): lapsed with age

      """
    expect run_on("one_step_two_needs", "status records ann") == CommandResult { stdout: expected }
  })
}

test "an outlook gives each date's shortcuts, and no change for them alone" with scenarios {
  with_tool(() => {
    expected = """
      ann on 2026-06-01, looking ahead to 2026-08-30

      driver at shelter: may work under supervision
        missing to work independently: 1 reference
          consent to share pantry's references would supply 1
        from 2026-07-15: may not take part
          missing to observe: 1 background check
            consent to share pantry's background checks would supply 1
          missing to work independently: 1 reference
          background check S1 from shelter (agency), 2025-07-15: lapsed with age

      """
    expect run_on("shortcut_lapses", "outlook records ann") == CommandResult { stdout: expected }
  })
}

test "a roster says what renewing a consent would supply" with scenarios {
  with_tool(() => {
    expected = """
      shelter on 2026-06-01, looking ahead to 2026-08-30

      driver at shelter
        ann: may work under supervision
          missing to work independently: 1 reference
          from 2026-07-01: may work under supervision
            missing to work independently: 3 references
              consent to share pantry's references would supply 2
            reference P1 from pantry (Dr Rao), 2026-01-05: needs the volunteer's consent
            reference P2 from pantry (Mo), 2026-01-06: needs the volunteer's consent
        no supervisor from 2026-06-01 to 2026-08-30

      """
    expect run_on("sharing_runs_out", "roster records shelter")
      == CommandResult { stdout: expected }
  })
}

test "a roster has no shortcut for a check that the charity may not see today" with scenarios {
  with_tool(() => {
    expected = """
      shelter on 2026-06-01, looking ahead to 2026-08-30

      driver at shelter
        ann: may work under supervision
          missing to work independently: 1 reference
          from 2026-07-15: may not take part
            missing to observe: 1 background check
            missing to work independently: 1 reference
            background check S1 from shelter (agency), 2025-07-15: lapsed with age
        no supervisor from 2026-06-01 to 2026-08-30

      """
    expect run_on("shortcut_lapses", "roster records shelter") == CommandResult { stdout: expected }
  })
}

test "no shortcut leads Ann to share a failure that would bar her as a cook" with scenarios {
  with_tool(() => {
    expected = """
      ann on 2026-06-01

      driver at shelter: may work under supervision
        missing to work independently: 1 reference
        reference S1 from shelter (Dr Rao), 2025-02-01: lapsed with age
        reference S2 from shelter (Mo), 2025-02-01: lapsed with age
        reference P1 from pantry (Li), 2025-09-01: failed
        reference P2 from pantry (Kay), 2026-03-01: needs the volunteer's consent

      cook at shelter: may work independently
        reference S1 from shelter (Dr Rao), 2025-02-01: counts
        reference S2 from shelter (Mo), 2025-02-01: counts
        reference P1 from pantry (Li), 2025-09-01: failed
        reference P2 from pantry (Kay), 2026-03-01: needs the volunteer's consent

      """
    expect run_on("unshared_failure", "status records ann") == CommandResult { stdout: expected }
  })
}

test "a failure rules out its partner's shortcut for that kind, until it's revoked" with scenarios {
  with_tool(() => {
    expected = """
      ann on 2026-06-01, looking ahead to 2026-08-30

      driver at shelter: may work under supervision
        missing to work independently: 2 references
          consent to share clinic's references would supply 1
        from 2026-07-01: may work under supervision
          missing to work independently: 3 references
            consent to share clinic's references would supply 1
            consent to share pantry's references would supply 1
          reference S1 from shelter (Dr Rao), 2026-02-01: lapsed with age

      """
    expect run_on("three_failures", "outlook records ann") == CommandResult { stdout: expected }
  })
}

test "a Turkish name is one referee in capitals too, but an accent makes another" with scenarios {
  with_tool(() => {
    expected = """
      ann on 2026-06-01

      driver at shelter: may work under supervision
        missing to work independently: 1 reference
        reference S1 from shelter (Ayşe Yılmaz), 2026-02-01: counts
        reference S2 from shelter (AYŞE YILMAZ), 2026-02-01: counts
        reference S3 from shelter (İpek), 2026-02-01: counts
        reference S4 from shelter (ipek), 2026-02-01: counts
        reference S5 from shelter (I\u{307}PEK), 2026-02-01: counts
        reference S6 from shelter (Lía), 2026-02-01: counts
        reference S7 from shelter (Lia), 2026-02-01: counts

      """
    expect run_on("turkish_referees", "status records ann") == CommandResult { stdout: expected }
  })
}

test "Ayşe can't be her own referee by writing in capitals" with scenarios {
  with_tool(() => {
    expect run_on("own_referee_in_capitals", `status records "Ayşe Yılmaz"`)
      == refusal(1, "line 4: 'Ayşe Yılmaz' can't be the source of their own check")
  })
}

test "a check whose source is blank is a bad record, whatever its kind or outcome" with scenarios {
  with_tool(() => {
    reason = "the source has only spaces and invisible characters"
    expect run_on("blank_referee", "status records ann") == refusal(1, "line 5: {reason}")
    expect run_on("blank_agency", "status records ann") == refusal(1, "line 4: {reason}")
  })
}

test "a pasted source is read without its direction marks" with scenarios {
  with_tool(() => {
    expected = """
      ann on 2026-06-01

      driver at shelter: may work under supervision
        missing to work independently: 1 reference
        reference S1 from shelter (Dr Rao), 2026-02-01: counts
        reference S2 from shelter (Dr Rao), 2026-02-01: counts
        reference S3 from shelter (Dr Rao), 2026-02-01: counts
        reference S4 from shelter (Dr\u{2800}Rao\u{2800}), 2026-02-01: counts

      """
    expect run_on("pasted_referees", "status records ann") == CommandResult { stdout: expected }
  })
}

test "any other name with a direction mark is refused, and the error says so" with scenarios {
  with_tool(() => {
    expect run_on("pasted_volunteer", "status records ann")
      == refusal(1, "line 3: name: has an invisible direction mark")
    typed = run_command("status demo ann\u{200e}")
    expect typed.exit_code == 2 and typed.stderr.contains("direction mark")
  })
}

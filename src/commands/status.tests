// What `status` prints: stages and reasons, then sessions, then shortcuts.
import server/scenarios { CommandResult, run_command, write_file }
import ../fixtures { demo }
import ../main { run_on, with_tool }

test "status gives each role's stage, missing steps and reasons" with scenarios {
  with_tool(() => {
    expect run_command("status demo ann --today 2026-06-01").stdout == """
      ann on 2026-06-01

      driver at pantry: may work independently
        background check P2 from pantry (Records Office), 2026-02-10: counts
        observation 1 as driver at pantry, 2026-03-02: counts
        supervised session 2 as driver at pantry, 2026-03-09: counts
        supervised session 3 as driver at pantry, 2026-03-16: the supervisor wasn't cleared that day
        supervised session 4 as driver at pantry, 2026-03-23: counts

      driver at shelter: may work under supervision
        missing to work independently: 2 references
          consent to share pantry's references would supply 1
        missing to work independently: 1 supervised session
        background check P2 from pantry (Records Office), 2026-02-10: counts
        reference P3 from pantry (Dr Rao), 2026-02-12: needs the volunteer's consent
        observation 1 as driver at pantry, 2026-03-02: counts
        supervised session 2 as driver at pantry, 2026-03-09: counts
        supervised session 3 as driver at pantry, 2026-03-16: the supervisor wasn't cleared that day
        supervised session 4 as driver at pantry, 2026-03-23: counts

      greeter at clinic: may not take part
        missing to observe: 1 background check
        missing to work under supervision: 1 observation
        missing to work independently: 1 supervised session
        background check P2 from pantry (Records Office), 2026-02-10: not accepted from there
        supervised session 3 as driver at pantry, 2026-03-16: the supervisor wasn't cleared that day
        not accepted from other roles: 3 sessions

      """
  })
}

// Returns Ann's status on 1 June 2026, once a line has been added to the demo's records.
fn status_with(line: Str) -> Text {
  write_file("more", demo.utf8_lossy() + line)
  run_command("status more ann --today 2026-06-01").stdout
}

test "a withdrawal or an ending is read, and its effect is put into words" with scenarios {
  with_tool(() => {
    withdrawn = status_with(
      `{"type":"consent_withdrawn","volunteer":"ann","issuer":"pantry","recipient":"shelter",`
        + `"subject":"background","on":"2026-06-01"}`
    )
    expect withdrawn.contains("driver at shelter: may not take part\n")
    expect withdrawn.contains("2026-02-10: needs the volunteer's consent\n")

    unaccepted = status_with(
      `{"type":"acceptance_ended","charity":"shelter","issuer":"pantry","kind":"reference",`
        + `"on":"2026-06-01"}`
    )
    expect unaccepted.contains("2026-02-12: not accepted from there\n")

    unappointed = status_with(
      `{"type":"appointment_ended","volunteer":"bob","charity":"pantry","role":"driver",`
        + `"on":"2026-03-02"}`
    )
    expect unappointed.contains("driver at pantry: may observe\n")
    expect unappointed.contains("2026-03-02: the supervisor wasn't cleared that day\n")
  })
}

test "each reason for not counting has its own words" with scenarios {
  with_tool(() => {
    revoked = status_with(`{"type":"revocation","id":"P2","on":"2026-03-23"}`)
    expect revoked.contains("2026-02-10: revoked\n")
    expect revoked.contains("2026-03-23: the volunteer wasn't cleared for it that day\n")

    failed = status_with(
      `{"type":"check","id":"P4","volunteer":"ann","issuer":"pantry","kind":"background",`
        + `"source":"Records Office","outcome":"failed","on":"2026-05-01"}`
    )
    expect failed.contains("2026-02-10: overruled by a failed check\n")
    expect failed.contains("2026-05-01: failed\n")

    away = status_with(`{"type":"away","volunteer":"ann","on":"2026-03-01"}`)
    expect away.contains("  missing to observe: a return from time away\n")
    expect away.contains("2026-02-10: lapsed after time away\n")

    expect run_command("status demo ann --today 2026-03-02").stdout
      .contains("2026-03-02: too recent to count today\n")
    expect run_command("status demo ann --today 2025-12-31").stdout
      == "ann on 2025-12-31\n\nThere are no roles yet.\n"
  })
}

test "a check that a partner only borrowed isn't accepted, even with every consent" with scenarios {
  with_tool(() => {
    expected = """
      ann on 2026-06-01

      driver at pantry: may work independently
        background check C1 from clinic (agency), 2026-01-05: counts

      driver at shelter: may not take part
        missing to observe: 1 background check
        background check C1 from clinic (agency), 2026-01-05: not accepted from there

      """
    expect run_on("borrowed_check", "status records ann") == CommandResult { stdout: expected }
  })
}

test "a role in sessions_from may come on a later line, and begin on a later day" with scenarios {
  with_tool(() => {
    expected = """
      ann on 2026-06-01

      driver at shelter: may work independently
        reference R1 from shelter (Bob), 2026-01-05: counts

      """
    expect run_on("role_defined_later", "status records ann") == CommandResult { stdout: expected }
  })
}

test "a shift that's entered under three ids counts once" with scenarios {
  with_tool(() => {
    expected = """
      ann on 2026-06-01

      driver at pantry: may work under supervision
        missing to work independently: 2 supervised sessions
        observation O1 as driver at pantry, 2026-03-02: counts
        supervised session S9 as driver at pantry, 2026-03-09: counts
        supervised session S2 as driver at pantry, 2026-03-09: counts as one with S9
        supervised session S5 as driver at pantry, 2026-03-09: counts as one with S9

      """
    expect run_on("one_shift", "status records ann") == CommandResult { stdout: expected }
  })
}

test "a shift that's entered twice doesn't clear someone to supervise" with scenarios {
  with_tool(() => {
    expected = """
      cy on 2026-06-01

      driver at pantry: may work under supervision
        missing to work independently: 1 supervised session
        supervised session C1 as driver at pantry, 2026-03-09: the supervisor wasn't cleared that day
        supervised session C2 as driver at pantry, 2026-03-23: counts

      """
    expect run_on("supervisor_with_one_shift", "status records cy")
      == CommandResult { stdout: expected }
  })
}

test "someone who keeps working drops to observing once their observation ages out" with scenarios {
  with_tool(() => {
    expected = """
      ann on 2026-06-01

      driver at shelter: may observe
        missing to work under supervision: 1 observation
        observation 1 as driver at shelter, 2025-05-01: lapsed with age
        supervised session 2 as driver at shelter, 2026-04-23: counts
        supervised session 3 as driver at shelter, 2026-04-30: counts
        supervised session 4 as driver at shelter, 2026-05-01: the volunteer wasn't cleared for it that day

      """
    expect run_on("observation_ages_out", "status records ann")
      == CommandResult { stdout: expected }
  })
}

test "status says which consent would make each step for checks smaller" with scenarios {
  with_tool(() => {
    expected = """
      ann on 2026-06-01

      driver at shelter: may not take part
        missing to observe: 1 background check
          consent to share pantry's background checks would supply 1
        missing to work under supervision: 1 observation
        missing to work independently: 2 references
          consent to share pantry's references would supply 1
        background check P1 from pantry (agency), 2026-02-10: needs the volunteer's consent
        reference P2 from pantry (Dr Rao), 2026-02-12: needs the volunteer's consent

      """
    expect run_on("unshared_checks", "status records ann") == CommandResult { stdout: expected }
  })
}

test "partners come by name, each judged alone and capped by the step" with scenarios {
  with_tool(() => {
    expected = """
      ann on 2026-06-01

      driver at shelter: may not take part
        missing to observe: 2 references
          consent to share pantry's references would supply 1
          consent to share zoo's references would supply 2
        reference S1 from shelter (Dr Rao), 2026-01-05: counts
        reference Z1 from zoo (Mo), 2026-01-06: needs the volunteer's consent
        reference Z2 from zoo (Li), 2026-01-07: needs the volunteer's consent
        reference Z3 from zoo (Jo), 2026-01-08: needs the volunteer's consent
        reference P1 from pantry (Mo), 2026-01-09: needs the volunteer's consent
        reference C1 from clinic (dr rao), 2026-01-10: needs the volunteer's consent

      """
    expect run_on("three_partners", "status records ann") == CommandResult { stdout: expected }
  })
}

test "a lapsed or unaccepted check supplies nothing, and nor does a partner with a failure"
    with scenarios {
  with_tool(() => {
    expected = """
      ann on 2026-06-01

      driver at shelter: may not take part
        missing to observe: 1 background check
        missing to work independently: 1 reference
        background check P1 from pantry (agency), 2025-06-01: lapsed with age
        background check C1 from clinic (agency), 2026-03-01: not accepted from there
        reference S1 from shelter (Dr Rao), 2026-01-05: counts
        reference Z1 from zoo (Mo), 2026-02-01: failed
        reference Z2 from zoo (Li), 2026-03-01: needs the volunteer's consent

      """
    expect run_on("consent_wont_help", "status records ann") == CommandResult { stdout: expected }
  })
}

test "a step that stands for two needs takes the smaller number" with scenarios {
  with_tool(() => {
    expected = """
      ann on 2026-06-01

      driver at shelter: may not take part
        missing to observe: 2 references
          consent to share pantry's references would supply 1
        reference P1 from pantry (Dr Rao), 2025-03-01, to observe (of any age): needs the volunteer's consent
        reference P2 from pantry (Mo), 2026-03-01, to observe (of any age): needs the volunteer's consent
        reference C1 from clinic (Li), 2025-03-01, to observe (of any age): needs the volunteer's consent
        reference P1 from pantry (Dr Rao), 2025-03-01, to observe (within 6 months): lapsed with age
        reference P2 from pantry (Mo), 2026-03-01, to observe (within 6 months): needs the volunteer's consent
        reference C1 from clinic (Li), 2025-03-01, to observe (within 6 months): lapsed with age

      """
    expect run_on("one_step_two_needs", "status records ann") == CommandResult { stdout: expected }
  })
}

test "no shortcut leads Ann to share a failure that would bar her as a cook" with scenarios {
  with_tool(() => {
    expected = """
      ann on 2026-06-01

      driver at shelter: may work under supervision
        missing to work independently: 1 reference
        reference S1 from shelter (Dr Rao), 2025-02-01: lapsed with age
        reference S2 from shelter (Mo), 2025-02-01: lapsed with age
        reference P1 from pantry (Li), 2025-09-01: failed
        reference P2 from pantry (Kay), 2026-03-01: needs the volunteer's consent

      cook at shelter: may work independently
        reference S1 from shelter (Dr Rao), 2025-02-01: counts
        reference S2 from shelter (Mo), 2025-02-01: counts
        reference P1 from pantry (Li), 2025-09-01: failed
        reference P2 from pantry (Kay), 2026-03-01: needs the volunteer's consent

      """
    expect run_on("unshared_failure", "status records ann") == CommandResult { stdout: expected }
  })
}

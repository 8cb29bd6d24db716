// What `outlook` prints.
import server/scenarios { CommandResult, run_command, write_file }
import ../fixtures { demo }
import ../main { run_on, with_tool }

test "the demo warns Ann of the day that she may no longer drive for the shelter" with scenarios {
  with_tool(() => {
    expect run_command("outlook demo ann --today 2027-01-09").stdout == """
      ann on 2027-01-09, looking ahead to 2027-04-09

      driver at pantry: may work independently

      driver at shelter: may work under supervision
        missing to work independently: 2 references
          consent to share pantry's references would supply 1
        missing to work independently: 1 supervised session
        from 2027-02-10: may not take part
          missing to observe: 1 background check
          missing to work independently: 2 references
            consent to share pantry's references would supply 1
          missing to work independently: 1 supervised session
          background check P2 from pantry (Records Office), 2026-02-10: lapsed with age

      """
  })
}

test "an outlook warns of a check that lapses at one charity and not at another" with scenarios {
  with_tool(() => {
    expected = """
      ann on 2026-06-01, looking ahead to 2026-08-30

      driver at pantry: may work independently

      driver at shelter: may work independently
        from 2026-08-30: may not take part
          missing to observe: 1 background check
          background check P1 from pantry (agency), 2025-08-30: lapsed with age

      """
    expect run_on("check_runs_out", "outlook records ann") == CommandResult { stdout: expected }
  })
}

test "an outlook uses a consent that begins later" with scenarios {
  with_tool(() => {
    expected = """
      ann on 2026-06-01, looking ahead to 2026-08-30

      driver at shelter: may work independently
        from 2026-07-01: may not take part
          missing to observe: 1 background check
            consent to share pantry's background checks would supply 1
          background check P1 from pantry (agency), 2026-01-05: needs the volunteer's consent
        from 2026-07-10: may work independently
        from 2026-08-01: may not take part
          missing to observe: 1 background check
          background check P1 from pantry (agency), 2026-01-05: overruled by a failed check

      """
    expect run_on("consent_gap", "outlook records ann") == CommandResult { stdout: expected }
  })
}

test "an outlook follows today's session and a new version, but no later check or session"
    with scenarios {
  with_tool(() => {
    expected = """
      ann on 2026-06-01, looking ahead to 2026-08-30

      driver at pantry: may work under supervision
        missing to work independently: 1 supervised session
        from 2026-06-02: may work independently
        from 2026-07-10: may observe
          missing to work under supervision: 1 observation
          observation 1 as driver at pantry, 2026-01-10: lapsed with age
        from 2026-08-01: may observe
          missing to work under supervision: 1 observation
          missing to work independently: 1 reference
          the role changes

      """
    expect run_on("role_changes", "outlook records ann") == CommandResult { stdout: expected }
  })
}

test "a later version with a longer limit revives a session, in whatever order they were filed"
    with scenarios {
  with_tool(() => {
    expected = """
      ann on 2026-06-01, looking ahead to 2026-08-30

      driver at shelter: may work under supervision
        missing to work independently: 1 supervised session
        from 2026-06-20: may work under supervision
          missing to work independently: 2 supervised sessions
          supervised session 3 as driver at shelter, 2025-12-20: lapsed with age
        from 2026-08-01: may work independently
          the role changes
        from 2026-08-15: may work under supervision
          missing to work independently: 1 supervised session
          supervised session 2 as driver at shelter, 2025-08-15: lapsed with age

      """
    expect run_on("longer_limit", "outlook records ann") == CommandResult { stdout: expected }
  })
}

test "someone whose consent has run out is on no roster" with scenarios {
  with_tool(() => {
    expected = """
      ann on 2026-06-01, looking ahead to 2026-06-01

      Not on any roster.

      """
    expect run_on("consent_ran_out", "outlook records ann --days 0")
      == CommandResult { stdout: expected }
  })
}

test "a cause says which need a check no longer meets, as status does" with scenarios {
  with_tool(() => {
    yearly = `36},{"kind":"background","needed_for":"independent","valid_months":12}`
    write_file("strict", demo.utf8_lossy().replace("36}", yearly))
    expect run_command("outlook strict ann --today 2027-02-09 --days 1").stdout
      .contains("2026-02-10, to work independently: lapsed with age\n")
  })
}

test "each need lapses on its own day, and a return ends an absence that's entered after it"
    with scenarios {
  with_tool(() => {
    expected = """
      ann on 2026-06-01, looking ahead to 2026-08-30

      driver at shelter: may work independently
        from 2026-06-20: may work under supervision
          missing to work independently: 1 background check
          background check S1 from shelter (agency), 2025-06-20, to work independently (within 12 months): lapsed with age
        from 2026-08-20: may not take part
          missing to observe: 1 background check
          missing to work independently: 1 background check
          background check S1 from shelter (agency), 2025-06-20, to observe: lapsed with age

      """
    expect run_on("late_absence", "outlook records ann") == CommandResult { stdout: expected }
  })
}

test "an outlook gives each date's shortcuts, and no change for them alone" with scenarios {
  with_tool(() => {
    expected = """
      ann on 2026-06-01, looking ahead to 2026-08-30

      driver at shelter: may work under supervision
        missing to work independently: 1 reference
          consent to share pantry's references would supply 1
        from 2026-07-15: may not take part
          missing to observe: 1 background check
            consent to share pantry's background checks would supply 1
          missing to work independently: 1 reference
          background check S1 from shelter (agency), 2025-07-15: lapsed with age

      """
    expect run_on("shortcut_lapses", "outlook records ann") == CommandResult { stdout: expected }
  })
}

test "a failure rules out its partner's shortcut for that kind, until it's revoked" with scenarios {
  with_tool(() => {
    expected = """
      ann on 2026-06-01, looking ahead to 2026-08-30

      driver at shelter: may work under supervision
        missing to work independently: 2 references
          consent to share clinic's references would supply 1
        from 2026-07-01: may work under supervision
          missing to work independently: 3 references
            consent to share clinic's references would supply 1
            consent to share pantry's references would supply 1
          reference S1 from shelter (Dr Rao), 2026-02-01: lapsed with age

      """
    expect run_on("three_failures", "outlook records ann") == CommandResult { stdout: expected }
  })
}

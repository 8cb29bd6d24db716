// What `share` prints.
import server/scenarios { CommandResult, run_command, write_file }
import ../fixtures { demo }
import ../main { run_on, with_tool }

test "share leaves out what the charity may not see" with scenarios {
  with_tool(() => {
    expect run_command("share demo ann clinic --today 2026-06-01").stdout == """
      ann on 2026-06-01

      greeter at clinic: may not take part
        missing to observe: 1 background check
        missing to work under supervision: 1 observation
        missing to work independently: 1 supervised session

      """
    expect run_command("share demo ann shelter --today 2027-02-10").stdout == """
      ann on 2027-02-10

      driver at shelter: may not take part
        missing to observe: 1 background check
        missing to work independently: 2 references
        missing to work independently: 1 supervised session
        background check P2 from pantry (Records Office), 2026-02-10: lapsed with age
        observation 1 as driver at pantry, 2026-03-02: counts
        supervised session 2 as driver at pantry, 2026-03-09: counts
        supervised session 4 as driver at pantry, 2026-03-23: counts

      """
  })
}

test "share doesn't say that a consent would help, which would give the checks away"
    with scenarios {
  with_tool(() => {
    expected = """
      ann on 2026-06-01

      driver at shelter: may not take part
        missing to observe: 1 background check
        missing to work under supervision: 1 observation
        missing to work independently: 2 references

      """
    expect run_on("unshared_checks", "share records ann shelter")
      == CommandResult { stdout: expected }
  })
}

test "a check that's needed at two stages is judged for each" with scenarios {
  with_tool(() => {
    yearly = `36},{"kind":"background","needed_for":"independent","valid_months":12}`
    write_file("strict", demo.utf8_lossy().replace("36}", yearly))
    text = run_command("share strict ann pantry --today 2027-02-10").stdout
    expect text.contains("driver at pantry: may work under supervision\n")
    expect text.contains("2026-02-10, to observe: counts\n")
    expect text.contains("2026-02-10, to work independently: lapsed with age\n")
  })
}

test "two age limits at one stage give one step, and verdicts that can be told apart"
    with scenarios {
  with_tool(() => {
    one_recent = `"count":2},{"kind":"reference","needed_for":"independent","valid_months":3}`
    write_file(
      "recent",
      demo.utf8_lossy().replace(`"count":2}`, one_recent)
        + `{"type":"consent","volunteer":"ann","issuer":"pantry","recipient":"shelter",`
        + `"subject":"reference","on":"2026-04-01"}`,
    )
    text = run_command("share recent ann shelter --today 2026-06-01").stdout
    expect text.count("missing to work independently: 1 reference\n") == 1
    expect text.contains("2026-02-12, to work independently (of any age): counts\n")
    expect text.contains("2026-02-12, to work independently (within 3 months): lapsed with age\n")
  })
}

test "a day's sessions count once for each kind and charity, whoever supervised" with scenarios {
  with_tool(() => {
    expected = """
      ann on 2026-06-01

      driver at shelter: may work under supervision
        missing to work independently: 1 supervised session
        supervised session S1 as driver at shelter, 2026-03-09: the supervisor wasn't cleared that day
        observation O1 as driver at shelter, 2026-03-09: counts
        supervised session S2 as driver at shelter, 2026-03-09: counts
        supervised session P1 as driver at pantry, 2026-03-09: counts
        supervised session P2 as driver at pantry, 2026-03-09: counts as one with P1

      """
    expect run_on("shifts_at_two_charities", "share records ann shelter")
      == CommandResult { stdout: expected }
  })
}

test "a revocation strikes no session, and a failure of a kind that isn't needed leaves no mark"
    with scenarios {
  with_tool(() => {
    expected = """
      ann on 2026-06-01

      driver at shelter: may work under supervision
        missing to work independently: 1 reference
        reference 7 from shelter (Dr Rao), 2026-02-01: revoked
        supervised session 7 as driver at shelter, 2026-03-01: counts

      """
    expect run_on("same_id_twice", "share records ann shelter")
      == CommandResult { stdout: expected }
  })
}

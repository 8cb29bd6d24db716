// What `roster` prints.
import server/scenarios { CommandResult, run_command }
import ../main { refusal, run_on, with_tool }

test "a roster lists each role's people by stage and name, and the days with no supervisor"
    with scenarios {
  with_tool(() => {
    expected = """
      shelter on 2026-06-01, looking ahead to 2026-08-30

      driver at shelter
        zoe: may work independently
          from 2026-07-15: may not take part
            missing to observe: 1 background check
            background check S1 from shelter (agency), 2025-07-15: lapsed with age
        bob: may work under supervision
          missing to work independently: 1 supervised session
        ann: may observe
          missing to work under supervision: 1 observation
          missing to work independently: 1 supervised session
        cy: may observe
          missing to work under supervision: 1 observation
          missing to work independently: 1 supervised session
        dan: may not take part
          missing to observe: 1 background check
          missing to work independently: 1 supervised session
        no supervisor from 2026-07-15 to 2026-08-30

      cook at shelter
        no supervisor from 2026-06-01 to 2026-08-30

      """
    expect run_on("shelter_roster", "roster records shelter") == CommandResult { stdout: expected }
  })
}

test "a role's roster leaves out someone who reaches it only by sessions that carry over"
    with scenarios {
  with_tool(() => {
    expected = """
      shelter on 2026-06-01, looking ahead to 2026-08-30

      sorter at shelter
        ann: may work independently
        bob: may work independently

      packer at shelter
        no supervisor from 2026-06-01 to 2026-08-30

      """
    expect run_on("carried_over_only", "roster records shelter")
      == CommandResult { stdout: expected }
  })
}

test "a roster needs a known charity, and may have no roles or reach the calendar's end"
    with scenarios {
  with_tool(() => {
    expect run_command("roster demo zoo") == refusal(1, "there's no charity 'zoo'")
    expect run_command("roster demo clinic --today 2025-12-31 --days 366").stdout
      == "clinic on 2025-12-31, looking ahead to 2027-01-01\n\nThere are no roles yet.\n"
    expect run_command("roster demo clinic --today 9999-12-30").stdout == """
      clinic on 9999-12-30, looking ahead to 9999-12-31

      greeter at clinic
        no supervisor from 9999-12-30 to 9999-12-31

      """
  })
}

test "a roster follows a short holiday, and a long one that makes everything lapse" with scenarios {
  with_tool(() => {
    expected = """
      pantry on 2026-06-01, looking ahead to 2026-07-31

      driver at pantry
        bob: may work independently
          from 2026-06-10: may not take part
            missing to observe: a return from time away
          from 2026-06-24: may work independently
          from 2026-07-01: may not take part
            missing to observe: a return from time away
          from 2026-07-15: may not take part
            missing to observe: a return from time away
            missing to observe: 1 background check
            missing to work under supervision: 1 observation
            missing to work independently: 2 supervised sessions
            the appointment no longer holds
            background check P1 from pantry (agency), 2026-01-05: lapsed after time away
          from 2026-07-21: may not take part
            missing to observe: 1 background check
            missing to work under supervision: 1 observation
            missing to work independently: 2 supervised sessions
        no supervisor from 2026-06-10 to 2026-06-23
        no supervisor from 2026-07-01 to 2026-07-31

      """
    expect run_on("two_holidays", "roster records pantry --days 60")
      == CommandResult { stdout: expected }
  })
}

test "a shorter appointment cuts off an open one, and an ending doesn't cancel a renewal"
    with scenarios {
  with_tool(() => {
    expected = """
      shelter on 2026-06-01, looking ahead to 2026-08-30

      driver at shelter
        ann: may work independently
          from 2026-06-15: may work under supervision
            missing to work independently: 3 supervised sessions
            the appointment no longer holds
        bob: may work under supervision
          missing to work independently: 3 supervised sessions
          from 2026-07-01: may work independently
        no supervisor from 2026-06-15 to 2026-06-30

      """
    expect run_on("renewed_appointments", "roster records shelter")
      == CommandResult { stdout: expected }
  })
}

test "a roster follows a gap in consent, and ignores a failure that will be shared later"
    with scenarios {
  with_tool(() => {
    expected = """
      shelter on 2026-06-01, looking ahead to 2026-08-30

      driver at shelter
        ann: may work independently
          from 2026-07-01: may not take part
            missing to observe: 1 background check
              consent to share pantry's background checks would supply 1
            background check P1 from pantry (agency), 2026-01-05: needs the volunteer's consent
          from 2026-07-10: may work independently
        no supervisor from 2026-07-01 to 2026-07-09

      """
    expect run_on("consent_gap", "roster records shelter") == CommandResult { stdout: expected }
  })
}

test "a roster says what renewing a consent would supply" with scenarios {
  with_tool(() => {
    expected = """
      shelter on 2026-06-01, looking ahead to 2026-08-30

      driver at shelter
        ann: may work under supervision
          missing to work independently: 1 reference
          from 2026-07-01: may work under supervision
            missing to work independently: 3 references
              consent to share pantry's references would supply 2
            reference P1 from pantry (Dr Rao), 2026-01-05: needs the volunteer's consent
            reference P2 from pantry (Mo), 2026-01-06: needs the volunteer's consent
        no supervisor from 2026-06-01 to 2026-08-30

      """
    expect run_on("sharing_runs_out", "roster records shelter")
      == CommandResult { stdout: expected }
  })
}

test "a roster has no shortcut for a check that the charity may not see today" with scenarios {
  with_tool(() => {
    expected = """
      shelter on 2026-06-01, looking ahead to 2026-08-30

      driver at shelter
        ann: may work under supervision
          missing to work independently: 1 reference
          from 2026-07-15: may not take part
            missing to observe: 1 background check
            missing to work independently: 1 reference
            background check S1 from shelter (agency), 2025-07-15: lapsed with age
        no supervisor from 2026-06-01 to 2026-08-30

      """
    expect run_on("shortcut_lapses", "roster records shelter") == CommandResult { stdout: expected }
  })
}

// These tests run the real main on a simulated machine.
import server/scenarios { CommandResult, run_command, write_file }

const demo: [u8] = embed "../demo/records.jsonl"

fn with_tool(scene: fn()) {
  scenarios.run(main, autostart: false, files: [("demo", demo.utf8_lossy())], scene)
}

fn refusal(exit_code: u8, message: Str) -> CommandResult {
  CommandResult { exit_code, stderr: "travelchecks: {message}\n" }
}

test "trace follows a copy back to its issuer" with scenarios {
  with_tool(() => {
    expect run_command("trace demo S1") == CommandResult {
      stdout: "S1: a copy of P2, borrowed by shelter on 2026-04-02\n"
        + "P2: ann's background check, issued by pantry on 2026-02-10\n",
    }
  })
}

test "status gives each role's stage, missing steps and reasons" with scenarios {
  with_tool(() => {
    expect run_command("status demo ann --today 2026-06-01").stdout == """
      ann on 2026-06-01

      driver at pantry: may work independently
        background check P2 from pantry (Records Office), 2026-02-10: counts
        observation 1 as driver at pantry, 2026-03-02: counts
        supervised session 2 as driver at pantry, 2026-03-09: counts
        supervised session 3 as driver at pantry, 2026-03-16: the supervisor wasn't cleared that day
        supervised session 4 as driver at pantry, 2026-03-23: counts

      driver at shelter: may work under supervision
        missing to work independently: 2 references
        missing to work independently: 1 supervised session
        background check P2 from pantry (Records Office), 2026-02-10: counts
        reference P3 from pantry (Dr Rao), 2026-02-12: needs the volunteer's consent
        observation 1 as driver at pantry, 2026-03-02: counts
        supervised session 2 as driver at pantry, 2026-03-09: counts
        supervised session 3 as driver at pantry, 2026-03-16: the supervisor wasn't cleared that day
        supervised session 4 as driver at pantry, 2026-03-23: counts

      greeter at clinic: may not take part
        missing to observe: 1 background check
        missing to work under supervision: 1 observation
        missing to work independently: 1 supervised session
        background check P2 from pantry (Records Office), 2026-02-10: not accepted from there
        supervised session 3 as driver at pantry, 2026-03-16: the supervisor wasn't cleared that day
        not accepted from other roles: 3 sessions

      """
  })
}

test "share leaves out what the charity may not see" with scenarios {
  with_tool(() => {
    expect run_command("share demo ann clinic --today 2026-06-01").stdout == """
      ann on 2026-06-01

      greeter at clinic: may not take part
        missing to observe: 1 background check
        missing to work under supervision: 1 observation
        missing to work independently: 1 supervised session

      """
    expect run_command("share demo ann shelter --today 2027-02-10").stdout == """
      ann on 2027-02-10

      driver at shelter: may not take part
        missing to observe: 1 background check
        missing to work independently: 2 references
        missing to work independently: 1 supervised session
        background check P2 from pantry (Records Office), 2026-02-10: lapsed with age
        observation 1 as driver at pantry, 2026-03-02: counts
        supervised session 2 as driver at pantry, 2026-03-09: counts
        supervised session 4 as driver at pantry, 2026-03-23: counts

      """
  })
}

test "a check that's needed at two stages is judged for each" with scenarios {
  with_tool(() => {
    yearly = `36},{"kind":"background","needed_for":"independent","valid_months":12}`
    write_file("strict", demo.utf8_lossy().replace("36}", yearly))
    text = run_command("share strict ann pantry --today 2027-02-10").stdout
    expect text.contains("driver at pantry: may work under supervision\n")
    expect text.contains("2026-02-10, to observe: counts\n")
    expect text.contains("2026-02-10, to work independently: lapsed with age\n")
  })
}

test "each mistake has its exit code" with scenarios {
  with_tool(() => {
    write_file("bad", `{"type":"charity","name":"a"}` + "\n\n" + `{"type":"charity","name":"a"}`)
    expect run_command("trace bad P1") == refusal(1, "line 3: 'a' is already on record")
    expect run_command("trace demo X") == refusal(1, "there's no check 'X'")
    expect run_command("status demo dee") == refusal(1, "there's no volunteer 'dee'")
    expect run_command("share demo ann zoo") == refusal(1, "there's no charity 'zoo'")
    expect run_command("status demo ann --today 2026-02-30").exit_code == 2
    expect run_command("trace x P1") == refusal(2, `"x": no such file or folder`)
    expect run_command("trace demo").exit_code == 2
  })
}

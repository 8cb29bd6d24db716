// Runs the real main on a simulated machine, and tests what all of its commands have in common.
// Each command's own tests are in commands/.
import server/scenarios { CommandResult, run_command, write_file }
import ./fixtures { demo }

const samples = embed "../test/records/"

pub fn with_tool(scene: fn()) {
  scenarios.run(main, autostart: false, files: [("demo", demo.utf8_lossy())], scene)
}

// Runs a command on 1 June 2026, with a sample from test/records in the file "records".
pub fn run_on(sample: Str, command: Str) -> CommandResult {
  found = samples.first_where(it => it.0 == "{sample}.jsonl") else panic("there's no such sample")
  write_file("records", found.1.utf8_lossy())
  run_command("{command} --today 2026-06-01")
}

pub fn refusal(exit_code: u8, message: Str) -> CommandResult {
  CommandResult { exit_code, stderr: "travelchecks: {message}\n" }
}

test "each mistake has its exit code" with scenarios {
  with_tool(() => {
    write_file("bad", `{"type":"charity","name":"a"}` + "\n\n" + `{"type":"charity","name":"a"}`)
    expect run_command("trace bad P1") == refusal(1, "line 3: 'a' is already on record")
    expect run_command("trace demo X") == refusal(1, "there's no check 'X'")
    expect run_command("status demo dee") == refusal(1, "there's no volunteer 'dee'")
    expect run_command("outlook demo dee") == refusal(1, "there's no volunteer 'dee'")
    expect run_command("share demo ann zoo") == refusal(1, "there's no charity 'zoo'")
    expect run_command("status demo ann --today 2026-02-30").exit_code == 2
    expect run_command("trace x P1") == refusal(2, `"x": no such file or folder`)
    expect run_command("trace demo").exit_code == 2
  })
}

test "every command refuses a role in sessions_from that its charity never has" with scenarios {
  with_tool(() => {
    command = each("status records ann", "share records ann shelter", "trace records P1")
    expect run_on("misspelled_role", command)
      == refusal(1, "line 4: sessions_from: 'pantry' has no role 'drivr'")
  })
}

test "--days has to be from 0 to 366, and is refused by the commands that don't look ahead"
    with scenarios {
  with_tool(() => {
    command = each(
      "roster records shelter --days 367",
      "outlook records ann --days 367",
      "roster records shelter --days -1",
      "roster records shelter --days 1.5",
      "roster records shelter --days soon",
      "status records ann --days 90",
      "share records ann shelter --days 0",
      "trace records P1 --days 1",
    )
    refused = run_on("consent_ran_out", command)
    expect (refused.exit_code, refused.stdout) == (2, "")
    expect refused.stderr.lines()[0].contains("--days")
  })
}

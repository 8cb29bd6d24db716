// These tests run the real main on a simulated machine.
import server/scenarios { CommandResult, run_command, write_file }

const demo: [u8] = embed "../demo/records.jsonl"

fn with_tool(scene: fn()) {
  scenarios.run(main, autostart: false, files: [("demo", demo.utf8_lossy())], scene)
}

fn refusal(exit_code: u8, message: Str) -> CommandResult {
  CommandResult { exit_code, stderr: "travelchecks: {message}\n" }
}

test "trace follows a copy back to its issuer" with scenarios {
  with_tool(() => {
    expect run_command("trace demo S1") == CommandResult {
      stdout: "S1: a copy of P2, borrowed by shelter on 2026-04-02\n"
        + "P2: ann's background check, issued by pantry on 2026-02-10\n",
    }
  })
}

test "each mistake has its exit code" with scenarios {
  with_tool(() => {
    write_file("bad", `{"type":"charity","name":"a"}` + "\n\n" + `{"type":"charity","name":"a"}`)
    expect run_command("trace bad P1") == refusal(1, "line 3: 'a' is already on record")
    expect run_command("trace demo X") == refusal(1, "there's no check 'X'")
    expect run_command("trace x P1") == refusal(2, `"x": no such file or folder`)
    expect run_command("trace demo").exit_code == 2
  })
}

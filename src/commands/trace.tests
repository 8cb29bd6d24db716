// What `trace` prints.
import server/scenarios { CommandResult, run_command, write_file }
import ../fixtures { demo }
import ../main { refusal, run_on, with_tool }

test "trace follows a copy back to its issuer" with scenarios {
  with_tool(() => {
    expect run_command("trace demo S1") == CommandResult {
      stdout: "S1: a copy of P2, borrowed by shelter on 2026-04-02\n"
        + "P2: ann's background check, issued by pantry on 2026-02-10\n",
    }
  })
}

test "trace prints a chain of copies from the newest back to the issuer" with scenarios {
  with_tool(() => {
    consent = `{"type":"consent","volunteer":"ann","issuer":"pantry","recipient":"clinic",`
      + `"subject":"background","on":"2026-05-01"}`
    borrowing = `{"type":"borrowing","id":"C1","copy_of":"S1","charity":"clinic","on":"2026-05-02"}`
    write_file("chain", "{demo.utf8_lossy()}{consent}\n{borrowing}")
    expect run_command("trace chain C1").stdout == """
      C1: a copy of S1, borrowed by clinic on 2026-05-02
      S1: a copy of P2, borrowed by shelter on 2026-04-02
      P2: ann's background check, issued by pantry on 2026-02-10

      """
    write_file("unshared", "{demo.utf8_lossy()}{borrowing}")
    expect run_command("trace unshared C1") == refusal(
      1,
      "line 30: the volunteer doesn't consent on that day to share this from 'pantry' with 'clinic'",
    )
  })
}

test "trace marks just the copy that a late withdrawal left without consent" with scenarios {
  with_tool(() => {
    expected = """
      P2: a copy of C1, borrowed by pantry on 2026-04-01
      C1: a copy of S1, borrowed by clinic on 2026-03-05
      S1: a copy of P1, borrowed by shelter on 2026-03-01, without consent that day
      P1: ann's background check, issued by pantry on 2026-01-05

      """
    expect run_on("copy_without_consent", "trace records P2") == CommandResult { stdout: expected }
  })
}

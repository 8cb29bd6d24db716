// The command: reads a file of records, asks the library one question, and prints the answer.
import cli
import io
import system
import ./json_lines { read_register }
import ./records { Name }
import ./register { Register }
import ./report

// Says what a volunteer may do at each charity, and which checks carry over.
data Options { command: Command }

type Command =
  | trace(records: cli.File, id: Name)  // follow a check or a copy back to its issuer

Options is cli.Cli { command as "COMMAND" }

fn load(file: cli.File) -> Register { read_register(io.read_text(file.path())) }

fn answer(command: Command) -> Text {
  match command {
    :trace(file, id) => report.trail_text(load(file).trail(id))
  }
}

fn complain(exit_code: u8, message: Str) -> u8 {
  io.report(exit_code, "travelchecks: {system.unquoted_line(message)}")
}

fn main() -> u8 {
  options = cli.read<Options>("travelchecks") catch e { return cli.report(e) }
  text = answer(options.command) catch e {
    return complain(if e is io.Error(_) { 2 } else { 1 }, "{e}")
  }

  io.with_stdout(print => print(text)) catch e {
    return complain(3, "the output is incomplete: {e}")
  }

  0
}

// The command: reads a file of records, asks the library one question, and prints the answer.
import cli
import io
import system
import time { Date }
import zone
import ./entries { Days }
import ./json_lines { read_register }
import ./names { Name }
import ./register { Register }
import ./report
import ./review { Review }
import ./roster { outlook, roster }
import ./standing { for_charity, for_volunteer }

// Says what a volunteer may do at each charity, and which checks carry over.
data Options {
  command: Command,
  today: Date?,  // answer for this day, and not the clock's
  days: Days?,   // days that roster and outlook look ahead, 90 by default
}
  where days is none or command is :roster(_, _) | :outlook(_, _),
    "--days is only for roster and outlook"

const default_days = 90

type Command =
  | status(records: cli.File, volunteer: Name)  // show a volunteer where they stand in every role
  | share(records: cli.File, volunteer: Name, charity: Name)  // show what one charity may be told
  | trace(records: cli.File, id: Name)  // follow a check or a copy back to its issuer
  | roster(records: cli.File, charity: Name)  // show a charity who may work, and what will change
  | outlook(records: cli.File, volunteer: Name)  // show a volunteer what will lapse, and when

Options is cli.Cli {
  command as "COMMAND", today as "--today DATE", days as "--days N"
}

fn load(file: cli.File) -> Register { read_register(io.read_text(file.path())) }

fn Options.day(self) -> Date {
  @today else zone.local(system.time_zone()).to_local(Clock.now()).date
}

fn answer(options: Options) -> Text {
  // Only `status` and `outlook` ask for the volunteer's own view, and each question is about who
  // was named.
  claim before for_volunteer(_, person, _) {
    options.command is :status(_, volunteer) and person == volunteer
  }

  claim before for_charity(_, reader, person, _) {
    options.command is :share(_, volunteer, charity) and reader == charity and person == volunteer
  }

  claim before outlook(_, person, _, _) {
    options.command is :outlook(_, volunteer) and person == volunteer
  }

  claim before roster(_, reader, _, _) {
    options.command is :roster(_, charity) and reader == charity
  }

  match options.command {
    :status(file, volunteer) => {
      today = options.day()
      report.standings_text(
        volunteer,
        today,
        for_volunteer(Review.of(load(file)), volunteer, today),
      )
    }
    :share(file, volunteer, charity) => {
      today = options.day()
      standings = for_charity(Review.of(load(file)), charity, volunteer, today)
      report.standings_text(volunteer, today, standings)
    }
    :trace(file, id) => report.trail_text(load(file).trail(id))
    :roster(file, charity) => {
      today = options.day()
      days = options.days else default_days
      report.roster_text(roster(Review.of(load(file)), charity, today, days))
    }
    :outlook(file, volunteer) => {
      today = options.day()
      days = options.days else default_days
      report.outlook_text(outlook(Review.of(load(file)), volunteer, today, days))
    }
  }
}

fn complain(exit_code: u8, message: Str) -> u8 {
  io.report(exit_code, "travelchecks: {system.unquoted_line(message)}")
}

fn main() -> u8 {
  options = cli.read<Options>("travelchecks") catch e { return cli.report(e) }
  text = answer(options) catch e {
    return complain(if e is io.Error(_) | zone.UnknownZone(_) { 2 } else { 1 }, "{e}")
  }

  io.with_stdout(print => print(text)) catch e {
    return complain(3, "the output is incomplete: {e}")
  }

  0
}

// fair-odds: the command that drives the library.
must only panic explicitly

import cli
import io
import system
import ./class_file
import ./lottery { Lottery }
import ./odds { Odds }
import ./report

// Shares out project places fairly. FILE is a CSV file whose rows are
// project,NAME,CAPACITY[,MINIMUM] or student,NAME,FIRST CHOICE,SECOND CHOICE and so on.
// A last choice of "any" stands for all the other projects.
type Command =
  | projects(file: cli.File)           // show what closes, and each team's size
  | odds(file: cli.File)               // show each student's exact chances
  | lottery(file: cli.File)            // list every assignment that can be drawn
  | draw(file: cli.File, DrawOptions)  // draw one by --seed TEXT, and show odds and places

data DrawOptions {
  seed: Seed,  // any text, chosen after the lottery is published
}

// A blank seed is most likely an unset shell variable, and anyone could predict its draw. Unlike a
// name, a seed is blank only if it's all ASCII white space, as a draw shows any other character.
type Seed = Utf8Argument where not it.is_blank(), "can't be blank"

// An argument has stand-ins for any bytes that aren't UTF-8, and nobody could check their draw.
type Utf8Argument = Text where system.raw_name_bytes(it) == it.bytes, "isn't UTF-8 text"

Command is cli.Cli
DrawOptions is cli.Cli { seed as "--seed TEXT" }

fn read_odds(file: cli.File) -> Odds { Odds(class_file.parse(io.read_text(file.path()))) }

fn run(command: Command) -> Text {
  match command {
    :projects(file) => report.of_projects(read_odds(file))
    :odds(file) => report.of_odds(read_odds(file))
    :lottery(file) => report.of_lottery(Lottery(read_odds(file)))
    :draw(file, options) => report.of_draw(Lottery(read_odds(file)), options.seed)
  }
}

fn complain(exit_code: u8, message: Str) -> u8 {
  io.report(exit_code, "fair-odds: {system.unquoted_line(message)}")
}

fn main() -> u8 {
  command = cli.read<Command>("fair-odds") catch e { return cli.report(e) }
  output = run(command) catch failure {
    return match failure {
      class_file.Mistake(mistake) => complain(1, mistake.text())
      io.Error(e) => complain(2, "{e}")
    }
  }

  io.with_stdout(add => add(output)) catch e { return complain(3, "the output is incomplete: {e}") }
  0
}

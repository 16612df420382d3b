// passes PLAY
//
// Reads a play, and says on standard error what happens to each pass.
import cli
import io
import ./notation
import ./report
import ./timeline

// Works out the timing of a passing play, and which of its passes are risky.
data Options {
  play: cli.FileOrDash,  // the play's text, or - for standard input
}

Options is cli.Cli { play as "PLAY" }

table Problem | exit_code: u8 {
  bad_play    | 1
  bad_file    | 2
}

data Failure { problem: Problem, message: Text }

fn read_play(source: cli.FileOrDash) -> Text {
  bytes = io.reader_or_stdin(source.path()).read_all() catch e {
    fail Failure { problem: :bad_file, message: "{e}" }
  }

  bytes.into_text() else fail Failure { problem: :bad_play, message: "the play isn't UTF-8 text" }
}

fn run(options: Options) {
  text = read_play(options.play)
  play = notation.parse(text) catch mistake {
    place = if mistake.line is some(line) { "line {line}: " } else { "" }
    fail Failure { problem: :bad_play, message: "{place}{mistake.message}" }
  }

  resolved = timeline.resolve(play) catch deadlock {
    fail Failure { problem: :bad_play, message: deadlock.explain(play) }
  }

  io.print_error(report.summary(play, resolved))
}

fn main() -> u8 {
  options = cli.read<Options>("passes") catch e { return cli.report(e) }
  run(options) catch failure {
    io.print_error("passes: {failure.message}")
    return failure.problem.exit_code
  }

  0
}

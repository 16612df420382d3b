// passes PLAY [-o FILE]
//
// Reads a play, writes it as an animated SVG, and says on standard error what happens to each pass.
import cli
import io
import ./notation
import ./picture
import ./report
import ./timeline

// The picture is added to these streams, so it replaces nothing even if they lead to a file.
const streams: List<Text> = [
  "/dev/stdout", "/dev/stderr", "/dev/fd/1", "/dev/fd/2", "/proc/self/fd/1", "/proc/self/fd/2",
]

// Saving a picture never destroys a play. It only goes over an ordinary file that was seen to be
// empty or to begin with <svg, as no play does, and no file is changed in any other way.
claim before io.save_or_print(out, _) {
  if out is some(path) and not streams.has(path.display()) {
    (last io.stat(seen) returned found
        and seen == path
        and not (found is some(stat) and stat.kind == :file and stat.size != 0))
      or (last io.File.read_exact(file, 0, _) returned start
        and file.name == path.display()
        and start is some(bytes)
        and bytes.starts_with("<svg"))
  }
}

claim never uses files except [files.read, io.save_or_print]

// Animates a passing play as an SVG, and says which of its passes are risky.
data Options {
  play: cli.FileOrDash,  // the play's text, or - for standard input
  out: cli.File?,        // save the SVG here; a file that exists must be empty or begin with <svg
}

Options is cli.Cli { play as "PLAY", out as "-o --out FILE" }

table Problem | exit_code: u8 {
  bad_play    | 1
  bad_file    | 2
  not_written | 3
}

data Failure { problem: Problem, message: Text }

fn read_play(source: cli.FileOrDash) -> Text {
  bytes = io.reader_or_stdin(source.path()).read_all() catch e {
    fail Failure { problem: :bad_file, message: "{e}" }
  }

  bytes.into_text() else fail Failure { problem: :bad_play, message: "the play isn't UTF-8 text" }
}

fn not_written(error: io.Error) -> Failure {
  Failure { problem: :not_written, message: "the SVG wasn't written: {error}" }
}

// It goes by what the file holds, since a play that comes through a pipe has no name to compare.
// Only a regular file is read, as reading a pipe or a terminal would wait.
fn holds_play(file: Path, text: Str) -> Bool {
  stat = io.stat(file) else return false
  stat.kind == :file and stat.size == text.size and io.read(file) == text.bytes
}

fn check_not_the_play(out: cli.File, text: Str) {
  is_play = holds_play(out.path(), text) catch e { fail not_written(e) }
  if is_play {
    fail Failure { problem: :bad_file, message: "the SVG would overwrite the play" }
  }
}

fn may_save_to(file: Path) -> Bool {
  if streams.has(file.display()) { return true }
  stat = io.stat(file) else return true
  stat.kind != :file or stat.size == 0 or io.open(file).read_exact(0, 4) == "<svg".bytes
}

// It looks at the file just before saving, since a long play can take seconds to draw.
fn write_picture(out: cli.File?, svg: Str) {
  if out is some(file) and not may_save_to(file.path()) {
    message = "{file.text()} isn't a picture, so it wasn't replaced"
    fail Failure { problem: :bad_file, message }
  }

  io.save_or_print(out?.path(), add => add(svg))
}

fn run(options: Options) {
  text = read_play(options.play)
  play = notation.parse(text) catch mistake {
    place = if mistake.line is some(line) { "line {line}: " } else { "" }
    fail Failure { problem: :bad_play, message: "{place}{mistake.message}" }
  }

  if options.out is some(out) { check_not_the_play(out, text) }
  resolved = timeline.resolve(play) catch deadlock {
    fail Failure { problem: :bad_play, message: deadlock.explain(play) }
  }

  svg = picture.draw(play, resolved)
  write_picture(options.out, svg) catch io.Error(e) { fail not_written(e) }
  io.print_error(report.summary(play, resolved))
}

fn main() -> u8 {
  options = cli.read<Options>("passes") catch e { return cli.report(e) }
  run(options) catch failure {
    io.print_error("passes: {failure.message}")
    return failure.problem.exit_code
  }

  0
}

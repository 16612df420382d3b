// passes PLAY [-o FILE]
//
// Reads a play, writes it as an animated SVG, and says on standard error what happens to each pass.
import cli
import io
import ./notation
import ./picture
import ./report
import ./timeline

// The picture is added to these streams, so it replaces nothing even if they lead to a file.
const streams: List<Text> = [
  "/dev/stdout", "/dev/stderr", "/dev/fd/1", "/dev/fd/2", "/proc/self/fd/1", "/proc/self/fd/2",
]

// Saving a picture never destroys a play. It only goes over an ordinary file that was seen to be
// empty or to begin with <svg, as no play does, and no file is changed in any other way.
claim before io.save_or_print(out, _) {
  if out is some(path) and not streams.has(path.display()) {
    (last io.stat(seen) returned found
        and seen == path
        and not (found is some(stat) and stat.kind == :file and stat.size != 0))
      or (last io.File.read_exact(file, 0, _) returned start
        and file.name == path.display()
        and start is some(bytes)
        and bytes.starts_with("<svg"))
  }
}

claim never uses files except [files.read, io.save_or_print]

// Animates a passing play as an SVG, and says which of its passes are risky.
data Options {
  play: cli.FileOrDash,  // the play's text, or - for standard input
  out: cli.File?,        // save the SVG here; a file that exists must be empty or begin with <svg
}

Options is cli.Cli { play as "PLAY", out as "-o --out FILE" }

table Problem | exit_code: u8 {
  bad_play    | 1
  bad_file    | 2
  not_written | 3
}

data Failure { problem: Problem, message: Text }

fn read_play(source: cli.FileOrDash) -> Text {
  bytes = io.reader_or_stdin(source.path()).read_all() catch e {
    fail Failure { problem: :bad_file, message: "{e}" }
  }

  bytes.into_text() else fail Failure { problem: :bad_play, message: "the play isn't UTF-8 text" }
}

fn not_written(error: io.Error) -> Failure {
  Failure { problem: :not_written, message: "the SVG wasn't written: {error}" }
}

// -o has two guards, and each refuses something that the other lets through.
//
// This is the first, so its message wins. It needs only the play's text, and runs before the play
// is worked out, so it's also reported ahead of a circle of cues. It's the only one that stops
// `-o /dev/stdout >> PLAY`, since the second lets a standard stream through.
fn check_not_the_play(out: cli.File, text: Str) {
  // It goes by what the file holds, since a play that comes through a pipe has no name to compare.
  // Only a regular file is read, as reading a pipe or a terminal would wait.
  file = out.path()
  stat = io.stat(file) else return
  if stat.kind == :file and stat.size == text.size and io.read(file) == text.bytes {
    fail Failure { problem: :bad_file, message: "the SVG would overwrite the play" }
  }
}

// This is the second, which protects every other file and keeps the claim above. It runs just
// before the save, since a long play can take seconds to draw and the file could change in that
// time.
fn check_replaceable(out: cli.File) {
  file = out.path()
  if streams.has(file.display()) { return }
  stat = io.stat(file) else return
  if stat.kind == :file and stat.size != 0 and io.open(file).read_exact(0, 4) != "<svg".bytes {
    message = "{out.text()} isn't a picture, so it wasn't replaced"
    fail Failure { problem: :bad_file, message }
  }
}

fn write_picture(out: cli.File?, svg: Str) {
  if out is some(file) { check_replaceable(file) }
  io.save_or_print(out?.path(), add => add(svg))
}

fn run(options: Options) {
  text = read_play(options.play)
  play = notation.parse(text) catch mistake {
    place = if mistake.line is some(line) { "line {line}: " } else { "" }
    fail Failure { problem: :bad_play, message: "{place}{mistake.message}" }
  }

  if options.out is some(out) {
    check_not_the_play(out, text) catch io.Error(e) { fail not_written(e) }
  }

  resolved = timeline.resolve(play) catch deadlock {
    fail Failure { problem: :bad_play, message: deadlock.explain(play) }
  }

  svg = picture.draw(play, resolved)
  write_picture(options.out, svg) catch io.Error(e) { fail not_written(e) }
  io.print_error(report.summary(play, resolved))
}

fn main() -> u8 {
  options = cli.read<Options>("passes") catch e { return cli.report(e) }
  run(options) catch failure {
    io.print_error("passes: {failure.message}")
    return failure.problem.exit_code
  }

  0
}

// The command line, the files and the exit codes.
import cli
import io
import system
import ./closure { AngleLimit, Limits, Ratio }
import ./point_file
import ./reduction

// Reduces a survey's raw file to coordinates.
data Options {
  raw: cli.File,
  points: cli.File,            // write the point file here
  ratio: Ratio = 10_000,       // allow a closing error of 1 in N
  height_ratio: Ratio = 5000,  // allow a closing error in height of 1 in N
  angle: AngleLimit = 20,      // allow N seconds times the root of the number of angles
}

Options is cli.Cli { raw as "RAW", points as "-p --points FILE" }

fn Options.limits(self) -> Limits {
  Limits { ratio: @ratio, height_ratio: @height_ratio, angle: @angle }
}

const exit_needs_attention: u8 = 1
const exit_refused: u8 = 2
const exit_not_written: u8 = 3

type Failure { exit_code: u8, messages: List<Text> }

fn failure(exit_code: u8, take message: Text) -> Failure {
  Failure { exit_code, messages: [message] }
}

fn run(options: Options) -> u8 {
  text = read_raw(options) catch io.Error(e) { fail failure(exit_refused, e.unquoted()) }
  reduced = reduction.reduce(text, options.limits()) catch e {
    messages = e.problems.map(problem => "{options.raw.text()}:{problem.line}: {problem.message}")
    fail Failure { exit_code: exit_refused, messages }
  }

  // The wrong file, or an empty one, mustn't replace a good point file with nothing.
  if reduced.network.points.is_empty() {
    fail failure(exit_refused, "{options.raw.text()}: it has no points")
  }

  write(options.points.path(), point_file.text(reduced)) catch e {
    fail failure(exit_not_written, e.unquoted())
  }

  if reduced.outcomes.all(outcome => outcome.is_adjusted) { 0 } else { exit_needs_attention }
}

fn read_raw(options: Options) -> Text {
  if io.is_same_file(options.raw.path(), options.points.path()) {
    fail failure(exit_refused, "an output would overwrite the raw file")
  }

  // Older collectors write Latin-1 in notes and descriptions.
  io.reader(options.raw.path()).read_all().utf8_lossy()
}

fn write(path: Path?, text: Str) { io.save_or_print(path, add => add(text)) }

fn main() -> u8 {
  options = cli.read<Options>("fieldbook") catch e { return cli.report(e) }
  run(options) catch e {
    for message in e.messages { Log.line("fieldbook: {system.unquoted_line(message)}") }
    e.exit_code
  }
}

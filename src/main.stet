// The command line, the files and the exit codes.
import cli
import file_details
import io
import system
import ./aliases { Alias, BadAlias }
import ./book { Problem, Refused }
import ./closure { AngleLimit, Limits, Ratio }
import ./edits { Edits }
import ./end_mark
import ./point_file
import ./records
import ./reduction { Reduction }
import ./report
import ./review { AngleTolerance, DistanceTolerance, Tolerance }

// Nothing is saved to a path until it has been seen not to lead to the raw file.
claim before io.save_or_print(out, _) {
  out is not some(path) or any cli.read<Options>(_, _, _, _, _) returned options {
    any io.is_same_file(raw, output) returned false { raw == options.raw.path() and output == path }
  }
}

// Or to the edits file.
claim before io.save_or_print(out, _) {
  out is not some(path) or any cli.read<Options>(_, _, _, _, _) returned options {
    options.edits is not some(file) or any io.is_same_file(input, output) returned false {
      input == file.path() and output == path
    }
  }
}

// Nothing is saved under a raw file's name.
claim before io.save_or_print(out, _) { out is not some(path) or not ends_in_rw5(path) }

// Or through a link, until it has been seen to lead to another name, or to be one that no save
// follows.
claim before io.save_or_print(out, _) {
  out is not some(path)
    or (any file_details.resolve_link(link) returned target {
      link == path and not ends_in_rw5(target)
    })
    or any file_details.resolve_link(link) failed e {
      link == path and e.reason is :denied | :not_folder
    }
}

claim never uses files except [files.read, io.save_or_print]

spec fn ends_in_rw5(path: Path) -> Bool {
  path.name()?.bytes is some([.., '.', 'r' | 'R', 'w' | 'W', '5'])
}

// Reduces a survey's raw file to coordinates, and reports its errors.
data Options {
  raw: cli.File,
  points: cli.File,  // write the point file here
  report: cli.File?,  // write the report here, and not to standard output
  edits: cli.File?,  // correct the raw file's lines as this file says
  same: List<Alias>,  // treat point NEW as point OLD
  ratio: Ratio = 10_000,  // allow a loop an error of 1 in N
  height_ratio: Ratio = 5000,  // allow a loop an error in height of 1 in N
  angle: AngleLimit = 20,  // allow a loop this times the root of its number of angles
  angle_spread: AngleTolerance = 60,  // allow two sightings to differ by this angle
  distance_spread: DistanceTolerance = 0.03,  // allow them to differ by this distance
}

Options is cli.Cli {
  raw as "RAW",
  points as "-p --points FILE",
  report as "-r --report FILE",
  edits as "--edits FILE",
  same as "--same NEW=OLD",
  angle as "--angle SECONDS",
  angle_spread as "--angle-spread SECONDS",
  distance_spread as "--distance-spread LENGTH"
}

fn Options.tolerance(self) -> Tolerance {
  Tolerance { angle: @angle_spread, distance: @distance_spread }
}

fn Options.limits(self) -> Limits {
  Limits { ratio: @ratio, height_ratio: @height_ratio, angle: @angle }
}

const exit_needs_attention: u8 = 1
const exit_refused: u8 = 2
const exit_not_written: u8 = 3

type Failure { exit_code: u8, messages: List<Text> }

fn failure(exit_code: u8, take message: Text) -> Failure {
  Failure { exit_code, messages: [message] }
}

fn run(options: Options) -> u8 {
  // The exit code is 0 just when every loop was adjusted and nothing else is outside its limit.
  claim if succeeds {
    last review.review(reduced, _) returned found
      and result == if report.is_all_allowed(reduced, found) { 0 } else { 1 }
  }

  // The loops and the checks are judged by the limits that the user gave.
  claim before reduction.reduce(_, limits, _, _) {
    limits.ratio == options.ratio
      and limits.height_ratio == options.height_ratio
      and limits.angle == options.angle
  }

  claim before review.review(_, tolerance) {
    tolerance.angle == options.angle_spread and tolerance.distance == options.distance_spread
  }

  // The report is given every edit that the survey was reduced with.
  claim before report.text(_, shown, _, _) {
    last read_and_reduce(_) returned reduced and shown.edits == reduced.edits
  }

  // What goes to the point file is the text of that reduction.
  claim if succeeds {
    last reduction.reduce(_, _, _, _) returned reduced and any write(path, text) returned _ {
      path == options.points.path() and text == point_file.text(reduced)
    }
  }

  reduced = read_and_reduce(options) catch io.Error(e) { fail failure(exit_refused, e.unquoted()) }

  // This comes after the other refusals, which say more.
  refuse_raw_names(options) catch io.Error(e) { fail failure(exit_not_written, e.unquoted()) }

  found = review.review(reduced, options.tolerance())
  warnings = report.warnings(reduced, found)
  print_messages(warnings.map(warning => locate(options.raw, warning)))
  report_text = report.text(options.raw.text(), reduced, found, options.limits())
  write_outputs(options, point_file.text(reduced), report_text) catch io.Error(e) {
    fail failure(exit_not_written, e.unquoted())
  }

  if warnings.is_empty() { 0 } else { exit_needs_attention }
}

fn read_and_reduce(options: Options) -> Reduction {
  // If there's an edits file, the survey is reduced with its edits, and carries them to the report.
  claim if succeeds and options.edits is not none {
    last edits.read(_, _) returned found
      and last reduction.reduce(_, _, _, used) returned _
      and identical(used, found)
      and result.edits == found.made
  }

  // Each file is read up to its first Ctrl-Z, and no further. The raw file's is never in a number.
  claim before reduction.reduce(body, _, _, _) {
    any read_text(path) returned whole {
      path == options.raw.path()
        and end_mark.is_before_mark(body, whole)
        and not end_mark.splits_number(body, whole)
    }
  }

  claim before edits.read(body, raw) {
    (any read_text(path) returned whole {
      path == options.edits?.path() and end_mark.is_before_mark(body, whole)
    })
      and any read_text(path) returned whole {
        path == options.raw.path() and end_mark.is_before_mark(raw, whole)
      }
  }

  refuse_shared_files(options)

  download = read_text(options.raw.path())
  text = raw_text(options.raw, download)
  edited = if options.edits is some(file) {
    read_edits(file, read_text(file.path()), text)
  } else {
    edits.unedited
  }

  reduced = reduction.reduce(text, options.limits(), options.same, edited) catch e {
    messages: List<Text> = match e {
      Refused(refused) => refused.problems.map(problem => {
        locate(options.raw, problem) + if edited.has(problem.line) { " (as edited)" } else { "" }
      })
      BadAlias(bad) => ["--same: {bad.message}"]
    }

    fail Failure { exit_code: exit_refused, messages }
  }

  // The wrong file, or an empty one, mustn't replace a good point file with nothing.
  if reduced.network.points.is_empty() {
    fail failure(exit_refused, "{options.raw.text()}: it has no points")
  }

  reduced
}

// Older collectors write Latin-1 in notes and descriptions.
fn read_text(path: Path) -> Text { io.reader(path).read_all().utf8_lossy() }

fn raw_text(file: cli.File, download: Str) -> Str {
  // Whatever follows, this is refused for having no points.
  if download.get(0) == end_mark.mark { return "" }
  end_mark.strip(download, records.has_reading, guards_numbers: true) catch Refused(e) {
    fail bad_file(file, e)
  }
}

fn read_edits(file: cli.File, text: Str, raw: Str) -> Edits {
  edits.read(end_mark.strip(text, edits.has_edit, guards_numbers: false), raw) catch Refused(e) {
    fail bad_file(file, e)
  }
}

fn bad_file(file: cli.File, refused: Refused) -> Failure {
  messages = refused.problems.map(problem => locate(file, problem))
  Failure { exit_code: exit_refused, messages }
}

// The points go first, so that a reader who closes the report's pipe early still gets them.
fn write_outputs(options: Options, points: Str, report_text: Str) {
  write(options.points.path(), points)

  // Two names can't be seen to be one file until it exists.
  refuse_shared_files(options)
  write(options.report?.path(), report_text)
}

fn refuse_shared_files(options: Options) {
  refuse_overwriting(options, options.raw.path(), "raw")
  if options.edits is some(file) { refuse_overwriting(options, file.path(), "edits") }
  report_path = options.report?.path() else return
  if io.is_same_file(options.points.path(), report_path) { fail shared_output() }
}

fn shared_output() -> Failure {
  failure(exit_refused, "--points and --report name the same file")
}

fn refuse_overwriting(options: Options, input: Path, title: Str) {
  if io.is_same_file(input, options.points.path()) {
    fail failure(exit_refused, "--points names the {title} file")
  }

  if options.report?.path() is some(report_path) and io.is_same_file(input, report_path) {
    fail failure(exit_refused, "--report names the {title} file")
  }
}

// Another job's raw file is known only by its name.
fn refuse_raw_names(options: Options) {
  (points_path, report_path) = (options.points.path(), options.report?.path())
  option = if leads_to_raw_name(points_path) {
    "--points"
  } else if report_path is some(path) and leads_to_raw_name(path) {
    "--report"
  } else {
    return
  }

  if report_path is some(path) and is_same_place(points_path, path) { fail shared_output() }
  fail failure(exit_refused, "{option} names a raw file")
}

// Unlike `io.is_same_file`, this can tell before the file exists.
fn is_same_place(first: Path, second: Path) -> Bool {
  (one, other) = (destination(first), destination(second))

  // This only chooses between two refusals, so a path that can't be looked up needs no third.
  (io.is_within(one, other) and io.is_within(other, one)) catch _ { false }
}

fn leads_to_raw_name(path: Path) -> Bool { has_raw_name(path) or has_raw_name(destination(path)) }

// Saving to a link replaces the file that it leads to. Where a save can't follow the path, it
// either prints, as for a link to standard output, or fails with a message of its own.
fn destination(path: Path) -> Path {
  file_details.resolve_link(path) catch io.Error { reason: :denied | :not_folder, .. } { path }
}

fn has_raw_name(path: Path) -> Bool {
  path.name() is some(name) and name.bytes.lower_ascii().ends_with(".rw5")
}

fn locate(file: cli.File, problem: Problem) -> Text {
  "{file.text()}:{problem.line}: {problem.message}"
}

fn print_messages(messages: [Text]) {
  for message in messages { Log.line("fieldbook: {system.unquoted_line(message)}") }
}

fn write(path: Path?, text: Str) { io.save_or_print(path, add => add(text)) }

fn times_given(option: Str) -> Int {
  arguments = Env.args()
  options_end = arguments.find_where(each => each == "--") else arguments.size
  arguments[..options_end].count(each => each.cut('=').0 == option)
}

fn main() -> u8 {
  options = cli.read<Options>("fieldbook") catch e { return cli.report(e) }

  // An option's last value wins, which would lose the other file's edits in silence.
  if times_given("--edits") > 1 {
    return cli.report(cli.invalid("fieldbook", "--edits can only be given once"))
  }

  run(options) catch e {
    print_messages(e.messages)
    e.exit_code
  }
}

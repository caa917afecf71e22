// Whether the outputs may be written. Each function gives its refusals in the order that they win,
// and `run`, in main.stet, says when each is asked.
import file_details
import io
import ./command_line { Options }
import ./exits

// Refuses an output that's an input, or the other output.
pub fn refuse_shared_files(options: Options) {
  refuse_overwriting(options, options.raw.path(), "raw")
  if options.edits is some(file) { refuse_overwriting(options, file.path(), "edits") }
  refuse_one_output(options, may_be_new: false)
}

// Another job's raw file is known only by its name.
pub fn refuse_raw_names(options: Options) {
  option = if leads_to_raw_name(options.points.path()) {
    "--points"
  } else if options.report?.path() is some(report) and leads_to_raw_name(report) {
    "--report"
  } else {
    return
  }

  // Nothing will be saved, so this can't wait for the file to exist.
  refuse_one_output(options, may_be_new: true)
  fail exits.refusal(["{option} names a raw file"])
}

fn refuse_overwriting(options: Options, input: Path, title: Str) {
  if is_one_file(input, options.points.path(), may_be_new: false) {
    fail exits.refusal(["--points names the {title} file"])
  }

  if options.report?.path() is some(report) and is_one_file(input, report, may_be_new: false) {
    fail exits.refusal(["--report names the {title} file"])
  }
}

fn refuse_one_output(options: Options, may_be_new: Bool) {
  report = options.report?.path() else return
  if is_one_file(options.points.path(), report, may_be_new) {
    fail exits.refusal(["--points and --report name the same file"])
  }
}

// Whether two paths lead to one file. With `may_be_new`, so do two that a save would create in the
// same place.
fn is_one_file(first: Path, second: Path, may_be_new: Bool) -> Bool {
  if io.is_same_file(first, second) { return true }
  if not may_be_new { return false }
  (one, other) = (destination(first), destination(second))

  // This only chooses between two refusals, so a path that can't be looked up needs no third.
  (io.is_within(one, other) and io.is_within(other, one)) catch _ { false }
}

fn leads_to_raw_name(path: Path) -> Bool { has_raw_name(path) or has_raw_name(destination(path)) }

fn has_raw_name(path: Path) -> Bool {
  path.name() is some(name) and name.bytes.lower_ascii().ends_with(".rw5")
}

// Saving to a link replaces the file that it leads to. Where a save can't follow the path, it
// either prints, as for a link to standard output, or fails with a message of its own.
fn destination(path: Path) -> Path {
  file_details.resolve_link(path) catch io.Error { reason: :denied | :not_folder, .. } { path }
}

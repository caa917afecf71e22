// The command line, the files and the exit codes.
import cli
import file_details
import io
import system
import ./aliases { BadAlias }
import ./book { Refused }
import ./command_line { Options }
import ./edits { Edits }
import ./end_mark
import ./exits { Failure, locate }
import ./outputs
import ./point_file
import ./records
import ./reduction { Reduction }
import ./report
import ./review

// Nothing is saved to a path until it has been seen not to lead to the raw file.
claim before io.save_or_print(out, _) {
  out is not some(path) or any cli.read<Options>(_, _, _, _, _) returned options {
    any io.is_same_file(raw, output) returned false { raw == options.raw.path() and output == path }
  }
}

// Or to the edits file.
claim before io.save_or_print(out, _) {
  out is not some(path) or any cli.read<Options>(_, _, _, _, _) returned options {
    options.edits is not some(file) or any io.is_same_file(input, output) returned false {
      input == file.path() and output == path
    }
  }
}

// Nothing is saved under a raw file's name.
claim before io.save_or_print(out, _) { out is not some(path) or not ends_in_rw5(path) }

// Or through a link, until it has been seen to lead to another name, or to be one that no save
// follows.
claim before io.save_or_print(out, _) {
  out is not some(path)
    or (any file_details.resolve_link(link) returned target {
      link == path and not ends_in_rw5(target)
    })
    or any file_details.resolve_link(link) failed e {
      link == path and e.reason is :denied | :not_folder
    }
}

claim never uses files except [files.read, io.save_or_print]

spec fn ends_in_rw5(path: Path) -> Bool {
  path.name()?.bytes is some([.., '.', 'r' | 'R', 'w' | 'W', '5'])
}

fn run(options: Options) -> u8 {
  // The exit code is 0 just when every loop was adjusted and nothing else is outside its limit.
  claim if succeeds {
    last review.review(reduced, _) returned found
      and result == if report.is_all_allowed(reduced, found) { 0 } else { 1 }
  }

  // The loops and the checks are judged by the limits that the user gave.
  claim before reduction.reduce(_, limits, _, _) {
    limits.ratio == options.ratio
      and limits.height_ratio == options.height_ratio
      and limits.angle == options.angle
  }

  claim before review.review(_, tolerance) {
    tolerance.angle == options.angle_spread and tolerance.distance == options.distance_spread
  }

  // The report is given every edit that the survey was reduced with.
  claim before report.text(_, shown, _, _) {
    last read_and_reduce(_) returned reduced and shown.edits == reduced.edits
  }

  // What goes to the point file is the text of that reduction.
  claim if succeeds {
    last reduction.reduce(_, _, _, _) returned reduced and any write(path, text) returned _ {
      path == options.points.path() and text == point_file.text(reduced)
    }
  }

  // The first refusal wins. A raw file's name comes last, since the others say more.
  reduced = {
    outputs.refuse_shared_files(options)
    read_and_reduce(options)
  } catch io.Error(e) {
    fail exits.refusal([e.unquoted()])
  }

  outputs.refuse_raw_names(options) catch io.Error(e) { fail exits.lost_output(e.unquoted()) }

  found = review.review(reduced, options.tolerance())
  warnings = report.warnings(reduced, found)
  print_messages(warnings.map(warning => locate(options.raw, warning)))
  report_text = report.text(options.raw.text(), reduced, found, options.limits())

  // The points go first, so that a reader who closes the report's pipe early still gets them. If
  // both outputs name one new file, that only shows once they are in it.
  {
    write(options.points.path(), point_file.text(reduced))
    outputs.refuse_shared_files(options)
    write(options.report?.path(), report_text)
  } catch io.Error(e) {
    fail exits.lost_output(e.unquoted())
  }

  if warnings.is_empty() { 0 } else { exits.needs_attention }
}

fn read_and_reduce(options: Options) -> Reduction {
  // If there's an edits file, the survey is reduced with its edits, and carries them to the report.
  claim if succeeds and options.edits is not none {
    last edits.read(_, _) returned found
      and last reduction.reduce(_, _, _, used) returned _
      and identical(used, found)
      and result.edits == found.made
  }

  // Each file is read up to its first Ctrl-Z, and no further. The raw file's is never in a number.
  claim before reduction.reduce(body, _, _, _) {
    any read_text(path) returned whole {
      path == options.raw.path()
        and end_mark.is_before_mark(body, whole)
        and not end_mark.splits_number(body, whole)
    }
  }

  claim before edits.read(body, raw) {
    (any read_text(path) returned whole {
      path == options.edits?.path() and end_mark.is_before_mark(body, whole)
    })
      and any read_text(path) returned whole {
        path == options.raw.path() and end_mark.is_before_mark(raw, whole)
      }
  }

  download = read_text(options.raw.path())
  text = raw_text(options.raw, download)
  edited = if options.edits is some(file) {
    read_edits(file, read_text(file.path()), text)
  } else {
    edits.unedited
  }

  reduced = reduction.reduce(text, options.limits(), options.same, edited) catch e {
    messages: List<Text> = match e {
      Refused(refused) => refused.problems.map(problem => {
        locate(options.raw, problem) + if edited.has(problem.line) { " (as edited)" } else { "" }
      })
      BadAlias(bad) => ["--same: {bad.message}"]
    }

    fail exits.refusal(messages)
  }

  // The wrong file, or an empty one, mustn't replace a good point file with nothing.
  if reduced.network.points.is_empty() {
    fail exits.refusal(["{options.raw.text()}: it has no points"])
  }

  reduced
}

// Older collectors write Latin-1 in notes and descriptions.
fn read_text(path: Path) -> Text { io.reader(path).read_all().utf8_lossy() }

fn raw_text(file: cli.File, download: Str) -> Str {
  // Whatever follows, this is refused for having no points.
  if download.get(0) == end_mark.mark { return "" }
  end_mark.strip(download, records.has_reading, guards_numbers: true) catch Refused(e) {
    fail bad_file(file, e)
  }
}

fn read_edits(file: cli.File, text: Str, raw: Str) -> Edits {
  edits.read(end_mark.strip(text, edits.has_edit, guards_numbers: false), raw) catch Refused(e) {
    fail bad_file(file, e)
  }
}

fn bad_file(file: cli.File, refused: Refused) -> Failure {
  messages = refused.problems.map(problem => locate(file, problem))
  exits.refusal(messages)
}

fn print_messages(messages: [Text]) {
  for message in messages { Log.line("fieldbook: {system.unquoted_line(message)}") }
}

fn write(path: Path?, text: Str) { io.save_or_print(path, add => add(text)) }

fn main() -> u8 {
  options = command_line.read() catch e { return cli.report(e) }
  run(options) catch e {
    print_messages(e.messages)
    e.exit_code
  }
}

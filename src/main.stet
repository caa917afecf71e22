// The steps of a run, in order, and what it promises about the files that it saves.
import cli
import file_details
import io
import system
import ./command_line { Options }
import ./exits
import ./inputs
import ./outputs
import ./point_file
import ./reduction
import ./report
import ./review

// Nothing is saved to a path until it has been seen not to lead to the raw file.
claim before io.save_or_print(out, _) {
  out is not some(path) or any cli.read<Options>(_, _, _, _, _) returned options {
    any io.is_same_file(raw, output) returned false { raw == options.raw.path() and output == path }
  }
}

// Or to the edits file.
claim before io.save_or_print(out, _) {
  out is not some(path) or any cli.read<Options>(_, _, _, _, _) returned options {
    options.edits is not some(file) or any io.is_same_file(input, output) returned false {
      input == file.path() and output == path
    }
  }
}

// Nothing is saved under a raw file's name.
claim before io.save_or_print(out, _) { out is not some(path) or not ends_in_rw5(path) }

// Or through a link, until it has been seen to lead to another name, or to be one that no save
// follows.
claim before io.save_or_print(out, _) {
  out is not some(path)
    or (any file_details.resolve_link(link) returned target {
      link == path and not ends_in_rw5(target)
    })
    or any file_details.resolve_link(link) failed e {
      link == path and e.reason is :denied | :not_folder
    }
}

claim never uses files except [files.read, io.save_or_print]

spec fn ends_in_rw5(path: Path) -> Bool {
  path.name()?.bytes is some([.., '.', 'r' | 'R', 'w' | 'W', '5'])
}

fn run(options: Options) -> u8 {
  // The exit code is 0 just when every loop was adjusted and nothing else is outside its limit.
  claim if succeeds {
    last review.review(reduced, _) returned found
      and result == if report.is_all_allowed(reduced, found) { 0 } else { 1 }
  }

  // The loops and the checks are judged by the limits that the user gave.
  claim before reduction.reduce(_, limits, _, _) {
    limits.ratio == options.ratio
      and limits.height_ratio == options.height_ratio
      and limits.angle == options.angle
  }

  claim before review.review(_, tolerance) {
    tolerance.angle == options.angle_spread and tolerance.distance == options.distance_spread
  }

  // The report is given every edit that the survey was reduced with.
  claim before report.text(_, shown, _, _) {
    last inputs.read_and_reduce(_) returned reduced and shown.edits == reduced.edits
  }

  // What goes to the point file is the text of that reduction.
  claim if succeeds {
    last reduction.reduce(_, _, _, _) returned reduced and any write(path, text) returned _ {
      path == options.points.path() and text == point_file.text(reduced)
    }
  }

  // The first refusal wins. A raw file's name comes last, since the others say more.
  reduced = {
    outputs.refuse_shared_files(options)
    inputs.read_and_reduce(options)
  } catch io.Error(e) {
    fail exits.refusal([e.unquoted()])
  }

  outputs.refuse_raw_names(options) catch io.Error(e) { fail exits.lost_output(e.unquoted()) }

  found = review.review(reduced, options.tolerance())
  warnings = report.warnings(reduced, found)
  print_messages(warnings.map(warning => exits.locate(options.raw, warning)))
  report_text = report.text(options.raw.text(), reduced, found, options.limits())

  // The points go first, so that a reader who closes the report's pipe early still gets them. If
  // both outputs name one new file, that only shows once they are in it.
  {
    write(options.points.path(), point_file.text(reduced))
    outputs.refuse_shared_files(options)
    write(options.report?.path(), report_text)
  } catch io.Error(e) {
    fail exits.lost_output(e.unquoted())
  }

  if warnings.is_empty() { 0 } else { exits.needs_attention }
}

fn print_messages(messages: [Text]) {
  for message in messages { Log.line("fieldbook: {system.unquoted_line(message)}") }
}

fn write(path: Path?, text: Str) { io.save_or_print(path, add => add(text)) }

pub fn main() -> u8 {
  options = command_line.read() catch e { return cli.report(e) }
  run(options) catch e {
    print_messages(e.messages)
    e.exit_code
  }
}

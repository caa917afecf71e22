// Reads the raw file and its edits, and words any refusal with the name of the file at fault.
import cli
import io
import ./aliases { BadAlias }
import ./command_line { Options }
import ./edits { Edits }
import ./end_mark
import ./exits { Failure, locate }
import ./problems { Refused }
import ./reduction { Reduction }

pub fn read_and_reduce(options: Options) -> Reduction {
  // If there's an edits file, the survey is reduced with its edits, and carries them to the report.
  claim if succeeds and options.edits is not none {
    last edits.read(_, _) returned found
      and last reduction.reduce(_, _, _, used) returned _
      and identical(used, found)
      and result.edits == found.made
  }

  // Each file is read up to its first Ctrl-Z, and no further. The raw file's is never in a number.
  claim before reduction.reduce(body, _, _, _) {
    any read_text(path) returned whole {
      path == options.raw.path()
        and end_mark.is_before_mark(body, whole)
        and not end_mark.splits_number(body, whole)
    }
  }

  claim before edits.read(body, raw) {
    (any read_text(path) returned whole {
      path == options.edits?.path() and end_mark.is_before_mark(body, whole)
    })
      and any read_text(path) returned whole {
        path == options.raw.path() and end_mark.is_before_mark(raw, whole)
      }
  }

  download = read_text(options.raw.path())
  text = end_mark.strip(download, :raw) catch Refused(e) { fail bad_file(options.raw, e) }
  edited = if options.edits is some(file) {
    read_edits(file, read_text(file.path()), text)
  } else {
    edits.unedited
  }

  reduced = reduction.reduce(text, options.limits(), options.same, edited) catch e {
    messages: List<Text> = match e {
      Refused(refused) => refused.problems.map(problem => {
        locate(options.raw, problem) + if edited.has(problem.line) { " (as edited)" } else { "" }
      })
      BadAlias(bad) => ["--same: {bad.message}"]
    }

    fail exits.refusal(messages)
  }

  // The wrong file, or an empty one, mustn't replace a good point file with nothing.
  if reduced.network.points.is_empty() {
    fail exits.refusal(["{options.raw.text()}: it has no points"])
  }

  reduced
}

// Older collectors write Latin-1 in notes and descriptions.
fn read_text(path: Path) -> Text { io.reader(path).read_all().utf8_lossy() }

fn read_edits(file: cli.File, text: Str, raw: Str) -> Edits {
  edits.read(end_mark.strip(text, :edits), raw) catch Refused(e) { fail bad_file(file, e) }
}

fn bad_file(file: cli.File, refused: Refused) -> Failure {
  messages = refused.problems.map(problem => locate(file, problem))
  exits.refusal(messages)
}

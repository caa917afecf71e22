// What's wrong with a file, by line.

pub data Problem { line: Int, message: Text }

// The reasons why a raw file or an edits file can't be used.
pub data Refused { problems: List<Problem> }

pub fn refused(line: Int, take message: Text) -> Refused {
  Refused { problems: [Problem { line, message }] }
}

// The exit codes, and how a run that can't finish says why.
import cli
import ./problems { Problem }

pub const needs_attention: u8 = 1
const refused: u8 = 2
const not_written: u8 = 3

pub data Failure { exit_code: u8, messages: List<Text> }

pub fn refusal(take messages: List<Text>) -> Failure { Failure { exit_code: refused, messages } }

pub fn lost_output(take message: Text) -> Failure {
  Failure { exit_code: not_written, messages: [message] }
}

pub fn locate(file: cli.File, problem: Problem) -> Text {
  "{file.text()}:{problem.line}: {problem.message}"
}

// Runs the real main on a simulated machine, and words what it should print.
import server/scenarios { CommandResult, run_command, write_file }
import /src/main

// The machine starts with this raw file, and a point file from an earlier run.
pub fn with_raw(raw: Text, scene: fn()) {
  scenarios.run(main.main, autostart: false, files: [("job", raw), ("out", "earlier")], scene)
}

// Runs the job with these edits.
pub fn run_edited(text: Str, options: Str = "") -> CommandResult {
  write_file("fixes", text)
  run_command("job -p out --edits fixes {options}")
}

pub fn refused_run(message: Str) -> CommandResult {
  CommandResult { exit_code: 2, stderr: "fieldbook: {message}\n" }
}

pub fn failed_loop(line: Int, number: Int) -> Text {
  "fieldbook: job:{line}: loop {number} is outside the allowed error, and was left unadjusted\n"
}

pub fn missed_check(line: Int, target: Str) -> Text {
  "fieldbook: job:{line}: the check shot misses {target}\n"
}
